// All that the status line says: the reply to a key, the news, or what's at the cursor.
import ./app { App, News, Reply }
import ./butts { Butts, Improvement, PurchaseRefusal }
import ./cableway { StringingRefusal }
import ./clearing { ClearingRefusal }
import ./hill { Place }
import ./pulley
import ./rules { Rule }
import ./seasons { Season, days_in_year }
import ./tokens
import ./village { Report, Village, YearReport }

pub const nothing_selected = "No loop is selected."

// `columns` is how wide the line is.
pub fn text(app: App, columns: Int) -> Text {
  if app.mode is :asking_to_quit { return "Nothing is saved. Press q again to quit." }
  if app.reply is some(reply) { return describe_reply(reply) }
  if app.news is some(news) { return describe_news(news) }
  if app.tied_at is some(from) { return describe_loose_end(app.village, from, app.cursor) }
  describe_place(app.village, app.cursor, columns)
}

fn describe_reply(reply: Reply) -> Text {
  match reply {
    :no_selection => nothing_selected
    :strung(from, to) => "Strung a loop from {from.title} to {to.title}."
    :not_strung(refusal) => explain_stringing(refusal)
    :took_down(title, meters) => "Took down {title}, and got {meters} m of rope back."
    :cleared(title) => "Cleared {title}."
    :not_cleared(refusal) => explain_clearing(refusal)
    :changed_rule(kind, rule) => "On this loop, {kind.name} ({kind.kilos} kg) {meaning_of(rule)}."
    :shared_rules => "Every loop now has these rules."
    :enlarged(place, kilos, price) => receipt(place, "can now hold {kilos} kg", price)
    :wrapped(place, price) => receipt(place, "is now wrapped against frost", price)
    :not_sold(refusal) => explain_purchase(refusal)
  }
}

table meaning_of(rule: Rule) -> Str {
  :always       => "will clip on at once"
  :if_it_lifts  => "will wait until there's the weight to move it"
  :for_shopping => "will only go down when shopping needs it"
  :for_bread    => "will only go down when bread needs it"
  :barred       => "may not clip on"
}

fn receipt(place: Place, outcome: Str, price: Int) -> Text {
  "The butt at {place.title} {outcome}. That cost {price} m of rope."
}

fn explain_stringing(refusal: StringingRefusal) -> Text {
  match refusal {
    :level => "One end has to be higher than the other."
    :too_far => "That's too far. A loop can span {pulley.max_length} m."
    :already_strung => "There's a loop there already."
    :short_of_rope(meters) => "You need {meters} m more rope. Each warm loaf earns 1 m."
  }
}

table explain_clearing(refusal: ClearingRefusal) -> Str {
  :not_stalled => "That loop isn't stalled."
  :no_baskets  => "Nothing hangs on that loop."
}

fn explain_purchase(refusal: PurchaseRefusal) -> Text {
  match refusal {
    :no_butt => "A shop has no butt."
    :biggest => "That butt is as big as they come."
    :already_wrapped => "That butt is wrapped already."
    :too_costly(price, spendable) => "That costs {price} m, and you can spend {spendable} m."
  }
}

fn describe_news(news: News) -> Text {
  match news {
    :day_ended(number, report, homes) => sum_up_day(number, report, homes)
    :year_ended(report) => sum_up_year(report)
    :season_coming(season) => "{season.title} comes tomorrow: {what_it_brings(season)}."
  }
}

fn sum_up_day(day: Int, report: Report, homes: Int) -> Text {
  loaves = report.warm_loaves.with_noun("warm loaf", "warm loaves")
  if report.feast_days_running > 0 {
    return "Day {day} was a feast day! {loaves}, and everyone is content."
  }

  "Day {day}: {loaves}, and {report.content_homes} of {homes} households content."
}

fn sum_up_year(report: YearReport) -> Text {
  feasts = report.feast_days.with_noun("feast day", "feast days")
  "Year {report.year}: {feasts} of {days_in_year}. Your best is {report.best}."
}

table what_it_brings(season: Season) -> Str {
  :spring => "no more frost, and a mix of wet and dry days"
  :summer => "four dry days, with only the dew to fill the butts"
  :autumn => "showers or rain, and potatoes for everyone, every day"
  :winter => "frost freezes unwrapped butts from 17:00 to 09:00"
}

fn describe_loose_end(village: Village, from: Place, to: Place) -> Text {
  if from == to { return "Tied on at {from.title}. Now move to the other end." }
  rope = village.cableway.plan(from, to) catch refusal { return explain_stringing(refusal) }
  "{rope.title()} would take {rope.length} m of rope, with {rope.friction()} kg of friction."
}

// At a crowded place, the prices and then the parcels are shortened to fit in `columns`.
fn describe_place(village: Village, place: Place, columns: Int) -> Text {
  cableway = village.cableway
  loads = cableway.loads_waiting_at(place)
  names = loads
    .group_by(load => load.cargo())
    .map((kind, all) => if all.size > 1 { "{kind.name} ×{all.size}" } else { "{kind.name}" })
  if place.role is :shop {
    return "{place.title}: {if names.is_empty() { "nothing is waiting" } else { names.join(", ") }}"
  }

  butt = "{place.title}: {describe_butt(cableway.butts, place)}"
  in_words = butt + names.map(name => ", {name}").join("")
  prices = price_list(cableway.butts, place, "b", "w")
  for ending in [price_list(cableway.butts, place, "b bigger", "w wrap"), prices] {
    if in_words.char_count() + ending.char_count() <= columns { return in_words + ending }
  }

  letters = tokens.of_loads(loads, village.now).map(token => token.text)
  "{butt}, {letters.join(" ")}{prices}"
}

fn describe_butt(butts: Butts, place: Place) -> Text {
  var facts = "water {butts.kilos(place)}/{butts.capacity(place)} kg"
  if butts.is_frozen(place) { facts.add(", frozen") }
  if butts.is_wrapped(place) { facts.add(", wrapped") }
  facts
}

// The prices of what can still be bought at a place, each after its label.
fn price_list(butts: Butts, place: Place, enlarge_label: Str, wrap_label: Str) -> Text {
  var prices = ""
  for (improvement, label) in [
    (Improvement.enlarge, enlarge_label),
    (Improvement.wrap, wrap_label),
  ] {
    price = butts.price(place, improvement) catch _ { continue }  // It isn't for sale.
    prices.add(" · {label} {price} m")
  }

  prices
}
