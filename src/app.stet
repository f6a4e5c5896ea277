// The game as the player sees it, and what they can do to it. It knows nothing about the screen.
import ./butts { Improvement }
import ./cableway { StringingRefusal }
import ./cargo { Cargo }
import ./clearing
import ./hill { Direction, Place }
import ./pulley
import ./seasons { Season, days_in_year }
import ./village { Report, Village, YearReport }
import ./weather

// At each beat of the timer, `minutes` pass in the village.
pub table Speed | title: Str | beat: Duration | minutes: u8 {
  slow          | "½×"       | 300ms          | 1
  usual         | "1×"       | 150ms          | 1
  fast          | "3×"       | 50ms           | 1
  fastest       | "12×"      | 50ms           | 4
}

pub const nothing_selected = "No loop is selected."

// The opening page is the basics, when they're shown before the game has begun.
pub type HelpPage = opening | basics | seasons

// The village only runs, and keys only act on it, while the mode is `playing`.
pub type Mode = playing | help(HelpPage) | asking_to_quit

pub data App {
  village: Village,
  speed: Speed = :usual,
  is_paused: Bool = false,
  mode: Mode = :help(:opening),

  // How much longer the village waits for the player to settle on a rule.
  held_for: Duration = 0s,

  cursor: Place = :bakery,

  // The first end of a loop that's being strung.
  tied_at: Place? = none,

  // The position of the selected loop. After one is taken down, it's none until another is chosen.
  selected: Size? = 0,

  // What the last key did, or why it did nothing.
  reply: Text = "",

  // How the last day or year went, or what the next season brings.
  news: Text = "",
}

pub fn App.new(seed: Int) -> App { App { village: Village.new(seed) } }

pub fn App.is_clock_stopped(self) -> Bool { @is_paused or @mode is not :playing }

pub fn App.beat(edit self) {
  if @held_for > 0s {
    @held_for -= @speed.beat
    return
  }

  for _ in 0..@speed.minutes {
    @village.pass_minute()
    if announcement(@village) is some(text) { (@news, @reply) = (text, "") }
  }
}

// What the status line has to announce in this minute.
fn announcement(village: Village) -> Text? {
  if village.is_new_year() { return sum_up_year(try village.last_year) }
  if village.now % weather.day == 0 {
    return sum_up_day(village.day_number() - 1, try village.yesterday, village.households.size)
  }

  season = try seasons.announced_at(village.now)
  "{season.title} comes tomorrow: {what_it_brings(season)}."
}

table what_it_brings(season: Season) -> Str {
  :spring => "no more frost, and a mix of wet and dry days"
  :summer => "four dry days, with only the dew to fill the butts"
  :autumn => "showers or rain, and potatoes for everyone, every day"
  :winter => "frost freezes unwrapped butts from 17:00 to 09:00"
}

fn sum_up_year(report: YearReport) -> Text {
  feasts = report.feast_days.with_noun("feast day", "feast days")
  "Year {report.year}: {feasts} of {days_in_year}. Your best is {report.best}."
}

fn sum_up_day(day: Int, report: Report, homes: Int) -> Text {
  loaves = report.warm_loaves.with_noun("warm loaf", "warm loaves")
  if report.feast_days_running > 0 {
    return "Day {day} was a feast day! {loaves}, and everyone is content."
  }

  "Day {day}: {loaves}, and {report.content_homes} of {homes} households content."
}

pub fn App.change_speed(edit self, steps: Int) {
  @speed = Speed.all.get(Int(@speed) + steps) else @speed
}

// Moving to a place selects a loop there, and best of all one that comes up to it.
pub fn App.move_cursor(edit self, direction: Direction) {
  place = hill.neighbor(@cursor, direction) else return
  @cursor = place
  if @tied_at is not none { return }
  loops = @village.cableway.loops
  found =
    loops.find_where(rope => rope.top == place) else loops.find_where(rope => rope.bottom == place)
  if found is some(line) { @selected = line }
}

// With none selected, a step forward selects the oldest loop, and a step back the newest.
pub fn App.select_next(edit self, steps: Int) {
  count = @village.cableway.loops.size
  if count == 0 { return }
  line: Int = @selected else if steps > 0 { -1 } else { count }
  @selected = (line + steps).floor_mod(count)
}

// The loop that a key acts on. If there's none, it tells the player.
fn App.line_to_change(edit self) -> Size? {
  if @selected is none { @reply = nothing_selected }
  @selected
}

pub fn explain_stringing(refusal: StringingRefusal) -> Text {
  match refusal {
    :level => "One end has to be higher than the other."
    :too_far => "That's too far. A loop can span {pulley.max_length} m."
    :already_strung => "There's a loop there already."
    :short_of_rope(meters) => "You need {meters} m more rope. Each warm loaf earns 1 m."
  }
}

// Ties the first end of a new loop at the cursor, or else the second. Tying both at one place
// cancels.
pub fn App.tie(edit self) {
  from = @tied_at else {
    @tied_at = @cursor
    return
  }

  if from != @cursor {
    @village.cableway.string(from, @cursor) catch refusal {
      @reply = explain_stringing(refusal)
      return
    }

    @selected = @village.cableway.loops.size - 1
    @reply = "Strung a loop from {from.title} to {@cursor.title}."
  }

  @tied_at = none
}

pub fn App.take_down(edit self) {
  line = @line_to_change() else return
  rope = @village.cableway.loops[line]
  @reply = "Took down {rope.title()}, and got {rope.length} m of rope back."
  @village.cableway.take_down(line)
  @selected = none
}

table explain_clearing(refusal: clearing.ClearingRefusal) -> Str {
  :not_stalled => "That loop isn't stalled."
  :no_baskets  => "Nothing hangs on that loop."
}

pub fn App.clear_stall(edit self) {
  line = @line_to_change() else return
  clearing.clear_stall(edit @village.cableway, line) catch refusal {
    @reply = explain_clearing(refusal)
    return
  }

  @reply = "Cleared {@village.cableway.loops[line].title()}."
}

// The village waits a moment, or stepping past "always" would empty a butt on the way to another
// rule.
pub fn App.step_rule(edit self, cargo: Cargo) {
  line = @line_to_change() else return
  @held_for = 900ms
  var rules = copy @village.cableway.loops[line].rules
  rules.step(cargo)
  @village.cableway.set_rules(line, rules)
  @reply = "On this loop, {cargo.name} ({cargo.kilos} kg) {rules.on(cargo).meaning}."
}

// Gives every loop the selected loop's rules.
pub fn App.share_rules(edit self) {
  line = @line_to_change() else return
  rules = copy @village.cableway.loops[line].rules
  for other in 0..@village.cableway.loops.size { @village.cableway.set_rules(other, rules) }
  @reply = "Every loop now has these rules."
}

fn explain_purchase(refusal: butts.PurchaseRefusal) -> Text {
  match refusal {
    :no_butt => "A shop has no butt."
    :biggest => "That butt is as big as they come."
    :already_wrapped => "That butt is wrapped already."
    :too_costly(price, spendable) => "That costs {price} m, and you can spend {spendable} m."
  }
}

pub fn App.improve_butt(edit self, improvement: Improvement) {
  price = @village.cableway.improve_butt(@cursor, improvement) catch refusal {
    @reply = explain_purchase(refusal)
    return
  }

  outcome: Text = match improvement {
    :enlarge => "can now hold {@village.cableway.butts.capacity(@cursor)} kg"
    :wrap => "is now wrapped against frost"
  }

  @reply = "The butt at {@cursor.title} {outcome}. That cost {price} m of rope."
}
