// The panel beside the picture: the households, the selected loop and its rules, and any stalls.
import extra/term_ui as ui
import extra/tui { Run, Style }
import ./app { App }
import ./cableway { Cableway }
import ./cargo { Cargo }
import ./household
import ./pulley { Loop }
import ./routes
import ./stalls { Status }
import ./status_line { nothing_selected }
import ./tokens { Token }
import ./village { Village }

const heading = Style { bold: true, underline: true }
const muted = Style { dim: true }
const alarm = Style { color: :red, bold: true }

pub fn tile(token: Token) -> Run {
  Run {
    text: token.text,
    style: Style { color: tokens.ink.color(), background: token.color.color() },
  }
}

// `statuses` has one for each loop.
pub fn show(app: App, statuses: [Status]) {
  cableway = app.village.cableway
  ui.column(width: :fixed(28), padding: (1, 0), () => {
    households(app.village)
    ui.label("")
    if app.selected is some(line) {
      selected_loop(cableway, cableway.loops[line], statuses[line])
    } else {
      ui.label(if cableway.loops.is_empty() { "No loops are strung." } else { nothing_selected })
    }

    stalled_loops(cableway.loops, statuses)
  })
}

fn households(village: Village) {
  ui.label("Home   Bread    Waits for ", style: heading)
  parcels = village.cableway.parcels()
  for family in village.households {
    var runs: List<Run> = [Run { text: family.home.title.pad_end(7) }]
    runs += bread_today(family, village.now)
    awaited = family.awaited(parcels).map(parcel => cargo.Load.parcel(parcel))
    runs += tokens.of_loads(awaited, village.now).map(token => tile(token))
    if routes.is_cut_off(village.cableway, family.home) {
      runs.push(Run { text: " no way", style: Style { color: :yellow } })
    }

    ui.styled_text(runs, wraps: false)
  }
}

// A mark for each of today's bakings, and a word for the latest loaf that has one.
fn bread_today(family: household.Household, now: Int) -> List<Run> {
  warm = Style { color: tokens.of_cargo(:bread).color.color(), bold: true }
  cold = Style { color: tokens.cold_bread.color.color() }
  loaves = family.todays_loaves(now)
  var runs = loaves.map(baking => match baking {
    none => Run { text: "·", style: muted }
    some(loaf) if loaf.was_warm => Run { text: "●", style: warm }
    some(_) => Run { text: "○", style: cold }
  })

  runs.push(match loaves.filter_map(baking => baking).last() {
    none => Run { text: "      " }
    some(loaf) if loaf.was_warm => Run { text: " warm ", style: warm }
    some(_) => Run { text: " cold ", style: cold }
  })

  runs
}

fn selected_loop(cableway: Cableway, rope: Loop, status: Status) {
  has_ice = cableway.butts.is_frozen(rope.top) and cableway.butts.kilos(rope.top) > 0

  // The line that gives the stall has no room for this.
  warning = if status is :stalled(_) and has_ice { "frozen" } else { "" }
  ui.styled_text(
    [
      Run { text: "{rope.title()} {rope.length} m".pad_end(26 - warning.size), style: heading },
      Run { text: warning, style: Style { ..heading, color: :red } },
    ],
    wraps: false,
  )

  match status {
    :running => ui.label("running", style: Style { color: :green })
    :resting => ui.label("resting", style: muted)
    :stalled(kilos) => ui.label("stalled, {kilos} kg short", style: alarm)
  }

  ui.label("↓{rope.weight(:down)} ↑{rope.weight(:up)} friction {rope.friction()} kg")
  for at, kind in Cargo.all {
    rule = rope.rules.on(kind)
    ui.styled_text(
      [
        Run { text: "{at + 1} ", style: Style { bold: true } },
        tile(tokens.of_cargo(kind)),
        Run { text: " {kind.name.pad_end(9)}" },
        Run {
          text: rule.title,
          style: if rule is :barred { alarm } else { Style { color: :cyan } },
        },
      ],
      wraps: false,
    )
  }
}

fn stalled_loops(loops: [Loop], statuses: [Status]) {
  var lines = List<Text>()
  for line, rope in loops {
    if statuses[line] is :stalled(kilos) {
      lines.push("{rope.title().pad_end(14)}{kilos} kg short")
    }
  }

  if lines.is_empty() {
    return ui.label("No loop is stalled.".pad_end(26), style: heading)
  }

  ui.label("{lines.size.with_noun("loop has", "loops have")} stalled".pad_end(26), style: Style {
    ..heading,
    color: :red,
  })

  ui.with_size((_, rows) => {
    for line in lines.first_items(rows) { ui.label(line, style: Style { color: :red }) }
  })
}
