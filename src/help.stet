// The two pages that explain the game. The first is shown at the start, and the village waits while
// either is open.
import extra/term_ui as ui
import extra/tui { Run, Style }
import ./app { HelpPage }
import ./cargo { Cargo }
import ./panel
import ./tokens

const story = [
  "There are no motors here. A resting loop only starts when what goes down outweighs what goes up, plus friction. Parcels change lines wherever two loops meet.",
  "Bread is baked at 06:00, 12:00 and 18:00, and stays warm for an hour. Each warm loaf earns 1 m of rope. Bring everyone three warm loaves and their groceries, and it's a feast day. Save some weight for dry days!",
]

const keys = [
  ("arrows", "move between places", "tab", "select the next loop"),
  ("enter", "tie each end of a loop", "1-6", "change one of its rules"),
  ("space", "pause", "a", "give all loops its rules"),
  ("+ -", "faster, slower", "x c", "take it down, clear its stall"),
  ("?", "this page, then the next", "q", "quit"),
]

const year = [
  ("Spring", "Dry days, showers and rain."),
  ("Summer", "Every day is dry, though dew still falls."),
  ("Autumn", "Every day is wet, and everyone orders potatoes daily."),
  ("Winter", "Frost from 17:00 to 09:00 freezes any unwrapped butt."),
  ("", "A frozen butt still fills, but pours nothing."),
]

const purchases = [
  ("b", "20 kg bigger, up to 80 kg, for 1 m per 2 kg that it could hold"),
  ("w", "wrapped against frost, for 15 m"),
]

const key_style = Style { color: :cyan, bold: true }

fn legend(title: Str, cargoes: [Cargo]) {
  var runs: List<Run> = [Run { text: title.pad_end(6) }]
  for kind in cargoes {
    runs.push(panel.tile(tokens.of_cargo(kind)))
    runs.push(Run {
      text: if kind is :water {
        " rainwater, stored on roofs"
      } else {
        " {kind.name} {kind.kilos} kg   "
      },
    })
  }

  if cargoes.has(:bread) {
    runs += [panel.tile(tokens.cold_bread), Run { text: " cold bread" }]
  }

  ui.styled_text(runs)
}

fn basics() {
  for paragraph in story { ui.text(paragraph) }
  ui.column(() => {
    legend("Up", Cargo.all.filter(kind => kind.is_shopping()))
    legend("Down", Cargo.all.filter(kind => not kind.is_shopping()))
  })

  ui.column(() => {
    for (key, action, other_key, other_action) in keys {
      ui.styled_text([
        Run { text: key.pad_end(8), style: key_style },
        Run { text: action.pad_end(27) },
        Run { text: other_key.pad_end(5), style: key_style },
        Run { text: other_action },
      ])
    }
  })

  prompt("? explains the seasons and butts. Press any key to play.")
}

fn seasons_and_butts() {
  glossary("A year has four seasons of four days each.", year)
  glossary("Rope can improve the rain butt at the cursor, for good:", purchases)
  ui.text(
    "You can only spend spare rope, and you must keep 90 m in all, strung or spare. There are no refunds."
  )
  ui.label("On the map, a butt is marked * if frozen, # if wrapped, + if bigger.")
  prompt("Press any key to play.")
}

fn glossary(title: Str, entries: [(Str, Str)]) {
  ui.column(() => {
    ui.label(title)
    for (term, meaning) in entries {
      ui.styled_text([Run { text: term.pad_end(8), style: key_style }, Run { text: meaning }])
    }
  })
}

fn prompt(text: Str) { ui.label(text, style: Style { bold: true }, align: :center) }

pub fn show(page: HelpPage) {
  ui.dialog(
    "help",
    "The Clothesline Cableway",
    width: :fixed(76),
    () => ui.column(gap: 1, padding: (1, 0), () => match page {
      :opening | :basics => basics()
      :seasons => seasons_and_butts()
    }),
  )
}
