// The page that explains the game. It's shown at the start, and the village waits while it's open.
import extra/term_ui as ui
import extra/tui { Run, Style }
import ./cargo { Cargo }
import ./panel
import ./tokens

const story = [
  "There are no motors here. A resting loop only starts when what goes down outweighs what goes up, plus friction. Parcels change lines wherever two loops meet.",
  "Bread is baked at 06:00, 12:00 and 18:00, and stays warm for an hour. Each warm loaf earns 1 m of rope. Bring everyone three warm loaves and their groceries, and it's a feast day. Save some weight for dry days!",
]

const keys = [
  ("arrows", "move between places", "tab", "select the next loop"),
  ("enter", "tie each end of a loop", "1-6", "change one of its rules"),
  ("space", "pause", "a", "give all loops its rules"),
  ("+ -", "faster, slower", "x", "take it down"),
  ("?", "this page", "q", "quit"),
]

fn legend(title: Str, cargoes: [Cargo]) {
  var runs: List<Run> = [Run { text: title.pad_end(6) }]
  for kind in cargoes {
    runs.push(panel.tile(tokens.of_cargo(kind)))
    runs.push(Run {
      text: if kind is :water {
        " rainwater, stored on roofs"
      } else {
        " {kind.name} {kind.kilos} kg   "
      },
    })
  }

  if cargoes.has(:bread) {
    runs += [panel.tile(tokens.cold_bread), Run { text: " cold bread" }]
  }

  ui.styled_text(runs)
}

pub fn show() {
  key_style = Style { color: :cyan, bold: true }
  ui.dialog(
    "help",
    "The Clothesline Cableway",
    width: :fixed(76),
    () => ui.column(gap: 1, padding: (1, 0), () => {
      for paragraph in story { ui.text(paragraph) }
      ui.column(() => {
        legend("Up", Cargo.all.filter(kind => kind.is_shopping()))
        legend("Down", Cargo.all.filter(kind => not kind.is_shopping()))
      })

      ui.column(() => {
        for (key, action, other_key, other_action) in keys {
          ui.styled_text([
            Run { text: key.pad_end(8), style: key_style },
            Run { text: action.pad_end(27) },
            Run { text: other_key.pad_end(5), style: key_style },
            Run { text: other_action },
          ])
        }
      })

      ui.label("Press any key to play.", style: Style { bold: true }, align: :center)
    }),
  )
}
