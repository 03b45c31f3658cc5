// The page that opens the game, and that `help` and `new` come back to. It fills an 80 by 24
// screen.
import extra/term_ui as ui
import extra/tui { Run, Style }
import ./looks {
  art, art_columns, clashing, face_style, faint, quirk_style, strong, supposed, symbol,
}
import ./story { Quirk }
import ./wall { Face }

const parade: [Face; 8] = [:fox, :king, :owl, :cat, :sun, :imp, :pig, :bat]

table explanation(quirk: Quirk) -> Str {
  :repeats     => "changes nothing, and blurts that detail out for free."
  :reverses    => "flips it on its scale: 1 and 5 swap, 2 and 4 swap, 3 stays."
  :exaggerates => "moves it one step up its scale. A 5 stays a 5."
}

pub fn show() {
  ui.canvas(height: :fixed(3), (edit frame) => {
    for at, face in parade {
      for row, line in art(face) {
        frame.put(1 + at * (art_columns + 3), row, line, face_style(face))
      }
    }
  })

  ui.label("T H E   G O S S I P I N G   M A S K S", style: strong, align: :center)
  ui.column(gap: 1, padding: (1, 1), () => {
    ui.column(() => {
      ui.text("""
        The mask maker has been robbed, and one mask saw it. Each of the others heard
        the story from the mask above, below or beside it. Every detail has a scale,
        such as 1 mouse to 5 giant, and every mask has a habit with one detail:
        """)
      for quirk in Quirk.all { habit_line(quirk) }
    })

    ui.column(() => {
      ui.text("""
        The eyewitness tells the truth, whatever its habit. It hides among the
        suspects (*), which won't say who told them. Find the one whose story can't
        have come from a neighbor, then work out the thief, the loot and the hour.
        """)
      example("fox loot", "asks what Fox heard was taken. Or thief, hour or all.")
      example("fox who", "asks who told Fox. Words can be cut short: f w.")
      example("note fox wig", "pencils in a guess, and \"note fox owl\" a teller.")
      example("accuse fox child wig tea", "names the eyewitness and the event.")
      example("suppose fox baker", "tries a theory along the arrows. \"suppose\" puts it away.")
      theory_marks()
    })
  })
}

fn theory_marks() {
  ui.styled_text([
    Run { text: "    3 baker" },
    Run { text: "✓", style: supposed },
    Run { text: " your reply agrees   ", style: faint },
    Run { text: "3?baker", style: supposed },
    Run { text: " what it would say, and you can ask", style: faint },
  ])
  ui.styled_text([
    Run { text: "    " },
    Run { text: "3 baker✗", style: clashing },
    Run { text: " your reply clashes  ", style: faint },
    Run { text: "3·baker", style: supposed },
    Run { text: " what it would say, but it won't tell", style: faint },
  ])
}

fn habit_line(quirk: Quirk) {
  ui.styled_text([
    Run {
      text: "  {symbol(quirk)} {quirk.name.pad_end(12)}",
      style: Style { ..quirk_style(quirk), dim: false },
    },
    Run { text: explanation(quirk) },
  ])
}

fn example(line: Str, meaning: Str) {
  ui.styled_text([
    Run { text: "  {line.pad_end(12)}  ", style: strong },
    Run { text: meaning, style: faint },
  ])
}
