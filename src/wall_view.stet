// Draws the wall. It's given clues and never the rumor, so it can't give anything away.
import extra/tui { Frame, Style }
import ./looks {
  art, art_columns, face_style, name_style, name_tag, penciled, quirk_style, strong, symbol,
}
import ./rumor { Clue }
import ./wall { Mask, Place, Wall }

pub const columns = 40

// A mask takes five rows, and the sixth is for arrows.
const row_step = 6

pub fn height(wall: Wall) -> Size {
  (wall.masks.map(mask => Int(mask.row)).max() else 0) * row_step + 5
}

pub fn draw(edit frame: Frame, wall: Wall, clues: [Clue], pencil: [Clue], speaking: Place?) {
  for place, mask in wall.masks { draw_mask(edit frame, wall, mask, speaking == some(place)) }
  for at, mark in pencil {
    :told_by(teller) = mark.reply else continue

    // A guess steps aside if an arrow already points the other way between these two masks.
    opposite = Clue { place: teller, reply: :told_by(mark.place) }
    offset = if clues.has(opposite) or pencil[..at].has(opposite) { 1 } else { 0 }
    draw_arrow(edit frame, wall, wall.masks[teller], wall.masks[mark.place], true, offset)
  }

  for clue in clues {
    mask = wall.masks[clue.place]
    match clue.reply {
      :told_by(teller) => draw_arrow(edit frame, wall, wall.masks[teller], mask, false)
      :saw_it => draw_witness_sign(edit frame, wall, mask)
      :heard(_, _) => {}
    }
  }
}

// Returns the column and row of the top of the mask's middle.
fn position(wall: Wall, mask: Mask) -> (Int, Int) {
  step = columns / (1 + (wall.masks.map(it => Int(it.column)).max() else 0))
  (mask.column * step + (step - 1) / 2, Int(mask.row) * row_step)
}

fn draw_mask(edit frame: Frame, wall: Wall, mask: Mask, is_speaking: Bool) {
  (middle, top) = position(wall, mask)
  left = middle - art_columns / 2
  style = Style { ..face_style(mask.face), bold: is_speaking }
  for row, line in art(mask.face) { frame.put(left, top + row, line, style) }
  if is_speaking { frame.put(middle, top + 2, "O", style) }

  name = name_tag(mask)
  frame.put(middle - mask.face.title.size / 2, top + 3, name, Style {
    ..name_style(mask),
    reverse: is_speaking,
  })

  habit = mask.habit
  frame.put(left, top + 4, "{symbol(habit.quirk)} {habit.detail.name}", quirk_style(habit.quirk))
}

// The sign covers the habit, which the eyewitness didn't use.
fn draw_witness_sign(edit frame: Frame, wall: Wall, mask: Mask) {
  (middle, top) = position(wall, mask)
  frame.put(middle - art_columns / 2, top + 4, "WITNESS", Style {
    ..name_style(mask),
    reverse: true,
  })
}

// An arrow points the way that the story went.
table arrow(rows_down: Int, columns_right: Int, is_guess: Bool) -> Str {
  0 | 1 | false => "→"
  0 | 1 | true  => "⇢"
  0 | _ | false => "←"
  0 | _ | true  => "⇠"
  1 | _ | false => "↓"
  1 | _ | true  => "⇣"
  _ | _ | false => "↑"
  _ | _ | true  => "⇡"
}

fn draw_arrow(
  edit frame: Frame,
  wall: Wall,
  teller: Mask,
  listener: Mask,
  is_guess: Bool,
  offset: Int = 0,
) {
  (from_column, from_row) = position(wall, teller)
  (to_column, to_row) = position(wall, listener)
  (column, row) = if from_row == to_row {
    ((from_column + to_column) / 2, from_row + 1 + offset)
  } else {
    (from_column + offset, max(from_row, to_row) - 1)
  }

  glyph = arrow((to_row - from_row).sign(), (to_column - from_column).sign(), is_guess)
  frame.put(column, row, glyph, if is_guess { penciled } else { strong })
}
