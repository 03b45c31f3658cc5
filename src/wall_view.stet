// Draws the wall. It's given clues and never the rumor, so it can't give anything away.
import extra/tui { Frame, Style }
import ./looks { art, art_columns, face_style, name_style, name_tag, quirk_style, strong, symbol }
import ./rumor { Clue }
import ./wall { Mask, Place, Wall }

pub const columns = 40

// A mask takes five rows, and the sixth is for arrows.
const row_step = 6

pub fn height(wall: Wall) -> Size {
  (wall.masks.map(mask => Int(mask.row)).max() else 0) * row_step + 5
}

pub fn draw(edit frame: Frame, wall: Wall, clues: [Clue], speaking: Place?) {
  for place, mask in wall.masks { draw_mask(edit frame, wall, mask, speaking == some(place)) }
  for clue in clues {
    mask = wall.masks[clue.place]
    match clue.reply {
      :told_by(teller) => draw_arrow(edit frame, wall, wall.masks[teller], mask, strong)
      :saw_it => draw_witness_sign(edit frame, wall, mask)
      :heard(_, _) => {}
    }
  }
}

// Returns the column and row of the top of the mask's middle.
fn position(wall: Wall, mask: Mask) -> (Int, Int) {
  step = columns / (1 + (wall.masks.map(it => Int(it.column)).max() else 0))
  (mask.column * step + (step - 1) / 2, Int(mask.row) * row_step)
}

fn draw_mask(edit frame: Frame, wall: Wall, mask: Mask, is_speaking: Bool) {
  (middle, top) = position(wall, mask)
  left = middle - art_columns / 2
  style = Style { ..face_style(mask.face), bold: is_speaking }
  for row, line in art(mask.face) { frame.put(left, top + row, line, style) }
  if is_speaking { frame.put(middle, top + 2, "O", style) }

  name = name_tag(mask)
  frame.put(middle - mask.face.title.size / 2, top + 3, name, Style {
    ..name_style(mask),
    reverse: is_speaking,
  })

  habit = mask.habit
  frame.put(left, top + 4, "{symbol(habit.quirk)} {habit.detail.name}", quirk_style(habit.quirk))
}

// The sign covers the habit, which the eyewitness didn't use.
fn draw_witness_sign(edit frame: Frame, wall: Wall, mask: Mask) {
  (middle, top) = position(wall, mask)
  frame.put(middle - art_columns / 2, top + 4, "WITNESS", Style {
    ..name_style(mask),
    reverse: true,
  })
}

// An arrow points the way that the story went.
fn draw_arrow(edit frame: Frame, wall: Wall, teller: Mask, listener: Mask, style: Style) {
  (from_column, from_row) = position(wall, teller)
  (to_column, to_row) = position(wall, listener)
  if from_row == to_row {
    frame.put(
      (from_column + to_column) / 2,
      from_row + 1,
      if from_column < to_column { "→" } else { "←" },
      style,
    )
  } else {
    frame.put(
      from_column,
      max(from_row, to_row) - 1,
      if from_row < to_row { "↓" } else { "↑" },
      style,
    )
  }
}
