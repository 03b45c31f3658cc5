// Draws the notebook: a row for each mask, under the mask that told it, and the scales below. It's
// given clues and never the rumor, so it can't give anything away.
import extra/tui { Frame, Run, Style }
import ./looks { faint, name_style, name_tag, penciled, plain, quirk_style, strong, symbol }
import ./rumor { Clue }
import ./story { Detail, Rank }
import ./wall { Place, Wall }

const name_columns = 12
const cell_columns = 9
pub const columns = name_columns + 3 * cell_columns

// What's left of the first column beside the longest name.
const branch_columns = 6

const scale_rows = 4

pub fn min_height(wall: Wall) -> Size { 1 + wall.masks.size + scale_rows }

// `branch` is the lines that join a mask to its teller.
data Entry { place: Place, branch: Text }

pub fn draw(edit frame: Frame, wall: Wall, clues: [Clue], pencil: [Clue]) {
  frame.put(0, 0, "NOTEBOOK", strong)
  for at, detail in Detail.all {
    frame.put(name_columns + at * cell_columns + 1, 0, detail.name, strong)
  }

  for at, entry in arrange(wall, clues) {
    draw_entry(edit frame, 1 + at, wall, clues, pencil, entry)
  }

  draw_scales(edit frame, frame.rows - scale_rows)
}

fn teller_of(clues: [Clue], place: Place) -> Place? {
  for clue in clues {
    if clue.place == place and clue.reply is :told_by(teller) { return teller }
  }

  none
}

fn rank_of(clues: [Clue], place: Place, detail: Detail) -> Rank? {
  for clue in clues {
    if clue.place == place and clue.reply is :heard(about, rank) and about == detail { return rank }
  }

  none
}

// Each mask whose teller isn't known starts a chain, and the suspects' chains come first.
fn arrange(wall: Wall, clues: [Clue]) -> List<Entry> {
  places = List.filled_by(wall.masks.size, place => Size(place))
  var entries = List<Entry>()
  for place in places.sorted_by(it => not wall.masks[it].is_suspect) {
    if teller_of(clues, place) is not none { continue }
    entries.push(Entry { place, branch: "" })
    add_listeners(edit entries, places, clues, place, "")
  }

  entries
}

fn add_listeners(
  edit entries: List<Entry>,
  places: [Place],
  clues: [Clue],
  teller: Place,
  indent: Str,
) {
  listeners = places.filter(place => teller_of(clues, place) == some(teller))
  for at, place in listeners {
    is_last = at == listeners.size - 1
    entries.push(Entry { place, branch: indent + if is_last { "└" } else { "├" } })
    add_listeners(edit entries, places, clues, place, indent + if is_last { " " } else { "│" })
  }
}

// A very long chain loses its left end, so that the name still fits.
fn shortened(branch: Str) -> Text {
  chars = branch.char_list()
  if chars.size <= branch_columns { return branch }
  "…" + chars.last_items(branch_columns - 1).map(char => "{char}").join("")
}

fn draw_entry(
  edit frame: Frame,
  row: Int,
  wall: Wall,
  clues: [Clue],
  pencil: [Clue],
  entry: Entry,
) {
  mask = wall.masks[entry.place]
  remark = if clues.has(Clue { place: entry.place, reply: :saw_it }) {
    Run { text: " saw it", style: strong }
  } else {
    Run {
      text: if entry.branch.is_empty() and mask.answers(:teller) { " who?" } else { "" },
      style: faint,
    }
  }

  frame.put_row(0, row, [
    Run { text: shortened(entry.branch), style: faint },
    Run { text: name_tag(mask), style: name_style(mask) },
    remark,
  ])

  for at, detail in Detail.all {
    column = name_columns + at * cell_columns
    if mask.habit.detail == detail {
      frame.put(column, row, symbol(mask.habit.quirk), quirk_style(mask.habit.quirk))
    }

    if rank_of(clues, entry.place, detail) is some(rank) {
      frame.put(column + 1, row, "{rank} {detail.word(rank)}", plain)
    } else if rank_of(pencil, entry.place, detail) is some(rank) {
      // The tilde marks a guess on a terminal that has no colors.
      frame.put(column + 1, row, "{rank}~{detail.word(rank)}", penciled)
    } else {
      frame.put(column + 1, row, if mask.answers(:detail(detail)) { "?" } else { "·" }, faint)
    }
  }
}

fn draw_scales(edit frame: Frame, top: Int) {
  for at, detail in Detail.all { frame.put(0, top + 1 + at, detail.name, strong) }
  for rank in 1..=5 {
    column = 2 + 6 * rank
    frame.put(column, top, "{rank}     ", Style { dim: true, underline: true })
    for at, detail in Detail.all { frame.put(column, top + 1 + at, detail.word(rank), plain) }
  }
}
