// Draws the notebook: a row for each mask, under the mask that told it, and the scales below. It's
// given clues and never the rumor, so it can't give anything away.
import extra/tui { Frame, Run, Style }
import ./looks {
  clashing, faint, name_style, name_tag, penciled, plain, quirk_style, strong, supposed, symbol,
}
import ./rumor { Clue, rank_of, teller_of }
import ./story { Detail, Rank }
import ./theory { Trial }
import ./wall { Mask, Place, Wall }

const name_columns = 12
const cell_columns = 9
pub const columns = name_columns + 3 * cell_columns

// What's left of the first column beside the longest name.
const branch_columns = 6

const scale_rows = 4

pub fn min_height(wall: Wall) -> Size { 1 + wall.masks.size + scale_rows }

// `branch` is the lines that join a mask to its teller.
data Entry { place: Place, branch: Text }

pub fn draw(edit frame: Frame, wall: Wall, clues: [Clue], pencil: [Clue], trial: Trial? = none) {
  frame.put(0, 0, "NOTEBOOK", strong)
  for at, detail in Detail.all {
    frame.put(name_columns + at * cell_columns + 1, 0, detail.name, strong)
  }

  for at, entry in arrange(wall, clues) {
    draw_entry(edit frame, 1 + at, wall, clues, pencil, trial, entry)
  }

  draw_scales(edit frame, frame.rows - scale_rows)
}

// Returns the masks from the top row down.
pub fn row_order(wall: Wall, clues: [Clue]) -> List<Place> {
  arrange(wall, clues).map(entry => entry.place)
}

// Each mask whose teller isn't known starts a chain, and the suspects' chains come first.
fn arrange(wall: Wall, clues: [Clue]) -> List<Entry> {
  places = List.filled_by(wall.masks.size, place => Size(place))
  var entries = List<Entry>()
  for place in places.sorted_by(it => not wall.masks[it].is_suspect) {
    if teller_of(clues, place) is none { add_chain(edit entries, places, clues, place) }
  }

  entries
}

// A mask that's too far down a chain for its name to fit starts another, just below.
fn add_chain(edit entries: List<Entry>, places: [Place], clues: [Clue], first: Place) {
  var too_deep = List<Place>()
  entries.push(Entry { place: first, branch: "" })
  add_listeners(edit entries, edit too_deep, places, clues, first, "")
  for place in too_deep { add_chain(edit entries, places, clues, place) }
}

fn add_listeners(
  edit entries: List<Entry>,
  edit too_deep: List<Place>,
  places: [Place],
  clues: [Clue],
  teller: Place,
  indent: Str,
) {
  listeners = places.filter(place => teller_of(clues, place) == some(teller))
  if indent.char_count() == branch_columns { return too_deep.extend(listeners) }
  for at, place in listeners {
    (branch, below) = if at == listeners.size - 1 { ("└", " ") } else { ("├", "│") }
    entries.push(Entry { place, branch: indent + branch })
    add_listeners(edit entries, edit too_deep, places, clues, place, indent + below)
  }
}

// Says where a mask that starts a chain got the story, or that it can be asked.
fn source(wall: Wall, clues: [Clue], place: Place) -> Run {
  if clues.has(Clue { place, reply: :saw_it }) { return Run { text: " saw it", style: strong } }
  if teller_of(clues, place) is some(teller) { return Run { text: " ←{wall.name(teller)}" } }
  Run { text: if wall.masks[place].answers(:teller) { " who?" } else { "" }, style: faint }
}

fn draw_entry(
  edit frame: Frame,
  row: Int,
  wall: Wall,
  clues: [Clue],
  pencil: [Clue],
  trial: Trial?,
  entry: Entry,
) {
  mask = wall.masks[entry.place]
  frame.put_row(0, row, [
    Run { text: entry.branch, style: faint },
    Run { text: name_tag(mask), style: name_style(mask) },
    if entry.branch.is_empty() { source(wall, clues, entry.place) } else { Run { text: "" } },
  ])

  for at, detail in Detail.all {
    column = name_columns + at * cell_columns
    if mask.habit.detail == detail {
      frame.put(column, row, symbol(mask.habit.quirk), quirk_style(mask.habit.quirk))
    }

    runs = cell(
      mask,
      detail,
      rank_of(clues, entry.place, detail),
      rank_of(pencil, entry.place, detail),
      if trial is some(shown) { shown.would_say(entry.place, detail) } else { none },
    )
    frame.put_row(column + 1, row, runs)
  }
}

// Ink hides pencil, and pencil hides what a theory would have the mask say. Each has a sign of its
// own, for a terminal that has no colors.
fn cell(mask: Mask, detail: Detail, replied: Rank?, noted: Rank?, would_say: Rank?) -> List<Run> {
  if replied is some(rank) {
    ink = "{rank} {detail.word(rank)}"
    if would_say is none { return [Run { text: ink, style: plain }] }
    if would_say != replied { return [Run { text: "{ink}✗", style: clashing }] }
    return [Run { text: ink, style: plain }, Run { text: "✓", style: supposed }]
  }

  if noted is some(rank) {
    return [Run { text: "{rank}~{detail.word(rank)}", style: penciled }]
  }

  sign = if mask.answers(:detail(detail)) { "?" } else { "·" }
  rank = would_say else return [Run { text: sign, style: faint }]
  [Run { text: "{rank}{sign}{detail.word(rank)}", style: supposed }]
}

fn draw_scales(edit frame: Frame, top: Int) {
  for at, detail in Detail.all { frame.put(0, top + 1 + at, detail.name, strong) }
  for rank in 1..=5 {
    column = 2 + 6 * rank
    frame.put(column, top, "{rank}     ", Style { dim: true, underline: true })
    for at, detail in Detail.all { frame.put(column, top + 1 + at, detail.word(rank), plain) }
  }
}
