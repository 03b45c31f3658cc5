// Reads clues back off the screen, as a player would. It calls none of the code that words or draws
// them, and has its own copy of the scales. It panics at anything that's out of place.
import ./rumor { Clue, Reply }
import ./story { Detail, Quirk }
import ./wall { Mask, Place, Wall }

const scales: [[Str; 5]; 3] = [
  ["mouse", "child", "baker", "guard", "giant"],
  ["bead", "brush", "wig", "pearl", "crown"],
  ["dawn", "noon", "tea", "dusk", "night"],
]

fn named(wall: Wall, name: Str) -> Place? { wall.masks.find_where(mask => mask.face.title == name) }

fn on_scale(detail: Detail, word: Str) -> Reply {
  words = scales[Int(detail)]
  :heard(detail, 1 + (words.find(word) else panic("\"{word}\" isn't a {detail.name}")))
}

fn read_sentence(wall: Wall, sentence: Str) -> Reply? {
  match sentence.words().list() {
    ["It", "was", "a", word] => on_scale(:thief, word)
    ["They", "took", "the", word] => on_scale(:loot, word)
    ["It", "happened", "at", word] => on_scale(:hour, word.trim_suffix("time"))
    ["I", "had", "it", "from", name] => :told_by(named(wall, name) else panic("who's {name}?"))
    ["I", "saw", "it", "myself"] => :saw_it
    else => none  // It's a greeting or a refusal.
  }
}

// Returns what the masks say in rows such as `King: "Hear ye! I had it from Fox."`, and what they
// let slip in a hint.
pub fn read_speeches(wall: Wall, screen: Str) -> Set<Clue> {
  var clues = Set<Clue>()
  for row in screen.lines() {
    (speaker, some(speech)) = row.cut_text(": \"") else continue
    place = named(wall, speaker.trim_suffix(" didn't see it. It lets slip")) else continue
    for sentence in speech.split_in(ascii_set(".!?:")) {
      if read_sentence(wall, sentence) is some(reply) { clues.add(Clue { place, reply }) }
    }
  }

  clues
}

// An 80 by 24 screen has the wall to the left of this column, and the notebook from here on.
const notebook_left = 41

data Grid { rows: List<List<Char>>, has_theory: Bool }

fn Grid.new(screen: Str) -> Grid {
  Grid {
    rows: screen.lines().map(row => row.char_list()),
    has_theory: screen.contains("\nSupposing "),
  }
}

fn Grid.at(self, column: Int, row: Int) -> Char { @rows.get(row)?.get(column) else ' ' }

fn Grid.text(self, column: Int, row: Int, width: Size) -> Text {
  List.filled_by(width, at => "{@at(column + at, row)}").join("").trim()
}

table legend(quirk: Quirk) -> Char {
  :repeats     => '='
  :reverses    => '⇄'
  :exaggerates => '+'
}

// Reads a name, which has a star just if the mask is a suspect.
fn tagged(wall: Wall, tag: Str) -> Place {
  place = named(wall, tag.trim_suffix("*")) else panic("\"{tag}\" isn't a mask")
  if wall.masks[place].is_suspect != tag.ends_with("*") { panic("{tag} is starred wrongly") }
  place
}

// Returns what's written in ink in the notebook's cells, branches and remarks.
pub fn read_notebook(wall: Wall, screen: Str) -> Set<Clue> {
  grid = Grid(screen)
  var clues = Set<Clue>(), listed = Set<Place>()
  for row in 2..2 + wall.masks.size {
    column = name_column(grid, row)
    (tag, remark) = label_at(grid, column, row)
    place = tagged(wall, tag)
    if listed.has(place) { panic("{tag} has two rows") }
    listed.add(place)

    var replies = Detail.all.filter_map(detail => read_cell(grid, row, wall.masks[place], detail))
    if column > notebook_left {
      replies.push(:told_by(follow_branch(wall, grid, column - 1, row)))
    } else if remark.strip_prefix("←") is some(name) and named(wall, name) is some(teller) {
      replies.push(:told_by(teller))
    } else if remark == "saw it" {
      replies.push(:saw_it)
    } else if remark != if wall.masks[place].is_suspect { "" } else { "who?" } {
      panic("{tag} has the remark \"{remark}\"")
    }

    for reply in replies { clues.add(Clue { place, reply }) }
  }

  clues
}

fn name_column(grid: Grid, row: Int) -> Int {
  var column = notebook_left
  while grid.at(column, row) is ' ' | '│' | '├' | '└' { column += 1 }
  column
}

// Returns the name that starts here in the notebook's first column, and the remark after it.
fn label_at(grid: Grid, column: Int, row: Int) -> (Text, Text) {
  label = grid.text(column, row, max(notebook_left + 12 - column, 0))
  (tag, remark) = label.cut(' ')
  (tag, remark else "")
}

// Follows a line up to the name that it hangs from.
fn follow_branch(wall: Wall, grid: Grid, column: Int, from_row: Int) -> Place {
  var row = from_row - 1
  while grid.at(column, row) is '│' | '├' { row -= 1 }
  tagged(wall, label_at(grid, column, row).0)
}

fn cell_column(detail: Detail) -> Int { notebook_left + 13 + 9 * Int(detail) }

// Returns the masks from the notebook's top row down.
pub fn read_rows(wall: Wall, screen: Str) -> List<Place> {
  grid = Grid(screen)
  List.filled_by(
    wall.masks.size,
    at => tagged(wall, label_at(grid, name_column(grid, 2 + at), 2 + at).0),
  )
}

// Returns the text of a mask's three cells, without its habit's sign.
pub fn read_cells(wall: Wall, screen: Str, name: Str) -> List<Text> {
  at = read_rows(wall, screen).find_where(place => wall.name(place) == name)
    else panic("{name} isn't in the notebook")
  grid = Grid(screen)
  Detail.all.map(detail => grid.text(cell_column(detail), 2 + at, 8))
}

// Returns what a cell would hold if there were no theory on show.
fn without_theory(cell: Str) -> Text {
  if cell.contains("?") { return "?" }
  if cell.contains("·") { return "·" }
  cell.trim_suffix("✓").trim_suffix("✗")
}

fn read_cell(grid: Grid, row: Int, mask: Mask, detail: Detail) -> Reply? {
  column = cell_column(detail)
  if grid.text(column, 1, 8) != detail.name { panic("the {detail.name} has the wrong heading") }
  habit = if mask.habit.detail == detail { legend(mask.habit.quirk) } else { ' ' }
  if grid.at(column - 1, row) != habit { panic("{mask.face.title}'s habit is noted wrongly") }

  written = grid.text(column, row, 8)
  cell = if grid.has_theory { without_theory(written) } else { written }
  if cell.has('~') or cell == if mask.speaks_of.has(detail) { "?" } else { "·" } { return none }
  (number, word) = cell.cut(' ')
  reply = on_scale(detail, word else cell)
  if reply is :heard(_, rank) and number != "{rank}" { panic("\"{cell}\" has the wrong number") }
  reply
}

// Where a mask's name is on the wall. Its face is in the three rows above, and its habit is below.
data Spot { column: Int, row: Int }

fn Spot.covers(self, column: Int, row: Int) -> Bool {
  @column - 2 <= column <= @column + 4 and @row - 3 <= row <= @row + 1
}

fn find_name(wall: Wall, grid: Grid, place: Place) -> Spot {
  name = wall.masks[place].face.title
  for row in 0..grid.rows.size {
    for column in 0..notebook_left {
      if Char(name[0]) == grid.at(column, row) and grid.text(column, row, name.size) == name {
        _ = tagged(wall, grid.text(column, row, name.size + 1))
        return Spot { column, row }
      }
    }
  }

  panic("{name} isn't on the wall")
}

// Returns the first mask that's met by going from a cell in steps of this size.
fn mask_toward(spots: [Spot], column: Int, row: Int, right: Int, down: Int) -> Place {
  for steps in 1..8 {
    if spots.find_where(spot => spot.covers(column + steps * right, row + steps * down))
        is some(place) {
      return place
    }
  }

  panic("an arrow has no mask at one end")
}

// Returns what the wall's solid arrows and its sign say.
pub fn read_wall(wall: Wall, screen: Str) -> Set<Clue> {
  grid = Grid(screen)
  spots = List.filled_by(wall.masks.size, place => find_name(wall, grid, place))
  var clues = Set<Clue>()
  for place, mask in wall.masks {
    spot = spots[place]
    rows_above = Set.of(spots.map(it => it.row)).count(row => row < spot.row)
    masks_before = spots.count(it => it.row == spot.row and it.column < spot.column)
    if rows_above != mask.row or masks_before != mask.column {
      panic("{mask.face.title} hangs wrongly")
    }

    caption = grid.text(spot.column - 2, spot.row + 1, 8)
    if caption == "WITNESS" {
      clues.add(Clue { place, reply: :saw_it })
    } else if caption != "{legend(mask.habit.quirk)} {mask.habit.detail.name}" {
      panic("{mask.face.title} has the caption \"{caption}\"")
    }
  }

  clues.union(read_arrows(grid, spots, ['→', '←', '↓', '↑']))
}

// The arrows point right, left, down and up.
fn read_arrows(grid: Grid, spots: [Spot], arrows: [Char; 4]) -> Set<Clue> {
  var clues = Set<Clue>()
  for row in 0..grid.rows.size {
    for column in 0..notebook_left {
      direction = arrows.find(grid.at(column, row)) else continue
      (right, down) = [(1, 0), (-1, 0), (0, 1), (0, -1)][direction]
      teller = mask_toward(spots, column, row, -right, -down)
      clues.add(Clue {
        place: mask_toward(spots, column, row, right, down),
        reply: :told_by(teller),
      })
    }
  }

  clues
}

// Returns what's in pencil: the wall's dashed arrows, and the notebook's cells that have a tilde.
pub fn read_pencil(wall: Wall, screen: Str) -> Set<Clue> {
  grid = Grid(screen)
  spots = List.filled_by(wall.masks.size, place => find_name(wall, grid, place))
  var marks = read_arrows(grid, spots, ['⇢', '⇠', '⇣', '⇡'])
  for row in 2..2 + wall.masks.size {
    place = tagged(wall, label_at(grid, name_column(grid, row), row).0)
    for detail in Detail.all {
      cell = grid.text(cell_column(detail), row, 8)
      if cell.cut('~') is (_, some(word)) {
        marks.add(Clue { place, reply: on_scale(detail, word) })
      }
    }
  }

  marks
}
