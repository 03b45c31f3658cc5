// Reads clues back off the screen, as a player would. It calls none of the code that words or draws
// them, and has its own copy of the scales.
import ./rumor { Clue, Reply }
import ./story { Detail }
import ./wall { Place, Wall }

const scales: [[Str; 5]; 3] = [
  ["mouse", "child", "baker", "guard", "giant"],
  ["bead", "brush", "wig", "pearl", "crown"],
  ["dawn", "noon", "tea", "dusk", "night"],
]

fn named(wall: Wall, name: Str) -> Place? { wall.masks.find_where(mask => mask.face.title == name) }

fn on_scale(detail: Detail, word: Str) -> Reply {
  words = scales[Int(detail)]
  :heard(detail, 1 + (words.find(word) else panic("\"{word}\" isn't a {detail.name}")))
}

fn read_sentence(wall: Wall, sentence: Str) -> Reply? {
  match sentence.words().list() {
    ["It", "was", "a", word] => on_scale(:thief, word)
    ["They", "took", "the", word] => on_scale(:loot, word)
    ["It", "happened", "at", word] => on_scale(:hour, word.trim_suffix("time"))
    ["I", "had", "it", "from", name] => :told_by(named(wall, name) else panic("who's {name}?"))
    ["I", "saw", "it", "myself"] => :saw_it
    else => none  // It's a greeting or a refusal.
  }
}

// Returns what the masks say in rows such as `King: "Hear ye! I had it from Fox."`.
pub fn read_speeches(wall: Wall, screen: Str) -> Set<Clue> {
  var clues = Set<Clue>()
  for row in screen.lines() {
    (name, some(speech)) = row.cut_text(": \"") else continue
    place = named(wall, name) else continue
    for sentence in speech.split_in(ascii_set(".!?:")) {
      if read_sentence(wall, sentence) is some(reply) { clues.add(Clue { place, reply }) }
    }
  }

  clues
}
