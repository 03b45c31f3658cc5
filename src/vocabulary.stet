// Which words each kind of line takes, after its verb.
import ./story { Detail, Rank }
import ./wall { Place, Wall }

// A small word only matters as part of a question's sentence. Any other line skips it.
pub type Meaning = mask(Place) | topic | value(Detail, Rank) | small

pub data Word { text: Str, meaning: Meaning, can_be_cut: Bool = true }

pub fn Word.is_typed_as(self, typed: Str) -> Bool {
  if @can_be_cut { @text.starts_with(typed) } else { @text == typed }
}

// Where a word is typed. An accusation, a theory and a note each begin with a subject, which is one
// word.
pub type Context = question | subject | accusation | theory | note

pub fn words_for(wall: Wall, context: Context) -> List<Word> {
  match context {
    :question => masks(wall) + topics() + small([in_any_line, in_questions])
    :subject => masks(wall) + small([in_any_line, in_statements])
    :accusation => values() + small([in_any_line, in_statements])
    :theory => values() + small([in_any_line, in_statements, in_theories])
    :note => values() + masks(wall) + small([in_any_line, in_statements])
  }
}

const in_any_line: [Str] = [
  "about", "and", "ask", "at", "did", "happen", "it", "me", "steal", "stolen", "take", "taken",
  "tell", "the", "time", "was", "when", "you",
]

const in_questions: [Str] = ["hear", "heard", "told", "what"]

// As in "accuse fox saw a child" or "accuse fox thief child".
const in_statements: [Str] = ["a", "an", "hour", "loot", "saw", "thief"]

// A preview such as "Suppose Pig says guard." can be typed as it reads.
const in_theories: [Str] = ["says"]

fn small(groups: [[Str]]) -> List<Word> {
  var words = List<Word>()
  for group in groups {
    for text in group {
      words.push(Word { text, meaning: :small, can_be_cut: false })
    }
  }

  words
}

fn masks(wall: Wall) -> List<Word> {
  List.filled_by(wall.masks.size, at => Word { text: wall.masks[at].face.name, meaning: :mask(at) })
}

fn topics() -> List<Word> {
  (Detail.all.map(detail => detail.name) + ["who", "all"]).map(text => Word {
    text,
    meaning: :topic,
  })
}

fn values() -> List<Word> {
  var words = List<Word>()
  for detail in Detail.all {
    for rank in 1..=5 {
      word = Word { text: detail.word(rank), meaning: :value(detail, rank) }
      words.push(word)

      // The masks say "at teatime".
      if word.text == "tea" {
        words.push(Word { ..word, text: "teatime", can_be_cut: false })
      }
    }
  }

  words
}
