// Which words each kind of line takes, after its verb.
import ./story { Detail, Rank }
import ./wall { Place, Wall }

// A small word only matters as part of a question's sentence. Any other line skips it.
pub type Meaning = mask(Place) | topic | value(Detail, Rank) | small

pub data Word { text: Str, meaning: Meaning }

// Where a word is typed. An accusation, a theory and a note each begin with a subject, which is one
// word. Masks and keywords can be cut short, and whole words can't.
pub table Context | takes_masks: Bool | keywords: [Word] | whole_words: [Word] {
  question        | true              | topics()         | in_any_line + in_questions
  subject         | true              | []               | in_any_line + in_statements
  accusation      | false             | values()         | in_any_line + in_statements + teatime
  theory          | false             | values()         | in_any_line + in_statements + teatime + says
  note            | true              | values()         | in_any_line + in_statements + teatime
}

const in_any_line = small([
  "about", "and", "ask", "at", "did", "happen", "it", "me", "steal", "stolen", "take", "taken",
  "tell", "the", "time", "was", "when", "you",
])

const in_questions = small(["hear", "heard", "told", "what"])

// As in "accuse fox saw a child" or "accuse fox thief child".
const in_statements = small(["a", "an", "hour", "loot", "saw", "thief"])

// A preview such as "Suppose Pig says guard." can be typed as it reads.
const says = small(["says"])

// The masks say "at teatime".
const teatime = values().filter(it => it.text == "tea").map(it => Word { ..it, text: "teatime" })

fn small(texts: [Str]) -> List<Word> { texts.map(text => Word { text, meaning: :small }) }

fn topics() -> List<Word> {
  texts = Detail.all.map(detail => detail.name) + ["who", "all"]
  texts.map(text => Word { text, meaning: :topic })
}

fn values() -> List<Word> {
  var words = List<Word>()
  for detail in Detail.all {
    for rank in 1..=5 {
      words.push(Word { text: detail.word(rank), meaning: :value(detail, rank) })
    }
  }

  words
}

// Returns each word that the player could have meant.
pub fn Context.matches(self, wall: Wall, typed: Str) -> List<Word> {
  var found = @keywords.filter(word => word.text.starts_with(typed))
  if @takes_masks {
    for place, mask in wall.masks {
      text = mask.face.name
      if text.starts_with(typed) { found.push(Word { text, meaning: :mask(place) }) }
    }
  }

  if found.is_empty() and @whole_words.first_where(word => word.text == typed) is some(whole) {
    found.push(whole)
  }

  found
}
