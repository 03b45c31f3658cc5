// Reads the line that the player has typed. A word can be cut short, and small words such as "the"
// are skipped, so "f l" and "What did Fox hear about the loot?" are the same question.
import ./rumor { Clue, Reply, Solution }
import ./story { Detail, Rank, Story }
import ./wall { Place, Topic, Wall }

pub type Command = ask(Place, List<Topic>) | accuse(Solution) | note(Clue) | hint | rules | quit

// Why a line isn't a command, or isn't one yet.
pub data Unclear { message: Text }

// A verb that the player might regret has to be typed in full.
table Verb | min_letters: Int {
  accuse   | 1
  note     | 1
  hint     | 4
  help     | 1
  new      | 3
  quit     | 4
}

type Meaning = mask(Place) | topic(Topic) | whole_story | value(Detail, Rank)

data Word { text: Text, meaning: Meaning }

// A detail's name is one of these only where it isn't the topic, as in "accuse fox thief child".
const small_words = [
  "a", "about", "an", "and", "ask", "at", "did", "happen", "hour", "it", "loot", "me", "saw",
  "tell", "the", "thief", "was", "you",
]

// Other ways to say a word of the vocabulary. These can't be cut short.
table usual_word(word: Str) -> Str {
  "what" or "hear" or "heard"              => "all"
  "told"                                   => "who"
  "when" or "time"                         => "hour"
  "take" or "taken" or "steal" or "stolen" => "loot"
  "teatime"                                => "tea"
  else                                     => word
}

pub fn parse(wall: Wall, line: Str) -> Command {
  plain = line.lower_ascii().replace(",", " ").replace("?", " ").replace(".", " ").replace("!", " ")
  words = plain.words().map(word => usual_word(word))
  first = words.first() else fail Unclear { message: "Name a mask and a topic." }
  verb = Verb.all.first_where(it => it.name.starts_with(first) and first.size >= it.min_letters)
    else return parse_question(wall, words)

  rest = words[1..]
  match verb {
    :accuse => parse_accusation(wall, rest)
    :note => parse_note(wall, rest)
    :hint => alone(verb, rest, :hint)
    :help | :new => alone(verb, rest, :rules)
    :quit => alone(verb, rest, :quit)
  }
}

fn alone(verb: Verb, rest: [Str], take command: Command) -> Command {
  if not rest.is_empty() { fail Unclear { message: "Type \"{verb.name}\" by itself." } }
  command
}

fn parse_question(wall: Wall, words: [Str]) -> Command {
  meanings = look_up_all(words, mask_words(wall) + topic_words())
  [place] = meanings.filter_map(it => if it is :mask(place) { some(place) } else { none })
    else fail Unclear { message: "Name one mask and a topic." }

  // "Who was the thief?" and "What hour?" only ask about the detail that they name.
  var details = List<Topic>()
  for meaning in meanings {
    if meaning is :topic(:detail(detail)) { details.push_unique(:detail(detail)) }
  }

  if not details.is_empty() { return :ask(place, details) }
  if meanings.has(:topic(:teller)) { return :ask(place, [:teller]) }
  if not meanings.has(:whole_story) {
    fail Unclear { message: "Ask {wall.name(place)} what? Add thief, loot, hour, all or who." }
  }

  spoken = Detail.all.filter(detail => wall.masks[place].speaks_of.has(detail))
  :ask(place, spoken.map(detail => Topic.detail(detail)))
}

fn parse_accusation(wall: Wall, words: [Str]) -> Command {
  (witness, rest) = leading_mask(wall, words, "Name the eyewitness, then the thief, loot and hour.")
  values = look_up_all(rest, value_words())
  event = Story {
    thief: one_value(values, :thief),
    loot: one_value(values, :loot),
    hour: one_value(values, :hour),
  }

  :accuse(Solution { witness, event })
}

fn parse_note(wall: Wall, words: [Str]) -> Command {
  usage = "Name a mask, then a word that you think it would say, or the mask that told it."
  (place, rest) = leading_mask(wall, words, usage)
  reply: Reply = match look_up_all(rest, value_words() + mask_words(wall)) {
    [:value(detail, rank)] => :heard(detail, rank)
    [:mask(teller)] => :told_by(teller)
    else => fail Unclear { message: usage }
  }

  if reply is :told_by(teller) and not wall.masks[teller].is_beside(wall.masks[place]) {
    fail Unclear { message: "{wall.name(teller)} doesn't hang beside {wall.name(place)}." }
  }

  :note(Clue { place, reply })
}

fn leading_mask(wall: Wall, words: [Str], if_missing: Str) -> (Place, [Str]) {
  first = words.first() else fail Unclear { message: if_missing }
  some(:mask(place)) = look_up(first, mask_words(wall)) else fail Unclear { message: if_missing }
  (place, words[1..])
}

fn one_value(values: [Meaning], detail: Detail) -> Rank {
  [rank] = values.filter_map(it => if it is :value(of, rank) and of == detail {
    some(rank)
  } else {
    none
  }) else fail Unclear { message: "Name one {detail.name}: {detail.words.join(", ")}." }

  rank
}

fn look_up_all(words: [Str], vocabulary: [Word]) -> List<Meaning> {
  var meanings = List<Meaning>()
  for word in words {
    if look_up(word, vocabulary) is some(meaning) { meanings.push(meaning) }
  }

  meanings
}

// Returns none for a small word.
fn look_up(typed: Str, vocabulary: [Word]) -> Meaning? {
  matches = vocabulary.filter(word => word.text.starts_with(typed))
  match matches {
    [only] => only.meaning
    [] if small_words.has(typed) => none
    [] => fail Unclear { message: "\"{typed}\" isn't a word that fits here." }
    else => fail Unclear {
      message: "\"{typed}\" could be {matches.map(it => it.text).join(" or ")}.",
    }
  }
}

fn mask_words(wall: Wall) -> List<Word> {
  List.filled_by(wall.masks.size, at => Word { text: wall.masks[at].face.name, meaning: :mask(at) })
}

fn topic_words() -> List<Word> {
  Detail.all.map(detail => Word { text: detail.name, meaning: :topic(:detail(detail)) })
    + [Word { text: "who", meaning: :topic(:teller) }, Word { text: "all", meaning: :whole_story }]
}

fn value_words() -> List<Word> {
  var words = List<Word>()
  for detail in Detail.all {
    for rank in 1..=5 {
      words.push(Word { text: detail.word(rank), meaning: :value(detail, rank) })
    }
  }

  words
}
