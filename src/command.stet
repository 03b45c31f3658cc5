// Reads the line that the player has typed. A word can be cut short, and some sentences are known,
// so "f l" and "What did Fox hear about the loot?" are the same question.
import ./rumor { Clue, Reply, Solution }
import ./sentence
import ./story { Detail, Rank, Sketch, Story }
import ./theory { Theory }
import ./vocabulary { Meaning, Word, words_for }
import ./wall { Place, Topic, Wall }

pub type Command =
  | ask(Place, List<Topic>)
  | accuse(Solution)
  | note(Clue)
  | suppose(Theory)
  | put_theory_away
  | hint
  | rules
  | quit

// Why a line isn't a command, or isn't one yet.
pub data Unclear { message: Text }

// A verb that the player might regret has to be typed in full. "s" and "su" are left for Sun.
table Verb | min_letters: Int {
  accuse   | 1
  note     | 1
  suppose  | 3
  hint     | 4
  help     | 1
  new      | 3
  quit     | 4
}

pub fn parse(wall: Wall, line: Str) -> Command {
  plain = line.lower_ascii().replace(",", " ").replace("?", " ").replace(".", " ").replace("!", " ")
  words = plain.words().list()
  first = words.first() else fail Unclear { message: "Name a mask and a topic." }
  verb = Verb.all.first_where(it => it.name.starts_with(first) and first.size >= it.min_letters)
    else return parse_question(wall, words)

  rest = words[1..]
  match verb {
    :accuse => parse_accusation(wall, rest)
    :note => parse_note(wall, rest)
    :suppose => if rest.is_empty() { :put_theory_away } else { parse_theory(wall, rest) }
    :hint => alone(verb, rest, :hint)
    :help | :new => alone(verb, rest, :rules)
    :quit => alone(verb, rest, :quit)
  }
}

fn alone(verb: Verb, rest: [Str], take command: Command) -> Command {
  if not rest.is_empty() { fail Unclear { message: "Type \"{verb.name}\" by itself." } }
  command
}

fn parse_question(wall: Wall, typed: [Str]) -> Command {
  vocabulary = words_for(wall, :question)
  words = typed.map(word => look_up(word, vocabulary))
  (at, place) = only_mask(words) else fail Unclear { message: "Name one mask and a topic." }
  (mask, name) = (wall.masks[place], wall.name(place))
  is_bare_list = words.all(word => word.meaning is not :small)

  // "i" is short for Imp, but in a sentence like "What did I hear?" it's the player. A wrong guess
  // would cost questions, so it's Imp only where nothing but topics goes with it.
  if typed[at] == "i" and not is_bare_list {
    fail Unclear { message: "\"i\" could mean you or {name}. For {name}, type its name." }
  }

  in_full = words.map(word => word.text)
  (before, after) = (in_full[..at], in_full[at + 1..])
  question = sentence.around_name(before, after)
  if question.is_empty() {
    fail Unclear { message: "Ask {name} what? Add thief, loot, hour, all or who." }
  }

  // A bare list like "who thief" isn't understood, but its words still show what was wanted. So it
  // gets the same advice as "who and thief", which is.
  asked = sentence.read_question(mask, question)
  wanted = asked else if is_bare_list { sentence.read_clauses(mask, before + after) } else { none }
  if wanted is some(topics) and topics.has(:teller) and topics.size > 1 {
    fail Unclear { message: "Ask who told {name} on a line of its own." }
  }

  topics = asked
    else fail Unclear { message: "{name} doesn't follow. Ask for thief, loot, hour, all or who." }
  :ask(place, topics)
}

// Returns which word names a mask, and that mask, unless there's none or more than one.
fn only_mask(words: [Word]) -> (Size, Place)? {
  var found = List<(Size, Place)>()
  for at, word in words {
    if word.meaning is :mask(place) { found.push((at, place)) }
  }

  if found is [only] { only } else { none }
}

fn parse_accusation(wall: Wall, words: [Str]) -> Command {
  (witness, rest) = leading_mask(wall, words, "Name the eyewitness, then the thief, loot and hour.")
  values = meanings(rest, words_for(wall, :accusation))
  event = Story {
    thief: one_value(values, :thief),
    loot: one_value(values, :loot),
    hour: one_value(values, :hour),
  }

  :accuse(Solution { witness, event })
}

fn parse_theory(wall: Wall, words: [Str]) -> Command {
  (source, rest) = leading_mask(wall, words, "Name a mask, then any of the thief, loot and hour.")
  values = meanings(rest, words_for(wall, :theory))
  event = Sketch {
    thief: optional_value(values, :thief),
    loot: optional_value(values, :loot),
    hour: optional_value(values, :hour),
  }

  :suppose(Theory { source, event })
}

fn parse_note(wall: Wall, words: [Str]) -> Command {
  usage = "Name a mask, then a word that you think it would say, or the mask that told it."
  (place, rest) = leading_mask(wall, words, usage)
  reply: Reply = match meanings(rest, words_for(wall, :note)) {
    [:value(detail, rank)] => :heard(detail, rank)
    [:mask(teller)] => :told_by(teller)
    else => fail Unclear { message: usage }
  }

  if reply is :told_by(teller) and not wall.masks[teller].is_beside(wall.masks[place]) {
    fail Unclear { message: "{wall.name(teller)} doesn't hang beside {wall.name(place)}." }
  }

  :note(Clue { place, reply })
}

fn leading_mask(wall: Wall, words: [Str], if_missing: Str) -> (Place, [Str]) {
  first = words.first() else fail Unclear { message: if_missing }
  :mask(place) = look_up(first, words_for(wall, :subject)).meaning
    else fail Unclear { message: if_missing }
  (place, words[1..])
}

fn one_value(values: [Meaning], detail: Detail) -> Rank {
  [rank] = values.filter_map(it => if it is :value(of, rank) and of == detail {
    some(rank)
  } else {
    none
  }) else fail Unclear { message: "Name one {detail.name}: {detail.words.join(", ")}." }

  rank
}

fn optional_value(values: [Meaning], detail: Detail) -> Rank? {
  if values.any(it => it is :value(of, _) and of == detail) {
    one_value(values, detail)
  } else {
    none
  }
}

// Skips the small words.
fn meanings(typed: [Str], vocabulary: [Word]) -> List<Meaning> {
  typed.map(word => look_up(word, vocabulary).meaning).filter(meaning => meaning is not :small)
}

fn look_up(typed: Str, vocabulary: [Word]) -> Word {
  matches = vocabulary.filter(word => word.is_typed_as(typed))
  match matches {
    [only] => only
    [] => fail Unclear { message: "\"{typed}\" isn't a word that fits here." }
    else => fail Unclear {
      message: "\"{typed}\" could be {matches.map(it => it.text).join(" or ")}.",
    }
  }
}
