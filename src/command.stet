// Reads the line that the player has typed. A word can be cut short, and some sentences are known,
// so "f l" and "What did Fox hear about the loot?" are the same question.
import ./rumor { Clue, Reply, Solution }
import ./sentence
import ./story { Detail, Rank, Sketch, Story }
import ./theory { Theory }
import ./vocabulary { Context, Meaning, Word }
import ./wall { Place, Topic, Wall }

pub type Command =
  | ask(Place, List<Topic>)
  | accuse(Solution)
  | note(Clue)
  | suppose(Theory)
  | put_theory_away
  | hint
  | rules
  | quit

// Why a line isn't a command, or isn't one yet.
pub type Unclear =
  | no_words
  | unknown_word(Text)
  | ambiguous_word(typed: Text, matches: List<Text>)
  | verb_not_alone(Text)
  | not_one_mask
  | mask_or_pronoun(Place)
  | no_topic(Place)
  | who_not_alone(Place)
  | unknown_sentence(Place)
  | no_eyewitness
  | no_source
  | not_one_value(Detail)
  | incomplete_note
  | not_beside(teller: Place, listener: Place)

// A verb that the player might regret has to be typed in full. "s" and "su" are left for Sun.
table Verb | min_letters: Int {
  accuse   | 1
  note     | 1
  suppose  | 3
  hint     | 4
  help     | 1
  new      | 3
  quit     | 4
}

pub fn parse(wall: Wall, line: Str) -> Command {
  plain = line.lower_ascii().replace(",", " ").replace("?", " ").replace(".", " ").replace("!", " ")
  words = plain.words().list()
  first = words.first() else fail Unclear.no_words
  verb = Verb.all.first_where(it => it.name.starts_with(first) and first.size >= it.min_letters)
    else return parse_question(wall, words)

  rest = words[1..]
  match verb {
    :accuse => parse_accusation(wall, rest)
    :note => parse_note(wall, rest)
    :suppose => if rest.is_empty() { :put_theory_away } else { parse_theory(wall, rest) }
    :hint => alone(verb, rest, :hint)
    :help | :new => alone(verb, rest, :rules)
    :quit => alone(verb, rest, :quit)
  }
}

fn alone(verb: Verb, rest: [Str], take command: Command) -> Command {
  if not rest.is_empty() { fail Unclear.verb_not_alone(verb.name) }
  command
}

fn parse_question(wall: Wall, typed: [Str]) -> Command {
  words = typed.map(word => look_up(wall, :question, word))
  (at, place) = only_mask(words) else fail Unclear.not_one_mask
  mask = wall.masks[place]
  is_bare_list = words.all(word => word.meaning is not :small)

  // "i" is short for Imp, but in a sentence like "What did I hear?" it's the player. A wrong guess
  // would cost questions, so it's Imp only where nothing but topics goes with it.
  if typed[at] == "i" and not is_bare_list { fail Unclear.mask_or_pronoun(place) }

  in_full = words.map(word => word.text)
  (before, after) = (in_full[..at], in_full[at + 1..])
  question = sentence.around_name(before, after)
  if question.is_empty() { fail Unclear.no_topic(place) }

  // A bare list like "who thief" isn't a known sentence. Its words still show what was wanted, so
  // it gets the same advice as "who and thief".
  asked = sentence.read_question(mask, question)
  wanted = asked else if is_bare_list { sentence.read_clauses(mask, before + after) } else { none }
  if wanted is some(topics) and topics.has(:teller) and topics.size > 1 {
    fail Unclear.who_not_alone(place)
  }

  :ask(place, asked else fail Unclear.unknown_sentence(place))
}

// Returns which word names a mask, and that mask, unless there's none or more than one.
fn only_mask(words: [Word]) -> (Size, Place)? {
  var found = List<(Size, Place)>()
  for at, word in words {
    if word.meaning is :mask(place) { found.push((at, place)) }
  }

  if found is [only] { only } else { none }
}

fn parse_accusation(wall: Wall, words: [Str]) -> Command {
  (witness, rest) = leading_mask(wall, words) else fail Unclear.no_eyewitness
  values = meanings(wall, :accusation, rest)
  event = Story {
    thief: one_value(values, :thief),
    loot: one_value(values, :loot),
    hour: one_value(values, :hour),
  }

  :accuse(Solution { witness, event })
}

fn parse_theory(wall: Wall, words: [Str]) -> Command {
  (source, rest) = leading_mask(wall, words) else fail Unclear.no_source
  values = meanings(wall, :theory, rest)
  event = Sketch {
    thief: optional_value(values, :thief),
    loot: optional_value(values, :loot),
    hour: optional_value(values, :hour),
  }

  :suppose(Theory { source, event })
}

fn parse_note(wall: Wall, words: [Str]) -> Command {
  (place, rest) = leading_mask(wall, words) else fail Unclear.incomplete_note
  reply: Reply = match meanings(wall, :note, rest) {
    [:value(detail, rank)] => :heard(detail, rank)
    [:mask(teller)] => :told_by(teller)
    else => fail Unclear.incomplete_note
  }

  if reply is :told_by(teller) and not wall.masks[teller].is_beside(wall.masks[place]) {
    fail Unclear.not_beside(teller, place)
  }

  :note(Clue { place, reply })
}

fn leading_mask(wall: Wall, words: [Str]) -> (Place, [Str])? {
  :mask(place) = look_up(wall, :subject, try words.first()).meaning else return none
  (place, words[1..])
}

fn one_value(values: [Meaning], detail: Detail) -> Rank {
  [rank] = values.filter_map(it => if it is :value(of, rank) and of == detail {
    some(rank)
  } else {
    none
  }) else fail Unclear.not_one_value(detail)

  rank
}

fn optional_value(values: [Meaning], detail: Detail) -> Rank? {
  if values.any(it => it is :value(of, _) and of == detail) {
    one_value(values, detail)
  } else {
    none
  }
}

// Skips the small words.
fn meanings(wall: Wall, context: Context, typed: [Str]) -> List<Meaning> {
  typed.filter_map(word => {
    meaning = look_up(wall, context, word).meaning
    if meaning is :small { none } else { some(meaning) }
  })
}

fn look_up(wall: Wall, context: Context, typed: Str) -> Word {
  matches = context.matches(wall, typed)
  match matches {
    [only] => only
    [] => fail Unclear.unknown_word(typed)
    else => fail Unclear.ambiguous_word(typed, matches.map(word => "{word.text}"))
  }
}
