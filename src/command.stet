// Reads the line that the player has typed. A word can be cut short, and some sentences are known,
// so "f l" and "What did Fox hear about the loot?" are the same question.
import ./rumor { Clue, Reply, Solution }
import ./story { Detail, Rank, Sketch, Story }
import ./theory { Theory }
import ./vocabulary { Meaning, Word, words_for }
import ./wall { Mask, Place, Topic, Wall }

pub type Command =
  | ask(Place, List<Topic>)
  | accuse(Solution)
  | note(Clue)
  | suppose(Theory)
  | put_theory_away
  | hint
  | rules
  | quit

// Why a line isn't a command, or isn't one yet.
pub data Unclear { message: Text }

// A verb that the player might regret has to be typed in full. "s" and "su" are left for Sun.
table Verb | min_letters: Int {
  accuse   | 1
  note     | 1
  suppose  | 3
  hint     | 4
  help     | 1
  new      | 3
  quit     | 4
}

// The ways to ask a question in a sentence, as `simplify` leaves them. Others are refused and not
// guessed at, since a sentence can mention a detail that it doesn't ask about, and a wrong guess
// would cost the player a question.
table sentence_meaning(sentence: Str) -> Meaning? {
  "who" or "told" or "who told"                => :topic(:teller)
  "who told you" or "who told it"              => :topic(:teller)
  "all" or "hear" or "heard"                   => :whole_story
  "what did you hear" or "what did it hear"    => :whole_story
  "what was you told" or "what did happen"     => :whole_story
  "who was thief"                              => :topic(:detail(:thief))
  "what thief" or "what was thief"             => :topic(:detail(:thief))
  "who was it" or "who did it"                 => :topic(:detail(:thief))
  "take" or "taken"                            => :topic(:detail(:loot))
  "what loot" or "what was loot"               => :topic(:detail(:loot))
  "what was taken" or "what loot was taken"    => :topic(:detail(:loot))
  "what did it take" or "what did thief take"  => :topic(:detail(:loot))
  "when" or "what was hour"                    => :topic(:detail(:hour))
  "when was it" or "when did it happen"        => :topic(:detail(:hour))
  "when was it taken" or "when was loot taken" => :topic(:detail(:hour))
  "when did thief take it"                     => :topic(:detail(:hour))
  "when did thief take loot"                   => :topic(:detail(:hour))
  else                                         => none
}

pub fn parse(wall: Wall, line: Str) -> Command {
  plain = line.lower_ascii().replace(",", " ").replace("?", " ").replace(".", " ").replace("!", " ")
  words = plain.words().list()
  first = words.first() else fail Unclear { message: "Name a mask and a topic." }
  verb = Verb.all.first_where(it => it.name.starts_with(first) and first.size >= it.min_letters)
    else return parse_question(wall, words)

  rest = words[1..]
  match verb {
    :accuse => parse_accusation(wall, rest)
    :note => parse_note(wall, rest)
    :suppose => if rest.is_empty() { :put_theory_away } else { parse_theory(wall, rest) }
    :hint => alone(verb, rest, :hint)
    :help | :new => alone(verb, rest, :rules)
    :quit => alone(verb, rest, :quit)
  }
}

fn alone(verb: Verb, rest: [Str], take command: Command) -> Command {
  if not rest.is_empty() { fail Unclear { message: "Type \"{verb.name}\" by itself." } }
  command
}

fn parse_question(wall: Wall, words: [Str]) -> Command {
  vocabulary = words_for(wall, :question)
  var places = List<Place>(), in_full = List<Text>()
  for word in words {
    match look_up(word, vocabulary).meaning {
      :mask(place) => {
        places.push(place)
        in_full.push("MASK")
      }
      :topic(:detail(detail)) => in_full.push(detail.name)
      :topic(:teller) => in_full.push("who")
      :whole_story => in_full.push("all")
      else => in_full.push(word)
    }
  }

  [place] = places else fail Unclear { message: "Name one mask and a topic." }
  name = wall.name(place)
  if words.has("i") and not in_full.all(word => word == "MASK" or is_topic(word)) {
    fail Unclear { message: "\"i\" could mean you or {name}. For {name}, type its name." }
  }

  if lists_who_with_details(in_full) { fail who_goes_alone(name) }
  question = simplify(in_full)
  if question.is_empty() {
    fail Unclear { message: "Ask {name} what? Add thief, loot, hour, all or who." }
  }

  var topics = List<Topic>()
  for clause in question.split_text(" and ") {
    asked = read_clause(wall.masks[place], clause)
      else fail Unclear { message: "{name} doesn't follow. Ask for thief, loot, hour, all or who." }
    for topic in asked { topics.push_unique(topic) }
  }

  if topics.has(:teller) and topics.size > 1 { fail who_goes_alone(name) }
  :ask(place, topics)
}

fn is_topic(word: Str) -> Bool { word is "who" | "all" or Detail.from_name(word) is not none }

// Whether the line is just the mask, "who" and other topics, in any order.
fn lists_who_with_details(words: [Text]) -> Bool {
  others = words.filter(word => word != "MASK" and word != "who")
  words.has("who") and not others.is_empty() and others.all(word => is_topic(word))
}

fn who_goes_alone(name: Str) -> Unclear {
  Unclear { message: "Ask who told {name} on a line of its own." }
}

// Some words never change a question, and some are synonyms. These apply in order.
const simpler_phrases = [
  ("ask", ""),
  ("tell me", ""),
  ("the", ""),
  ("about it", ""),
  ("steal", "take"),
  ("stolen", "taken"),
  ("time", "hour"),
  ("at what hour", "when"),
  ("what hour", "when"),
]

// The mask's name is left out at either end, and is "you" anywhere else.
fn simplify(words: [Text]) -> Text {
  var text = " {words.join(" ")} "
  for (phrase, simpler) in simpler_phrases {
    text = text.replace(" {phrase} ", " {simpler} ").replace("  ", " ")
  }

  text.trim().trim_prefix("MASK").trim_suffix("MASK").replace("MASK", "you").trim()
}

// Reads a sentence, a list of details, or a sentence "about" such a list.
fn read_clause(mask: Mask, clause: Str) -> List<Topic>? {
  (sentence, about) = clause.cut_text("about ")
  if about is some(details) {
    topics = try listed_details(details)
    if sentence.trim() is "" | "what" { return topics }
    return match sentence_meaning(sentence.trim()) {
      some(:whole_story) => topics
      some(:topic(:teller)) => [:teller]
      else => none
    }
  }

  match sentence_meaning(clause) {
    some(:topic(topic)) => [topic]
    some(:whole_story) =>
      Detail.all.filter(detail => mask.speaks_of.has(detail)).map(detail => Topic.detail(detail))
    else => listed_details(clause)
  }
}

fn listed_details(text: Str) -> List<Topic>? {
  var topics = List<Topic>()
  for word in text.words() { topics.push(:detail(try Detail.from_name(word))) }
  topics
}

fn parse_accusation(wall: Wall, words: [Str]) -> Command {
  (witness, rest) = leading_mask(wall, words, "Name the eyewitness, then the thief, loot and hour.")
  values = meanings(rest, words_for(wall, :accusation))
  event = Story {
    thief: one_value(values, :thief),
    loot: one_value(values, :loot),
    hour: one_value(values, :hour),
  }

  :accuse(Solution { witness, event })
}

fn parse_theory(wall: Wall, words: [Str]) -> Command {
  (source, rest) = leading_mask(wall, words, "Name a mask, then any of the thief, loot and hour.")
  values = meanings(rest, words_for(wall, :theory))
  event = Sketch {
    thief: optional_value(values, :thief),
    loot: optional_value(values, :loot),
    hour: optional_value(values, :hour),
  }

  :suppose(Theory { source, event })
}

fn parse_note(wall: Wall, words: [Str]) -> Command {
  usage = "Name a mask, then a word that you think it would say, or the mask that told it."
  (place, rest) = leading_mask(wall, words, usage)
  reply: Reply = match meanings(rest, words_for(wall, :note)) {
    [:value(detail, rank)] => :heard(detail, rank)
    [:mask(teller)] => :told_by(teller)
    else => fail Unclear { message: usage }
  }

  if reply is :told_by(teller) and not wall.masks[teller].is_beside(wall.masks[place]) {
    fail Unclear { message: "{wall.name(teller)} doesn't hang beside {wall.name(place)}." }
  }

  :note(Clue { place, reply })
}

fn leading_mask(wall: Wall, words: [Str], if_missing: Str) -> (Place, [Str]) {
  first = words.first() else fail Unclear { message: if_missing }
  :mask(place) = look_up(first, words_for(wall, :subject)).meaning
    else fail Unclear { message: if_missing }
  (place, words[1..])
}

fn one_value(values: [Meaning], detail: Detail) -> Rank {
  [rank] = values.filter_map(it => if it is :value(of, rank) and of == detail {
    some(rank)
  } else {
    none
  }) else fail Unclear { message: "Name one {detail.name}: {detail.words.join(", ")}." }

  rank
}

fn optional_value(values: [Meaning], detail: Detail) -> Rank? {
  if values.any(it => it is :value(of, _) and of == detail) {
    one_value(values, detail)
  } else {
    none
  }
}

// Skips the small words.
fn meanings(typed: [Str], vocabulary: [Word]) -> List<Meaning> {
  typed.map(word => look_up(word, vocabulary).meaning).filter(meaning => meaning is not :small)
}

fn look_up(typed: Str, vocabulary: [Word]) -> Word {
  matches = vocabulary.filter(word => word.is_typed_as(typed))
  match matches {
    [only] => only
    [] => fail Unclear { message: "\"{typed}\" isn't a word that fits here." }
    else => fail Unclear {
      message: "\"{typed}\" could be {matches.map(it => it.text).join(" or ")}.",
    }
  }
}
