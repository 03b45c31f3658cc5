// Works out what a question asks, once each of its words has been spelled in full.
import ./story { Detail }
import ./wall { Mask, Topic }

type Asked = topic(Topic) | whole_story

// The ways to ask a question in a sentence, as `simplify` leaves them. Others are refused and not
// guessed at, since a sentence can mention a detail that it doesn't ask about, and a wrong guess
// would cost the player a question.
table sentence_meaning(sentence: Str) -> Asked? {
  "who" or "told" or "who told"                => :topic(:teller)
  "who told you" or "who told it"              => :topic(:teller)
  "all" or "hear" or "heard"                   => :whole_story
  "what did you hear" or "what did it hear"    => :whole_story
  "what was you told" or "what did happen"     => :whole_story
  "who was thief"                              => :topic(:detail(:thief))
  "what thief" or "what was thief"             => :topic(:detail(:thief))
  "who was it" or "who did it"                 => :topic(:detail(:thief))
  "take" or "taken"                            => :topic(:detail(:loot))
  "what loot" or "what was loot"               => :topic(:detail(:loot))
  "what was taken" or "what loot was taken"    => :topic(:detail(:loot))
  "what did it take" or "what did thief take"  => :topic(:detail(:loot))
  "when" or "what was hour"                    => :topic(:detail(:hour))
  "when was it" or "when did it happen"        => :topic(:detail(:hour))
  "when was it taken" or "when was loot taken" => :topic(:detail(:hour))
  "when did thief take it"                     => :topic(:detail(:hour))
  "when did thief take loot"                   => :topic(:detail(:hour))
  else                                         => none
}

// Some words never change a question, and some are synonyms. These apply in order.
const simpler_phrases = [
  ("ask", ""),
  ("tell me", ""),
  ("the", ""),
  ("about it", ""),
  ("steal", "take"),
  ("stolen", "taken"),
  ("time", "hour"),
  ("at what hour", "when"),
  ("what hour", "when"),
]

fn simplify(words: [Str]) -> Text {
  var text = " {words.join(" ")} "
  for (phrase, simpler) in simpler_phrases {
    if text.contains(phrase) {
      text = text.replace(" {phrase} ", " {simpler} ").replace("  ", " ")
    }
  }

  text.trim()
}

// Returns the question that's made by the words before and after the mask's name. The name is left
// out at either end, and is "you" anywhere else.
pub fn around_name(before: [Str], after: [Str]) -> Text {
  (start, end) = (simplify(before), simplify(after))
  if start.is_empty() or end.is_empty() { start + end } else { "{start} you {end}" }
}

// Returns the topics in the order that they're first asked, or none if it isn't understood.
pub fn read_question(mask: Mask, question: Str) -> List<Topic>? {
  read_clauses(mask, question.split_text(" and ").list())
}

pub fn read_clauses(mask: Mask, clauses: [Str]) -> List<Topic>? {
  var topics = List<Topic>()
  for clause in clauses {
    for topic in try read_clause(mask, clause) { topics.push_unique(topic) }
  }

  topics
}

// Reads a sentence, a list of details, or a sentence "about" such a list.
fn read_clause(mask: Mask, clause: Str) -> List<Topic>? {
  (sentence, about) = clause.cut_text("about ")
  if about is some(details) {
    topics = try listed_details(details)
    if sentence.trim() is "" | "what" { return topics }
    return match sentence_meaning(sentence.trim()) {
      some(:whole_story) => topics
      some(:topic(:teller)) => [:teller]
      else => none
    }
  }

  match sentence_meaning(clause) {
    some(:topic(topic)) => [topic]
    some(:whole_story) =>
      Detail.all.filter(detail => mask.speaks_of.has(detail)).map(detail => Topic.detail(detail))
    else => listed_details(clause)
  }
}

fn listed_details(text: Str) -> List<Topic>? {
  var topics = List<Topic>()
  for word in text.words() { topics.push(:detail(try Detail.from_name(word))) }
  topics
}
