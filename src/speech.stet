// Puts all that the player, the masks and the narrator say into words. It's never given the rumor,
// so it can't give anything away.
import ./command { Command, Unclear }
import ./game { Hint, Ruling }
import ./rumor { Clue, Reply, Solution }
import ./story { Detail, Rank }
import ./theory { Clash, Theory, Trial, Verdict, is_hearsay }
import ./wall { Face, Place, Topic, Wall }

table greeting(face: Face) -> Str {
  :bat  => "Eek!"
  :cat  => "Purr."
  :echo => "Listen, listen."
  :fox  => "Just between us:"
  :goat => "Baa-d business."
  :imp  => "Hee hee!"
  :king => "Hear ye!"
  :moon => "Hush now."
  :owl  => "Hoo, hoo."
  :pig  => "Snort!"
  :ram  => "Mark my words."
  :sun  => "Plain as day!"
}

fn phrase(detail: Detail, rank: Rank) -> Text {
  word = detail.word(rank)
  match detail {
    :thief => "a {word}"
    :loot => "the {word}"
    :hour => if word == "tea" { "at teatime" } else { "at {word}" }
  }
}

fn reply(wall: Wall, given: Reply) -> Text {
  match given {
    :heard(:thief, rank) => "It was {phrase(:thief, rank)}."
    :heard(:loot, rank) => "They took {phrase(:loot, rank)}."
    :heard(:hour, rank) => "It happened {phrase(:hour, rank)}."
    :told_by(teller) => "I had it from {wall.name(teller)}."
    :saw_it => "I saw it myself."
  }
}

fn refusal(topic: Topic, is_brief: Bool) -> Text {
  match topic {
    :detail(detail) if is_brief => "The {detail.name}? I won't say."
    :detail(detail) => "The {detail.name}? My lips are sealed."
    :teller => "I never name my sources."
  }
}

pub type Remark = reply(Reply) | refusal(Topic)

// A long speech has no greeting and shorter refusals, to keep it on one row. A large wall leaves
// only two, and "You've heard enough" may need the other.
pub fn quote(wall: Wall, speaker: Place, remarks: [Remark]) -> Text {
  is_long = remarks.size > 2
  sentences = remarks.map(remark => match remark {
    :reply(given) => reply(wall, given)
    :refusal(topic) => refusal(topic, is_brief: is_long)
  })

  said = sentences.join(" ")
  if is_long { "\"{said}\"" } else { "\"{greeting(wall.masks[speaker].face)} {said}\"" }
}

// The narrator's lines that are always the same.
pub type Notice =
  | robbed
  | heard_enough
  | penciled_in
  | rubbed_out
  | already_in_ink
  | theory_on_show
  | theory_put_away
  | no_theory

pub table announcement(notice: Notice) -> Str {
  :robbed          => "The shop has been robbed. One of the suspects (*) saw it, and started the tale."
  :heard_enough    => "You've heard enough. Only one eyewitness and one story fit your notebook."
  :penciled_in     => "Penciled in. Note it again to rub it out."
  :rubbed_out      => "Rubbed out."
  :already_in_ink  => "That's already written in ink."
  :theory_on_show  => `The notebook follows your theory. Type "suppose" alone to put it away.`
  :theory_put_away => "Put away."
  :no_theory       => "No theory is on show. Name a mask to try one."
}

fn account(wall: Wall, solution: Solution) -> Text {
  thief = phrase(:thief, solution.event.thief)
  loot = phrase(:loot, solution.event.loot)
  "{wall.name(solution.witness)} saw {thief} take {loot} {phrase(:hour, solution.event.hour)}."
}

// Answers an accusation. `revealed` is the solution, if this one has ended the case.
pub fn judgment(
  wall: Wall,
  guess: Solution,
  ruling: Ruling,
  tries_left: Int,
  revealed: Solution?,
) -> Text {
  accused = wall.name(guess.witness)
  left = "{tries_left.with_noun("accusation", "accusations")} left."
  match ruling {
    :right => "Solved! {account(wall, guess)}"
    _ if revealed is some(truth) => "The masks fall silent. In truth, {account(wall, truth)}"
    :contradicted => "No, and your own notebook rules that out. {left}"
    :wrong => "No, that isn't how it was. {left}"
    :not_a_suspect => "{accused} isn't a suspect (*), so it only heard the story."
    :cleared(teller) => "{accused} heard it from {wall.name(teller)}, so it didn't see it."
    :tried_before => "You've tried that one already."
  }
}

fn saw_or_says(hearsay: Bool) -> Str {
  if hearsay { "says" } else { "saw" }
}

fn supposition(wall: Wall, clues: [Clue], theory: Theory) -> Text {
  verb = saw_or_says(is_hearsay(wall, clues, theory.source))
  words = Detail.all.filter_map(detail => theory.event.rank(detail).map(rank => detail.word(rank)))
  story = if words.is_empty() { "it" } else { words.join(", ") }
  "Suppose {wall.name(theory.source)} {verb} {story}."
}

pub fn verdict(wall: Wall, trial: Trial, given: Verdict) -> Text {
  verb = saw_or_says(trial.is_hearsay)
  words = Detail.all.map(detail => if trial.theory.event.rank(detail) is some(rank) {
    detail.word(rank)
  } else {
    "?"
  })

  outcome = match given {
    :clash(Clash { place, detail, supposed, replied }) =>
      "{wall.name(place)} would say {detail.word(supposed)}, not {detail.word(replied)}"
    :all_fits => "it all fits"
    :already_accused => "already accused, and wrong"
    :no_clash(reached) => "reaches {reached} of {wall.masks.size}, no clash"
  }

  "Supposing {wall.name(trial.theory.source)} {verb} {words.join(", ")}: {outcome}"
}

table question(topic: Topic) -> Str {
  :detail(:thief) => "who was the thief?"
  :detail(:loot)  => "what was taken?"
  :detail(:hour)  => "when did it happen?"
  :teller         => "who told you?"
}

fn asking(wall: Wall, place: Place, topic: Topic) -> Text {
  "{wall.name(place)}, {question(topic)}"
}

// Says in full what a typed line was taken to mean.
pub fn spelled_out(wall: Wall, clues: [Clue], typed: Command) -> Text {
  match typed {
    :ask(place, [topic]) => asking(wall, place, topic)
    :ask(place, topics) => {
      names = topics.map(topic => if topic is :detail(detail) { detail.name } else { "teller" })
      "{wall.name(place)}, tell me about the {names.join(" and ")}."
    }
    :accuse(solution) => account(wall, solution)
    :note(clue) => "Pencil in for {wall.name(clue.place)}: {reply(wall, clue.reply)}"
    :suppose(theory) => supposition(wall, clues, theory)
    :put_theory_away => "Put the theory away."
    :hint => "Ask the mask maker for a hint. It costs a star."
    :rules => "See the rules, or choose a new case."
    :quit => "Leave the shop."
  }
}

pub fn complaint(wall: Wall, unclear: Unclear) -> Text {
  match unclear {
    :no_words => "Name a mask and a topic."
    :unknown_word(typed) => "\"{typed}\" isn't a word that fits here."
    :ambiguous_word(typed, matches) => "\"{typed}\" could be {matches.join(" or ")}."
    :verb_not_alone(verb) => "Type \"{verb}\" by itself."
    :not_one_mask => "Name one mask and a topic."
    :mask_or_pronoun(place) =>
      "\"i\" could mean you or {wall.name(place)}. For {wall.name(place)}, type its name."
    :no_topic(place) => "Ask {wall.name(place)} what? Add thief, loot, hour, all or who."
    :who_not_alone(place) => "Ask who told {wall.name(place)} on a line of its own."
    :unknown_sentence(place) =>
      "{wall.name(place)} doesn't follow. Ask for thief, loot, hour, all or who."
    :no_eyewitness => "Name the eyewitness, then the thief, loot and hour."
    :no_source => "Name a mask, then any of the thief, loot and hour."
    :not_one_value(detail) => "Name one {detail.name}: {detail.words.join(", ")}."
    :incomplete_note =>
      "Name a mask, then a word that you think it would say, or the mask that told it."
    :not_beside(teller, listener) =>
      "{wall.name(teller)} doesn't hang beside {wall.name(listener)}."
  }
}

pub fn advice(wall: Wall, hint: Hint) -> Text {
  match hint {
    :try_asking(next) => "Try asking: {asking(wall, next.place, next.topic)}"
    :cleared(clue) =>
      "{wall.name(clue.place)} didn't see it. It lets slip: \"{reply(wall, clue.reply)}\""
    :work_back(witness) =>
      "That leaves {wall.name(witness)}. Trace each detail back to it, undoing the habits."
  }
}
