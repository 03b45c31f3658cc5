import ./deal { deal }
import ./samples { cat, fox, king, sample_wall, truth }
import ./speech

fn parsed(line: Str) -> Command { parse(sample_wall(), line) }

fn complaint(line: Str) -> Text {
  _ = parsed(line) catch e { return speech.complaint(sample_wall(), e) }
  "none"
}

test "a question can be terse or a sentence" {
  loot = each(
    "fox loot",
    "f l",
    " LOOT  Fox ",
    "What did Fox hear about the loot?",
    "fox, what was stolen",
    "Fox, what about the loot?",
  )
  expect parsed(loot) == :ask(fox, [:detail(:loot)])
  expect parsed(each("king who", "k w", "King, who told you?", "who told king"))
    == :ask(king, [:teller])
}

test "a line can ask about several details" {
  expect parsed("fox hour loot hour") == :ask(fox, [:detail(:hour), :detail(:loot)])
  expect parsed(each("fox all", "f a", "what did fox hear?"))
    == :ask(fox, [:detail(:loot), :detail(:hour)])
}

test "who the thief was isn't a question about the teller" {
  expect parsed("king, who was the thief?") == :ask(king, [:detail(:thief)])
}

test "an accusation takes its details in any order" {
  line = each(
    "accuse fox child pearl noon",
    "a f no ch p",
    "accuse Fox saw a child take the pearl at noon.",
  )
  expect parsed(line) == :accuse(truth)
}

test "a theory takes any of the details, in any order" (event: Sketch) {
  var words = Detail.all.filter_map(detail => event.rank(detail).map(rank => detail.word(rank)))
  if each(false, true) { words.reverse() }
  expect parsed("suppose cat {words.join(" ")}") == :suppose(Theory { source: cat, event })
}

test "a theory skips the small words of an accusation" {
  expect parsed("Suppose Fox saw a child at teatime?")
    == :suppose(Theory { source: fox, event: Sketch { thief: 2, hour: 3 } })
}

test "only a theory skips the word says" {
  expect parsed("Suppose King says guard.") == parsed("suppose king guard")
  expect complaint(each("accuse fox says child pearl noon", "note king says guard"))
    == "\"says\" isn't a word that fits here."
}

test "a theory that names no mask is asked for one, and an accusation for the eyewitness" {
  expect complaint("suppose saw") == "Name a mask, then any of the thief, loot and hour."
  expect complaint("accuse saw") == "Name the eyewitness, then the thief, loot and hour."
}

test "suppose can be cut to sup, and anything shorter is Sun" {
  wall = deal(:hard, 7).wall
  expect parse(wall, each("sup", "supp", "suppose")) is :put_theory_away
  expect parse(wall, each("s w", "su w", "sun w")) is :ask(place, _) and wall.name(place) == "Sun"
}

test "i is Imp after a verb or beside a topic, and im is Imp anywhere" {
  wall = deal(:easy, 1).wall
  (line, in_full) = each(
    ("loot i", "imp loot"),
    ("What did Imp hear?", "imp all"),
    ("im thief and loot", "imp thief loot"),
    ("note i king", "note imp king"),
    ("note king i", "note king imp"),
    ("suppose i", "suppose imp"),
    ("Suppose I saw a baker.", "suppose imp baker"),
    ("accuse i baker pearl dawn", "accuse imp baker pearl dawn"),
  )
  expect parse(wall, line) == parse(wall, in_full)
}

test "the hour can be typed as the masks say it" {
  expect parsed("note fox teatime") == :note(Clue { place: fox, reply: :heard(:hour, 3) })
}

test "every solution can be typed" (event: Story) {
  details = Detail.all.map(detail => detail.word(event.rank(detail))).join(" ")
  expect parsed("accuse king {details}") == :accuse(Solution { witness: king, event })
}

test "a line that isn't a command says what it lacks" {
  expect complaint("?") == "Name a mask and a topic."
  expect complaint("fox") == "Ask Fox what? Add thief, loot, hour, all or who."
  expect complaint(each("loot", "fox king loot")) == "Name one mask and a topic."
  expect complaint("sun loot") == "\"sun\" isn't a word that fits here."
  expect complaint("accuse") == "Name the eyewitness, then the thief, loot and hour."
  expect complaint("accuse fox c") == "\"c\" could be child or crown."
  expect complaint("accuse fox child wig") == "Name one hour: dawn, noon, tea, dusk, night."
  expect complaint("accuse fox child giant wig tea")
    == "Name one thief: mouse, child, baker, guard, giant."
}

test "quit has to be typed in full, and alone" {
  expect parsed("quit") is :quit
  expect complaint("q") == "\"q\" isn't a word that fits here."
  expect complaint("quit fox") == "Type \"quit\" by itself."
}

test "no line makes it panic" (line: Text) { _ = complaint(line) }

test "a note names a detail, or a neighbor as the teller" {
  expect parsed(each("note fox giant", "n f gi"))
    == :note(Clue { place: fox, reply: :heard(:thief, 5) })
  expect parsed("note cat king") == :note(Clue { place: cat, reply: :told_by(king) })
  expect complaint("note cat fox") == "Fox doesn't hang beside Cat."
  expect complaint(each("note", "note cat", "note cat wig tea")).starts_with("Name a mask, then")
}

test "a question about one detail isn't taken for one about all" {
  expect parsed("fox, what time was it?") == :ask(fox, [:detail(:hour)])
  expect parsed("fox, what did it take?") == :ask(fox, [:detail(:loot)])
}

test "hint, new and quit aren't taken from a part of the word" {
  expect complaint(each("hi", "hin", "ne", "qu", "qui")).ends_with("isn't a word that fits here.")
  expect parsed("h") is :rules
}

test "a sentence asks only its question, whatever else it mentions" {
  (line, topic) = each(
    ("Fox, what did the thief take?", Topic.detail(:loot)),
    ("Fox, when did the thief take the loot?", :detail(:hour)),
    ("Fox, when was it taken?", :detail(:hour)),
    ("Fox, who did it?", :detail(:thief)),
    ("Fox, who told you about the loot?", :teller),
  )
  expect parsed(line) == :ask(fox, [topic])
}

test "a line that could mean two things isn't guessed at" {
  expect complaint(each("Fox, what?", "Fox, when and what?", "f w t and l"))
    .starts_with("Fox doesn't follow.")
  expect complaint("fox who thief") == "Ask who told Fox on a line of its own."
}

const takings = [("take", "taken"), ("steal", "stolen")]

// Returns English questions, each with what it asks of a mask that talks about loot and hour. One
// that no mask could answer asks nothing. They call the mask `you`.
fn english_questions(you: Str) -> List<(Text, List<Topic>)> {
  var questions = List<(Text, List<Topic>)>()
  (thief, loot, hour) = (Topic.detail(:thief), Topic.detail(:loot), Topic.detail(:hour))
  for (take_it, taken) in takings {
    for (robber, goods) in [("it", "it"), ("the thief", "it"), ("the thief", "the loot")] {
      questions.push(("who did {take_it} {goods}", [thief]))
      questions.push(("what thief did {take_it} {goods}", [thief]))
      questions.push(("what did {robber} {take_it}", [loot]))
      questions.push(("what loot was {taken}", [loot]))
      questions.push(("who saw {robber} {take_it} {goods}", []))
      questions.push(("did {you} {take_it} {goods}", []))
      for when in ["when", "what time", "at what hour"] {
        questions.push(("{when} did {robber} {take_it} {goods}", [hour]))
        questions.push(("{when} was {goods} {taken}", [hour]))
        questions.push(("what was {taken} and {when}", [loot, hour]))
        questions.push(("who was the thief and {when} did it happen", [thief, hour]))
        questions.push(("{when} did {you} hear about {goods}", []))
        questions.push(("{when} was {you} told", []))
      }
    }
  }

  subjects: List<(Str, List<Topic>)> = [
    ("", [loot, hour]),
    (" about it", [loot, hour]),
    (" about the thief", [thief]),
    (" about the time", [hour]),
    (" about the loot and the thief", [loot, thief]),
  ]

  for (about, details) in subjects {
    for asking in ["what did {you} hear", "what was {you} told", "tell me all"] {
      questions.push((asking + about, details))
    }

    questions.push(("who told {you}{about}", [:teller]))
    for asking in ["who did {you} tell", "tell me who {you} told", "who heard {you}"] {
      questions.push((asking + about, []))
    }
  }

  questions + [("who did it", [thief]), ("who saw it", []), ("was {you} the thief", [])]
}

// Returns no topics for a line that isn't understood, which is free.
fn asked_of_fox(line: Str) -> List<Topic> {
  command = parsed(line) catch _ { return [] }
  if command is :ask(place, topics) and place == fox { topics } else { panic("it's misread") }
}

test "a sentence is read as it's meant, or not at all" {
  (before, you, after) =
    each(("Fox, ", "you", "?"), ("", "you", ", Fox?"), ("ask Fox ", "it", ""), ("", "Fox", "?"))
  for (question, meant) in english_questions(you) {
    line = before + question + after
    asked = asked_of_fox(line)
    if not asked.is_empty() { expect (line, asked) == (line, meant) }
  }
}

// Returns none for a line that's refused.
fn read_on(wall: Wall, line: Str) -> Command? {
  parse(wall, line) catch _ { none }
}

test "a sentence that has a pronoun and no name questions nobody, with every mask on the wall" {
  wall = deal(:hard, 7).wall
  for pronoun in ["I", "me", "we", "us", "you", "he", "him", "she", "her", "it", "they", "them"] {
    for (question, _) in english_questions(pronoun) {
      expect (question, read_on(wall, question)) == (question, none)
    }
  }
}

test "i is read as imp if every other word is a topic, and otherwise the question is refused" {
  wall = deal(:easy, 1).wall
  bare: List<Str> = ["thief", "t", "loot", "lo", "hour", "hou", "all", "al", "who", "w"]
  small = Context.question.whole_words.map(word => word.text)
  others = bare + small + ["i", "imp", "pig", "zebra"]
  first = each(others)
  for words in [[first]] + others.map(second => List.filled(1, first) + [second]) {
    for at in 0..=words.size {
      line = (words[..at] + ["I,"] + words[at..]).join(" ")
      meant = if words.all(it => bare.has(it)) {
        read_on(wall, line.replace("I", "imp"))
      } else {
        none
      }

      expect (line, read_on(wall, line)) == (line, meant)
    }
  }
}

// "Who" is left out, since the screen gives it a meaning of its own.
test "a question that's cut down to its first word is read as it's meant, or not at all" {
  for (question, meant) in english_questions("you") {
    (word, _) = question.cut(' ')
    if meant.is_empty() or word == "who" { continue }
    asked = asked_of_fox("Fox, {word}?")
    if not asked.is_empty() { expect (question, asked) == (question, meant) }
  }
}

test "a list of topics is asked in full, or not at all" {
  words = [each("thief", "loot", "hour", "who", "all"), each("thief", "loot", "hour", "who", "all")]
  meant = words.flat_map(word => asked_of_fox("fox {word}"))
  asked = asked_of_fox("fox {words.join(each(" and ", ", ", " "))}")
  expect asked.is_empty() or Set.of(asked) == Set.of(meant)
}

test "a question that can't be followed says what to ask instead" {
  expect complaint("Fox, who did you tell?")
    == "Fox doesn't follow. Ask for thief, loot, hour, all or who."
  expect complaint(each("fox loot and who", "fox loot who"))
    == "Ask who told Fox on a line of its own."
}

test "any list with who and another topic is told to ask who alone, wherever the mask comes" {
  others = ["thief", "loot", "hour", "all"]
  var words: List<Str> = [each(others)]
  for _ in 0..each(0..3) { words.push(each(others)) }
  words.insert(each(0..=words.size), "who")
  for at in 0..=words.size {
    line = (words[..at] + ["Fox"] + words[at..]).join(" ")
    for typed in [
      line,
      line.replace(" ", ", ") + "?",
      line.replace("who", "w").replace("loot", "l"),
    ] {
      expect (typed, complaint(typed)) == (typed, "Ask who told Fox on a line of its own.")
    }
  }
}

test "a complaint quotes the word as it was typed" {
  expect complaint("note fox heard wig") == "\"heard\" isn't a word that fits here."
}

test "any word that a complaint quotes is in the line" {
  start = each("", "fox ", "accuse ", "accuse fox ", "sup ", "sup fox ", "note ", "note fox ")
  known = Context.all.flat_map(it => it.keywords + it.whole_words).map(word => word.text)
  names = sample_wall().masks.map(mask => mask.face.name)
  for word in known + names + ["zebra", "b"] {
    line = start + word
    if complaint(line).split('"').get(1) is some(quoted) { expect line.words().has(quoted) }
  }
}
