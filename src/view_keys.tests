// Typing a line: the vocabulary, the preview, the editing keys, and lines that are refused.
import ./app { App }
import ./player { enter_all }
import ./samples { sample_app }
import ./sitting { Sitting, screen_after }

test "the vocabulary is on show" {
  expect screen_after("").contains("thief  loot  hour  all  who")
  expect screen_after("").last_row()
    == "Or: suppose/accuse MASK THIEF LOOT HOUR  note MASK WORD  hint  help  new  quit"
}

test "a line is spelled out as it's typed, and asked at Enter" {
  expect screen_after("k w").contains("King, who told you?")
    and screen_after("k w").contains("asked 0")
  expect screen_after("k w\r").contains(`King: "Hear ye! I had it from Fox."`)
  expect screen_after("k w\r").contains("asked 1")
}

test "Esc clears the line, and Up brings the last one back" {
  expect not screen_after("k w\x1b").contains("King, who told you?")
  expect screen_after("king whoo\r\x1b[A\x7f\r").contains("I had it from Fox.")
}

test "who with other topics is told to go on a line of its own, for free" {
  app = App.new(:hard, 7)
  screen = screen_after(each("fox who thief\r", "fox hour who\r", "fox who all\r"), app)
  expect screen.last_said() == "Ask who told Fox on a line of its own."
  expect screen.title().contains("asked 0,")
  expect screen_after("Fox, who was the thief?\r", app).contains("You: Fox, who was the thief?")
}

test "a sentence with I in it has no preview, and doesn't question Imp" {
  var sitting = Sitting(App.new(:easy, 1))
  enter_all(edit sitting.app, ["pig all", "bat all", "sun all", "moon all"])
  for line in [
    "What did I hear?",
    "What was I told?",
    "What did I hear about the loot?",
    "I heard",
    "i thief and loot",
  ] {
    expect screen_after(line, sitting.app).prompt() == "> {line}"
    screen = sitting.play(line)
    expect screen.last_said() == `"i" could mean you or Imp. For Imp, type its name.`
    expect screen.cells("Imp") == ["?", "?", "·"]
  }

  last = sitting.play("accuse imp baker pearl dawn")
  expect last.contains("asked 12, par 12 ") and last.text.count("★") == 3
}

test "i is Imp among bare topics" {
  var sitting = Sitting(App.new(:easy, 1))
  refused = sitting.play("i w")
  expect refused.contains("I never name my sources.") and refused.contains("asked 0,")
  answered = sitting.play("i t l")
  expect answered.contains("It was a baker. They took the pearl.") and answered.contains("asked 2,")
  expect sitting.play("accuse i baker pearl dawn").contains("Solved!")
}

test "a line that asks for everything, a hint, the rules or to quit has a preview" {
  (line, preview) = each(
    ("pig all", "Pig, tell me about the thief and loot and hour."),
    ("hint", "Ask the mask maker for a hint. It costs a star."),
    ("help", "See the rules, or choose a new case."),
    ("new", "See the rules, or choose a new case."),
    ("quit", "Leave the shop."),
  )
  expect screen_after(line, App.new(:easy, 1)).preview() == preview
}

test "new with a level has no preview, and is refused" {
  var sitting = Sitting(App.new(:easy, 1))
  expect sitting.press("new hard").prompt() == "> new hard"
  expect sitting.press("\r").last_said() == `Type "new" by itself.`
}

test "a word is refused, for free, in a kind of line that doesn't take it" {
  var sitting = Sitting(App.new(:easy, 1))
  start = sitting.press("")
  for (line, word) in [
    ("pig tak", "tak"),
    ("pig saw loot", "saw"),
    ("pig teatime", "teatime"),
    ("suppose says pig", "says"),
    ("accuse imp baker pearl dawn what", "what"),
  ] {
    screen = sitting.play(line)
    expect screen.last_said() == "\"{word}\" isn't a word that fits here."
    expect screen.title() == start.title()
  }

  expect sitting.play("accuse the imp baker pearl dawn").last_said()
    == "Name the eyewitness, then the thief, loot and hour."
  answered = sitting.play("pig take")
  expect answered.last_said() == `Pig: "Snort! They took the pearl."`
  expect answered.title().contains("asked 1,")
  expect sitting.play("accuse imp saw a baker steal the pearl at dawn").contains("Solved!")
}

test "a question with no topic, two masks, or who and another topic is refused, for free" {
  (line, complaint) = each(
    ("i", "Ask Imp what? Add thief, loot, hour, all or who."),
    ("i who thief", "Ask who told Imp on a line of its own."),
    ("i pig who", "Name one mask and a topic."),
    ("pig told and take", "Ask who told Pig on a line of its own."),
  )
  screen = screen_after("{line}\r", App.new(:easy, 1))
  expect screen.last_said() == complaint and screen.title().contains("asked 0,")
}

test "i isn't a word on a wall that has no Imp" {
  expect screen_after(each("i w\r", "What did I hear?\r"), App.new(:easy, 2)).last_said()
    == `"i" isn't a word that fits here.`
}

test "an accusation that's made again in other words uses no try" {
  var sitting = Sitting(App.new(:easy, 1))
  expect sitting.play("accuse king baker pearl noon").last_said()
    == "No, that isn't how it was. 2 accusations left."
  again = sitting.play("a k no p bak")
  expect again.last_said() == "You've tried that one already."
    and again.title().ends_with("tries 2")
}

const some_keys = [
  "a ", "n ", "b ", "c ", "f ", "k ", "o ", "p ", "t ", "l ", "h ", "w ", "é", "\r", "\r", "\r",
  "\x7f", "\x1b[A", "1", "2", "y", "f a\r", "hint\r", "help\r", "a c ch p no\r", "a f ch p no\r",
  "a b m w t\r",
]

test "no keys or screen size make the view panic" (choices: [u8; 24], columns: u8, rows: u8) {
  var sitting = Sitting(sample_app())
  _ = sitting.press(choices.map(choice => some_keys[choice % some_keys.size]).join(""))
  _ = sitting.resize(columns, rows)
}
