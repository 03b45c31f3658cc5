// A theory's cells, verdict and preview, on fixed examples.
import ./app { App }
import ./player { enter_all, fully_asked }
import ./samples { sample_app, sample_questions }
import ./sitting { Sitting, screen_after }

test "a theory comes and goes for free, and isn't on the final screen" {
  var sitting = Sitting(App.new(:easy, 1))
  empty = sitting.press("")
  screen = sitting.play("suppose imp dawn baker pearl")
  expect screen.verdict() == "Supposing Imp saw baker, pearl, dawn: reaches 1 of 6, no clash"
  expect screen.cells("Imp") == ["3?baker", "4?pearl", "1·dawn"]
  expect screen.contains("asked 0,") and screen_after("help\r\r", sitting.app) == screen
  expect screen_after("help\r3", sitting.app).contains("Leave easy case 1 unfinished?")
  expect screen_after("help\r3n", sitting.app) == screen
  expect sitting.play("suppose").above_dialogue() == empty.above_dialogue()

  _ = sitting.play("suppose imp dawn baker pearl")
  last = sitting.play("accuse imp baker pearl dawn")
  expect last.contains("★ solved   ★ within par   ★ first try")
  expect last.above_dialogue() == screen_after("a i bak p da\r", App.new(:easy, 1)).above_dialogue()
}

test "a theory can clash with its own mask, and a refused line leaves it on show" {
  var sitting = Sitting(App.new(:easy, 1))
  _ = sitting.play("imp thief")
  screen = sitting.play("suppose imp giant pearl dawn")
  expect screen.cells("Imp")[0] == "3 baker✗"
  expect screen.verdict() == "Supposing Imp saw giant, pearl, dawn: Imp would say giant, not baker"
  for (line, complaint) in [
    ("suppose imp child giant", "Name one thief: mouse, child, baker, guard, giant."),
    ("suppose imp banana", "\"banana\" isn't a word that fits here."),
  ] {
    refused = sitting.play(line)
    expect refused.last_said() == complaint and refused.above_dialogue() == screen.above_dialogue()
    expect refused.title().contains("asked 1,")
  }
}

test "a theory is checked against the replies, and never against a penciled word" {
  var sitting = Sitting(fully_asked(:easy, 1))
  var screen = sitting.play("suppose imp")
  expect screen.verdict() == "Supposing Imp saw baker, pearl, ?: reaches 3 of 6, no clash"
  expect screen.cells("Sun") == ["4 guard✓", "4 pearl✓", "1 dawn"]

  screen = sitting.play("suppose imp tea")
  expect screen.verdict() == "Supposing Imp saw baker, pearl, tea: Sun would say tea, not dawn"
  expect screen.cells("Moon")[2] == "5 night✗"
  expect sitting.play("suppose imp dawn").verdict().ends_with(": reaches 3 of 6, no clash")

  for (line, loot) in [("note king imp", "4·pearl"), ("note king wig", "3~wig")] {
    screen = sitting.play(line)
    expect screen.verdict() == "Supposing Imp saw baker, pearl, dawn: it all fits"
    expect screen.cells("King")[1] == loot
  }
}

test "an arrow at a theory's mask is ignored, whether it's penciled or a hint's" {
  var sitting = Sitting(fully_asked(:easy, 1))
  _ = sitting.play("note king imp")
  expect sitting.play("suppose king pearl").verdict()
    == "Supposing King saw baker, pearl, noon: reaches 3 of 6, no clash"
  expect sitting.play("note imp king").verdict().ends_with(": Sun would say noon, not dawn")
  expect sitting.play("hint").verdict()
    == "Supposing King says baker, pearl, noon: Sun would say noon, not dawn"
  expect sitting.play("suppose king").verdict()
    == "Supposing King says baker, ?, noon: Sun would say noon, not dawn"
}

test "of two clashes that are as near, the verdict names the higher in the notebook" {
  // Pig comes first on the wall, but Imp is above it in the notebook until Pig names its teller.
  var sitting = Sitting(App.new(:easy, 1))
  for line in ["pig loot", "imp loot", "note pig king", "note imp king"] { _ = sitting.play(line) }

  expect sitting.play("suppose king wig").verdict().ends_with(": Imp would say wig, not pearl")
  expect sitting.play("pig who").verdict().ends_with(": Pig would say wig, not pearl")
}

test "a theory keeps up with notes and replies" {
  var sitting = Sitting(App.new(:hard, 7))
  for line in ["note pig owl", "note owl pig"] { _ = sitting.play(line) }
  expect sitting.play("sup e").verdict() == "Supposing Echo saw ?, ?, ?: reaches 1 of 12, no clash"
  expect sitting.play("note pig echo").verdict().ends_with(": reaches 3 of 12, no clash")
  expect sitting.play("s w").verdict().ends_with(": reaches 4 of 12, no clash")

  screen = sitting.play("echo loot")
  expect screen.verdict() == "Supposing Echo saw ?, brush, ?: reaches 4 of 12, no clash"
  expect screen.cells("Pig")[1] == "2·brush"
  expect screen.cells("Sun")[1] == "2?brush"
  expect screen.contains("asked 2,")
}

test "a theory can be followed across the largest wall, and outlasts a wrong accusation" {
  var sitting = Sitting(fully_asked(:hard, 7)), screen = sitting.press("")
  for (line, outcome) in [
    ("suppose echo child dusk", "reaches 2 of 12, no clash"),
    ("note pig echo", "reaches 4 of 12, no clash"),
    ("note owl pig", "reaches 9 of 12, no clash"),
    ("note imp king", "reaches 11 of 12, no clash"),
    ("note moon ram", "Moon would say child, not guard"),
    ("note moon bat", "it all fits"),
  ] {
    screen = sitting.play(line)
    expect screen.verdict() == "Supposing Echo saw child, brush, dusk: {outcome}"
  }

  expect screen.contains("│└Fox        2·child ⇄4 pearl✓ 5 night✓") and screen.contains("asked 26,")

  screen = sitting.play("suppose echo mouse dusk")
  names = screen.wall.masks.map(mask => mask.face.title)
  expect names.filter(name => screen.cells(name)[0].ends_with("✗"))
    == ["Goat", "Cat", "Ram", "Moon", "Imp"]
  expect screen.cells("Bat")[0] == "5·giant"
  expect screen.verdict().ends_with(": Imp would say mouse, not child")

  accused = sitting.play("accuse echo mouse brush dusk")
  expect accused.title().ends_with("tries 2") and accused.verdict() == screen.verdict()

  // Bat, which spoke last, has shut its mouth.
  expect accused.board() == screen.board().replace("vOv", "v_v")
  expect accused.dialogue() == [
    "You: Echo saw a mouse take the brush at dusk.",
    "No, and your own notebook rules that out. 2 accusations left.",
  ]
}

test "a theory that would all fit says so if it's been accused, whether typed or filled in" {
  var sitting = Sitting(App.new(:easy, 1))
  enter_all(edit sitting.app, ["pig who", "bat who", "sun who", "moon who", "note king imp"])
  for (line, shown) in [
    ("suppose imp giant crown night", "giant, crown, night: it all fits"),
    ("accuse imp giant crown night", "giant, crown, night: already accused, and wrong"),
    ("suppose imp giant crown dusk", "giant, crown, dusk: it all fits"),
    ("suppose imp giant crown night", "giant, crown, night: already accused, and wrong"),
    ("pig thief", "giant, crown, night: Pig would say giant, not guard"),
    ("imp thief", "giant, crown, night: Imp would say giant, not baker"),
    ("suppose imp crown night", "baker, crown, night: it all fits"),
    ("accuse imp baker crown night", "baker, crown, night: already accused, and wrong"),
    ("note king imp", "baker, crown, night: reaches 3 of 6, no clash"),
  ] {
    expect sitting.play(line).verdict() == "Supposing Imp saw {shown}"
  }
}

test "a wrong accusation isn't held against a theory about another mask" {
  var sitting = Sitting(sample_app())
  enter_all(edit sitting.app, sample_questions)
  enter_all(edit sitting.app, ["note cat pig", "note bat cat", "accuse bat child pearl noon"])
  expect sitting.play("suppose fox child pearl noon").verdict().ends_with(": it all fits")
}

test "a theory about a mask that isn't a suspect is free, and counts as work" {
  var sitting = Sitting(App.new(:easy, 1))
  empty = sitting.press("")
  expect screen_after("suppose pig guard", sitting.app)
    .prompt()
    .ends_with("Suppose Pig says guard.")
  screen = sitting.play("suppose pig guard")
  expect screen.verdict() == "Supposing Pig says guard, ?, ?: reaches 1 of 6, no clash"
  expect screen.cells("Pig")[0] == "4?guard" and screen.contains("asked 0,")
  expect screen_after("help\r3", sitting.app).contains("Leave easy case 1 unfinished?")
  expect screen_after("help\r3n", sitting.app) == screen
  expect sitting.play("suppose").above_dialogue() == empty.above_dialogue()
}

test "hearsay doesn't travel back to its teller, and a refused line leaves it on show" {
  var sitting = Sitting(App.new(:easy, 1))
  for line in ["pig who", "pig thief", "king thief"] { _ = sitting.play(line) }
  screen = sitting.play("suppose pig giant")
  expect screen.verdict().ends_with(": Pig would say giant, not guard")
  expect screen.cells("Pig")[0] == "4 guard✗"
  expect screen.cells("King")[0] == "3 baker"
  for (line, complaint) in [
    ("suppose pig banana", "\"banana\" isn't a word that fits here."),
    ("suppose pig child giant", "Name one thief: mouse, child, baker, guard, giant."),
    ("accuse pig guard pearl noon", "Pig isn't a suspect (*), so it only heard the story."),
  ] {
    refused = sitting.play(line)
    expect refused.last_said() == complaint and refused.verdict() == screen.verdict()
    expect refused.title().contains("asked 3,") and refused.title().ends_with("tries 3")
  }
}

test "saw becomes says when a hint clears a theory's mask, and only for that mask" {
  var sitting = Sitting(fully_asked(:easy, 1))
  expect sitting.play("suppose king pearl").verdict()
    == "Supposing King saw baker, pearl, noon: reaches 3 of 6, no clash"
  expect sitting.play("hint").verdict()
    == "Supposing King says baker, pearl, noon: reaches 3 of 6, no clash"
  expect screen_after("suppose king wig", sitting.app).prompt().ends_with("Suppose King says wig.")
  expect sitting.play("suppose king wig").verdict().ends_with(": Pig would say wig, not pearl")
  expect screen_after("suppose imp dawn", sitting.app).prompt().ends_with("Suppose Imp saw dawn.")
  expect sitting.play("suppose imp dawn").verdict()
    == "Supposing Imp saw baker, pearl, dawn: it all fits"
}

test "hearsay that wrong arrows take to every mask isn't said to fit it all" {
  var sitting = Sitting(sample_app())
  for arrow in ["fox king", "king fox", "owl king", "pig fox", "cat pig", "bat cat"] {
    _ = sitting.play("note {arrow}")
  }

  expect sitting.play("suppose king child pearl noon").verdict()
    == "Supposing King says child, pearl, noon: reaches 6 of 6, no clash"
  expect sitting.play("suppose fox child pearl noon").verdict()
    == "Supposing Fox saw child, pearl, noon: it all fits"
}

test "hearsay follows a penciled arrow out of its mask, and not one back in" {
  var sitting = Sitting(App.new(:hard, 7))
  for line in ["note fox goat", "note goat fox"] { _ = sitting.play(line) }
  screen = sitting.play("suppose goat brush")
  expect screen.verdict() == "Supposing Goat says ?, brush, ?: reaches 2 of 12, no clash"
  expect screen.cells("Goat")[1] == "2·brush"
  expect screen.cells("Fox")[1] == "4?pearl"
}

test "the largest wall can be worked on a branch at a time" {
  var sitting = Sitting(fully_asked(:hard, 7))
  unmarked = sitting.press("").cells("Owl")
  var screen = sitting.play("suppose goat")
  expect screen.verdict() == "Supposing Goat says child, ?, night: reaches 3 of 12, no clash"
  expect screen.cells("Owl") == unmarked

  screen = sitting.play("suppose goat brush")
  expect screen.cells("Fox")[1] == "4 pearl✓"
  expect screen.cells("Cat")[1] == "4·pearl"
  expect sitting.play("suppose goat wig").verdict().ends_with(": Fox would say wig, not pearl")

  for line in ["note imp king", "note moon bat"] { _ = sitting.play(line) }
  screen = sitting.play("suppose king child")
  expect screen.verdict() == "Supposing King says child, wig, dusk: reaches 4 of 12, no clash"
  expect screen.cells("Moon")[0] == "4 guard✓"

  screen = sitting.play("suppose king guard")
  expect screen.verdict().ends_with(": Imp would say guard, not child")
  expect screen.cells("Bat")[0] == "2·child" and screen.contains("asked 26,")
}

test "a theory is spelled out as it's typed, and shown only at Enter" {
  (line, preview) = each(
    ("suppose echo mouse brush night", "Suppose Echo saw mouse, brush, night."),
    ("sup e du ch", "Suppose Echo saw child, dusk."),
    ("sup e", "Suppose Echo saw it."),
    ("suppose goat mouse brush night", "Suppose Goat says mouse, brush, night."),
    ("sup g", "Suppose Goat says it."),
    ("sup", "Put the theory away."),
  )
  screen = screen_after(line, App.new(:hard, 7))
  expect screen.prompt().starts_with("> {line} ") and screen.prompt().ends_with(preview)
  expect screen.verdict().starts_with("── ")
}
