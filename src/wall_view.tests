import ./samples { cat, fox, king, pig, sample_wall }
import ./wall { Face }

test "every face is the same size" {
  expect art(each(Face.all)).all(line => line.char_count() == art_columns)
}

test "the wall shows names, habits, who is speaking and who told whom" {
  var frame = Frame.new((columns, height(sample_wall())))
  clues = [Clue { place: king, reply: :told_by(fox) }, Clue { place: pig, reply: :told_by(fox) }]
  draw(edit frame, sample_wall(), clues, [], cat)
  expect frame.text().lines().map(line => line.trim_end()) == [
    `   |\___/|      \^V^V^/      ^-----^`,
    `   \ - - /  →   | o o |      (O) (O)`,
    `    '\v/'       '~~=~~'       \_v_/`,
    `     Fox*        King          Owl`,
    `   ⇄ thief      + thief      = hour`,
    `      ↓`,
    `   n_____n      /\___/\      /V\_/V\`,
    `   ( o o )      (=o.o=)      ( o o )`,
    `    \(")/        \_O_/        \v_v/`,
    `     Pig          Cat*         Bat*`,
    `   + loot       ⇄ hour       ⇄ loot`,
  ]
}

test "arrows point left and up too" {
  var frame = Frame.new((columns, height(sample_wall())))
  clues = [Clue { place: pig, reply: :told_by(cat) }, Clue { place: king, reply: :told_by(cat) }]
  draw(edit frame, sample_wall(), clues, [], none)
  expect frame.text().contains("( o o )  ←   (=o.o=)") and frame.text().lines()[5].trim() == "↑"
}
