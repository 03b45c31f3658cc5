import ./samples { fox, sample_wall }

test "every speech that gives a detail fits on a row of 80, after the mask's name" {
  wall = sample_wall()
  mask = Mask { ..wall.masks[fox], face: each(Face.all) }
  var sentences = List<Text>(), has_clue = false
  for detail in Detail.all {
    longest = List.filled_by(5, at => reply(wall, :heard(detail, at + 1))).max_by(it => it.size)
    match each("answered", "refused", "not asked") {
      "answered" => {
        sentences.push(longest else "")
        has_clue = true
      }
      "refused" => sentences.push(refusal(:detail(detail)))
      else => {}
    }
  }

  expect not has_clue or "{mask.face.title}: {quote(mask, sentences)}".size <= 80
}
