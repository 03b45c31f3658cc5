import ./deal { deal }
import ./samples { fox, sample_wall }
import ./story { Sketch }

test "every speech that gives a detail fits on a row of 80, after the mask's name" {
  wall = sample_wall()
  mask = Mask { ..wall.masks[fox], face: each(Face.all) }
  var sentences = List<Text>(), has_clue = false
  for detail in Detail.all {
    longest = List.filled_by(5, at => reply(wall, :heard(detail, at + 1))).max_by(it => it.size)
    match each("answered", "refused", "not asked") {
      "answered" => {
        sentences.push(longest else "")
        has_clue = true
      }
      "refused" => sentences.push(refusal(:detail(detail)))
      else => {}
    }
  }

  expect not has_clue or "{mask.face.title}: {quote(mask, sentences)}".size <= 80
}

test "the longest verdicts fit on a row of 80" {
  wall = deal(:hard, 7).wall
  place = wall.masks.find_max_by(mask => mask.face.title.size) else panic("the wall is empty")
  clash = Clash { place, detail: :thief, supposed: 1, replied: 2 }
  theory = Theory { source: place, event: Sketch { thief: 1, loot: 2, hour: 5 } }
  trial = Trial { theory, is_hearsay: each(false, true), versions: [] }
  expect verdict(
    wall,
    trial,
    each(Verdict.clash(clash), :all_fits, :already_accused, :no_clash(12)),
  ).size <= 80
}
