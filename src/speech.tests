import ./deal { deal }
import ./samples { fox, sample_wall }
import ./story { Sketch }

test "every speech that gives a detail fits on a row of 80, after the mask's name" {
  var wall = sample_wall(), remarks = List<Remark>(), has_clue = false
  wall.masks[fox].face = each(Face.all)
  for detail in Detail.all {
    longest =
      List.filled_by(5, at => Reply.heard(detail, at + 1)).max_by(it => reply(wall, it).size)
    match each("answered", "refused", "not asked") {
      "answered" => {
        remarks.push(:reply(longest else panic("a scale has words")))
        has_clue = true
      }
      "refused" => remarks.push(:refusal(:detail(detail)))
      else => {}
    }
  }

  expect not has_clue or "{wall.name(fox)}: {quote(wall, fox, remarks)}".size <= 80
}

test "the longest verdicts fit on a row of 80" {
  wall = deal(:hard, 7).wall
  place = wall.masks.find_max_by(mask => mask.face.title.size) else panic("the wall is empty")
  clash = Clash { place, detail: :thief, supposed: 1, replied: 2 }
  theory = Theory { source: place, event: Sketch { thief: 1, loot: 2, hour: 5 } }
  trial = Trial { theory, is_hearsay: each(false, true), versions: [] }
  expect verdict(
    wall,
    trial,
    each(Verdict.clash(clash), :all_fits, :already_accused, :no_clash(12)),
  ).size <= 80
}
