import random
import ./samples { bat, fox, king, sample_rumor, sample_wall, truth }

test "a rumor can take each of a small wall's 15 routes, and one of them is the sample's" {
  var rng = random.new(1), rumors = List<Rumor>()
  for _ in 0..1000 { rumors.push_unique(spread(sample_wall(), truth, edit rng)) }
  expect rumors.size == 15 and rumors.has(sample_rumor())
}

test "a mask replies from its own account" {
  accounts = sample_rumor().accounts
  expect accounts[bat].reply(:detail(:loot)) == :heard(:loot, 1)
  expect accounts[king].reply(:teller) == :told_by(fox)
  expect accounts[fox].reply(:teller) == :saw_it
}
