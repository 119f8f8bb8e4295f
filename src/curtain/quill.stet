// Chooses among ways of putting a thing, and doesn't repeat one until it has used them all.
import random

pub type Quill { rng: random.Rng, used: Map<Text, List<Int>> }

pub fn Quill.new(seed: u64) -> Quill { Quill { rng: random.stream(seed, 2), used: Map() } }

// Each topic must always come with the same number of wordings.
pub fn Quill.pick(edit self, topic: Str, wordings: [Text]) -> Text {
  edit used = @used.get_or_insert(topic, [])
  if used.size == wordings.size { used.clear() }
  fresh = List.filled_by(wordings.size, at => at).filter(at => not used.has(at))
  choice = @rng.choice(fresh) else panic("a topic has at least one wording")
  used.push(choice)
  wordings[choice]
}

test "every wording is used before any is repeated" (seed: u64) {
  var quill = Quill.new(seed), picked = List<Text>()
  for _ in 0..6 { picked.push(quill.pick("letters", ["a", "b", "c"])) }
  expect picked[..3].sorted() == ["a", "b", "c"] and picked[3..].sorted() == ["a", "b", "c"]
}
