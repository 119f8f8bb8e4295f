// Chooses among ways of putting a thing, and doesn't repeat one until it has used them all.
import random

pub type Quill { rng: random.Rng, used: Map<Text, List<Int>> }

pub fn Quill.new(seed: u64) -> Quill { Quill { rng: random.stream(seed, 2), used: Map() } }

// Each topic must always come with the same number of wordings.
pub fn Quill.pick(edit self, topic: Str, wordings: [Text]) -> Text {
  @pick_fitting(topic, wordings.map(wording => some(copy wording)))
}

// A wording that wouldn't be true this time is given as none, and is kept for another time.
pub fn Quill.pick_fitting(edit self, topic: Str, wordings: [Text?]) -> Text {
  edit used = @used.get_or_insert(topic, [])
  fitting = List.filled_by(wordings.size, at => at).filter(at => wordings[at] is not none)
  if fitting.all(at => used.has(at)) { used.clear() }
  choice = @rng.choice(fitting.filter(at => not used.has(at))) else panic("some wording fits")
  used.push(choice)
  wordings[choice] else panic("it was chosen from those that fit")
}

test "every wording is used before any is repeated" (seed: u64) {
  var quill = Quill.new(seed), picked = List<Text>()
  for _ in 0..6 { picked.push(quill.pick("letters", ["a", "b", "c"])) }
  expect picked[..3].sorted() == ["a", "b", "c"] and picked[3..].sorted() == ["a", "b", "c"]
}

test "a wording that doesn't fit is passed over, even if it's the only fresh one" (seed: u64) {
  var quill = Quill.new(seed)
  for _ in 0..3 { expect quill.pick_fitting("letters", ["a", none]) == "a" }
  expect quill.pick_fitting("letters", ["a", "b"]) == "b"
}
