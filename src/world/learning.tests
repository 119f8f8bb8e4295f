import ./bathroom
import ./defenses { Defenses }
import ./shower { Shower }

const shout = Embrace { side: :left, seconds: 20, reply: :shouted }

fn fresh(seed: u64) -> Lessons {
  var rng = random.new(seed)
  Lessons.new(edit rng)
}

fn times_bothered(lessons: Lessons, role: Role, remedy: Remedy) -> Int {
  var rng = random.new(1), times = 0
  for _ in 0..100 {
    if lessons.bothers(role, remedy, false, edit rng) { times += 1 }
  }

  times
}

test "nothing is learned without embraces" (seed: u64) {
  var lessons = fresh(seed)
  for _ in 0..1000 { expect lessons.learn(:tenant, []) is none }
}

test "enough embraces teach each countermeasure, once" (seed: u64) {
  var lessons = fresh(seed), learned = List<Remedy>()
  for _ in 0..1000 {
    if lessons.learn(:tenant, [shout]) is some(remedy) { learned.push(remedy) }
  }

  expect learned.size == Remedy.all.size and Remedy.all.all(remedy => learned.has(remedy))
}

test "a veteran is careful, a newcomer isn't, and a quiet spell makes the veteran lazy" {
  var lessons = fresh(1)
  for _ in 0..1000 { _ = lessons.learn(:tenant, [shout]) }
  expect times_bothered(lessons, :tenant, :bottle) > 85
  expect times_bothered(lessons, :partner, :bottle) == 0
  for _ in 0..100 { _ = lessons.learn(:tenant, []) }
  expect times_bothered(lessons, :tenant, :bottle) < 30
}

test "whoever has an idea is keen on it" {
  var lessons = fresh(1)
  while lessons.learn(:tenant, [shout]) is none {
    for _ in 0..20 { _ = lessons.learn(:tenant, []) }
  }

  expect times_bothered(lessons, :tenant, lessons.ideas[0]) > 85
}

fn contacts_despite(remedies: [Remedy], showers: [Shower]) -> Int {
  held = Defenses {
    stands_back: remedies.has(:standing_back),
    is_sealed: remedies.has(:wet_seal),
    bottle_grams: if remedies.has(:bottle) { 200 } else { 0 },
    magnets: if remedies.has(:magnets) { 3 } else { 0 },
    is_pinned: remedies.has(:clothespin),
  }

  showers.count(taken => Shower { ..taken, defenses: held }.has_contact())
}

// A margin this wide is what keeps the few hundred showers of a footnote from showing no change.
test "in any order of learning, each idea spares a fifth of the showers that the earlier ones don't" {
  set_time_limit(120s)
  showers = bathroom.simulate_decade(1).days.flat_map(day => day.bathings.map(each => each.shower))
  for ideas in Set.of(List.filled_by(200, seed => fresh(u64(seed)).ideas)) {
    contacts = List.filled_by(ideas.size + 1, known => contacts_despite(ideas[..known], showers))
    for known in 0..ideas.size { expect contacts[known + 1] * 5 <= contacts[known] * 4 }
  }
}
