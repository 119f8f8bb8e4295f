const shout = Embrace { side: :left, seconds: 20, reply: :shouted }

fn fresh(seed: u64) -> Lessons {
  var rng = random.new(seed)
  Lessons.new(edit rng)
}

fn times_bothered(lessons: Lessons, role: Role, remedy: Remedy) -> Int {
  var rng = random.new(1), times = 0
  for _ in 0..100 {
    if lessons.bothers(role, remedy, false, edit rng) { times += 1 }
  }

  times
}

test "nothing is learned without embraces" (seed: u64) {
  var lessons = fresh(seed)
  for _ in 0..1000 { expect lessons.learn(:tenant, []) is none }
}

test "enough embraces teach each countermeasure, once" (seed: u64) {
  var lessons = fresh(seed), learned = List<Remedy>()
  for _ in 0..1000 {
    if lessons.learn(:tenant, [shout]) is some(remedy) { learned.push(remedy) }
  }

  expect learned.size == Remedy.all.size and Remedy.all.all(remedy => learned.has(remedy))
}

test "a veteran is careful, a newcomer isn't, and a quiet spell makes the veteran lazy" {
  var lessons = fresh(1)
  for _ in 0..1000 { _ = lessons.learn(:tenant, [shout]) }
  expect times_bothered(lessons, :tenant, :bottle) > 85
  expect times_bothered(lessons, :partner, :bottle) == 0
  for _ in 0..100 { _ = lessons.learn(:tenant, []) }
  expect times_bothered(lessons, :tenant, :bottle) < 30
}

test "whoever has an idea is keen on it" {
  var lessons = fresh(1)
  while lessons.learn(:tenant, [shout]) is none {
    for _ in 0..20 { _ = lessons.learn(:tenant, []) }
  }

  expect times_bothered(lessons, :tenant, lessons.ideas[0]) > 85
}
