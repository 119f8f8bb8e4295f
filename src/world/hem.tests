const loose = Rig { hold: 0, give: 1300, setback: 0 }
const breeze = Instant { push: 300, wetness: 100, gap: 300, is_bare: true }

fn steady(now: Instant) -> List<Instant> { List.filled(60, now) }

test "a breeze takes a few seconds to carry the hem to a leg" {
  expect first_cling(steady(breeze), loose) == 3
}

test "dry plastic doesn't stick, and nothing sticks to a covered leg" {
  expect first_cling(steady(Instant { ..breeze, wetness: 39 }), loose) is none
  expect first_cling(steady(Instant { ..breeze, is_bare: false }), loose) is none
}

test "a hold, a stiffer hem or a step back each keep that breeze off" {
  expect first_cling(steady(breeze), Rig { ..loose, hold: 300 }) is none
  expect first_cling(steady(breeze), Rig { ..loose, give: 900 }) is none
  expect first_cling(steady(breeze), Rig { ..loose, setback: 100 }) is none
}

test "one gust tears the hem loose for good" {
  var instants = steady(breeze)
  instants[20].push = 301
  expect first_cling(instants, Rig { ..loose, hold: 300 }) == 23
}
