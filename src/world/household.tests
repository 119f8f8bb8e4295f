fn drawn(seed: u64) -> Household {
  var rng = random.new(seed)
  Household.new(edit rng)
}

fn days_where(holds: fn(Int) -> Bool) -> List<Int> {
  List.filled_by(calendar.days, day => day).filter(day => holds(day))
}

test "no two people share a name or a look" (seed: u64) {
  everyone = drawn(seed).people
  expect Set.of(everyone.map(person => person.name)).size == everyone.size
  expect Set.of(everyone.map(person => person.look)).size == everyone.size
}

test "one leg spends exactly six weeks in a bag, and its owner is home for them" (seed: u64) {
  home = drawn(seed)
  bagged = days_where(day => Role.all.any(role => home.bagged_side(role, day) is not none))
  expect bagged.size == 42 and bagged[41] - bagged[0] == 41
  expect bagged.all(day => home.is_home(home.injury.role, day))
}

test "the partner comes on weekends for months before any weekday" (seed: u64) {
  home = drawn(seed)
  stays = days_where(day => home.is_home(:partner, day))
  expect stays.first_items(50).all(day => calendar.is_weekend(day))
  expect stays.has(calendar.days - 1)
}

test "the roommate, the suitor, the partner and the child come in that order" (seed: u64) {
  home = drawn(seed)
  comings = [Role.roommate, :suitor, :partner].flat_map(role => {
    days_where(day => home.is_home(role, day))
  })

  expect comings.is_sorted()
  expect home.partner_weekends.end < home.birth - 280
  expect home.birth < home.first_steps < calendar.days - 365
}

// Of these households, 213 mean to run a marathon, and each decade has room for it.
test "a marathon is never crowded out, and takes a hundred days of training" {
  var runners = 0
  for seed in 0..300 {
    home = drawn(u64(seed))
    training = days_where(day => home.diary.on(day) == :training)
    if training.is_empty() { continue }
    expect training.size == 100 and training[99] - training[0] == 99
    runners += 1
  }

  expect runners == 213
}
