fn Decade.bathings(self) -> List<Bathing> { @days.flat_map(day => day.bathings) }

fn check_people(decade: Decade) {
  for at, day in decade.days {
    expect day.bathings.all(bathing => decade.home.is_home(bathing.role, at))
    if decade.home.diary.on(at) is some(:vacation | :honeymoon | :hospital) {
      expect day.calls.is_empty() and day.cleansing is none
      yesterday = decade.days[at - 1]
      expect day.pin == yesterday.pin and day.things.has(:packet) == yesterday.things.has(:packet)
      expect day.things.all(thing => yesterday.things.has(thing))
      expect (day.magnets is none) == (yesterday.magnets is none)
    }
  }

  bagged = decade.bathings().filter_map(bathing => bathing.shower.stance.bagged)
  expect bagged.size == 42 and bagged.all(side => side == bagged[0])
  for bathing in decade.bathings() {
    expect bathing.legs.look == decade.home.person(bathing.role).look
    for side in sights.Side.all {
      expect bathing.legs.marks.has(:bagged(side)) == (bathing.shower.stance.bagged == side)
    }
  }
}

// Between two showers with a bottle on the hem, each wash takes 3 to 6 grams from it. It can only
// be another bottle if that could have emptied it.
fn check_bottles(decade: Decade) {
  var last: (Int, Int, Color)? = none
  for at, bathing in decade.bathings() {
    grams = bathing.shower.defenses.bottle_grams
    if grams == 0 { continue }
    if last is some((then, had, color)) and had - 6 * (at - then - 1) > objects.empty_bottle {
      expect bathing.shampoo == color and 3 * (at - then) <= had - grams <= 6 * (at - then)
    }

    last = (at, grams, bathing.shampoo)
  }
}

fn check_objects(decade: Decade) {
  var magnets = decade.days.map(day => day.magnets?.count else -1)
  magnets.dedup()
  expect magnets[..2] == [-1, 3] and magnets[1..].reversed().is_sorted() and magnets.last() == 0
  for day in decade.days {
    for bathing in day.bathings {
      expect bathing.shower.defenses.magnets == (day.magnets?.count else 0)
      expect day.pin is :present or not bathing.shower.defenses.is_pinned
    }
  }

  for at in 1..decade.days.size {
    (before, after) = (decade.days[at - 1].mildew, decade.days[at].mildew)
    if decade.days[at].cleansing is none {
      expect after.hue == before.hue and after.extent >= before.extent
    }
  }
}

// Replays the first showers in which each countermeasure was used, without it.
fn check_remedies(decade: Decade) {
  for remedy in Remedy.all {
    using = decade.bathings().filter(bathing => bathing.shower.defenses.uses(remedy))
    trial = using.first_items(300)
    with_it = trial.count(bathing => not bathing.outcome.embraces.is_empty())
    expect with_it < trial.count(bathing => bathing.shower.without(remedy).has_contact())
  }
}

test "people and objects keep their histories, and the countermeasures work" (seed: u64) {
  set_time_limit(120s)
  decade = simulate_decade(seed)
  expect decade.days.size == calendar.days
  check_people(decade)
  check_objects(decade)
  check_bottles(decade)
  check_remedies(decade)
}

test "every recorded embrace is what that shower's air and water give" {
  for bathing in simulate_decade(1).bathings() { expect bathing.outcome == bathing.shower.run() }
}

test "in bathrooms where a light bottle or a late seal once changed nothing, they work" {
  check_remedies(simulate_decade(each(u64(79), 715)))
}

test "the duck doesn't turn up while the family is away" { check_people(simulate_decade(40)) }

test "in bathrooms where standing back once spared nobody, it works" {
  check_remedies(simulate_decade(each(u64(4137), 7262, 7311, 11835)))
}
