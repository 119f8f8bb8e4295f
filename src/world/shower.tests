import /src/curtain/sights { Remedy }

// Undefended showers in many kinds of weather.
fn mornings() -> List<Shower> {
  List.filled_by(200, n => Shower {
    conditions: Conditions {
      seconds: 400,
      water: 38 + n % 5,
      liters_per_minute: 9,
      indoors: 20,
      outdoors: n % 19,
      wind_kph: n % 37,
      window_cm: n % 4 * 6,
    },
    stance: Stance { gap: 320, jumpiness: 60 },
    defenses: Defenses {},
    seed: u64(n),
  })
}

fn only(remedy: Remedy) -> Defenses {
  match remedy {
    :standing_back => Defenses { stands_back: true }
    :wet_seal => Defenses { is_sealed: true }
    :bottle => Defenses { bottle_grams: 430 }
    :magnets => Defenses { magnets: 3 }
    :clothespin => Defenses { is_pinned: true }
  }
}

fn touched(defenses: Defenses) -> Int {
  mornings().count(shower => Shower { ..shower, defenses }.has_contact())
}

test "each countermeasure, by itself, spares at least a tenth of the showers with an embrace" {
  expect touched(only(each(Remedy.all))) * 10 <= touched(Defenses {}) * 9
}

test "a full bottle does more than an empty one, and bright magnets more than rusty ones" {
  expect touched(Defenses { bottle_grams: 430 }) < touched(Defenses { bottle_grams: 50 })
  expect touched(Defenses { magnets: 3 }) < touched(Defenses { magnets: 3, rust: 90 })
}

test "no countermeasure brings on an embrace" (shower: Shower, remedy: Remedy) {
  if shower.has_contact() { expect shower.without(remedy).has_contact() }
}

test "with the water off there's no embrace, whatever the wind" (shower: Shower) {
  dry = Conditions { ..shower.conditions, liters_per_minute: 0 }
  expect not Shower { ..shower, conditions: dry }.has_contact()
}

test "a bagged leg is never embraced, though the other is" {
  sides = mornings()
    .map(shower => Shower { ..shower, stance: Stance { ..shower.stance, bagged: :left } })
    .flat_map(shower => shower.run().embraces.map(embrace => embrace.side))
  expect sides.has(:right) and not sides.has(:left)
}

test "a gale topples the bottle, and a still morning leaves it standing" {
  still = Shower { ..mornings()[0], defenses: only(:bottle) }
  gale = Conditions { ..still.conditions, wind_kph: 50, window_cm: 20 }
  expect not still.run().has_bottle_fallen
  expect Shower { ..still, conditions: gale }.run().has_bottle_fallen
}

test reply {
  27, 8, 60  => :bore_it
  22, 10, 60 => :kicked
  18, 20, 60 => :shouted
}

test "a shower's course has the wet hem at the leg just while it's embraced" (taken: Shower) {
  (course, embraces) = (taken.course(), taken.run().embraces)
  expect course.hem.size == taken.conditions.seconds and course.leg.size == course.hem.size
  expect course.contacts.map(contact => contact.seconds) == embraces.map(each => each.seconds)
  for second, reach in course.hem {
    if course.contacts.any(contact => 0 <= second - contact.start < contact.seconds) {
      expect reach == course.leg[second] and second >= course.dry_seconds
    } else if second >= course.dry_seconds and taken.stance.bagged is none {
      expect reach < course.leg[second]
    }
  }
}
