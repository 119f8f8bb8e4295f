const mild = Conditions {
  seconds: 400,
  water: 40,
  liters_per_minute: 9,
  indoors: 20,
  outdoors: 10,
  wind_kph: 20,
  window_cm: 0,
}

fn peak(conditions: Conditions) -> Int { blow(conditions, 1).map(air => air.push).max() else 0 }

test "warm air rises, and draws the hem in more as the stall warms" {
  breaths = blow(mild, 1)
  expect breaths[0].push < breaths[30].push < breaths[300].push
  expect peak(Conditions { ..mild, water: 44 }) > peak(mild)
}

test "a cold shower draws the hem in less than the spray alone would" {
  expect blow(Conditions { ..mild, water: 10 }, 1)[300].push == 0
}

test "the wind only matters when the window is open, and more so with the door ajar" {
  expect blow(Conditions { ..mild, wind_kph: 100 }, 1) == blow(mild, 1)
  open = Conditions { ..mild, window_cm: 15 }
  expect peak(mild) < peak(open) < peak(Conditions { ..open, is_door_ajar: true })
}

test "somebody walking in gives a short push" {
  calm = blow(mild, 1)
  disturbed = blow(Conditions { ..mild, door_swings_at: 100 }, 1)
  expect disturbed[101].push > calm[101].push
  expect disturbed[110] == calm[110]
}

test "with the water off and the room shut, nothing stirs or gets wet" (
  any: Conditions,
  seed: u64,
) {
  still = Conditions { ..any, liters_per_minute: 0, window_cm: 0, door_swings_at: none }
  expect blow(still, seed).all(air => air.push == 0 and air.wetness == 0)
}

test "any weather gives air for every second" (conditions: Conditions, seed: u64) {
  expect blow(conditions, seed).size == conditions.seconds
}
