import /src/world/air { Conditions }
import /src/world/defenses { Defenses }

const still = Conditions {
  seconds: 600,
  water: 38,
  liters_per_minute: 9,
  indoors: 20,
  outdoors: 10,
  wind_kph: 40,
  window_cm: 0,
}

fn cause_of(conditions: Conditions, gap: Int) -> Cause? {
  taken = Shower {
    conditions,
    stance: Stance { gap, jumpiness: 50 },
    defenses: Defenses {},
    seed: 3,
  }

  expect taken.has_contact()
  blame(taken)
}

test "each cause is found when it's the only one" {
  expect cause_of(Conditions { ..still, window_cm: 20 }, 400) == :window
  expect cause_of(Conditions { ..still, door_swings_at: 300 }, 320) == :door
  expect cause_of(Conditions { ..still, liters_per_minute: 25 }, 320) == :showerhead
  expect cause_of(Conditions { ..still, water: 60 }, 320) == :hot_water
  expect cause_of(still, 200) == :warm_air
}

test "the window isn't blamed for what would have happened anyway" {
  expect cause_of(Conditions { ..still, window_cm: 20 }, 200) is none
}

test "the cause is usually an open window" {
  bathings = bathroom.simulate_decade(1).days.flat_map(day => day.bathings)
  embraced = bathings.filter(bathing => not bathing.outcome.embraces.is_empty())
  windows = embraced.filter(bathing => blame(bathing.shower) == :window)
  expect embraced.size / 2 < windows.size < embraced.size
  expect windows.all(bathing => bathing.shower.conditions.window_cm > 0)
}
