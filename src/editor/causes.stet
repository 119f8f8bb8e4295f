// Finds the actual cause of an embrace, by replaying its shower with one thing changed.
import /src/world/air { Conditions }
import /src/world/bathroom
import /src/world/shower { Shower, Stance }

// The suspects, in the order in which they're questioned.
pub type Cause = window | door | one_leg | showerhead | hot_water | warm_air

pub const moderate_water = 38
const cold_water = 10

spec fn is_present(cause: Cause, taken: Shower) -> Bool {
  match cause {
    :window => taken.conditions.window_cm > 0
    :door => taken.conditions.door_swings_at is not none
    :one_leg => taken.stance.bagged is not none
    :showerhead => taken.conditions.liters_per_minute > bathroom.old_flow
    :hot_water => taken.conditions.water > moderate_water
    :warm_air => taken.conditions.water > cold_water
  }
}

// The same shower, with the same gusts and the same shuffling, but without this cause.
pub fn but_for(taken: Shower, cause: Cause) -> Shower {
  claim result.seed == taken.seed and result.defenses == taken.defenses
  claim if cause is :window {
    result == Shower { ..taken, conditions: Conditions { ..taken.conditions, window_cm: 0 } }
  }

  // What wasn't there can't be taken away.
  claim if not is_present(cause, taken) { result == taken }

  var changed = copy taken
  match cause {
    :window => changed.conditions.window_cm = 0
    :door => changed.conditions.door_swings_at = none
    :one_leg => if taken.stance.bagged is not none {
      changed.stance = Stance { ..taken.stance, gap: taken.stance.gap + bathroom.one_legged_lean }
    }
    :showerhead => changed.conditions.liters_per_minute =
      min(taken.conditions.liters_per_minute, bathroom.old_flow)
    :hot_water => changed.conditions.water = min(taken.conditions.water, moderate_water)
    :warm_air => changed.conditions.water = min(taken.conditions.water, cold_water)
  }

  changed
}

// Returns the first cause without which there would have been no embrace, or none if no one thing
// was to blame.
pub fn blame(taken: Shower) -> Cause? {
  // The window is blamed just when the same shower with the window shut has no embrace.
  spec shut = Shower { ..taken, conditions: Conditions { ..taken.conditions, window_cm: 0 } }
  claim (result == :window) == shut.run().embraces.is_empty()

  // Taking away what's blamed prevents every embrace, and taking away an earlier suspect doesn't.
  claim if result is some(cause) { not but_for(taken, cause).has_contact() }
  claim every other: Cause {
    if result is none or (result is some(cause) and Int(other) < Int(cause)) {
      but_for(taken, other).has_contact()
    }
  }

  // Nobody is told that a shut window, or a door that never opened, caused an embrace.
  claim if result is some(cause) and taken.has_contact() { is_present(cause, taken) }

  Cause.all.first_where(cause => not but_for(taken, cause).has_contact())
}

// How many showers had contact, and how many would have with the window shut.
pub data Contacts { touched: Int, if_shut: Int }

pub fn contacts(showers: [bathroom.Bathing]) -> Contacts {
  Contacts {
    touched: showers.count(bathing => not bathing.outcome.embraces.is_empty()),
    if_shut: showers.count(bathing => but_for(bathing.shower, :window).has_contact()),
  }
}
