// Finds the actual cause of an embrace, by replaying its shower with one thing changed.
import /src/world/bathroom
import /src/world/shower { Shower, Stance }

// The suspects, in the order in which they're questioned.
pub type Cause = window | door | one_leg | showerhead | hot_water | warm_air

pub const moderate_water = 38
const cold_water = 10

// The same shower, with the same gusts and the same shuffling, but without this cause.
pub fn but_for(taken: Shower, cause: Cause) -> Shower {
  var changed = copy taken
  match cause {
    :window => changed.conditions.window_cm = 0
    :door => changed.conditions.door_swings_at = none
    :one_leg => if taken.stance.bagged is not none {
      changed.stance = Stance { ..taken.stance, gap: taken.stance.gap + bathroom.one_legged_lean }
    }
    :showerhead => changed.conditions.liters_per_minute =
      min(taken.conditions.liters_per_minute, bathroom.old_flow)
    :hot_water => changed.conditions.water = min(taken.conditions.water, moderate_water)
    :warm_air => changed.conditions.water = min(taken.conditions.water, cold_water)
  }

  changed
}

// Returns the first cause without which there would have been no embrace, or none if no one thing
// was to blame.
pub fn blame(taken: Shower) -> Cause? {
  Cause.all.first_where(cause => not but_for(taken, cause).has_contact())
}
