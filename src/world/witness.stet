// Cuts the true record down to what the curtain could have witnessed. Nothing else reaches it.
import /src/curtain/sights { Bottle, Heat, Rain, Remedy, Sighting }
import ./air { Celsius }
import ./bathroom { Bathing, Day }
import ./defenses { Defenses }

table heat(water: Celsius) -> Heat {
  -40..=29 => :cold
  30..=40  => :warm
  else     => :scalding
}

fn rain(bathing: Bathing) -> Rain {
  conditions = bathing.shower.conditions
  defenses = bathing.shower.defenses
  bottle = Bottle { color: bathing.shampoo, grams: defenses.bottle_grams }
  Rain {
    legs: bathing.legs,
    seconds: conditions.seconds,
    heat: heat(conditions.water),
    is_heavy: conditions.liters_per_minute > bathroom.old_flow,
    works: Remedy.all.filter(remedy => defenses.uses(remedy)),
    bottle: if defenses.uses(:bottle) { bottle } else { none },
    has_bottle_fallen: bathing.outcome.has_bottle_fallen,
    embraces: bathing.outcome.embraces,
  }
}

pub fn sighting(day: Day) -> Sighting {
  Sighting {
    rains: day.bathings.map(bathing => rain(bathing)),
    calls: day.calls,
    things: day.things,
    mildew: day.mildew,
    cleansing: day.cleansing,
    magnets: day.magnets?.count else 0,
    pin: day.pin,
  }
}

// Two showers that are the same from the knee down. They may differ in who the bather is, where
// they stand, the window, the door, the weather, the rust, and any shampoo that isn't on the hem.
pub spec fn showers_feel_alike(a: Bathing, b: Bathing) -> Bool {
  (water, other_water) = (a.shower.conditions, b.shower.conditions)
  (held, other_held) = (a.shower.defenses, b.shower.defenses)
  a.legs == b.legs
    and a.outcome == b.outcome
    and water.seconds == other_water.seconds
    and water.water == other_water.water
    and water.liters_per_minute == other_water.liters_per_minute
    and Defenses { ..held, rust: 0, grime_grams: 0 }
      == Defenses { ..other_held, rust: 0, grime_grams: 0 }
    and (held.bottle_grams == 0 or a.shampoo == b.shampoo)
}

pub spec fn days_feel_alike(a: Day, b: Day) -> Bool {
  a.calls == b.calls
    and a.things == b.things
    and a.mildew == b.mildew
    and a.cleansing == b.cleansing
    and (a.magnets?.count else 0) == (b.magnets?.count else 0)
    and a.pin == b.pin
    and a.bathings.size == b.bathings.size
    and every at, bathing in a.bathings { showers_feel_alike(bathing, b.bathings[at]) }
}

// The curtain feels a shower's embraces, but not who was in it, nor the window, the door or the
// weather that caused them.
pub proof fn causes_are_hidden(a: Bathing, b: Bathing) {
  require showers_feel_alike(a, b)
  claim rain(a) == rain(b)
}

pub proof fn causes_are_hidden_all_day(a: Day, b: Day) {
  require days_feel_alike(a, b)
  claim sighting(a) == sighting(b)
}

test "the curtain sees every shower and embrace, and a bottle only when it's on the hem" {
  for day in bathroom.simulate_decade(1).days {
    rains = sighting(day).rains
    expect rains.size == day.bathings.size
    for at, bathing in day.bathings {
      expect rains[at].embraces.size == bathing.outcome.embraces.size
      expect (rains[at].bottle is none) == (bathing.shower.defenses.bottle_grams == 0)
    }
  }
}
