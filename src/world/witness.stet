// Cuts the true record down to what the curtain could have witnessed. Nothing else reaches it.
import /src/curtain/sights { Bottle, Heat, Rain, Remedy, Sighting }
import ./air { Celsius }
import ./bathroom { Bathing, Day }

table heat(water: Celsius) -> Heat {
  -40..=29 => :cold
  30..=40  => :warm
  else     => :scalding
}

fn rain(bathing: Bathing) -> Rain {
  conditions = bathing.shower.conditions
  defenses = bathing.shower.defenses
  bottle = Bottle { color: bathing.shampoo, grams: defenses.bottle_grams }
  Rain {
    legs: bathing.legs,
    seconds: conditions.seconds,
    heat: heat(conditions.water),
    is_heavy: conditions.liters_per_minute > bathroom.old_flow,
    works: Remedy.all.filter(remedy => defenses.uses(remedy)),
    bottle: if defenses.uses(:bottle) { bottle } else { none },
    has_bottle_fallen: bathing.outcome.has_bottle_fallen,
    embraces: bathing.outcome.embraces,
  }
}

pub fn sighting(day: Day) -> Sighting {
  Sighting {
    rains: day.bathings.map(bathing => rain(bathing)),
    calls: day.calls,
    things: day.things,
    mildew: day.mildew,
    cleansing: day.cleansing,
    magnets: day.magnets?.count else 0,
    pin: day.pin,
  }
}

// The curtain feels a shower's embraces, but not who was in it, nor the window, the door or the
// weather that caused them.
pub proof fn causes_are_hidden(a: Bathing, b: Bathing) {
  require a.legs == b.legs and a.outcome == b.outcome and a.shampoo == b.shampoo
  require a.shower.defenses == b.shower.defenses
  require a.shower.conditions.seconds == b.shower.conditions.seconds
  require a.shower.conditions.water == b.shower.conditions.water
  require a.shower.conditions.liters_per_minute == b.shower.conditions.liters_per_minute
  claim rain(a) == rain(b)
}

test "the curtain sees every shower and embrace, and a bottle only when it's on the hem" {
  for day in bathroom.simulate_decade(1).days {
    rains = sighting(day).rains
    expect rains.size == day.bathings.size
    for at, bathing in day.bathings {
      expect rains[at].embraces.size == bathing.outcome.embraces.size
      expect (rains[at].bottle is none) == (bathing.shower.defenses.bottle_grams == 0)
    }
  }
}
