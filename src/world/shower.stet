// One shower: the air moves the hem, the legs shuffle about, and sometimes they meet.
import random
import /src/curtain/sights { Embrace, Reply, Side }
import ./air { Air, Conditions, Percent }
import ./defenses { Defenses }
import ./hem { Instant }

pub data Stance {
  gap: Int where 200 <= it <= 500,  // Where the bather usually stands, in millimeters from the hem.
  jumpiness: Percent,
  bagged: Side? = none,
}

// All that decides a shower. Run it again with one field changed to see what that field did.
pub data Shower { conditions: Conditions, stance: Stance, defenses: Defenses, seed: u64 }

pub data Outcome { embraces: List<Embrace>, has_bottle_fallen: Bool }

const farthest_shuffle = 110
const seconds_between_turns = 70
const wary_seconds = 75  // After an embrace, the bather holds the curtain off for this long.
const skin_temperature = 34

data Footing { nearer: Side, gap: Int }

// Where the legs are in each second. Facing the tap, the bather has the curtain on the left.
fn footings(shower: Shower) -> List<Footing> {
  var rng = random.stream(shower.seed, 1), steps = List<Footing>()
  var nearer = Side.left, shuffle = 0
  for _ in 0..shower.conditions.seconds {
    if rng.below(seconds_between_turns) == 0 {
      nearer = if rng.below(5) < 3 { :left } else { :right }
    }

    shuffle =
      (shuffle - shuffle / 12 + rng.between(-20, 20)).clamp(-farthest_shuffle, farthest_shuffle)
    steps.push(Footing { nearer, gap: shower.stance.gap + shuffle })
  }

  steps
}

// The bather pulls a little harder each second, against the water's grip and the air's push.
fn seconds_to_peel(breaths: [Air]) -> Size {
  for second, now in breaths {
    if 45 * second > 2 * now.wetness + now.push { return second }
  }

  breaths.size
}

// The colder the plastic and the longer it clings, the greater the shock.
fn reply(plastic: Int, seconds: Int, jumpiness: Percent) -> Reply {
  shock = (skin_temperature - plastic + seconds / 2) * jumpiness
  if shock >= 1250 { :shouted } else if shock >= 900 { :kicked } else { :bore_it }
}

pub fn Shower.run(self) -> Outcome {
  breaths = air.blow(@conditions, @seed)
  steps = footings(self)
  instants = List.filled_by(breaths.size, second => Instant {
    push: breaths[second].push,
    wetness: breaths[second].wetness,
    gap: steps[second].gap,
    is_bare: @stance.bagged != steps[second].nearer,
  })

  var defenses = @defenses, embraces = List<Embrace>(), from = 0
  while from < instants.size {
    rig = defenses.rig()
    cling = hem.first_cling(instants[from..], rig)
    until = if cling is some(wait) { from + wait + 1 } else { instants.size }
    if instants[from..until].any(now => now.push > rig.hold) { defenses.bottle_grams = 0 }
    if cling is none { break }

    at = until - 1
    seconds = seconds_to_peel(breaths[at..])
    answer = reply(breaths[at].plastic, seconds, @stance.jumpiness)
    embraces.push(Embrace { side: steps[at].nearer, seconds, reply: answer })
    from = at + seconds + wary_seconds
  }

  Outcome { embraces, has_bottle_fallen: defenses.bottle_grams < @defenses.bottle_grams }
}

pub fn Shower.has_contact(self) -> Bool { not @run().embraces.is_empty() }

pub fn Shower.without(self, remedy: sights.Remedy) -> Shower {
  Shower { ..self, defenses: @defenses.without(remedy) }
}

pub fn Shower.undefended(self) -> Shower {
  Shower { ..self, defenses: Defenses { grime_grams: @defenses.grime_grams } }
}
