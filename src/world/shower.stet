// One shower: the air moves the hem, the legs shuffle about, and sometimes they meet.
part proofs/shower

import random
import /src/curtain/sights { Embrace, Reply, Side }
import ./air { Air, Conditions, Percent }
import ./defenses { Defenses }
import ./hem { Instant, Rig }

pub data Stance {
  gap: Int where 200 <= it <= 500,  // Where the bather usually stands, in millimeters from the hem.
  jumpiness: Percent,
  bagged: Side? = none,
}

// All that decides a shower. Run it again with one field changed to see what that field did.
pub data Shower { conditions: Conditions, stance: Stance, defenses: Defenses, seed: u64 }

pub data Outcome { embraces: List<Embrace>, has_bottle_fallen: Bool }

const farthest_shuffle = 110
const seconds_between_turns = 70
const wary_seconds = 75  // After an embrace, the bather holds the curtain off for this long.
const skin_temperature = 34

data Footing { nearer: Side, gap: Int }

// Where the legs are in each second. Facing the tap, the bather has the curtain on the left.
fn footings(seconds: Int, usual_gap: Int, seed: u64) -> List<Footing> {
  var rng = random.stream(seed, 1), steps = List<Footing>()
  var nearer = Side.left, shuffle = 0
  for _ in 0..seconds {
    if rng.below(seconds_between_turns) == 0 {
      nearer = if rng.below(5) < 3 { :left } else { :right }
    }

    shuffle =
      (shuffle - shuffle / 12 + rng.between(-20, 20)).clamp(-farthest_shuffle, farthest_shuffle)
    steps.push(Footing { nearer, gap: usual_gap + shuffle })
  }

  steps
}

// Each second of a shower. None of it depends on the countermeasures.
data Scene { breaths: List<Air>, steps: List<Footing>, instants: List<Instant> }

fn scene(conditions: Conditions, stance: Stance, seed: u64) -> Scene {
  claim result.breaths == air.blow(conditions, seed) and result.instants.size == result.breaths.size
  claim every second, now in result.instants {
    now.push == result.breaths[second].push
      and now.wetness == result.breaths[second].wetness
      and second < result.steps.size
      and now.gap == result.steps[second].gap
      and now.is_bare == (stance.bagged != result.steps[second].nearer)
  }

  breaths = air.blow(conditions, seed)
  steps = footings(conditions.seconds, stance.gap, seed)
  instants = List.filled_by(breaths.size, second => Instant {
    push: breaths[second].push,
    wetness: breaths[second].wetness,
    gap: steps[second].gap,
    is_bare: stance.bagged != steps[second].nearer,
  })

  Scene { breaths, steps, instants }
}

// The bather pulls a little harder each second, against the water's grip and the air's push.
fn pulls_free(second: Size, now: Instant) -> Bool { 45 * second > 2 * now.wetness + now.push }

fn seconds_to_peel(instants: [Instant]) -> Size {
  claim result == instants.size or (result < instants.size and pulls_free(result, instants[result]))
  claim every second in 0..result { not pulls_free(second, instants[second]) }

  for second, now in instants {
    if pulls_free(second, now) { return second }
  }

  instants.size
}

// The colder the plastic and the longer it clings, the greater the shock.
fn reply(plastic: Int, seconds: Int, jumpiness: Percent) -> Reply {
  shock = (skin_temperature - plastic + seconds / 2) * jumpiness
  if shock >= 1250 { :shouted } else if shock >= 900 { :kicked } else { :bore_it }
}

// The hem hung against the wall at `from`, rigged so, and was stuck to a leg at `at`.
spec data Cling { from: Int, at: Int, rig: Rig }

// Every time that the hem sticks, starting at `from`. It's rigged as `later` after the first.
spec fn clings(instants: [Instant], from: Int, rig: Rig, later: Rig) -> [Cling] {
  claim every cling in result {
    from <= cling.from <= cling.at < instants.size
      and (cling.rig == rig or cling.rig == later)
      and hem.ends_on_skin(instants[cling.from..cling.at + 1], cling.rig)
  }

  decreases instants.size - from

  if not (0 <= from < instants.size) { return [] }
  wait = hem.first_cling(instants[from..], rig) else return []
  at = from + wait
  again = at + seconds_to_peel(instants[at..]) + wary_seconds
  [Cling { from, at, rig }] + clings(instants, again, later, later)
}

// Whatever carries the hem to a leg has thrown the bottle off it.
spec fn clings_under(defenses: Defenses, instants: [Instant]) -> [Cling] {
  clings(instants, 0, defenses.rig(), defenses.without(:bottle).rig())
}

fn Scene.play(self, planned: Defenses, jumpiness: Percent) -> Outcome {
  claim result.embraces.size == clings_under(planned, @instants).size
  claim every n, cling in clings_under(planned, @instants) {
    0 <= cling.at < @steps.size and result.embraces[n].side == @steps[cling.at].nearer
  }

  claim result.embraces.is_empty() or @instants.any(now => now.push > planned.rig().hold)
  claim result.has_bottle_fallen
    == (planned.bottle_grams > 0 and @instants.any(now => now.push > planned.rig().hold))

  spec every_cling = clings_under(planned, @instants)
  spec later = planned.without(:bottle).rig()
  var defenses = planned, embraces = List<Embrace>(), from = 0
  while from < @instants.size {
    // The bottle stands until the first embrace, and is gone for all the rest.
    invariant if embraces.is_empty() {
      from == 0 and defenses == planned
    } else {
      defenses == planned.without(:bottle) and @instants.any(now => now.push > planned.rig().hold)
    }

    invariant every_cling[embraces.size..] == clings(@instants, from, defenses.rig(), later)
    invariant every n, embrace in embraces {
      0 <= every_cling[n].at < @steps.size and embrace.side == @steps[every_cling[n].at].nearer
    }

    rig = defenses.rig()
    cling = hem.first_cling(@instants[from..], rig)
    until = if cling is some(wait) { from + wait + 1 } else { @instants.size }
    if @instants[from..until].any(now => now.push > rig.hold) { defenses.bottle_grams = 0 }
    if cling is none { break }

    at = until - 1
    seconds = seconds_to_peel(@instants[at..])
    answer = reply(@breaths[at].plastic, seconds, jumpiness)
    embraces.push(Embrace { side: @steps[at].nearer, seconds, reply: answer })
    from = at + seconds + wary_seconds
  }

  Outcome { embraces, has_bottle_fallen: defenses.bottle_grams < planned.bottle_grams }
}

pub fn Shower.run(self) -> Outcome {
  spec staged = scene(@conditions, @stance, @seed)
  spec stuck = clings_under(@defenses, staged.instants)

  // There's an embrace for each time that wet plastic was pushed as far as bare skin, and no other.
  claim result.embraces.size == stuck.size
  claim every n, cling in stuck {
    hem.ends_on_skin(staged.instants[cling.from..cling.at + 1], cling.rig)
      and result.embraces[n].side == staged.steps[cling.at].nearer
  }

  // Nobody is embraced through a bag, with the water off, or in air too weak to move the hem.
  spec is_overcome = air.blow(@conditions, @seed).any(now => now.push > @defenses.rig().hold)
  claim every embrace in result.embraces { @stance.bagged != embrace.side }
  claim if @conditions.liters_per_minute == 0 or not is_overcome { result.embraces.is_empty() }

  // The bottle falls just when the air tears the hem from under it.
  claim result.has_bottle_fallen == (@defenses.bottle_grams > 0 and is_overcome)

  scene(@conditions, @stance, @seed).play(@defenses, @stance.jumpiness)
}

pub data Contact { start: Size, seconds: Size }

// A shower second by second. `hem` and `leg` are in millimeters from the tub's wall, and the hem is
// too dry to stick for the first `dry_seconds`.
pub data Course { hem: List<Int>, leg: List<Int>, contacts: List<Contact>, dry_seconds: Size }

fn Scene.follow(self, planned: Defenses) -> Course {
  claim result.contacts.size == clings_under(planned, @instants).size
  claim every n, cling in clings_under(planned, @instants) { result.contacts[n].start == cling.at }

  spec every_cling = clings_under(planned, @instants)
  later = planned.without(:bottle).rig()
  var rig = planned.rig(), contacts = List<Contact>(), from = 0
  leg = @instants.map(now => now.gap + rig.setback)
  var path = List.filled(leg.size, 0)  // While the bather holds it off, it's against the wall.
  while from < @instants.size {
    invariant every_cling[contacts.size..] == clings(@instants, from, rig, later)
    invariant every n, contact in contacts { contact.start == every_cling[n].at }

    cling = hem.first_cling(@instants[from..], rig)
    at = if cling is some(wait) { from + wait } else { @instants.size }
    for second, reach in hem.reaches(@instants[from..at], rig) { path[from + second] = reach }
    if cling is none { break }

    seconds = seconds_to_peel(@instants[at..])
    for second in at..at + seconds { path[second] = leg[second] }
    contacts.push(Contact { start: at, seconds })
    (from, rig) = (at + seconds + wary_seconds, later)
  }

  dry_seconds = @instants.count(now => now.wetness < hem.sticking_wetness)
  Course { hem: path, leg, contacts, dry_seconds }
}

pub fn Shower.course(self) -> Course {
  // There's a contact for each of the shower's embraces, in the second in which the hem stuck.
  spec stuck = clings_under(@defenses, scene(@conditions, @stance, @seed).instants)
  claim if @run() returns outcome { result.contacts.size == outcome.embraces.size }
  claim every n, cling in stuck { result.contacts[n].start == cling.at }

  scene(@conditions, @stance, @seed).follow(@defenses)
}

pub fn Shower.has_contact(self) -> Bool { not @run().embraces.is_empty() }

pub fn Shower.without(self, remedy: sights.Remedy) -> Shower {
  Shower { ..self, defenses: @defenses.without(remedy) }
}

pub fn Shower.undefended(self) -> Shower {
  Shower { ..self, defenses: Defenses { grime_grams: @defenses.grime_grams } }
}
