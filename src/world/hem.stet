// How the hem swings under the air's push, and when it sticks to a leg.
import ./air { Millipascals, Percent }

pub const tub_width = 700
pub const sticking_wetness = 40

pub type Millimeters = Int where 0 <= it <= tub_width

// How the hem is hung. Every countermeasure works through these numbers.
pub data Rig {
  hold: Millipascals,                 // The push that it takes to tear the hem from the tub's wall.
  give: Int where 0 <= it <= 10_000,  // Once it's loose, the millimeters that it swings per pascal.
  setback: Millimeters,               // How much farther off than usual the bather stands.
}

// What the hem meets in one second.
pub data Instant {
  push: Millipascals,
  wetness: Percent,
  gap: Int where 1 <= it <= tub_width,  // From the tub's wall to the nearer leg.
  is_bare: Bool,                        // Whether that leg is bare skin.
}

data Hem { is_loose: Bool = false, reach: Millimeters = 0 }

// The hem is light and the air drags on it, so it doesn't oscillate. Each second, it goes a third
// of the way to where the push and its weight would balance.
fn Hem.swung(self, push: Millipascals, rig: Rig) -> Hem {
  is_loose = @is_loose or push > rig.hold
  balance = if is_loose { min(push * rig.give / 1000, tub_width) } else { 0 }
  Hem { is_loose, reach: (2 * @reach + balance) / 3 }
}

// Where the hem is after these seconds, if it starts against the wall and nothing catches it.
spec fn hem_after(instants: [Instant], rig: Rig) -> Hem {
  last = instants.last() else return Hem {}
  hem_after(instants[..instants.size - 1], rig).swung(last.push, rig)
}

// Whether in the last of these seconds, wet plastic has been pushed as far as bare skin.
pub spec fn ends_on_skin(instants: [Instant], rig: Rig) -> Bool {
  last = instants.last() else return false
  last.is_bare
    and last.wetness >= sticking_wetness
    and hem_after(instants, rig).reach >= last.gap + rig.setback
}

// Returns the second in which the hem first sticks to a leg.
pub fn first_cling(instants: [Instant], rig: Rig) -> Size? {
  claim if result is some(at) { at < instants.size and ends_on_skin(instants[..at + 1], rig) }
  claim every at in 0..(result else instants.size) { not ends_on_skin(instants[..at + 1], rig) }
  claim if result is some(at) { instants[..at + 1].any(now => now.push > rig.hold) }

  var hem = Hem {}
  for at, now in instants {
    invariant hem == hem_after(instants[..at], rig)
    invariant hem == Hem {} or instants[..at].any(past => past.push > rig.hold)

    hem = hem.swung(now.push, rig)
    is_sticky = now.is_bare and now.wetness >= sticking_wetness
    if is_sticky and hem.reach >= now.gap + rig.setback { return at }
  }

  none
}

// How far out the hem is in each second, if nothing catches it.
pub fn reaches(instants: [Instant], rig: Rig) -> List<Millimeters> {
  claim result.size == instants.size
  claim every at, reach in result { reach == hem_after(instants[..at + 1], rig).reach }

  var hem = Hem {}, path = List<Millimeters>()
  for at, now in instants {
    invariant hem == hem_after(instants[..at], rig) and path.size == at

    hem = hem.swung(now.push, rig)
    path.push(hem.reach)
  }

  path
}

pub spec fn is_as_firm(firm: Rig, slack: Rig) -> Bool {
  firm.hold >= slack.hold and firm.give <= slack.give and firm.setback >= slack.setback
}

// The firmer hem may also have been put back against the wall later, at `start`.
proof fn firmer_swings_less(instants: [Instant], start: Int, firm: Rig, slack: Rig) {
  require is_as_firm(firm, slack) and 0 <= start <= instants.size
  claim hem_after(instants[start..], firm).reach <= hem_after(instants, slack).reach
  claim if hem_after(instants[start..], firm).is_loose { hem_after(instants, slack).is_loose }

  if instants.size > start {
    firmer_swings_less(instants[..instants.size - 1], start, firm, slack)
  }
}

// A firmer rig never brings on an embrace: if it lets the hem stick, a slacker one would have let
// it stick by then too, even with a head start.
pub proof fn firmer_never_clings_sooner(instants: [Instant], start: Int, firm: Rig, slack: Rig) {
  require is_as_firm(firm, slack) and 0 <= start <= instants.size
  claim if first_cling(instants[start..], firm) is some(late) {
    first_cling(instants, slack) is some(early) and early <= start + late
  }

  if first_cling(instants[start..], firm) is some(late) {
    firmer_swings_less(instants[..start + late + 1], start, firm, slack)
  }
}

// The hem never moves by itself. Unless the air overcomes what holds it, there's no embrace.
pub proof fn only_the_air_moves_it(instants: [Instant], rig: Rig) {
  require every now in instants { now.push <= rig.hold }
  claim first_cling(instants, rig) is none
}
