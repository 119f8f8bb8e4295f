// Mildew grows on the hem in the damp, until somebody can't stand it any longer.
import random
import /src/curtain/sights { Hue, Mildew }
import ./defenses { Grams }

pub type Growth {
  pub readonly mildew: Mildew,
  tolerated: Int,  // The extent at which this growth will be cleaned off.
  showers: Int,    // Since the last cleaning. Each leaves a little soap.
}

// Starts a growth on a clean hem, of some other kind than the last.
pub fn Growth.new(last: Hue?, edit rng: random.Rng) -> Growth {
  hues = Hue.all.filter(hue => last != hue)
  Growth {
    mildew: Mildew { hue: hues[rng.below(hues.size)], extent: 0 },
    tolerated: rng.between(550, 900),
    showers: 0,
  }
}

// A shower with the window shut leaves the hem damp all day, and an aired one lets it dry.
pub fn Growth.dampen(edit self, is_aired: Bool, edit rng: random.Rng) {
  @showers += 1
  room_to_spread = 1000 - @mildew.extent
  vigor = (100 + @mildew.extent) * room_to_spread / 1000
  if not is_aired and rng.below(200) < vigor { @mildew.extent += min(2, room_to_spread) }
}

pub fn Growth.is_intolerable(self) -> Bool { @mildew.extent >= @tolerated }

// The soap stops building up once the spray rinses off as much as it leaves.
pub fn Growth.grams(self) -> Grams { @mildew.extent / 25 + min(@showers / 15, 30) }
