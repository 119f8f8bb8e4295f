// The things that get put on the hem. Each has one history, which only runs forward.
import random
import /src/curtain/sights { Color }
import ./air { Percent }
import ./defenses { Grams, MagnetCount }

pub const full_bottle = 430
pub const empty_bottle = 40

// The shampoo that's in use. `serial` counts the bottles that have been opened.
pub type Shampoo { pub readonly serial: Int, pub readonly color: Color, pub readonly grams: Grams }
  // A bottle never refills or changes color. It's only replaced by the next, and a full one.
  claim every method {
    if @serial == old @serial {
      @color == old @color and @grams <= old @grams
    } else {
      @serial == old @serial + 1 and @grams == full_bottle and old @grams <= empty_bottle
    }
  }

pub fn Shampoo.new(edit rng: random.Rng) -> Shampoo {
  Shampoo { serial: 1, color: Color.all[rng.below(Color.all.size)], grams: full_bottle }
}

// Pours one wash. If the bottle is empty it opens the next, which is usually of the same brand.
pub fn Shampoo.pour(edit self, edit rng: random.Rng) {
  if @grams > empty_bottle {
    @grams -= rng.between(3, 6)
    return
  }

  @serial += 1
  @grams = full_bottle
  if rng.below(9) == 0 { @color = Color.all[rng.below(Color.all.size)] }
}

// The one packet of magnets that the household buys.
pub type Magnets { pub readonly count: MagnetCount, pub readonly rust: Percent }
  // A lost magnet stays lost, and rust doesn't heal.
  claim every method { @count <= old @count and @rust >= old @rust }

pub fn Magnets.new() -> Magnets { Magnets { count: 3, rust: 0 } }

// One damp day. The rustier a magnet is, the likelier it is to drop off. The last one never does.
pub fn Magnets.age(edit self, edit rng: random.Rng) {
  if @rust < 100 and rng.below(14) == 0 { @rust += 1 }
  if @count > 1 and rng.below(25_000) < @rust { @count -= 1 }
}

pub fn Magnets.confiscate(edit self) { @count = 0 }

// The clothespin is borrowed once for the kitchen, and in the end its spring rusts through.
pub type Clothespin { borrowed: Int, returned: Int, breaks: Int }
  claim @borrowed < @returned < @breaks

pub fn Clothespin.new(day: Int, edit rng: random.Rng) -> Clothespin {
  borrowed = day + rng.between(150, 400)
  returned = borrowed + rng.between(20, 45)
  Clothespin { borrowed, returned, breaks: returned + rng.between(600, 1300) }
}

pub fn Clothespin.state(self, day: Int) -> sights.PinState {
  if day >= @breaks { :broken } else if @borrowed <= day < @returned { :away } else { :present }
}

pub spec fn Clothespin.is_broken_by(self, day: Int) -> Bool { day >= @breaks }

pub proof fn a_broken_pin_stays_broken(pin: Clothespin, day: Int, later: Int) {
  require day <= later
  claim if pin.state(day) == :broken { pin.state(later) == :broken }
}

test "bottles run down and are replaced" {
  var rng = random.new(1)
  var shampoo = Shampoo.new(edit rng)
  for _ in 0..140 { shampoo.pour(edit rng) }
  expect shampoo.serial == 2 and shampoo.grams < full_bottle
}

test "in ten years, magnets rust and all but one drop off" {
  var rng = random.new(1), magnets = Magnets.new()
  for _ in 0..3650 { magnets.age(edit rng) }
  expect (magnets.count, magnets.rust) == (1, 100)
}

test "the clothespin serves, goes away, comes back and breaks" (seed: u64) {
  var rng = random.new(seed)
  pin = Clothespin.new(0, edit rng)
  var states = List.filled_by(2000, day => pin.state(day))
  states.dedup()
  expect states == [:present, :away, :present, :broken]
}
