// The air and the water in the stall, second by second. Everything is in whole numbers, so that a
// seed gives the same decade on every machine.
import random

pub type Celsius = Int where -40 <= it <= 60
pub type Percent = Int where 0 <= it <= 100
pub type Millipascals = Int where 0 <= it <= 1_000_000_000

// All that decides how the air moves during one shower.
pub data Conditions {
  seconds: Int where 0 <= it <= 3600,
  water: Celsius,
  liters_per_minute: Int where 0 <= it <= 30,
  indoors: Celsius,
  outdoors: Celsius,
  wind_kph: Int where 0 <= it <= 150,
  window_cm: Int where 0 <= it <= 40,
  is_door_ajar: Bool = false,
  door_swings_at: Size? = none,  // The second at which somebody walks in.
}

pub data Air {
  push: Millipascals,  // How hard the hem is pushed toward the bather.
  wetness: Percent,
  plastic: Int,  // The hem's temperature, in degrees.
}

const lift_per_degree = 12   // Millipascals of chimney effect, in a stall that leaks at both ends.
const suction_per_liter = 5  // Millipascals, from the air that the spray drags down with it.
const warm_up_seconds = 45
const door_push = 170
const door_swing_seconds = 4

// The room's temperature, in thousandths of a degree.
fn Conditions.room(self) -> Int {
  @indoors * 1000 + (@outdoors - @indoors) * 1000 * @window_cm / 60
}

// The temperature at which the stall settles, between the room's and the water's.
fn Conditions.settled_stall(self) -> Int {
  @room() + (@water * 1000 - @room()) * @liters_per_minute / (@liters_per_minute + 12)
}

// The pressure of the draft, when the wind is blowing at `gust` percent of its mean speed.
fn Conditions.draft(self, gust: Int) -> Int {
  passage = if @is_door_ajar { 140 } else { 100 }  // An open door lets the air straight through.
  mm_per_second = @wind_kph * @window_cm * gust * passage / 8000
  mm_per_second * mm_per_second * 6 / 10_000  // Half the air's density, times its speed squared.
}

fn Conditions.door(self, second: Int) -> Int {
  is_swinging = @door_swings_at is some(start) and start <= second < start + door_swing_seconds
  if is_swinging { door_push } else { 0 }
}

// Returns the air for each second of a shower. The gusts depend on the seed alone, so a shower can
// be replayed with the window shut, or the water cooler, and nothing else changed.
pub fn blow(conditions: Conditions, seed: u64) -> List<Air> {
  claim result.size == conditions.seconds
  claim if conditions.liters_per_minute == 0 { result.all(now => now.wetness == 0) }

  var rng = random.stream(seed, 0), breaths = List<Air>()
  room = conditions.room()
  settled = conditions.settled_stall()
  spray = conditions.liters_per_minute * suction_per_liter
  var stall = room, gust = 100
  for second in 0..conditions.seconds {
    stall += (settled - stall) / warm_up_seconds
    gust += (100 - gust) / 8 + rng.between(-20, 20)
    lift = (stall - room) * lift_per_degree / 1000
    push = lift + spray + conditions.draft(gust) + conditions.door(second)
    breaths.push(Air {
      push: max(push, 0),  // Cold water pushes outward, where the tub's wall stops the hem.
      wetness: min(second * conditions.liters_per_minute / 10, 100),
      plastic: (2 * room + stall) / 3000,
    })
  }

  breaths
}
