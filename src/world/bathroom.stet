// Runs the bathroom for ten years, and keeps the true record of it.
import random
import /src/curtain/calendar
import /src/curtain/sights { Call, Cleansing, Color, Legs, Mildew, PinState, Remedy, Thing }
import ./air { Conditions }
import ./callers { Replacement }
import ./defenses { Defenses }
import ./household { Household, Role }
import ./learning { Lessons }
import ./mildew { Growth }
import ./objects { Clothespin, Magnets, Shampoo }
import ./shower { Outcome, Shower, Stance }
import ./weather { Weather }

pub data Bathing { role: Role, legs: Legs, shower: Shower, outcome: Outcome, shampoo: Color }

pub data Day {
  cleansing: Cleansing?,
  grams_cleaned: Int,
  mildew: Mildew,
  magnets: Magnets?,
  pin: PinState,
  bathings: List<Bathing>,
  calls: List<Call>,
  things: List<Thing>,
}

pub data Decade { home: Household, days: List<Day> }

// A shower was taken by somebody who was home, on the legs that they had that day, with the
// magnets and the clothespin as they were. Its outcome is its own air's and water's.
spec fn is_possible(
  bathing: Bathing,
  home: Household,
  day: Int,
  magnets: Magnets?,
  pin: PinState,
) -> Bool {
  home.is_home(bathing.role, day)
    and bathing.shower.stance.bagged == home.bagged_side(bathing.role, day)
    and bathing.shower.defenses.magnets == (magnets?.count else 0)
    and (pin is :present or not bathing.shower.defenses.is_pinned)
    and is_outcome_of(bathing.shower, bathing.outcome)
}

spec fn is_outcome_of(taken: Shower, outcome: Outcome) -> Bool {
  if taken.run() returns found { found == outcome }
}

// Once they're bought, the magnets only rust and get fewer.
spec fn have_only_aged(earlier: Magnets?, later: Magnets?) -> Bool {
  before = earlier else return true
  later is some(after) and after.count <= before.count and after.rust >= before.rust
}

pub const old_flow = 9
pub const new_flow = 13
pub const one_legged_lean = 40  // Millimeters toward the hem.
const crawling_age = 290

type Bathroom {
  rng: random.Rng,
  home: Household,
  replacement: Replacement,
  lessons: Lessons,
  shampoo: Shampoo,
  growth: Growth,
  magnets: Magnets? = none,
  pin: Clothespin? = none,
  pin_state: PinState = :away,
  has_torn_ring: Bool = false,
}

spec fn Bathroom.is_pin_broken(self, day: Int) -> Bool {
  @pin_state is :broken and @pin is some(pin) and pin.is_broken_by(day)
}

fn Bathroom.happens(edit self, percent: Int) -> Bool { @rng.below(100) < percent }

// People open the window more in warm weather, and when they've noticed the mildew.
fn Bathroom.window_cm(edit self, role: Role, day: Int, outside: Weather) -> Int {
  if @home.diary.on(day) == :painting { return 30 }
  odds = @home.person(role).airiness + (outside.outdoors - 10) / 2 + @growth.mildew.extent / 70
  if @happens(odds) { @rng.between(4, 20) } else { 0 }
}

fn Bathroom.conditions(edit self, role: Role, day: Int, outside: Weather) -> Conditions {
  usual = @home.person(role).seconds * @rng.between(75, 125) / 100
  seconds = match @home.diary.on(day) {
    some(:broken_boiler) => usual / 6
    some(:grief) => usual * 4
    else => if @home.is_weary(day) { usual / 2 } else { usual }
  }

  is_cold = @home.diary.on(day) == :broken_boiler
  company = Role.all.count(other => @home.is_home(other, day)) - 1
  Conditions {
    seconds,
    water: if is_cold { 9 } else { @home.person(role).water + @rng.between(-2, 2) },
    liters_per_minute: if day >= (@home.new_showerhead else calendar.days) {
      new_flow
    } else {
      old_flow
    },
    indoors: outside.indoors,
    outdoors: outside.outdoors,
    wind_kph: outside.wind_kph,
    window_cm: if is_cold { 0 } else { @window_cm(role, day, outside) },
    is_door_ajar: @happens(if day > @home.birth { 70 } else { 20 }),
    door_swings_at: if @happens(15 * company) { @rng.below(seconds) } else { none },
  }
}

fn Bathroom.bothers(edit self, role: Role, remedy: Remedy, day: Int) -> Bool {
  @lessons.bothers(role, remedy, @home.is_weary(day), edit @rng)
}

fn Bathroom.defenses(edit self, role: Role, day: Int) -> Defenses {
  Defenses {
    stands_back: @bothers(role, :standing_back, day),
    is_sealed: @bothers(role, :wet_seal, day),
    bottle_grams: if @bothers(role, :bottle, day) { @shampoo.grams } else { 0 },
    magnets: @magnets?.count else 0,
    rust: @magnets?.rust else 0,
    is_pinned: @pin_state is :present and @bothers(role, :clothespin, day),
    grime_grams: @growth.grams(),
  }
}

fn Bathroom.bathe(edit self, role: Role, day: Int, outside: Weather) -> Bathing {
  claim if @home.is_home(role, day) { is_possible(result, @home, day, @magnets, @pin_state) }

  @shampoo.pour(edit @rng)
  bagged = @home.bagged_side(role, day)
  stance = Stance {
    gap: @home.person(role).gap - if bagged is none { 0 } else { one_legged_lean },
    jumpiness: @home.person(role).jumpiness,
    bagged,
  }

  conditions = @conditions(role, day, outside)
  defenses = @defenses(role, day)
  taken = Shower { conditions, stance, defenses, seed: @rng.next() }
  outcome = taken.run()
  @growth.dampen(conditions.window_cm > 0, edit @rng)
  _ = @lessons.learn(role, outcome.embraces)
  Bathing { role, legs: @home.legs(role, day), shower: taken, outcome, shampoo: @shampoo.color }
}

// Buys whatever has been thought of, and moves things about. Only rust works while nobody's home.
fn Bathroom.keep_house(edit self, day: Int) {
  claim have_only_aged(old @magnets, @magnets)

  if edit @magnets is some(magnets) { magnets.age(edit @rng) }
  if not @home.is_home(:tenant, day) { return }

  if @pin is none and @lessons.knows(:clothespin) { @pin = Clothespin.new(day, edit @rng) }
  if @pin is some(pin) { @pin_state = pin.state(day) }
  if day >= @home.birth + crawling_age {
    if edit @magnets is some(magnets) { magnets.confiscate() }
  } else if @magnets is none and @lessons.knows(:magnets) {
    @magnets = Magnets.new()
  }
}

// The curtain is cleaned when it's past bearing, or when somebody who matters is coming tomorrow.
fn Bathroom.cleansing(edit self, day: Int) -> Cleansing? {
  if not @home.is_home(:tenant, day) { return none }
  is_eve = @home.diary.on(day + 1) is some(:courtship | :hospital)
    and @home.diary.on(day + 1) != @home.diary.on(day)
  if is_eve and @growth.mildew.extent > 120 { return :scrubbed }
  if not @growth.is_intolerable() or not calendar.is_weekend(day) { return none }
  if @happens(60) { :laundered } else { :scrubbed }
}

fn Bathroom.live(edit self, day: Int, outside: Weather) -> Day {
  claim every bathing in result.bathings {
    is_possible(bathing, @home, day, result.magnets, result.pin)
  }

  claim result.magnets == @magnets and have_only_aged(old @magnets, @magnets)
  claim result.pin == @pin_state
  claim if old @is_pin_broken(day) { @is_pin_broken(day + 1) }
  claim if @pin_state is :broken and old @pin_state is not :broken { @is_pin_broken(day + 1) }

  @keep_house(day)
  cleansing = @cleansing(day)
  grams_cleaned = if cleansing is none { 0 } else { @growth.grams() }
  if cleansing is not none { @growth = Growth.new(@growth.mildew.hue, edit @rng) }

  var bathings = List<Bathing>()
  for role in Role.all {
    is_keen = role is :suitor
      or (role is :partner and @home.partner_weekends.has(day))
      or @home.bagged_side(role, day) is not none
    if @home.is_home(role, day) and (is_keen or @happens(90)) {
      bathings.push(@bathe(role, day, outside))
    }
  }

  calls = callers.calls(@home, day, @has_torn_ring, edit @rng)
  if calls.any(call => call.deed is :tore_ring) { @has_torn_ring = true }
  Day {
    cleansing,
    grams_cleaned,
    mildew: @growth.mildew,
    magnets: @magnets,
    pin: @pin_state,
    bathings,
    calls,
    things: callers.things(@home, @replacement, day),
  }
}

pub fn simulate_decade(seed: u64) -> Decade {
  claim every at, day in result.days {
    every bathing in day.bathings { is_possible(bathing, result.home, at, day.magnets, day.pin) }
  }

  // A lost magnet stays lost, and a broken clothespin stays broken.
  claim every at, day in result.days {
    every later in result.days[at..] {
      have_only_aged(day.magnets, later.magnets)
        and (day.pin is not :broken or later.pin is :broken)
    }
  }

  var rng = random.new(seed)
  home = Household.new(edit rng)
  forecast = weather.decade(edit rng)
  replacement = Replacement.new(home, edit rng)
  lessons = Lessons.new(edit rng)
  shampoo = Shampoo.new(edit rng)
  growth = Growth.new(none, edit rng)
  var room = Bathroom { rng, home, replacement, lessons, shampoo, growth }, days = List<Day>()
  for day, outside in forecast {
    invariant days.size == day and room.home == home
    invariant room.pin_state is not :broken or room.is_pin_broken(day)
    invariant every past in days {
      have_only_aged(past.magnets, room.magnets)
        and (past.pin is not :broken or room.pin_state is :broken)
    }

    days.push(room.live(day, outside))
  }

  Decade { home, days }
}
