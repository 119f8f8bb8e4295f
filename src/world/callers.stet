// Those who come into the bathroom without taking a shower, and the things that are left there.
import random
import /src/curtain/calendar
import /src/curtain/sights { Call, Deed, Thing }
import ./household { Household }

const first_bath_age = 160
const hiding_age = 730

// The replacement curtain, which is bought in the last year and may go back to the shop.
pub data Replacement { bought: Int, returned: Int? }

pub fn Replacement.new(home: Household, edit rng: random.Rng) -> Replacement {
  bought = home.next_day_in(calendar.days - rng.between(130, 240))
  Replacement {
    bought,
    returned: if rng.below(2) == 0 {
      home.next_day_in(bought + rng.between(40, 100))
    } else {
      none
    },
  }
}

fn child_deed(home: Household, day: Int, has_torn_ring: Bool, edit rng: random.Rng) -> Deed? {
  age = day - home.birth
  if age < first_bath_age or not home.is_home(:tenant, day) { return none }
  if day < home.first_steps {
    return if age % 3 == 0 { :dangled } else { none }
  }

  if not has_torn_ring and day > home.first_steps + 120 and rng.below(60) == 0 { return :tore_ring }
  if age >= hiding_age and rng.below(8) == 0 { return :hid }
  if rng.below(5) < 3 { :grabbed } else { :stood }
}

fn pet_call(home: Household, day: Int, edit rng: random.Rng) -> Call? {
  pet = try home.pet
  if day < pet.arrives or not home.is_home(:tenant, day) or rng.below(3) > 0 { return none }
  trouble: Deed = if pet.look is :four_soft { :clawed } else { :was_washed }
  is_trouble = day > pet.arrives + 100 and rng.below(100) == 0
  Call { look: pet.look, deed: if is_trouble { trouble } else { :stood } }
}

pub fn calls(home: Household, day: Int, has_torn_ring: Bool, edit rng: random.Rng) -> List<Call> {
  var callers = List<Call>()
  if child_deed(home, day, has_torn_ring, edit rng) is some(deed) {
    callers.push(Call { look: :very_small, deed })
  }

  if pet_call(home, day, edit rng) is some(call) { callers.push(call) }
  if home.diary.is_just_after(:broken_boiler, day + 1, 1) {
    callers.push(Call { look: :booted, deed: :stood })
  }

  callers
}

pub fn things(home: Household, replacement: Replacement, day: Int) -> List<Thing> {
  var lying = List<Thing>()
  if home.diary.is_just_after(:vacation, day, 2) { lying.push(:sand) }
  is_wedding_day = home.diary.on(day) != :honeymoon and home.diary.on(day + 1) == :honeymoon
  if is_wedding_day { lying.push(:confetti) }
  if day >= home.next_day_in(home.birth + first_bath_age) { lying.push(:duck) }
  if replacement.bought <= day < (replacement.returned else calendar.days) { lying.push(:packet) }
  lying
}

test "the child is dangled before it stands, and never after" (seed: u64) {
  var rng = random.new(seed), deeds = List<Deed>()
  home = Household.new(edit rng)
  for day in 0..calendar.days {
    if child_deed(home, day, deeds.has(:tore_ring), edit rng) is some(deed) {
      expect day > home.birth
      deeds.push(deed)
    }
  }

  dangles = deeds.count(deed => deed is :dangled)
  expect dangles > 0 and deeds[..dangles].all(deed => deed is :dangled)
  expect deeds.has(:grabbed) and deeds.count(deed => deed is :tore_ring) <= 1
}
