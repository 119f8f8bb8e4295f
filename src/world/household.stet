// Who lives here, and what happens to them in ten years. The curtain is never told any of it.
import random
import /src/curtain/calendar { first_day }
import /src/curtain/sights { Legs, Look, Mark, Side }
import ./air { Celsius, Percent }
import ./diary { Diary, Span, Upheaval }

// The suitor comes for some weekends and then doesn't. The partner comes for weekends, and stays.
pub type Role = tenant | roommate | suitor | partner | grandparent

pub data Person {
  name: Text,
  look: Look,
  water: Celsius,
  seconds: Int,  // How long a shower usually takes.
  gap: Int,      // How far from the hem they stand.
  jumpiness: Percent,
  airiness: Percent,  // How often they open the window.
}

pub data Injury { role: Role, side: Side, span: Span }
pub data Pet { look: Look, arrives: Int }

pub data Household {
  people: List<Person>,  // One for each role, whether or not they ever turn up.
  diary: Diary,
  roommate_leaves: Int,  // This is 0 if there's no roommate.
  suitor_weekends: Span?,
  partner_weekends: Span,  // At its end, the partner moves in.
  injury: Injury,
  mother: Role,
  birth: Int,
  first_steps: Int,
  pet: Pet?,
  new_showerhead: Int?,
}

const days_in_plaster = 42
const days_with_child = 280
const days_to_recover = 180

const surnames = [
  "Okafor", "Lindqvist", "Pruitt", "Nakamura", "Delgado", "Haddad", "Novak", "Whitlock", "Rao",
  "Abernathy", "Kowalski", "Tran", "Mbeki", "Fontaine", "Gallagher", "Sorensen",
]

fn people(mother: Role, edit rng: random.Rng) -> List<Person> {
  looks = rng.sample([Look.freckled, :furred, :scarred, :long, :stout, :inked, :bowed, :arched], 4)
  names = rng.sample(surnames, Role.all.size)
  List.filled_by(Role.all.size, at => {
    role = Role.all[at]
    title = if role == mother or rng.below(3) == 0 { "Ms." } else { "Mr." }
    Person {
      name: "{title} {names[at]}",
      look: if role is :grandparent { :veined } else { looks[at] },
      water: rng.between(38, 41),
      seconds: rng.between(330, 520),
      gap: rng.between(272, 292),
      jumpiness: rng.between(40, 56),
      airiness: rng.between(30, 45),
    }
  })
}

fn between(start: Int, end: Int) -> Span { Span { start, end } }

fn during(year: Int, season: calendar.Season) -> Span {
  between(first_day(year, season), first_day(year, season) + 75)
}

fn saturday(earliest: Int, latest: Int, edit rng: random.Rng) -> Int {
  rng.between(earliest, latest).round_up(7)
}

spec fn spares_the_birth(plans: Diary, birth: Int) -> Bool {
  every episode in plans.episodes {
    episode.upheaval is not :training
      or episode.span.end <= birth - 280
      or episode.span.start > birth + 180
  }
}

// Books what the story can't do without. These come first, while the diary has room.
fn book_on(edit plans: Diary, upheaval: Upheaval, start: Int, days: Int, edit rng: random.Rng) {
  claim every episode in plans.episodes {
    episode.upheaval == upheaval or (old plans).episodes.has(episode)
  }

  _ = plans.book(upheaval, between(start, start + 1), days, edit rng)
    else panic("the story's fixed points are far apart")
}

// Books the upheavals that may or may not find room.
fn book_minor_upheavals(edit plans: Diary, moving_day: Int, birth: Int, edit rng: random.Rng) {
  claim if spares_the_birth(old plans, birth) { spares_the_birth(plans, birth) }

  if rng.below(4) > 0 {
    _ = plans.book(:honeymoon, between(moving_day + 250, moving_day + 550), 16, edit rng)
  }

  if rng.below(3) > 0 {
    childbearing = between(birth - days_with_child, birth + 1 + days_to_recover)
    _ = plans.book(:training, between(300, 3400), 100, edit rng, clear_of: childbearing)
  }

  _ = plans.book(:broken_boiler, during(rng.between(1, 9), :winter), rng.between(5, 9), edit rng)
  _ = plans.book(:painting, during(rng.between(2, 9), :autumn), rng.between(9, 14), edit rng)
  for year in 1..=calendar.years {
    if rng.below(4) > 0 {
      _ = plans.book(:vacation, during(year, :summer), rng.between(7, 13), edit rng)
    }
  }
}

pub fn Household.new(edit rng: random.Rng) -> Household {
  // Nobody trains for a marathon from 280 days before the birth until 180 days after it.
  claim every day in result.birth - 280..=result.birth + 180 { result.diary.on(day) != :training }

  var plans = Diary.new(), suitor_weekends: Span? = none
  if rng.below(3) > 0 {
    start = saturday(500, 690, edit rng)
    days = rng.between(9, 17) * 7
    book_on(edit plans, :courtship, start, days, edit rng)
    book_on(edit plans, :grief, start + days, 21, edit rng)
    suitor_weekends = between(start, start + days)
  }

  first_weekend = saturday(950, 1300, edit rng)
  moving_day = first_weekend + rng.between(30, 55) * 7
  book_on(edit plans, :courtship, first_weekend, 56, edit rng)

  birth = rng.between(2450, 2830)
  book_on(edit plans, :pregnancy, birth - 100, 100, edit rng)
  book_on(edit plans, :hospital, birth, 3, edit rng)
  book_on(edit plans, :grandparent_visit, birth + 7, rng.between(12, 20), edit rng)

  plaster = plans.book(:plaster, between(400, 2250), days_in_plaster, edit rng)
    else panic("five years have room for six weeks")
  is_partner_hurt = plaster.start > moving_day and rng.below(2) == 0
  injury = Injury {
    role: if is_partner_hurt { :partner } else { :tenant },
    side: Side.all[rng.below(2)],
    span: plaster,
  }

  book_minor_upheavals(edit plans, moving_day, birth, edit rng)
  mother: Role = if rng.below(2) == 0 { :tenant } else { :partner }
  pet = Pet {
    look: if rng.below(2) == 0 { :four_soft } else { :four_clicking },
    arrives: rng.between(150, 2200),
  }

  Household {
    people: people(mother, edit rng),
    diary: plans,
    roommate_leaves: if rng.below(2) == 0 { rng.between(230, 390) } else { 0 },
    suitor_weekends,
    partner_weekends: between(first_weekend, moving_day),
    injury,
    mother,
    birth,
    first_steps: birth + rng.between(330, 400),
    pet: if rng.below(4) > 0 { pet } else { none },
    new_showerhead: if rng.below(3) > 0 { rng.between(1400, 3100) } else { none },
  }
}

pub fn Household.person(self, role: Role) -> read Person { @people[Int(role)] }

// Whether they slept here, and so may shower.
pub fn Household.is_home(self, role: Role, day: Int) -> Bool {
  claim if role is :tenant | :partner
      and @diary.on(day) is some(:vacation | :honeymoon | :hospital) {
    not result
  }

  claim if role is :roommate and day >= @roommate_leaves { not result }
  claim if role is :partner and day < @partner_weekends.end and not calendar.is_weekend(day) {
    not result
  }

  is_family_away = @diary.on(day) is some(upheaval) and upheaval.is_journey()
  match role {
    :tenant => not is_family_away
    :roommate => day < @roommate_leaves
    :suitor => @suitor_weekends is some(span) and span.has(day) and calendar.is_weekend(day)
    :partner => {
      is_staying =
        day >= @partner_weekends.end or (@partner_weekends.has(day) and calendar.is_weekend(day))
      is_staying and not is_family_away
    }
    :grandparent => @diary.on(day) == :grandparent_visit
  }
}

// Returns this day, or if the family is away, the day on which it's back.
pub fn Household.next_day_in(self, day: Int) -> Int {
  var next = day
  while not @is_home(:tenant, next) { next += 1 }
  next
}

pub fn Household.bagged_side(self, role: Role, day: Int) -> Side? {
  claim if result is some(side) { role == @injury.role and side == @injury.side }

  if role == @injury.role and @injury.span.has(day) { @injury.side } else { none }
}

pub fn Household.legs(self, role: Role, day: Int) -> Legs {
  var marks = List<Mark>()
  if @bagged_side(role, day) is some(side) { marks.push(:bagged(side)) }
  if role == @injury.role and @diary.is_just_after(:plaster, day, 40) {
    marks.push(:wasted(@injury.side))
  }

  is_family = role is :tenant or (role is :partner and day >= @partner_weekends.end)
  if is_family and @diary.is_just_after(:vacation, day, 25) { marks.push(:tanned) }
  if role == @mother and @diary.is_just_after(:honeymoon, day, 20) { marks.push(:painted) }
  match (@diary.on(day), role) {
    (some(:training), :tenant) => marks.push(:muddy)
    (some(:painting), :tenant) => marks.push(:flecked)
    (some(:pregnancy), _) if role == @mother => marks.push(:swollen)
    else => {}
  }

  Legs { look: @person(role).look, marks }
}

// Whether nobody in the house is getting any sleep.
pub fn Household.is_weary(self, day: Int) -> Bool { 0 <= day - @birth < 130 }
