// Who came and went, and what befell them. The leg in the bag is in robe.tests.
import /src/curtain/sights { Look }
import /src/world/diary { Span }
import /src/world/household { Pet, Role }
import ./reading { figure_after, figure_of }
import ./record { Audit, days_spanned, embraces_in }

// Words that the curtain uses of one look alone.
table telltale(look: Look) -> Str {
  :freckled      => "freckled to"
  :furred        => "thickly furred"
  :scarred       => "old scar"
  :long          => "so long"
  :stout         => "stout in the calf"
  :inked         => "blue design"
  :bowed         => "bowed outward"
  :arched        => "high in the arch"
  :veined        => "marbled with blue"
  :booted        => "shod in"
  :very_small    => "very small"
  :four_soft     => "perfectly silent"
  :four_clicking => "loud upon the Tiles"
}

fn Audit.looks(self, role: Role) -> Str { telltale(@decade.home.person(role).look) }

fn check_lodger(audit: Audit) {
  stay = audit.showers_of(:roommate)
  expect audit.saying("a second pair").size == min(stay.size, 1)
  text = audit.told_on(:lease_ended, stay.last()?.day) else return
  expect audit.only_one_saying("a second pair").text.contains(audit.looks(:roommate))
  expect text.contains(audit.pair(:roommate))
  expect figure_after(text, "had sought us") == embraces_in(stay)
}

fn check_guests(audit: Audit) {
  home = audit.decade.home
  for role in [Role.suitor, :partner, :grandparent] {
    stay = audit.showers_of(role)
    text = audit.told_on(:guest(home.person(role).look), stay.first()?.day) else continue
    expect text.contains(audit.looks(role))
    if role is :grandparent {
      expect figure_of(text, "day") == days_spanned(stay)
      expect (figure_after(text, "sought us") else 0) == embraces_in(stay)
    } else {
      expect text.contains(audit.pair(role)) and text.contains("on two days")
    }
  }

  if home.suitor_weekends is some(span) {
    last = audit.only_one_saying("{audit.pair(:suitor)} made the last of their")
    expect figure_of(last.text, "pilgrimage") == (span.end - span.start) / 7
    expect audit.showers_of(:suitor).last()?.day == last.day
  }

  weekday = audit.showers_of(:partner).first_where(each => record.date_of(each.day).weekday() < 6)
  expect (audit.told_on(:moved_in, weekday?.day) else "").contains(audit.pair(:partner))
}

fn check_marks(audit: Audit) {
  muddy = audit.showers_during(:training).filter(each => each.bathing.role == :tenant)
  if audit.told_on(:mud, muddy.first()?.day) is some(text) {
    expect text.contains("Elder Legs") and figure_of(text, "day") == days_spanned(muddy)
  }

  flecked = audit.showers_during(:painting).filter(each => each.bathing.role == :tenant)
  if audit.told_on(:paint, if embraces_in(flecked) > 0 { flecked[0].day } else { none })
      is some(text) {
    expect text.contains("Elder Legs") and figure_of(text, "day") == days_spanned(flecked)
    expect figure_after(text, "they sought us") == embraces_in(flecked)
  }

  grieving = audit.showers_during(:grief).filter(each => each.bathing.role == :tenant)
  if audit.told_on(:long_rains, grieving.first()?.day) is some(text) {
    expect figure_after(text, "of which there were") == grieving.size
    expect figure_of(text, "drip")
      == grieving.map(each => each.bathing.shower.conditions.seconds).max()
  }
}

// The journey's own days, and those next to it on which no legs came in.
fn days_deserted(audit: Audit, journey: Span) -> Int {
  is_deserted = audit.decade.days.map(day => day.bathings.is_empty() and day.calls.is_empty())
  expect is_deserted[journey.start..journey.end].all(each => each)
  var start = journey.start, end = journey.end
  while is_deserted[start - 1] { start -= 1 }
  while is_deserted[end] { end += 1 }
  end - start
}

fn check_journeys(audit: Audit) {
  vacations = audit.spans(:vacation)
  expect audit.about(:vacation).size == min(vacations.size, 1)
  for entry in audit.about(:vacation) {
    back = entry.day + (figure_of(entry.text, "day") else 0)
    expect entry.day <= vacations[0].start and vacations[0].end <= back
    expect audit.showers_between(entry.day, back).all(each => each.bathing.role != :tenant)
    expect audit.decade.days[back].bathings.any(bathing => bathing.role == :tenant)
    expect (figure_after(entry.text, "repeated the comparison") else 0) == vacations.size - 1
  }

  honeymoons = audit.spans(:honeymoon)
  expect audit.about(:confetti).size == honeymoons.size
  for entry in audit.about(:confetti) {
    expect entry.day == honeymoons[0].start - 1
    expect figure_after(entry.text, "all the legs went away together for")
      == days_deserted(audit, honeymoons[0])
    expect entry.text.contains("On their return the {audit.pair(audit.decade.home.mother)} had")
  }
}

fn check_birth(audit: Audit) {
  home = audit.decade.home
  swelling = audit.only_one_saying("{audit.pair(home.mother)} began to swell")
  expect home.diary.on(swelling.day) == :pregnancy

  first_back = audit.showers_of(home.mother).first_where(each => each.day >= home.birth)
  expect (audit.told_on(:short_rains, first_back?.day) else "").contains(audit.pair(home.mother))

  // The mud is all that a reader sees of the training, whoever it's on.
  around_birth = audit.showers_between(home.birth - 280, home.birth + 181)
  expect not around_birth.any(each => each.bathing.legs.marks.has(:muddy))
}

fn check_callers(audit: Audit) {
  _ = audit.told_on(:first_bath, audit.days_of_call(:very_small, :dangled).first())
  _ = audit.told_on(:torn_ring, audit.days_of_call(:very_small, :tore_ring).first())
  _ = audit.told_on(:hiding, audit.days_of_call(:very_small, :hid).first())

  grabs = audit.days_of_call(:very_small, :grabbed)
  first = audit.told_on(:grab, grabs[0]) else ""
  expect figure_after(first, "had been embraced") == embraces_in(audit.showers_between(0, grabs[0]))

  last_word = audit.only_one_saying("renewed it").text
  expect figure_after(last_word, "renewed it") == grabs.size - 1
  since = audit.decade.days.size - 1 - grabs[grabs.size - 1]
  expect last_word.contains("today") == (since == 0)
    and last_word.contains("yesterday") == (since == 1)
  if since > 1 { expect figure_of(last_word, "day") == since }

  pet = audit.decade.home.pet
  expect audit.saying("four legs came in").size == if pet is none { 0 } else { 1 }
  if pet is some(Pet { look, .. }) {
    arrival = audit.only_one_saying("four legs came in")
    expect arrival.text.contains(telltale(look))
    expect arrival.day
      == audit.decade.days.find_where(day => day.calls.any(call => call.look == look))
    trouble = audit.days_of_call(look, :clawed) + audit.days_of_call(look, :was_washed)
    _ = audit.told_on(:pet, trouble.first())
  }
}

pub fn check_people(audit: Audit) {
  expect audit.only_one_saying("Chief among them").text.contains(audit.looks(:tenant))
  check_lodger(audit)
  check_guests(audit)
  check_marks(audit)
  check_journeys(audit)
  check_birth(audit)
  check_callers(audit)
}

// In each of these, the season turns on the next day.
test "the lodger's last shower and the confetti are told in the season that they happened in" {
  lodger = Audit.new(446)
  expect lodger.about(:lease_ended)[0].day == lodger.showers_of(:roommate).last()?.day

  wedding = Audit.new(14)
  expect wedding.about(:confetti)[0].day == wedding.spans(:honeymoon)[0].start - 1
}

// Nobody showers on the wedding day, but the pet looks in.
test "all the legs aren't away on a day when four of them come in" {
  expect Audit.new(141).about(:confetti)[0].text.contains("together for sixteen days")
}

// In each of these, the training once fell in the pregnancy or just after the birth.
test "the hundred days of training are still told, and are clear of the birth" {
  audit = Audit.new(each(u64(254), 248, 14, 244, 435))
  birth = audit.decade.home.birth
  [training] = audit.spans(:training) else panic("this household trains once")
  expect training.end - training.start == 100
  expect training.end <= birth - 280 or training.start > birth + 180
  expect training.has(audit.only_one_saying("something was pursuing them").day)
}
