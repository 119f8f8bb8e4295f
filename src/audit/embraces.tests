// The great embraces: who had each, for how long, what they did, and why it's called great. The
// Long Silence itself is in silence.tests.
import /src/curtain/sights { Embrace }
import /src/curtain/words
import /src/world/bathroom
import /src/world/diary
import ./reading { figure_after, figure_of, legs_named }
import ./record { Audit, Dated, has_contact, year_of }

// Whether this leg had been embraced on an earlier day.
fn had_before(audit: Audit, shower: Dated, embrace: Embrace) -> Bool {
  audit.showers_between(0, shower.day).any(each => {
    each.bathing.role == shower.bathing.role
      and each.bathing.outcome.embraces.any(earlier => earlier.side == embrace.side)
  })
}

// The book says that the leg in the bag kept out of the Rain, and that nobody washed in the Long
// Rains. No account of an embrace may say otherwise.
fn check_circumstances(audit: Audit, text: Str, shower: Dated) {
  if shower.bathing.shower.stance.bagged is some(side) {
    expect not legs_named(text).has(audit.leg(shower.bathing.role, side))
  }

  if audit.decade.home.diary.on(shower.day) == :grief {
    expect not ["soap", "wash", "lather", "foam"].any(word => text.contains(word))
  }
}

// The first leg that's named is the one that was embraced, and any other is its fellow.
fn check_leg(audit: Audit, text: Str, shower: Dated, embrace: Embrace) {
  if ["again sought", "us back"].any(phrase => text.contains(phrase)) {
    expect had_before(audit, shower, embrace)
  }

  named = legs_named(text)
  expect named.first() == audit.leg(shower.bathing.role, embrace.side)
  fellow = audit.leg(shower.bathing.role, if embrace.side is :left { :right } else { :left })
  expect named[1..].all(leg => leg == fellow)
}

fn check_reply(text: Str, embrace: Embrace) {
  expect text.contains("shouted") == (embrace.reply is :shouted)
  expect text.contains("kicked") == (embrace.reply is :kicked)
  expect text.contains("stood quite still") == (embrace.reply is :bore_it)
}

fn check_greatest(audit: Audit, text: Str, shower: Dated) {
  of_year = audit.showers_in_year(year_of(shower.day))
  longest = of_year.flat_map(each => each.bathing.outcome.embraces.map(embrace => embrace.seconds))
  expect figure_of(text, "drip") == longest.max()

  greatest = shower.bathing.outcome.embraces.first_where(
    embrace => embrace.seconds == longest.max()
  ) else panic("this shower doesn't have its year's longest embrace")
  check_leg(audit, text, shower, greatest)
  check_reply(text, greatest)
  if text.contains("sought our embrace") {
    expect text.contains("again sought") == had_before(audit, shower, greatest)
  }
}

// The showers whose first embrace is memorable, each with the words that give the reason.
fn reasons(audit: Audit) -> List<(Text, Dated?)> {
  embraced = audit.showers.filter(each => has_contact(each))
  silence_began = audit.only_one_saying("began the Long Silence").day
  breach = embraced.first_where(each => {
    each.bathing.outcome.has_bottle_fallen and each.bathing.shower.defenses.bottle_grams > 300
  })

  [
    ("for the first time", embraced.first()),
    ("overthrew the tower", breach),
    ("made its submission", embraced.first_where(each => each.bathing.role == :partner)),
    ("Long Silence was ended", embraced.first_where(each => each.day >= silence_began)),
  ]
}

// `given` has the reasons that this embrace is memorable for.
fn check_memorable(audit: Audit, text: Str, shower: Dated, given: [Text]) {
  embrace = shower.bathing.outcome.embraces[0]
  check_leg(audit, text, shower, embrace)

  // The account of the tower's fall doesn't say what the leg did.
  if given.has("made its submission") or not given.has("overthrew the tower") {
    check_reply(text, embrace)
  }

  if given.has("for the first time") {
    expect figure_of(text, "drip") == embrace.seconds
    expect text.contains("on the {words.ordinal(shower.day + 1)} day")
  }
}

fn check_embrace(audit: Audit, text: Str, shower: Dated, given: [Text]) {
  (role, embraces) = (shower.bathing.role, shower.bathing.outcome.embraces)
  expect embraces.size > 0
  check_circumstances(audit, text, shower)
  if not given.is_empty() {
    check_memorable(audit, text, shower, given)
  } else if text.contains("Great Congress") {
    expect figure_after(text, "{audit.pair(role)} sought us") == embraces.size and embraces.size > 2
  } else if text.contains("We feared a war") {
    expect legs_named(text) == embraces.map(embrace => audit.leg(role, embrace.side))
    expect embraces[0].side != embraces[1].side
  } else if text.contains("fell scalding") {
    expect shower.bathing.shower.conditions.water > 40
    expect figure_of(text, "drip") == embraces[0].seconds and embraces.size == 1
    check_leg(audit, text, shower, embraces[0])
  } else if text.contains("secret overture") {
    expect figure_of(text, "drip") == embraces[0].seconds and embraces.size == 1
    check_leg(audit, text, shower, embraces[0])
    check_reply(text, embraces[0])
  } else {
    check_greatest(audit, text, shower)
  }
}

pub fn check_embraces(audit: Audit) {
  memorable = reasons(audit)
  for (phrase, shower) in memorable {
    expect audit.saying(phrase).size == if shower is none { 0 } else { 1 }
  }

  // An embrace has one paragraph, which gives all of its reasons and no other's.
  var told = List<Dated>()
  for each in audit.printed {
    some(:embrace(place)) = each.subject else continue
    shower = Dated { day: each.day, bathing: audit.decade.days[each.day].bathings[place] }
    expect not told.has(shower)
    told.push(shower)
    given = memorable.filter(((_, whose)) => whose == shower).map(((phrase, _)) => copy phrase)
    expect memorable.all(((phrase, _)) => each.text.contains(phrase) == given.has(phrase))
    check_embrace(audit, each.text, shower, given)
  }

  // A year's longest embrace is only passed over if its day has some other entry.
  for year in 1..=10 {
    embraced = audit.showers_in_year(year).filter(each => has_contact(each))
    greatest = embraced.max_by(
      each => each.bathing.outcome.embraces.map(one => one.seconds).max() else 0
    ) else continue
    expect audit.printed.any(each => each.day == greatest.day)
  }
}

test "a leg that has never been embraced doesn't take the curtain back" {
  expect Audit.new(507).only_one_saying("Long Silence was ended").text.contains("came to us")
}

// These are the paragraphs that tell of a shower during an upheaval.
fn embraces_during(seed: u64, upheaval: diary.Upheaval) -> List<Text> {
  audit = Audit.new(seed)
  told = audit.printed.filter(each => {
    each.subject is some(:embrace(_)) and audit.decade.home.diary.on(each.day) == upheaval
  })

  expect told.size > 0
  told.map(each => each.text)
}

test "the leg in the bag, which stays out of the Rain, doesn't join in an embrace" {
  expect embraces_during(73, :plaster).all(text => legs_named(text).size == 1)
}

test "legs that stand without washing aren't covered in soap" {
  expect embraces_during(1905, :grief).all(text => not text.contains("soap"))
}

// Few books have a great embrace in the bag or in the Long Rains, and each has just one wording.
test "an embrace fits its circumstances, however it's worded" {
  set_time_limit(120s)
  decade = bathroom.simulate_decade(each(u64(73), 1905))
  for wording in 0..30 { check_embraces(Audit.worded(decade, u64(wording))) }
}

test "an embrace that ends the Silence and is memorable besides has one paragraph" {
  (seed, reason) = each(
    (u64(69), "made its submission"),
    (80, "made its submission"),
    (106, "made its submission"),
    (856, "overthrew the tower"),
  )
  audit = Audit.new(seed)
  ending = audit.only_one_saying("Long Silence was ended")
  expect audit.only_one_saying(reason) == ending and ending.note is not none
}

test "two embraces on one day are both told" {
  audit = Audit.new(506)
  (breach, submission) =
    (audit.only_one_saying("overthrew the tower"), audit.only_one_saying("made its submission"))
  expect breach.day == submission.day and breach.text != submission.text
}

test "a newcomer who submits later on the day that the Silence ends is told of after its end" {
  audit = Audit.new(each(u64(242), 399))
  ending = audit.only_one_saying("Long Silence was ended")
  submission = audit.only_one_saying("made its submission")
  expect ending.day == submission.day and ending.subject != submission.subject
  expect audit.printed.filter(each => each == ending or each == submission) == [ending, submission]
}
