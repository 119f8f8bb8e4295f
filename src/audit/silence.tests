// The Long Silence: its length, and that nothing else in the book seems to break it. The embrace
// that ends it is checked with the others in embraces.tests, and its footnote in notes.tests.
import /src/curtain/annals { Passage }
import /src/curtain/made_up { kick, plain }
import /src/curtain/sights { Bottle, Rain, Remedy, Sighting }
import ./reading { figure_of }
import ./record { Audit, book_of, has_contact, position }

const tallies = ["for comfort", "of their affliction", "days, and sought us", "of as many after"]

// A tally of embraces says that they came after the Silence just if it opens in the Silence.
fn check_tallies(audit: Audit, first_day: Int, last_day: Int) {
  for each in audit.printed {
    is_tally = tallies.any(phrase => each.text.contains(phrase))
      and not each.text.contains("of as many after, none")
    is_gift_told_first = each.subject is some(:remedy(_)) and each.day == first_day
    expect each.text.contains("after the Long Silence")
      == (is_tally and first_day <= each.day <= last_day and not is_gift_told_first)
  }
}

const constancy = ["continued undiminished", "no less than before", "cool their regard"]

fn speaks_of_constancy(text: Str) -> Bool { constancy.any(phrase => text.contains(phrase)) }

// A gift with no tally says that the legs were constant, unless the Silence is too near. So a new
// way of saying it fails here until it's listed.
fn check_attentions(passages: [Passage]) {
  began = passages[position(passages, "began the Long Silence")].day
  ended = passages[position(passages, "Long Silence was ended")].day
  for each in passages {
    has_no_tally = each.subject is some(:remedy(_)) and not each.text.contains("Rains before this")
    expect speaks_of_constancy(each.text) == (has_no_tally and not (began - 1 <= each.day <= ended))
  }
}

// The Long Silence is the longest run of days without an embrace, up to the child's first grab.
pub fn check_silence(audit: Audit) {
  began = audit.only_one_saying("began the Long Silence")
  ended = audit.only_one_saying("Long Silence was ended")
  showers = audit.showers_between(began.day, ended.day)
  expect figure_of(began.text, "day") == ended.day - began.day
  expect figure_of(began.text, "Rain") == showers.size
  expect not showers.any(each => has_contact(each))

  // A reader goes by the page, where nothing between these two paragraphs may be an embrace.
  (some(start), some(end)) =
    (audit.printed.find(began), audit.printed.find(ended)) else panic("both were printed")
  expect not audit.printed[start..end].any(each => each.subject is some(:embrace(_)))
  check_tallies(audit, began.day, ended.day)
  check_attentions(audit.passages())

  first_grab = audit.days_of_call(:very_small, :grabbed)[0]
  days =
    audit.showers_between(0, first_grab).filter(each => has_contact(each)).map(each => each.day)
  expect days.has(began.day - 1) and days.has(ended.day)
  for at in 1..days.size { expect days[at] - days[at - 1] - 1 <= ended.day - began.day }
}

test "a tally that opens in the Silence says that its embraces came after it" {
  (seed, tally) = each(
    (u64(7), "came to us for comfort four times"),
    (271, "they sought us thirty-four times"),
    (179, "of as many after, one"),
  )
  audit = Audit.new(seed)
  expect audit.saying("{tally}, but only after the Long Silence had ended.").size == 1
  check_silence(audit)
}

test "whenever a gift is made, the legs aren't said to seek the curtain in the Silence" {
  (remedy, given, wording) = (each(Remedy.all), each(6..24), each(0..3))

  // The Silence begins on day 10, and is ended on day 20.
  days = List.filled_by(60, day => {
    var rain = Rain { ..plain, embraces: if day == 9 or day >= 20 { [kick] } else { [] } }
    if day >= given {
      rain.works = [remedy]
      if remedy is :bottle { rain.bottle = Bottle { color: :red, grams: 400 } }
    }

    Sighting { rains: [rain] }
  })

  passages = book_of(days, wording)
  expect passages.count(each => each.subject == :remedy(remedy)) == 1
  check_attentions(passages)
}

test "a gift in or beside the Silence keeps its footnote, and says nothing of attentions" {
  set_time_limit(120s)
  (seed, gift) = each(
    (u64(471), "brought us tribute"),
    (20604, "fortified us"),
    (954, "fortified us"),
    (22826, "wetted our Hem"),
  )
  told = Audit.new(seed).only_one_saying(gift)
  expect told.note is not none and not speaks_of_constancy(told.text)
}
