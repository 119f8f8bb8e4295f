// The countermeasures, the mildew, the plumbing and the replacement curtain. The Houses of
// bottles are in houses.tests.
import /src/curtain/sights { Cleansing, Remedy }
import /src/curtain/words
import /src/world/bathroom { Day }
import /src/world/defenses { Defenses }
import ./reading { figure_after, figure_of, legs_named }
import ./record { Audit, contacts_in, embraces_in }

pub fn is_in_use(remedy: Remedy, held: Defenses) -> Bool {
  match remedy {
    :standing_back => held.stands_back
    :wet_seal => held.is_sealed
    :bottle => held.bottle_grams != 0
    :magnets => held.magnets != 0
    :clothespin => held.is_pinned
  }
}

fn Audit.first_day(self, holds: fn(Day) -> Bool) -> Int? {
  @decade.days.find_where(day => holds(day))
}

fn check_gift(audit: Audit, remedy: Remedy) {
  found = audit.showers.find_where(each => is_in_use(remedy, each.bathing.shower.defenses))
  text = audit.told_on(:remedy(remedy), found.map(at => audit.showers[at].day)) else return
  at = found else return
  bathing = audit.showers[at].bathing
  pair = audit.pair(bathing.role)
  match remedy {
    :standing_back => expect text.contains("{pair} began to keep to the far side")
    :bottle =>
      expect text.contains("{pair} brought us tribute. It was a tower, {bathing.shampoo.name} in")
    :wet_seal => {
      free_legs = [sights.Side.left, :right].filter(side => bathing.shower.stance.bagged != side)
      expect free_legs.any(side => legs_named(text) == [audit.leg(bathing.role, side)])
    }
    :magnets => expect text.contains("three black jewels") and bathing.shower.defenses.magnets == 3
    :clothespin => expect text.contains("fortified us")
  }

  span = min(at, min(audit.showers.size - at, 100))
  before = contacts_in(audit.showers[at - span..at])
  after = contacts_in(audit.showers[at..at + span])
  expect text.contains("Rains before this") == (after < before)
  if after < before {
    expect figure_after(text, "Of the") == span and figure_after(text, "before this,") == before
    expect (figure_after(text, "of as many after,") else 0) == after
  }
}

fn check_magnets(audit: Audit) {
  losses = [(2, "one of our three jewels"), (1, "a second jewel"), (0, "taken from us")]
  for (left, phrase) in losses {
    day = audit.first_day(each => each.magnets?.count == left)
    expect audit.saying(phrase).first()?.day == day and audit.saying(phrase).size <= 1
  }

  if audit.about(:magnets_removed) is [removal] {
    had = audit.decade.days[removal.day - 1].magnets?.count
    expect removal.text.contains("our last jewel") == (had == 1)
  }
}

fn check_pin(audit: Audit) {
  _ = audit.told_on(:pin_broken, audit.first_day(day => day.pin is :broken))
  bought = audit.first_day(day => day.pin is :present) else return
  pins = audit.decade.days[bought..].map(day => day.pin)
  borrowed = pins.find(:away) else return
  days_gone = pins[borrowed..].find(:present)
  if audit.told_on(:pin_borrowed, days_gone.map(_ => bought + borrowed)) is some(text) {
    expect figure_of(text, "day") == days_gone
  }
}

// The text is about the mildew that was on the hem on this day.
fn check_nation(audit: Audit, text: Str, day: Int) {
  days = audit.decade.days
  mildew = days[day].mildew
  var rank = 1
  for earlier in 1..=day {
    if days[earlier].cleansing is not none and days[earlier - 1].mildew.hue == mildew.hue {
      rank += 1
    }
  }

  title = if rank == 1 { "the" } else { "the {words.ordinal(rank)}" }
  expect text.lower_ascii().contains("{title} {mildew.hue.name}")
  named = sights.Hue.all.filter(hue => reading.words_of(text.lower_ascii()).has(hue.name))
  expect named == [mildew.hue]
  if figure_of(text, "part") is some(tenths) { expect (tenths * 100 - mildew.extent).abs() <= 50 }
}

const laundry = ["round cell", "went into exile"]
const scrubbing = ["bristles", "brush", "scoured from the Hem"]

fn check_mildew(audit: Audit) {
  days = audit.decade.days
  settled = audit.only_one_saying("that we had subjects")
  expect settled.day == audit.first_day(day => day.mildew.extent >= 100)
  check_nation(audit, settled.text, settled.day)
  for (cleansing, phrases) in [
    (Cleansing.laundered, laundry[..]),
    (Cleansing.scrubbed, scrubbing[..]),
  ] {
    _ = audit.told_on(:cleansing(cleansing), audit.first_day(day => day.cleansing == cleansing))
    for entry in audit.printed.filter(each => phrases.any(phrase => each.text.contains(phrase))) {
      expect days[entry.day].cleansing == cleansing
      check_nation(audit, entry.text, entry.day - 1)
    }
  }

  (last_word, left) = (audit.only_one_saying("We are stiff now").text, days[days.size - 1].mildew)
  expect last_word.contains("uninhabited") == (left.extent < 100)
  if left.extent >= 100 { check_nation(audit, last_word, days.size - 1) }
}

fn check_plumbing(audit: Audit) {
  cold = audit.showers_during(:broken_boiler)
  if audit.told_on(:cold_water, cold.first()?.day) is some(text) {
    expect figure_after(text, "we counted") == cold.size
    expect text.contains("not one of them sought us") == (embraces_in(cold) == 0)
    expect text.contains("priests") == (audit.days_of_call(:booted, :stood).size > 0)
  }

  fitted = audit.decade.home.new_showerhead else audit.decade.days.size
  _ = audit.told_on(:showerhead, audit.showers.first_where(each => each.day >= fitted)?.day)
}

fn check_packet(audit: Audit) {
  bought = audit.first_day(day => day.things.has(:packet)) else panic("a packet is always bought")
  _ = audit.told_on(:packet, bought)
  days_kept = audit.decade.days[bought..].find_where(day => not day.things.has(:packet))
  if audit.told_on(:packet_returned, days_kept.map(days => bought + days)) is some(text) {
    expect figure_of(text, "day") == days_kept
  }

  expect audit.saying("The packet still stands").is_empty() == (days_kept is not none)
}

pub fn check_things(audit: Audit) {
  for remedy in Remedy.all { check_gift(audit, remedy) }
  check_magnets(audit)
  check_pin(audit)
  check_mildew(audit)
  check_plumbing(audit)
  check_packet(audit)
}
