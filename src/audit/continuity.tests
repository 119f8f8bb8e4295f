// Reads a book from front to back with no record beside it, as its reader does, and checks that it
// doesn't contradict itself.
import /src/curtain/annals { Passage }
import /src/curtain/made_up { days_of, kick, plain }
import /src/curtain/sights { Bottle, Color, Embrace, Legs, Rain, Remedy, Side, Sighting, Thing }
import ./reading { legs_named, words_of }
import ./record { Audit, book_of, position }

// The robed leg does nothing until it's out of the robe, which is the first thing told of that day.
fn check_robe(passages: [Passage]) {
  (start, end) = (position(passages, "before us robed"), position(passages, "by the discipline"))
  robed = legs_named(passages[start].text)[0]
  expect not passages[start + 1..end].any(each => legs_named(each.text).has(robed))
  expect passages[end - 1].day < passages[end].day
}

// A House that the reader last heard of as fallen can only fall again if the book owns up to its
// restoration, and it owns up to no other.
fn check_houses(passages: [Passage]) {
  var extinct = Set<Text>()
  for each in passages.filter(each => each.subject is some(:new_brand(_))) {
    (account, omission) = each.text.lower_ascii().cut_text(" we have omitted to record that ")
    named = words_of(account).filter(word => Color.from_name(word) is not none)
    (fallen, risen) = (named[0], named[named.size - 1])
    expect ["was restored", "came to the hem"].any(rise => account.contains("{risen} {rise}"))

    admission = "the house of {fallen}, after its earlier fall, had been restored."
    expect omission == if extinct.has(fallen) { some(admission[..]) } else { none }
    _ = extinct.add(fallen)
    _ = extinct.swap_remove(risen)
  }
}

pub fn check_continuity(audit: Audit) {
  passages = audit.passages()
  check_robe(passages)
  check_houses(passages)
}

// Something that's told, from each of the curtain's chronicles.
type Happening = embrace | breach | anointing | newcomer | mud | first_bath | packet

fn befall(edit today: Sighting, happening: Happening, side: Side) {
  match happening {
    :embrace => today.rains[0].embraces.push(Embrace { ..kick, side })
    :breach => {
      edit rain = today.rains[0]
      rain.embraces.push(Embrace { ..kick, side })
      (rain.bottle, rain.has_bottle_fallen) = (Bottle { color: :red, grams: 400 }, true)
    }
    :anointing => today.rains[0].works.push(:wet_seal)
    :newcomer => today.rains.push(Rain { legs: Legs { look: :stout } })
    :mud => today.rains[0].legs.marks.push(:muddy)
    :first_bath => today.calls.push(sights.Call { look: :very_small, deed: :dangled })
    :packet => today.things.push(:packet)
  }
}

test "whatever else happens on the day that the robe comes off is told after that" {
  side = each(Side.all)
  var days = days_of(10) + days_of(42, [:bagged(side)]) + days_of(9, [:wasted(side)])
  for happening in [each(Happening.all), each(Happening.all)] {
    befall(edit days[52], happening, side)
  }

  passages = book_of(days)
  expect passages.count(each => each.day == 52) > 1
  check_robe(passages)
}

// Only the first trip to the sea has a paragraph, but any journey would upset the count of days.
test "a leg comes back without the robe just if it was on a journey since the robe was last seen" {
  (trace, has_been_to_sea) = (each(Thing.sand, Thing.confetti), each(false, true))
  (days_missed, days_seen_bare) = (each(0..3), each(0..3))
  journey = List.filled(7, Sighting {})
  var days = days_of(5)
  if has_been_to_sea {
    days += journey + days_of(5, [:tanned])
    days[12].things.push(:sand)
  }

  days += days_of(42, [:bagged(:left)]) + List.filled(days_missed, Sighting {})
  days += days_of(days_seen_bare, [:wasted(:left)])
  trace_day = if trace is :sand { days.size + journey.size } else { days.size - 1 }
  days += journey + days_of(9, [:wasted(:left), :tanned])
  days[trace_day].things.push(trace)

  account = if days_seen_bare == 0 {
    "the Left Leg came back from a journey without the robe, in which we had seen it forty-two "
      + "days. It was thin, and had been much reduced by the discipline."
  } else {
    "the Left Leg put off the robe, having worn it forty-two days. It was thin, and pale, and"
  }

  passages = book_of(days)
  expect passages[position(passages, "by the discipline")].text.contains(account)
  check_robe(passages)
}

// With so few colors, the same House often comes back. Only a long reign's end is told.
data Reign { color: Int where 0 <= it <= 2, is_long: Bool }

test "no House falls twice with no restoration told, whatever the reigns" (reigns: [Reign; 8]) {
  var days = List<Sighting>()
  for reign in reigns {
    for tower in 0..if reign.is_long { 6 } else { 1 } {
      bottle = Bottle { color: Color.all[reign.color], grams: 400 + tower }
      days.push(Sighting { rains: [Rain { ..plain, works: [:bottle], bottle }] })
    }
  }

  check_houses(book_of(days))
}

test "the leg puts off the robe before it's embraced, or smooths the Hem, on the same day" {
  (seed, deed) = each((u64(9722), "overthrew the tower"), (2082, "with its own foot"))
  audit = Audit.new(seed)
  (unrobed, done) = (audit.only_one_saying("put off the robe"), audit.only_one_saying(deed))
  expect audit.printed.filter(each => each.day == done.day) == [unrobed, done]
}
