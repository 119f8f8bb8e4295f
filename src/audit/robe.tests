// The leg in the bag: that its two paragraphs are true to the record, and that the book has it do
// nothing in between. embraces.tests checks that no account of an embrace names it.
import /src/curtain/annals { Passage }
import /src/curtain/made_up { days_of, kick }
import /src/curtain/sights { Bottle, Embrace, Legs, Rain, Side, Sighting, Thing }
import ./reading { figure_after, figure_of, legs_named }
import ./record { Audit, book_of, embraces_in, position }

fn check_bag(audit: Audit) {
  injury = audit.decade.home.injury
  (hurt, sound) = (audit.leg(injury.role, injury.side), audit.leg(injury.role, injury.side.other()))
  showers = audit.showers_during(:plaster).filter(each => each.bathing.role == injury.role)
  robed = audit.told_on(:bag, injury.span.start) else ""
  expect legs_named(robed) == [hurt, sound]
  expect (figure_after(robed, "for comfort") else 0) == embraces_in(showers)

  after = audit.showers_of(injury.role).first_where(each => each.day >= injury.span.end)
  unrobed = audit.told_on(:bag_removed, after?.day) else ""
  expect legs_named(unrobed) == [hurt] and figure_of(unrobed, "day") == 42

  has_traveled = audit.decade.home.diary.episodes.any(episode => {
    episode.upheaval.is_journey() and injury.span.end <= episode.span.start < (after?.day else 0)
  })

  expect unrobed.contains("came back from a journey without the robe") == has_traveled
  expect ["put off the robe", "pale"].all(phrase => unrobed.contains(phrase) != has_traveled)
}

// The robed leg does nothing until it's out of the robe, which is the first thing told of that day.
fn check_order(passages: [Passage]) {
  (start, end) = (position(passages, "before us robed"), position(passages, "by the discipline"))
  robed = legs_named(passages[start].text)[0]
  expect not passages[start + 1..end].any(each => legs_named(each.text).has(robed))
  expect passages[end - 1].day < passages[end].day
}

pub fn check_robe(audit: Audit) {
  check_bag(audit)
  check_order(audit.passages())
}

// Something that's told, from each of the curtain's chronicles.
type Happening = embrace | breach | anointing | newcomer | mud | first_bath | packet

fn befall(edit today: Sighting, happening: Happening, side: Side) {
  match happening {
    :embrace => today.rains[0].embraces.push(Embrace { ..kick, side })
    :breach => {
      edit rain = today.rains[0]
      rain.embraces.push(Embrace { ..kick, side })
      (rain.bottle, rain.has_bottle_fallen) = (Bottle { color: :red, grams: 400 }, true)
    }
    :anointing => today.rains[0].works.push(:wet_seal)
    :newcomer => today.rains.push(Rain { legs: Legs { look: :stout } })
    :mud => today.rains[0].legs.marks.push(:muddy)
    :first_bath => today.calls.push(sights.Call { look: :very_small, deed: :dangled })
    :packet => today.things.push(:packet)
  }
}

test "whatever else happens on the day that the robe comes off is told after that" {
  side = each(Side.all)
  var days = days_of(10) + days_of(42, [:bagged(side)]) + days_of(9, [:wasted(side)])
  for happening in [each(Happening.all), each(Happening.all)] {
    befall(edit days[52], happening, side)
  }

  passages = book_of(days)
  expect passages.count(each => each.day == 52) > 1
  check_order(passages)
}

// Only the first trip to the sea has a paragraph, but any journey would upset the count of days.
test "a leg comes back without the robe just if it was on a journey since the robe was last seen" {
  (trace, has_been_to_sea) = (each(Thing.sand, Thing.confetti), each(false, true))
  (days_missed, days_seen_bare) = (each(0..3), each(0..3))
  journey = List.filled(7, Sighting {})
  var days = days_of(5)
  if has_been_to_sea {
    days += journey + days_of(5, [:tanned])
    days[12].things.push(:sand)
  }

  days += days_of(42, [:bagged(:left)]) + List.filled(days_missed, Sighting {})
  days += days_of(days_seen_bare, [:wasted(:left)])
  trace_day = if trace is :sand { days.size + journey.size } else { days.size - 1 }
  days += journey + days_of(9, [:wasted(:left), :tanned])
  days[trace_day].things.push(trace)

  account = if days_seen_bare == 0 {
    "the Left Leg came back from a journey without the robe, in which we had seen it forty-two "
      + "days. It was thin, and had been much reduced by the discipline."
  } else {
    "the Left Leg put off the robe, having worn it forty-two days. It was thin, and pale, and"
  }

  passages = book_of(days)
  expect passages[position(passages, "by the discipline")].text.contains(account)
  check_order(passages)
}

test "the leg puts off the robe before it's embraced, or smooths the Hem, on the same day" {
  (seed, deed) = each((u64(9722), "overthrew the tower"), (2082, "with its own foot"))
  audit = Audit.new(seed)
  (unrobed, done) = (audit.only_one_saying("put off the robe"), audit.only_one_saying(deed))
  expect audit.printed.filter(each => each.day == done.day) == [unrobed, done]
}
