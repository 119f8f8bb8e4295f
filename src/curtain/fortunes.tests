import ./made_up { days_of }
import ./sights { Legs, Rain, Sighting }

test "an uneventful life has no entries" {
  known = Memory.new(days_of(99))
  expect chronicle(known).is_empty() and robes_end(known).is_empty()
}

test "the leg that goes into the bag is the one that comes out, six weeks later" {
  days = days_of(10) + days_of(42, [:bagged(:right)]) + days_of(9, [:wasted(:right)])
  known = Memory.new(days)
  events = chronicle(known) + robes_end(known)
  expect events.map(event => (event.day, event.subject)) == [(10, :bag), (52, :bag_removed)]
  expect events[0].text.starts_with("the Right Leg appeared")
    and events[0].text.contains("the Left Leg, left")
  expect events[1].text.starts_with("the Right Leg put off the robe, having worn it forty-two days")
}

test "an absence is told by what it leaves on the floor" {
  var days = days_of(10) + List.filled(8, Sighting {}) + days_of(10, [:tanned])
  expect chronicle(Memory.new(days)).is_empty()
  (day, thing, told_on, subject) =
    each((18, sights.Thing.sand, 10, entries.Subject.vacation), (9, :confetti, 9, :confetti))
  days[day].things.push(thing)
  events = chronicle(Memory.new(days))
  expect events.map(event => (event.day, event.subject)) == [(told_on, subject)]
  expect events[0].text.contains("for eight days")
}

test "all the legs are only away on the days when none of them came" {
  var days = days_of(10) + List.filled(9, Sighting {}) + days_of(10)
  days[9].things.push(:confetti)
  days[18].rains.push(Rain { legs: Legs { look: :stout } })
  expect chronicle(Memory.new(days))[0].text.contains("went away together for eight days")
}

test "a journey isn't missed because the legs skipped some Rains before it or after" {
  var days = days_of(10) + List.filled(20, Sighting {}) + days_of(10, [:tanned])
  (day, thing, subject) =
    each((22, sights.Thing.sand, entries.Subject.vacation), (13, :confetti, :confetti))
  days[day].things.push(thing)
  expect chronicle(Memory.new(days)).map(event => event.subject) == [subject]
}

test "no legs of any kind came in while all the legs were away" (visits: [Bool; 8], is_bath: Bool) {
  var days = days_of(10) + List.filled(24, Sighting {}) + days_of(10)
  days[13].things.push(:confetti)
  var start = 10, end = 34
  for at, has_visit in visits {
    if not has_visit { continue }
    day = if at < 4 { 10 + at } else { 26 + at }
    if at < 4 { start = day + 1 } else { end = min(end, day) }
    if is_bath {
      days[day].rains.push(Rain { legs: Legs { look: :stout } })
    } else {
      days[day].calls.push(sights.Call { look: :four_soft, deed: :stood })
    }
  }

  expect chronicle(Memory.new(days))[0].text.contains("together for {count(end - start, "day")}.")
}
