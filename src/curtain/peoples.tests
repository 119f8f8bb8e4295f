import ./made_up { kick }
import ./sights { Legs, Rain, Sighting }

// The chief pair comes on each of 400 days, and a freckled pair when `comes` says so.
fn with_visitors(comes: fn(Int) -> Bool) -> List<Entry> {
  chronicle(Memory.new(List.filled_by(400, day => {
    looks: List<Look> = if comes(day) { [:long, :freckled] } else { [:long] }
    Sighting { rains: looks.map(look => Rain { legs: Legs { look } }) }
  })))
}

test "legs that live alone have no neighbors to report" {
  expect with_visitors(_ => false).is_empty()
}

test "weekend legs are noticed, and so is the day on which they stay" {
  events = with_visitors(day => day >= 205 or (day >= 70 and day % 7 < 2))
  expect events.map(event => (event.day, event.subject))
    == [(70, :guest(:freckled)), (205, :moved_in)]
  expect events[0].text.contains("two days together, and were gone for five")
}

test "weekend legs that stop coming have their visits counted" {
  events = with_visitors(day => 70 <= day < 140 and day % 7 < 2)
  expect events.map(event => event.day) == [70, 134]
  expect events[1].text.contains("the Freckled Legs made the last of their ten pilgrimages")
}

test "legs that were here first are natives, and a fortnight's stay is an embassy" {
  expect with_visitors(day => day < 100).map(event => (event.day, event.subject))
    == [(0, none), (99, :lease_ended)]
  expect with_visitors(day => 70 <= day < 84)[0].text.contains("remained fourteen days")
}

// No generated book has been seen to have this, since the Short Rains are seldom quiet.
test "an embassy that arrives in the Silence is said to have sought us after it" {
  (arrival, is_in_silence) = each((65, false), (66, true), (75, true), (76, false))
  days = List.filled_by(90, day => {
    embraces: List<sights.Embrace> = if 66 <= day < 75 { [] } else { [kick] }
    is_visit = arrival <= day < arrival + 14
    looks: List<Look> = if is_visit { [:long, :veined] } else { [:long] }
    Sighting { rains: looks.map(look => Rain { legs: Legs { look }, embraces }) }
  })

  text = chronicle(Memory.new(days))[0].text
  expect text.contains("times, but only after the Long Silence had ended.") == is_in_silence
}
