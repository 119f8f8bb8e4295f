import ./made_up { kick, told }
import ./sights { Bottle, Legs, Rain }

const great_day = 70

// What happens in one of the great day's two Rains.
type Happening = nothing | embrace | breach

fn rain(look: sights.Look, happening: Happening = :nothing) -> Rain {
  Rain {
    legs: Legs { look },
    bottle: Bottle { color: :red, grams: 400 },
    has_bottle_fallen: happening is :breach,
    embraces: if happening is :nothing { [] } else { [kick] },
  }
}

// The entries of the day on which weekend legs first come, and take the Rain after the Elder Legs.
// Those were embraced on the `earlier` days.
fn great_entries(earlier: [Int], elder: Happening, newcomer: Happening) -> List<Entry> {
  var days = List.filled_by(200, day => {
    var rains: List<Rain> = [rain(:long, if earlier.has(day) { :embrace } else { :nothing })]
    if day >= 100 or (day > great_day and calendar.is_weekend(day)) { rains.push(rain(:furred)) }
    Sighting { rains }
  })

  days[great_day].rains = [rain(:long, elder), rain(:furred, newcomer)]
  told(days, gather).filter(event => event.day == great_day)
}

// Some of these meetings of reasons are too rare for the audit's books to have them.
test "whatever an embrace is memorable for, it has one entry, which gives every reason" {
  earlier = each(List<Int>(), [3], [3, great_day - 1])
  happenings = [each(Happening.all), each(Happening.all)]
  events = great_entries(earlier, happenings[0], happenings[1])
  opening = happenings.find_where(happening => happening is not :nothing)
  reasons: List<(Text, Int?)> = [
    ("for the first time", if earlier.is_empty() { opening } else { none }),
    ("overthrew the tower", happenings.find(:breach)),
    ("made its submission", if happenings[1] is :nothing { none } else { 1 }),
    ("Long Silence was ended", if earlier == [3] { opening } else { none }),
  ]
  for (phrase, whose) in reasons {
    giving = events.filter(event => event.text.contains(phrase))
    place = whose else {
      expect giving.is_empty()
      continue
    }

    expect giving.size == 1 and events.filter(event => event.subject == :embrace(place)) == giving
    expect giving[0].text.count("kicked") <= 1
  }
}

test "a day's embraces are told in the order in which they happened, and after their legs arrive" {
  earlier = each(List<Int>(), [3], [3, great_day - 1])
  events = great_entries(earlier, each(Happening.all), each(Happening.all))
  subjects = events.filter_map(event => event.subject)
  orders: List<List<Subject>> = [[:embrace(0), :embrace(1)], [:guest(:furred), :embrace(1)]]
  for order in orders {
    expect subjects.filter(subject => order.has(subject))
      == order.filter(subject => subjects.has(subject))
  }
}

test "the first embrace keeps its plate, with no tower standing, whatever else it's told for" {
  events = great_entries([], each(Happening.all), each(Happening.embrace, Happening.breach))
  [entry] = events.filter(event => event.plate?.occasion == :first_embrace)
    else panic("one entry has the plate")
  expect entry.text.contains("for the first time")
  expect entry.plate?.embraced == :left and entry.plate?.tower is none
}
