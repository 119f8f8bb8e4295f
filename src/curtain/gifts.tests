import ./made_up { kick, plain, told }
import ./sights { Rain, Sighting }

fn with_bottle(color: Color, grams: Int) -> Sighting {
  Sighting { rains: [Rain { ..plain, works: [:bottle], bottle: Bottle { color, grams } }] }
}

test "a gift is recorded once, with the embraces before and after it" {
  before = List.filled(5, Sighting { rains: [Rain { ..plain, embraces: [kick] }] })
  events = told(before + List.filled(9, with_bottle(:amber, 400)), chronicle)
  expect events.map(event => (event.day, event.subject)) == [(5, :remedy(:bottle))]
  expect events[0].text.contains("a tower, amber in color")
  expect (events[0].aftermath else "").contains(
    "five Rains before this, five had brought an embrace; of as many after, none"
  )
}

test "bottles are told apart by weight and color" {
  days = [
    with_bottle(:red, 400),
    with_bottle(:red, 90),
    with_bottle(:red, 420),
    with_bottle(:blue, 60),
  ]
  expect houses(Memory.new(copy days[..]))
    == [House { color: :red, founded: 0, towers: 2 }, House { color: :blue, founded: 3, towers: 1 }]
}

test "the first three falls of long lines are told, and count their Houses' earlier reigns" {
  reigns = [(Color.red, 6), (:blue, 5), (:red, 7), (:green, 6), (:blue, 9), (:red, 1)]
  line = reigns.map(((color, towers)) => House { color, founded: 0, towers })
  expect worth_telling(line).map(each => (each.fallen.color, each.served, each.is_restoration))
    == [(:red, 6, false), (:red, 13, false), (:green, 6, true)]
}

test "magnets are mourned when they go, and not before they come" {
  events = told([0, 3, 3, 2, 0, 0].map(magnets => Sighting { magnets }), chronicle)
  expect events.map(event => (event.day, event.subject))
    == [(3, :magnet_lost), (4, :magnets_removed)]
}

test "the clothespin's absence is counted from when it left" {
  states = [sights.PinState.away, :present, :away, :away, :present, :broken, :broken]
  events = told(states.map(pin => Sighting { pin }), chronicle)
  expect events.map(event => (event.day, event.subject)) == [(2, :pin_borrowed), (5, :pin_broken)]
  expect events[0].text.contains("gone two days")
}
