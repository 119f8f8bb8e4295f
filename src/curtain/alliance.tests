import ./sights { Sighting }

fn remembered(deeds: [Deed]) -> Memory {
  Memory.new(deeds.map(deed => Sighting { calls: [Call { look: :very_small, deed }] }))
}

test "only the first of each deed is an event" {
  known = remembered([:dangled, :dangled, :grabbed, :stood, :grabbed, :tore_ring, :hid, :hid])
  expect chronicle(known).map(event => (event.day, event.subject))
    == [(0, :first_bath), (2, :grab), (5, :torn_ring), (6, :hiding)]
}

test "the last word counts the renewals, and claims no alliance without a grab" {
  expect last_word(remembered([:grabbed, :grabbed, :grabbed, :stood]))
    .contains("renewed it twice, most recently yesterday")
  expect last_word(remembered([:stood])).contains("not yet concluded")
}
