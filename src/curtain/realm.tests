import ./made_up { plain, told }
import ./sights { Rain, Sighting }

test "the mildew that's mourned is the one that was there the day before" {
  days: List<Sighting> = [
    Sighting { mildew: Mildew { hue: :pink, extent: 20 } },
    Sighting { mildew: Mildew { hue: :pink, extent: 620 } },
    Sighting { mildew: Mildew { hue: :gray, extent: 0 }, cleansing: :laundered },
  ]
  events = told(days, chronicle)
  expect events.map(event => (event.day, event.subject))
    == [(1, :mildew(:pink)), (2, :cleansing(:laundered))]
  expect events[1].text.contains("the Pink, who had held six parts in ten")
}

test "a packet that goes is reported, and one that stays is in the last word" {
  waiting = Sighting { things: [:packet] }
  expect told([waiting, waiting, Sighting {}], chronicle).map(event => event.subject)
    == [:packet, :packet_returned]
  expect told([Sighting {}, waiting], chronicle).map(event => event.subject) == [:packet]
  expect last_word(Memory.new([waiting])).contains("The packet still stands")
  expect not last_word(Memory.new([waiting, Sighting {}])).contains("packet")
}

test "cold Rains are counted, and no plumber is invented" {
  cold = Sighting { rains: [Rain { ..plain, heat: :cold }] }
  text = told([cold, cold], chronicle)[0].text
  expect text.contains("we counted two") and not text.contains("priests")
}

test "a hue that comes again is a new nation" {
  known = Memory.new([Hue.pink, :gray, :pink].map(hue => {
    Sighting { mildew: Mildew { hue, extent: 0 }, cleansing: :scrubbed }
  }))

  expect [0, 1, 2].map(day => nation(known, day)) == ["the Pink", "the Gray", "the Second Pink"]
}
