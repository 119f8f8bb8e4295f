// The very small pair, which is the only one that ever means it.
import ./entries { Entry }
import ./memory { Memory, description, embraces_in }
import ./plates
import ./sights { Call, Deed }
import ./words { count, times }

fn days_of(known: Memory, deed: Deed) -> List<Int> {
  known.days_of_call(Call { look: :very_small, deed })
}

fn the_descent(known: Memory) -> Entry? {
  day = try days_of(known, :dangled).first()
  text = "two new legs were let down into the Basin from above. They were "
    + "{description(:very_small)}, and did not reach the bottom. They did not stand, or wash, or "
    + "do anything that legs are for, but beat upon the water, both at once."
  Entry { day, text, subject: :first_bath }
}

fn the_taking_hold(known: Memory) -> Entry? {
  day = try days_of(known, :grabbed).first()
  embraces = embraces_in(known.rains.filter(each => each.day < day))
  text = "the Small Legs came across the Tiles by themselves, falling twice. No Rain fell. We were "
    + "dry, and hung straight, and felt none of the drawing that we had always felt. They have a "
    + "lesser pair of feet, with long toes, which they keep above; and with these they took hold "
    + "of our Hem, and did not shout, and did not let go. We had been embraced "
    + "{times(embraces)}, and had thought that we knew what it was."
  Entry { day, text, subject: :grab, plate: plates.of_taking_hold(known, day) }
}

fn the_ring(known: Memory) -> Entry? {
  day = try days_of(known, :tore_ring).first()
  text = "our ally took hold of us and lifted both feet from the Tiles, trusting to us entirely. "
    + "We held for as long as we could. We have hung since that day from eleven rings, and a "
    + "little crooked, and would not have it mended."
  Entry { day, text, subject: :torn_ring }
}

fn the_asylum(known: Memory) -> Entry? {
  day = try days_of(known, :hid).first()
  text = "the Small Legs fled to us for asylum, and stood behind us in the dry Basin, shaking, and "
    + "making a small high noise. The Elder Legs came in pursuit, and searched the whole country "
    + "very slowly, and passed within a toe's breadth, and could not find them."
  Entry { day, text, subject: :hiding }
}

pub fn chronicle(known: Memory) -> List<Entry> {
  [the_descent(known), the_taking_hold(known), the_ring(known), the_asylum(known)].filter_map(
    event => event
  )
}

// How the alliance stands when the annals end.
pub fn last_word(known: Memory) -> Text {
  held = days_of(known, :grabbed)
  last = held.last() else return "The alliance is not yet concluded. We can wait."
  since = known.days.size - 1 - last
  latest = match since {
    0 => "today"
    1 => "yesterday"
    else => "{count(since, "day")} ago"
  }

  "We had expected that the alliance, when it came, would be with one of the great powers. It is "
    + "with the Small Legs, who have renewed it {times(held.size - 1)}, most recently {latest}. "
    + "They are longer than they were. We have noticed that they now keep more of themselves "
    + "above the Knee, where we cannot follow; but they still come down."
}
