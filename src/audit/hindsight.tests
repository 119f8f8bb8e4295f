// The curtain writes at the end of the decade, so what it says of "now" and "never" has to be true
// of all ten years.
import ./reading
import ./record { Audit }

const sweeping = ["never", "no other", "any other", "ever since"]

// Sweeping statements that nothing in a decade can contradict, or that another audit checks.
const safe = [
  "never dreamed",
  "never spoken",
  "never once refused",
  "never minded",
  "never seen together",
  "never saw the pursuer",
  "never been able to learn",
  "never complained",
  "that he never came",
  "no other embrace",
  "no other business",
  "any other history",
  "watched for it ever since",
]

// A new statement fails here, until it's been given its fact or listed as safe.
fn check_statement(audit: Audit, sentence: Str, day: Int) {
  if sentence.contains("other curtain") {
    known_until = if sentence.contains("we knew") { day } else { audit.decade.days.size }
    expect not audit.decade.days[..known_until].any(each => each.things.has(:packet))
  } else if sentence.contains("dwelt among us ever since") {
    expect audit.showers.last_items(30).any(each => each.bathing.role == :partner)
  } else {
    expect safe.any(phrase => sentence.contains(phrase))
  }
}

pub fn check_hindsight(audit: Audit) {
  has_jewels = (audit.decade.days.last()?.magnets?.count else 0) > 0
  for entry in audit.printed {
    text = entry.text.lower_ascii()
    for sentence in text.split('.') {
      if sweeping.any(word => sentence.contains(word)) {
        check_statement(audit, sentence, entry.day)
      }
    }

    if text.contains("jewel") and not has_jewels {
      expect not reading.words_of(text).any(word => word is "wear" | "are" | "remains")
    }
  }
}

test "the curtain doesn't forget the torn ring, the loss of its jewels or the Pretender" {
  audit = Audit.new(3)
  (later, denial) = each(
    ("eleven rings", "never before been tested as an ally"),
    ("our last jewel was taken", "We wear the one"),
    ("We call it the Pretender", "We know of no other curtain"),
  )
  expect audit.saying(later).size == 1 and audit.saying(denial).is_empty()
}
