// The curtain writes at the end of the decade, so what it says of "now" and "never" has to be true
// of all ten years.
import ./record { Audit }

test "the curtain doesn't forget the torn ring, the loss of its jewels or the Pretender" {
  audit = Audit.new(3)
  (later, denial) = each(
    ("eleven rings", "never before been tested as an ally"),
    ("our last jewel was taken", "We wear the one"),
    ("We call it the Pretender", "We know of no other curtain"),
  )
  expect audit.saying(later).size == 1 and audit.saying(denial).is_empty()
}
