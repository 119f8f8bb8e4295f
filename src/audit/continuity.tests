// Reads a book from front to back with no record beside it, as its reader does, and checks that it
// doesn't contradict itself.
import ./record { Audit }

const constancy = ["continued undiminished", "no less than before", "cool their regard"]

fn speaks_of_constancy(text: Str) -> Bool { constancy.any(phrase => text.contains(phrase)) }

test "a gift in or beside the Silence keeps its footnote, and says nothing of attentions" {
  set_time_limit(120s)
  (seed, gift) = each(
    (u64(471), "brought us tribute"),
    (20604, "fortified us"),
    (954, "fortified us"),
    (22826, "wetted our Hem"),
  )
  told = Audit.new(seed).only_one_saying(gift)
  expect told.note is not none and not speaks_of_constancy(told.text)
}
