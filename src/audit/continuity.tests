// Reads a book from front to back with no record beside it, as its reader does, and checks that it
// doesn't contradict itself.
import /src/curtain/annals { Passage }
import /src/curtain/made_up { plain }
import /src/curtain/sights { Bottle, Color, Rain, Sighting }
import ./reading { words_of }
import ./record { Audit, book_of }

// A House that the reader last heard of as fallen can only fall again if the book owns up to its
// restoration, and it owns up to no other.
fn check_houses(passages: [Passage]) {
  var extinct = Set<Text>()
  for each in passages.filter(each => each.subject is some(:new_brand(_))) {
    (account, omission) = each.text.lower_ascii().cut_text(" we have omitted to record that ")
    named = words_of(account).filter(word => Color.from_name(word) is not none)
    (fallen, risen) = (named[0], named[named.size - 1])
    expect ["was restored", "came to the hem"].any(rise => account.contains("{risen} {rise}"))

    admission = "the house of {fallen}, after its earlier fall, had been restored."
    expect omission == if extinct.has(fallen) { some(admission[..]) } else { none }
    _ = extinct.add(fallen)
    _ = extinct.swap_remove(risen)
  }
}

pub fn check_continuity(audit: Audit) {
  passages = audit.passages()
  check_houses(passages)
}

// With so few colors, the same House often comes back. Only a long reign's end is told.
data Reign { color: Int where 0 <= it <= 2, is_long: Bool }

test "no House falls twice with no restoration told, whatever the reigns" (reigns: [Reign; 8]) {
  var days = List<Sighting>()
  for reign in reigns {
    for tower in 0..if reign.is_long { 6 } else { 1 } {
      bottle = Bottle { color: Color.all[reign.color], grams: 400 + tower }
      days.push(Sighting { rains: [Rain { ..plain, works: [:bottle], bottle }] })
    }
  }

  check_houses(book_of(days))
}
