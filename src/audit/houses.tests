// The Houses of bottles: that each fall and rise is true to the record, and that the falls which
// are told agree with one another.
import /src/curtain/annals { Passage }
import /src/curtain/made_up { plain }
import /src/curtain/sights { Bottle, Color, Rain, Sighting }
import /src/curtain/words
import ./reading { figure_after, regnal_number, words_of }
import ./record { Audit, Dated, book_of }

// How many bottles of a color these showers had. One that's lighter than the last is the same.
fn bottles_of(color: Color, on_hem: [Dated]) -> Int {
  var bottles = 0, last: Int? = none
  for each in on_hem {
    grams = each.bathing.shower.defenses.bottle_grams
    is_counted = each.bathing.shampoo == color
    if is_counted and not (last is some(had) and grams <= had) { bottles += 1 }
    last = if is_counted { grams } else { none }
  }

  bottles
}

// A tower that's gone stays gone, so a reader only ever sees a House's numbers rise.
fn check_reigns(audit: Audit) {
  for color in Color.all {
    house = words.capitalized(color.name)
    reigns = audit.printed.filter_map(each => {
      if each.text.contains("House of {house} failed") {
        figure_after(each.text, "seen no more.")
      } else {
        regnal_number(each.text, house)
      }
    })

    for at in 1..reigns.size { expect reigns[at - 1] < reigns[at] }
  }
}

// A House reigns for as long as its color is on the hem.
fn check_brands(audit: Audit) {
  on_hem = audit.showers.filter(each => each.bathing.shower.defenses.bottle_grams > 0)
  runs = on_hem.chunks_by(each => each.bathing.shampoo)
  for entry in audit.printed.filter(each => each.subject is some(:new_brand(_))) {
    text = entry.text.lower_ascii()
    at = runs.find_where(run => run[0].day == entry.day) else panic("no House began on that day")
    (fallen, risen) = (runs[at - 1][0].bathing.shampoo, runs[at][0].bathing.shampoo)
    is_restored = runs[..at].any(run => run[0].bathing.shampoo == risen)
    coming = if is_restored { "was restored" } else { "came to the hem" }
    expect text.contains("house of {risen.name} {coming}")

    towers = bottles_of(fallen, on_hem[..runs[..at].sum(run => run.size)])
    if text.contains("house of {fallen.name} failed") {
      expect figure_after(text, "seen no more.") == towers
    } else {
      expect regnal_number(text, fallen.name) == towers
    }
  }
}

// A House that the reader last heard of as fallen can only fall again if the book owns up to its
// restoration, and it owns up to no other.
fn check_restorations(passages: [Passage]) {
  var extinct = Set<Text>()
  for each in passages.filter(each => each.subject is some(:new_brand(_))) {
    (account, omission) = each.text.lower_ascii().cut_text(" we have omitted to record that ")
    named = words_of(account).filter(word => Color.from_name(word) is not none)
    (fallen, risen) = (named[0], named[named.size - 1])
    expect ["was restored", "came to the hem"].any(rise => account.contains("{risen} {rise}"))

    admission = "the house of {fallen}, after its earlier fall, had been restored."
    expect omission == if extinct.has(fallen) { some(admission[..]) } else { none }
    _ = extinct.add(fallen)
    _ = extinct.swap_remove(risen)
  }
}

pub fn check_houses(audit: Audit) {
  check_brands(audit)
  check_reigns(audit)
  check_restorations(audit.passages())
}

// With so few colors, the same House often comes back. Only a long reign's end is told.
data Reign { color: Int where 0 <= it <= 2, is_long: Bool }

test "no House falls twice with no restoration told, whatever the reigns" (reigns: [Reign; 8]) {
  var days = List<Sighting>()
  for reign in reigns {
    for tower in 0..if reign.is_long { 6 } else { 1 } {
      bottle = Bottle { color: Color.all[reign.color], grams: 400 + tower }
      days.push(Sighting { rains: [Rain { ..plain, works: [:bottle], bottle }] })
    }
  }

  check_restorations(book_of(days))
}

test "White the Ninth doesn't die twice" {
  expect Audit.new(325).saying("White the Ninth").size <= 1
}
