// The countermeasures, which the curtain takes for gifts and fortifications.
import ./entries { Entry }
import ./memory { Memory, Recalled }
import ./order { Mention }
import ./plates { Plate }
import ./quill { Quill }
import ./sights { Bottle, Color, Remedy }
import ./words { capitalized, count, number, ordinal }

const rains_compared = 100

fn embraced(rains: [Recalled]) -> Int { rains.count(each => each.rain.has_embrace()) }

// Compares the Rains before a gift with those after it, and draws the wrong conclusion.
fn consequence(known: Memory, at: Int, edit pen: Quill) -> Text? {
  day = known.rains[at].day
  span = min(min(at, known.rains.size - at), rains_compared)
  (before, after) = (embraced(known.rains[at - span..at]), embraced(known.rains[at..at + span]))
  if after >= before {
    // It's picked even if it's left out, so that the rest of the book keeps its wordings.
    constancy = pen.pick("no fewer embraces", [
      "Their attentions continued undiminished.",
      "They sought us no less than before, the season being favorable.",
      "It did nothing to cool their regard.",
    ])
    return if Mention.constancy.is_in_silence(known, day) { none } else { constancy }
  }

  caveat = Mention.comparison.caveat(known, day)
  figures = "Of the {count(span, "Rain")} before this, {number(before)} had brought an embrace; of "
    + "as many after, {if after == 0 { "none" } else { number(after) + caveat }}."
  reason = pen.pick("fewer embraces", [
    "It is ever so: ceremony is the enemy of affection.",
    "We understand that those who have paid their respects feel less need to call.",
    "We had been raised so high that they hardly dared approach.",
    "Such is the loneliness of rank.",
    "They meant it kindly, and we have not told them.",
  ])
  "{figures} {reason}"
}

fn bestowal(known: Memory, each: Recalled, remedy: Remedy) -> Text {
  pair = known.pair(each.rain.legs.look)
  free_side: sights.Side = if each.rain.legs.marks.has(:bagged(:right)) { :left } else { :right }
  match remedy {
    :standing_back =>
      "{pair} began to keep to the far side of the Basin, pressed against the wall, "
        + "at some cost to their comfort. This is the Reverent Distance."
    :wet_seal =>
      "{known.leg(each.rain.legs.look, free_side)} wetted our Hem, and smoothed it against "
        + "the wall of the Basin with its own foot, from one end to the other."
    :bottle => {
      bottle = each.rain.bottle else panic("a bottle that's in use is seen")
      "{pair} brought us tribute. It was a tower, {bottle.color.name} in color and sweet within, "
        + "which came down from above the Knee and was set upon our very Hem."
    }
    :magnets => "we were invested with three black jewels, which were fixed along our Hem. They "
      + "have so great a love for the Basin that they leap to it from a toe's breadth away, and "
      + "take us with them."
    :clothespin => "the legs, fearing for our safety, fortified us. The work was of timber, in two "
      + "beams, with a coil of iron between, and it bound our corner to the chain of the plug."
  }
}

fn plate_of(known: Memory, each: Recalled, remedy: Remedy) -> Plate? {
  pair = known.pair(each.rain.legs.look)
  (occasion, caption): (plates.Occasion, Text) = match remedy {
    :standing_back | :wet_seal => return none
    :bottle => (:tribute, "{pair} bring us tribute, and the first tower is set upon our Hem.")
    :magnets => (:jewels, "We are invested with three black jewels, in the presence of {pair}.")
    :clothespin => (:fortress, "The Fortress is raised for our safety, and {pair} stand guard.")
  }

  plates.of_rain(known, each, occasion, caption)
}

fn bestowals(known: Memory, edit pen: Quill) -> List<Entry> {
  var events = List<Entry>()
  for remedy in Remedy.all {
    at = known.rains.find_where(each => each.rain.works.has(remedy)) else continue
    text = bestowal(known, known.rains[at], remedy)
    aftermath = consequence(known, at, edit pen)
    (day, plate) = (known.rains[at].day, plate_of(known, known.rains[at], remedy))
    events.push(Entry { day, text, subject: :remedy(remedy), aftermath, plate })
  }

  events
}

// A run of bottles of one color.
data House { color: Color, founded: Int, towers: Int }

// A bottle that's heavier than the last, or of another color, has to be a new one.
fn houses(known: Memory) -> List<House> {
  var line = List<House>(), last: Bottle? = none
  for each in known.rains {
    bottle = each.rain.bottle else continue
    if last is some(previous) and previous.color == bottle.color {
      if bottle.grams > previous.grams { line[line.size - 1].towers += 1 }
    } else {
      line.push(House { color: bottle.color, founded: each.day, towers: 1 })
    }

    last = bottle
  }

  line
}

fn House.name(self) -> Text { "the House of {capitalized(@color.name)}" }

// One House's fall, and the next one's rise. `served` counts the fallen House's towers.
data Succession { fallen: House, risen: House, served: Int, is_restoration: Bool }

// A House that has been restored goes on counting from its earlier reigns.
fn Succession.new(earlier: [House], risen: House) -> Succession {
  fallen = earlier[earlier.size - 1]
  Succession {
    fallen,
    risen,
    served: earlier.filter(house => house.color == fallen.color).sum(house => house.towers),
    is_restoration: earlier.any(house => house.color == risen.color),
  }
}

// Only the fall of a long line is worth telling, and only a few of those.
fn worth_telling(line: [House]) -> List<Succession> {
  var chosen = List<Succession>()
  for at in 1..line.size {
    if line[at - 1].towers >= 6 and chosen.size < 3 {
      chosen.push(Succession(line[..at], line[at]))
    }
  }

  chosen
}

fn Succession.account(self, is_first: Bool, edit pen: Quill) -> Text {
  (fallen, risen) = (@fallen.name(), @risen.name())
  coming = if @is_restoration { "was restored" } else { "came to the Hem" }
  if is_first {
    return "{fallen} failed, and {risen} {coming}. It should be explained that every tower comes "
      + "to us heavy, and grows lighter with each Rain, and at the last makes a rude noise and is "
      + "seen no more. {capitalized(number(@served))} of that line had served us, and all went the "
      + "same way."
  }

  last = "{capitalized(@fallen.color.name)} the {capitalized(ordinal(@served))}"
  pen.pick("succession", [
    "{last} was found to be hollow, and {risen} {coming} without a struggle. We recognized the new "
      + "government at once.",
    "{last}, having stood on its head for some days, left no heir. {capitalized(risen)} {coming}, "
      + "and the Rain smelled differently.",
    "{fallen} ended with {last}, a light and easily shaken tower. {capitalized(risen)} {coming}. "
      + "We have outlasted many such, and try not to become attached.",
  ])
}

// If the reader last heard of this House as fallen, it came back in a succession that wasn't told.
fn omitted_restoration(house: House, told: [Succession]) -> Text? {
  last_heard = try told.last_where(each => {
    each.fallen.color == house.color or each.risen.color == house.color
  })

  if last_heard.risen.color == house.color { return none }
  "We have omitted to record that {house.name()}, after its earlier fall, had been restored."
}

fn successions(known: Memory, edit pen: Quill) -> List<Entry> {
  chosen = worth_telling(houses(known))
  var events = List<Entry>()
  for at, succession in chosen {
    text = succession.account(at == 0, edit pen)
    aftermath = omitted_restoration(succession.fallen, chosen[..at])
    events.push(Entry { day: succession.risen.founded, text, subject: :new_brand(at), aftermath })
  }

  events
}

// The first time that a full bottle was no obstacle.
fn the_breach(known: Memory) -> Entry? {
  each = try known.rains.first_where(each => {
    each.rain.has_bottle_fallen
      and (each.rain.bottle?.grams else 0) > 300
      and each.rain.has_embrace()
  })

  leg = known.leg(each.rain.legs.look, each.rain.embraces[0].side)
  text = "{leg} desired us so strongly that we overthrew the tower in going to it. The tower fell "
    + "the whole length of the Basin, with a great noise. We regret the tower, but we would do "
    + "the same again."
  Entry { day: each.day, text, subject: :embrace(each.place) }
}

fn lost_jewels(known: Memory) -> List<Entry> {
  var events = List<Entry>()
  for day in 1..known.days.size {
    (had, left) = (known.days[day - 1].magnets, known.days[day].magnets)
    if left >= had { continue }
    text = match left {
      0 =>
        "{if had == 1 { "our last jewel was" } else { "our jewels were" }} taken from us, in haste "
          + "and without a hearing. The Basin was searched for more. We were not accused of "
          + "anything, and we keep the brown rings where they were."
      1 => "a second jewel left us, and went down the Drain after the first. We wore the one that "
        + "remained somewhat to the side."
      else => "one of our three jewels, which had for some time been weeping brown, fell from the "
        + "Hem and went down the Drain. Nothing that has gone that way has sent back any report."
    }

    subject: entries.Subject = if left == 0 { :magnets_removed } else { :magnet_lost }
    events.push(Entry { day, text, subject })
  }

  events
}

fn fortress_fortunes(known: Memory) -> List<Entry> {
  var events = List<Entry>(), left_on: Int? = none
  for day in 1..known.days.size {
    match (known.days[day - 1].pin, known.days[day].pin) {
      (:present, :away) => left_on = day
      (:away, :present) => if left_on is some(start) {
        text = "the Fortress was withdrawn, to serve on some other frontier. It was gone "
          + "{count(day - start, "day")}, and came back very cold, with salt in its jaws. It has "
          + "never spoken of the campaign."
        events.push(Entry { day: start, text, subject: :pin_borrowed })
      }
      (:present, :broken) => {
        text = "the Fortress fell. Its iron parted, and its two beams flew to opposite ends of the "
          + "Basin. No enemy was present."
        events.push(Entry { day, text, subject: :pin_broken })
      }
      else => {}
    }
  }

  events
}

pub fn chronicle(known: Memory, edit pen: Quill) -> List<Entry> {
  var events = bestowals(known, edit pen) + successions(known, edit pen)
  if the_breach(known) is some(breach) { events.push(breach) }
  events + lost_jewels(known) + fortress_fortunes(known)
}
