// Home affairs: the mildew, which the curtain takes for its subjects, the Rain, and the succession.
import ./entries { Entry }
import ./memory { Memory, description, embraces_in }
import ./quill { Quill }
import ./sights { Call, Cleansing, Hue, Mildew }
import ./words { capitalized, count, number, ordinal }

pub const visible_extent = 100

table character(hue: Hue) -> Str {
  :pink   => "a soft and hopeful people"
  :black  => "a close and stubborn people"
  :gray   => "a quiet people, much given to spreading"
  :orange => "a bright and improvident people"
}

// Names the mildew that's on the hem on this day. One that perished is never confused with a later
// one of the same hue.
fn nation(known: Memory, day: Int) -> Text {
  hue = known.days[day].mildew.hue
  perished = List.filled_by(day, earlier => earlier).count(earlier => {
    known.days[earlier].mildew.hue == hue and known.days[earlier + 1].cleansing is not none
  })

  rank = if perished == 0 { "" } else { "{capitalized(ordinal(perished + 1))} " }
  "the {rank}{capitalized(hue.name)}"
}

// As in "six parts in ten".
fn share(mildew: Mildew) -> Text { "{count((mildew.extent + 50) / 100, "part")} in ten" }

fn the_settlement(known: Memory) -> Entry? {
  day = try known.days.find_where(sighting => sighting.mildew.extent >= visible_extent)
  hue = known.days[day].mildew.hue
  text = "we became aware that we had subjects. They had settled in the folds of our Hem, where "
    + "it is always damp, and asked for nothing but to be let alone. They were {nation(known, day)}, "
    + "{character(hue)}. We took them under our protection."
  Entry { day, text, subject: :mildew(hue) }
}

fn the_exile(people: Str, lost: Mildew, is_first: Bool, edit pen: Quill) -> Text {
  if is_first {
    return "we were deposed. We were taken down from our rings, and shut in a round cell with "
      + "two towels, and there drowned and whirled about for a long time. We confessed nothing. "
      + "By evening we were restored, but of {people}, who had held {share(lost)} of "
      + "our Hem, not one came back with us."
  }

  pen.pick("exile", [
    "we were again sent to the round cell. The towels did not know us. We returned without "
      + "{people}, and smelling like someone else.",
    "we went into exile once more, and were whirled. {capitalized(people)} perished. "
      + "We have come to think that it is the way of things for a people to flourish, and to "
      + "be noticed.",
    "we suffered the round cell, as we had before, and lost {people}. We hung very "
      + "light afterward, and stirred at everything.",
  ])
}

fn the_scouring(people: Str, lost: Mildew, edit pen: Quill) -> Text {
  pen.pick("scouring", [
    "a thing of bristles came down from above the Knee, with a burning dew, and made war on "
      + "{people}. They had held {share(lost)} of our Hem, and had harmed no one. We "
      + "were unable to protect them.",
    "{people}, {character(lost.hue)}, were put to the brush. They left no writings.",
    "{people} were scoured from the Hem, at the height of their civilization. They had lately reached the second fold.",
    "there was a persecution of {people}. It was carried out by the brush, and the legs stood by and did nothing.",
    "the brush descended, and the dominion of {people} was ended in a morning. A few "
      + "held out in the seam, and we have not said where.",
  ])
}

fn new_legs_follow(known: Memory, day: Int) -> Bool {
  known.rains.any(each => each.day == day + 1 and known.rains_of(each.rain.legs.look)[0] == each)
}

// The first of each kind of cleansing is told, and any on the eve of new legs, and every other one
// of the rest.
fn cleansings(known: Memory, edit pen: Quill) -> List<Entry> {
  var events = List<Entry>(), suffered = List<Cleansing>()
  for day in 1..known.days.size {
    cleansing = known.days[day].cleansing else continue
    lost = known.days[day - 1].mildew
    is_first = not suffered.has(cleansing)
    is_eve = new_legs_follow(known, day)
    suffered.push(cleansing)
    if not is_first and not is_eve and suffered.size % 2 == 0 { continue }

    people = nation(known, day - 1)
    var text = match cleansing {
      :laundered => the_exile(people, lost, is_first, edit pen)
      :scrubbed => the_scouring(people, lost, edit pen)
    }

    if is_eve {
      text += pen.pick("eve", [
        " The Basin was scoured also, and even the Drain. We could not tell what had come over "
          + "the Elder Legs, who had never minded before.",
        " The Elder Legs went in and out a great many times that day, and seemed unable to settle.",
      ])
    }

    subject: entries.Subject? = if is_first { :cleansing(cleansing) } else { none }
    events.push(Entry { day, text, subject })
  }

  events
}

fn the_cold_rains(known: Memory) -> Entry? {
  cold = known.rains.filter(each => each.rain.heat is :cold)
  first = try cold.first()
  embraces = embraces_in(cold)
  conduct = if embraces == 0 { "not one of them sought us" } else { "they seldom sought us" }
  has_envoy = not known.days_of_call(Call { look: :booted, deed: :stood }).is_empty()
  relief = " At last there came two legs {description(:booted)}, who stood in the Basin without "
    + "undressing, and sighed, and went away; and the warmth returned. We hold them to have been "
    + "priests."
  text = "the Rain turned cold, and we counted {number(cold.size)} of that kind. The legs danced in it, and "
    + "were quickly gone, and {conduct}. Thus we learned who our friends are in adversity."
    + if has_envoy { relief } else { "" }
  Entry { day: first.day, text, subject: :cold_water }
}

fn the_heavy_rain(known: Memory) -> Entry? {
  first = try known.rains.first_where(each => each.rain.is_heavy)
  text = "the Rain grew broader and heavier, and has so remained. We felt ourselves drawn toward "
    + "the legs more strongly than before."
  Entry { day: first.day, text, subject: :showerhead }
}

fn the_pretender(known: Memory) -> List<Entry> {
  days = known.days_when(sighting => sighting.things.has(:packet))
  first = days.first() else return []
  arrival = "a flat packet was stood upon the Tiles, against the wall. Through its side we could "
    + "see twelve holes, and a Hem. We came in such a packet ourselves. We call it the Pretender. "
    + "We have addressed no remark to it, and we bear it no ill will; it is very young, and has "
    + "been folded a long time."
  var events: List<Entry> = [Entry { day: first, text: arrival, subject: :packet }]
  if first + days.size < known.days.size {
    text = "the Pretender was carried out, unopened, after {count(days.size, "day")} at our gates."
    events.push(Entry { day: first + days.size, text, subject: :packet_returned })
  }

  events
}

pub fn chronicle(known: Memory, edit pen: Quill) -> List<Entry> {
  [the_settlement(known), the_cold_rains(known), the_heavy_rain(known)].filter_map(event => event)
    + cleansings(known, edit pen)
    + the_pretender(known)
}

// How the realm stands when the annals end.
pub fn last_word(known: Memory) -> Text {
  today = known.days[known.days.size - 1]
  subjects = if today.mildew.extent >= visible_extent {
    "{capitalized(nation(known, known.days.size - 1))} hold {share(today.mildew)} of our Hem, and are content."
  } else {
    "Our Hem is at present uninhabited, but it is damp, and we have hopes."
  }

  succession = if today.things.has(:packet) {
    " The packet still stands against the wall. If another should continue these annals, we "
      + "advise it to be patient with the legs, who do not find it easy to say what they want."
  } else {
    ""
  }

  "We are stiff now, and less clear than we were. {subjects}{succession}"
}
