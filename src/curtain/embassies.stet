// The great embraces, which the curtain takes for embassies.
import ./calendar
import ./entries { Entry }
import ./memory { Memory, Recalled, Silence }
import ./plates
import ./quill { Quill }
import ./sights { Embrace, Reply }
import ./words { capitalized, count, times }

const whole_embrace = 5  // Any shorter, and it was cut off by the end of the Rain.

pub fn longest(rain: sights.Rain) -> Embrace {
  rain.embraces.max_by(embrace => embrace.seconds) else panic("this Rain had an embrace")
}

pub fn told(each: Recalled, take text: Text, take further_reason: Text? = none) -> Entry {
  Entry { day: each.day, text, subject: :embrace(each.place), further_reason }
}

pub table response(reply: Reply) -> Str {
  :bore_it => "stood quite still"
  :kicked  => "kicked"
  :shouted => "shouted"
}

fn the_first(known: Memory, each: Recalled) -> Entry {
  embrace = each.rain.embraces[0]
  leg = known.leg(each.rain.legs.look, embrace.side)
  text = "{leg} drew us to itself for the first time, on the {words.ordinal(each.day + 1)} day of "
    + "our hanging, and held us for {count(embrace.seconds, "drip")}, and "
    + "{response(embrace.reply)}. We had done nothing to invite it. From this we date all our "
    + "foreign relations."
  further_reason = "It was then that a leg drew us to itself for the first time, and from this we "
    + "date all our foreign relations."
  Entry { ..told(each, text, further_reason), plate: plates.of_first_embrace(known, each) }
}

fn has_sought_before(known: Memory, each: Recalled, side: sights.Side) -> Bool {
  known.rains.any(earlier => {
    earlier.day < each.day
      and earlier.rain.legs.look == each.rain.legs.look
      and earlier.rain.embraces.any(past => past.side == side)
  })
}

fn only_if(fits: Bool, take wording: Text) -> Text? {
  if fits { wording } else { none }
}

// The longest embrace of a year.
fn the_greatest(known: Memory, each: Recalled, edit pen: Quill) -> Entry {
  embrace = longest(each.rain)
  leg = known.leg(each.rain.legs.look, embrace.side)
  other = known.leg(each.rain.legs.look, embrace.side.other())
  is_other_in_rain = not each.rain.legs.marks.has(:bagged(embrace.side.other()))
  is_washing = not each.rain.is_long()
  again = if has_sought_before(known, each, embrace.side) { "again " } else { "" }
  (drips, answer) = (count(embrace.seconds, "drip"), response(embrace.reply))
  account = pen.pick_fitting("greatest", [
    "{leg} {again}sought our embrace, and was overcome, and {answer}. It was {drips} before it could bring itself to leave us.",
    "{leg} {again}sought our embrace, and was overcome, and {answer}. No other embrace of that year was longer than its {drips}.",
    "we were summoned by {leg}, and rose from the wall of the Basin, and went. We lay against it for {drips}, and it {answer}.",
    "{leg} sent for us without warning, and {answer} when we came. The audience lasted {drips}.",
    only_if(
      is_other_in_rain,
      "there was a great embrace of {drips}. {capitalized(leg)} {answer}, and {other} stood by as witness.",
    ),
    "{leg} could contain itself no longer, and took us about the calf, and {answer}. We remained {drips}.",
    "{leg} detained us {drips} on private business, in the course of which it {answer}.",
    "we crossed the Basin at the urgent request of {leg}, which {answer} at the sight of us. It kept us {drips}.",
    only_if(
      is_washing,
      "{leg} was taken with a longing for us while covered in soap, and {answer}, and held on for {drips}.",
    ),
    "we were received by {leg} for {drips}, from the ankle to the Knee. It {answer}.",
  ])
  moral = pen.pick_fitting("moral", [
    "We have observed that the legs feel these things deeply.",
    "Afterward it shook us off, so that it might have the joy of receiving us another day.",
    only_if(
      is_other_in_rain,
      "{capitalized(other)} attempted to come between us. We put this down to jealousy.",
    ),
    "No terms were proposed. We think it was too much moved.",
    "We were cold at the time, and have always thought the better of it for not minding.",
    "It then withdrew to the far side of the Basin to compose itself.",
    "We did not press our advantage.",
    "It hopped for some time afterward, which is their manner of thanksgiving.",
    "We clung, as courtesy required.",
    "The parting was slow, and was done a little at a time, from the top.",
    "We have never spoken of it, and record it now only because it is history.",
    "We ask the reader to consider what it is to be so wanted.",
  ])
  told(each, "{account} {moral}")
}

fn the_busiest(known: Memory, each: Recalled) -> Entry {
  text = "{known.pair(each.rain.legs.look)} sought us {times(each.rain.embraces.size)} in a single "
    + "Rain. Each time we were put back against the wall of the Basin, and each time we were sent "
    + "for again. This is called the Great Congress, and we do not know of any question that was "
    + "left undiscussed."
  told(each, text)
}

fn the_warmest(known: Memory, each: Recalled) -> Entry {
  embrace = each.rain.embraces[0]
  text = "the Rain fell scalding, and {known.leg(each.rain.legs.look, embrace.side)} turned red, "
    + "and in that condition approached us. We take the color to have been modesty. The embrace "
    + "was of {count(embrace.seconds, "drip")}, and we behaved throughout with delicacy."
  told(each, text)
}

fn the_slightest(known: Memory, each: Recalled) -> Entry {
  embrace = each.rain.embraces[0]
  text = "{known.leg(each.rain.legs.look, embrace.side)} touched us for only "
    + "{count(embrace.seconds, "drip")}, and {response(embrace.reply)}, and did not refer to it "
    + "again. A lesser historian would pass over this. We believe that it was a secret overture, "
    + "made without the knowledge of the other leg."
  told(each, text)
}

fn the_rivalry(known: Memory, each: Recalled) -> Entry {
  look = each.rain.legs.look
  (first, second) = (each.rain.embraces[0].side, each.rain.embraces[1].side)
  text = "{known.leg(look, first)} sought our embrace, and before that Rain was over "
    + "{known.leg(look, second)} had sought it also. We feared a war between them. But we had "
    + "shown no favor to either, and they were seen to leave the Basin together."
  told(each, text)
}

// The Long Silence, and the embrace that ended it.
fn the_silence(known: Memory) -> List<Entry> {
  some(Silence { start, ended_by: next }) = known.silence else return []
  days = next.day - start
  rains = known.rains.count(each => start <= each.day < next.day)
  silence = "there began the Long Silence. For {count(days, "day")}, and through "
    + "{count(rains, "Rain")}, no leg sought us."
  embrace = next.rain.embraces[0]
  took = if has_sought_before(known, next, embrace.side) { "took us back" } else { "came to us" }
  end = "the Long Silence was ended by {known.leg(next.rain.legs.look, embrace.side)}, which "
    + "{took} without explanation, and {response(embrace.reply)}. We asked for none."
  further_reason = "By this embrace the Long Silence was ended. We were given no explanation, and "
    + "asked for none."
  [Entry { day: start, text: silence, subject: :silence(days) }, told(next, end, further_reason)]
}

// The embassies so far, and the Rains with an embrace that are still free to be told of.
type Register { events: List<Entry> = [], untold: List<Recalled> }

// No day is told of twice.
fn Register.add(edit self, take event: Entry) {
  @untold.retain(each => each.day != event.day)
  @events.push(event)
}

// These are spread over the decade, by looking for each in different years.
fn curiosities(known: Memory, untold: [Recalled]) -> List<Entry> {
  var events = List<Entry>()
  single = untold.filter(each => each.rain.embraces is [only] and only.seconds >= whole_embrace)
  warm = single.filter(each => each.rain.heat is :scalding and calendar.year(each.day) <= 3)
  if warm.min_by(each => each.rain.embraces[0].seconds) is some(each) {
    events.push(the_warmest(known, each))
  }

  slight = single.filter(each => 4 <= calendar.year(each.day) <= 7)
  if slight.min_by(each => each.rain.embraces[0].seconds) is some(each) {
    events.push(the_slightest(known, each))
  }

  rivalry = untold.last_where(each => {
    each.rain.embraces is [first_embrace, second]
      and first_embrace.side != second.side
      and calendar.year(each.day) >= 8
  })

  if rivalry is some(each) { events.push(the_rivalry(known, each)) }
  events
}

// `others` are the other events of the decade, whose days are left to them.
pub fn chronicle(known: Memory, others: [Entry], edit pen: Quill) -> List<Entry> {
  embraced = known.rains.filter(each => each.rain.has_embrace())
  first = embraced.first() else return []
  var register = Register {
    untold: embraced.filter(each => not others.any(event => event.day == each.day)),
  }

  register.add(the_first(known, first))
  for event in the_silence(known) { register.add(event) }
  if register.untold.max_by(each => each.rain.embraces.size) is some(busy)
      and busy.rain.embraces.size > 2 {
    register.add(the_busiest(known, busy))
  }

  for year in 1..=calendar.years {
    of_year = embraced.filter(each => calendar.year(each.day) == year)
    greatest = of_year.max_by(each => longest(each.rain).seconds) else continue
    if register.untold.has(greatest) { register.add(the_greatest(known, greatest, edit pen)) }
  }

  register.events + curiosities(known, register.untold)
}
