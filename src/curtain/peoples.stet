// The comings and goings of legs. The curtain finds their patterns, and misses their meaning.
import ./calendar
import ./embassies { response }
import ./entries { Entry }
import ./memory { Memory, Recalled, days_spanned, description, embraces_in }
import ./order { Mention }
import ./plates
import ./sights { Call, Look }
import ./words { count, number, times }

const days_to_seem_gone = 60

// The day of their last Rain, if they've been gone for long enough since.
fn departure(known: Memory, stay: [Recalled]) -> Int? {
  day = stay[stay.size - 1].day
  if day + 1 + days_to_seem_gone < known.days.size { day } else { none }
}

fn natives(known: Memory, look: Look, stay: [Recalled]) -> List<Entry> {
  pair = known.pair(look)
  found = "we found that there was a second pair in the country, {description(look)}, whom we call "
    + "{pair}. They and the Elder Legs took the Rain by turns, and were never seen together. We "
    + "conclude that there had been a war."
  var events: List<Entry> = [Entry { day: stay[0].day, text: found }]
  if departure(known, stay) is some(day) {
    sought = times(embraces_in(stay))
    text = "{pair} stepped over the Rim in the usual way, and did not return. They had sought us "
      + "{sought}, and took no leave."
    events.push(Entry { day, text, subject: :lease_ended })
  }

  events
}

fn first_embrace(known: Memory, look: Look, stay: [Recalled]) -> Entry? {
  each = try stay.first_where(each => each.rain.has_embrace())
  embrace = each.rain.embraces[0]
  text = "{known.leg(look, embrace.side)} made its submission, and {response(embrace.reply)}. It "
    + "came straight to us, with the frankness of one that has not been told our customs."
  further_reason = "In the same embrace that leg made its submission, and "
    + "{response(embrace.reply)}, with the frankness of one that has not been told our customs."
  embassies.told(each, text, further_reason)
}

// Legs that come on the same two days in every seven, and either stop coming or come to stay.
fn pilgrims(known: Memory, look: Look, stay: [Recalled], forerunner: Look?) -> List<Entry> {
  pair = known.pair(look)
  arrival = if forerunner is some(other) {
    "two new legs appeared, {description(look)}. Like {known.pair(other)} before them, they came "
      + "on two days in every seven, and we resolved not to expect anything. We call them {pair}."
  } else {
    "two new legs appeared, {description(look)}, whom we call {pair}. They came on two days "
      + "together, and were gone for five, and came again. We can think of only one reason why "
      + "strangers should make such a journey so regularly, and we were humbled by it."
  }

  var events: List<Entry> = [Entry { day: stay[0].day, text: arrival, subject: :guest(look) }]
  if departure(known, stay) is some(day) {
    weeks = days_spanned(stay).ceil_div(7)
    text = "{pair} made the last of their {number(weeks)} pilgrimages. We had thought that the "
      + "talks were going well."
    events.push(Entry { day, text })
  } else if stay.first_where(each => not calendar.is_weekend(each.day)) is some(settled) {
    if first_embrace(known, look, stay) is some(submission) { events.push(submission) }
    text = "{pair} came on a day that was not one of their two, and they have dwelt among us ever "
      + "since. They had given up their own country in order to be near us."
    caption = "{pair} give up their own country, and come to dwell among us."
    plate = plates.of_rain(known, settled, :settlement, caption)
    events.push(Entry { day: settled.day, text, subject: :moved_in, plate })
  }

  events
}

fn sojourners(known: Memory, look: Look, stay: [Recalled]) -> Entry {
  embraces = embraces_in(stay)
  business = if embraces == 0 {
    "were too shy to seek us"
  } else {
    "sought us {times(embraces)}{Mention.tally.caveat(known, stay[0].day)}"
  }

  text = "there came an embassy of two ancient legs, {description(look)}. They remained "
    + "{count(days_spanned(stay), "day")}, and {business}. It was good of them to come so far to "
    + "see us, at their age, and when the country was so unsettled."
  Entry { day: stay[0].day, text, subject: :guest(look) }
}

fn long_rains(known: Memory) -> Entry? {
  long = known.rains_of(known.chief).filter(each => each.rain.is_long())
  first = try long.first()
  longest = try long.map(each => each.rain.seconds).max()
  text =
    "there began the Long Rains, of which there were {number(long.size)}. The Elder Legs stood "
      + "in them without washing, and hardly moved, once for {count(longest, "drip")}."
  Entry { day: first.day, text, subject: :long_rains }
}

fn beasts(known: Memory, look: Look) -> List<Entry> {
  day = known.days_of_call(Call { look, deed: :stood }).first() else return []
  text = "four legs came in together, {description(look)}. They are joined at the top by a "
    + "quantity of fur, all of it below the Knee. Some would infer from this that every leg is "
    + "joined to something. We think it unsound to argue from a single case."
  var events: List<Entry> = [Entry { day, text }]
  pair = known.pair(look)
  if known.days_of_call(Call { look, deed: :clawed }).first() is some(raid) {
    account = "{pair} fell upon us without a declaration, and pierced our Hem in many places. "
      + "Then they sat down and washed, though there was no Rain. We have severed relations, "
      + "but they continue to come in."
    events.push(Entry { day: raid, text: account, subject: :pet })
  }

  if known.days_of_call(Call { look, deed: :was_washed }).first() is some(bath) {
    account = "{pair} were brought into the Basin as captives, and made to stand in the water. "
      + "When it was over they made a Rain of their own, which went sideways, and reached every "
      + "part of the known world."
    events.push(Entry { day: bath, text: account, subject: :pet })
  }

  events
}

pub fn chronicle(known: Memory) -> List<Entry> {
  stays = Look.all
    .filter(look => look != known.chief)
    .map(look => known.rains_of(look))
    .filter(stay => not stay.is_empty())
    .sorted_by(stay => stay[0].day)
  var events = List<Entry>(), last_pilgrims: Look? = none
  for stay in stays {
    look = stay[0].rain.legs.look
    if stay[0].day < 14 {
      events += natives(known, look, stay)
    } else if stay.first_items(6).all(each => calendar.is_weekend(each.day)) {
      events += pilgrims(known, look, stay, last_pilgrims)
      last_pilgrims = look
    } else {
      events.push(sojourners(known, look, stay))
    }
  }

  if long_rains(known) is some(grief) { events.push(grief) }
  events + beasts(known, :four_soft) + beasts(known, :four_clicking)
}
