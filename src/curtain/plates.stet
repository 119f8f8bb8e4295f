// The moments that the curtain has chosen to have drawn, and what it saw at each.
pub module

import ./calendar
import ./memory { Memory, Recalled }
import ./realm
import ./sights { Color, Legs, Mildew, Side }
import ./words { capitalized, ordinal }

pub type Occasion =
  | first_embrace
  | tribute
  | jewels
  | fortress
  | robe
  | settlement
  | taking_hold
  | last_day

// A pair of legs, with the words that the book has for it.
pub data Pair {
  legs: Legs,
  name: Text,
  left: Text,
  right: Text,
  description: Text,
  distinguished: Side,  // The leg that has the scar or the design. It's one that's never robed.
}

pub fn Pair.leg(self, side: Side) -> Str {
  if side is :left { @left } else { @right }
}

// All that an engraver is told.
pub data Plate {
  occasion: Occasion,
  caption: Text,
  date: Text,
  pair: Pair? = none,
  is_raining: Bool = false,
  embraced: Side? = none,
  tower: Color? = none,
  jewels: Int = 0,
  has_fortress: Bool = false,
  mildew: Mildew? = none,
  has_pretender: Bool = false,
}

fn pair(known: Memory, legs: Legs) -> Pair {
  is_left_robed = known.rains.any(each => each.rain.legs.marks.has(:bagged(:left)))
  Pair {
    legs,
    name: known.pair(legs.look),
    left: known.leg(legs.look, :left),
    right: known.leg(legs.look, :right),
    description: memory.description(legs.look),
    distinguished: if is_left_robed { :right } else { :left },
  }
}

// The Basin as it was on that day, between Rains.
fn empty_basin(known: Memory, day: Int, occasion: Occasion, caption: Str) -> Plate {
  today = known.days[day]
  Plate {
    occasion,
    caption: capitalized(caption),
    date: "In the {calendar.season(day).name} of the {ordinal(calendar.year(day))} year",
    jewels: today.magnets,
    mildew: if today.mildew.extent >= realm.visible_extent { today.mildew } else { none },
    has_pretender: today.things.has(:packet),
  }
}

// The start of a Rain, with the Hem as those legs had rigged it.
internal fn of_rain(known: Memory, each: Recalled, occasion: Occasion, caption: Str) -> Plate {
  Plate {
    ..empty_basin(known, each.day, occasion, caption),
    pair: pair(known, each.rain.legs),
    is_raining: true,
    tower: each.rain.bottle?.color,
    has_fortress: each.rain.works.has(:clothespin),
  }
}

// Whatever carries the Hem to a leg has thrown any tower off it.
internal fn of_first_embrace(known: Memory, each: Recalled) -> Plate {
  side = each.rain.embraces[0].side
  caption = "{known.leg(each.rain.legs.look, side)} draws us to itself, and our foreign relations "
    + "begin."
  Plate { ..of_rain(known, each, :first_embrace, caption), embraced: side, tower: none }
}

internal fn of_taking_hold(known: Memory, day: Int) -> Plate {
  caption = "The Small Legs take hold of our Hem, and do not let go."
  Plate {
    ..empty_basin(known, day, :taking_hold, caption),
    pair: pair(known, Legs { look: :very_small }),
  }
}

internal fn of_last_day(known: Memory) -> Plate {
  day = known.days.size - 1
  state = if known.days[day].things.has(:packet) {
    "with the Pretender at our gates"
  } else {
    "and keep ourselves in readiness"
  }

  empty_basin(known, day, :last_day, "We hang on the last day of these annals, {state}.")
}
