// All that a shower curtain can see and feel, from the knee down.
pub module

pub type Side = left | right

pub fn Side.other(self) -> Side {
  if self is :left { :right } else { :left }
}

// What a leg does about an embrace.
pub type Reply = bore_it | kicked | shouted

pub data Embrace { side: Side, seconds: Size, reply: Reply }

pub type Remedy = standing_back | wet_seal | bottle | magnets | clothespin

// What tells one pair of legs from another. No two pairs in a house look alike.
pub type Look =
  | freckled
  | furred
  | scarred
  | long
  | stout
  | inked
  | bowed
  | arched
  | veined
  | booted
  | very_small
  | four_soft
  | four_clicking

// What shows on a pair of legs for a while.
pub type Mark = bagged(Side) | wasted(Side) | tanned | painted | muddy | flecked | swollen

pub data Legs { look: Look, marks: List<Mark> = [] }

pub type Color = green | white | blue | amber | violet | red

pub type Hue = pink | black | gray | orange

// `extent` is the share of the hem that the mildew covers, in thousandths.
pub data Mildew { hue: Hue, extent: Int where 0 <= it <= 1000 }

pub type Cleansing = scrubbed | laundered

// Between showers, the clothespin is left on the tub's rim.
pub type PinState = away | present | broken

// What a pair of legs does when it comes in without taking a shower.
pub type Deed = stood | dangled | grabbed | tore_ring | hid | clawed | was_washed

pub data Call { look: Look, deed: Deed }

// What lies on the floor, or in the tub.
pub type Thing = sand | confetti | duck | packet

pub type Heat = cold | warm | scalding

pub data Bottle { color: Color, grams: Int }

// A shower, as the curtain knows it.
pub data Rain {
  legs: Legs,
  seconds: Int = 400,
  heat: Heat = :warm,
  is_heavy: Bool = false,
  works: List<Remedy> = [],
  bottle: Bottle? = none,  // The bottle is only seen when it's stood on the hem.
  has_bottle_fallen: Bool = false,
  embraces: List<Embrace> = [],
}

pub fn Rain.has_embrace(self) -> Bool { not @embraces.is_empty() }

// One of the Long Rains, in which the legs only stand.
pub fn Rain.is_long(self) -> Bool { @seconds > 900 }

pub data Sighting {
  rains: List<Rain> = [],
  calls: List<Call> = [],
  things: List<Thing> = [],
  mildew: Mildew = Mildew { hue: :pink, extent: 0 },
  cleansing: Cleansing? = none,
  magnets: Int = 0,
  pin: PinState = :away,
}
