// What the curtain remembers of ten years, and the names that it gives to legs.
import ./calendar
import ./sights { Call, Look, Rain, Side, Sighting }

// A Rain, and where to find it: `place` is its position among that day's.
pub data Recalled { day: Int, place: Int, rain: Rain }

pub fn embraces_in(rains: [Recalled]) -> Int { rains.sum(each => each.rain.embraces.size) }

// From the first Rain's day through the last one's.
pub fn days_spanned(rains: [Recalled]) -> Int { rains[rains.size - 1].day + 1 - rains[0].day }

// The Long Silence runs from the day `start` until the first embrace of the Rain that ended it.
pub data Silence { start: Int, ended_by: Recalled }

pub data Memory {
  days: List<Sighting>,
  rains: List<Recalled>,
  chief: Look,  // The pair that it has seen most, which needs no epithet.
  silence: Silence?,
}

// The longest run of Rains with no embrace. It has to come before the Small Legs, who seek the
// curtain without any Rain.
fn longest_silence(days: [Sighting], rains: [Recalled]) -> Silence? {
  first_grab = days.find_where(day => day.calls.has(Call { look: :very_small, deed: :grabbed }))
  embraced = rains.filter(each => {
    each.rain.has_embrace() and each.day < (first_grab else days.size)
  })

  gaps = List.filled_by(max(embraced.size - 1, 0), at => (embraced[at], embraced[at + 1]))
  (last, next) = try gaps.max_by(((before, after)) => after.day - before.day)
  if not rains.any(each => last.day < each.day < next.day) { return none }
  Silence { start: last.day + 1, ended_by: next }
}

pub fn Memory.new(take days: List<Sighting>) -> Memory {
  var rains = List<Recalled>()
  for day, sighting in days {
    for place, rain in sighting.rains { rains.push(Recalled { day, place, rain }) }
  }

  chief = Look.all.max_by(look => rains.count(each => each.rain.legs.look == look))
    else panic("there are looks")
  silence = longest_silence(days, rains)
  Memory { days, rains, chief, silence }
}

pub fn Memory.rains_of_year(self, year: Int) -> List<Recalled> {
  (start, end) = (calendar.first_day(year), calendar.first_day(year + 1))
  @rains.filter(each => start <= each.day < end)
}

pub fn Memory.rains_of(self, look: Look) -> List<Recalled> {
  @rains.filter(each => each.rain.legs.look == look)
}

pub fn Memory.days_when(self, holds: fn(Sighting) -> Bool) -> List<Int> {
  List.filled_by(@days.size, day => day).filter(day => holds(@days[day]))
}

pub fn Memory.days_of_call(self, call: Call) -> List<Int> { @days_when(day => day.calls.has(call)) }

table epithet(look: Look) -> Str {
  :freckled      => "Freckled"
  :furred        => "Furred"
  :scarred       => "Scarred"
  :long          => "Long"
  :stout         => "Stout"
  :inked         => "Illustrated"
  :bowed         => "Bowed"
  :arched        => "Arched"
  :veined        => "Marbled"
  :booted        => "Shod"
  :very_small    => "Small"
  :four_soft     => "Four Silent"
  :four_clicking => "Four Clicking"
}

pub table description(look: Look) -> Str {
  :freckled      => "freckled to the ankle"
  :furred        => "thickly furred"
  :scarred       => "crossed at the shin by an old scar"
  :long          => "so long that the Knee is hard to make out"
  :stout         => "short, and stout in the calf"
  :inked         => "marked above one ankle with a blue design that does not wash off"
  :bowed         => "bowed outward, so that the light shows between them"
  :arched        => "high in the arch and long in the toe"
  :veined        => "marbled with blue, and slow over the Rim"
  :booted        => "shod in thick brown hide"
  :very_small    => "very small, and creased at the ankle"
  :four_soft     => "thin, furred all over, and perfectly silent"
  :four_clicking => "shaggy, and loud upon the Tiles"
}

pub fn Memory.pair(self, look: Look) -> Text {
  if look == @chief { "the Elder Legs" } else { "the {epithet(look)} Legs" }
}

pub fn Memory.leg(self, look: Look, side: Side) -> Text {
  which = if side is :left { "Left" } else { "Right" }
  if look == @chief { "the {which} Leg" } else { "the {epithet(look)} {which}" }
}

test "the pair that's seen most needs no epithet" {
  often = Rain { legs: sights.Legs { look: :long } }
  once = Rain { legs: sights.Legs { look: :freckled } }
  known = Memory.new([Sighting { rains: [once, often] }, Sighting { rains: [often] }])
  expect [known.leg(:long, :left), known.leg(:freckled, :right)]
    == ["the Left Leg", "the Freckled Right"]
  expect known.rains_of(:long).map(each => (each.day, each.place)) == [(0, 1), (1, 0)]
}
