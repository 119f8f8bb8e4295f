// A leg, as the book describes it. It's drawn about the middle of its heel, with the foot turned
// out toward +x, and is mirrored for the other side.
import markup
import /src/curtain/plates { Pair }
import /src/curtain/sights { Look, Mark, Side }
import ./curtain { Point }
import ./svg { circle, group, path }

// `knee`, `calf` and `ankle` are half of the leg's width there. `bow` is how far it bends outward.
pub data Build {
  height: Int = 305,
  knee: Int = 28,
  calf: Int = 36,
  ankle: Int = 17,
  bow: Int = 0,
  arch: Int = 3,
  foot: Int = 78,
}

pub table build(look: Look) -> Build {
  :long       => Build { height: 385, knee: 21, calf: 26, ankle: 13 }
  :stout      => Build { height: 235, knee: 37, calf: 53, ankle: 23, foot: 74 }
  :bowed      => Build { knee: 25, calf: 31, bow: 38 }
  :arched     => Build { knee: 25, calf: 32, ankle: 14, arch: 22, foot: 100 }
  :very_small => Build { height: 122, knee: 22, calf: 26, ankle: 17, arch: 0, foot: 46 }
  else        => Build {}
}

fn marked(usual: Build, marks: [Mark], side: Side) -> Build {
  var shape = usual
  if marks.has(:swollen) { shape.ankle += 10 }
  if marks.has(:bagged(side)) { shape.foot = 56 }  // It's drawn in, to fit the robe.
  if marks.has(:wasted(side)) {
    (shape.calf, shape.ankle) = (usual.knee - 4, usual.ankle - 3)
  }

  shape
}

// The leg's middle and half of its width, this many hundredths of the way up to the knee.
data Section { middle: Int, y: Int, half: Int }

fn Build.section(self, level: Int) -> Section {
  stations = [(0, @ankle), (22, @ankle), (66, @calf), (88, @knee - 2), (100, @knee), (200, @knee)]
  at = stations.find_where(((station, _)) => station > level) else panic("it's lost in the steam")
  ((low, below), (high, above)) = (stations[at - 1], stations[at])
  bend = max(level - 15, 0)
  Section {
    middle: @bow * bend * (110 - bend) / 3025,
    y: -@height * level / 100,
    half: below + (above - below) * (level - low) / (high - low),
  }
}

// A point on the skin. `across` runs from -100 at the inner edge to 100 at the outer.
fn Build.at(self, level: Int, across: Int) -> Point {
  cut = @section(level)
  Point { x: cut.middle + cut.half * across / 100, y: cut.y }
}

// A smooth line through the points.
fn curve(points: [Point]) -> Text {
  var line = "M{points[0].x} {points[0].y}"
  for at in 1..points.size {
    (before, from) = (points[max(at - 2, 0)], points[at - 1])
    (to, after) = (points[at], points[min(at + 1, points.size - 1)])
    line += "C{from.x + (to.x - before.x) / 6} {from.y + (to.y - before.y) / 6} "
      + "{to.x - (after.x - from.x) / 6} {to.y - (after.y - from.y) / 6} {to.x} {to.y}"
  }

  line
}

fn Build.outline(self) -> Text {
  levels = [112, 100, 88, 66, 44, 26]
  foot = [
    (@ankle + 5, -@height / 8 - 8),
    ((@ankle + @foot) / 2, -26 - @arch / 2),
    (@foot - 8, -17),
    (@foot - 6, -1),
    (@foot - 30, 2),
    (@foot / 4, -@arch),
    (4 - @ankle, 2),
    (-6 - @ankle, -9),
    (-1 - @ankle, -@height / 8 - 2),
  ]
  curve(
    levels.map(level => @at(level, 100))
      + foot.map(((x, y)) => Point { x, y })
      + levels.reversed().map(level => @at(level, -100))
  )
}

fn Build.toes(self, is_painted: Bool) -> Html {
  length = @foot / 4 + @arch / 3
  group("toes", List.filled_by(5, toe => {
    (x, y) = (@foot - length - toe * 4 + 8, -21 + toe * 5)
    nail = circle(if is_painted { "nail painted" } else { "nail" }, x + length - 2, y + 4, 2)
    Html.join([path("skin toe", "M{x} {y}l{length - 2} 0a4 4 0 0 1 0 8l{2 - length} -1"), nail])
  }))
}

fn Build.shading(self) -> Html {
  var strokes = ""
  for level in 18..108 by 600 / @height + 1 {
    (from, to) = (@at(level, -96), @at(level, -45 - level % 3 * 8))
    strokes += "M{from.x} {from.y}Q{(from.x + to.x) / 2} {to.y + 4} {to.x} {to.y + 4}"
  }

  knee = @at(94, 0)
  path("fine", "{strokes}M{knee.x - 11} {knee.y}q11 14 22 0M{knee.x - 6} {knee.y + 12}q6 5 12 0")
}

// Points all over the leg from the ankle up, which are the same in every plate.
fn Build.scattered(self, how_many: Int, highest: Int = 104) -> List<Point> {
  List.filled_by(how_many, at => {
    @at(19 + at * (highest - 19) / how_many, (at * at * 31 + at * 113) % 171 - 85)
  })
}

fn spots(class: Str, points: [Point], radius: Int) -> Html {
  group(class, points.map(point => circle("spot", point.x, point.y, radius + point.y.abs() % 2)))
}

fn strokes(class: Str, points: [Point], stroke: Str) -> Html {
  path(class, points.map(point => "M{point.x} {point.y}{stroke}").join(""))
}

const swallow = "m-14 -12q10 -2 14 9q4 -11 14 -9q-7 4 -8 13l5 15l-11 -9l-11 9l5 -15q-1 -9 -8 -13z"
const scar = "m-24 -20l48 40m-44 -27l9 -11m1 19l9 -11m1 19l9 -11m1 19l9 -11"

// What tells this pair from others of the same build. A scar or a design is on one leg only.
fn Build.features(self, look: Look, is_distinguished: Bool) -> List<Html> {
  match look {
    :freckled => [spots("freckles", @scattered(120), 1)]
    :furred => [strokes("fur", @scattered(230), "q5 3 3 11")]
    :scarred if is_distinguished => [strokes("scar", [@at(56, 0)], scar)]
    :inked if is_distinguished => [strokes("design", [@at(43, 0)], swallow)]
    :veined => [strokes("veins", @scattered(16, 90), "q-7 9 0 16t-2 18")]
    :very_small => [strokes("creases", [@at(26, -90), @at(33, -90)], "q15 8 31 0")]
    else => []
  }
}

fn Build.blemishes(self, marks: [Mark]) -> List<Html> {
  var parts = List<Html>()
  if marks.has(:muddy) { parts.push(spots("mud", @scattered(46, 70), 4)) }
  if marks.has(:flecked) { parts.push(spots("flecks", @scattered(25), 3)) }
  parts
}

// A bag, which is gathered under the knee by two bands.
fn Build.robe(self) -> Html {
  tied = min(82, 27_500 / @height)  // On the longest legs, the knee itself is in the steam.
  var outer = List<Point>(), inner = List<Point>(), wrinkles = ""
  for (level, slack) in [(tied, 3), (tied - 9, 14), (55, 10), (45, 17), (33, 15), (20, 22)] {
    Section { middle, y, half } = @section(level)
    outer.push(Point { x: middle + half + slack, y })
    inner.push(Point { x: middle - half - slack * 3 / 4, y })
    wrinkles += "M{middle - half} {y + 8}l{half} 16l{half / 2} -3M{middle + half} {y + 14}l-13 15"
  }

  foot = [(62, -32), (70, -6), (48, 9), (8, 7), (-@ankle - 9, 8), (-@ankle - 14, -18)]
  Section { middle, y, half } = @section(tied)
  (left, across) = (middle - half - 4, 2 * half + 8)
  group("robe", [
    path("bag bold", curve(outer + foot.map(((x, up)) => Point { x, y: up }) + inner.reversed())),
    path("fine", wrinkles),
    path("bag", "M{left} {y}l-9 -19l16 6l7 -10l{half - 10} 9l{half - 10} -9l7 10l16 -6l-9 19z"),
    path(
      "bands",
      "M{left} {y}q{across / 2} 7 {across} 0M{left - 1} {y + 9}q{across / 2} 7 {across + 2} 0",
    ),
  ])
}

const hem_level = 27

// The wet curtain, which comes from the outer side and is plastered round the calf.
fn Build.embrace(self) -> Html {
  (low, high) = (@at(hem_level, 100), @at(hem_level + 9, 100))
  wrapped = [82, 66, 44, hem_level].map(level => @at(level, -112))
  (top, end) = (wrapped[0], wrapped[3])
  sweep = "Q{low.x} {low.y + 14} {low.x + 34} {low.y - 16}"
  var creases = ""
  for fold in 0..7 {
    from = @at(38 + fold * 6, -105)
    creases += "M{from.x} {from.y}Q{150 - fold * 12} {from.y - 10} {176 - fold * 19} -400"
  }

  group("embrace", [
    path(
      "plastic bold",
      "{curve(wrapped)}{sweep}" + "Q186 -200 186 -400H52Q50 {top.y - 24} {top.x} {top.y}z",
    ),
    path("fine", creases),
    path("band", "M{end.x} {end.y}{sweep}l8 -24Q{high.x} {high.y + 14} {end.x - 4} {high.y}z"),
  ])
}

// Where the Hem meets a leg that embraces it.
pub fn shin(look: Look, heel: Point) -> Point {
  Point { x: heel.x, y: heel.y + build(look).section(hem_level).y }
}

// One of the lesser pair of feet, which comes down from the steam and bunches the Hem in its toes.
pub fn lesser_foot(side: Side, hem: Point) -> Html {
  fingers = List.filled_by(
    4,
    at => path("skin toe", "M{at * 8 - 16} -8v{17 - (at * 2 - 3).abs()}a4 4 0 0 0 8 0V-8"),
  )
  svg.placed("grip fair", "translate({hem.x} {hem.y}) scale({outward(side)} 1)", [
    path("band", "M-34 -17L-8 -6H8L34 -17V12L20 24L0 17L-20 24L-34 12z"),
    path("fine", "M-34 -6L-16 2M34 -6L16 2M-20 24l9 -14M20 24l-9 -14"),
    path(
      "skin",
      "M-52 -110Q-36 -56 -15 -36q-4 7 -3 12q-13 6 -11 19q6 5 13 -5V-6H16q4 -20 -4 -36Q6 -76 -14 -116z",
    ),
    path("fine", "M-15 -36q14 2 27 -6"),
    Html.join(fingers),
  ])
}

// The legs face the reader, so the left one is on the reader's right.
pub table outward(side: Side) -> Int {
  :left  => 1
  :right => -1
}

fn tone(marks: [Mark], side: Side) -> Str {
  if marks.has(:wasted(side)) { "pale" } else if marks.has(:tanned) { "tanned" } else { "fair" }
}

pub fn leg(pair: Pair, side: Side, heel: Point, is_embraced: Bool) -> Html {
  (look, marks) = (pair.legs.look, pair.legs.marks)
  shape = marked(build(look), marks, side)
  is_robed = marks.has(:bagged(side))
  var parts = [path("skin", shape.outline()), shape.shading()][..]
    + shape.features(look, side == pair.distinguished)
    + shape.blemishes(marks)
  parts.push(if is_robed { shape.robe() } else { shape.toes(marks.has(:painted)) })
  if is_embraced { parts.push(shape.embrace()) }
  place = "translate({heel.x} {heel.y}) scale({outward(side)} 1)"
  svg.placed("leg {side.name} {tone(marks, side)}", place, parts)
}
