// Draws a plate. The engraver has never seen the bathroom, and knows only what the plate says.
pub module

import markup
import unicode/wrapping
import /src/curtain/plates { Pair, Plate }
import /src/curtain/sights { Side }
import /src/curtain/words { capitalized }
import ./curtain { Hem, Point }
import ./descriptions
import ./legs
import ./room
import ./svg { Picture, rect }
import ./things

const style: Html = embed "style.html"
const caption_columns = 46

// These are hundredths of the way along the Hem, where no leg stands in front of them. The book
// has the last jewel worn to the side.
fn jewel_places(jewels: Int) -> List<Int> {
  if jewels == 1 { [20] } else { copy [51, 20, 83][..jewels] }
}

fn adorned(hem: Hem, plate: Plate) -> List<Html> {
  var parts: List<Html> = [hem.drawn()]
  if plate.mildew is some(mildew) { parts.push(hem.mildewed(mildew)) }
  for place in jewel_places(plate.jewels) { parts.push(things.jewel(hem.along(place))) }
  if plate.has_fortress { parts.push(things.fortress(hem.along(99))) }
  if plate.tower is some(color) {
    spot = hem.along(8)
    parts.push(things.tower(color, Point { x: spot.x, y: spot.y + 16 }))
  }

  parts
}

const label_width = 284

// A leg's name, on a tablet that lies on the Tiles, with a line to its heel.
fn label(name: Str, side: Side, center: Int, heel: Point) -> Html {
  x = center + legs.outward(side) * (label_width / 2 + 8)
  svg.group("label {side.name}", [
    svg.path("leader", "M{heel.x} {heel.y + 6}L{center + legs.outward(side) * 90} 558"),
    rect("paper", x - label_width / 2, 558, label_width, 34),
    svg.words(capitalized(name), x, 583, 22, "name"),
  ])
}

// `ground` is midway between the heels. A robed leg is held off it.
fn heel(pair: Pair, side: Side, ground: Point) -> Point {
  stride = if pair.legs.look is :very_small { 33 } else { 68 }
  lift = if pair.legs.marks.has(:bagged(side)) { 24 } else { 0 }
  Point { x: ground.x + legs.outward(side) * stride, y: ground.y - lift }
}

fn standing(pair: Pair, ground: Point, embraced: Side?) -> List<Html> {
  Side.all.flat_map(side => {
    at = heel(pair, side, ground)
    [legs.leg(pair, side, at, embraced == side), label(pair.leg(side), side, ground.x, at)]
  })
}

// The steam comes down to just above the knees.
fn steam_over(pair: Pair?, ground: Point) -> Html {
  knee = pair.map(each => ground.y - legs.build(each.legs.look).height - 22)
  room.steam(ground.x, knee else 0)
}

fn in_the_rain(plate: Plate) -> List<Html> {
  ground = Point { x: 407, y: 466 }
  var hem = Hem.hanging(142, 432, 52)
  if plate.pair is some(pair) and plate.embraced is some(side) {
    hem = hem.gathered_to(legs.shin(pair.legs.look, heel(pair, side, ground)), legs.outward(side))
  }

  // A robed leg won't stand in the Rain.
  marks = plate.pair?.legs.marks else []
  left = if marks.has(:bagged(:right)) { ground.x + 14 } else { 262 }
  right = if marks.has(:bagged(:left)) { ground.x - 14 } else { 580 }
  var parts = [room.open_basin()][..] + adorned(hem, plate) + [room.rain(left, right)]
  if plate.pair is some(pair) { parts += standing(pair, ground, plate.embraced) }
  parts + [steam_over(plate.pair, ground)]
}

fn between_rains(plate: Plate) -> List<Html> {
  ground = Point { x: 350, y: 540 }
  hem = Hem.hanging(150, 476, 40)
  var parts = [room.whole_basin()][..] + adorned(hem, plate)
  if plate.has_pretender { parts.push(things.pretender(Point { x: 688, y: 516 })) }
  if plate.pair is some(pair) { parts += standing(pair, ground, plate.embraced) }
  if plate.occasion is :taking_hold {
    parts += [legs.lesser_foot(:right, hem.along(21)), legs.lesser_foot(:left, hem.along(79))]
  }

  parts + [steam_over(plate.pair, ground)]
}

fn scene(plate: Plate) -> List<Html> {
  [room.tiles()][..] + if plate.is_raining { in_the_rain(plate) } else { between_rains(plate) }
}

fn inscription(number: Int, caption: [Text], date: Str) -> List<Html> {
  [svg.words("PLATE {number}", 400, 638, 22, "heading")]
    + List.filled_by(caption.size, at => svg.words(caption[at], 400, 676 + at * 35, 28, "caption"))
    + [svg.words("{date}.", 400, 682 + caption.size * 35, 24, "date")]
}

pub fn engrave(plate: Plate, number: Int) -> Picture {
  caption = wrapping.at_spaces(plate.caption, F64(caption_columns), word => F64(word.char_count()))
  height = 720 + caption.size * 35
  framed: Html = "<g clip-path=\"url(#scene)\">\n{Html.join(scene(plate))}</g>\n"
  borders = [rect("bold", 30, 30, 740, 570), rect("fine", 16, 16, 768, height - 32)]
  body = [rect("sheet", 0, 0, svg.width, height), framed][..]
    + borders
    + inscription(number, caption, plate.date)
  svg.picture("Plate {number}", descriptions.of(plate), height, style, body)
}
