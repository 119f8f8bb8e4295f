// Draws a plate. The engraver has never seen the bathroom, and knows only what the plate says.
pub module

import markup
import unicode/wrapping
import /src/curtain/plates { Plate }
import ./curtain { Hem, Point }
import ./descriptions
import ./room
import ./svg { Picture, rect, words }
import ./things

const style: Html = embed "style.html"
const height = 790
const caption_columns = 46

// These are hundredths of the way along the Hem, where no leg stands in front of them.
const jewel_places = [51, 20, 83]

fn adorned(hem: Hem, plate: Plate) -> List<Html> {
  var parts: List<Html> = [hem.drawn()]
  if plate.mildew is some(mildew) { parts.push(hem.mildewed(mildew)) }
  for place in jewel_places[..plate.jewels] { parts.push(things.jewel(hem.along(place))) }
  if plate.has_fortress { parts.push(things.fortress(hem.along(99))) }
  if plate.tower is some(color) {
    spot = hem.along(8)
    parts.push(things.tower(color, Point { x: spot.x, y: spot.y + 16 }))
  }

  parts
}

fn in_the_rain(plate: Plate) -> List<Html> {
  [room.open_basin()][..]
    + adorned(Hem.hanging(142, 432, 52), plate)
    + [room.rain(262, 580), room.steam(410, 0)]
}

fn between_rains(plate: Plate) -> List<Html> {
  var parts = [room.whole_basin()][..] + adorned(Hem.hanging(150, 466, 40), plate)
  if plate.has_pretender { parts.push(things.pretender(Point { x: 688, y: 516 })) }
  parts + [room.steam(350, 0)]
}

fn scene(plate: Plate) -> List<Html> {
  [room.tiles()][..] + if plate.is_raining { in_the_rain(plate) } else { between_rains(plate) }
}

fn inscription(plate: Plate, number: Int) -> List<Html> {
  lines = wrapping.at_spaces(plate.caption, F64(caption_columns), word => F64(word.char_count()))
  [words("PLATE {number}", 400, 638, 22, "heading")]
    + List.filled_by(lines.size, at => words(lines[at], 400, 676 + at * 35, 28, "caption"))
    + [words("{plate.date}.", 400, 752, 24, "date")]
}

pub fn engrave(plate: Plate, number: Int) -> Picture {
  framed: Html = "<g clip-path=\"url(#scene)\">\n{Html.join(scene(plate))}</g>\n"
  borders = [rect("bold", 30, 30, 740, 570), rect("fine", 16, 16, 768, height - 32)]
  body = [rect("sheet", 0, 0, svg.width, height), framed][..] + borders + inscription(plate, number)
  svg.picture("Plate {number}", descriptions.of(plate), height, style, body)
}
