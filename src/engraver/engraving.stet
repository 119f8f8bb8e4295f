// Draws a plate. The engraver has never seen the bathroom, and knows only what the plate says.
pub module

import markup
import unicode/wrapping
import /src/curtain/plates { Plate }
import ./curtain { Hem }
import ./room
import ./svg { Picture, rect, words }

const style: Html = embed "style.html"
const height = 790
const caption_columns = 46

fn scene(plate: Plate) -> List<Html> {
  if not plate.is_raining {
    return [room.tiles(), room.whole_basin(), Hem.hanging(150, 466, 40).drawn(), room.steam(330, 0)]
  }

  [
    room.tiles(),
    room.open_basin(),
    Hem.hanging(142, 432, 51).drawn(),
    room.rain(250, 580),
    room.steam(410, 0),
  ]
}

fn inscription(plate: Plate, number: Int) -> List<Html> {
  lines = wrapping.at_spaces(plate.caption, F64(caption_columns), word => F64(word.char_count()))
  [words("PLATE {number}", 400, 638, 22, "heading")]
    + List.filled_by(lines.size, at => words(lines[at], 400, 676 + at * 35, 28, "caption"))
    + [words("{plate.date}.", 400, 752, 24, "date")]
}

fn description(plate: Plate) -> Text {
  setting = if plate.is_raining {
    "the Basin, a bathtub with its near side cut away. Rain is falling, and the Hem hangs inside"
  } else {
    "the Basin, a bathtub seen from the Tiles. No Rain falls, and the Hem hangs outside"
  }

  "An engraving of {setting}. All above the Knee is lost in steam. "
    + "The caption reads: {plate.caption} {plate.date}."
}

pub fn engrave(plate: Plate, number: Int) -> Picture {
  framed: Html = "<g clip-path=\"url(#scene)\">\n{Html.join(scene(plate))}</g>\n"
  borders = [rect("bold", 30, 30, 740, 570), rect("fine", 16, 16, 768, height - 32)]
  body = [rect("sheet", 0, 0, svg.width, height), framed][..] + borders + inscription(plate, number)
  svg.picture("Plate {number}", description(plate), height, style, body)
}
