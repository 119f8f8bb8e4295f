// Says what a plate shows, for readers who can't see it. They're told what the others would
// recognize at once.
import /src/curtain/plates { Plate }
import /src/curtain/words { count }

fn on_the_hem(plate: Plate) -> Text {
  var items = List<Text>()
  if plate.tower is some(color) { items.push("the {color.name} tower, a shampoo bottle") }
  if plate.jewels > 0 { items.push(count(plate.jewels, "round black jewel")) }
  if plate.has_fortress {
    items.push("the Fortress, a clothespin that holds it to the chain")
  }

  if plate.mildew is some(mildew) {
    items.push("{mildew.hue.name} mildew, on {count((mildew.extent + 50) / 100, "part")} in ten")
  }

  if items.is_empty() { "The Hem is bare." } else { "On the Hem: {items.join("; ")}." }
}

pub fn of(plate: Plate) -> Text {
  var said: List<Text> = [
    if plate.is_raining {
      "An engraving of the Basin, a bathtub with its near side cut away. Rain is falling."
    } else {
      "An engraving of the Basin, a bathtub seen from the Tiles. No Rain falls."
    },
    on_the_hem(plate),
  ]
  if plate.has_pretender {
    said.push("Against the wall stands the Pretender, a flat packet with twelve holes and a Hem.")
  }

  said.push("All above the Knee is lost in steam.")
  said.push("The caption reads: {plate.caption} {plate.date}.")
  said.join(" ")
}
