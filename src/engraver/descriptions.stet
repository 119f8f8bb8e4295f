// Says what a plate shows, for readers who can't see it. They're told what the others would
// recognize at once.
import /src/curtain/plates { Pair, Plate }
import /src/curtain/sights { Mark }
import /src/curtain/words { capitalized, count }

fn of_mark(pair: Pair, mark: Mark) -> Text {
  match mark {
    :bagged(side) => "{capitalized(pair.leg(side))} is robed in a bag, and held out of the Rain."
    :wasted(side) => "{capitalized(pair.leg(side))} is thin and pale."
    :tanned => "They are brown."
    :painted => "They have red on every toe."
    :muddy => "They are covered in earth."
    :flecked => "They have pale yellow spots."
    :swollen => "They are swollen at the ankle."
  }
}

fn of_legs(plate: Plate) -> List<Text> {
  pair = plate.pair else return ["There are no legs."]
  place = if plate.is_raining { "in the Basin" } else { "on the Tiles" }
  var said = ["{capitalized(pair.name)} stand {place}, {pair.description}."][..]
    + pair.legs.marks.map(mark => of_mark(pair, mark))
  if plate.embraced is some(side) {
    said.push("The Hem has left the wall of the Basin, and is wrapped round {pair.leg(side)}.")
  }

  if plate.occasion is :taking_hold {
    said.push("Their lesser feet, two little hands, reach out of the steam and clutch the Hem.")
  }

  said
}

fn on_the_hem(plate: Plate) -> Text {
  var items = List<Text>()
  if plate.tower is some(color) { items.push("the {color.name} tower, a shampoo bottle") }
  if plate.jewels > 0 { items.push(count(plate.jewels, "round black jewel")) }
  if plate.has_fortress {
    items.push("the Fortress, a clothespin that holds it to the chain")
  }

  if plate.mildew is some(mildew) {
    items.push("{mildew.hue.name} mildew, on {count((mildew.extent + 50) / 100, "part")} in ten")
  }

  if items.is_empty() { "The Hem is bare." } else { "On the Hem: {items.join("; ")}." }
}

pub fn of(plate: Plate) -> Text {
  var said: List<Text> = [
    if plate.is_raining {
      "An engraving of the Basin, a bathtub with its near side cut away. Rain is falling."
    } else {
      "An engraving of the Basin, a bathtub seen from the Tiles. No Rain falls."
    },
  ]
  said += of_legs(plate) + [on_the_hem(plate)]
  if plate.has_pretender {
    said.push("Against the wall stands the Pretender, a flat packet with twelve holes and a Hem.")
    said.push("It has a pattern of whales, in blue.")
  }

  said.push("All above the Knee is lost in steam.")
  said.push("The caption reads: {plate.caption} {plate.date}.")
  said.join(" ")
}
