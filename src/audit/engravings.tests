// What's drawn in a plate's file, beside what the curtain said to draw.
import /src/curtain/plates { Plate }
import /src/curtain/sights { Color, Hue, Mildew }
import /src/engraver/engraving
import ./reading
import ./viewing { View }

// The colonies cover as much of the Hem's length as the mildew does, to within a fiftieth.
fn check_mildew(view: View, mildew: Mildew?) {
  expect view.all("mildew").map(each => each.classes[1]).first() == mildew?.hue.name
  expect view.description().contains("mildew") == (mildew is not none)

  // Each fold of the Hem is drawn from its left end, as "M142 432Q...".
  folds = (view.all("hem")[0].tag.get("d") else "").split('M')
    .filter_map(fold => { fold.cut(' ').0.to_int() })

  length = (folds[1] - folds[0]) * folds.size
  covered = view.all("colony").sum(colony => colony.number("width"))
  expect (covered * 1000 / length - (mildew?.extent else 0)).abs() <= 20
}

fn check_hem(view: View, plate: Plate) {
  said = view.description().cut_text("The caption reads").0
  expect view.all("tower").map(each => each.classes[1]).first() == plate.tower?.name
  expect said.contains("tower") == (plate.tower is not none)
  if plate.tower is some(color) { expect said.contains("{color.name} tower") }
  expect view.all("jewel").size == plate.jewels
  expect (reading.figure_of(said.replace("round black ", ""), "jewel") else 0) == plate.jewels
  expect view.all("fortress").size == Int(plate.has_fortress)
  expect said.contains("Fortress") == plate.has_fortress
  check_mildew(view, plate.mildew)
}

pub fn check_engraving(source: Str, plate: Plate, number: Int) {
  view = View.new(source)
  view.check_words()
  expect view.texts("heading") == ["PLATE {number}"] and view.texts("date") == ["{plate.date}."]
  expect view.texts("caption").join(" ") == plate.caption
  expect ["basin", "hem", "steam"].all(part => view.all(part).size == 1)
  expect view.all("rain").size == Int(plate.is_raining)
  expect view.all("hole").size == if plate.has_pretender { 12 } else { 0 }
  check_hem(view, plate)
}

const bare = Plate { occasion: :jewels, caption: "We hang.", date: "In the first spring" }

fn check_drawn(plate: Plate) {
  check_engraving(engraving.engrave(plate, 1).source, plate, 1)
}

test "the Hem has just what the plate says" (
  tower: Color?,
  has_fortress: Bool,
  mildew: Mildew?,
  is_raining: Bool,
) {
  jewels = each(0..4)
  check_drawn(Plate { ..bare, tower, jewels, has_fortress, mildew, is_raining })
}

test "the Pretender shows its twelve holes" { check_drawn(Plate { ..bare, has_pretender: true }) }

test "every color that a tower or the mildew can have is in the palette" {
  source = engraving.engrave(bare, 1).source
  names = Color.all.map(color => color.name) + Hue.all.map(hue => hue.name)
  expect names.all(name => source.contains(".{name} \{ color:"))
}
