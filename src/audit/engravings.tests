// What's drawn in a plate's file, beside what the curtain said to draw.
import /src/curtain/plates { Pair, Plate }
import /src/curtain/sights { Color, Hue, Legs, Look, Mark, Mildew, Side }
import /src/engraver/engraving
import ./reading
import ./viewing { Element, View }

// Where the Hem's left end is, and its length. Each fold is drawn from its left, as "M142 432Q...".
fn hem_span(view: View) -> (Int, Int) {
  folds = (view.all("hem")[0].tag.get("d") else "").split('M')
    .filter_map(fold => { fold.cut(' ').0.to_int() })

  (folds[0], (folds[1] - folds[0]) * folds.size)
}

// The colonies cover as much of the Hem's length as the mildew does, to within a fiftieth.
fn check_mildew(view: View, mildew: Mildew?) {
  expect view.all("mildew").map(each => each.classes[1]).first() == mildew?.hue.name
  expect view.description().contains("mildew") == (mildew is not none)

  (_, length) = hem_span(view)
  covered = view.all("colony").sum(colony => colony.number("width"))
  expect (covered * 1000 / length - (mildew?.extent else 0)).abs() <= 20
}

fn check_hem(view: View, plate: Plate) {
  said = view.description().cut_text("The caption reads").0
  expect view.all("tower").map(each => each.classes[1]).first() == plate.tower?.name
  expect said.contains("tower") == (plate.tower is not none)
  if plate.tower is some(color) { expect said.contains("{color.name} tower") }
  expect view.all("jewel").size == plate.jewels
  expect (reading.figure_of(said.replace("round black ", ""), "jewel") else 0) == plate.jewels
  if plate.jewels == 1 { check_lone_jewel(view) }
  expect view.all("fortress").size == Int(plate.has_fortress)
  expect said.contains("Fortress") == plate.has_fortress
  check_mildew(view, plate.mildew)
}

fn numbers_in(element: Element, attribute: Str) -> List<Int> {
  (element.tag.get(attribute) else "").split_in(ascii_set("MC ()")).filter_map(n => n.to_int())
}

// How far from the left a group has been placed, as 475 is in "translate(475 466)".
pub fn placed_at(group: Element) -> Int { numbers_in(group, "transform")[0] }

// Points all round a leg's skin and any robe, as they lie in the picture.
fn silhouette(leg: View) -> List<(Int, Int)> {
  [x, y, facing, _] = numbers_in(leg.elements[0], "transform") else panic("a leg is mirrored")
  var points = List<(Int, Int)>()
  for outline in leg.all("skin").first_items(1) + leg.all("bag").first_items(1) {
    numbers = numbers_in(outline, "d")
    for at in 0..numbers.size - 2 by 6 {
      for step in 0..10 {
        points.push(
          (x + facing * on_curve(numbers[at..], step), y + on_curve(numbers[at + 1..], step))
        )
      }
    }
  }

  points
}

// One coordinate of a cubic curve, some tenths of the way along it. Every other number is its own.
fn on_curve(numbers: [Int], tenths: Int) -> Int {
  (t, u) = (tenths, 10 - tenths)
  (u * u * u * numbers[0] + 3 * u * t * (u * numbers[2] + t * numbers[4]) + t * t * t * numbers[6])
    / 1000
}

const tower_half_width = 32  // Near its base, where the jewels are.

// The book has it worn "somewhat to the side". So it's in an outer quarter of the Hem, and in view.
fn check_lone_jewel(view: View) {
  jewel = view.groups("jewel")[0]
  [x, y] = numbers_in(jewel.elements[0], "transform") else panic("a jewel is placed")
  radius = jewel.all("enamel")[0].number("r")
  (left, length) = hem_span(view)
  expect length / 4 <= (x - left - length / 2).abs() <= length / 2 - radius
  expect view.all("tower").all(tower => (placed_at(tower) - x).abs() >= tower_half_width + radius)
  for leg in view.groups("leg") {
    level = silhouette(leg)
      .map(((across, down)) => (across - x, down - y))
      .filter(((_, down)) => down.abs() <= radius)
    expect level.all(((across, down)) => across * across + down * down > radius * radius)
    expect Set.of(level.map(((across, _)) => across.sign())).size == 1
  }
}

// The leg that a reader would take this label to name, which is the one that it lies nearest to.
pub fn leg_labeled(view: View, name: Str) -> Element {
  label = view.all("name").first_where(each => each.text.lower_ascii() == name.lower_ascii())
    else panic("no label has that name")
  view.all("leg").min_by(leg => (placed_at(leg) - label.number("x")).abs())
    else panic("there are no legs")
}

fn check_legs(view: View, plate: Plate) {
  expect view.all("leg").size == view.all("name").size
  expect view.all("leg").size == if plate.pair is none { 0 } else { 2 }
  pair = plate.pair else return
  expect view.description().contains(pair.description)
  marks = pair.legs.marks
  for (side, name) in [(Side.left, pair.left), (Side.right, pair.right)] {
    expect leg_labeled(view, name).classes.has(side.name)
    shown = view.elements.filter(each => each.classes.has("leg") and each.classes.has(side.name))
    signs = [
      ("pale", marks.has(:wasted(side))),
      ("tanned", marks.has(:tanned) and not marks.has(:wasted(side))),
      ("robe", marks.has(:bagged(side))),
      ("embrace", plate.embraced == side),
      ("painted", marks.has(:painted) and not marks.has(:bagged(side))),
      ("mud", marks.has(:muddy)),
      ("flecks", marks.has(:flecked)),
    ]
    for (class, is_there) in signs {
      expect shown.any(each => each.classes.has(class)) == is_there
    }

    said = view.description().lower_ascii()
    expect said.contains("{name.lower_ascii()} is robed") == marks.has(:bagged(side))
    expect said.contains("wrapped round {name.lower_ascii()}") == (plate.embraced == side)
  }
}

pub fn check_engraving(source: Str, plate: Plate, number: Int) {
  view = View.new(source)
  view.check_words()
  expect view.texts("heading") == ["PLATE {number}"] and view.texts("date") == ["{plate.date}."]
  expect view.texts("caption").join(" ") == plate.caption
  expect ["basin", "hem", "steam"].all(part => view.all(part).size == 1)
  expect view.all("rain").size == Int(plate.is_raining)
  expect view.all("hole").size == if plate.has_pretender { 12 } else { 0 }
  expect view.all("whale").size == if plate.has_pretender { 4 } else { 0 }
  expect view.all("whale").all(whale => whale.classes.has("pretender"))
  expect view.description().contains("pattern of whales") == plate.has_pretender
  expect view.all("grip").size == if plate.occasion is :taking_hold { 2 } else { 0 }
  check_hem(view, plate)
  check_legs(view, plate)
}

const bare = Plate { occasion: :jewels, caption: "We hang.", date: "In the first spring" }

fn check_drawn(plate: Plate) {
  check_engraving(engraving.engrave(plate, 1).source, plate, 1)
}

test "the Hem has just what the plate says" (
  tower: Color?,
  has_fortress: Bool,
  mildew: Mildew?,
  is_raining: Bool,
) {
  jewels = each(0..4)
  check_drawn(Plate { ..bare, tower, jewels, has_fortress, mildew, is_raining })
}

test "a caption that takes three lines doesn't run into the date" {
  caption = "The Illustrated Right appears before us robed, and the Illustrated Left is left to do "
    + "the work of two."
  check_drawn(Plate { ..bare, caption })
}

test "the Pretender shows its twelve holes and its whales" {
  check_drawn(Plate { ..bare, has_pretender: true })
}

test "every color that a tower or the mildew can have is in the palette" {
  source = engraving.engrave(bare, 1).source
  names = Color.all.map(color => color.name) + Hue.all.map(hue => hue.name)
  expect names.all(name => source.contains(".{name} \{ color:"))
}

// These have the longest names that any legs do.
fn with_legs(look: Look, take marks: List<Mark> = []) -> Plate {
  pair = Pair {
    legs: Legs { look, marks },
    name: "the Illustrated Legs",
    left: "the Illustrated Left",
    right: "the Illustrated Right",
    description: "as the book has them",
    distinguished: :left,
  }

  Plate { ..bare, pair, is_raining: look is not :very_small }
}

// The others are never in a plate, since they neither take the Rain nor take hold.
fn drawn_looks() -> List<Look> {
  Look.all.filter(look => look is not :booted | :four_soft | :four_clicking)
}

fn drawing_of_legs(plate: Plate) -> List<Text> {
  parts = View.new(engraving.engrave(plate, 1).source).elements
  parts.filter(each => each.classes.has("leg")).map(each => "{each.tag.attributes}")
}

test "different pairs look different" {
  drawings = drawn_looks().map(look => drawing_of_legs(with_legs(look)))
  expect Set.of(drawings).size == drawn_looks().size
}

test "any legs are labeled, and show what has befallen them" (marks: List<Mark>) {
  check_drawn(with_legs(each(drawn_looks()), marks))
}

test "swollen ankles show" {
  expect drawing_of_legs(with_legs(:stout, [:swollen])) != drawing_of_legs(with_legs(:stout))
}

test "the embrace and the robe are each on the leg that's named" {
  (look, side) = (each(drawn_looks()), each(Side.all))
  check_drawn(Plate { ..with_legs(look), embraced: side })
  check_drawn(with_legs(look, [:bagged(side)]))
}

// How far an outline reaches toward the toes. Its numbers are all pairs of x and y.
fn reach_of(outline: Element) -> Int {
  numbers_in(outline, "d").chunks(2).map(point => point[0]).max()
    else panic("an outline has points")
}

test "no foot comes out through the robe" {
  view = View.new(engraving.engrave(with_legs(each(drawn_looks()), [:bagged(:left)]), 1).source)
  robed = view.groups("leg").first_where(leg => not leg.all("robe").is_empty())
    else panic("one leg is robed")
  expect reach_of(robed.all("skin")[0]) < reach_of(robed.all("bag")[0])
}

test "a lone jewel is to the side, and isn't hidden by any legs, their robe or the tower" {
  marks: List<Mark> = each(List<Mark>(), [:swollen], [:bagged(:left)], [:bagged(:right)])
  check_drawn(Plate { ..with_legs(each(drawn_looks()), marks), jewels: 1, tower: :red })
}
