// Worked examples: what a reader sees in a few particular bathrooms' pictures. plates.tests and
// figures.tests check any bathroom's against its record.
import /src/edition
import ./engravings { leg_labeled, placed_at }
import ./viewing { View, saved }

fn plate(files: [edition.File], number: Int) -> View {
  View.new(saved(files, "plate-{number}.svg"))
}

fn is_robed(view: View, name: Str) -> Bool {
  [robe] = view.all("robe") else return false
  robe.classes.starts_with(leg_labeled(view, name).classes)
}

test "bathroom 3 has its robe, its Stout Legs, its dry taking hold and its totals" {
  files = edition.compose(3)
  expect is_robed(plate(files, 3), "the Right Leg") and plate(files, 3).all("jewel").is_empty()
  expect plate(files, 6).texts("name") == ["The Stout Left", "The Stout Right"]
  expect plate(files, 6).all("jewel").size == 3
  expect plate(files, 7).all("grip").size == 2
  expect ["rain", "jewel", "fortress"].all(class => plate(files, 7).all(class).is_empty())

  years = View.new(saved(files, "figure-2.svg"))
  totals = ["touched", "if-shut"].map(class => {
    counts = years.all("count").filter(each => each.classes.has(class))
    counts.sum(each => each.text.to_int() else panic("a count is a number"))
  })

  expect totals == [684, 99]
}

test "bathroom 506 is fortified first, and has the Left Leg robed" {
  files = edition.compose(506)
  expect plate(files, 2).texts("caption")[0].starts_with("The Fortress is raised")
  expect plate(files, 2).all("fortress").size == 1 and is_robed(plate(files, 3), "the Left Leg")
}

test "bathroom 41 ends with the Pretender, and no legs" {
  last = plate(edition.compose(41), 8)
  expect last.all("pretender").size == 1 and last.all("leg").is_empty()
}

test "bathroom 3's Pretender has the whales that its footnote gives it" {
  files = edition.compose(3)
  expect saved(files, "annals.html").contains("Polyester, with a pattern of whales")
  expect plate(files, 8).all("whale").size > 1 and plate(files, 8).description().contains("whales")
}

test "bathroom 12 has no second run, since its window was shut" {
  expect View.new(saved(edition.compose(12), "figure-1.svg")).groups("run").size == 1
}

test "bathroom 20003 wears its last jewel to the side, and not between the legs" {
  view = plate(edition.compose(20003), 6)
  [jewel] = view.all("jewel") else panic("one jewel is left")
  expect Set.of(view.all("leg").map(leg => placed_at(leg) < placed_at(jewel))).size == 1
}
