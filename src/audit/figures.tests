// The editor's figures, read off their own axes and checked against the record.
import /src/edition
import /src/world/shower { Shower }
import ./record { Audit, window_shut }
import ./viewing { Element, View, saved }
import ./reading

// What a position stands for, going by the first and last labels of an axis.
data Axis { zero: Int, end: Int, limit: Int }

fn Axis.new(labels: [Element], attribute: Str, offset: Int = 0) -> Axis {
  last = labels[labels.size - 1]
  expect labels[0].text == "0"
  limit = last.text.to_int() else panic("an axis is labeled with numbers")
  Axis { zero: labels[0].number(attribute) + offset, end: last.number(attribute) + offset, limit }
}

// Whether the value is drawn there, to within a pixel.
fn Axis.has_at(self, position: Int, value: Int) -> Bool {
  ((position - @zero) * @limit - value * (@end - @zero)).abs() <= @limit and value <= @limit
}

fn check_trace(line: Element, distances: [Int], time: Axis, distance: Axis) {
  points = (line.tag.get("d") else "").trim_prefix("M")
    .split('L')
    .map(point => { point.words().filter_map(number => number.to_int()) })

  expect points.size == distances.size
  for second, point in points {
    expect time.has_at(point[0], second) and distance.has_at(point[1], distances[second])
  }
}

fn check_run(run: View, taken: Shower) {
  (course, embraces) = (taken.course(), taken.run().embraces)
  time = Axis.new(run.all("across"), "x")
  distance = Axis.new(run.all("up"), "y", offset: -7)  // A label's middle is above its baseline.
  expect run.texts("axis-title").map(title => copy title.cut('(').1) == ["mm)", "seconds)"]
  check_trace(run.all("hem")[0], course.hem, time, distance)
  check_trace(run.all("leg")[0], course.leg, time, distance)

  expect run.texts("length") == embraces.map(embrace => "{embrace.seconds} s")
  expect run.all("embrace").size == embraces.size
  for at, band in run.all("embrace") {
    (x, start) = (band.number("x"), course.contacts[at].start)
    expect time.has_at(x, start) and band.number("width") > 0
    expect time.has_at(x + band.number("width"), start + embraces[at].seconds)
  }
}

fn check_first_embrace(audit: Audit, view: View) {
  first = audit.showers.first_where(each => each.bathing.outcome.embraces.size > 0)
    else panic("every decade has one")
  taken = first.bathing.shower
  shut = window_shut(taken)
  runs = view.groups("run")
  expect runs.size == if shut == taken { 1 } else { 2 }
  check_run(runs[0], taken)
  told = audit.only_one_saying("for the first time")
  if reading.figure_of(told.text, "drip") is some(drips) {
    expect runs[0].texts("length")[0] == "{drips} s"
  }

  [_, replay] = runs else return
  check_run(replay, shut)
  expect runs[0].texts("run-title")[0].contains("open {taken.conditions.window_cm} cm")
  is_window_blamed = (told.note else "").contains("in a wind of")
  expect replay.texts("run-title")[0].ends_with("no embrace") == is_window_blamed
  expect view.description().contains("window shut: no embrace") == is_window_blamed
}

// Returns the numbers that are printed beside one kind of bar.
fn check_bars(view: View, class: Str) -> List<Int> {
  scale = Axis.new(view.all("across"), "x")
  bars = view.groups(class).filter(each => not each.all("bar").is_empty())
  var counts = List<Int>()
  for at, each in bars {
    (drawn, year) = (each.all("bar")[0], view.all("year")[at])
    count = each.texts("count")[0].to_int() else panic("a count is a number")
    expect scale.has_at(drawn.number("x") + drawn.number("width"), count)
    expect year.text == "{at + 1}" and 0 <= year.number("y") - drawn.number("y") <= 33
    counts.push(count)
  }

  counts
}

fn check_years(audit: Audit, view: View) {
  (touched, if_shut) = (check_bars(view, "touched"), check_bars(view, "if-shut"))
  expect touched.size == 10 and if_shut.size == 10
  for year in 1..=10 {
    showers = audit.showers_in_year(year)
    expect touched[year - 1] == record.contacts_in(showers)
    expect if_shut[year - 1] == showers.count(each => {
      taken = each.bathing.shower
      is_open = taken.conditions.window_cm > 0
      if is_open {
        window_shut(taken).has_contact()
      } else {
        each.bathing.outcome.embraces.size > 0
      }
    })

    row = "Year {year}: {touched[year - 1]} and {if_shut[year - 1]}."
    expect view.description().contains(row)
  }

  last_note = audit.printed.filter_map(each => each.note).last() else ""
  totals = [touched.sum().with_commas(), if_shut.sum().with_commas()]
  expect last_note.contains("contact in {totals[0]} of")
  expect last_note.contains("would have been {totals[1]}.")
  expect view.texts("meaning")
    == ["As it happened: {totals[0]} in all", "With the window shut: {totals[1]} in all"]
}

pub fn check_figures(audit: Audit, files: [edition.File]) {
  shower = View.new(saved(files, "figure-1.svg"))
  shower.check_words()
  check_first_embrace(audit, shower)

  years = View.new(saved(files, "figure-2.svg"))
  years.check_words()
  check_years(audit, years)
}
