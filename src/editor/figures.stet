// The editor's charts. Like the notes, they come from the true record.
import markup
import /src/curtain/calendar
import /src/engraver/svg { Picture, group, path, rect, words }
import /src/world/bathroom { Decade }
import /src/world/shower { Course }
import ./causes
import ./footnotes

const style: Html = embed "style.html"
const left = 90
const right = 750

// An axis that runs from 0 to `limit`, with a tick at every `step`.
data Scale { limit: Int, step: Int }

// The finest scale that holds the largest value in no more than eight steps.
fn Scale.holding(largest: Int) -> Scale {
  var step = 10
  while largest > 8 * step {
    step = if "{step}".starts_with("2") { step * 5 / 2 } else { step * 2 }
  }

  Scale { limit: max(largest, 1).round_up(step), step }
}

fn Scale.ticks(self) -> List<Int> { List.filled_by(@limit / @step + 1, at => at * @step) }

fn Scale.x(self, value: Int) -> Int { left + (right - left) * value / @limit }

// Both axes of a plot, with the ticks and the title of the one along its bottom.
fn axes(across: Scale, top: Int, bottom: Int, title: Str) -> Html {
  ticks = across.ticks().flat_map(tick => [
    path("tick", "M{across.x(tick)} {bottom}v7"),
    words("{tick}", across.x(tick), bottom + 30, 22, "across"),
  ])
  group(
    "axes",
    ticks + [
      path("axis", "M{left} {top}V{bottom}H{right}"),
      words(title, (left + right) / 2, bottom + 62, 22, "axis-title"),
    ],
  )
}

fn legend(x: Int, y: Int, swatch: Html, meaning: Str) -> Html {
  svg.group("legend", [
    svg.placed("swatch", "translate({x} {y - 8})", [swatch]),
    words(meaning, x + 42, y, 22, "meaning", :start),
  ])
}

fn figure(number: Int, title: Str, take description: Text, height: Int, body: [Html]) -> Picture {
  heading = [
    rect("sheet", 0, 0, svg.width, height),
    words("Figure {number}. {title}", 24, 42, 24, "title", :start),
  ]
  svg.picture("Figure {number}", description, height, style, heading[..] + body)
}

// One playing of a shower.
data Run { title: Text, course: Course }

const run_height = 440
const plot_height = 240

fn Run.embraces(self) -> Text {
  if @course.contacts.is_empty() {
    "no embrace"
  } else {
    @course.contacts.size.with_noun("embrace")
  }
}

fn trace(class: Str, distances: [Int], time: Scale, distance: Scale, bottom: Int) -> Html {
  points = List.filled_by(distances.size, second => {
    "{time.x(second)} {bottom - plot_height * distances[second] / distance.limit}"
  })

  path(class, "M{points.join("L")}")
}

fn Run.plotted(self, y: Int, time: Scale, distance: Scale) -> Html {
  (top, bottom) = (y + 78, y + 78 + plot_height)
  var parts: List<Html> = [
    words("{@title}: {@embraces()}", 24, y, 23, "run-title", :start),
    words("Distance from the tub's wall (mm)", 24, y + 34, 22, "axis-title", :start),
    rect("dry", left, top, time.x(@course.dry_seconds) - left, plot_height),
  ]
  for tick in distance.ticks() {
    level = bottom - plot_height * tick / distance.limit
    parts.push(path("grid", "M{left - 7} {level}H{right}"))
    parts.push(words("{tick}", left - 12, level + 7, 22, "up", :end))
  }

  for contact in @course.contacts {
    (start, end) = (time.x(contact.start), time.x(contact.start + contact.seconds))
    parts.push(rect("embrace", start, top, end - start, plot_height))
    parts.push(words("{contact.seconds} s", (start + end) / 2, top - 9, 20, "length"))
  }

  group(
    "run",
    parts + [
      trace("leg", @course.leg, time, distance, bottom),
      trace("hem", @course.hem, time, distance, bottom),
      axes(time, top, bottom, "Time since the water was turned on (seconds)"),
    ],
  )
}

fn Run.described(self) -> Text {
  contacts = @course.contacts.map(contact => {
    "at second {contact.start}, for {contact.seconds.with_noun("second")}"
  })

  times = if contacts.is_empty() { "" } else { " ({contacts.join("; ")})" }
  "{@title}: {@embraces()}{times}. The hem swings out as far as {@course.hem.max() else 0} mm, and "
    + "the leg comes as near as {@course.leg.min() else 0} mm."
}

// Figure 1, of the shower that was in this place among that day's.
pub fn first_embrace(decade: Decade, day: Int, place: Int) -> Picture {
  taken = decade.days[day].bathings[place].shower
  open = taken.conditions.window_cm
  window = if open == 0 { "shut" } else { "open {open} cm" }
  var runs: List<Run> = [Run { title: "As it happened, window {window}", course: taken.course() }]
  if open > 0 {
    shut = causes.but_for(taken, :window)
    runs.push(Run { title: "The same shower, window shut", course: shut.course() })
  }

  time = Scale.holding(taken.conditions.seconds)
  distance = Scale.holding(runs.flat_map(run => run.course.hem + run.course.leg).max() else 0)
  key = [
    legend(24, 84, path("hem", "M0 0h32"), "Hem"),
    legend(160, 84, path("leg", "M0 0h32"), "Nearer leg"),
    legend(356, 84, rect("embrace", 0, -10, 32, 20), "Embrace"),
    legend(520, 84, rect("dry", 0, -10, 32, 20), "Too dry to stick"),
    words("After an embrace, the bather holds the hem at the wall.", 24, 118, 22, "aside", :start),
  ]
  plots = List.filled_by(runs.size, at => runs[at].plotted(172 + at * run_height, time, distance))

  date = "{footnotes.date(day)}, {calendar.date(day).year}"
  description = "A line chart of the shower of the first embrace, on {date}. It shows how far the "
    + "hem and the nearer leg were from the tub's wall, in each of {taken.conditions.seconds} "
    + "seconds. {runs.map(run => run.described()).join(" ")}"
  figure(1, "The first embrace, {date}", description, 140 + runs.size * run_height, key[..] + plots)
}

fn bar(class: Str, showers: Int, y: Int, scale: Scale) -> Html {
  group(class, [
    rect("bar", left, y, scale.x(showers) - left, 24),
    words("{showers}", scale.x(showers) + 8, y + 20, 22, "count", :start),
  ])
}

const year_height = 66

// Figure 2.
pub fn years(decade: Decade) -> Picture {
  counts = List.filled_by(calendar.years, at => {
    days = decade.days[calendar.first_day(at + 1)..calendar.first_day(at + 2)]
    causes.contacts(days.flat_map(day => day.bathings))
  })

  // The longest bar leaves room for its number.
  longest = counts.map(count => max(count.touched, count.if_shut)).max() else 0
  scale = Scale.holding(longest * 21 / 20)
  (top, bottom) = (176, 176 + counts.size * year_height)
  touched = counts.sum(count => count.touched).with_commas()
  if_shut = counts.sum(count => count.if_shut).with_commas()
  var parts: List<Html> = [
    legend(24, 84, rect("touched", 0, -10, 32, 20), "As it happened: {touched} in all"),
    legend(24, 118, rect("if-shut", 0, -10, 32, 20), "With the window shut: {if_shut} in all"),
    words("Year of the annals (March to February)", 24, 162, 22, "axis-title", :start),
  ]
  var rows = List<Text>()
  for at, count in counts {
    y = top + at * year_height + 6
    parts.push(words("{at + 1}", left - 14, y + 33, 22, "year", :end))
    parts += [bar("touched", count.touched, y, scale), bar("if-shut", count.if_shut, y + 26, scale)]
    rows.push("Year {at + 1}: {count.touched} and {count.if_shut}.")
  }

  parts.push(axes(scale, top, bottom, "Showers with contact (number of showers)"))
  description = "A bar chart of the showers with contact in each year, and how many there would "
    + "have been with the window shut. {rows.join(" ")} In all: {touched} and {if_shut}."
  figure(2, "Showers with contact, by year", description, bottom + 86, parts)
}

test "a scale is round, and no finer than eight steps" {
  expect [0, 80, 81, 390, 650, 801]
      .map(largest => Scale.holding(largest))
      .map(s => (s.limit, s.step))
    == [(10, 10), (80, 10), (100, 20), (400, 50), (700, 100), (1000, 200)]
}
