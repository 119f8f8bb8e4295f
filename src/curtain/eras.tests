fn in_year(year: Int, subject: Subject) -> Entry {
  Entry { day: calendar.first_day(year), text: "", subject }
}

test "a year is named for its most memorable event, if it has one" {
  events = [in_year(2, :mud), in_year(2, :bag), in_year(3, :pet)]
  expect year_name(events, 2) == "the Conversion"
  expect year_name(events, 3) is none
}

test "an age lasts at least two years, unless the Alliance comes" {
  events = [in_year(2, :remedy(:bottle)), in_year(3, :remedy(:magnets)), in_year(4, :grab)]
  expect ages(events)[..5]
    == ["The Age of Innocence", none, "The Age of Jewels", "The Alliance", none]
}

type Year = Int where 1 <= it <= calendar.years

test "however often a thing happens, it names one year at most" (years: List<Year>) {
  subject = year_names[each(0..year_names.size)].0
  events = years.map(year => in_year(year, subject))
  named =
    List.filled_by(calendar.years, at => year_name(events, at + 1)).count(name => name is not none)
  expect named == min(years.size, 1)
}
