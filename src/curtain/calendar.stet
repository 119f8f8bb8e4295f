// Days are counted from the one on which the curtain was hung. A year runs from spring to winter.
pub module

import time

pub const years = 10
pub const days = 3653

pub type Season = spring | summer | autumn | winter

const hanging = time.Date { year: 2014, month: 3, day: 1 }

pub fn date(day: Int) -> time.Date {
  hanging.plus_days(day) else panic("every day of the story is near the decade")
}

fn months_since_hanging(day: Int) -> Int {
  hanging.year_month().months_until(date(day).year_month())
}

// Returns 1 for the first year.
pub fn year(day: Int) -> Int { months_since_hanging(day) / 12 + 1 }

pub fn season(day: Int) -> Season { Season.all[months_since_hanging(day) % 12 / 3] }

pub fn first_day(year_number: Int, of_season: Season = :spring) -> Int {
  months = (year_number - 1) * 12 + Int(of_season) * 3
  time.days_between(hanging, hanging.plus_months(months) else panic("the year is near the decade"))
}

// The curtain was hung on a Saturday.
pub fn is_weekend(day: Int) -> Bool { day % 7 < 2 }

test "the decade is ten whole years, from spring to winter" {
  expect (year(0), season(0)) == (1, :spring)
  expect (year(days - 1), season(days - 1)) == (years, :winter)
  expect first_day(years + 1) == days
}

test "the third winter runs on past New Year's Day" {
  expect "{date(first_day(3, :winter))}" == "2016-12-01"
  expect (year(first_day(3, :winter) + 60), season(first_day(3, :winter) + 60)) == (3, :winter)
}

test "weekends fall on Saturday and Sunday" {
  for day in 0..14 { expect is_weekend(day) == (date(day).weekday() >= 6) }
}
