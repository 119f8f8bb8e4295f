// The weather outside the bathroom window.
import random
import /src/curtain/calendar
import ./air { Celsius }

pub data Weather { outdoors: Celsius, indoors: Celsius, wind_kph: Int where 0 <= it <= 150 }

const morning_degrees_by_month = [1, 2, 5, 9, 13, 17, 19, 19, 15, 10, 6, 2]
const wind_kph_by_month = [21, 21, 20, 18, 16, 14, 13, 13, 16, 19, 20, 21]

// Returns the weather for each day. Cold spells and storms last for a few days.
pub fn decade(edit rng: random.Rng) -> List<Weather> {
  var forecast = List<Weather>(), spell = 0, storm = 0
  for day in 0..calendar.days {
    month = calendar.date(day).month - 1
    spell = spell * 3 / 4 + rng.between(-3, 3)
    storm = if rng.below(45) == 0 { rng.between(15, 45) } else { storm / 2 }
    outdoors = morning_degrees_by_month[month] + spell
    breeze = wind_kph_by_month[month] * rng.between(20, 170) / 100
    forecast.push(Weather { outdoors, indoors: 18 + outdoors / 4, wind_kph: breeze + storm })
  }

  forecast
}

test "winters are colder and windier than summers" (seed: u64) {
  var rng = random.new(seed)
  forecast = decade(edit rng)
  summer = forecast[calendar.first_day(2, :summer)..][..90]
  winter = forecast[calendar.first_day(2, :winter)..][..90]
  expect winter.sum(day => day.outdoors) < summer.sum(day => day.outdoors)
  expect forecast.any(day => day.wind_kph > 45)
}
