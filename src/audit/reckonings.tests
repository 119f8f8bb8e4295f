// The curtain's dates and totals.
import /src/world/household { Role }
import ./reading { figure_after, figure_of, ordinals, words_of }
import ./record { Audit, date_of, embraces_in, year_of }

pub table season_of(month: Int) -> Str {
  3..=5  => "spring"
  6..=8  => "summer"
  9..=11 => "autumn"
  else   => "winter"
}

// Each entry opens with a date that's true of its day, counting from the entry before it.
pub fn check_dates(audit: Audit) {
  for at in 3..audit.printed.size - 3 {
    (before, entry) = (audit.printed[at - 1], audit.printed[at])
    (year, season) = (year_of(entry.day), season_of(date_of(entry.day).month))
    var openings: List<Text> = ["In the {ordinals[year - 1]} {season} ", "In that year "]
    if entry.day == before.day { openings.push("On the same day ") }
    if entry.day == before.day + 1 { openings.push("On the next day ") }
    if year == year_of(before.day) and season == season_of(date_of(before.day).month) {
      openings += ["In the same {season} ", "Later that {season} ", "Before that {season} was out "]
    }

    expect openings.any(opening => entry.text.starts_with(opening))
  }
}

// Whoever or whatever an entry opens with was in the bathroom on the day that it's dated.
pub fn check_presence(audit: Audit) {
  for entry in audit.printed {
    if entry.text.contains("Legs vanished") { continue }
    today = audit.decade.days[entry.day]
    opening = words_of(entry.text).first_items(8).join(" ")
    for role in Role.all {
      names = [audit.pair(role), audit.leg(role, :left), audit.leg(role, :right)]
      if names.any(name => opening.contains(name)) {
        expect today.bathings.any(bathing => bathing.role == role)
      }
    }

    if opening.contains("Small Legs") { expect today.calls.any(call => call.look is :very_small) }
    if opening.contains("small circles") { expect today.things.has(:confetti) }
    if opening.contains("flat packet") { expect today.things.has(:packet) }
  }
}

const rises = ["much advanced", "the increase", "warm feeling", "came round", "had despaired"]
const falls = ["lean year", "The decline", "fewer meetings", "nothing to amend", "consulting"]

pub fn check_reckonings(audit: Audit) {
  reckonings = audit.saying("In that year there were")
  expect reckonings.map(each => year_of(each.day)) == [1, 2, 3, 4, 5, 6, 7, 8, 9, 10]
  for at, each in reckonings {
    showers = audit.showers_in_year(at + 1)
    embraces = showers.flat_map(shower => shower.bathing.outcome.embraces)
    expect figure_of(each.text, "Rain") == showers.size
    expect figure_of(each.text, "embrace") == embraces.size
    expect figure_of(each.text, "shout") == embraces.count(embrace => embrace.reply is :shouted)

    // A year is called better if it's up by over a quarter, and worse if it's down by over a fifth.
    last_year = if at == 0 { embraces.size } else { embraces_in(audit.showers_in_year(at)) }
    expect rises.any(word => each.text.contains(word)) == (embraces.size * 100 > last_year * 125)
    expect falls.any(word => each.text.contains(word)) == (embraces.size * 100 < last_year * 80)
  }

  total = audit.only_one_saying("Here end the annals").text
  expect figure_of(total, "Rain") == audit.showers.size
  expect figure_after(total, "has been sought") == embraces_in(audit.showers)
}
