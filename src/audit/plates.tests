// Each plate, beside the record of the moment that it draws.
import /src/curtain/plates { Occasion, Plate }
import /src/edition
import /src/world/bathroom { Bathing }
import ./engravings
import ./reckonings { season_of }
import ./record { Audit, Dated, date_of, year_of }
import ./viewing { saved }
import ./reading { ordinals }

// `phrase` is in the paragraph that the plate follows.
data Scene { phrase: Text, day: Int, bathing: Bathing? = none }

fn first_shower(audit: Audit, phrase: Str, holds: fn(Dated) -> Bool) -> Scene {
  found = audit.showers.first_where(each => holds(each)) else panic("every decade has one")
  Scene { phrase, day: found.day, bathing: found.bathing }
}

fn scene(audit: Audit, occasion: Occasion) -> Scene {
  match occasion {
    :first_embrace =>
      first_shower(audit, "for the first time", each => each.bathing.outcome.embraces.size > 0)
    :tribute =>
      first_shower(audit, "us tribute", each => each.bathing.shower.defenses.bottle_grams > 0)
    :jewels => first_shower(audit, "black jewels", each => each.bathing.shower.defenses.magnets > 0)
    :fortress => first_shower(audit, "fortified us", each => each.bathing.shower.defenses.is_pinned)
    :robe => first_shower(audit, "us robed", each => each.bathing.shower.stance.bagged is not none)
    :settlement => first_shower(audit, "not one of their two", each => {
      each.bathing.role == :partner and date_of(each.day).weekday() < 6
    })
    :taking_hold => Scene {
      phrase: "took hold of our Hem",
      day: audit.days_of_call(:very_small, :grabbed)[0],
    }
    :last_day => Scene { phrase: "they still come down", day: audit.decade.days.size - 1 }
  }
}

fn check_shower(audit: Audit, plate: Plate, bathing: Bathing) {
  (role, held) = (bathing.role, bathing.shower.defenses)
  pair = plate.pair else panic("a shower has legs")
  expect pair.legs == bathing.legs and pair.name == "the {audit.pair(role)}"
  expect pair.left == "the {audit.leg(role, :left)}"
  expect pair.right == "the {audit.leg(role, :right)}"
  expect plate.tower == if held.bottle_grams > 0 { some(bathing.shampoo) } else { none }
  expect plate.has_fortress == held.is_pinned
}

fn check_plate(audit: Audit, plate: Plate, moment: Scene) {
  today = audit.decade.days[moment.day]
  (season, year) = (season_of(date_of(moment.day).month), ordinals[year_of(moment.day) - 1])
  expect plate.date == "In the {season} of the {year} year"
  expect plate.jewels == (today.magnets?.count else 0)
  expect plate.mildew == if today.mildew.extent >= 100 { some(today.mildew) } else { none }
  expect plate.has_pretender == today.things.has(:packet)
  expect plate.is_raining == (moment.bathing is not none)

  embraces = moment.bathing?.outcome.embraces else []
  expect plate.embraced
    == if plate.occasion is :first_embrace { some(embraces[0].side) } else { none }
  if moment.bathing is some(bathing) {
    check_shower(audit, plate, bathing)
  } else {
    expect plate.tower is none and not plate.has_fortress
    expect plate.pair?.name
      == if plate.occasion is :last_day { none } else { some("the Small Legs") }
  }
}

pub fn check_plates(audit: Audit, files: [edition.File]) {
  var occasions = List<Occasion>()
  for passage in audit.passages() {
    plate = passage.plate else continue
    moment = scene(audit, plate.occasion)
    expect passage.day == moment.day and passage.text.contains(moment.phrase)
    check_plate(audit, plate, moment)
    occasions.push(plate.occasion)
    number = occasions.size
    engravings.check_engraving(saved(files, "plate-{number}.svg"), plate, number)

    // The caption names the same leg first as the paragraph does.
    if plate.occasion is :first_embrace | :robe {
      expect reading.legs_named(plate.caption)[0] == reading.legs_named(passage.text)[0]
    }
  }

  expect occasions.sorted_by(occasion => Int(occasion)) == Occasion.all
}
