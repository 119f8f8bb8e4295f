// The Tiles, the Basin, the Rain and the steam.
import markup
import ./svg { circle, group, path, rect }

const skirting = 500

// The floor runs back to the wall in four rows, of which every other tile is dark.
pub fn tiles() -> Html {
  rows = [skirting, 518, 540, 567, 600]
  var dark = "", joints = ""
  for row in 0..rows.size - 1 {
    (far, near) = (rows[row], rows[row + 1])
    joints += "M30 {far}H770"
    for column in -8..8 {
      if (row + column) % 2 != 0 { continue }
      dark += "M{receding(column, far)} {far}H{receding(column + 1, far)}"
        + "L{receding(column + 1, near)} {near}H{receding(column, near)}z"
    }
  }

  group("tiles", [
    rect("ruled", 30, 30, 740, skirting - 30),
    path("hatched fine", dark),
    path("fine", joints),
  ])
}

fn receding(column: Int, y: Int) -> Int { 400 + column * (y - 290) / 4 }

const hull = "M60 250C62 400 90 492 170 492H630C710 492 738 400 740 250z"
const hollow = "M75 250C77 390 104 478 175 478H625C696 478 723 390 725 250z"

const claws = "M150 480q-4 26 -22 36q-8 14 10 14h20q6 -24 34 -42z"
  + "M650 480q4 26 22 36q8 14 -10 14h-20q-6 -24 -34 -42z"

fn rim() -> Html {
  path("enamel", "M58 232H742a11 11 0 0 1 0 22H58a11 11 0 0 1 0 -22z")
}

// The Basin from within, with its near side cut away.
pub fn open_basin() -> Html {
  var shading = ""
  for at in 0..7 {
    (x, y) = (82 + at * 6, 420 - at * 14)
    shading += "M{x} 258Q{x} {y - 50} {x + 30 - at * 3} {y}"
      + "M{800 - x} 258Q{800 - x} {y - 50} {770 - x + at * 3} {y}"
  }

  group("basin", [
    path("iron", claws),
    path("enamel", hull),
    path("hatched bold", hull),
    path("enamel", hollow),
    path("fine", "{shading}M122 456Q140 434 180 434H620Q660 434 678 456"),
    rim(),
    path("iron", "M736 232V196q0 -22 -24 -22h-12q-16 0 -16 20v8h15v-6q0 -7 8 -7q12 0 12 12V232z"),
    path("iron", "M722 176v-12h-12v-8h30v8h-11v15z"),
    path("chain", "M708 282C700 350 684 410 640 456"),
    circle("iron", 708, 278, 7),
    path("iron", "M618 460q18 -10 36 0l-4 9q-14 6 -28 0z"),
  ])
}

// The Basin from the Tiles, and farther off, so that there's room for what stands on them.
pub fn whole_basin() -> Html {
  var shading = ""
  for at in 0..9 {
    (x, y) = (70 + at * 5, 484 - at * 6)
    shading += "M{x} 258C{x + 2} 390 {x + 30} {y} {x + 104} {y}H{630 - at * 40}"
  }

  svg.placed("basin", "translate(4 92) scale(.82)", [
    path("iron", claws),
    path("enamel bold", hull),
    path("fine", shading),
    rim(),
  ])
}

// The Rain falls between `left` and `right`.
pub fn rain(left: Int, right: Int) -> Html {
  var drops = "", ripples = ""
  for x in left..right by 19 {
    drops += "M{x + 14} {70 + x * 7 % 45}L{x - 6} {440 + x * 5 % 26}"
    if x % 3 == 0 { ripples += "M{x - 20} {467 + x % 5}q14 6 28 0" }
  }

  group("rain", [path("drops", drops), path("ripples", ripples)])
}

data Billow { x: Int, y: Int, radius: Int }

// A row of billows from `left` to `right`, which hides all that's just above `y`.
fn bank(left: Int, right: Int, y: Int) -> List<Billow> {
  List.filled_by((right - left) / 42 + 1, at => {
    radius = 29 + (at * at * 7 + at * 3 + y) % 19
    Billow { x: left + at * 42, y: y + 14 - radius + (at * 5 + y) % 9, radius }
  })
}

fn curl(billow: Billow) -> Text {
  Billow { x, y, radius } = billow
  (outer, inner) = (radius - 7, radius - 12)
  "M{x - outer} {y}a{outer} {outer} 0 0 0 {outer + 6} {outer - 1}"
    + "M{x - inner} {y + 4}a{inner} {inner} 0 0 0 {inner - 4} {inner - 4}"
}

const ceiling = 112

// The steam comes down about `center` as far as `knee`, however short the legs are.
pub fn steam(center: Int, knee: Int) -> Html {
  var billows = bank(22, 790, ceiling) + bank(1, 790, ceiling - 44)
  for y in 0..knee - ceiling by 40 {
    reach = if y <= 40 { 105 } else { 63 + y / 80 % 2 * 21 }
    billows += bank(center - reach, center + reach, knee - y)
  }

  // Filling them again leaves only the outline of the whole cloud.
  outlines = billows.map(each => circle("bold", each.x, each.y, each.radius))
  fillings = billows.map(each => circle("sheet", each.x, each.y, each.radius))
  curls = billows.filter(each => each.radius > 34).map(each => curl(each)).join("")
  group("steam", outlines + fillings + [path("fine", curls)])
}
