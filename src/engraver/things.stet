// What is put on the Hem, or stood beside it. Each is drawn about the point that it's given.
import markup
import /src/curtain/sights { Color }
import ./curtain { Point }
import ./svg { circle, path, placed, rect }

// A shampoo bottle, with its cap flipped open and lather on its label.
pub fn tower(color: Color, base: Point) -> Html {
  bubbles = [(-7, -62, 9), (8, -68, 7), (7, -51, 6), (-3, -79, 4)]
  escaping = [(-8, -166, 6), (-21, -178, 8), (-6, -191, 4)]
  placed("tower {color.name}", "translate({base.x} {base.y})", [
    path(
      "tint bold",
      "M-22 0q-7 0 -8 -8C-33 -40 -37 -80 -31 -104Q-27 -120 -14 -123H14"
        + "Q27 -120 31 -104C37 -80 33 -40 30 -8q-1 8 -8 8z",
    ),
    path("fine", "M23 -8Q31 -70 24 -106M26 -10Q33 -70 27 -102"),
    path("gleam", "M-25 -102q3 -10 11 -13"),
    path("enamel", "M-21 -88q21 -14 42 0l-2 64q-19 10 -38 0z"),
    Html.join((bubbles[..] + escaping).map(((x, y, radius)) => circle("bubble", x, y, radius))),
    path("fine", "M-13 -38q6 -5 13 0t13 0M-13 -31q6 -5 13 0t13 0"),
    rect("enamel", -5, -151, 8, 7),
    rect("enamel", -16, -145, 32, 22),
    path("fine", "M-10 -141v14M-5 -141v14M0 -141v14M5 -141v14M10 -141v14"),
    path("enamel", "M16 -145l11 -29l8 3l-11 29z"),
  ])
}

pub fn jewel(at: Point) -> Html {
  placed("jewel", "translate({at.x} {at.y})", [
    circle("enamel fine", 0, 0, 16),
    circle("jet", 0, 0, 12),
    path("gleam", "M-7 -2a8 8 0 0 1 6 -5"),
  ])
}

const beam = "M-24 -1v-7l10 -8L116 -22v9L56 -2H8a8 7 0 0 0 -16 0z"

// A wooden clothespin, with its jaws on the corner of the Hem and the chain of the plug.
pub fn fortress(corner: Point) -> Html {
  half = [path("timber", beam), path("fine", "M58 -12L108 -17M-10 -12H12")]
  placed("fortress", "translate({corner.x} {corner.y}) rotate(-106)", [
    placed("beam", "scale(1 1)", half),
    placed("beam", "scale(1 -1)", half),
    path("bold", "M42 -8L17 -17v6M42 8L17 17v-6"),
    circle("iron", 42, 0, 10),
    circle("enamel", 42, 0, 5),
  ])
}

// A spouting whale, with its flukes in the air. It swims to the left if `facing` is 1, and to the
// right if it's -1.
fn whale(x: Int, y: Int, facing: Int) -> Html {
  placed("whale blue", "translate({x} {y}) scale({facing} 1)", [
    path(
      "tint fine",
      "M-22 2C-22 -11 -6 -12 2 -5Q13 4 14 -6Q8 -8 8 -14Q14 -13 16 -10Q18 -13 24 -13Q24 -7 19 -6"
        + "C19 6 8 11 -8 11Q-22 11 -22 2z",
    ),
    path("enamel fine", "M-22 4Q-10 8 4 10Q-18 14 -22 4z"),
    circle("enamel fine", -14, 0, 2),
    path("ripples", "M-11 -10q0 -11 -7 -6M-11 -10q0 -11 7 -6"),
  ])
}

// A flat packet, through whose side can be seen twelve holes, a Hem and a pattern of whales.
pub fn pretender(base: Point) -> Html {
  holes = List.filled_by(12, at => circle("hole paper", at * 9 - 50, -124, 3))
  whales = [whale(-30, -90, 1), whale(24, -86, 1), whale(-24, -52, -1), whale(30, -48, -1)]
  placed("pretender", "translate({base.x} {base.y}) skewX(-3)", [
    path("enamel", "M-62 0V-164H62V0z"),
    path("paper", "M-14 -149h8a6 6 0 1 1 12 0h8v4h-28z"),
    rect("plastic", -57, -136, 114, 130),
    Html.join(holes),
    path("fine", "M-57 -113h114M-20 -113v82M-16 -113v60M19 -113v82M23 -113v60"),
    rect("band", -57, -31, 114, 25),
    path("stitches", "M-57 -25h114"),
    path("gleam", "M-46 -56l34 -44M-42 -45l20 -26"),
    Html.join(whales),
  ])
}
