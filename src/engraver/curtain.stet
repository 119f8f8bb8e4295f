// The curtain, and what is on its Hem.
import markup
import /src/curtain/sights { Mildew }
import ./svg { circle, group, path }

const folds = 10

pub data Point { x: Int, y: Int }

// Where the Hem's lower edge is at each crease, from left to right.
pub type Hem { left: Int, fold_width: Int, creases: List<Point> }

pub fn Hem.hanging(left: Int, y: Int, fold_width: Int) -> Hem {
  creases = List.filled_by(folds + 1, at => Point { x: left + at * fold_width, y })
  Hem { left, fold_width, creases }
}

// The folds beyond a leg are gathered to it, and the nearest on its other side are dragged along.
// `outward` is 1 if they come from the right, and -1 if from the left.
pub fn Hem.gathered_to(self, shin: Point, outward: Int) -> Hem {
  creases = @creases.map(crease => {
    beyond = (crease.x - shin.x) * outward
    if beyond >= 0 {
      return Point { x: shin.x + outward * (8 + beyond / 5), y: shin.y - beyond / 8 }
    }

    pull = max(200 + beyond, 0)
    Point {
      x: crease.x + outward * pull / 12,
      y: crease.y - (crease.y - shin.y) * pull * pull / 40_000,
    }
  })

  Hem { ..self, creases }
}

const band_height = 26

// The scalloped edge, from its left end.
fn Hem.edge(self, raised: Int) -> Text {
  var outline = "{@creases[0].x} {@creases[0].y - raised}"
  for at in 1..=folds {
    (from, to) = (@creases[at - 1], @creases[at])
    outline += "Q{(from.x + to.x) / 2} {(from.y + to.y) / 2 + 9 - raised} {to.x} {to.y - raised}"
  }

  outline
}

pub fn Hem.drawn(self) -> Html {
  right = @left + folds * @fold_width
  var creases = "", shading = "", band = ""
  for at in 0..folds {
    (top, from, to) = (@left + at * @fold_width, @creases[at], @creases[at + 1])
    creases += "M{top} 60Q{top} 270 {from.x} {from.y}"
    for line in 1..=3 {
      shading += "M{top + line * 4} 60Q{top + line * 4} 270 {from.x + line * 4} {from.y - line * 30}"
    }

    (x, y) = ((from.x + to.x) / 2, (from.y + to.y) / 2 + 9)
    band += "M{from.x} {from.y}Q{x} {y} {to.x} {to.y}v-{band_height}"
      + "Q{x} {y - band_height} {from.x} {from.y - band_height}z"
  }

  group("curtain", [
    path("plastic", "M{@left} 60Q{@left} 270 {@edge(0)}Q{right} 270 {right} 60z"),
    path("fine", creases + shading),
    path("hem band", band),
    path("stitches", "M{@edge(band_height - 6)}"),
  ])
}

// The middle of the Hem's band, this many hundredths of the way along it.
pub fn Hem.along(self, hundredths: Int) -> Point {
  (fold, rest) = (hundredths * folds / 100, hundredths * folds % 100)
  (from, to) = (@creases[fold], @creases[fold + 1])
  Point {
    x: from.x + (to.x - from.x) * rest / 100,
    y: from.y + (to.y - from.y) * rest / 100 - band_height / 2 + 3,
  }
}

// Each fold has its share of the mildew, so that nothing in front of the Hem can hide it all.
pub fn Hem.mildewed(self, mildew: Mildew) -> Html {
  across = (@fold_width * mildew.extent + 500) / 1000
  var colonies = List<Html>()
  for fold in 0..folds {
    middle = @along(fold * 10 + 5)
    left = middle.x - across / 2
    (top, down) = (middle.y - 10 - fold * 5 % 7, 22 + fold * 5 % 7)
    colonies.push("""
      <rect class="colony" x="{left}" y="{top}" width="{across}" height="{down}" rx="13"/>
      """)
    for spore in 0..across {
      rise = (spore * spore * 7 + spore * 13 + fold * 11) % 47
      (x, y) = (left + spore, middle.y + 10 - rise)
      if spore % 3 != 1 {
        colonies.push(circle("spore", x, y, if rise < 34 { 2 } else { 1 }))
      }
    }
  }

  group("mildew {mildew.hue.name}", colonies)
}
