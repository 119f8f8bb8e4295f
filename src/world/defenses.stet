// The countermeasures in use during one shower, and what each does to the hem.
import /src/curtain/sights { Remedy }
import ./air { Percent }
import ./hem { Rig }

pub type Grams = Int where 0 <= it <= 1000
pub type MagnetCount = Int where 0 <= it <= 3

pub data Defenses {
  stands_back: Bool = false,
  is_sealed: Bool = false,  // The hem has been wetted and smoothed against the tub.
  bottle_grams: Grams = 0,  // What stands on the hem.
  magnets: MagnetCount = 0,
  rust: Percent = 0,  // Rust lifts the magnets off the tub, and weakens their grip.
  is_pinned: Bool = false,
  grime_grams: Grams = 0,  // Nobody means it as a defense, but mildew and soap weigh something.
}

pub fn Defenses.uses(self, remedy: Remedy) -> Bool {
  match remedy {
    :standing_back => @stands_back
    :wet_seal => @is_sealed
    :bottle => @bottle_grams > 0
    :magnets => @magnets > 0
    :clothespin => @is_pinned
  }
}

pub fn Defenses.without(self, remedy: Remedy) -> Defenses {
  claim every other: Remedy { result.uses(other) == (@uses(other) and other != remedy) }

  match remedy {
    :standing_back => Defenses { ..self, stands_back: false }
    :wet_seal => Defenses { ..self, is_sealed: false }
    :bottle => Defenses { ..self, bottle_grams: 0 }
    :magnets => Defenses { ..self, magnets: 0 }
    :clothespin => Defenses { ..self, is_pinned: false }
  }
}

// A hanging sheet swings by its length, times the push, over its weight.
fn give(length_mm: Int, load_grams: Int) -> Int {
  weight = 1300 + 4 * load_grams  // In millipascals, as the push is.
  length_mm * 1000 / weight
}

pub fn Defenses.rig(self) -> Rig {
  seal = if @is_sealed { 380 } else { 0 }

  // Even an empty bottle wedges the hem, and each gram adds about a millipascal of friction.
  friction = if @bottle_grams > 0 { 160 + @bottle_grams } else { 0 }
  grip = @magnets * (170 - @rust)
  pinch = if @is_pinned { 260 } else { 0 }
  free_length = if @is_pinned { 1250 } else { 1700 }
  Rig {
    hold: seal + friction + grip + pinch,
    give: give(free_length, @grime_grams + 12 * @magnets),
    setback: if @stands_back { 45 } else { 0 },
  }
}

// Whatever else is in use, each countermeasure makes the rig firmer in some way and slacker in
// none.
pub proof fn every_remedy_firms_the_rig(defenses: Defenses, remedy: Remedy) {
  claim hem.is_as_firm(defenses.rig(), defenses.without(remedy).rig())
  claim if defenses.uses(remedy) { defenses.rig() != defenses.without(remedy).rig() }
}
