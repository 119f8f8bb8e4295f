// The bathers learn. Enough embraces drive them to a new countermeasure, each further embrace makes
// them more careful to use it, and a quiet spell makes them lazy.
import random
import /src/curtain/sights { Embrace, Remedy, Reply }
import ./air { Percent }
import ./household { Role }

// How much vexation it takes to think of each countermeasure. The obvious ones come first.
const vexation_needed = [160, 360, 520, 430, 520]
const least_diligence = 15
const most_diligence = 95

table vexation(reply: Reply) -> Int {
  :bore_it => 1
  :kicked  => 2
  :shouted => 3
}

pub type Lessons {
  ideas: List<Remedy>,  // In the order in which they'll occur to somebody.
  known: Size = 0,
  vexed: Int = 0,
  showers: Int = 0,          // Since the last idea. Patience wears thin by itself, too.
  diligence: List<Percent>,  // For each role, how often they bother. A newcomer doesn't know to.
}

pub fn Lessons.new(edit rng: random.Rng) -> Lessons {
  // Standing back comes first, since it's no help against the gales that get past the others.
  ideas: List<Remedy> = match rng.below(4) {
    0 => [:standing_back, :bottle, :magnets, :clothespin, :wet_seal]
    1 => [:standing_back, :bottle, :clothespin, :magnets, :wet_seal]
    2 => [:standing_back, :wet_seal, :bottle, :magnets, :clothespin]
    else => [:standing_back, :clothespin, :bottle, :magnets, :wet_seal]
  }

  Lessons { ideas, diligence: Role.all.map(_ => 0) }
}

pub fn Lessons.knows(self, remedy: Remedy) -> Bool { @ideas[..@known].has(remedy) }

// Whether this bather takes the trouble today. Somebody who is up all night mostly doesn't.
pub fn Lessons.bothers(
  self,
  role: Role,
  remedy: Remedy,
  is_weary: Bool,
  edit rng: random.Rng,
) -> Bool {
  @knows(remedy) and rng.below(if is_weary { 300 } else { 100 }) < @diligence[Int(role)]
}

// Learns from one shower. Returns the countermeasure that it drove the bather to, if any.
pub fn Lessons.learn(edit self, role: Role, embraces: [Embrace]) -> Remedy? {
  @showers += 1
  edit care = @diligence[Int(role)]
  if embraces.is_empty() {
    if care > least_diligence { care -= 1 }
    return none
  }

  care = min(care + 12, most_diligence)
  if role is not :tenant | :partner { return none }  // A guest or a lodger puts up with it.

  @vexed += embraces.sum(embrace => vexation(embrace.reply))
  if @known == @ideas.size or @vexed + @showers / 3 < vexation_needed[@known] { return none }
  @vexed = 0
  @showers = 0
  @known += 1
  care = most_diligence  // Anybody is keen on an idea of their own.
  @ideas[@known - 1]
}
