// Reads the curtain's prose as a reader would. These functions use none of the curtain's code, so
// that a slip there can't hide itself here. Only their tests call `words`, to read back what it
// writes.
import /src/curtain/words

const below_twenty = [
  "no", "one", "two", "three", "four", "five", "six", "seven", "eight", "nine", "ten", "eleven",
  "twelve", "thirteen", "fourteen", "fifteen", "sixteen", "seventeen", "eighteen", "nineteen",
]

const scores = [
  ("twenty", 20),
  ("thirty", 30),
  ("forty", 40),
  ("fifty", 50),
  ("sixty", 60),
  ("seventy", 70),
  ("eighty", 80),
  ("ninety", 90),
]

pub fn words_of(text: Str) -> List<Text> {
  text.split_in(ascii_set(" ,.;:-")).filter(word => not word.is_empty()).map(word => copy word)
}

fn value_of(word: Str) -> Int? {
  below_twenty.find_where(name => name == word)
    else scores.first_where(((name, _)) => name == word)?.1
}

// The number that some words begin with, and how many of them it takes up.
fn leading_number(said: [Text]) -> (Int, Int)? {
  if said[0] == "once" { return (1, 1) }
  if said[0] == "twice" { return (2, 1) }
  var thousands = 0, rest = try value_of(said[0])
  for at in 1..said.size {
    match said[at] {
      "hundred" => rest *= 100
      "thousand" => (thousands, rest) = (rest, 0)
      "and" if said[at - 1] is "hundred" | "thousand" => {}
      else => rest += value_of(said[at]) else return (thousands * 1000 + rest, at)
    }
  }

  (thousands * 1000 + rest, said.size)
}

// The number that's written straight after a phrase, as 26 is in "held us for twenty-six drips".
pub fn figure_after(text: Str, phrase: Str) -> Int? {
  rest = try text.cut_text(phrase).1
  if rest.starts_with(" not at all") { return 0 }
  leading_number(words_of(rest.lower_ascii()))?.0
}

// The first number that counts this noun, as 26 does "drip" in "held us for twenty-six drips".
pub fn figure_of(text: Str, noun: Str) -> Int? {
  said = words_of(text.lower_ascii())
  for at in 0..said.size {
    (value, length) = leading_number(said[at..]) else continue
    counted = noun.lower_ascii() + if value == 1 { "" } else { "s" }
    if said.get(at + length) == counted { return value }
  }

  none
}

test "figures are read whole" {
  text = "There were two hundred Rains, one hundred and one embraces and no shouts, for one drip."
  expect ["Rain", "embrace", "shout", "drip", "day"].map(noun => figure_of(text, noun))
    == [200, 101, 0, 1, none]
  expect figure_after("They sought us twice, and went.", "sought us") == 2
}

test "every number that the curtain writes reads back as itself" {
  for n in 0..12_000 {
    expect figure_of(words.count(n, "day"), "day") == n
    expect figure_after("us {words.times(n)}", "us") == n
  }
}

pub const ordinals = [
  "first", "second", "third", "fourth", "fifth", "sixth", "seventh", "eighth", "ninth", "tenth",
  "eleventh", "twelfth", "thirteenth", "fourteenth", "fifteenth", "sixteenth", "seventeenth",
  "eighteenth", "nineteenth",
]

// As 21 is of "twenty-first". It reads up to "ninety-ninth".
fn value_of_ordinal(word: Str) -> Int? {
  for (name, score) in scores {
    if word == "{name.trim_suffix("y")}ieth" { return score }
    if word.strip_prefix("{name}-") is some(unit) {
      return ordinals[..9].find_where(each => each == unit).map(at => score + at + 1)
    }
  }

  ordinals.find_where(each => each == word).map(at => at + 1)
}

// The number of a House's tower, as 21 is in "Blue the Twenty-first".
pub fn regnal_number(text: Str, house: Str) -> Int? {
  rest = try text.cut_text("{house} the ").1
  said = try rest.lower_ascii().split_in(ascii_set(" ,.")).map(word => copy word).first()
  value_of_ordinal(said)
}

expect regnal_number("It ended with Blue the Twenty-first, a light tower.", "Blue") == 21

test "every tower's number that the curtain writes reads back as itself" {
  for n in 1..100 {
    expect regnal_number("Blue the {words.ordinal(n)} fell.", "Blue") == n
  }
}

// The legs that a text names, in order, as in ["Left Leg", "Stout Right"].
pub fn legs_named(text: Str) -> List<Text> {
  said = words_of(text)
  var named = List<Text>()
  for at, word in said {
    if word is not "Left" | "Right" { continue }
    named.push(if said.get(at + 1) == "Leg" { "{word} Leg" } else { "{said[at - 1]} {word}" })
  }

  named
}

expect legs_named("The Left Leg kicked, and the Stout Right stood by.")
  == ["Left Leg", "Stout Right"]
