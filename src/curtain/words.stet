// The curtain writes its numbers out in full.
pub module

const units = [
  "no", "one", "two", "three", "four", "five", "six", "seven", "eight", "nine", "ten", "eleven",
  "twelve", "thirteen", "fourteen", "fifteen", "sixteen", "seventeen", "eighteen", "nineteen",
]

const tens = ["twenty", "thirty", "forty", "fifty", "sixty", "seventy", "eighty", "ninety"]

pub fn number(n: Int) -> Text {
  require 0 <= n < 1_000_000

  if n < 20 { return units[n] }
  if n < 100 { return joined(tens[n / 10 - 2], "-", n % 10) }
  if n < 1000 { return joined("{units[n / 100]} hundred", " and ", n % 100) }
  joined("{number(n / 1000)} thousand", if n % 1000 < 100 { " and " } else { " " }, n % 1000)
}

fn joined(head: Str, joint: Str, rest: Int) -> Text {
  if rest == 0 { head } else { "{head}{joint}{number(rest)}" }
}

const irregular_ordinals = [
  ("one", "first"),
  ("two", "second"),
  ("three", "third"),
  ("five", "fifth"),
  ("eight", "eighth"),
  ("nine", "ninth"),
  ("twelve", "twelfth"),
  ("y", "ieth"),
]

pub fn ordinal(n: Int) -> Text {
  cardinal = number(n)
  for (ending, replacement) in irregular_ordinals {
    if cardinal.strip_suffix(ending) is some(stem) { return "{stem}{replacement}" }
  }

  "{cardinal}th"
}

// As in "one day" or "six days".
pub fn count(n: Int, noun: Str) -> Text { "{number(n)} {noun}{if n == 1 { "" } else { "s" }}" }

pub fn times(n: Int) -> Text {
  match n {
    0 => "not at all"
    1 => "once"
    2 => "twice"
    else => "{number(n)} times"
  }
}

pub fn capitalized(text: Str) -> Text {
  initial = text.first_bytes(1)
  "{initial.upper_ascii()}{text[initial.size..]}"
}

test number {
  0    => "no"
  13   => "thirteen"
  40   => "forty"
  42   => "forty-two"
  300  => "three hundred"
  365  => "three hundred and sixty-five"
  2008 => "two thousand and eight"
  3653 => "three thousand six hundred and fifty-three"
}

test ordinal {
  1  => "first"
  4  => "fourth"
  12 => "twelfth"
  20 => "twentieth"
  23 => "twenty-third"
}

expect [count(0, "shout"), count(1, "day"), times(2)] == ["no shouts", "one day", "twice"]
expect capitalized("the Hem") == "The Hem"
expect capitalized("élan") == "élan"
