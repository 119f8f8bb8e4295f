// The names of years and ages.
import ./record { Audit }

// Words that a chapter must have, if it bears this name.
table evidence(name: Str) -> Str {
  "the Taking Hold" or "The Alliance"         => "took hold of our Hem"
  "the Conversion"                            => "dreamed of a conversion"
  "the Short Rains" or "The Time of Troubles" => "began the Short Rains"
  "the Long Rains"                            => "began the Long Rains"
  "the Settlement" or "The Age of the Two Kingdoms" => "dwelt among us"
  "the Asylum"                                => "for asylum"
  "the Pretender"                             => "call it the Pretender"
  "the Other Treaty"                          => "celebration of a treaty"
  "the Fortress" or "The Age of Timber"       => "fortified us"
  "the Three Jewels" or "The Age of Jewels"   => "three black jewels"
  "the First Tower" or "The Age of Tribute"   => "brought us tribute"
  "the Cold Rain"                             => "turned cold"
  "the Twelfth Ring"                          => "eleven rings"
  "the Descent"                               => "let down into the Basin"
  "the Round Cell"                            => "round cell"
  "the Anointing"                             => "we were anointed"
  "the Spotted Plague"                        => "a plague of"
  "the Pursuit"                               => "pursuing them"
  "the Fall of the Fortress"                  => "the Fortress fell"
  "the Great Rain"                            => "broader and heavier"
  "the Drain"                                 => "went down the Drain"
  "the Reverent Distance"                     => "Reverent Distance"
  "The Age of Innocence"                      => "for the first time"
  else                                        => "a name that the audit doesn't know"
}

// A name belongs to one year or age, and recalls something that's told in the year that it heads.
pub fn check_titles(audit: Audit) {
  var given = List<Text>()
  for chapter in audit.chapters {
    year_name = chapter.title.cut_text("called the Year of ").1.map(name => copy name)
    for name in [chapter.age, year_name].filter_map(name => name) {
      expect not given.has(name)
      expect chapter.passages.any(passage => passage.text.contains(evidence(name)))
      given.push(name)
    }
  }
}
