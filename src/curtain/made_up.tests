// Made-up days, for the tests here and in src/audit that hand the curtain a decade of their own.
pub module

import ./entries { Entry }
import ./memory { Memory }
import ./quill { Quill }
import ./sights { Embrace, Legs, Mark, Rain, Sighting }

// A Rain of the Elder Legs, in which nothing happens.
pub const plain: Rain = Rain { legs: Legs { look: :long } }

pub const kick: Embrace = Embrace { side: :left, seconds: 8, reply: :kicked }

// Days with one plain Rain each, on legs that bear these marks.
pub fn days_of(how_many: Int, take marks: List<Mark> = []) -> List<Sighting> {
  List.filled(how_many, Sighting { rains: [Rain { legs: Legs { ..plain.legs, marks } }] })
}

// What a chronicle that needs a pen tells of these days.
internal fn told(
  take days: List<Sighting>,
  chronicle: fn(Memory, edit Quill) -> List<Entry>,
) -> List<Entry> {
  var pen = Quill.new(1)
  chronicle(Memory.new(days), edit pen)
}
