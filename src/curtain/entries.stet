// One event, as the curtain tells it.
pub module

import ./plates { Plate }
import ./sights { Cleansing, Hue, Look, Remedy }

// What an entry is about, so that an editor can look into it.
pub type Subject =
  | ourselves
  | the_whole_reign
  | embrace(place: Int)  // The position of its Rain among that day's.
  | silence(days: Int)
  | remedy(Remedy)
  | new_brand(earlier_changes: Int)
  | magnet_lost
  | magnets_removed
  | pin_borrowed
  | pin_broken
  | lease_ended
  | guest(Look)
  | moved_in
  | long_rains
  | pet
  | bag
  | bag_removed
  | mud
  | paint
  | vacation
  | confetti
  | short_rains
  | first_bath
  | grab
  | torn_ring
  | hiding
  | mildew(Hue)
  | cleansing(Cleansing)
  | cold_water
  | showerhead
  | packet
  | packet_returned

// `text` follows a date, as in "In the third winter ...", so it begins in lower case. The
// curtain's remark on the subject comes after it, and then the `aftermath`.
pub data Entry {
  day: Int,
  text: Text,
  subject: Subject? = none,
  aftermath: Text? = none,
  plate: Plate? = none,

  // What's said in place of `text`, if this embrace has just been told for another reason.
  further_reason: Text? = none,
}
