// One event, as the curtain tells it.
pub module

// What an entry is about, so that an editor can look into it.
pub type Subject =
  | ourselves
  | the_whole_reign
  | embrace(place: Int)  // The position of its Rain among that day's.
  | silence(days: Int)

// `text` follows a date, as in "In the third winter ...", so it begins in lower case.
pub data Entry { day: Int, text: Text, subject: Subject? = none }
