// Checks what a printed book says against what happened.
import ./embraces
import ./reckonings
import ./record { Audit }

fn check_book(seed: u64) {
  audit = Audit.new(seed)
  reckonings.check_dates(audit)
  reckonings.check_reckonings(audit)
  embraces.check_embraces(audit)
  embraces.check_silence(audit)
}

test "any bathroom's book says what happened" (seed: u64) {
  set_time_limit(300s)
  check_book(seed)
}
