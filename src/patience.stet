// When a source gives up waiting for its watchers.
import ./tokens { Ticks, Time }

// How long a source's next deferral may last.
pub type Patience =
  | in_full
  // Until the next multiple of the patience, so that sources that keep giving up do so together.
  // Otherwise their releases might never leave a gap in which a watcher's inputs could agree.
  | in_step

// `length` is the scenario's patience.
pub fn Patience.end(self, start: Time, length: Ticks) -> Time {
  require start >= 0

  // No edit is deferred for longer than the patience.
  claim start <= result <= start + length
  claim if self is :in_step and length > 0 {
    result > start and result % length == 0
  } else {
    result == start + length
  }

  if self is :in_full or length == 0 { start + length } else { (start / length + 1) * length }
}
