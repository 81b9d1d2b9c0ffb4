// Finds the prices that the tables lack, and that a remedy may have needed.
import ./offers { stands_to_try }
import ./pressure { System }
import ./remedy { Remedy }

pub type Unpriced = pipe(size: Text) | fitting(size: Text, kind: Text)

// Returns what keeps a pipe from reaching a taller stand, or from being widened, or a vent from
// being raised.
pub fn find(system: System) -> Set<Unpriced> {
  var missing = Set<Unpriced>()
  for pipe in system.layout.pipes {
    if pipe.parent is none and system.tables.pipe_price(pipe.run.size) is none {
      missing.add(:pipe(pipe.run.size))
    }

    for size in system.tables.wider_than(pipe.run.size) {
      if system.tables.pipe_price(size) is none { missing.add(:pipe(size)) }
      for bend in pipe.run.bends {
        if system.tables.fitting(size, bend.kind)?.price is none {
          missing.add(:fitting(size, bend.kind))
        }
      }
    }
  }

  for vent in system.layout.vents {
    is_raised = stands_to_try(system).any(stand => Remedy { stand }.raise(system, vent) > 0)
    if is_raised and system.tables.pipe_price(vent.size) is none { missing.add(:pipe(vent.size)) }
  }

  missing
}
