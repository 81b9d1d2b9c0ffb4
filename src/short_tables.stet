// Finds the friction tables that end too soon to say whether their size would do for a pipe.
import ./friction { table_reading }
import ./plumbing { Faucet }
import ./pressure { System, rate_for }
import ./units { Flow }

// Whether a pipe has this size or a smaller bore.
spec fn could_have(system: System, pipe: Int, name: Text) -> Bool {
  run = system.layout.pipes.get(pipe)?.run else return false
  if run.size == name { return true }
  present = system.tables.sizes.get(run.size) else return false
  system.tables.sizes.get(name) is some(size) and present.bore < size.bore
}

// Whether a pipe that could have this size is judged, for this faucet, at a flow beyond its table.
spec fn is_too_short(system: System, name: Text, pipe: Int, faucet: Faucet) -> Bool {
  size = system.tables.sizes.get(name) else return false
  rate = rate_for(system, faucet, pipe)
  could_have(system, pipe, name) and rate > 0 and table_reading(size.friction.rows, rate) is none
}

// Returns the greatest flow that each such table lacks, in the order that the sizes were entered.
pub fn find(system: System) -> Map<Text, Flow> {
  // Every table that's too short is named, with a flow that would make it long enough.
  claim every name, _ in system.tables.sizes {
    every pipe in 0..system.layout.pipes.size {
      every faucet in system.layout.faucets {
        if is_too_short(system, name, pipe, faucet) {
          result.get(name) is some(named) and named.units >= rate_for(system, faucet, pipe)
        }
      }
    }
  }

  // No other table is named, and no flow that isn't needed.
  claim every name, named in result {
    any pipe in 0..system.layout.pipes.size {
      any faucet in system.layout.faucets {
        is_too_short(system, name, pipe, faucet) and named.units == rate_for(system, faucet, pipe)
      }
    }
  }

  peaks = peak_flows(system)
  var lacking = Map<Text, Flow>()
  for name, size in system.tables.sizes {
    rate = greatest_flow(system, peaks, name)
    if rate > 0 and size.friction.gradient_at(rate) is none { lacking[name] = rate }
  }

  lacking
}

// Returns the greatest of the peaks in the pipes that have this size or could be widened to it.
fn greatest_flow(system: System, peaks: [Flow], size: Text) -> Flow {
  require peaks.size == system.layout.pipes.size
  claim every pipe, peak in peaks {
    if could_have(system, pipe, size) { peak <= result }
  }

  claim result == 0 or any pipe, peak in peaks { could_have(system, pipe, size) and peak == result }

  var greatest = Flow(0)
  for at, pipe in system.layout.pipes {
    if pipe.run.size == size or system.tables.bore(pipe.run.size) < system.tables.bore(size) {
      greatest = max(greatest, peaks[at])
    }
  }

  greatest
}

// Returns the greatest flow that each pipe is judged at, which is 0 if no faucet is beyond it.
fn peak_flows(system: System) -> List<Flow> {
  claim result.size == system.layout.pipes.size
  claim every pipe, peak in result {
    (every faucet in system.layout.faucets { rate_for(system, faucet, pipe) <= peak.units })
      and (peak == 0
        or any faucet in system.layout.faucets { rate_for(system, faucet, pipe) == peak.units })
  }

  var peaks = List.filled(system.layout.pipes.size, Flow(0))
  for faucet in system.layout.faucets {
    for at, rate in system.flows_for(faucet) { peaks[at] = max(peaks[at], rate) }
  }

  peaks
}
