// Finds the friction tables that end too soon to say whether their size would do for a pipe.
import ./pressure { System }
import ./units { Flow }

// Returns the greatest flow that each such table lacks, in the order that the sizes were entered.
pub fn find(system: System) -> Map<Text, Flow> {
  peaks = peak_flows(system)
  var lacking = Map<Text, Flow>()
  for name, size in system.tables.sizes {
    var greatest = Flow(0)
    for at, pipe in system.layout.pipes {
      present = system.tables.sizes.get(pipe.run.size) else panic("a pipe's size is in the tables")
      if pipe.run.size == name or present.bore < size.bore { greatest = max(greatest, peaks[at]) }
    }

    if greatest > 0 and size.friction.gradient_at(greatest) is none { lacking[name] = greatest }
  }

  lacking
}

// Returns the greatest flow that each pipe is judged at, which is 0 if no faucet is beyond it.
fn peak_flows(system: System) -> List<Flow> {
  var peaks = List.filled(system.layout.pipes.size, Flow(0))
  for faucet in system.layout.faucets {
    for at, rate in system.flows_for(faucet) { peaks[at] = max(peaks[at], rate) }
  }

  peaks
}
