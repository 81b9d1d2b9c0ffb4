// Judges a system. It passes if every faucet has the head that it needs, and every vent is good.
//
// This file has the verdicts on a faucet and on the whole system. supply.stet works out the heads,
// vents.stet judges the vents, and suction.stet finds where a system that passes relies on suction.
part supply, vents, suction, proofs/pressure

import ./flow { demand_beyond, feeds, flows, is_on_way }
import ./friction { table_reading }
import ./plumbing { Bend, Faucet, Part, Pipe, Plumbing, Run, Vent, descent }
import ./tables { PipeSize, Tables }
import ./tank { Tank }
import ./units { Distance, Flow, Length, Metres }

// All that a verdict depends on.
pub data System { tables: Tables, tank: Tank, layout: Plumbing, open: Set<Text> }

// The verdict on a faucet. It calls none of the program's code, so a slip there can't change it.
pub spec fn has_pressure(system: System, faucet: Faucet) -> Bool {
  pipes = system.layout.pipes
  rates = rates_for(system, faucet)
  level = system.tank.low.units
  head = level + depth(pipes, faucet.pipe) - lost(system.tables, pipes, rates, faucet.pipe)
  is_clear(system.tables, pipes, rates, level, faucet.pipe) and head >= faucet.min_head.units
}

pub fn System.serves(self, faucet: Faucet) -> Bool {
  claim if @layout.faucets.has(faucet) { result == has_pressure(self, faucet) }

  @supply(faucet) is :flowing(height, loss) and height - loss >= faucet.min_head
}

pub fn System.passes(self) -> Bool {
  claim result
    == ((every faucet in @layout.faucets { has_pressure(self, faucet) })
      and every vent in @layout.vents {
        draws_no_air(self, vent) and clearance_of(self, vent) >= 200
      })

  @layout.faucets.all(faucet => @serves(faucet)) and @failing_vents().is_empty()
}

// Whether `later` is the system that was tested, with no more faucets open and no less water.
pub spec fn is_no_harder(later: System, tested: System) -> Bool {
  identical(tested.tables, later.tables)
    and identical(tested.layout, later.layout)
    and tested.tank.low <= later.tank.low
    and every name in later.open { tested.open.has(name) }
}

// A test is the worst case. A faucet that passed it isn't starved later, when some of the open
// faucets are shut or the tank has filled up. The two may have any full levels, so no faucet passes
// on the strength of water that may not be there.
pub proof fn test_is_worst_case(tested: System, later: System, faucet: Faucet) {
  require is_no_harder(later, tested), tested.layout.faucets.has(faucet)
  claim if has_pressure(tested, faucet) { has_pressure(later, faucet) }

  head_gains_later(tested, later, faucet, faucet.pipe)
}
