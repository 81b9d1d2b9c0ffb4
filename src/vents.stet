// Whether an air vent would draw air when the tank is low, or spill when it's full.
part of pressure

const min_clearance: Metres = 0.2

pub type VentHead =
  | least(Metres)
  | unknown  // The way to the vent is dry, or beyond the tables.
  | idle     // No faucet is at or beyond it.

pub fn VentHead.is_good(self) -> Bool {
  match self {
    :least(head) => head >= 0
    :unknown => false
    :idle => true
  }
}

// Returns the faucets at or beyond a vent that leave it the least head. Two are enough, since the
// open ones all run together, and a closed one that draws less never causes more friction.
pub fn System.hardest_on(self, vent: Vent) -> List<Faucet> {
  beyond = @layout.faucets.filter(faucet => is_on_way(@layout, vent.pipe, faucet.pipe))
  closed = beyond.filter(faucet => not @open.has(faucet.name))

  var hardest = List<Faucet>()
  if beyond.first_where(faucet => @open.has(faucet.name)) is some(open) { hardest.push(open) }
  if closed.max_by(faucet => faucet.demand) is some(greatest) { hardest.push(greatest) }
  hardest
}

// Returns the least head at a vent's foot, while any faucet at or beyond it is judged.
pub fn System.head_at(self, vent: Vent) -> VentHead {
  var heads = List<Metres>()
  for faucet in @hardest_on(vent) {
    :flowing(height, loss) = @supply_at(@flows_for(faucet), vent.pipe) else return :unknown
    heads.push(height - loss)
  }

  if heads.min() is some(least) { :least(least) } else { :idle }
}

// Returns how far a vent's top is above the tank's full level.
pub fn System.clearance(self, vent: Vent) -> Metres {
  var top: Metres = vent.height, next: Size? = vent.pipe
  while next is some(at) {
    top -= @layout.pipes[at].run.drop
    next = @layout.pipes[at].parent
  }

  top - @tank.full
}

// Returns how much taller a vent has to be, if the tank goes up by `lift`.
pub fn System.height_lacking(self, vent: Vent, lift: Metres = 0) -> Length {
  max(min_clearance + lift - @clearance(vent), 0)
}

pub fn System.is_short(self, vent: Vent) -> Bool { @height_lacking(vent) > 0 }

pub fn System.is_good(self, vent: Vent) -> Bool { @head_at(vent).is_good() and not @is_short(vent) }

// ## What makes a vent good
// These are in millimetres, and call none of the program's code.

spec fn clearance_of(system: System, vent: Vent) -> Int {
  vent.height.units - depth(system.layout.pipes, vent.pipe) - system.tank.full.units
}

// How far a vent would be from clearing the full level by 0.2 m, if the tank went up by `lift`.
pub spec fn lack_of(system: System, vent: Vent, lift: Int) -> Int {
  max(200 - (clearance_of(system, vent) - lift), 0)
}
