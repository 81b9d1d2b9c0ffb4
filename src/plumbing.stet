// The pipes, faucets and vents, which form a tree below the tank.
import ./units { BendCount, Demand, Distance, Length, Metres }

pub type Part =
  | level(Distance)
  | drop(Distance)
  | rise(Distance)
  | bend(kind: Text, count: BendCount)

pub data Bend { kind: Text, count: Size }

// What a pipe is made of, and how it lies. Heights are measured from where it starts.
pub data Run {
  size: Text,
  length: Length = 0,
  drop: Metres = 0,        // how much lower it ends, which is negative if it ends higher
  crest: Metres = 0,       // how much higher its highest point is
  bends: List<Bend> = [],  // one for each kind
}

pub fn Run.extend(edit self, length: Length, drop: Metres) {
  @length += length
  @drop += drop
  @crest = max(@crest, -@drop)
}

pub spec fn bends_of_kind(bends: [Bend], kind: Str) -> Int {
  bends.sum(bend => if bend.kind == kind { bend.count } else { 0 })
}

pub fn Run.add_bends(edit self, kind: Str, count: Size) {
  claim self == Run { ..old self, bends: @bends }
  claim every other: Text {
    bends_of_kind(@bends, other)
      == bends_of_kind(old @bends, other) + if other == kind { count } else { 0 }
  }

  if edit @bends.first_where(bend => bend.kind == kind) is some(same_kind) {
    same_kind.count += count
  } else {
    @bends.push(Bend { kind, count })
  }
}

// A pipe starts at the end of its parent, or at the tank's outlet if it has none.
pub data Pipe {
  name: Text,
  parent: Size?,
  run: Run,
  // What the run adds up, in order. They're kept out of it because the search copies runs often.
  parts: List<Part> = [],
}

// A faucet is at the end of its pipe, and needs `min_head` there while it draws its demand.
pub data Faucet { name: Text, pipe: Size, demand: Demand, min_head: Distance }

// A vent is an open pipe that rises straight up from the end of `pipe`. No water flows in it.
pub data Vent { name: Text, pipe: Size, size: Text, height: Length }

pub type Plumbing {
  pub readonly pipes: List<Pipe> = [],
  pub readonly faucets: List<Faucet> = [],
  pub readonly vents: List<Vent> = [],
}
  // A pipe comes after its parent, so every faucet has one way back to the tank.
  claim every at, pipe in @pipes {
    if pipe.parent is some(parent) { parent < at }
  }
  claim every faucet in @faucets { faucet.pipe < @pipes.size }
  claim every vent in @vents { vent.pipe < @pipes.size }

  // Faucets are opened by name, so opening one never opens another.
  claim every at, faucet in @faucets {
    every earlier in 0..at { @faucets[earlier].name != faucet.name }
  }

pub fn Plumbing.new() -> Plumbing { Plumbing {} }

// Returns the new pipe's index.
pub fn Plumbing.add_pipe(edit self, take pipe: Pipe) -> Size {
  require if pipe.parent is some(parent) { parent < @pipes.size }

  @pipes.push(pipe)
  @pipes.size - 1
}

pub fn Plumbing.add_faucet(edit self, take faucet: Faucet) {
  require faucet.pipe < @pipes.size, not @has_faucet(faucet.name)

  @faucets.push(faucet)
}

pub fn Plumbing.add_vent(edit self, take vent: Vent) {
  require vent.pipe < @pipes.size

  @vents.push(vent)
}

pub fn Plumbing.set_run(edit self, pipe: Size, take run: Run) { @pipes[pipe].run = run }

pub fn Plumbing.append_part(edit self, pipe: Size, take part: Part) {
  @pipes[pipe].parts.push(part)
}

pub fn Plumbing.prepend_part(edit self, pipe: Size, take part: Part) {
  @pipes[pipe].parts.insert(0, part)
}

pub fn Plumbing.raise_vent(edit self, vent: Size, extra: Length) { @vents[vent].height += extra }

pub fn Plumbing.find_pipe(self, name: Str) -> Size? { @pipes.find_where(pipe => pipe.name == name) }

pub fn Plumbing.has_faucet(self, name: Str) -> Bool { @faucets.any(faucet => faucet.name == name) }

pub fn Plumbing.has_vent(self, name: Str) -> Bool { @vents.any(vent => vent.name == name) }

// Returns the pipes that begin at the end of `start`, or at the tank if that's none.
pub fn Plumbing.branches(self, start: Size?) -> List<Size> {
  var found = List<Size>()
  for at, pipe in @pipes {
    if pipe.parent == start { found.push(at) }
  }

  found
}

pub fn Plumbing.has_outlets(self, pipe: Size) -> Bool {
  @pipes.any(other => other.parent == pipe) or @faucets.any(faucet => faucet.pipe == pipe)
}
