// The pipes, faucets and vents, which form a tree below the tank.
import ./units { BendCount, Demand, Distance, Length, Metres }

pub type Part =
  | level(Distance)
  | drop(Distance)
  | rise(Distance)
  | bend(kind: Text, count: BendCount)

pub data Bend { kind: Text, count: Size }

// What a pipe is made of, and how it lies. Heights are measured from where it starts.
pub data Run {
  size: Text,
  length: Length = 0,
  drop: Metres = 0,        // how much lower it ends, which is negative if it ends higher
  crest: Metres = 0,       // how much higher its highest point is
  bends: List<Bend> = [],  // one for each kind
}

fn Run.append(edit self, part: Part) {
  claim @size == old @size
  claim every parts: List<Part> {
    if is_made_of(old self, parts) { is_made_of(self, parts + [part]) }
  }

  match part {
    :level(length) => @extend(length, 0)
    :drop(length) => @extend(length, length)
    :rise(length) => @extend(length, -length)
    :bend(kind, count) => @add_bends(kind, count)
  }
}

// The old highest point stays where it was, and the new piece is no higher than its start.
pub fn Run.prepend_drop(edit self, extra: Metres) {
  @length += extra
  @drop += extra
  @crest = max(@crest - extra, 0)
}

fn Run.extend(edit self, length: Length, drop: Metres) {
  @length += length
  @drop += drop
  @crest = max(@crest, -@drop)
}

fn Run.add_bends(edit self, kind: Str, count: Size) {
  claim self == Run { ..old self, bends: @bends }
  claim every other: Text {
    bends_of_kind(@bends, other)
      == bends_of_kind(old @bends, other) + if other == kind { count } else { 0 }
  }

  if edit @bends.first_where(bend => bend.kind == kind) is some(same_kind) {
    same_kind.count += count
  } else {
    @bends.push(Bend { kind, count })
  }
}

// A pipe starts at the end of its parent, or at the tank's outlet if it has none.
pub type Pipe {
  pub readonly name: Text,
  pub readonly parent: Size?,
  pub readonly parts: List<Part>,  // in order
  pub readonly run: Run,           // their totals, which are cheap for the search to copy
}
  claim is_made_of(@run, @parts)

pub fn Pipe.new(name: Str, parent: Size?, size: Str) -> Pipe {
  Pipe { name, parent, parts: [], run: Run { size } }
}

fn Pipe.append(edit self, take part: Part) {
  @run.append(part)
  @parts.push(part)
}

fn Pipe.prepend_drop(edit self, extra: Distance) {
  proof first_drop_lowers_crest(@parts, extra)
  @run.prepend_drop(extra)
  @parts.insert(0, :drop(extra))
}

// A faucet is at the end of its pipe, and needs `min_head` there while it draws its demand.
pub data Faucet { name: Text, pipe: Size, demand: Demand, min_head: Distance }

// A vent is an open pipe that rises straight up from the end of `pipe`. No water flows in it.
pub data Vent { name: Text, pipe: Size, size: Text, height: Length }

pub type Ending = branch_or_faucet | vent

pub type Plumbing {
  pub readonly pipes: List<Pipe> = [],
  pub readonly faucets: List<Faucet> = [],
  pub readonly vents: List<Vent> = [],
}
  // A pipe comes after its parent, so every faucet has one way back to the tank.
  claim every at, pipe in @pipes {
    if pipe.parent is some(parent) { parent < at }
  }
  claim every faucet in @faucets { faucet.pipe < @pipes.size }
  claim every vent in @vents { vent.pipe < @pipes.size }

  // Faucets are opened by name, so opening one never opens another.
  claim every at, faucet in @faucets {
    every earlier in 0..at { @faucets[earlier].name != faucet.name }
  }

pub fn Plumbing.new() -> Plumbing { Plumbing {} }

// Returns the new pipe's index.
pub fn Plumbing.add_pipe(edit self, take pipe: Pipe) -> Size {
  require if pipe.parent is some(parent) { parent < @pipes.size }

  @pipes.push(pipe)
  @pipes.size - 1
}

pub fn Plumbing.add_faucet(edit self, take faucet: Faucet) {
  require faucet.pipe < @pipes.size, not @has_faucet(faucet.name)

  @faucets.push(faucet)
}

pub fn Plumbing.add_vent(edit self, take vent: Vent) {
  require vent.pipe < @pipes.size

  @vents.push(vent)
}

pub fn Plumbing.append_part(edit self, pipe: Size, take part: Part) { @pipes[pipe].append(part) }

pub fn Plumbing.prepend_drop(edit self, pipe: Size, extra: Distance) {
  @pipes[pipe].prepend_drop(extra)
}

pub fn Plumbing.set_size(edit self, pipe: Size, size: Str) { @pipes[pipe].run.size = size }

pub fn Plumbing.raise_vent(edit self, vent: Size, extra: Length) { @vents[vent].height += extra }

pub fn Plumbing.find_pipe(self, name: Str) -> Size? { @pipes.find_where(pipe => pipe.name == name) }

pub fn Plumbing.has_faucet(self, name: Str) -> Bool { @faucets.any(faucet => faucet.name == name) }

pub fn Plumbing.has_vent(self, name: Str) -> Bool { @vents.any(vent => vent.name == name) }

// Returns the pipes that begin at the end of `start`, or at the tank if that's none.
pub fn Plumbing.branches(self, start: Size?) -> List<Size> {
  var found = List<Size>()
  for at, pipe in @pipes {
    if pipe.parent == start { found.push(at) }
  }

  found
}

// Returns what's at the end of a pipe, or none if it's bare. A vent is only named if that's all.
pub fn Plumbing.ending(self, pipe: Size) -> Ending? {
  if @pipes.any(other => other.parent == pipe) or @faucets.any(faucet => faucet.pipe == pipe) {
    return :branch_or_faucet
  }

  if @vents.any(vent => vent.pipe == pipe) { :vent } else { none }
}

// ## What a pipe's parts add up to
// These are in millimetres, and call none of the program's code.

spec fn is_made_of(run: Run, parts: [Part]) -> Bool {
  run.length.units == parts.sum(part => length_of(part))
    and run.drop.units == descent(parts)
    and run.crest.units == highest_point(parts)
    and every kind: Text {
      bends_of_kind(run.bends, kind) == parts.sum(part => bends_in(part, kind))
    }
}

spec fn length_of(part: Part) -> Int {
  match part {
    :level(length) | :drop(length) | :rise(length) => length.units
    :bend(..) => 0
  }
}

spec fn bends_in(part: Part, kind: Str) -> Int {
  if part is :bend(passed, count) and passed == kind { count } else { 0 }
}

pub spec fn bends_of_kind(bends: [Bend], kind: Str) -> Int {
  bends.sum(bend => if bend.kind == kind { bend.count } else { 0 })
}

pub spec fn descent(parts: [Part]) -> Int {
  parts.sum(part => match part {
    :drop(length) => length.units
    :rise(length) => -length.units
    :level(_) | :bend(..) => 0
  })
}

spec fn highest_point(parts: [Part]) -> Int {
  // No point on the way is higher, and one is that high.
  claim every done in 0..=parts.size { -descent(parts[..done]) <= result }
  claim any done in 0..=parts.size { -descent(parts[..done]) == result }

  if parts.size == 0 { return 0 }
  max(highest_point(parts[..parts.size - 1]), -descent(parts))
}

proof fn first_drop_lowers_crest(parts: [Part], extra: Distance) {
  decreases parts.size
  claim highest_point([Part.drop(extra)] + parts) == max(highest_point(parts) - extra.units, 0)

  if parts.size > 0 { first_drop_lowers_crest(parts[..parts.size - 1], extra) }
}
