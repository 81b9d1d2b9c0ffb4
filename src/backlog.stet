// The refused lines that the installer hasn't asked about yet. The plan may be missing them.
import ./frame { reply }
import ./refusal { Refusal }

const max_listed = 20

pub data RefusedLine { number: Size, reason: Refusal }

pub type Backlog { pub readonly count: Size = 0, pub readonly earliest: List<RefusedLine> = [] }
  claim @earliest.size == min(@count, 20)

pub fn Backlog.new() -> Backlog { Backlog {} }

pub fn Backlog.add(edit self, take line: RefusedLine) {
  @count += 1
  if @earliest.size < max_listed { @earliest.push(line) }
}

// Returns what goes at the end of an answer, which is nothing if no line was refused.
pub fn Backlog.warning(self) -> Text {
  claim if @count == 0 { result == "" } else { result.ends_with(", see 'refused'") }

  if @count == 0 { "" } else { "; {@summary()}, see 'refused'" }
}

pub fn Backlog.listing(self) -> Text {
  reply(@summary(), @earliest.map(line => "line {line.number}: {line.reason.message()}"))
}

fn Backlog.summary(self) -> Text {
  match @count {
    0 => "no lines were refused"
    1 => "1 line was refused"
    else => "{@count} lines were refused"
  }
}
