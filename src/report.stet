// The wording of the replies.
import ./tank { Tank }
import ./units { Metres }

// Details are indented, so that a name in one can't be taken for the end of the reply.
pub fn reply(summary: Str, details: [Text] = []) -> Text {
  details.map(line => "  {line}\n").join("") + "ok {summary}"
}

fn metres(amount: Metres) -> Text { "{amount.text().without_trailing_zeros()} m" }

pub fn tank_summary(tank: Tank) -> Text {
  "tank on a {metres(tank.stand)} stand, judged with {metres(tank.low)} of water"
}
