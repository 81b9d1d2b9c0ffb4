// Finds where a cured system has the least head to spare.
import ./pressure { System }
import ./units { Metres }

pub type Place = faucet(name: Text) | vent(name: Text)

pub data Margin { head: Metres, place: Place }

// A faucet wins a tie with a vent. Between two of a kind, the name that sorts first wins.
pub fn least(cured: System) -> Margin {
  at_faucets: List<(Metres, Text)> = cured.layout.faucets.map(faucet => {
    :flowing(height, loss) = cured.supply(faucet) else panic("an offer serves every faucet")
    (height - loss - faucet.min_head, faucet.name)
  })

  var at_vents = List<(Metres, Text)>()
  for at, head in cured.vent_heads() {
    if head is :least(left) { at_vents.push((left, cured.layout.vents[at].name)) }
  }

  (spare, faucet) = at_faucets.min() else panic("a system that was tested has a faucet")
  if at_vents.min() is some((head, vent)) and head < spare {
    return Margin { head, place: :vent(vent) }
  }

  Margin { head: spare, place: :faucet(faucet) }
}
