// The remedies that may be offered. Only this module can make a Comparison.
import ./materials { Bill }
import ./pressure { System }
import ./remedy { Remedy }
import ./search
import ./tables { Stand }

pub data Offer { change: Remedy, bill: Bill }

pub type Comparison {
  pub readonly system: System,
  pub readonly offers: List<Offer>,    // cheapest first
  pub readonly uncured: List<Stand?>,  // stands with no offer, where none is the present one
  pub readonly was_cut_short: Bool,
}
  claim every offer in @offers { is_sound(@system, offer) }

spec fn is_sound(system: System, offer: Offer) -> Bool {
  offer.change.applied_to(system).passes()
    and materials.for_remedy(system, offer.change) == offer.bill
}

// Offers the cheapest cure on the present stand, and on each taller one.
pub fn compare(system: System) -> Comparison {
  claim identical(result.system, system)

  var offers = List<Offer>(), uncured = List<Stand?>(), was_cut_short = false
  for stand in stands_to_try(system) {
    proposal = search.cheapest(system, stand)
    if proposal.was_cut_short { was_cut_short = true }
    if proposal.change is some(change) and verify(system, change) is some(offer) {
      offers.push(offer)
    } else {
      uncured.push(stand)
    }
  }

  offers.sort_by(offer => offer.bill.total)
  Comparison { system, offers, uncured, was_cut_short }
}

fn stands_to_try(system: System) -> List<Stand?> {
  var stands: List<Stand?> = [none]
  for stand in system.tables.stands {
    if stand.height > system.tank.stand { stands.push(stand) }
  }

  stands
}

fn verify(system: System, change: Remedy) -> Offer? {
  claim if result is some(offer) { is_sound(system, offer) }

  if not change.applied_to(system).passes() { return none }
  Offer { change, bill: try materials.for_remedy(system, change) }
}
