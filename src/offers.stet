// The remedies that may be offered. Only this module can make a Comparison.
import ./materials { Bill }
import ./pressure { System }
import ./remedy { Remedy }
import ./search
import ./tables { Stand }

pub data Offer {
  change: Remedy,
  bill: Bill,
  suction: Size?,  // the first pipe that relies on suction, once the change is made
}

pub type Comparison {
  pub readonly system: System,
  pub readonly offers: List<Offer>,
  pub readonly uncured: List<Stand?>,  // stands with no offer, where none is the present one
  pub readonly was_cut_short: Bool,
}
  claim every offer in @offers { is_sound(@system, offer) }

  // They're cheapest first.
  claim every at, offer in @offers {
    every earlier in 0..at { @offers[earlier].bill.total <= offer.bill.total }
  }

  claim every offer in @offers { is_candidate(@system, offer.change.stand) }

  // No stand is passed over in silence.
  claim is_reported(@offers, @uncured, none)
  claim every stand in @system.tables.stands {
    if is_candidate(@system, stand) { is_reported(@offers, @uncured, stand) }
  }

// The present stand, or a taller one with its height and price from the tables.
spec fn is_candidate(system: System, stand: Stand?) -> Bool {
  if stand is some(new) {
    system.tables.stands.has(new) and new.height > system.tank.stand
  }
}

spec fn is_reported(offers: [Offer], uncured: [Stand?], stand: Stand?) -> Bool {
  uncured.has(stand) or any offer in offers { offer.change.stand == stand }
}

spec fn is_sound(system: System, offer: Offer) -> Bool {
  offer.change.applied_to(system).passes()
    and materials.for_remedy(system, offer.change) == offer.bill
    and materials.is_bill_for(system, offer.change, offer.bill)
    and pressure.is_first_suction(offer.change.applied_to(system), offer.suction)
}

// Offers the cheapest cure on the present stand, and on each taller one.
pub fn compare(system: System) -> Comparison {
  claim identical(result.system, system)
  claim result.was_cut_short
    == any stand in stands_to_try(system) { search.cheapest(system, stand).was_cut_short }

  var offers = List<Offer>(), uncured = List<Stand?>(), was_cut_short = false
  stands = stands_to_try(system)
  for at, stand in stands {
    invariant every done in stands[..at] { is_reported(offers, uncured, done) }

    proposal = search.cheapest(system, stand)
    if proposal.was_cut_short { was_cut_short = true }
    if proposal.change is some(change) and verify(system, change) is some(offer) {
      offers.push(offer)
    } else {
      uncured.push(stand)
    }
  }

  offers.sort_by(offer => offer.bill.total)
  Comparison { system, offers, uncured, was_cut_short }
}

pub fn stands_to_try(system: System) -> List<Stand?> {
  claim every stand: Stand? { result.has(stand) == is_candidate(system, stand) }

  var stands: List<Stand?> = [none]
  for stand in system.tables.stands {
    if stand.height > system.tank.stand { stands.push(stand) }
  }

  stands
}

fn verify(system: System, change: Remedy) -> Offer? {
  claim if result is some(offer) { offer.change == change and is_sound(system, offer) }
  claim (result is not none)
    == (change.applied_to(system).passes() and materials.for_remedy(system, change) is not none)

  cured = change.applied_to(system)
  if not cured.passes() { return none }
  Offer { change, bill: try materials.for_remedy(system, change), suction: cured.first_suction() }
}
