// Compares the refunds that the payment service lists now with those that it has listed before. One
// that's recovering from an outage may be behind, or may have lost its latest records.
import ./money { Piasters }
import ./records { Id, Method, Payment, Refund }

// A refund that the service has shown, whoever made it. Its status is left out, since that changes.
// A refund needn't have a key, so two can look the same, and they're counted.
pub data Sighting { payment: Id, method: Method, key: Text?, amount: Piasters }

// Each refund is in `whole` at least as often as it's in `part`.
pub spec fn includes(whole: [Sighting], part: [Sighting]) -> Bool {
  every sighting: Sighting { times(part, sighting) <= times(whole, sighting) }
}

spec fn times(sightings: [Sighting], wanted: Sighting) -> Int {
  sightings.count(sighting => sighting == wanted)
}

pub fn listed(payments: [Payment]) -> List<Sighting> {
  payments.flat_map(payment => payment.refunds.map(refund => sighting_of(payment, refund)))
}

// A person's second try at one of these looks just like it, apart from its status.
pub fn declined_without_key(payments: [Payment]) -> List<Sighting> {
  payments.flat_map(payment => {
    declined = payment.refunds.filter(refund => refund.key is none and refund.status is :declined)
    declined.map(refund => sighting_of(payment, refund))
  })
}

fn sighting_of(payment: Payment, refund: Refund) -> Sighting {
  Sighting { payment: payment.id, method: payment.method, key: refund.key, amount: refund.amount }
}

// Returns what's left of `these` once each of `those` has been matched with one of them.
pub fn beyond(these: [Sighting], those: [Sighting]) -> List<Sighting> {
  claim every sighting: Sighting {
    times(result, sighting) == max(times(these, sighting) - times(those, sighting), 0)
  }

  var rest = copy these
  for matched in those {
    if rest.find(matched) is some(found) { _ = rest.remove(found) }
  }

  rest
}

// Has each refund as often as the list that has it more often does.
pub fn union(earlier: [Sighting], later: [Sighting]) -> List<Sighting> {
  claim every sighting: Sighting {
    times(result, sighting) == max(times(earlier, sighting), times(later, sighting))
  }

  earlier + beyond(later, earlier)
}
