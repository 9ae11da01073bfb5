// Compares the refunds that the payment service lists now with those that it has listed before. One
// that's recovering from an outage may be behind, or may have lost its latest records.
import ./money { Piasters }
import ./records { Id, Method, Payment, Payments, Refund, RefundStatus }
import ./refunds

// A refund that the service has shown, whoever made it. Its status is left out, since that changes.
// A refund needn't have a key, so two can look the same, and they're counted.
pub data Sighting { payment: Id, method: Method, key: Text?, amount: Piasters }

// Each refund is in `whole` at least as often as it's in `part`.
pub spec fn includes(whole: [Sighting], part: [Sighting]) -> Bool {
  every sighting: Sighting { times(part, sighting) <= times(whole, sighting) }
}

spec fn times(sightings: [Sighting], wanted: Sighting) -> Int {
  sightings.count(sighting => sighting == wanted)
}

pub fn listed(payments: [Payment]) -> List<Sighting> {
  payments.flat_map(payment => payment.refunds.map(refund => sighting_of(payment, refund)))
}

pub fn listed_as(payments: [Payment], status: RefundStatus) -> List<Sighting> {
  payments.flat_map(payment => {
    matching = payment.refunds.filter(refund => refund.status == status)
    matching.map(refund => sighting_of(payment, refund))
  })
}

// The refunds that have gone back, or are on their way.
pub spec fn standing(payments: [Payment]) -> [Sighting] {
  listed_as(payments, :done) + listed_as(payments, :pending)
}

// With no key, only their status tells these from another try at the same amount.
pub fn without_key(sightings: [Sighting]) -> List<Sighting> {
  sightings.filter(sighting => sighting.key is none)
}

// Returns the refunds that were seen and that these payments don't list. Once one has been `done`,
// listing it as declined doesn't count.
pub fn vanished(seen: [Sighting], done: [Sighting], payments: [Payment]) -> List<Sighting> {
  claim if result.is_empty() {
    includes(listed(payments), seen) and includes(standing(payments), done)
  }

  // If a declined refund looks like a pending one, either could be the one that was done.
  pending = beyond(listed_as(payments, :pending), listed_as(payments, :declined))
  union(beyond(seen, listed(payments)), beyond(done, listed_as(payments, :done) + pending))
}

// Returns the payments as they'd be if they didn't list these refunds as declined.
pub fn without_declined(payments: Payments, unlisted: [Sighting]) -> Payments {
  claim result.sum(payment => refunds.completed(payment))
    == payments.sum(payment => refunds.completed(payment))
  claim if unlisted.is_empty() { result == payments }

  if unlisted.is_empty() { return payments }

  payments.map(payment => Payment {
    ..payment,
    refunds: payment.refunds.filter(
      refund => refund.status is not :declined or not unlisted.has(sighting_of(payment, refund))
    ),
  })
}

fn sighting_of(payment: Payment, refund: Refund) -> Sighting {
  Sighting { payment: payment.id, method: payment.method, key: refund.key, amount: refund.amount }
}

// Returns what's left of `these` once each of `those` has been matched with one of them.
pub fn beyond(these: [Sighting], those: [Sighting]) -> List<Sighting> {
  claim every sighting: Sighting {
    times(result, sighting) == max(times(these, sighting) - times(those, sighting), 0)
  }

  var rest = copy these
  for matched in those {
    if rest.find(matched) is some(found) { _ = rest.remove(found) }
  }

  rest
}

// Has each refund as often as the list that has it more often does.
pub fn union(earlier: [Sighting], later: [Sighting]) -> List<Sighting> {
  claim every sighting: Sighting {
    times(result, sighting) == max(times(earlier, sighting), times(later, sighting))
  }

  earlier + beyond(later, earlier)
}
