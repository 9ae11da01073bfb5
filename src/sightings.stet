// What the journal knows of an order's refunds, and how that compares with those that the payment
// service lists now. A service that's recovering from an outage may be behind, or may have lost its
// latest records, and a refund that it stops listing mustn't be paid again.
//
// A refund has no id, so this is when two count as the same one:
// - They have the same payment, key and amount. Any that are listed together are different
//   refunds, so each list here has a refund as many times as there were of it.
// - With a key, that's enough, whatever their statuses.
// - With no key, a refund that was done or declined stays that way. So a look-alike that's later
//   listed with another status is another refund. Only a pending one can change.
//
// A refund has vanished if it isn't listed, or if it was once done and is now listed as declined.
import ./money { Piasters }
import ./records { Id, Method, Payment, Payments, Refund, RefundStatus }
import ./refunds

// A refund that the service has shown, whoever made it. Its status is left out, since that changes.
pub data Sighting { payment: Id, method: Method, key: Text?, amount: Piasters }

pub data History {
  seen: List<Sighting> = [],      // every refund that the service has listed or answered with
  done: List<Sighting> = [],      // those of them that have ever been done
  declined: List<Sighting> = [],  // those of them that have no key, and were declined
}

// Returns this history with the refunds that these payments list.
pub fn History.updated(self, payments: [Payment]) -> History {
  claim result.keeps_all_of(self) and result.knows_all_in(payments)

  done = listed_as(payments, :done)
  declined = without_key(listed_as(payments, :declined))

  // No listed refund can be one of these, however alike they look.
  keyless_and_gone = without_key(beyond(@done, done)) + beyond(@declined, declined)
  History {
    seen: union(@seen, listed(payments) + keyless_and_gone),
    done: union(@done, done),
    declined: union(@declined, declined),
  }
}

// Returns the refunds that were seen, and that have vanished from these payments.
pub fn History.vanished(self, payments: [Payment]) -> List<Sighting> {
  claim if result.is_empty() { @is_still_listed_in(payments) }

  // If a declined refund looks like a pending one, either could be the one that was done.
  pending = beyond(listed_as(payments, :pending), listed_as(payments, :declined))
  union(beyond(@seen, listed(payments)), beyond(@done, listed_as(payments, :done) + pending))
}

// Returns the payments without any declined refund that looks like one that has vanished, since
// that money may have gone after all.
pub fn without_declined(payments: Payments, vanished: [Sighting]) -> Payments {
  claim result.sum(payment => refunds.completed(payment))
    == payments.sum(payment => refunds.completed(payment))
  claim if vanished.is_empty() { result == payments }

  if vanished.is_empty() { return payments }

  payments.map(payment => Payment {
    ..payment,
    refunds: payment.refunds.filter(
      refund => refund.status is not :declined or not vanished.has(sighting_of(payment, refund))
    ),
  })
}

// Mends a history from an older journal, whose `done` only has refunds with no key. Any refund by
// hand with a key may have been done, so none of them can be paid again.
pub fn History.assume_keyed_were_done(edit self) {
  @done += @seen.filter(seen => seen.key is some(key) and not refunds.is_our_key(key))
}

// ## Terms for claims

// It has every refund that `earlier` has, and has as done each one that `earlier` does.
pub spec fn History.keeps_all_of(self, earlier: History) -> Bool {
  includes(@seen, earlier.seen) and includes(@done, earlier.done)
}

// It has every refund that these payments list, and has as done each one that they list as done.
pub spec fn History.knows_all_in(self, payments: [Payment]) -> Bool {
  includes(@seen, listed(payments)) and includes(@done, listed_as(payments, :done))
}

// These payments list every refund that it has, and list each done one as done or pending.
pub spec fn History.is_still_listed_in(self, payments: [Payment]) -> Bool {
  includes(listed(payments), @seen)
    and includes(listed_as(payments, :done) + listed_as(payments, :pending), @done)
}

// Each refund is in `whole` at least as often as it's in `part`.
spec fn includes(whole: [Sighting], part: [Sighting]) -> Bool {
  every sighting: Sighting { times(part, sighting) <= times(whole, sighting) }
}

spec fn times(sightings: [Sighting], wanted: Sighting) -> Int {
  sightings.count(sighting => sighting == wanted)
}

// ## Lists of sightings

fn listed(payments: [Payment]) -> List<Sighting> {
  payments.flat_map(payment => payment.refunds.map(refund => sighting_of(payment, refund)))
}

fn listed_as(payments: [Payment], status: RefundStatus) -> List<Sighting> {
  payments.flat_map(payment => {
    matching = payment.refunds.filter(refund => refund.status == status)
    matching.map(refund => sighting_of(payment, refund))
  })
}

fn sighting_of(payment: Payment, refund: Refund) -> Sighting {
  Sighting { payment: payment.id, method: payment.method, key: refund.key, amount: refund.amount }
}

fn without_key(sightings: [Sighting]) -> List<Sighting> {
  sightings.filter(sighting => sighting.key is none)
}

// Returns what's left of `these` once each of `those` has been matched with one of them.
pub fn beyond(these: [Sighting], those: [Sighting]) -> List<Sighting> {
  claim every sighting: Sighting {
    times(result, sighting) == max(times(these, sighting) - times(those, sighting), 0)
  }

  var rest = copy these
  for matched in those {
    if rest.find(matched) is some(found) { _ = rest.remove(found) }
  }

  rest
}

// Has each refund as often as the list that has it more often does.
fn union(earlier: [Sighting], later: [Sighting]) -> List<Sighting> {
  claim every sighting: Sighting {
    times(result, sighting) == max(times(earlier, sighting), times(later, sighting))
  }

  earlier + beyond(later, earlier)
}
