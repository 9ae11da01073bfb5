// Works out what a customer really lost: what they paid, less the cost of what they got.
import ./concern { Concern }
import ./delivery { Sources, Tally }
import ./discount_rule
import ./money { Piasters }
import ./pricing
import ./records { Statement }

// All that the three services say about one order.
pub data Evidence { sources: Sources, statement: Statement }

// `missing` has the lines that didn't arrive in full.
pub data Loss { amount: Piasters, missing: List<Tally> }

// Fails with a Concern if the evidence doesn't settle what was lost.
pub fn assess(evidence: Evidence) -> Loss {
  spec statement = evidence.statement
  spec paid_in_all = statement.payments.sum(payment => payment.amount)

  claim if succeeds { delivery.is_agreed(statement.lines, evidence.sources) }

  claim if succeeds { result.amount <= paid_in_all }

  // A customer who got everything has lost nothing.
  claim if succeeds and every line in statement.lines {
    delivery.delivered(line, evidence.sources) == line.quantity
  } {
    result.amount == 0
  }

  // A customer who got nothing pays nothing.
  claim if succeeds
      and every line in statement.lines { delivery.delivered(line, evidence.sources) == 0 } {
    result.amount == paid_in_all
  }

  // Any other customer pays for the delivery, and for what arrived at its discounted price.
  claim if succeeds
      and any line in statement.lines { delivery.delivered(line, evidence.sources) > 0 } {
    as_recorded(evidence) returns counted
      and result.amount == max(
        paid_in_all
          - statement.delivery_fee
          - discount_rule.arrived_cost(counted, statement.discounts),
        0,
      )
  }

  bill = evidence.statement
  tallies = as_recorded(evidence)
  food = pricing.food_cost(tallies, bill.discounts)
  billed = food.arrived + food.missing + bill.delivery_fee
  paid: Int = bill.payments.sum(payment => payment.amount)

  // That may be a double charge, a tip or a discount that the outage dropped from the payment.
  if paid > billed { fail Concern.overpaid(paid, billed) }

  // A customer who paid for less than they got has lost nothing, and is never charged the rest.
  received = if has_any_arrived(tallies) { food.arrived + bill.delivery_fee } else { 0 }
  amount = Piasters.of(max(paid - received, 0)) else fail Concern.bill_too_large
  Loss { amount, missing: tallies.filter(tally => tally.missing > 0) }
}

// Fails with a Concern unless the records alone settle what arrived.
fn as_recorded(evidence: Evidence) -> List<Tally> {
  bill = evidence.statement
  tallies = match evidence.sources {
    :both(ticket, trip) => delivery.reconcile(bill.lines, ticket, trip)
    :no_record(service) => fail Concern.unknown_order(service)
  }

  if tallies.all(tally => tally.arrived + tally.missing == 0) { fail Concern.empty_bill }

  has_paid_cash = bill.payments.any(payment => payment.method is :cash and payment.amount > 0)
  if has_paid_cash and not has_any_arrived(tallies) { fail Concern.cash_without_delivery }

  tallies
}

fn has_any_arrived(tallies: [Tally]) -> Bool { tallies.any(tally => tally.arrived > 0) }
