// Works out what a customer really lost: what they paid, less the cost of what they got.
import ./concern { Concern }
import ./delivery { Tally }
import ./discount_rule
import ./money { Piasters }
import ./pricing
import ./records { Statement, Ticket, Trip }

// All that the three services say about one order.
pub data Evidence { ticket: Ticket, trip: Trip, statement: Statement }

// `missing` has the lines that didn't arrive in full.
pub data Loss { amount: Piasters, missing: List<Tally> }

// Fails with a Concern if the evidence doesn't settle what was lost.
pub fn assess(evidence: Evidence) -> Loss {
  spec statement = evidence.statement
  spec paid_in_all = statement.payments.sum(payment => payment.amount)

  claim if succeeds {
    evidence.ticket.is_closed
      and evidence.trip.is_closed
      and delivery.sources_agree(statement.lines, evidence.ticket, evidence.trip)
  }

  claim if succeeds { result.amount <= paid_in_all }

  // A customer who got everything has lost nothing.
  claim if succeeds and every line in statement.lines {
    (evidence.trip.delivered.get(line.item) else 0) == line.quantity
  } {
    result.amount == 0
  }

  // A customer who got nothing pays nothing.
  claim if succeeds
      and every line in statement.lines { (evidence.trip.delivered.get(line.item) else 0) == 0 } {
    result.amount == paid_in_all
  }

  // Any other customer pays for the delivery, and for what arrived at its discounted price.
  claim if succeeds
      and any line in statement.lines { (evidence.trip.delivered.get(line.item) else 0) > 0 } {
    delivery.reconcile(statement.lines, evidence.ticket, evidence.trip) returns counted
      and result.amount == max(
        paid_in_all
          - statement.delivery_fee
          - discount_rule.arrived_cost(counted, statement.discounts),
        0,
      )
  }

  Evidence { ticket, trip, statement: bill } = evidence
  tallies = delivery.reconcile(bill.lines, ticket, trip)
  if tallies.all(tally => tally.arrived + tally.missing == 0) { fail Concern.empty_bill }

  has_any_arrived = tallies.any(tally => tally.arrived > 0)
  has_paid_cash = bill.payments.any(payment => payment.method is :cash and payment.amount > 0)
  if has_paid_cash and not has_any_arrived { fail Concern.cash_without_delivery }

  food = pricing.food_cost(tallies, bill.discounts)
  billed = food.arrived + food.missing + bill.delivery_fee
  paid: Int = bill.payments.sum(payment => payment.amount)

  // That may be a double charge, a tip or a discount that the outage dropped from the payment.
  if paid > billed { fail Concern.overpaid(paid, billed) }

  // A customer who paid for less than they got has lost nothing, and is never charged the rest.
  received = if has_any_arrived { food.arrived + bill.delivery_fee } else { 0 }
  amount = Piasters.of(max(paid - received, 0)) else fail Concern.bill_too_large
  Loss { amount, missing: tallies.filter(tally => tally.missing > 0) }
}
