// Works out what a customer really lost: what they paid, less the cost of what they got.
import ./concern { Concern }
import ./delivery { Sources, Tally }
import ./discount_rule
import ./money { Piasters }
import ./overcharge { Overcharge }
import ./pricing
import ./records { Line, Statement }
import ./rulings { Missing, Ruling }

// All that the three services say about one order.
pub data Evidence { sources: Sources, statement: Statement }

// `missing` has the lines that didn't arrive in full. `amount` includes any overcharge.
pub data Loss { amount: Piasters, missing: List<Tally>, overcharge: Overcharge? = none }

// Fails with a Concern if the evidence and the ruling don't settle what was lost.
pub fn assess(evidence: Evidence, ruling: Ruling) -> Loss {
  spec statement = evidence.statement
  spec paid_in_all = statement.payments.sum(payment => payment.amount)

  // Sources that disagree need a person's word on what's missing.
  claim if succeeds {
    delivery.is_agreed(statement.lines, evidence.sources) or ruling.missing is not none
  }

  claim if succeeds { result.amount <= paid_in_all }

  // **A ruling never overrides the records.** Where they settle what arrived, it says the same.
  claim if succeeds and records_settle(evidence) and ruling.missing is some(ruled) {
    every line in statement.lines {
      delivery.ruled_missing(line, ruled) + delivery.delivered(line, evidence.sources)
        == line.quantity
    }
  }

  // An order is ruled overcharged just when more was paid than billed, and by that much.
  claim if succeeds {
    (paid_in_all > pricing.total_billed(statement)) == not ruling.overcharged.is_empty()
  }

  claim if succeeds {
    if result.overcharge is some(ruled) {
      ruled.excess == paid_in_all - pricing.total_billed(statement)
        and ruled.payments == ruling.overcharged.keys()
    } else {
      ruling.overcharged.is_empty()
    }
  }

  // A customer who got everything has lost nothing, apart from an overcharge.
  claim if succeeds and every line in statement.lines {
    arrived_of(line, evidence, ruling.missing) == line.quantity
  } {
    result.amount == (result.overcharge?.excess else 0)
  }

  // A customer who got nothing pays nothing.
  claim if succeeds
      and every line in statement.lines { arrived_of(line, evidence, ruling.missing) == 0 } {
    result.amount == paid_in_all
  }

  // **No shortfall comes off the price of what's missing,** unless a courier may have taken less.
  claim if succeeds
      and (any line in statement.lines { arrived_of(line, evidence, ruling.missing) > 0 })
      and (any line in statement.lines {
        arrived_of(line, evidence, ruling.missing) < line.quantity
      })
      and every payment in statement.payments {
        payment.method is not :cash or payment.amount == 0
      } {
    paid_in_all >= pricing.total_billed(statement)
  }

  // Any other customer pays for the delivery, and for what arrived at its discounted price.
  claim if succeeds
      and any line in statement.lines { arrived_of(line, evidence, ruling.missing) > 0 } {
    what_arrived(evidence, ruling.missing) returns counted
      and counts_what_arrived(counted, evidence, ruling.missing)
      and result.amount == max(
        paid_in_all
          - statement.delivery_fee
          - discount_rule.arrived_cost(counted, statement.discounts),
        0,
      )
  }

  bill = evidence.statement
  overcharged = overcharge.as_ruled(bill, ruling.overcharged.keys())
  tallies = what_arrived(evidence, ruling.missing)
  food = pricing.food_cost(tallies, bill.discounts)
  billed = food.arrived + food.missing + bill.delivery_fee
  paid: Int = bill.payments.sum(payment => payment.amount)

  prove billed == pricing.total_billed(statement)
  prove if every tally in tallies { tally.missing == 0 } { food.missing == 0 }

  // That may be a double charge, a tip or a discount that the outage dropped from the payment.
  if paid > billed and overcharged is none { fail Concern.overpaid(paid, billed) }

  // The outage may have dropped a discount or a payment, but a courier may take less at the door.
  is_partly_missing = has_any_arrived(tallies) and tallies.any(tally => tally.missing > 0)
  if paid < billed and is_partly_missing and not has_paid_cash(bill) {
    fail Concern.underpaid(paid, billed)
  }

  // A customer who paid for less than they got has lost nothing, and is never charged the rest.
  received = if has_any_arrived(tallies) { food.arrived + bill.delivery_fee } else { 0 }
  amount = Piasters.of(max(paid - received, 0)) else fail Concern.bill_too_large
  Loss { amount, missing: tallies.filter(tally => tally.missing > 0), overcharge: overcharged }
}

// Both sources have closed the order and agree, and no cash was collected for nothing.
spec fn records_settle(evidence: Evidence) -> Bool {
  bill = evidence.statement
  delivery.is_agreed(bill.lines, evidence.sources)
    and ((any line in bill.lines { delivery.delivered(line, evidence.sources) > 0 })
      or every payment in bill.payments { payment.method is not :cash or payment.amount == 0 })
}

// How many of a line's items count as having arrived.
spec fn arrived_of(line: Line, evidence: Evidence, missing: Missing?) -> Int {
  if missing is some(ruled) and not records_settle(evidence) {
    line.quantity - delivery.ruled_missing(line, ruled)
  } else {
    delivery.delivered(line, evidence.sources)
  }
}

spec fn counts_what_arrived(tallies: [Tally], evidence: Evidence, missing: Missing?) -> Bool {
  lines = evidence.statement.lines
  tallies.size == lines.size and every i, tally in tallies {
    tally.item == lines[i].item
      and tally.unit_price == lines[i].unit_price
      and tally.arrived == arrived_of(lines[i], evidence, missing)
      and tally.arrived + tally.missing == lines[i].quantity
  }
}

// A person's word only counts where the records leave the matter open.
fn what_arrived(evidence: Evidence, missing: Missing?) -> List<Tally> {
  claim if succeeds { counts_what_arrived(result, evidence, missing) }
  claim if succeeds and missing is none { records_settle(evidence) }
  claim if succeeds and missing is some(word) {
    every i, tally in result {
      tally.missing == delivery.ruled_missing(evidence.statement.lines[i], word)
    }
  }

  stated = missing else return as_recorded(evidence)
  ruled = delivery.as_ruled(evidence.statement.lines, stated)
  recorded = as_recorded(evidence) catch reason {
    if not reason.calls_for_a_ruling() { fail reason }
    if is_empty_bill(ruled) { fail Concern.empty_bill }
    return ruled
  }

  for at, tally in recorded {
    if tally != ruled[at] {
      fail Concern.ruling_misfit(:against_records(tally.item, tally.arrived))
    }
  }

  recorded
}

// Fails with a Concern unless the records alone settle what arrived.
fn as_recorded(evidence: Evidence) -> List<Tally> {
  claim if succeeds {
    records_settle(evidence) and counts_what_arrived(result, evidence, none)
  }

  claim if records_settle(evidence) {
    succeeds or fails Concern.item_billed_twice(_) | Concern.empty_bill
  }

  bill = evidence.statement
  tallies = match evidence.sources {
    :both(ticket, trip) => delivery.reconcile(bill.lines, ticket, trip)
    :no_record(service) => fail Concern.unknown_order(service)
  }

  if is_empty_bill(tallies) { fail Concern.empty_bill }

  if has_paid_cash(bill) and not has_any_arrived(tallies) { fail Concern.cash_without_delivery }

  tallies
}

fn is_empty_bill(tallies: [Tally]) -> Bool {
  tallies.all(tally => tally.arrived + tally.missing == 0)
}

fn has_paid_cash(bill: Statement) -> Bool {
  bill.payments.any(payment => payment.method is :cash and payment.amount > 0)
}

fn has_any_arrived(tallies: [Tally]) -> Bool { tallies.any(tally => tally.arrived > 0) }
