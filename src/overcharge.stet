// Checks a person's ruling that an order was overcharged against its bill.
import ./concern { Concern }
import ./money { Piasters }
import ./pricing
import ./records { Id, Statement }

// What was paid beyond the bill, and the payments that it goes back to, first to last.
pub data Overcharge { excess: Piasters, payments: List<Id> }

// Returns none if no payment is named, and fails if the named ones don't fit the bill.
pub fn as_ruled(bill: Statement, named: [Id]) -> Overcharge? {
  if named.is_empty() { return none }

  var capacity = 0
  for id in named {
    payment = bill.payments.first_where(paid => paid.id == id)
      else fail Concern.ruling_misfit(:unknown_payment(id))
    capacity += payment.amount
  }

  paid: Int = bill.payments.sum(payment => payment.amount)
  excess = paid - pricing.billed(bill)
  if excess <= 0 { fail Concern.ruling_misfit(:no_excess) }
  if excess > capacity {
    fail Concern.ruling_misfit(:excess_too_large(excess, capacity))
  }

  Overcharge { excess: Piasters.of(excess) else fail Concern.bill_too_large, payments: named }
}
