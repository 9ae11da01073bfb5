// The reasons that an order can need a person.

pub type Concern =
  | still_open
  | disagreement(ItemHistory)
  | cash_without_delivery
  | item_billed_twice(item: Text)
  | bill_too_large
  | discount_too_large(code: Text)
  | overpaid(paid: Int, billed: Int)
  | over_refunded(payment: Text)
  | records_changed
  | refund_declined(payment: Text)
  | refund_pending

// What each source says about one item.
pub data ItemHistory { item: Text, ordered: Int, handed_over: Int, picked_up: Int, delivered: Int }
