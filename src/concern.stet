// The reasons that an order can need a person.
import ./money { in_pounds }

pub type Service = restaurant | courier | payment

pub type Concern =
  | no_answer(Service, why: Text)
  | refused(Service, status: u16)
  | unknown_order(Service)
  | still_open
  | disagreement(ItemHistory)
  | cash_without_delivery
  | item_billed_twice(item: Text)
  | empty_bill
  | bill_too_large
  | discount_too_large(code: Text)
  | overpaid(paid: Int, billed: Int)
  | underpaid(paid: Int, billed: Int)
  | ruling_misfit(Misfit)
  | over_refunded(payment: Text)
  | records_changed
  | refund_declined(payment: Text)
  | refund_pending
  | refund_unconfirmed
  | refund_vanished
  | journal_failed(why: Text)
  | not_reached

// Why a ruling doesn't fit its order.
pub type Misfit =
  | unbilled_item(item: Text)
  | more_than_billed(item: Text, billed: Int)
  | against_records(item: Text, delivered: Int)
  | unknown_payment(payment: Text)
  | no_excess
  | excess_too_large(excess: Int, capacity: Int)

// What each source says about one item.
pub data ItemHistory { item: Text, ordered: Int, handed_over: Int, picked_up: Int, delivered: Int }

pub fn Concern.calls_for_a_ruling(self) -> Bool {
  match self {
    :unknown_order(service) => service is not :payment
    :still_open | :disagreement(_) | :cash_without_delivery | :overpaid(_, _) => true
    :ruling_misfit(_) => true
    else => false
  }
}

// Words a concern for the person who has to deal with it.
pub fn Concern.describe(self) -> Text {
  match self {
    :no_answer(service, why) => "the {service.name} service gave no usable answer: {why}"
    :refused(service, status) => "the {service.name} service refused a request, with {status}"
    :unknown_order(service) => "the {service.name} service has no record of the order"
    :still_open => "the restaurant or the courier hasn't closed the order"
    :disagreement(history) =>
      "the sources disagree about {history.item}: {history.ordered} ordered, {history.counts()}"
    :cash_without_delivery => "cash was collected at the door, but the courier delivered nothing"
    :item_billed_twice(item) => "the bill has more than one line for {item}"
    :empty_bill => "the bill has no items"
    :bill_too_large => "the bill is too large to be real"
    :discount_too_large(code) => "the discount {code} is worth more than the items that it covers"
    :overpaid(paid, billed) | :underpaid(paid, billed) =>
      "{in_pounds(paid)} was paid for a bill of {in_pounds(billed)}"
    :ruling_misfit(misfit) => "the ruling doesn't fit: {misfit.describe()}"
    :over_refunded(payment) => "the refunds of {payment} already add up to more than it paid"
    :records_changed => "the records have changed since refunds began"
    :refund_declined(payment) => "the refund to {payment} was declined"
    :refund_pending => "a refund is still pending"
    :refund_unconfirmed => "a refund was attempted, but the payment service hasn't confirmed it"
    :refund_vanished => "the payment service no longer lists a refund that it had accepted"
    :journal_failed(why) => "the journal can't be used: {why}"
    :not_reached => "the run reached its time limit before checking this order"
  }
}

fn Misfit.describe(self) -> Text {
  match self {
    :unbilled_item(item) => "the bill has no {item}"
    :more_than_billed(item, billed) => "the bill has only {billed} x {item}"
    :against_records(item, delivered) => "the records agree on {item}: {delivered} delivered"
    :unknown_payment(payment) => "the order has no payment {payment}"
    :no_excess => "nothing was paid beyond the bill"
    :excess_too_large(excess, capacity) =>
      "the overcharge is {in_pounds(excess)}, but its payments come to {in_pounds(capacity)}"
  }
}

pub fn ItemHistory.counts(self) -> Text {
  "{@handed_over} handed over, {@picked_up} picked up, {@delivered} delivered"
}
