// What the three services know about an order, in the shape of their JSON. No list of items has a
// default, so that a reply that leaves one out is never read as "nothing arrived".
import json { Json }
import ./money { Piasters }

// The id of an order or a payment. It goes into addresses, headers and file names as it is.
pub type Id = Text where is_id(it), "must be 1 to 64 letters, digits, dashes or underscores"

fn is_id(text: Str) -> Bool {
  1 <= text.size <= 64
    and text.bytes.all(byte => byte.is_letter() or byte.is_digit() or byte is '-' | '_')
}

pub type Quantity = Int where 0 <= it <= 1_000_000

// How many there are of each item. An item that's left out has none.
pub type Counts = Map<Text, Quantity>

// ## The restaurant's record

pub data Ticket { is_closed: Bool, handed_over: Counts }
pub Ticket is Json

// ## The courier's record

pub data Trip { is_closed: Bool, picked_up: Counts, delivered: Counts }
pub Trip is Json

// ## The payment service's record

pub data Statement {
  order: Id,
  lines: List<Line>,
  discounts: List<Discount>,
  delivery_fee: Piasters,
  payments: Payments,
}

pub Statement is Json

pub data Line { item: Text, quantity: Quantity, unit_price: Piasters }

// `amount` is what the discount took off at checkout. It covers the whole order unless it names
// `items`. Its conditions, such as a minimum spend, aren't read, since it has already been earned.
pub data Discount { code: Text, amount: Piasters, items: List<Text>? }

pub type Payments = List<Payment>
  where every i in 0..it.size {
    every j in 0..i { it[i].id != it[j].id }
  }, "has an id twice"

// Money that was really collected. Cash is paid to the courier, at the door.
pub data Payment { id: Id, method: Method, amount: Piasters, refunds: List<Refund> }

pub type Method = card | cash | voucher

// `key` is the idempotency key that it was requested with. One that was made by hand may have none.
pub data Refund { key: Text?, amount: Piasters, status: RefundStatus }
pub Refund is Json

pub type RefundStatus = pending | done | declined
