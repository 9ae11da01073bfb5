// The orders that the tests share.
import ./loss { Evidence }
import ./money { Piasters }
import ./records { Discount, Line, Method, Payment, Quantity, Refund, Statement, Ticket, Trip }

// The record that each service has of an order.
pub data Order { ticket: Ticket, trip: Trip, statement: Statement }

pub fn Order.evidence(self) -> Evidence {
  Evidence { sources: :both(@ticket, @trip), statement: @statement }
}

pub fn Order.with_refund(take self, take refund: Refund, to: Str = "card-1") -> Order {
  edit payment =
    @statement.payments.first_where(paid => paid.id == to) else panic("the order has that payment")
  payment.refunds.push(refund)
  self
}

// Each payment is named after its method.
pub fn paid_by(method: Method, amount: Piasters) -> Payment {
  Payment { id: "{method.name}-1", method, amount, refunds: [] }
}

// ## Dinners

// Two koshari and a feteer at 50 pounds each, with 30 pounds off and 15 for delivery. So each dish
// cost 40 pounds, and the bill is 135. The sources agree that this many of each dish arrived.
pub fn dinner(koshari: Quantity, feteer: Quantity, payments: [Payment]) -> Order {
  var counts = Map<Text, Quantity>()
  counts["koshari"] = koshari
  counts["feteer"] = feteer
  Order {
    ticket: Ticket { is_closed: true, handed_over: counts },
    trip: Trip { is_closed: true, picked_up: counts, delivered: counts },
    statement: Statement {
      order: "A1",
      lines: [
        Line { item: "koshari", quantity: 2, unit_price: 5000 },
        Line { item: "feteer", quantity: 1, unit_price: 5000 },
      ],
      discounts: [Discount { code: "SPEND150", amount: 3000, items: none }],
      delivery_fee: 1500,
      payments,
    },
  }
}

pub fn card_dinner() -> Order { dinner(2, 0, [paid_by(:card, 13_500)]) }

pub fn card_dinner_with(refund: Refund) -> Order { card_dinner().with_refund(refund) }

pub fn undelivered_dinner() -> Order { dinner(0, 0, [paid_by(:card, 13_500)]) }

// The feteer never arrived, so 40 pounds are owed: 24 to the card, 12 as credit and 4 to the
// voucher.
pub fn short_dinner() -> Order {
  dinner(2, 0, [paid_by(:card, 8100), paid_by(:cash, 4050), paid_by(:voucher, 1350)])
}

// README.md's order. The feteer never arrived.
pub fn readme_dinner() -> Order {
  dinner(2, 0, [paid_by(:card, 10_800), paid_by(:voucher, 2700)])
}

// The restaurant says that it handed the feteer over.
pub fn disputed_dinner() -> Order {
  var order = readme_dinner()
  order.ticket.handed_over["feteer"] = 1
  order
}

// The whole bill was charged to each of two cards.
pub fn twice_paid_dinner(feteer: Int) -> Order {
  card = paid_by(:card, 13_500)
  dinner(2, feteer, [card, Payment { ..card, id: "card-2" }])
}

// With 20 pounds off, the bill is 145 pounds, and the missing feteer cost 43.34.
pub fn odd_dinner(payments: [Payment]) -> Order {
  var order = dinner(2, 0, payments)
  order.statement.discounts[0].amount = 2000
  order
}

pub fn odd_readme_dinner() -> Order {
  odd_dinner([paid_by(:card, 11_600), paid_by(:voucher, 2900)])
}

// ## Bills of any dishes

pub data Dish { price: u16, arrived: u8, missing: u8 }

fn dish_name(at: Int) -> Text { "dish {at}" }

pub fn dish_names(positions: [Int]) -> List<Text> { positions.map(at => dish_name(at)) }

// An order of these dishes, which all left the restaurant. A card paid for it in full.
pub fn order_of(dishes: [Dish], discounts: [Discount], delivery_fee: Piasters = 47) -> Order {
  var order = dinner(0, 0, []), bill: Int = delivery_fee
  order.statement.lines.clear()
  for at, dish in dishes {
    item = dish_name(at)
    quantity = Int(dish.arrived) + dish.missing
    order.statement.lines.push(Line { item, quantity, unit_price: dish.price })
    order.ticket.handed_over[item] = quantity
    order.trip.picked_up[item] = quantity
    order.trip.delivered[item] = dish.arrived
    bill += quantity * dish.price
  }

  order.statement.discounts = discounts
  order.statement.delivery_fee = delivery_fee
  order.statement.payments = [paid_by(:card, bill - discounts.sum(discount => discount.amount))]
  order
}

// Takes `first` off the whole order, and then `second` off the dishes at these positions.
pub fn two_discounts(first: Piasters, second: Piasters, positions: [Int]) -> List<Discount> {
  [
    Discount { code: "ALL", amount: first, items: none },
    Discount { code: "SOME", amount: second, items: dish_names(positions) },
  ]
}
