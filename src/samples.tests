// An order that the tests share.
import ./loss { Evidence }
import ./money { Piasters }
import ./records { Discount, Line, Method, Payment, Quantity, Statement, Ticket, Trip }

// The record that each service has of an order.
pub data Order { ticket: Ticket, trip: Trip, statement: Statement }

pub fn Order.evidence(self) -> Evidence {
  Evidence { sources: :both(@ticket, @trip), statement: @statement }
}

// Each payment is named after its method.
pub fn paid_by(method: Method, amount: Piasters) -> Payment {
  Payment { id: "{method.name}-1", method, amount, refunds: [] }
}

// Two koshari and a feteer at 50 pounds each, with 30 pounds off and 15 for delivery. So each dish
// cost 40 pounds, and the bill is 135. The sources agree that this many of each dish arrived.
pub fn dinner(koshari: Quantity, feteer: Quantity, payments: [Payment]) -> Order {
  var counts = Map<Text, Quantity>()
  counts["koshari"] = koshari
  counts["feteer"] = feteer
  Order {
    ticket: Ticket { is_closed: true, handed_over: counts },
    trip: Trip { is_closed: true, picked_up: counts, delivered: counts },
    statement: Statement {
      order: "A1",
      lines: [
        Line { item: "koshari", quantity: 2, unit_price: 5000 },
        Line { item: "feteer", quantity: 1, unit_price: 5000 },
      ],
      discounts: [Discount { code: "SPEND150", amount: 3000, items: none }],
      delivery_fee: 1500,
      payments,
    },
  }
}
