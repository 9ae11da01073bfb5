// The three services, as they behave on a good day. Tests add the failures.
import json
import server/scenarios { FakeResponse, PeerRequest, Peers }
import ./loss { Evidence }
import ./records { Refund, RefundStatus, Statement }

pub shared type FakeServices {
  pub orders: Map<Text, Evidence> = Map(),
  pub card_refund_status: RefundStatus = :done,
}

pub FakeServices is Peers {
  fn respond(edit self, request: PeerRequest) -> FakeResponse {
    expect request.header("authorization") == "Bearer placeholder-{request.peer}"

    [method, collection, id, ..] = request.route else return FakeResponse { status: 404 }
    edit order = @orders.get(id) else return FakeResponse { status: 404 }
    match "{request.peer} {method} {collection}" {
      "restaurant GET tickets" => FakeResponse { body: json.encode(order.ticket) }
      "courier GET trips" => FakeResponse { body: json.encode(order.trip) }
      "payment GET orders" => FakeResponse { body: json.encode(order.statement) }
      "payment POST orders" => refund(edit order.statement, request, @card_refund_status)
      else => FakeResponse { status: 404 }
    }
  }
}

// This pays whatever it's asked to, and ignores keys, so only the program can keep the rules.
fn refund(
  edit statement: Statement,
  request: PeerRequest,
  card_status: RefundStatus,
) -> FakeResponse {
  edit payment = statement.payments.first_where(paid => paid.id == request.text_at("payment"))
    else return FakeResponse { status: 422 }
  made = Refund {
    key: request.header("idempotency-key"),
    amount: request.int_at("amount"),
    status: if payment.method is :card { card_status } else { :done },
  }

  // Nothing is refunded twice, and nobody gets back more than they paid.
  expect payment.refunds.all(earlier => earlier.key != made.key)
  payment.refunds.push(made)
  expect payment.refunds.filter(each => each.status is not :declined).sum(each => each.amount)
    <= payment.amount

  FakeResponse { status: 201, body: json.encode(made) }
}

// Returns how much has gone back to each of an order's payments.
pub fn FakeServices.returned(self, id: Str) -> List<Int> {
  order = @orders.get(id) else panic("the test added this order")
  order.statement.payments.map(payment => {
    Int(payment.refunds.filter(each => each.status is :done).sum(each => each.amount))
  })
}

pub fn FakeServices.add(edit self, id: Str, take order: Evidence) {
  order.statement.order = id
  @orders[id] = order
}
