// The three services, as they behave on a good day. Tests add the failures.
import json
import server/scenarios { FakeResponse, PeerRequest, Peers }
import ./records { Refund, RefundStatus, Statement }
import ./samples { Order }

pub shared type FakeServices {
  pub orders: Map<Text, Order> = Map(),
  pub card_refund_status: RefundStatus = :done,
  // Replaces the body of the reply to a refund. The refund is still made as it was asked for.
  pub refund_reply: Text? = none,
  // By a payment's id, the status that the next request to refund it gets. That one pays nothing.
  pub next_errors: Map<Text, Int> = Map(),
  // Replaces the status of the reply to a refund, which is still made.
  pub refund_reply_status: Int = 201,
  pub cache: Map<Text, Text> = Map(),
  // For each of the next statements, its `Age` if the cache ignores `no-cache` and repeats its
  // last.
  pub next_ages: List<Text?> = [],
}

pub FakeServices is Peers {
  fn respond(edit self, request: PeerRequest) -> FakeResponse {
    expect request.header("authorization") == "Bearer placeholder-{request.peer}"

    [method, collection, id, ..] = request.route else return FakeResponse { status: 404 }
    order = @orders.get(id) else return FakeResponse { status: 404 }
    match "{request.peer} {method} {collection}" {
      "restaurant GET tickets" => @through_cache(request, json.encode(order.ticket))
      "courier GET trips" => @through_cache(request, json.encode(order.trip))
      "payment GET orders" => @statement(request, json.encode(order.statement))
      "payment POST orders" => @refund(id, request)
      else => FakeResponse { status: 404 }
    }
  }
}

// A cache in front of the services repeats its last answer, unless it's told not to.
fn FakeServices.through_cache(edit self, request: PeerRequest, fresh: Str) -> FakeResponse {
  address = request.route.join("/")
  if request.header("cache-control") == "no-cache" { @cache[address] = fresh }
  FakeResponse { body: @cache.get_or_insert(address, fresh) }
}

fn FakeServices.statement(edit self, request: PeerRequest, fresh: Str) -> FakeResponse {
  next_age = if @next_ages.is_empty() { none } else { @next_ages.remove(0) }
  age = next_age else return @through_cache(request, fresh)
  FakeResponse {
    headers: [("Age", age)],
    body: @cache.get_or_insert(request.route.join("/"), fresh),
  }
}

// This pays whatever it's asked to, and ignores keys, so only the program can keep the rules.
fn FakeServices.refund(edit self, id: Str, request: PeerRequest) -> FakeResponse {
  payment_id = request.text_at("payment")
  if @next_errors.swap_remove(payment_id) is some(status) { return FakeResponse { status } }

  edit order = @orders.get(id) else return FakeResponse { status: 404 }
  edit payment = order.statement.payments.first_where(paid => paid.id == payment_id)
    else return FakeResponse { status: 422 }
  made = Refund {
    key: request.header("idempotency-key"),
    amount: request.int_at("amount"),
    status: if payment.method is :card { @card_refund_status } else { :done },
  }

  // Nothing is refunded twice, and nobody gets back more than they paid.
  expect payment.refunds.all(earlier => earlier.key != made.key)
  payment.refunds.push(made)
  expect payment.refunds.filter(each => each.status is not :declined).sum(each => each.amount)
    <= payment.amount

  FakeResponse { status: @refund_reply_status, body: @refund_reply else json.encode(made) }
}

// Returns how much has gone back to each of an order's payments.
pub fn FakeServices.returned(self, id: Str) -> List<Int> {
  order = @orders.get(id) else panic("the test added this order")
  order.statement.payments.map(payment => {
    Int(payment.refunds.filter(each => each.status is :done).sum(each => each.amount))
  })
}

pub fn FakeServices.add(edit self, id: Str, take order: Order) {
  order.statement.order = id
  @orders[id] = order
}
