// The three services, as they behave on a good day. Tests add the failures.
import json
import server/scenarios { FakeResponse, PeerRequest, Peers }
import ./loss { Evidence }

pub shared type FakeServices { pub orders: Map<Text, Evidence> = Map() }

pub FakeServices is Peers {
  fn respond(edit self, request: PeerRequest) -> FakeResponse {
    expect request.header("authorization") == "Bearer placeholder-{request.peer}"

    [method, collection, id, ..] = request.route else return FakeResponse { status: 404 }
    edit order = @orders.get(id) else return FakeResponse { status: 404 }
    match "{request.peer} {method} {collection}" {
      "restaurant GET tickets" => FakeResponse { body: json.encode(order.ticket) }
      "courier GET trips" => FakeResponse { body: json.encode(order.trip) }
      "payment GET orders" => FakeResponse { body: json.encode(order.statement) }
      else => FakeResponse { status: 404 }
    }
  }
}

pub fn FakeServices.add(edit self, id: Str, take order: Evidence) {
  order.statement.order = id
  @orders[id] = order
}
