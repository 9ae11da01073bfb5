// The calls to the restaurant, courier and payment services. Each fails with a Concern.
import backoff
import json { Json }
import tasks
import web
import ./concern { Concern, Service }
import ./delivery { Sources }
import ./loss { Evidence }
import ./money { Piasters }
import ./records { Id, Payment, Refund, Statement, Ticket, Trip }
import ./refunds { Share }

const tries_per_lookup = 3

pub type Services { restaurant: web.Client, courier: web.Client, payment: web.Client }

pub fn from_env() -> Services {
  Services {
    restaurant: with_retries(web.from_env(url: "RESTAURANT_URL", bearer: "RESTAURANT_TOKEN")),
    courier: with_retries(web.from_env(url: "COURIER_URL", bearer: "COURIER_TOKEN")),
    payment: with_retries(web.from_env(url: "PAYMENT_URL", bearer: "PAYMENT_TOKEN")),
  }
}

fn with_retries(api: web.Client) -> web.Client {
  web.Client { ..api, timeout: 10s, retry: web.Retry { max_attempts: tries_per_lookup } }
}

// The payment service's answer is kept even if another service gives none, since it lists refunds.
pub type Reading = whole(Evidence) | statement_only(Statement, Concern)

pub fn Reading.payments(self) -> [Payment] {
  match self {
    :whole(evidence) => evidence.statement.payments
    :statement_only(statement, _) => statement.payments
  }
}

// Asks all three services at once, and fails if the payment service gives no statement. A source
// that has no record cancels the call to the other, unless the caller `needs_both` to answer.
pub fn Services.gather(self, order: Id, needs_both: Bool) -> Reading {
  // It only reads, and never from a cache.
  claim before web.Client.send(_, _, call) {
    call.method == "GET" and call.headers.has(("cache-control", "no-cache"))
  }

  claim never uses network except [web.Client.send]
  claim if succeeds and result is :whole(evidence) { evidence.statement.order == order }
  claim if succeeds {
    any Services.statement(_, _) returned statement { statement.payments == result.payments() }
  }

  (answer, statement) = tasks.all(() => @ask_sources(order, needs_both), () => @statement(order))
  match answer {
    :answered(sources) => :whole(Evidence { sources, statement })
    :unanswered(reason) => :statement_only(statement, reason)
  }
}

type SourcesAnswer = answered(Sources) | unanswered(Concern)

// Returns its failure, which would otherwise cancel the call to the payment service.
fn Services.ask_sources(self, order: Id, needs_both: Bool) -> SourcesAnswer {
  :answered(@ticket_and_trip(order, needs_both)) catch reason {
    if reason is :unknown_order(source) {
      :answered(:no_record(source))
    } else {
      :unanswered(reason)
    }
  }
}

fn Services.ticket_and_trip(self, order: Id, needs_both: Bool) -> Sources {
  (ticket, trip) = tasks.all(
    () => look_up_or_defer<Ticket>(:restaurant, @restaurant, "/tickets/{order}", needs_both),
    () => look_up_or_defer<Trip>(:courier, @courier, "/trips/{order}", needs_both),
  )

  :both(ticket.or_fail(), trip.or_fail())
}

type Deferred<T> = found(T) | failed(Concern)

// One source's failure cancels the call to the other. So if the caller `needs_both` to answer, the
// failure for having no record is put off until they have.
fn look_up_or_defer<T: Json + Owned>(
  source: Service,
  api: web.Client,
  path: Url,
  needs_both: Bool,
) -> Deferred<T> {
  :found(look_up<T>(source, api, path)) catch reason {
    if needs_both and reason is :unknown_order(_) { :failed(reason) } else { fail reason }
  }
}

fn Deferred.or_fail(take self) -> T {
  match take self {
    :found(record) => record
    :failed(reason) => fail reason
  }
}

fn Services.statement(self, order: Id) -> Statement {
  // A reply that says it's stale gives no statement.
  claim if succeeds {
    last web.Client.send(_, _, _) returned reply and not is_from_cache(reply)
  }

  var statement = look_up<Statement>(:payment, @payment, "/orders/{order}")

  // A service that takes "a1" for "A1" would otherwise let one order be refunded under each name.
  if statement.order != order { fail Concern.unknown_order(:payment) }

  // Their order decides which gets an odd piaster, so it has to be the same every time.
  statement.lines.sort_by(line => line.item[..])
  statement.payments = statement.payments.sorted_by(payment => payment.id[..])
  statement
}

data RefundRequest is Json { payment: Id, amount: Piasters }

// Makes one attempt. If it fails with `no_answer`, the money may have gone, or may still go.
pub fn Services.refund(self, order: Id, share: Share) -> Refund {
  // There's one request, for just this share and with its key, which the client may not repeat.
  claim web.Client.send.calls.size <= 1
  claim never uses network except [web.Client.send]
  claim before web.Client.send(_, _, call) {
    call.effect is :once
      and call.headers.has(("idempotency-key", refunds.key_for(order, share.payment)))
      and call.body is :json(body)
      and body == json.encode(RefundRequest { payment: share.payment, amount: share.amount })
  }

  claim if succeeds { refunds.has_our_key(result) }

  key = refunds.key_for(order, share.payment)
  body = json.encode(RefundRequest { payment: share.payment, amount: share.amount })

  // `:once` stops the client from repeating the call without checking what became of it.
  call = web.Request {
    method: "POST",
    headers: [("idempotency-key", key)],
    body: :json(body),
    effect: :once,
  }

  refund = parse_reply<Refund>(:payment, @payment.send("/orders/{order}/refunds", call))
  Refund { ..refund, key }
}

// Gets one service's record of an order. Fails with `unknown_order` if it has none.
fn look_up<T: Json + Owned>(service: Service, api: web.Client, path: Url) -> T {
  var retries = backoff.Backoff.new(max_attempts: tries_per_lookup)
  loop {
    reply = api.send(path, web.Request { headers: [("cache-control", "no-cache")] })

    // A cache may ignore `no-cache`, and leave out a refund that has gone. So its statement is
    // asked for again, as after a 503, and then counts as no answer.
    if service is :payment and is_from_cache(reply) {
      if retries.wait() { continue }
      fail Concern.no_answer(service, "it came from a cache")
    }

    // A 404 is no evidence that nothing arrived, since a wrong address gets one for every order.
    if reply.status() == 404 { fail Concern.unknown_order(service) }
    return parse_reply<T>(service, reply)
  }
}

// Fails with `no_answer` if it's worth asking again later, and otherwise with `refused`.
fn parse_reply<T: Json + Owned>(service: Service, reply: web.SendResult) -> T {
  if is_timeout(reply) and Unresponsive.add(service) {
    Log.line("makegood: the {service.name} service isn't responding")
  }

  :response(response) = reply else fail Concern.no_answer(service, reply.describe())
  match response.status {
    200..=299 => response.parse_json<T>() catch e {
      fail Concern.no_answer(service, e.operator_message())
    }
    408 | 409 | 429 | 500..=599 => fail Concern.no_answer(service, "status {response.status}")
    else => fail Concern.refused(service, response.status)
  }
}

// An `Age` that can't be read isn't taken for 0.
fn is_from_cache(reply: web.SendResult) -> Bool {
  :response(response) = reply else return false
  response.headers.raw()
    .any(((name, value)) => name.equals_no_case_ascii("age") and value.trim().parse_digits(10) != 0)
}

// A service that hangs may do so as the connection is made, or partway through its response.
fn is_timeout(reply: web.SendResult) -> Bool {
  reply is :timed_out | :not_sent(:timed_out) | :truncated(_, :timed_out)
}

// The services that this run has said aren't responding.
shared port Unresponsive = ServiceSet { add }
default Unresponsive = ServiceSet {}

type ServiceSet { services: Set<Service> = Set() }

// Returns true the first time for each service.
fn ServiceSet.add(edit self, service: Service) -> Bool { @services.add(service) }
