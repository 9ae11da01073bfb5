// How the services are asked, and what's made of their answers.
import random
import server/scenarios {
  Behavior, CommandResult, Peers, checkpoint, run_command, set_peer, set_peer_behavior,
  start_command, wait,
}
import ../concern { Service }
import ../fakes { FakeServices }
import ../samples {
  Dish, Order, dinner, order_of, paid_by, short_dinner, two_discounts, undelivered_dinner,
}
import ./harness {
  add_orders, command, entry_in, named_as_hanging, no_response, payment_calls, refunds_unknown,
  set_refunds, with_list,
}

with scenarios
with Peers = FakeServices {}

// ## Asking the services

test "an order that arrived whole is fine" {
  Peers.add("A1", dinner(2, 1, [paid_by(:card, 13_500)]))
  with_list("A1\n", () => {
    expect run_command(command)
      == CommandResult { stdout: "A1: fine\n1 order: 0 repaid, 1 fine, 0 needing a person\n" }
  })
}

test "an order whose sources disagree goes to a person, and so does an unknown one" {
  var disputed = dinner(2, 0, [paid_by(:card, 13_500)])
  disputed.ticket.handed_over["feteer"] = 1
  Peers.add("A1", disputed)
  with_list("A1\nA2\n", () => {
    since = checkpoint()
    run = run_command(command)
    expect run.exit_code == 1 and since.outgoing_calls("POST").is_empty()
    expect run.stdout.lines()[0]
      == "A1: needs a person: the sources disagree about feteer: "
        + "1 ordered, 1 handed over, 0 picked up, 0 delivered"
    expect run.stdout.lines()[4].ends_with("service has no record of the order")
  })
}

test "a service that fails is never taken to mean that nothing arrived" {
  Peers.add("A1", dinner(2, 1, [paid_by(:card, 13_500)]))
  with_list("A1\n", () => {
    service = each("restaurant", "courier", "payment")
    set_peer_behavior(
      service,
      each(
        Behavior { response: :status(404) },
        Behavior { response: :status(401) },
        Behavior { response: :status(503) },
        Behavior { response: :stall },
        Behavior { body: `{"is_closed": true}` },
      ),
    )
    since = checkpoint()
    run = run_command(command)
    expect run.exit_code == 1 and since.outgoing_calls("POST").is_empty()
    expect run.stdout.starts_with("A1: needs a person: the {service} service")
  })
}

// It's spelled out, since the fake writes its replies with the program's own types.
const statement = """
  \{"order": "A1", "branch": "Zamalek",
   "lines": [\{"item": "koshari", "quantity": 2, "unit_price": 5000\},
             \{"item": "feteer", "quantity": 1, "unit_price": 5000\}],
   "discounts": [\{"code": "KOSHARI", "amount": 3000, "items": ["koshari"]\}],
   "delivery_fee": 1500,
   "payments": [\{"id": "card-1", "method": "card", "amount": 10800,
                 "refunds": [\{"amount": 700, "status": "declined"\},
                             \{"key": "desk:7", "amount": 5000, "status": "done"\}]\},
                \{"id": "voucher-1", "method": "voucher", "amount": 2700,
                 "refunds": [\{"amount": 100, "status": "pending"\}]\}]\}
  """

fn set_statement(body: Str) {
  set_peer_behavior("payment", Behavior { path: "/orders/A1", body })
}

test "a statement is read as README.md describes it" {
  Peers.add("A1", dinner(2, 0, []))
  with_list("A1\n", () => {
    set_statement(statement)
    expect run_command(command).stdout == """
      A1: repaid
        lost 50.00 EGP, for 1 x feteer
        declined 7.00 EGP to the card (card-1)
        returned 50.00 EGP to the card (card-1)
        pending 1.00 EGP to the voucher (voucher-1)
      1 order: 1 repaid, 0 fine, 0 needing a person

      """
  })
}

test "a statement that breaks its format isn't used" {
  Peers.add("A1", dinner(2, 0, []))
  (right, wrong) = each(
    ("10800", "10800.5"),
    ("10800", "-10800"),
    ("10800", "1000000001"),
    ("voucher-1", "card-1"),
    ("voucher-1", "voucher:1"),
    (`"done"`, `"sent"`),
    (`"refunds"`, `"returns"`),
    (`"discounts"`, `"offers"`),
    (`"payments"`, `"tenders"`),
    (`"delivery_fee"`, `"fee"`),
  )
  with_list("A1\n", () => {
    set_statement(statement.replace(right, wrong))
    since = checkpoint()
    expect run_command(command).stdout
      .starts_with("A1: needs a person: the payment service gave no usable answer")
    expect since.outgoing_calls("POST").is_empty()
  })
}

test "a trip that leaves out what was delivered isn't taken to mean that nothing was" {
  Peers.add("A1", dinner(2, 1, [paid_by(:card, 13_500)]))
  with_list("A1\n", () => {
    body = `{"is_closed": true, "picked_up": {"koshari": 2, "feteer": 1}}`
    set_peer_behavior("courier", Behavior { body })
    expect run_command(command).exit_code == 1 and Peers.returned("A1") == [0]
  })
}

test "a statement that's for another order isn't used" {
  Peers.orders["a1"] = dinner(0, 0, [paid_by(:card, 13_500)])
  with_list("a1\n", () => {
    expect run_command(command).stdout.contains("the payment service has no record of the order")
  })
}

test "the services are asked at once, about several orders at once" {
  for id in ["A1", "A2", "A3", "A4"] { Peers.add(id, dinner(2, 1, [paid_by(:card, 13_500)])) }
  with_list("A1\nA2\nA3\nA4\n", () => {
    for service in ["restaurant", "courier", "payment"] { set_peer(service, :slow(4s)) }
    start = Clock.now()
    expect run_command("{command} --jobs 2").exit_code == 0
    expect 8s <= Clock.now() - start < 12s
  })
}

// ## Statements from a cache

const from_a_cache =
  "A1: needs a person: the payment service gave no usable answer: it came from a cache\n"

test "nothing is sent on a statement that came from a cache" {
  Peers.add("A1", undelivered_dinner())
  Peers.next_ages = List.filled(100, some("3000"))
  with_list("A1\n", () => {
    since = checkpoint()
    run = run_command(command)
    expect since.outgoing_calls("POST").is_empty()
    expect run.exit_code == 1 and "{entry_in(run)}\n" == from_a_cache + refunds_unknown
  })
}

test "an uncertain refund isn't repeated on a cache's copy of the statement from before it" {
  Peers.add("A1", undelivered_dinner())
  Peers.refund_reply_status = 504
  Peers.next_ages = List.filled(100, some("1"))
  Peers.next_ages[0] = none
  with_list("A1\n", () => {
    since = checkpoint()
    run = run_command(command)
    expect run.exit_code == 1 and run.stdout.starts_with(from_a_cache)

    Peers.next_ages.clear()
    expect run_command(command).stdout.starts_with("A1: repaid")
    expect since.outgoing_calls("POST").size == 1 and Peers.returned("A1") == [13_500]
  })
}

test "a statement with an Age of 0 is current" {
  Peers.add("A1", undelivered_dinner())
  Peers.next_ages = [each("0", "00", " 0 ")]
  with_list("A1\n", () => {
    since = checkpoint()
    expect run_command(command).exit_code == 0 and Peers.returned("A1") == [13_500]
    expect payment_calls(since) == "GET POST"
  })
}

test "a cache's answer is asked for again as often as a 503 is, whatever its status" {
  Peers.add("A1", undelivered_dinner())
  with_list("A1\n", () => {
    set_peer("payment", :status(503))
    unavailable = checkpoint()
    _ = run_command(command)
    calls = payment_calls(unavailable)

    headers: List<(Text, Text)> =
      each([("age", "1")], [("AGE", "0"), ("Age", "60")], [("Age", "60"), ("Age", "0")])
    set_peer_behavior("payment", Behavior { response: :status(each(200, 401, 404)), headers })
    cached = checkpoint()
    expect run_command(command).stdout.starts_with(from_a_cache) and payment_calls(cached) == calls
  })
}

test "an Age only counts on the payment service's answer to a lookup" {
  Peers.add("A1", undelivered_dinner())
  with_list("A1\n", () => {
    aged = Behavior { headers: [("Age", "3000")] }
    for service in ["restaurant", "courier"] { set_peer_behavior(service, aged) }
    set_peer_behavior("payment", Behavior { ..aged, path: "/orders/A1/refunds" })
    since = checkpoint()
    expect run_command(command).exit_code == 0 and payment_calls(since) == "GET POST"
  })
}

table Age | header: Str? {
  fresh   | none
  second  | "1"
  old     | "3000"
  huge    | "18446744073709551616"
  garbled | "soon"
  blank   | ""
  joined  | "0, 7"
}

type Ages = List<Age> where it.size <= 16

// The fake also checks that no payment is refunded twice.
test "whichever statements come from a cache, refunds only follow a fresh one" (
  ages: Ages,
  is_reply_lost: Bool,
) {
  set_time_limit(120s)
  Peers.add("A1", short_dinner())
  Peers.next_ages = ages.map(age => age.header.map(header => "{header}"))
  if is_reply_lost { Peers.refund_reply_status = 504 }
  with_list("A1\n", () => {
    since = checkpoint()
    _ = run_command(command)

    var lookups = 0
    for method in payment_calls(since).words() {
      if method == "GET" {
        lookups += 1
      } else {
        expect ages.get(lookups - 1) is none | some(:fresh)
      }
    }

    Peers.next_ages.clear()
    expect run_command(command).exit_code == 0 and Peers.returned("A1") == [2400, 1200, 400]
  })
}

// ## The order of a statement's lists

// One of each dish, of which the even ones arrived. It has `first` off the whole order, and then
// `second` off the dishes at these positions. A voucher and a card paid for it.
fn banquet(prices: [Int], first: Int, second: Int, positions: [Int]) -> Order {
  dishes = List.filled_by(prices.size, at => Dish {
    price: u16(prices[at]),
    arrived: u8(1 - at % 2),
    missing: u8(at % 2),
  })

  var order = order_of(dishes, two_discounts(first, second, positions), delivery_fee: 1500)
  order.statement.payments[0].amount -= 1000
  order.statement.payments.push(paid_by(:voucher, 1000))
  order
}

test "a repaid order stays repaid when the service lists its lines in another order" {
  Peers.add("A1", banquet(List.filled(12, 1000), 2500, 3900, [1, 3, 4, 7, 10]))
  with_list("A1\n", () => {
    first = run_command(command)
    expect first.exit_code == 0

    var relisted = copy Peers.orders["A1"]
    relisted.statement.lines.reverse()
    Peers.add("A1", relisted)
    expect run_command(command) == first
  })
}

test "the order in which the service lists the payments doesn't move a piaster" {
  var order = dinner(2, 0, [paid_by(:card, 4500), paid_by(:cash, 4500), paid_by(:voucher, 4500)])
  if each(true, false) {
    order.statement.payments = order.statement.payments.reversed()
  }

  Peers.add("A1", order)
  with_list("A1\n", () => {
    expect run_command(command).stdout.contains("  returned 13.34 EGP to the voucher")
  })
}

test "a bill gets the same refunds however its lines, payments and items are listed" (seed: u64) {
  set_time_limit(120s)
  var rng = random.new(seed), list = ""
  for number in 0..8 {
    prices = List.filled_by(2 + rng.below(10), _ => 2000 + rng.below(9000))
    positions = List.filled_by(prices.size, at => at).filter(at => at == 0 or rng.below(2) == 0)
    second = positions.sum(at => prices[at]) / 2
    var order = banquet(prices, rng.below(prices.sum() / 4), second, positions)
    Peers.add("A{number}", order)

    rng.shuffle(edit order.statement.lines)
    rng.shuffle(edit order.statement.payments)
    if edit order.statement.discounts[1].items is some(items) { rng.shuffle(edit items) }
    Peers.add("B{number}", order)
    list.add("A{number}\nB{number}\n")
  }

  with_list(list, () => {
    expect run_command(command).exit_code == 0
    for number in 0..8 {
      expect returned_by_id("A{number}") == returned_by_id("B{number}")
    }
  })
}

fn returned_by_id(order: Str) -> Map<Text, Int> {
  Map.of(
    Peers.orders[order].statement.payments,
    payment => ("{payment.id}", Int(payment.refunds.sum(refund => refund.amount))),
  )
}

// ## A service that hangs

test "a service that hangs is named at once, and once in each run" {
  with_list(add_orders(3), () => {
    service = each("restaurant", "courier", "payment")
    set_peer_behavior(service, each(Behavior { response: :stall }, Behavior { send_duration: 1h }))
    for _ in 0..2 {
      process = start_command("{command} --jobs 2")
      wait(31s)
      expect named_as_hanging(process.stderr()) == service
      expect process.wait_for_exit(1h) == 1 and named_as_hanging(process.stderr()) == service
    }
  })
}

test "a refund that hangs is reported before the order's next one has ended" {
  with_list(add_orders(1), () => {
    set_refunds(:stall)
    process = start_command(command)
    wait(11s)
    expect named_as_hanging(process.stderr()) == "payment"
    expect process.wait_for_exit(1h) == 1 and named_as_hanging(process.stderr()) == "payment"
  })
}

test "naming one service doesn't stop another from being named" {
  with_list(add_orders(1), () => {
    set_peer("courier", :stall)
    process = start_command(command)
    wait(40s)
    set_peer("courier", :ok)
    set_peer("restaurant", :stall)
    expect process.wait_for_exit(1h) == 1
    expect named_as_hanging(process.stderr()) == "courier restaurant"
  })
}

test "a service isn't named for any other failure" {
  with_list(add_orders(1), () => {
    set_peer("courier", each(:down, :drop, :status(404), :status(408), :status(504)))
    run = run_command(command)
    expect run.exit_code == 1 and named_as_hanging(run.stderr) == ""
  })
}

test "a service isn't named if it answers when it's asked again" {
  with_list(add_orders(1), () => {
    set_peer("courier", :stall)
    process = start_command(command)
    wait(5s)
    set_peer("courier", :ok)
    expect process.wait_for_exit(1m) == 0 and named_as_hanging(process.stderr()) == ""
  })
}

test "when the services hang together, each one that a check fails for is named once" {
  with_list(add_orders(each(1, 16)), () => {
    for service in Service.all { set_peer(service.name, :stall) }
    run = run_command(command)
    expect run.stdout.contains(no_response)
    for service in Service.all {
      times = named_as_hanging(run.stderr).count(service.name)
      expect times == 1 or (times == 0 and not run.stdout.contains("{service.name} {no_response}"))
    }
  })
}
