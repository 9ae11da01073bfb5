// These tests run the real main against fake services, on a simulated disk, network and clock.
import random
import tasks
import server/scenarios {
  Behavior, Checkpoint, CommandResult, PeerResponse, Peers, checkpoint, main_host, peer_address,
  read_file, run_command, set_peer, set_peer_behavior, start_command, wait, write_file,
}
import ./fakes { FakeServices }
import ./concern { Service }
import ./records { Payment, Refund, RefundStatus }
import ./samples { Dish, Order, dinner, order_of, paid_by, two_discounts }

with scenarios
with Peers = FakeServices {}

const command = "orders journal"

// Runs a test's commands on a machine where the file `orders` has this list.
fn with_list(list: Str, scene: fn()) {
  variables: [Str] = [
    "RESTAURANT_URL={peer_address("restaurant")}",
    "RESTAURANT_TOKEN=placeholder-restaurant",
    "COURIER_URL={peer_address("courier")}",
    "COURIER_TOKEN=placeholder-courier",
    "PAYMENT_URL={peer_address("payment")}",
    "PAYMENT_TOKEN=placeholder-payment",
  ]
  scenarios.run(main, autostart: false, settings: variables, files: [("orders", list)], scene)
}

// ## Asking the services

test "an order that arrived whole is fine" {
  Peers.add("A1", dinner(2, 1, [paid_by(:card, 13_500)]))
  with_list("A1\n", () => {
    expect run_command(command)
      == CommandResult { stdout: "A1: fine\n1 order: 0 repaid, 1 fine, 0 needing a person\n" }
  })
}

test "an order whose sources disagree goes to a person, and so does an unknown one" {
  var disputed = dinner(2, 0, [paid_by(:card, 13_500)])
  disputed.ticket.handed_over["feteer"] = 1
  Peers.add("A1", disputed)
  with_list("A1\nA2\n", () => {
    since = checkpoint()
    run = run_command(command)
    expect run.exit_code == 1 and since.outgoing_calls("POST").is_empty()
    expect run.stdout.lines()[0]
      == "A1: needs a person: the sources disagree about feteer: "
        + "1 ordered, 1 handed over, 0 picked up, 0 delivered"
    expect run.stdout.lines()[4].ends_with("service has no record of the order")
  })
}

test "a service that fails is never taken to mean that nothing arrived" {
  Peers.add("A1", dinner(2, 1, [paid_by(:card, 13_500)]))
  with_list("A1\n", () => {
    service = each("restaurant", "courier", "payment")
    set_peer_behavior(
      service,
      each(
        Behavior { response: :status(404) },
        Behavior { response: :status(401) },
        Behavior { response: :status(503) },
        Behavior { response: :stall },
        Behavior { body: `{"is_closed": true}` },
      ),
    )
    since = checkpoint()
    run = run_command(command)
    expect run.exit_code == 1 and since.outgoing_calls("POST").is_empty()
    expect run.stdout.starts_with("A1: needs a person: the {service} service")
  })
}

// It's spelled out, since the fake writes its replies with the program's own types.
const statement = """
  \{"order": "A1", "branch": "Zamalek",
   "lines": [\{"item": "koshari", "quantity": 2, "unit_price": 5000\},
             \{"item": "feteer", "quantity": 1, "unit_price": 5000\}],
   "discounts": [\{"code": "KOSHARI", "amount": 3000, "items": ["koshari"]\}],
   "delivery_fee": 1500,
   "payments": [\{"id": "card-1", "method": "card", "amount": 10800,
                 "refunds": [\{"amount": 700, "status": "declined"\},
                             \{"key": "desk:7", "amount": 5000, "status": "done"\}]\},
                \{"id": "voucher-1", "method": "voucher", "amount": 2700,
                 "refunds": [\{"amount": 100, "status": "pending"\}]\}]\}
  """

fn set_statement(body: Str) {
  set_peer_behavior("payment", Behavior { path: "/orders/A1", body })
}

test "a statement is read as README.md describes it" {
  Peers.add("A1", dinner(2, 0, []))
  with_list("A1\n", () => {
    set_statement(statement)
    expect run_command(command).stdout == """
      A1: repaid
        lost 50.00 EGP, for 1 x feteer
        declined 7.00 EGP to the card (card-1)
        returned 50.00 EGP to the card (card-1)
        pending 1.00 EGP to the voucher (voucher-1)
      1 order: 1 repaid, 0 fine, 0 needing a person

      """
  })
}

test "a statement that breaks its format isn't used" {
  Peers.add("A1", dinner(2, 0, []))
  (right, wrong) = each(
    ("10800", "10800.5"),
    ("10800", "-10800"),
    ("10800", "1000000001"),
    ("voucher-1", "card-1"),
    ("voucher-1", "voucher:1"),
    (`"done"`, `"sent"`),
    (`"refunds"`, `"returns"`),
    (`"discounts"`, `"offers"`),
    (`"payments"`, `"tenders"`),
    (`"delivery_fee"`, `"fee"`),
  )
  with_list("A1\n", () => {
    set_statement(statement.replace(right, wrong))
    since = checkpoint()
    expect run_command(command).stdout
      .starts_with("A1: needs a person: the payment service gave no usable answer")
    expect since.outgoing_calls("POST").is_empty()
  })
}

test "a trip that leaves out what was delivered isn't taken to mean that nothing was" {
  Peers.add("A1", dinner(2, 1, [paid_by(:card, 13_500)]))
  with_list("A1\n", () => {
    body = `{"is_closed": true, "picked_up": {"koshari": 2, "feteer": 1}}`
    set_peer_behavior("courier", Behavior { body })
    expect run_command(command).exit_code == 1 and Peers.returned("A1") == [0]
  })
}

test "a statement that's for another order isn't used" {
  Peers.orders["a1"] = dinner(0, 0, [paid_by(:card, 13_500)])
  with_list("a1\n", () => {
    expect run_command(command).stdout.contains("the payment service has no record of the order")
  })
}

test "the services are asked at once, about several orders at once" {
  for id in ["A1", "A2", "A3", "A4"] { Peers.add(id, dinner(2, 1, [paid_by(:card, 13_500)])) }
  with_list("A1\nA2\nA3\nA4\n", () => {
    for service in ["restaurant", "courier", "payment"] { set_peer(service, :slow(4s)) }
    start = Clock.now()
    expect run_command("{command} --jobs 2").exit_code == 0
    expect 8s <= Clock.now() - start < 12s
  })
}

// ## Refunding

// The feteer never arrived, so 40 pounds are owed: 24 to the card, 12 as credit and 4 to the
// voucher.
fn short_dinner() -> Order {
  dinner(2, 0, [paid_by(:card, 8100), paid_by(:cash, 4050), paid_by(:voucher, 1350)])
}

test "a loss goes back the ways that it was paid, and only once" {
  Peers.add("A1", short_dinner())
  with_list("A1\nA1\n", () => {
    stdout = """
      A1: repaid
        lost 40.00 EGP, for 1 x feteer
        returned 24.00 EGP to the card (card-1)
        returned 12.00 EGP as cash credit (cash-1)
        returned 4.00 EGP to the voucher (voucher-1)
      1 order: 1 repaid, 0 fine, 0 needing a person

      """
    expect run_command(command) == CommandResult { stdout }
    expect run_command(command) == CommandResult { stdout }
    expect run_command("orders another-journal") == CommandResult { stdout }
    expect Peers.returned("A1") == [2400, 1200, 400]
  })
}

test "a card's refund that's declined or pending doesn't move to another payment" {
  Peers.add("A1", short_dinner())
  Peers.card_refund_status = each(:declined, :pending)
  with_list("A1\n", () => {
    for _ in 0..2 {
      run = run_command(command)
      expect run.exit_code == 1
      expect run.stdout.contains("  {Peers.card_refund_status.name} 24.00 EGP to the card")
      expect Peers.returned("A1") == [0, 1200, 400]
    }
  })
}

test "only the shares that the service hasn't accepted are listed as unconfirmed" {
  Peers.add("A1", short_dinner())
  Peers.next_errors["cash-1"] = 403
  with_list("A1\n", () => {
    expect run_command(command).stdout == """
      A1: needs a person: the payment service refused a request, with 403
        lost 40.00 EGP, for 1 x feteer
        returned 24.00 EGP to the card (card-1)
        returned 4.00 EGP to the voucher (voucher-1)
        unconfirmed 12.00 EGP as cash credit (cash-1)
      1 order: 0 repaid, 0 fine, 1 needing a person

      """

    // With no statement to go by, whoever takes over is still told of every share that was begun.
    set_peer("payment", :status(401))
    expect run_command(command).stdout.count("  unconfirmed ") == 3
  })
}

test "a refund that's refused needs a person" {
  Peers.add("A1", short_dinner())
  with_list("A1\n", () => {
    set_refunds(:status(403))
    since = checkpoint()
    run = run_command(command)
    expect run.stdout.starts_with(
      "A1: needs a person: the payment service refused a request, with 403"
    )
    expect since.outgoing_calls("POST").size == 3
  })
}

test "nothing is sent for an order whose record in the journal is damaged" {
  Peers.add("A1", short_dinner())
  with_list("A1\n", () => {
    no_plan = `{"outstanding": [{"payment": "card-1", "method": "card", "amount": 2400}]}`
    write_file("journal/A1.json", each("", "\{\}", no_plan))
    expect run_command(command).stdout.starts_with("A1: needs a person: the journal can't be used")
    expect Peers.returned("A1") == [0, 0, 0]
  })
}

test "a record in the journal that can't be read isn't taken for no record" {
  Peers.add("A1", short_dinner())
  with_list("A1\n", () => {
    write_file("journal/A1.json/in-the-way", "")
    since = checkpoint()
    expect run_command(command).stdout.starts_with("A1: needs a person: the journal can't be used")
    expect since.outgoing_calls("").is_empty()
  })
}

// ## Uncertain refunds

fn card_dinner() -> Order { dinner(2, 0, [paid_by(:card, 13_500)]) }

fn set_refunds(response: PeerResponse) {
  set_peer_behavior("payment", Behavior { path: "/orders/A1/refunds", response })
}

// Returns the methods of the calls to the payment service, in order.
fn payment_calls(since: Checkpoint) -> Text {
  calls = since.outgoing_calls("").filter(call => call.peer == "payment")
  calls.map(call => copy call.text.cut(' ').0).join(" ")
}

const vanished = "A1: needs a person: the payment service no longer lists a refund"

test "a refund whose reply is lost, or that's made late, is found and not repeated" {
  Peers.add("A1", card_dinner())
  with_list("A1\n", () => {
    set_refunds(each(:slow(20s), :late(29s)))
    since = checkpoint()
    expect run_command(command).exit_code == 0
    expect since.outgoing_calls("POST").size == 1 and Peers.returned("A1") == [4000]
  })
}

test "a reply counts for the refund that was asked for, whatever key it gives" {
  Peers.add("A1", card_dinner())
  Peers.refund_reply = each(
    `{"amount": 4000, "status": "done"}`,
    `{"key": null, "amount": 4000, "status": "done"}`,
    `{"key": "rf_81", "amount": 4000, "status": "done"}`,
  )
  with_list("A1\n", () => {
    expect run_command(command).exit_code == 0 and Peers.returned("A1") == [4000]

    // The journal knows that it was accepted, so it isn't sent again when the service forgets it.
    Peers.add("A1", card_dinner())
    expect run_command(command).stdout.starts_with(vanished) and Peers.returned("A1") == [0]
  })
}

test "a reply that can't be read leaves the refund to be checked" {
  Peers.add("A1", card_dinner())
  Peers.refund_reply = each("", `{"amount": 4000}`, `{"amount": 4000, "status": "queued"}`)
  with_list("A1\n", () => {
    run = run_command(command)
    expect run.exit_code == 0 and run.stderr.contains("waiting 45s to check 1 of the orders")
    expect Peers.returned("A1") == [4000]
  })
}

test "a reply for less than was asked doesn't close the order" {
  Peers.add("A1", card_dinner())
  Peers.refund_reply = `{"amount": 3999, "status": "done"}`
  with_list("A1\n", () => {
    expect run_command(command).stdout.starts_with("A1: needs a person: the records have changed")
  })
}

test "a reply for more than the payment paid doesn't close the order" {
  Peers.add("A1", card_dinner())
  Peers.refund_reply = `{"amount": 13501, "status": "done"}`
  with_list("A1\n", () => {
    expect run_command(command).stdout
      .starts_with("A1: needs a person: the refunds of card-1 already add up to more than it paid")
  })
}

test "a timeout, a conflict, a rate limit or a server's error is checked, and then repeated" {
  Peers.add("A1", card_dinner())
  Peers.next_errors["card-1"] = each(408, 409, 429, 500, 502, 503, 504, 599)
  with_list("A1\n", () => {
    since = checkpoint()
    expect run_command(command).exit_code == 0 and Peers.returned("A1") == [4000]
    expect payment_calls(since) == "GET POST GET POST"
  })
}

test "any other error is a refusal, and isn't repeated" {
  Peers.add("A1", card_dinner())
  status = each(302, 400, 404, 407, 410, 422, 428, 499)
  Peers.next_errors["card-1"] = status
  with_list("A1\n", () => {
    since = checkpoint()
    expect run_command(command).stdout
      .starts_with("A1: needs a person: the payment service refused a request, with {status}\n")
    expect payment_calls(since) == "GET POST"
  })
}

test "one share's refusal doesn't hide another's uncertain attempt, whichever comes first" {
  Peers.add("A1", short_dinner())
  (uncertain, refused) = each(("card-1", "voucher-1"), ("voucher-1", "card-1"))
  Peers.next_errors[uncertain] = 504
  Peers.next_errors[refused] = 403
  with_list("A1\n", () => {
    since = checkpoint()
    expect run_command(command).exit_code == 0 and Peers.returned("A1") == [2400, 1200, 400]
    expect payment_calls(since) == "GET POST POST POST GET POST POST"
  })
}

test "a refund that keeps failing is tried three times with one key, and a later run finishes it" {
  Peers.add("A1", card_dinner())
  with_list("A1\n", () => {
    set_refunds(:status(503))
    since = checkpoint()
    run = run_command(command)
    expect run.exit_code == 1
      and run.stdout.contains("  unconfirmed 40.00 EGP to the card (card-1)")
    keys = since.outgoing_calls("POST").map(call => call.header("idempotency-key"))
    expect keys.size == 3 and keys.all(key => key == "makegood:A1:card-1")

    set_refunds(:ok)
    expect run_command(command).exit_code == 0 and Peers.returned("A1") == [4000]
  })
}

test "a restart waits for a refund that the killed run had sent" {
  Peers.add("A1", card_dinner())
  with_list("A1\n", () => {
    set_refunds(:late(29s))
    since = checkpoint()
    first = start_command(command)
    wait(1s)
    first.signal(:kill)
    _ = first.wait_for_exit(1s)
    expect Peers.returned("A1") == [0]

    expect run_command(command).exit_code == 0
    expect since.outgoing_calls("POST").size == 1 and Peers.returned("A1") == [4000]
  })
}

test "every repeat follows a check that was made a whole --wait after the last attempt" {
  Peers.add("A1", card_dinner())
  (option, pause) = each(("", 45s), ("--wait 5m", 5m))
  with_list("A1\n", () => {
    set_refunds(each(:status(503), :stall, :drop))
    since = checkpoint()
    for _ in 0..2 {
      expect start_command("{command} {option}").wait_for_exit(1h) == 1
    }

    // The second run finds an attempt in the journal, so it waits before its first as well.
    expect payment_calls(since) == "GET POST GET POST GET POST GET GET GET POST GET POST GET"
    expect_repeats_were_checked(since, "A1", pause)
  })
}

test "an uncertain refund isn't repeated once the sources disagree, or someone else has paid" {
  Peers.add("A1", card_dinner())
  with_list("A1\n", () => {
    set_refunds(:status(500))
    since = checkpoint()
    process = start_command(command)
    wait(10s)

    is_paid_by_hand = each(true, false)
    if is_paid_by_hand {
      refund_card_by_hand(4000)
    } else {
      Peers.orders["A1"].trip.delivered["feteer"] = 1
    }

    expect process.wait_for_exit(10m) == if is_paid_by_hand { 0 } else { 1 }
    expect since.outgoing_calls("POST").size == 1
  })
}

test "a refund that was accepted isn't repeated, even if the service forgets it" {
  Peers.add("A1", card_dinner())
  with_list("A1\n", () => {
    expect run_command(command).exit_code == 0

    Peers.add("A1", card_dinner())
    since = checkpoint()
    expect run_command(command).stdout.starts_with(vanished)
    expect since.outgoing_calls("POST").is_empty()
  })
}

test "a refund that's missing only because the service is behind is found at a later check" {
  Peers.add("A1", card_dinner())
  with_list("A1\n", () => {
    expect run_command(command).exit_code == 0
    refunded = copy Peers.orders["A1"]

    Peers.add("A1", card_dinner())
    process = start_command(command)
    wait(1m)
    Peers.add("A1", refunded)
    expect process.wait_for_exit(10m) == 0 and Peers.returned("A1") == [4000]
  })
}

test "a refund that a check has found isn't repeated, even if the service then forgets it" {
  Peers.add("A1", card_dinner())
  Peers.card_refund_status = each(:done, :pending)
  with_list("A1\n", () => {
    set_refunds(:late(5s))
    since = checkpoint()
    first = start_command(command)
    wait(1m)  // The check at 45s finds the refund. If it's pending, there's another at 90s.

    set_peer("payment", :ok)
    Peers.add("A1", card_dinner())
    _ = first.wait_for_exit(10m)
    account = run_command(command).stdout
    expect since.outgoing_calls("POST").size == 1 and account.starts_with(vanished)
  })
}

test "a refund that's pending is checked again, and the order is repaid once it's done" {
  Peers.add("A1", card_dinner())
  Peers.card_refund_status = :pending
  with_list("A1\n", () => {
    since = checkpoint()
    process = start_command(command)
    wait(1m)

    refund = Refund { key: "makegood:A1:card-1", amount: 4000, status: :done }
    Peers.add("A1", card_dinner_with(refund))
    expect process.wait_for_exit(10m) == 0 and payment_calls(since) == "GET POST GET GET"
  })
}

test "a service that comes back during the run is asked again" {
  Peers.add("A1", card_dinner())
  with_list("A1\n", () => {
    set_peer("courier", :down)
    process = start_command(command)
    wait(1m)
    set_peer("courier", :ok)
    expect process.wait_for_exit(10m) == 0 and Peers.returned("A1") == [4000]
  })
}

// ## Statements from a cache

const from_a_cache =
  "A1: needs a person: the payment service gave no usable answer: it came from a cache\n"

fn undelivered_dinner() -> Order { dinner(0, 0, [paid_by(:card, 13_500)]) }

test "nothing is sent on a statement that came from a cache" {
  Peers.add("A1", undelivered_dinner())
  Peers.next_ages = List.filled(100, some("3000"))
  with_list("A1\n", () => {
    since = checkpoint()
    run = run_command(command)
    expect since.outgoing_calls("POST").is_empty()
    expect run.exit_code == 1 and "{entry_in(run)}\n" == from_a_cache + refunds_unknown
  })
}

test "an uncertain refund isn't repeated on a cache's copy of the statement from before it" {
  Peers.add("A1", undelivered_dinner())
  Peers.refund_reply_status = 504
  Peers.next_ages = List.filled(100, some("1"))
  Peers.next_ages[0] = none
  with_list("A1\n", () => {
    since = checkpoint()
    run = run_command(command)
    expect run.exit_code == 1 and run.stdout.starts_with(from_a_cache)

    Peers.next_ages.clear()
    expect run_command(command).stdout.starts_with("A1: repaid")
    expect since.outgoing_calls("POST").size == 1 and Peers.returned("A1") == [13_500]
  })
}

test "a statement with an Age of 0 is current" {
  Peers.add("A1", undelivered_dinner())
  Peers.next_ages = [each("0", "00", " 0 ")]
  with_list("A1\n", () => {
    since = checkpoint()
    expect run_command(command).exit_code == 0 and Peers.returned("A1") == [13_500]
    expect payment_calls(since) == "GET POST"
  })
}

test "a cache's answer is asked for again as often as a 503 is, whatever its status" {
  Peers.add("A1", undelivered_dinner())
  with_list("A1\n", () => {
    set_peer("payment", :status(503))
    unavailable = checkpoint()
    _ = run_command(command)
    calls = payment_calls(unavailable)

    headers: List<(Text, Text)> =
      each([("age", "1")], [("AGE", "0"), ("Age", "60")], [("Age", "60"), ("Age", "0")])
    set_peer_behavior("payment", Behavior { response: :status(each(200, 401, 404)), headers })
    cached = checkpoint()
    expect run_command(command).stdout.starts_with(from_a_cache) and payment_calls(cached) == calls
  })
}

test "an Age only counts on the payment service's answer to a lookup" {
  Peers.add("A1", undelivered_dinner())
  with_list("A1\n", () => {
    aged = Behavior { headers: [("Age", "3000")] }
    for service in ["restaurant", "courier"] { set_peer_behavior(service, aged) }
    set_peer_behavior("payment", Behavior { ..aged, path: "/orders/A1/refunds" })
    since = checkpoint()
    expect run_command(command).exit_code == 0 and payment_calls(since) == "GET POST"
  })
}

table Age | header: Str? {
  fresh   | none
  second  | "1"
  old     | "3000"
  huge    | "18446744073709551616"
  garbled | "soon"
  blank   | ""
  joined  | "0, 7"
}

type Ages = List<Age> where it.size <= 16

// The fake also checks that no payment is refunded twice.
test "whichever statements come from a cache, refunds only follow a fresh one" (
  ages: Ages,
  is_reply_lost: Bool,
) {
  set_time_limit(120s)
  Peers.add("A1", short_dinner())
  Peers.next_ages = ages.map(age => age.header.map(header => "{header}"))
  if is_reply_lost { Peers.refund_reply_status = 504 }
  with_list("A1\n", () => {
    since = checkpoint()
    _ = run_command(command)

    var lookups = 0
    for method in payment_calls(since).words() {
      if method == "GET" {
        lookups += 1
      } else {
        expect ages.get(lookups - 1) is none | some(:fresh)
      }
    }

    Peers.next_ages.clear()
    expect run_command(command).exit_code == 0 and Peers.returned("A1") == [2400, 1200, 400]
  })
}

// ## Refunds that the service stops listing

fn card_dinner_with(refund: Refund) -> Order { card_dinner().with_refund(refund) }

test "a refund by hand isn't paid again when the service falls behind during a run" {
  Peers.add("A1", card_dinner_with(Refund { key: none, amount: 4000, status: :pending }))
  with_list("A1\n", () => {
    process = start_command(command)
    wait(10s)
    Peers.add("A1", card_dinner())
    code = process.wait_for_exit(10m)
    expect Peers.returned("A1") == [0] and code == 1
  })
}

test "a refund that this journal never sent isn't paid again when the service forgets it" {
  Peers.add("A1", card_dinner())
  with_list("A1\n", () => {
    if each(true, false) {
      // This program's own attempt is refused, which is why a person steps in.
      Peers.next_errors["card-1"] = 403
      expect run_command(command).exit_code == 1
    }

    key = each<Text?>(none, "desk:7", "makegood:A1:card-1")
    Peers.add("A1", card_dinner_with(Refund { key, amount: 4000, status: :done }))
    expect run_command(command).exit_code == 0

    Peers.add("A1", card_dinner())
    account = run_command(command).stdout
    expect Peers.returned("A1") == [0] and account.starts_with(vanished)
  })
}

test "a refund that was listed while another service was down isn't repeated" {
  Peers.add("A1", card_dinner())
  with_list("A1\n", () => {
    set_refunds(:late(5s))
    since = checkpoint()
    process = start_command(command)
    wait(30s)

    service = each("restaurant", "courier")
    set_peer(service, :down)
    wait(40s)  // The payment service lists the refund at the first check, but not at the second.
    set_peer(service, :ok)
    set_peer("payment", :ok)
    Peers.add("A1", card_dinner())
    code = process.wait_for_exit(10m)
    expect since.outgoing_calls("POST").size == 1 and code == 1
  })
}

test "two refunds that look the same are both remembered" {
  refund = Refund { key: none, amount: 2000, status: :done }
  Peers.add("A1", card_dinner_with(refund).with_refund(refund))
  with_list("A1\n", () => {
    expect run_command(command).exit_code == 0

    Peers.add("A1", card_dinner_with(refund))
    expect run_command(command).stdout.starts_with(vanished) and Peers.returned("A1") == [2000]
  })
}

test "a pending refund by hand that's then declined hasn't vanished" {
  key = each<Text?>(none, "desk-1", "")
  Peers.add("A1", card_dinner_with(Refund { key, amount: 4000, status: :pending }))
  with_list("A1\n", () => {
    expect run_command(command).exit_code == 1

    Peers.add("A1", card_dinner_with(Refund { key, amount: 4000, status: :declined }))
    expect run_command(command).exit_code == 0 and Peers.returned("A1") == [4000]
  })
}

test "a declined refund by hand isn't taken for the second try that looks like it" {
  declined = card_dinner_with(Refund { key: none, amount: 4000, status: :declined })
  Peers.add("A1", declined)
  with_list("A1\n", () => {
    set_peer("courier", :status(401))
    expect run_command(command).exit_code == 1

    // The service shows only the second try, and then only the first.
    set_peer("courier", :ok)
    second_try = Refund { key: none, amount: 4000, status: each(:done, :pending) }
    Peers.add("A1", card_dinner_with(second_try))
    _ = run_command(command)

    Peers.add("A1", declined)
    account = run_command(command).stdout
    expect Peers.returned("A1") == [0] and account.starts_with(vanished)
  })
}

test "a refund by hand that was done isn't taken for a declined one that looks like it" {
  Peers.add("A1", card_dinner_with(Refund { key: none, amount: 4000, status: :done }))
  with_list("A1\n", () => {
    expect run_command(command).exit_code == 0

    Peers.add("A1", card_dinner_with(Refund { key: none, amount: 4000, status: :declined }))
    account = run_command(command).stdout
    expect Peers.returned("A1") == [0] and account.contains("  unconfirmed 40.00 EGP")
  })
}

const declined_after_done = """
  A1: needs a person: the payment service no longer lists a refund that it had accepted
    lost 40.00 EGP, for 1 x feteer
    declined 40.00 EGP to the card (card-1)
    unconfirmed 40.00 EGP to the card (card-1)
  """

test "a refund that was done counts as unlisted while it's listed as declined, whatever its key" {
  key = each<Text?>("desk-1", "", none, "makegood:A1:card-1")
  done = card_dinner_with(Refund { key, amount: 4000, status: :done })
  Peers.add("A1", done)
  with_list("A1\n", () => {
    since = checkpoint()
    repaid = run_command(command)
    expect repaid.exit_code == 0 and repaid.stdout.count("returned") == 1

    Peers.add("A1", card_dinner_with(Refund { key, amount: 4000, status: :declined }))
    run = run_command(command)
    expect since.outgoing_calls("POST").is_empty()
    expect run.exit_code == 1 and entry_in(run) == declined_after_done

    Peers.add("A1", done)
    expect run_command(command) == repaid
  })
}

test "a repaid order needs a person while a refund by hand that it counted is declined or gone" {
  desk = Refund { key: "desk-1", amount: 1000, status: :done }
  ours = Refund { key: "makegood:A1:card-1", amount: 3000, status: :done }
  entry = """
    A1: needs a person: the records have changed since refunds began
      lost 40.00 EGP, for 1 x feteer
      returned 30.00 EGP to the card (card-1)
    """
  declined = "\n  declined 10.00 EGP to the card (card-1)"
  unconfirmed = "\n  unconfirmed 10.00 EGP to the card (card-1)"
  Peers.add("A1", card_dinner_with(desk))
  with_list("A1\n", () => {
    expect run_command(command).stdout.starts_with("A1: repaid\n")
    expect Peers.orders["A1"].statement.payments[0].refunds == [desk, ours]

    since = checkpoint()
    Peers.add("A1", card_dinner_with(ours).with_refund(Refund { ..desk, status: :declined }))
    second = run_command(command)
    expect second.exit_code == 1 and entry_in(second) == entry + declined + unconfirmed

    Peers.add("A1", card_dinner_with(ours))
    third = run_command(command)
    expect third.exit_code == 1 and entry_in(third) == entry + unconfirmed

    Peers.add("A1", card_dinner_with(ours).with_refund(desk))
    expect run_command(command).stdout.starts_with("A1: repaid\n")
    expect since.outgoing_calls("POST").is_empty()
  })
}

test "a pending second try doesn't stand in for a done refund that's listed as declined" {
  refund = Refund { key: each<Text?>("desk-1", "", none), amount: 2000, status: :done }
  Peers.add("A1", card_dinner_with(refund))
  with_list("A1\n", () => {
    set_peer("courier", :status(401))
    expect run_command(command).exit_code == 1

    set_peer("courier", :ok)
    declined = card_dinner_with(Refund { ..refund, status: :declined })
    Peers.add("A1", declined.with_refund(Refund { ..refund, status: :pending }))
    account = run_command(command).stdout
    expect Peers.returned("A1") == [0] and account.starts_with(vanished)
    expect total_mentioned(account) == 4000
  })
}

test "a refund that this program made is known to be done from its reply" {
  Peers.add("A1", card_dinner())
  with_list("A1\n", () => {
    expect run_command(command).exit_code == 0

    refund = Refund { key: "makegood:A1:card-1", amount: 4000, status: :declined }
    Peers.add("A1", card_dinner_with(refund))
    expect entry_in(run_command(command)) == declined_after_done
  })
}

test "a run goes no further with an order whose refunds it can't save" {
  Peers.add("A1", card_dinner_with(Refund { key: none, amount: 4000, status: :pending }))
  with_list("A1\n", () => {
    write_file("journal/placeholder", "")
    main_host().edit_disk(disk => disk.free_bytes = 0)
    since = checkpoint()
    expect run_command(command).stdout.starts_with("A1: needs a person: the journal can't be used")
    expect payment_calls(since) == "GET"
  })
}

test "an entry doesn't go by what the journal couldn't save" {
  refund = Refund { key: none, amount: 4000, status: :done }
  Peers.add("A1", card_dinner_with(refund))
  with_list("A1\n", () => {
    expect run_command(command).exit_code == 0

    // Once it was saved, this would count as a second refund, and the first as unconfirmed.
    Peers.add("A1", card_dinner_with(Refund { ..refund, status: :pending }))
    main_host().edit_disk(disk => disk.free_bytes = 0)
    entry = entry_in(run_command(command))
    expect entry.starts_with("A1: needs a person: the journal can't be used")
    expect entry.lines()[1..] == ["  pending 40.00 EGP to the card (card-1)"]
  })
}

// Later releases read this file, and so does an earlier one after a rollback.
test "an order's file in the journal keeps its layout" {
  Peers.add("A1", card_dinner_with(Refund { key: none, amount: 700, status: :declined }))
  with_list("A1\n", () => {
    expect run_command(command).exit_code == 0

    by_hand = `{"payment":"card-1","method":"card","amount":700}`
    share = `{"payment":"card-1","method":"card","amount":4000}`
    ours = `{"payment":"card-1","method":"card","key":"makegood:A1:card-1","amount":4000}`
    expect read_file("journal/A1.json")
      == "\{\"plan\":\{\"loss\":4000,\"shares\":[{share}],\"extra\":0,\"overcharged\":[]\},"
        + "\"outstanding\":[],\"seen\":[{by_hand},{ours}],\"done\":[{ours}],"
        + "\"declined\":[{by_hand}],\"keeps_keyed_done\":true\}"
  })
}

test "a record with no list of what was seen still stops a repeat" {
  Peers.add("A1", card_dinner())
  with_list("A1\n", () => {
    share = `{"payment": "card-1", "method": "card", "amount": 4000}`
    plan = "\{\"loss\": 4000, \"shares\": [{share}]\}"
    write_file("journal/A1.json", "\{\"plan\": {plan}, \"outstanding\": []\}")
    expect run_command(command).stdout.starts_with(vanished) and Peers.returned("A1") == [0]
  })
}

// An older journal has this for a refund with a key, whatever its status was.
fn write_older_record(key: Str) {
  seen = "\{\"payment\": \"card-1\", \"method\": \"card\", \"key\": \"{key}\", \"amount\": 4000\}"
  write_file("journal/A1.json", "\{\"outstanding\": [], \"seen\": [{seen}], \"done\": []\}")
}

test "a refund by hand that an older journal may have seen done isn't paid again" {
  key = each("desk-1", "")
  Peers.add("A1", card_dinner_with(Refund { key, amount: 4000, status: :declined }))
  with_list("A1\n", () => {
    write_older_record(key)
    expect entry_in(run_command(command)) == declined_after_done and Peers.returned("A1") == [0]

    refund_card_by_hand(4000)
    expect run_command(command).exit_code == 0
  })
}

test "this program's own declined refund is still just declined, in an older journal" {
  key = "makegood:A1:card-1"
  Peers.add("A1", card_dinner_with(Refund { key, amount: 4000, status: :declined }))
  with_list("A1\n", () => {
    write_older_record(key)
    expect entry_in(run_command(command)) == """
      A1: needs a person: the refund to card-1 was declined
        lost 40.00 EGP, for 1 x feteer
        declined 40.00 EGP to the card (card-1)
      """
  })
}

// What's different about one run. `forgotten` picks among the refunds that the service has shown,
// since no program could allow for one that it never heard of.
data Shift { by_hand: HandRefund?, forgotten: [Bool; 4], down: Service?, is_card_refused: Bool }
data HandRefund { is_whole: Bool, status: RefundStatus }
type Shifts = List<Shift> where it.size <= 5

// A refund that was really made, whether or not the service lists it.
data Made { payment: Text, refund: Refund, was_shown: Bool }

fn total_back(ledger: [Made]) -> Int {
  ledger.filter(made => made.refund.status is not :declined).sum(made => made.refund.amount)
}

// Runs the command once for A1, which has lost 40 pounds, and adds what it pays to the ledger.
fn work(shift: Shift, edit ledger: List<Made>) -> Text {
  owed = 4000 - total_back(ledger)
  if shift.by_hand is some(hand) and owed > 0 {
    refund = if hand.is_whole {
      Refund { key: none, amount: owed, status: hand.status }
    } else {
      Refund { key: "desk:{ledger.size}", amount: min(owed, 500), status: hand.status }
    }

    ledger.push(Made { payment: "card-1", refund, was_shown: false })
  }

  var order = short_dinner()
  for at, made in ledger {
    // No program could notice a refund being swapped for a new one that's exactly the same.
    has_new_twin = ledger.any(other => not other.was_shown and other.refund == made.refund)
    if not (made.was_shown and shift.forgotten[at % 4]) or has_new_twin {
      order = order.with_refund(made.refund, to: made.payment)
    }
  }

  Peers.add("A1", order)
  Peers.next_errors.clear()
  if shift.is_card_refused { Peers.next_errors["card-1"] = 403 }
  for service in Service.all {
    set_peer(service.name, if shift.down == service { :status(401) } else { :ok })
  }

  account = run_command(command).stdout
  for at, payment in Peers.orders["A1"].statement.payments {
    for refund in payment.refunds[order.statement.payments[at].refunds.size..] {
      ledger.push(Made { payment: payment.id, refund, was_shown: true })
    }
  }

  if shift.down is not some(:payment) {
    for edit made in ledger { made.was_shown = true }
  }

  account
}

test "nobody gets back more than they lost, whoever refunds and whatever the service forgets" (
  shifts: Shifts,
) {
  set_time_limit(120s)
  with_list("A1\n", () => {
    var ledger = List<Made>(), is_smooth = true
    for shift in shifts {
      _ = work(shift, edit ledger)
      expect total_back(ledger) <= 4000

      // Nor is a refund held back for no reason.
      if shift.is_card_refused or shift.forgotten.has(true) { is_smooth = false }
      if is_smooth and shift.down is none { expect total_back(ledger) == 4000 }
    }
  })
}

table HandKey | key: Str? {
  keyless     | none
  blank       | ""
  named       | "desk-1"
}

// For each run, the status that's listed for each of two refunds by hand.
type Listings = List<[RefundStatus; 2]> where it.size <= 4

test "a refund that was seen done isn't paid again, whatever statuses follow" (
  keys: [HandKey; 2],
  is_whole: Bool,
  listings: Listings,
) {
  set_time_limit(120s)
  amounts: [Int; 2] = [1000, if is_whole { 3000 } else { 500 }]
  with_list("A1\n", () => {
    var was_done = [false; 2], ours = List<Refund>()
    for statuses in listings {
      var order = card_dinner(), gone = 0, is_any_reversed = false
      for at, status in statuses {
        order = order.with_refund(Refund { key: keys[at].key, amount: amounts[at], status })
        if status is :done { was_done[at] = true }
        if was_done[at] or status is :pending { gone += amounts[at] }
        if was_done[at] and status is :declined { is_any_reversed = true }
      }

      for refund in ours { order = order.with_refund(refund) }
      Peers.add("A1", order)
      run = run_command(command)
      sent = copy Peers.orders["A1"].statement.payments[0].refunds[2 + ours.size..]
      total_sent = sent.sum(refund => Int(refund.amount))
      expect sent.is_empty() or (gone + total_sent == 4000 and not is_any_reversed)
      expect run.exit_code == 0 or total_mentioned(run.stdout) >= gone

      // Nor is the rest held back, if keys tell the refunds from any others.
      if ours.is_empty() and not is_any_reversed and not keys.has(:keyless) {
        expect gone + total_sent == 4000
      }

      ours.extend(sent)
    }
  })
}

// ## Handing an order to a person

const refunds_unknown = "  refunds unknown: look them up before refunding by hand\n"

test "a person is told when the order's refunds couldn't be read" {
  Peers.add("A1", card_dinner_with(Refund { key: none, amount: 4000, status: :pending }))
  with_list("A1\n", () => {
    if each(true, false) {
      write_file("journal/A1.json", "\{")
    } else {
      set_peer("payment", :status(each(404, 503)))
    }

    expect run_command(command).stdout.contains(refunds_unknown)
  })
}

test "a person is told which refund the service has stopped listing" {
  Peers.add("A1", card_dinner_with(Refund { key: none, amount: 4000, status: :done }))
  with_list("A1\n", () => {
    expect run_command(command).exit_code == 0

    Peers.add("A1", card_dinner())
    expect run_command(command).stdout == """
      A1: needs a person: the payment service no longer lists a refund that it had accepted
        lost 40.00 EGP, for 1 x feteer
        unconfirmed 40.00 EGP to the card (card-1)
      1 order: 0 repaid, 0 fine, 1 needing a person

      """
  })
}

// Adds up the lines for money that has gone back, or may have.
fn total_mentioned(account: Str) -> Int {
  account.lines().sum(line => {
    ["returned" | "pending" | "unconfirmed", pounds, ..] = line.words().list() else return 0
    pounds.replace(".", "").to_int() else panic("an amount follows the status")
  })
}

test "an order that's handed over shows all that has gone back, or says that it can't" (
  shifts: Shifts,
  damaged_from: u8,
) {
  set_time_limit(120s)
  with_list("A1\n", () => {
    var ledger = List<Made>()
    for at, shift in shifts {
      is_damaged = at >= damaged_from % 8
      if is_damaged { write_file("journal/A1.json", "\{") }

      account = work(shift, edit ledger)
      is_unknown = account.contains(refunds_unknown)
      expect is_unknown or total_mentioned(account) >= total_back(ledger)
      if is_unknown { expect is_damaged or shift.down is some(:payment) }
    }
  })
}

// ## The evidence for a ruling

// README.md's order. The feteer never arrived.
fn readme_dinner() -> Order {
  dinner(2, 0, [paid_by(:card, 10_800), paid_by(:voucher, 2700)])
}

// The restaurant says that it handed the feteer over.
fn disputed_dinner() -> Order {
  var order = readme_dinner()
  order.ticket.handed_over["feteer"] = 1
  order
}

// Returns the entry in an account of one order.
fn entry_in(run: CommandResult) -> Text {
  lines = run.stdout.lines()
  expect lines.last()?.starts_with("1 order: ") == true
  lines[..lines.size - 1].join("\n")
}

test "the evidence comes before the refunds, with items by name and payments by id" {
  var order = disputed_dinner()
  order.trip.delivered["koshari"] = 1
  order.statement.payments = [paid_by(:voucher, 2700), paid_by(:cash, 800), paid_by(:card, 10_000)]
  Peers.add("A1", order)
  refund_card_by_hand(500)
  with_list("A1\n", () => {
    expect entry_in(run_command(command)) == """
      A1: needs a person: the sources disagree about feteer: 1 ordered, 1 handed over, 0 picked up, 0 delivered
        billed 1 x feteer: 1 handed over, 0 picked up, 0 delivered
        billed 2 x koshari: 2 handed over, 2 picked up, 1 delivered
        paid 100.00 EGP by card (card-1)
        paid 8.00 EGP by cash (cash-1)
        paid 27.00 EGP by voucher (voucher-1)
        returned 5.00 EGP to the card (card-1)
      """
  })
}

test "the evidence has no counts if a source has no record, and doesn't wait for the other" {
  Peers.add("A1", readme_dinner())
  (unaware, other) = each(("restaurant", "courier"), ("courier", "restaurant"))
  with_list("A1\n", () => {
    set_peer(unaware, :status(404))
    set_peer(other, each(:ok, :stall), optional: true)
    start = Clock.now()
    expect entry_in(run_command(command)) == """
      A1: needs a person: the {unaware} service has no record of the order
        billed 1 x feteer
        billed 2 x koshari
        paid 108.00 EGP by card (card-1)
        paid 27.00 EGP by voucher (voucher-1)
      """
    expect Clock.now() - start < 5s
  })
}

test "the evidence is shown just for the reasons that a ruling could settle" {
  var order = readme_dinner()
  (reason, is_shown) = each(
    ("hasn't closed", true),
    ("cash was collected", true),
    ("was paid for a bill", true),
    ("more than one line", false),
    ("is worth more", false),
    ("payment service has no record", false),
  )
  match reason {
    "hasn't closed" => order.trip.is_closed = false
    "cash was collected" => order = dinner(0, 0, [paid_by(:cash, 13_500)])
    "was paid for a bill" => order.statement.payments[0].amount += 1
    "more than one line" => order.statement.lines.push(order.statement.lines[0])
    "is worth more" => order.statement.discounts[0].amount = 15_001
    else => order.statement.order = "A2"
  }

  Peers.orders["A1"] = order
  with_list("A1\n", () => {
    account = run_command(command).stdout
    expect account.contains(reason)
    expect account.contains("\n  billed ") == is_shown and account.contains("\n  paid ") == is_shown
  })
}

// ## Rulings on what's missing

fn run_with(rulings: Str) -> CommandResult {
  write_file("rulings", rulings)
  run_command("{command} --rulings rulings")
}

const records_changed = "A1: needs a person: the records have changed since refunds began\n"
const does_not_fit = "A1: needs a person: the ruling doesn't fit: "

test "a dispute is repaid once on a ruling, which isn't remembered and can't then be changed" {
  Peers.add("A1", disputed_dinner())
  with_list("A1\n", () => {
    since = checkpoint()
    unruled = run_command(command)
    expect unruled.exit_code == 1 and since.outgoing_calls("POST").is_empty()
    expect entry_in(unruled) == """
      A1: needs a person: the sources disagree about feteer: 1 ordered, 1 handed over, 0 picked up, 0 delivered
        billed 1 x feteer: 1 handed over, 0 picked up, 0 delivered
        billed 2 x koshari: 2 handed over, 2 picked up, 2 delivered
        paid 108.00 EGP by card (card-1)
        paid 27.00 EGP by voucher (voucher-1)
      """

    stdout = """
      A1: repaid
        on a person's ruling
        lost 40.00 EGP, for 1 x feteer
        returned 32.00 EGP to the card (card-1)
        returned 8.00 EGP to the voucher (voucher-1)
      1 order: 1 repaid, 0 fine, 0 needing a person

      """
    for _ in 0..2 {
      expect run_with("A1 missing 1 x feteer") == CommandResult { stdout }
    }

    for changed in ["A1 missing everything", "A1 missing nothing"] {
      account = run_with(changed).stdout
      expect account.starts_with(records_changed)
      expect not account.contains("ruling") and not account.contains("billed")
    }

    expect run_command(command).stdout.starts_with(entry_in(unruled))
    expect since.outgoing_calls("POST").size == 2 and Peers.returned("A1") == [3200, 800]
  })
}

test "a ruling is only for its own order" {
  for id in ["A1", "A2"] { Peers.add(id, disputed_dinner()) }
  Peers.add("A3", dinner(2, 1, [paid_by(:card, 13_500)]))
  with_list("A1\nA2\nA3\n", () => {
    account = run_with("A1 missing nothing").stdout
    expect account.starts_with("A1: fine\n  on a person's ruling\nA2: needs a person: the sources")
    expect account.ends_with("A3: fine\n3 orders: 0 repaid, 2 fine, 1 needing a person\n")
  })
}

test "a ruling settles an order that either source, or both, has no record of" {
  Peers.add("A1", readme_dinner())
  with_list("A1\n", () => {
    for service in each("courier", "restaurant", "courier restaurant").words() {
      set_peer(service, :status(404))
    }

    expect entry_in(run_with("A1 missing everything")) == """
      A1: repaid
        on a person's ruling
        lost 135.00 EGP, for 1 x feteer, 2 x koshari
        returned 108.00 EGP to the card (card-1)
        returned 27.00 EGP to the voucher (voucher-1)
      """
  })
}

test "one source's having no record doesn't hide the other's failure from a ruling" {
  Peers.add("A1", readme_dinner())
  (unaware, failing) = each(("courier", "restaurant"), ("restaurant", "courier"))
  with_list("A1\n", () => {
    set_peer(unaware, :status(404))
    set_peer_behavior(
      failing,
      each(
        Behavior { response: :status(503) },
        Behavior { response: :status(401) },
        Behavior { response: :down },
        Behavior { response: :stall },
        Behavior { response: :slow(5s), body: `{"is_closed": true}` },
      ),
    )
    since = checkpoint()
    run = run_with("A1 missing everything")
    expect run.exit_code == 1 and since.outgoing_calls("POST").is_empty()
    expect entry_in(run).starts_with("A1: needs a person: the {failing} service")
    expect entry_in(run).lines().size == 1
  })
}

test "nothing is sent on a ruling that doesn't fit, and the entry says why" {
  Peers.add("A1", readme_dinner())
  (ruling, why) = each(
    ("missing everything", "the records agree on koshari: 2 delivered"),
    ("missing nothing", "the records agree on feteer: 0 delivered"),
    ("missing 1 x pizza", "the bill has no pizza"),
    ("missing 2 x feteer", "the bill has only 1 x feteer"),
  )
  with_list("A1\n", () => {
    since = checkpoint()
    run = run_with("A1 {ruling}")
    expect run.exit_code == 1 and since.outgoing_calls("POST").is_empty()
    expect entry_in(run) == """
      {does_not_fit}{why}
        billed 1 x feteer: 0 handed over, 0 picked up, 0 delivered
        billed 2 x koshari: 2 handed over, 2 picked up, 2 delivered
        paid 108.00 EGP by card (card-1)
        paid 27.00 EGP by voucher (voucher-1)
      """
  })
}

test "an uncertain refund is repeated on its ruling, unless the records have since settled it" {
  Peers.add("A1", disputed_dinner())
  Peers.next_errors["card-1"] = 503
  with_list("A1\n", () => {
    write_file("rulings", "A1 missing 1 x feteer")
    process = start_command("{command} --rulings rulings")
    wait(10s)

    has_turned_up = each(true, false)
    if has_turned_up {
      Peers.add("A1", dinner(2, 1, Peers.orders["A1"].statement.payments))
    }

    expect process.wait_for_exit(10m) == if has_turned_up { 1 } else { 0 }
    expect process.stdout().starts_with(does_not_fit) == has_turned_up
    expect Peers.returned("A1") == [if has_turned_up { 0 } else { 3200 }, 800]
    expect total_mentioned(process.stdout()) == 4000
  })
}

// ## Rulings on an overcharge

// The whole bill was charged to each of two cards.
fn twice_paid_dinner(feteer: Int) -> Order {
  card = paid_by(:card, 13_500)
  dinner(2, feteer, [card, Payment { ..card, id: "card-2" }])
}

test "a double charge goes back to the card that's named, on a ruling that it was one" {
  Peers.add("A1", twice_paid_dinner(feteer: 0))
  with_list("A1\n", () => {
    expect run_with("A1 missing 1 x feteer").stdout
      .starts_with("A1: needs a person: 270.00 EGP was paid for a bill of 135.00 EGP\n  billed ")
    expect Peers.returned("A1") == [0, 0]

    for _ in 0..2 {
      run = run_with("A1 overcharged card-2")
      expect run.exit_code == 0 and entry_in(run) == """
        A1: repaid
          on a person's ruling
          lost 175.00 EGP, for 1 x feteer, an overcharge of 135.00 EGP
          returned 40.00 EGP to the card (card-1)
          returned 135.00 EGP to the card (card-2)
        """
    }
  })
}

test "an overcharge can be all that was lost" {
  Peers.add("A1", twice_paid_dinner(feteer: 1))
  with_list("A1\n", () => {
    expect entry_in(run_with("A1 overcharged card-2")) == """
      A1: repaid
        on a person's ruling
        lost 135.00 EGP, for an overcharge of 135.00 EGP
        returned 135.00 EGP to the card (card-2)
      """
  })
}

test "a ruling that moves an overcharge after refunds began counts as changed records" {
  Peers.add("A1", twice_paid_dinner(feteer: 0))
  is_cut_short = each(true, false)
  if is_cut_short { Peers.next_errors["card-2"] = 403 }
  with_list("A1\n", () => {
    expect run_with("A1 overcharged card-2").exit_code == if is_cut_short { 1 } else { 0 }

    since = checkpoint()
    expect run_with("A1 overcharged card-1").stdout.starts_with(records_changed)
    expect since.outgoing_calls("POST").is_empty()

    // This is another ruling too, but it gives the same split.
    expect run_with("A1 overcharged card-2\nA1 overcharged card-1").exit_code == 0
    expect Peers.returned("A1") == [4000, 13_500]
  })
}

test "a discount that was left out of the charge goes back in the same refund as the food" {
  Peers.add("A1", dinner(2, 0, [paid_by(:card, 13_800), paid_by(:voucher, 2700)]))
  (by_hand, to_card) = each((0, 6200), (3000, 3200))
  if by_hand > 0 { refund_card_by_hand(by_hand) }
  with_list("A1\n", () => {
    since = checkpoint()
    expect run_with("A1 overcharged voucher-1").stdout.starts_with(
      "{does_not_fit}the overcharge is 30.00 EGP, but its payments come to 27.00 EGP\n  billed "
    )

    run = run_with("A1 overcharged card-1")
    expect run.exit_code == 0
    expect run.stdout.contains("  lost 70.00 EGP, for 1 x feteer, an overcharge of 30.00 EGP\n")
    expect since.outgoing_calls("POST").size == 2
    expect Peers.returned("A1") == [by_hand + to_card, 800]
  })
}

// ## A bill that's more than was paid

test "an order whose discount was dropped goes to a person, and is repaid once it's back" {
  var order = readme_dinner()
  order.statement.discounts.clear()
  Peers.add("A1", order)
  with_list("A1\n", () => {
    since = checkpoint()
    run = if each(true, false) { run_command(command) } else { run_with("A1 missing 1 x feteer") }
    expect run.exit_code == 1 and since.outgoing_calls("POST").is_empty()
    expect entry_in(run) == "A1: needs a person: 135.00 EGP was paid for a bill of 165.00 EGP"

    Peers.add("A1", readme_dinner())
    expect run_command(command).exit_code == 0 and Peers.returned("A1") == [3200, 800]
  })
}

test "a dropped payment needs a person, unless all or nothing arrived, or cash was paid" {
  voucher = paid_by(:voucher, 2700)
  (order, heading, back) = each(
    (dinner(2, 0, [voucher]), "needs a person: 27.00 EGP was paid for a bill of 135.00 EGP", 0),
    (dinner(2, 0, []), "needs a person: 0.00 EGP was paid for a bill of 135.00 EGP", 0),
    (dinner(0, 0, [voucher]), "repaid", 2700),
    (dinner(2, 1, [voucher]), "fine", 0),
    (dinner(2, 0, [paid_by(:cash, 9500)]), "fine", 0),
  )
  Peers.add("A1", order)
  with_list("A1\n", () => {
    expect run_command(command).stdout.starts_with("A1: {heading}\n")
    expect Peers.returned("A1").sum() == back
  })
}

test "an underpaid order is only settled by a ruling that nothing arrived" {
  Peers.add("A1", dinner(2, 0, [paid_by(:voucher, 2700)]))
  evidence = """
      billed 1 x feteer
      billed 2 x koshari
      paid 27.00 EGP by voucher (voucher-1)
    """
  with_list("A1\n", () => {
    set_peer("courier", :status(404))
    since = checkpoint()
    unruled = run_command(command)
    expect entry_in(unruled)
      == "A1: needs a person: the courier service has no record of the order\n{evidence}"

    partial = run_with("A1 missing 1 x feteer")
    expect entry_in(partial) == "A1: needs a person: 27.00 EGP was paid for a bill of 135.00 EGP"

    misfit = run_with("A1 missing 1 x pizza")
    expect entry_in(misfit) == "{does_not_fit}the bill has no pizza\n{evidence}"
    expect [unruled, partial, misfit].all(run => run.exit_code == 1)
    expect since.outgoing_calls("POST").is_empty()

    expect run_with("A1 missing everything").stdout.starts_with("A1: repaid\n")
    expect Peers.returned("A1") == [2700]
  })
}

// ## Rulings that change

test "a plan binds even if all of it was refused, and its own ruling finishes it" {
  Peers.add("A1", readme_dinner())
  for payment in ["card-1", "voucher-1"] { Peers.next_errors[payment] = 401 }
  with_list("A1\n", () => {
    set_peer("courier", :status(404))
    expect run_with("A1 missing 1 x feteer").exit_code == 1 and Peers.returned("A1") == [0, 0]

    since = checkpoint()
    changed = run_with("A1 missing everything")
    expect changed.exit_code == 1 and since.outgoing_calls("POST").is_empty()
    expect entry_in(changed) == """
      A1: needs a person: the records have changed since refunds began
        lost 135.00 EGP, for 1 x feteer, 2 x koshari
        unconfirmed 32.00 EGP to the card (card-1)
        unconfirmed 8.00 EGP to the voucher (voucher-1)
      """

    finished = run_with("A1 missing 1 x feteer")
    expect finished.stdout.starts_with("A1: repaid\n") and finished.stderr.count("waiting") == 1
    expect Peers.returned("A1") == [3200, 800]
  })
}

// What the sources say of the feteer in one run. The koshari arrived.
type Story = agreed | disputed | unclosed | unrecorded

// What the person says is missing, and what that cost.
table Verdict | line: Str                | cost: Int {
  silent      | ""                       | 4000
  nothing     | "A1 missing nothing"     | 0
  feteer      | "A1 missing 1 x feteer"  | 4000
  koshari     | "A1 missing 1 x koshari" | 4000
  everything  | "A1 missing everything"  | 13_500
}

table Blame | lines: Str {
  neither   | ""
  first     | "A1 overcharged card-1"
  second    | "A1 overcharged card-2"
  both      | "A1 overcharged card-2\nA1 overcharged card-1"
}

data Hearing { story: Story, verdict: Verdict, blame: Blame, trouble: Trouble }
type Hearings = List<Hearing> where it.size <= 4

// The fake also checks that no payment is refunded twice, or gets back more than it paid.
test "however rulings change, money only goes on the first one that settles the order" (
  hearings: Hearings,
  is_paid_twice: Bool,
) {
  set_time_limit(120s)
  Peers.add("A1", if is_paid_twice { twice_paid_dinner(feteer: 0) } else { readme_dinner() })
  with_list("A1\n", () => {
    var first_loss: Int? = none
    for hearing in hearings {
      var order = copy Peers.orders["A1"]
      order.ticket.handed_over["feteer"] = if hearing.story is :disputed { 1 } else { 0 }
      order.trip.is_closed = hearing.story is not :unclosed
      Peers.add("A1", order)
      set_peer("courier", if hearing.story is :unrecorded { :status(404) } else { :ok })
      behavior = Behavior { path: "/orders/A1/refunds", response: hearing.trouble.response }
      set_peer_behavior("payment", behavior, optional: true)

      is_arrival_settled = if hearing.story is :agreed {
        hearing.verdict is :silent | :feteer
      } else {
        hearing.verdict is not :silent
      }

      is_settled = is_arrival_settled and is_paid_twice == (hearing.blame is not :neither)
      lost = hearing.verdict.cost + if is_paid_twice { 13_500 } else { 0 }
      is_first = is_settled and first_loss is none
      if is_first and lost > 0 { first_loss = lost }

      since = checkpoint()
      run = run_with("{hearing.verdict.line}\n{hearing.blame.lines}")
      back = Peers.returned("A1").sum()
      expect back <= (first_loss else 0)
      if is_first and hearing.trouble is :untroubled { expect run.exit_code == 0 }
      if run.exit_code == 0 { expect is_settled and back == lost }
      if not is_settled or first_loss != lost { expect since.outgoing_calls("POST").is_empty() }
    }
  })
}

// Each of these rulings gives a different split, so the refunds have to follow just one.
const rival_rulings: List<Text> = [
  "A1 missing 1 x feteer\nA1 overcharged card-2",
  "A1 missing 1 x feteer\nA1 overcharged card-1",
  "A1 missing nothing\nA1 overcharged card-1",
]

fn with_rival_rulings(race: fn()) {
  var order = twice_paid_dinner(feteer: 0)
  order.ticket.handed_over["feteer"] = 1
  Peers.add("A1", order)
  with_list("A1\n", () => {
    for at, ruling in rival_rulings { write_file("ruling-{at}", ruling) }
    race()

    set_peer("payment", :ok)
    settled = [0, 1, 2].filter(at => run_command("{command} --rulings ruling-{at}").exit_code == 0)
    wait(5m)  // Any request that's still on its way lands in this time.
    expect settled.size == 1
    expect Peers.returned("A1") == [[4000, 13_500], [13_500, 4000], [13_500, 0]][settled[0]]
  })
}

test "after kills, power cuts and lost calls, a new ruling doesn't add to the old one's refunds" {
  with_rival_rulings(() => {
    _ = simulate(() => run_command("{command} --rulings ruling-2"))
  })
}

test "three people can start at once with different rulings" {
  with_rival_rulings(() => {
    set_peer("payment", :flaky(30))
    _ = simulate(
      only: [],
      () => tasks.map_index(3, at => run_command("{command} --rulings ruling-{at}")),
    )
  })
}

// ## Rounding up

const rounding = "orders journal --round-up"

// With 20 pounds off, the bill is 145 pounds, and the missing feteer cost 43.34.
fn odd_dinner(payments: [Payment]) -> Order {
  var order = dinner(2, 0, payments)
  order.statement.discounts[0].amount = 2000
  order
}

fn odd_readme_dinner() -> Order {
  odd_dinner([paid_by(:card, 11_600), paid_by(:voucher, 2900)])
}

fn refund_card_by_hand(amount: Int) {
  Peers.add("A1", Peers.orders["A1"].with_refund(Refund { key: none, amount, status: :done }))
}

const rounded_entry = """
  A1: repaid
    lost 43.34 EGP, for 1 x feteer
    rounded up by 0.66 EGP
    returned 35.20 EGP to the card (card-1)
    returned 8.80 EGP to the voucher (voucher-1)
  """

const unrounded_entry = """
  A1: repaid
    lost 43.34 EGP, for 1 x feteer
    returned 34.67 EGP to the card (card-1)
    returned 8.67 EGP to the voucher (voucher-1)
  """

test "the first run decides whether an order is rounded up" {
  Peers.add("A1", odd_readme_dinner())
  (first, second, entry) =
    each((rounding, command, rounded_entry), (command, rounding, unrounded_entry))
  with_list("A1\n", () => {
    run = run_command(first)
    expect run.exit_code == 0 and entry_in(run) == entry

    since = checkpoint()
    expect run_command(second) == run and since.outgoing_calls("POST").is_empty()
  })
}

test "a rounded order that's cut short is finished by a run without the option" {
  Peers.add("A1", odd_readme_dinner())
  Peers.next_errors["voucher-1"] = 0  // The request is lost.
  with_list("A1\n", () => {
    first = start_command(rounding)
    wait(1s)
    first.signal(:kill)
    _ = first.wait_for_exit(1s)
    expect Peers.returned("A1") == [3520, 0]

    since = checkpoint()
    run = run_command(command)
    expect run.exit_code == 0 and entry_in(run) == rounded_entry
    expect run.stderr.contains("waiting 45s") and payment_calls(since) == "GET GET POST"
  })
}

test "an order that was begun in a journal from before --round-up keeps its amounts" {
  refund = Refund { key: "makegood:A1:card-1", amount: 3467, status: :done }
  Peers.add("A1", odd_readme_dinner().with_refund(refund))
  with_list("A1\n", () => {
    card = `{"payment": "card-1", "method": "card", "amount": 3467}`
    voucher = `{"payment": "voucher-1", "method": "voucher", "amount": 867}`
    plan = "\{\"loss\": 4334, \"shares\": [{card}, {voucher}]\}"
    write_file("journal/A1.json", "\{\"plan\": {plan}, \"outstanding\": [{voucher}]\}")
    expect entry_in(run_command(each(command, rounding))) == unrounded_entry
  })
}

test "a refund by hand counts toward the rounded amount" {
  Peers.add("A1", odd_readme_dinner())
  refund_card_by_hand(2900)
  with_list("A1\n", () => {
    expect entry_in(run_command(rounding)) == """
      A1: repaid
        lost 43.34 EGP, for 1 x feteer
        rounded up by 0.66 EGP
        returned 29.00 EGP to the card (card-1)
        returned 11.25 EGP to the card (card-1)
        returned 3.75 EGP to the voucher (voucher-1)
      """
  })
}

test "a loss that was covered by hand gets no extra" {
  Peers.add("A1", odd_readme_dinner())
  refund_card_by_hand(4334)
  with_list("A1\n", () => {
    since = checkpoint()
    expect entry_in(run_command(rounding)) == """
      A1: repaid
        lost 43.34 EGP, for 1 x feteer
        returned 43.34 EGP to the card (card-1)
      """
    expect since.outgoing_calls("POST").is_empty()
  })
}

test "an overcharge is rounded up along with the rest of the loss" {
  card = paid_by(:card, 14_500)
  Peers.add("A1", odd_dinner([card, Payment { ..card, id: "card-2" }]))
  with_list("A1\n", () => {
    write_file("rulings", "A1 overcharged card-2")
    for run in [rounding, command] {
      expect entry_in(run_command("{run} --rulings rulings")) == """
        A1: repaid
          on a person's ruling
          lost 188.34 EGP, for 1 x feteer, an overcharge of 145.00 EGP
          rounded up by 0.66 EGP
          returned 44.00 EGP to the card (card-1)
          returned 145.00 EGP to the card (card-2)
        """
    }
  })
}

test "a loss of whole pounds, of nothing or of all that was paid gets no extra" {
  Peers.add("A1", readme_dinner())
  Peers.add("A2", dinner(2, 1, [paid_by(:card, 13_500)]))
  var undelivered = dinner(0, 0, [paid_by(:card, 13_550)])
  undelivered.statement.delivery_fee = 1550
  Peers.add("A3", undelivered)
  with_list("A1\nA2\nA3\n", () => {
    expect run_command(rounding).stdout == repaid_entry("A1") + """
      A2: fine
      A3: repaid
        lost 135.50 EGP, for 1 x feteer, 2 x koshari
        returned 135.50 EGP to the card (card-1)
      3 orders: 2 repaid, 1 fine, 0 needing a person

      """
  })
}

test "an order that needs a person shows its extra, unless it has no loss or changed records" {
  Peers.add("A1", odd_readme_dinner())
  Peers.next_errors["card-1"] = 403
  with_list("A1\n", () => {
    expect entry_in(run_command(rounding)) == """
      A1: needs a person: the payment service refused a request, with 403
        lost 43.34 EGP, for 1 x feteer
        rounded up by 0.66 EGP
        returned 8.80 EGP to the voucher (voucher-1)
        unconfirmed 35.20 EGP to the card (card-1)
      """

    set_peer("courier", :status(401))
    unassessed = run_command(rounding).stdout
    expect not unassessed.contains("lost") and not unassessed.contains("rounded")

    set_peer("courier", :ok)
    refund_card_by_hand(100)
    changed = run_command(rounding).stdout
    expect changed.starts_with("{records_changed}  lost 43.34") and not changed.contains("rounded")
  })
}

// The card's share of 43.55 covers the loss, so the voucher's 0.45 is all extra.
fn small_voucher_dinner() -> Order { odd_dinner([paid_by(:card, 14_352), paid_by(:voucher, 148)]) }

const covered_by_card = """
  A1: repaid
    lost 43.34 EGP, for 1 x feteer
    rounded up by 0.66 EGP
    returned 43.55 EGP to the card (card-1)
  """

test "a share that holds only extra is checked and repeated like any other" {
  Peers.add("A1", small_voucher_dinner())
  Peers.next_errors["voucher-1"] = 503
  with_list("A1\n", () => {
    since = checkpoint()
    expect entry_in(run_command(rounding))
      == "{covered_by_card}\n  returned 0.45 EGP to the voucher (voucher-1)"
    expect payment_calls(since) == "GET POST POST GET POST"
    expect_repeats_were_checked(since, "A1")
  })
}

test "an order is repaid while only extra is held up, and a later run sends that once" {
  Peers.add("A1", small_voucher_dinner())
  (status, options) = each((403, ""), (503, "--time-limit 1s"))
  Peers.next_errors["voucher-1"] = status
  unconfirmed = "{covered_by_card}\n  unconfirmed 0.45 EGP to the voucher (voucher-1)"
  with_list("A1\n", () => {
    set_peer("courier", :slow(2s))
    since = checkpoint()
    for run in [run_command("{rounding} {options}"), run_command("{command} --time-limit 1s")] {
      expect run.exit_code == 0 and entry_in(run) == unconfirmed
    }

    card_only = copy Peers.orders["A1"]
    expect run_command(command).exit_code == 0 and Peers.returned("A1") == [4355, 45]
    expect_repeats_were_checked(since, "A1")

    Peers.add("A1", card_only)  // The service forgets it.
    expect entry_in(run_command(rounding)) == unconfirmed and Peers.returned("A1") == [4355, 0]
  })
}

test "a share that holds only extra isn't sent after a refund by hand" {
  Peers.add("A1", small_voucher_dinner())
  Peers.next_errors["voucher-1"] = 403
  with_list("A1\n", () => {
    _ = run_command(rounding)
    refund_card_by_hand(each(1, 45))
    since = checkpoint()
    expect run_command(rounding).exit_code == 0 and payment_calls(since) == "GET"
  })
}

test "an order is repaid if a share that holds only extra is declined or pending" {
  Peers.add("A1", odd_dinner([paid_by(:card, 148), paid_by(:voucher, 14_352)]))
  Peers.card_refund_status = each(:declined, :pending)
  with_list("A1\n", () => {
    for _ in 0..2 {
      run = run_command(rounding)
      expect run.exit_code == 0 and Peers.returned("A1") == [0, 4356]
      expect run.stdout.contains("  {Peers.card_refund_status.name} 0.44 EGP to the card")
    }
  })
}

// One run, what's refunded by hand before it, and the payment whose refund it has trouble with.
data Attempt { round_up: Bool, by_hand: u16?, is_card_troubled: Bool, error: RefundError? }
type Attempts = List<Attempt> where it.size <= 4

table RefundError | status: Int {
  unsent          | 0
  refused         | 403
}

test "however the option comes and goes, an order gets what its first run planned" (
  attempts: Attempts,
  voucher: u8,
  is_all_lost: Bool,
) {
  set_time_limit(120s)

  // A customer who got nothing has lost all that they paid, which leaves no room for an extra.
  lost = 4334
  paid = if is_all_lost { lost } else { 14_500 }
  payments = [paid_by(:card, paid - Int(voucher) * 4), paid_by(:voucher, Int(voucher) * 4)]
  Peers.add("A1", if is_all_lost { dinner(0, 0, payments) } else { odd_dinner(payments) })
  with_list("A1\n", () => {
    var due: Int? = none, is_rounded = false, has_changed = false
    for attempt in attempts {
      unreturned =
        min(lost - Peers.returned("A1").sum(), payments[0].amount - Peers.returned("A1")[0])
      if attempt.by_hand is some(amount) and unreturned > 0 {
        refund_card_by_hand(min(Int(amount) + 1, unreturned))
        has_changed = due is not none
      }

      before = Peers.returned("A1").sum()
      if due is none {
        is_rounded = attempt.round_up and before < lost and not is_all_lost
        due = if is_rounded { 4400 } else { lost }
      }

      Peers.next_errors.clear()
      if attempt.error is some(error) {
        Peers.next_errors[if attempt.is_card_troubled { "card-1" } else { "voucher-1" }] =
          error.status
      }

      run = run_command(if attempt.round_up { rounding } else { command })
      back = Peers.returned("A1").sum()
      expect back <= (due else 0) and (run.exit_code == 0) == (back >= lost)
      if has_changed {
        expect back == before
      } else if attempt.error is not some(:refused) {
        expect back == due
      }

      is_changed = run.stdout.starts_with(records_changed)
      expect is_changed == (has_changed and back < lost)
      expect run.stdout.contains("rounded up by 0.66 EGP") == (is_rounded and not is_changed)
    }
  })
}

// The order ends with all of its rounded amounts or all of its unrounded ones, and says which.
fn with_rival_options(race: fn()) {
  Peers.add("A1", small_voucher_dinner())
  with_list("A1\n", () => {
    race()

    set_peer("payment", :ok)
    run = run_command(command)
    wait(5m)  // Any request that's still on its way lands in this time.
    expect run.exit_code == 0
    expect Peers.returned("A1")
      == if run.stdout.contains("rounded") { [4355, 45] } else { [4289, 45] }
  })
}

test "after kills, power cuts and lost calls, dropping the option doesn't mix two plans" {
  with_rival_options(() => { _ = simulate(() => run_command(rounding)) })
}

test "two people can start at once, with and without the option" {
  with_rival_options(() => {
    set_peer("payment", :flaky(30))
    _ = simulate(only: [], () => tasks.map([rounding, command], run => run_command(run)))
  })
}

// ## Orders that a person finishes

// README.md's order, which was charged again on card-2. 10 pounds by hand to card-1 are pending.
fn recharged_dinner() -> Order {
  var order = readme_dinner()
  order.statement.payments.push(Payment { ..paid_by(:card, 13_500), id: "card-2" })
  order.with_refund(Refund { key: "desk-1", amount: 1000, status: :pending })
}

fn move_hand_refund_to_voucher() {
  var order = copy Peers.orders["A1"]
  order.statement.payments[0].refunds[0].status = :declined
  moved = Refund { key: "desk-2", amount: 1000, status: :done }
  Peers.add("A1", order.with_refund(moved, to: "voucher-1"))
}

test "a refund by hand that moves to another payment isn't taken for a ruling that moved" {
  Peers.add("A1", recharged_dinner())
  with_list("A1\n", () => {
    expect run_with("A1 overcharged card-2").exit_code == 1
    expect Peers.returned("A1") == [2352, 648, 13_500]

    if each(false, true) {
      // An older journal doesn't have the ruling.
      record = read_file("journal/A1.json") else panic("refunds have begun")
      older = record.replace(`,"overcharged":["card-2"]`, "")
      expect older != record
      write_file("journal/A1.json", older)
    }

    move_hand_refund_to_voucher()
    since = checkpoint()
    run = run_with("A1 overcharged card-2")
    expect run.exit_code == 0 and run.stdout.starts_with("A1: repaid\n")

    // This is another ruling, but it leaves the overcharge where it was.
    expect run_with("A1 overcharged card-2\nA1 overcharged card-1") == run

    moved = run_with("A1 overcharged card-1\nA1 overcharged card-2")
    expect moved.stdout.starts_with(records_changed) and since.outgoing_calls("POST").is_empty()
  })
}

const feteer_and_koshari = "A1 missing 1 x feteer\nA1 missing 1 x koshari"

test "a loss that grew is sent nothing more, and is repaid once a person has covered it" {
  Peers.add("A1", readme_dinner())
  (by_hand, is_covered) = each((4000, true), (3999, false))
  with_list("A1\n", () => {
    set_peer("courier", :status(404))
    expect run_with("A1 missing 1 x feteer").exit_code == 0

    since = checkpoint()
    expect run_with(feteer_and_koshari).stdout.starts_with(records_changed)

    refund_card_by_hand(by_hand)
    run = run_with(feteer_and_koshari)
    expect since.outgoing_calls("POST").is_empty()
    if is_covered {
      expect run.exit_code == 0 and entry_in(run) == """
        A1: repaid
          on a person's ruling
          lost 80.00 EGP, for 1 x feteer, 1 x koshari
          returned 32.00 EGP to the card (card-1)
          returned 40.00 EGP to the card (card-1)
          returned 8.00 EGP to the voucher (voucher-1)
        """
    } else {
      expect run.exit_code == 1 and run.stdout.starts_with(records_changed)
    }
  })
}

test "a loss that grew as its overcharge moved is repaid once a person has covered it" {
  Peers.add("A1", twice_paid_dinner(feteer: 0))
  with_list("A1\n", () => {
    set_peer("courier", :status(404))
    _ = run_with("A1 missing 1 x feteer\nA1 overcharged card-2")
    expect Peers.returned("A1") == [4000, 13_500]

    since = checkpoint()
    changed = "{feteer_and_koshari}\nA1 overcharged card-1"
    expect run_with(changed).stdout.starts_with(records_changed)

    refund_card_by_hand(4000)
    run = run_with(changed)
    expect run.exit_code == 0 and since.outgoing_calls("POST").is_empty()
    expect entry_in(run) == """
      A1: repaid
        on a person's ruling
        lost 215.00 EGP, for 1 x feteer, 1 x koshari, an overcharge of 135.00 EGP
        returned 40.00 EGP to the card (card-1)
        returned 40.00 EGP to the card (card-1)
        returned 135.00 EGP to the card (card-2)
      """
  })
}

test "a rounded order whose loss grew doesn't show its extra" {
  Peers.add("A1", odd_readme_dinner())
  with_list("A1\n", () => {
    set_peer("courier", :status(404))
    write_file("rulings", "A1 missing 1 x feteer")
    expect run_command("{rounding} --rulings rulings").stdout.contains("rounded up by 0.66 EGP")

    refund_card_by_hand(8667 - 4400)
    account = run_with(feteer_and_koshari).stdout
    expect account.starts_with("A1: repaid\n") and account.contains("  lost 86.67 EGP")
    expect not account.contains("rounded")
  })
}

test "a loss that shrank counts as changed records, though it's covered" {
  Peers.add("A1", readme_dinner())
  with_list("A1\n", () => {
    set_peer("courier", :status(404))
    expect run_with(feteer_and_koshari).exit_code == 0 and Peers.returned("A1").sum() == 8000
    expect run_with("A1 missing 1 x feteer").stdout.starts_with(records_changed)
  })
}

// ## A service that hangs

// Returns the services that standard error says aren't responding, as often as it says so.
fn named_as_hanging(stderr: Str) -> Text {
  lines = stderr.lines().filter_map(line => line.strip_suffix(" service isn't responding"))
  lines.filter_map(line => line.strip_prefix("makegood: the ")).join(" ")
}

test "a service that hangs is named at once, and once in each run" {
  with_list(add_orders(3), () => {
    service = each("restaurant", "courier", "payment")
    set_peer_behavior(service, each(Behavior { response: :stall }, Behavior { send_duration: 1h }))
    for _ in 0..2 {
      process = start_command("{command} --jobs 2")
      wait(31s)
      expect named_as_hanging(process.stderr()) == service
      expect process.wait_for_exit(1h) == 1 and named_as_hanging(process.stderr()) == service
    }
  })
}

test "a refund that hangs is reported before the order's next one has ended" {
  with_list(add_orders(1), () => {
    set_refunds(:stall)
    process = start_command(command)
    wait(11s)
    expect named_as_hanging(process.stderr()) == "payment"
    expect process.wait_for_exit(1h) == 1 and named_as_hanging(process.stderr()) == "payment"
  })
}

test "naming one service doesn't stop another from being named" {
  with_list(add_orders(1), () => {
    set_peer("courier", :stall)
    process = start_command(command)
    wait(40s)
    set_peer("courier", :ok)
    set_peer("restaurant", :stall)
    expect process.wait_for_exit(1h) == 1
    expect named_as_hanging(process.stderr()) == "courier restaurant"
  })
}

test "a service isn't named for any other failure" {
  with_list(add_orders(1), () => {
    set_peer("courier", each(:down, :drop, :status(404), :status(408), :status(504)))
    run = run_command(command)
    expect run.exit_code == 1 and named_as_hanging(run.stderr) == ""
  })
}

test "a service isn't named if it answers when it's asked again" {
  with_list(add_orders(1), () => {
    set_peer("courier", :stall)
    process = start_command(command)
    wait(5s)
    set_peer("courier", :ok)
    expect process.wait_for_exit(1m) == 0 and named_as_hanging(process.stderr()) == ""
  })
}

test "when the services hang together, each one that a check fails for is named once" {
  with_list(add_orders(each(1, 16)), () => {
    for service in Service.all { set_peer(service.name, :stall) }
    run = run_command(command)
    expect run.stdout.contains(no_response)
    for service in Service.all {
      times = named_as_hanging(run.stderr).count(service.name)
      expect times == 1 or (times == 0 and not run.stdout.contains("{service.name} {no_response}"))
    }
  })
}

// ## The time limit

// Adds copies of README.md's order, from A1 up, and returns their list.
fn add_orders(count: Int) -> Text {
  var list = ""
  for number in 1..=count {
    Peers.add("A{number}", readme_dinner())
    list.add("A{number}\n")
  }

  list
}

fn repaid_entry(order: Str) -> Text {
  """
    {order}: repaid
      lost 40.00 EGP, for 1 x feteer
      returned 32.00 EGP to the card (card-1)
      returned 8.00 EGP to the voucher (voucher-1)

    """
}

const out_of_time = "needs a person: the run reached its time limit before checking this order\n"

fn unreached_entry(order: Str) -> Text { "{order}: {out_of_time}{refunds_unknown}" }

const no_response = "service gave no usable answer: no response in time\n"

test "a hanging service holds the account back only until the time limit, and a later run goes on" {
  with_list(add_orders(48), () => {
    set_peer("courier", :stall)
    since = checkpoint()
    start = Clock.now()
    run = run_command("{command} --time-limit 5s")
    expect run.exit_code == 1 and 30s <= Clock.now() - start < 32s
    expect since.outgoing_calls("POST").is_empty() and not run.stderr.contains("waiting")
    expect named_as_hanging(run.stderr) == "courier"

    var expected = ""
    for number in 1..=16 {
      expected.add("A{number}: needs a person: the courier {no_response}")
    }

    for number in 17..=48 { expected.add(unreached_entry("A{number}")) }
    expect run.stdout == "{expected}48 orders: 0 repaid, 0 fine, 48 needing a person\n"

    set_peer("courier", :ok)
    rerun = run_command(command)
    expect rerun.exit_code == 0
    expect rerun.stdout.ends_with("48 orders: 48 repaid, 0 fine, 0 needing a person\n")
    for number in 1..=48 { expect Peers.returned("A{number}") == [3200, 800] }
  })
}

test "a check that has begun sends all of its refunds, and no other begins" {
  with_list(add_orders(2), () => {
    set_refunds(:slow(2s))
    since = checkpoint()
    summary = "2 orders: 1 repaid, 0 fine, 1 needing a person\n"
    expect run_command("{command} --jobs 1 --time-limit 1s") == CommandResult {
      exit_code: 1,
      stdout: repaid_entry("A1") + unreached_entry("A2") + summary,
    }

    expect Peers.returned("A1") == [3200, 800]
    expect since.outgoing_calls("").all(call => not call.text.contains("A2"))
  })
}

test "a wait isn't cut short by the time limit, and doesn't count toward it" {
  with_list(add_orders(1), () => {
    Peers.next_errors["card-1"] = 0  // The connection is closed, with no response.
    since = checkpoint()
    start = Clock.now()
    run = run_command("{command} --wait 5s --time-limit 2s")
    expect run.exit_code == 0 and Clock.now() - start >= 5s
    expect run.stdout.starts_with(repaid_entry("A1")) and Peers.returned("A1") == [3200, 800]
    expect payment_calls(since) == "GET POST POST GET POST"
  })
}

test "the time of every round counts, and an order keeps the entry from its latest check" {
  with_list(add_orders(3), () => {
    // The first round takes 90s. In the second, A1 is repaid at 98s and A2 at 106s.
    set_peer("courier", :stall)
    process = start_command("{command} --jobs 1 --time-limit 102s")
    wait(100s)
    set_peer("courier", :slow(8s))
    expect process.wait_for_exit(10m) == 1 and process.stderr().count("waiting") == 1
    expect process.stdout()
      == repaid_entry("A1")
        + repaid_entry("A2")
        + "A3: needs a person: the courier {no_response}"
        + "3 orders: 2 repaid, 0 fine, 1 needing a person\n"
  })
}

test "a refund that's in doubt at the time limit is shown, and a later run waits for it" {
  with_list(add_orders(1), () => {
    set_peer("courier", :slow(2s))
    set_refunds(:late(29s))
    since = checkpoint()
    run = run_command("{command} --time-limit 1s")
    expect run.exit_code == 1 and not run.stderr.contains("waiting")
    expect total_mentioned(run.stdout) == 4000 and Peers.returned("A1") == [0, 0]

    expect run_command("{command} --time-limit 3s").exit_code == 0
    expect payment_calls(since) == "GET POST POST GET GET" and Peers.returned("A1") == [3200, 800]
  })
}

test "an order that an earlier run repaid isn't called repaid by a run that never reaches it" {
  with_list(add_orders(2), () => {
    expect run_command(command).exit_code == 0

    set_peer("courier", :slow(2s))
    run = run_command("{command} --jobs 1 --time-limit 1s")
    expect run.exit_code == 1 and run.stdout.starts_with(repaid_entry("A1") + unreached_entry("A2"))
  })
}

test "the time limit is 15 minutes by default" {
  with_list(add_orders(32), () => {
    set_peer("courier", :stall)  // Each check takes a little over 30s.
    process = start_command("{command} --jobs 1")
    expect process.wait_for_exit(1h) == 1 and process.stdout().count(out_of_time) == 2
  })
}

// ## Faults

fn add_evening() {
  Peers.add("A1", short_dinner())
  Peers.add("A2", undelivered_dinner())
  var disputed = card_dinner()
  disputed.trip.picked_up["feteer"] = 1
  Peers.add("A3", disputed)
}

// The fake checks each refund as it's made. This checks that a run with no faults finishes the job.
fn expect_evening_settles() {
  run = run_command(command)
  expect run.exit_code == 1
  expect run.stdout.ends_with("3 orders: 2 repaid, 0 fine, 1 needing a person\n")

  wait(5m)  // Any request that's still on its way lands in this time.
  expect Peers.returned("A1") == [2400, 1200, 400]
  expect Peers.returned("A2") == [13_500]
  expect Peers.returned("A3") == [0]
}

test "through kills, power cuts, a bad disk and lost calls, each loss is repaid once" {
  add_evening()
  with_list("A1\nA2\nA3\n", () => {
    _ = simulate(() => run_command(command))
    expect_evening_settles()
  })
}

test "with a flaky payment service, an order is only called repaid if it was" {
  add_evening()
  with_list("A1\nA2\nA3\n", () => {
    set_peer("payment", :flaky(40))
    run = simulate(only: [], () => run_command(command))
    if run.stdout.contains("A1: repaid") { expect Peers.returned("A1") == [2400, 1200, 400] }
    if run.stdout.contains("A2: repaid") { expect Peers.returned("A2") == [13_500] }

    set_peer("payment", :ok)
    expect_evening_settles()
  })
}

test "when the time limit stops a run, along with any other fault, each loss is repaid once" {
  add_evening()
  with_list("A1\nA2\nA3\n", () => {
    set_peer("courier", :slow(2s))
    _ = simulate(() => run_command("{command} --jobs 1 --time-limit 3s"))
    expect_evening_settles()
  })
}

// One run under a time limit, and how the services behave during it.
data Stint { seconds: u8, jobs: u8, lookup: Lookup, trouble: Trouble }
type Stints = List<Stint> where it.size <= 3

table Lookup | response: PeerResponse {
  quick      | :ok
  slow       | :slow(7s)
  hanging    | :stall
}

table Trouble | response: PeerResponse {
  untroubled  | :ok
  lost        | :drop
  late        | :late(29s)
  unanswered  | :slow(20s)
}

test "wherever the time limit falls, no refund is repeated early, and the account is true" (
  stints: Stints,
) {
  set_time_limit(120s)
  with_list(add_orders(3), () => {
    whole_story = checkpoint()
    for stint in stints {
      set_peer("courier", stint.lookup.response, optional: true)
      for order in ["A1", "A3"] {
        behavior = Behavior { path: "/orders/{order}/refunds", response: stint.trouble.response }
        set_peer_behavior("payment", behavior, optional: true)
      }

      since = checkpoint()
      options = "--time-limit {stint.seconds % 64 + 1}s --jobs {stint.jobs % 3 + 1}"
      process = start_command("{command} {options}")
      code = process.wait_for_exit(1h)
      account = process.stdout()
      expect code == if account.contains("needs a person") { 1 } else { 0 }
      for order in ["A1", "A2", "A3"] {
        was_checked = since.outgoing_calls("").any(call => call.text.contains(order))
        expect account.contains(unreached_entry(order)) == not was_checked
        if account.contains("{order}: repaid") { expect Peers.returned(order) == [3200, 800] }
      }
    }

    for service in Service.all { set_peer(service.name, :ok) }
    expect run_command(command).exit_code == 0
    wait(5m)  // Any request that's still on its way lands in this time.
    for order in ["A1", "A2", "A3"] {
      expect Peers.returned(order) == [3200, 800]
      expect_repeats_were_checked(whole_story, order)
    }
  })
}

// Each repeat of a refund followed a check that was made a whole wait after its last attempt.
fn expect_repeats_were_checked(since: Checkpoint, order: Str, pause: Duration = 45s) {
  var checked_at = 0, attempted_at = Map<Text, Int>()
  for call in since.outgoing_calls("").filter(call => call.text.contains("/orders/{order}")) {
    if call.text.starts_with("GET") {
      checked_at = call.at
    } else {
      key = call.header("idempotency-key")
      if attempted_at.get(key) is some(earlier) { expect checked_at - earlier >= pause.ms() }
      attempted_at[key] = call.at
    }
  }
}

test "two people can start the same list at once" {
  add_evening()
  with_list("A1\nA2\nA3\n", () => {
    set_peer("payment", :flaky(30))
    _ = simulate(only: [], () => tasks.map_index(2, _ => run_command(command)))

    set_peer("payment", :ok)
    expect_evening_settles()
  })
}

test "a second run is refused while the first has the journal" {
  Peers.add("A1", card_dinner())
  with_list("A1\n", () => {
    set_peer("courier", :slow(5s))
    first = start_command(command)
    wait(1s)
    expect run_command(command)
      == CommandResult { exit_code: 2, stderr: "makegood: another run has the journal\n" }
    expect first.wait_for_exit(1m) == 0
  })
}

// ## The order of a statement's lists

// One of each dish, of which the even ones arrived. It has `first` off the whole order, and then
// `second` off the dishes at these positions. A voucher and a card paid for it.
fn banquet(prices: [Int], first: Int, second: Int, positions: [Int]) -> Order {
  dishes = List.filled_by(prices.size, at => Dish {
    price: u16(prices[at]),
    arrived: u8(1 - at % 2),
    missing: u8(at % 2),
  })

  var order = order_of(dishes, two_discounts(first, second, positions), delivery_fee: 1500)
  order.statement.payments[0].amount -= 1000
  order.statement.payments.push(paid_by(:voucher, 1000))
  order
}

test "a repaid order stays repaid when the service lists its lines in another order" {
  Peers.add("A1", banquet(List.filled(12, 1000), 2500, 3900, [1, 3, 4, 7, 10]))
  with_list("A1\n", () => {
    first = run_command(command)
    expect first.exit_code == 0

    var relisted = copy Peers.orders["A1"]
    relisted.statement.lines.reverse()
    Peers.add("A1", relisted)
    expect run_command(command) == first
  })
}

test "the order in which the service lists the payments doesn't move a piaster" {
  var order = dinner(2, 0, [paid_by(:card, 4500), paid_by(:cash, 4500), paid_by(:voucher, 4500)])
  if each(true, false) {
    order.statement.payments = order.statement.payments.reversed()
  }

  Peers.add("A1", order)
  with_list("A1\n", () => {
    expect run_command(command).stdout.contains("  returned 13.34 EGP to the voucher")
  })
}

test "a bill gets the same refunds however its lines, payments and items are listed" (seed: u64) {
  set_time_limit(120s)
  var rng = random.new(seed), list = ""
  for number in 0..8 {
    prices = List.filled_by(2 + rng.below(10), _ => 2000 + rng.below(9000))
    positions = List.filled_by(prices.size, at => at).filter(at => at == 0 or rng.below(2) == 0)
    second = positions.sum(at => prices[at]) / 2
    var order = banquet(prices, rng.below(prices.sum() / 4), second, positions)
    Peers.add("A{number}", order)

    rng.shuffle(edit order.statement.lines)
    rng.shuffle(edit order.statement.payments)
    if edit order.statement.discounts[1].items is some(items) { rng.shuffle(edit items) }
    Peers.add("B{number}", order)
    list.add("A{number}\nB{number}\n")
  }

  with_list(list, () => {
    expect run_command(command).exit_code == 0
    for number in 0..8 {
      expect returned_by_id("A{number}") == returned_by_id("B{number}")
    }
  })
}

fn returned_by_id(order: Str) -> Map<Text, Int> {
  Map.of(
    Peers.orders[order].statement.payments,
    payment => ("{payment.id}", Int(payment.refunds.sum(refund => refund.amount))),
  )
}

// ## The command line

test "a list with a mistake stops the run before any call" {
  with_list("A1\nnot an id\n", () => {
    since = checkpoint()
    expect run_command(command) == CommandResult {
      exit_code: 2,
      stderr: "makegood: line 2 of the list isn't an order's id\n",
    }

    expect run_command("no-{command}").exit_code == 2
    expect since.outgoing_calls("GET").is_empty()
  })
}

const leave_out_the_hash =
  "isn't an order's id: leave out the #, or put a space after it for a comment\n"

test "an id that's written with a # stops the run, and isn't taken for a comment" {
  for id in ["10431", "10432", "10433"] { Peers.add(id, card_dinner()) }
  with_list("10431\n#10432\n10433\n", () => {
    since = checkpoint()
    expect run_command(command)
      == CommandResult { exit_code: 2, stderr: "makegood: line 2 of the list {leave_out_the_hash}" }
    expect since.outgoing_calls("").is_empty()
  })
}

test "a bad line is reported even where the services' settings aren't set" {
  (list, number) = each(
    ("10431\n#10432\n10433\n", 2),
    ("#10432 late, called twice\n10433\n", 1),
    ("# Zamalek\r\n#\r\n## Friday night\r\n#\t10429\r\n# 10430\r\n10431\r\n  #10432\r\n", 7),
    ("10431\n\n#١٠٤٣٢\n", 3),
  )
  scenarios.run(main, autostart: false, files: [("orders", list)], () => {
    stderr = "makegood: line {number} of the list {leave_out_the_hash}"
    expect run_command(command) == CommandResult { exit_code: 2, stderr }
  })
}

test "a bad ruling is reported even where the services' settings aren't set" {
  (list, stated, complaint) = each(
    (
      "A1\nA2\nA3\n",
      "# Friday night\r\nA1 missing 1 x feteer\r\n\r\n  A1\tmissing  2 x طعمية, large \r\n"
        + "A2 missing everything\r\nA3 missing nothing\r\nA3 overcharged card-2\r\n"
        + "A3 overcharged cash-1\r\nA1 missing 0 x koshari\r\n",
      "line 9 of the rulings isn't a ruling",
    ),
    (
      "A1\n# A2\n",
      "A1 missing nothing\nA2 missing everything\nA1 refund 50\n",
      "line 2 of the rulings is for an order that isn't in the list",
    ),
    (
      "A1\nA2\nA3\n",
      "A1 missing 1 x feteer\nA2 missing 1 x feteer\nA1 overcharged card-1\nA1 missing everything\n",
      "line 4 of the rulings clashes with an earlier line",
    ),
    (
      "A1\nA2\nA3\n",
      "A1 overcharged card-2\nA2 overcharged card-2\nA1 missing 1 x koshari\n"
        + "A1 missing 1 x feteer\nA1 missing 1 x koshari\n",
      "line 5 of the rulings clashes with an earlier line",
    ),
    ("A1\nnot an id\n", "not a ruling\n", "line 2 of the list isn't an order's id"),
  )
  scenarios.run(main, autostart: false, files: [("orders", list), ("rulings", stated)], () => {
    expect run_command("{command} --rulings rulings")
      == CommandResult { exit_code: 2, stderr: "makegood: {complaint}\n" }
  })
}

test "blank lines and comments count toward a bad line's number, in either file" {
  (list, stated, complaint) = each(
    (
      "\u{feff}# Zamalek\r{"A".repeat(64)}\r\r\t# Dokki\r{"B".repeat(65)}\r",
      "",
      "line 5 of the list isn't an order's id",
    ),
    (
      "A1\nA2\n",
      "\u{feff}##\rA1 missing 1000000 x feteer\r \t\r\t# A2 missing nothing\r"
        + "#A2 missing everything\r",
      "line 5 of the rulings isn't a ruling",
    ),
  )
  scenarios.run(main, autostart: false, files: [("orders", list), ("rulings", stated)], () => {
    expect run_command("{command} --rulings rulings")
      == CommandResult { exit_code: 2, stderr: "makegood: {complaint}\n" }
  })
}

test "missing rulings are reported after a mistake in the list, and before a missing setting" {
  (list, complaint) = each(
    ("A1\n", `"absent.txt": no such file or folder`),
    ("A1\n\nA1, A2\n", "line 3 of the list isn't an order's id"),
  )
  scenarios.run(main, autostart: false, files: [("orders", list)], () => {
    expect run_command("{command} --rulings absent.txt")
      == CommandResult { exit_code: 2, stderr: "makegood: {complaint}\n" }
  })
}

test "rulings that can't be read stop the run before any call" {
  with_list(add_orders(1), () => {
    write_file("folder/file", "")
    write_file("not-utf8", [u8(0xff), 0xfe])
    file = each("absent", "folder", "not-utf8")
    since = checkpoint()
    run = run_command("{command} --rulings {file}")
    expect run.exit_code == 2 and run.stdout == "" and run.stderr.contains(file)
    expect since.outgoing_calls("").is_empty()
  })
}

test "--round-up takes no value, and hides no other mistake" {
  (list, arguments, complaint) = each(
    ("A1\n#10432\n", rounding, "line 2 of the list isn't an order's id"),
    ("A1\n", "--round-up {command} --rulings rulings", "line 2 of the rulings isn't a ruling"),
    ("A1\n", "{rounding} 5", "too many arguments"),
    ("A1\n", "{rounding} --jobs 0", "--jobs must be at least 1"),
  )
  stated = "A1 missing 1 x feteer\nA1 round up\n"
  scenarios.run(main, autostart: false, files: [("orders", list), ("rulings", stated)], () => {
    run = run_command(arguments)
    expect run.exit_code == 2 and run.stdout == "" and run.stderr.contains(complaint)
  })
}

test "an option that takes a value is refused if it's given twice, but --round-up isn't" {
  (arguments, complaint) = each(
    ("{command} --rulings kitchen --rulings couriers", "--rulings was given twice"),
    ("--rulings=kitchen {rounding} --rulings kitchen", "--rulings was given twice"),
    ("{command} --wait 45s --wait 1s", "--wait was given twice"),
    ("{command} --jobs 2 --jobs=2", "--jobs was given twice"),
    ("--time-limit 1m {command} --time-limit 1m", "--time-limit was given twice"),
    (
      "{rounding} --rulings clashing --jobs 2 --wait 1m --time-limit 1m --round-up",
      "line 2 of the rulings clashes with an earlier line",
    ),
  )
  with_list(add_orders(1), () => {
    write_file("kitchen", "A1 missing 1 x feteer\n")
    write_file("couriers", "A1 missing 1 x koshari\n")
    write_file("clashing", "A1 missing 1 x feteer\nA1 missing 1 x feteer\n")
    since = checkpoint()
    run = run_command(arguments)
    expect run.exit_code == 2 and run.stdout == "" and run.stderr.contains(complaint)
    expect since.outgoing_calls("").is_empty()
  })
}

test "a run can't have no time" {
  scenarios.run(main, autostart: false, files: [("orders", "10431\n")], () => {
    run = run_command("{command} --time-limit 0s")
    expect run.exit_code == 2 and run.stdout == "" and run.stderr.contains("more than 0s")
  })
}

test "a run can't have no wait, or no jobs" {
  with_list("A1\n", () => {
    since = checkpoint()
    expect run_command("{command} {each("--wait 0s", "--jobs 0")}").exit_code == 2
    expect since.outgoing_calls("").is_empty()
  })
}

test "an account that can't be printed has its own exit code" {
  with_list("", () => {
    process = start_command(command)
    process.close_output()
    expect process.wait_for_exit(1m) == 3
  })
}
