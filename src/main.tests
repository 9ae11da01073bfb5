// These tests run the real main against fake services, on a simulated disk, network and clock.
import server/scenarios {
  Behavior, CommandResult, Peers, checkpoint, peer_address, run_command, set_peer,
  set_peer_behavior, start_command, write_file,
}
import ./fakes { FakeServices }
import ./loss
import ./samples { dinner, paid_by }

with scenarios
with Peers = FakeServices {}

const command = "orders journal"

// Runs a test's commands on a machine where the file `orders` has this list.
fn with_list(list: Str, scene: fn()) {
  variables: [Str] = [
    "RESTAURANT_URL={peer_address("restaurant")}",
    "RESTAURANT_TOKEN=placeholder-restaurant",
    "COURIER_URL={peer_address("courier")}",
    "COURIER_TOKEN=placeholder-courier",
    "PAYMENT_URL={peer_address("payment")}",
    "PAYMENT_TOKEN=placeholder-payment",
  ]
  scenarios.run(main, autostart: false, settings: variables, files: [("orders", list)], scene)
}

// ## Asking the services

test "an order that arrived whole is fine" {
  Peers.add("A1", dinner(2, 1, [paid_by(:card, 13_500)]))
  with_list("A1\n", () => {
    expect run_command(command)
      == CommandResult { stdout: "A1: fine\n1 order: 0 repaid, 1 fine, 0 needing a person\n" }
  })
}

test "an order whose sources disagree goes to a person, and so does an unknown one" {
  var disputed = dinner(2, 0, [paid_by(:card, 13_500)])
  disputed.ticket.handed_over["feteer"] = 1
  Peers.add("A1", disputed)
  with_list("A1\nA2\n", () => {
    since = checkpoint()
    run = run_command(command)
    expect run.exit_code == 1 and since.outgoing_calls("POST").is_empty()
    expect run.stdout.lines()[0]
      == "A1: needs a person: the sources disagree about feteer: "
        + "1 ordered, 1 handed over, 0 picked up, 0 delivered"
    expect run.stdout.lines()[1].ends_with("service has no record of the order")
  })
}

test "a service that fails is never taken to mean that nothing arrived" {
  Peers.add("A1", dinner(2, 1, [paid_by(:card, 13_500)]))
  with_list("A1\n", () => {
    service = each("restaurant", "courier", "payment")
    set_peer_behavior(
      service,
      each(
        Behavior { response: :status(404) },
        Behavior { response: :status(401) },
        Behavior { response: :status(503) },
        Behavior { response: :stall },
        Behavior { body: `{"is_closed": true}` },
      ),
    )
    since = checkpoint()
    run = run_command(command)
    expect run.exit_code == 1 and since.outgoing_calls("POST").is_empty()
    expect run.stdout.starts_with("A1: needs a person: the {service} service")
  })
}

test "a statement that's for another order isn't used" {
  Peers.orders["a1"] = dinner(0, 0, [paid_by(:card, 13_500)])
  with_list("a1\n", () => {
    expect run_command(command).stdout.contains("the payment service has no record of the order")
  })
}

test "the services are asked at once, about several orders at once" {
  for id in ["A1", "A2", "A3", "A4"] { Peers.add(id, dinner(2, 1, [paid_by(:card, 13_500)])) }
  with_list("A1\nA2\nA3\nA4\n", () => {
    for service in ["restaurant", "courier", "payment"] { set_peer(service, :slow(4s)) }
    start = Clock.now()
    expect run_command("{command} --jobs 2").exit_code == 0
    expect 8s <= Clock.now() - start < 12s
  })
}

// ## Refunding

// The feteer never arrived, so 40 pounds are owed: 24 to the card, 12 as credit and 4 to the
// voucher.
fn short_dinner() -> loss.Evidence {
  dinner(2, 0, [paid_by(:card, 8100), paid_by(:cash, 4050), paid_by(:voucher, 1350)])
}

test "a loss goes back the ways that it was paid, and only once" {
  Peers.add("A1", short_dinner())
  with_list("A1\nA1\n", () => {
    stdout = """
      A1: repaid
        lost 40.00 EGP, for 1 x feteer
        returned 24.00 EGP to the card (card-1)
        returned 12.00 EGP as cash credit (cash-1)
        returned 4.00 EGP to the voucher (voucher-1)
      1 order: 1 repaid, 0 fine, 0 needing a person

      """
    expect run_command(command) == CommandResult { stdout }
    expect run_command(command) == CommandResult { stdout }
    expect run_command("orders another-journal") == CommandResult { stdout }
    expect Peers.returned("A1") == [2400, 1200, 400]
  })
}

test "a card's refund that's declined or pending doesn't move to another payment" {
  Peers.add("A1", short_dinner())
  Peers.card_refund_status = each(:declined, :pending)
  with_list("A1\n", () => {
    for _ in 0..2 {
      run = run_command(command)
      expect run.exit_code == 1
      expect run.stdout.contains("  {Peers.card_refund_status.name} 24.00 EGP to the card")
      expect Peers.returned("A1") == [0, 1200, 400]
    }
  })
}

test "a refund that's refused needs a person" {
  Peers.add("A1", short_dinner())
  with_list("A1\n", () => {
    set_peer_behavior("payment", Behavior { path: "/orders/A1/refunds", response: :status(403) })
    since = checkpoint()
    run = run_command(command)
    expect run.stdout.starts_with(
      "A1: needs a person: the payment service refused a request, with 403"
    )
    expect since.outgoing_calls("POST").size == 3
  })
}

test "nothing is sent for an order whose record in the journal is damaged" {
  Peers.add("A1", short_dinner())
  with_list("A1\n", () => {
    write_file("journal/A1.json", each("", "\{\}"))
    expect run_command(command).stdout.starts_with("A1: needs a person: the journal can't be used")
    expect Peers.returned("A1") == [0, 0, 0]
  })
}

// ## The command line

test "a list with a mistake stops the run before any call" {
  with_list("A1\nnot an id\n", () => {
    since = checkpoint()
    expect run_command(command) == CommandResult {
      exit_code: 2,
      stderr: "makegood: line 2 of the list isn't an order's id\n",
    }

    expect run_command("no-{command}").exit_code == 2
    expect since.outgoing_calls("GET").is_empty()
  })
}

test "an account that can't be printed has its own exit code" {
  with_list("", () => {
    process = start_command(command)
    process.close_output()
    expect process.wait_for_exit(1m) == 3
  })
}
