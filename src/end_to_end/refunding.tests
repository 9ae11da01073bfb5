// Sending refunds, and checking an uncertain one before it's repeated.
import server/scenarios {
  CommandResult, Peers, checkpoint, run_command, set_peer, start_command, wait, write_file,
}
import ../fakes { FakeServices }
import ../records { Refund }
import ../samples { card_dinner, card_dinner_with, short_dinner }
import ./harness {
  command, expect_repeats_were_checked, payment_calls, refund_card_by_hand, set_refunds, vanished,
  with_list,
}

with scenarios
with Peers = FakeServices {}

// ## Refunding

test "a loss goes back the ways that it was paid, and only once" {
  Peers.add("A1", short_dinner())
  with_list("A1\nA1\n", () => {
    stdout = """
      A1: repaid
        lost 40.00 EGP, for 1 x feteer
        returned 24.00 EGP to the card (card-1)
        returned 12.00 EGP as cash credit (cash-1)
        returned 4.00 EGP to the voucher (voucher-1)
      1 order: 1 repaid, 0 fine, 0 needing a person

      """
    expect run_command(command) == CommandResult { stdout }
    expect run_command(command) == CommandResult { stdout }
    expect run_command("orders another-journal") == CommandResult { stdout }
    expect Peers.returned("A1") == [2400, 1200, 400]
  })
}

test "a card's refund that's declined or pending doesn't move to another payment" {
  Peers.add("A1", short_dinner())
  Peers.card_refund_status = each(:declined, :pending)
  with_list("A1\n", () => {
    for _ in 0..2 {
      run = run_command(command)
      expect run.exit_code == 1
      expect run.stdout.contains("  {Peers.card_refund_status.name} 24.00 EGP to the card")
      expect Peers.returned("A1") == [0, 1200, 400]
    }
  })
}

test "only the shares that the service hasn't accepted are listed as unconfirmed" {
  Peers.add("A1", short_dinner())
  Peers.next_errors["cash-1"] = 403
  with_list("A1\n", () => {
    expect run_command(command).stdout == """
      A1: needs a person: the payment service refused a request, with 403
        lost 40.00 EGP, for 1 x feteer
        returned 24.00 EGP to the card (card-1)
        returned 4.00 EGP to the voucher (voucher-1)
        unconfirmed 12.00 EGP as cash credit (cash-1)
      1 order: 0 repaid, 0 fine, 1 needing a person

      """

    // With no statement to go by, whoever takes over is still told of every share that was begun.
    set_peer("payment", :status(401))
    expect run_command(command).stdout.count("  unconfirmed ") == 3
  })
}

test "a refund that's refused needs a person" {
  Peers.add("A1", short_dinner())
  with_list("A1\n", () => {
    set_refunds(:status(403))
    since = checkpoint()
    run = run_command(command)
    expect run.stdout.starts_with(
      "A1: needs a person: the payment service refused a request, with 403"
    )
    expect since.outgoing_calls("POST").size == 3
  })
}

test "nothing is sent for an order whose record in the journal is damaged" {
  Peers.add("A1", short_dinner())
  with_list("A1\n", () => {
    no_plan = `{"outstanding": [{"payment": "card-1", "method": "card", "amount": 2400}]}`
    write_file("journal/A1.json", each("", "\{\}", no_plan))
    expect run_command(command).stdout.starts_with("A1: needs a person: the journal can't be used")
    expect Peers.returned("A1") == [0, 0, 0]
  })
}

test "a record in the journal that can't be read isn't taken for no record" {
  Peers.add("A1", short_dinner())
  with_list("A1\n", () => {
    write_file("journal/A1.json/in-the-way", "")
    since = checkpoint()
    expect run_command(command).stdout.starts_with("A1: needs a person: the journal can't be used")
    expect since.outgoing_calls("").is_empty()
  })
}

// ## Uncertain refunds

test "a refund whose reply is lost, or that's made late, is found and not repeated" {
  Peers.add("A1", card_dinner())
  with_list("A1\n", () => {
    set_refunds(each(:slow(20s), :late(29s)))
    since = checkpoint()
    expect run_command(command).exit_code == 0
    expect since.outgoing_calls("POST").size == 1 and Peers.returned("A1") == [4000]
  })
}

test "a reply counts for the refund that was asked for, whatever key it gives" {
  Peers.add("A1", card_dinner())
  Peers.refund_reply = each(
    `{"amount": 4000, "status": "done"}`,
    `{"key": null, "amount": 4000, "status": "done"}`,
    `{"key": "rf_81", "amount": 4000, "status": "done"}`,
  )
  with_list("A1\n", () => {
    expect run_command(command).exit_code == 0 and Peers.returned("A1") == [4000]

    // The journal knows that it was accepted, so it isn't sent again when the service forgets it.
    Peers.add("A1", card_dinner())
    expect run_command(command).stdout.starts_with(vanished) and Peers.returned("A1") == [0]
  })
}

test "a reply that can't be read leaves the refund to be checked" {
  Peers.add("A1", card_dinner())
  Peers.refund_reply = each("", `{"amount": 4000}`, `{"amount": 4000, "status": "queued"}`)
  with_list("A1\n", () => {
    run = run_command(command)
    expect run.exit_code == 0 and run.stderr.contains("waiting 45s to check 1 of the orders")
    expect Peers.returned("A1") == [4000]
  })
}

test "a reply for less than was asked doesn't close the order" {
  Peers.add("A1", card_dinner())
  Peers.refund_reply = `{"amount": 3999, "status": "done"}`
  with_list("A1\n", () => {
    expect run_command(command).stdout.starts_with("A1: needs a person: the records have changed")
  })
}

test "a reply for more than the payment paid doesn't close the order" {
  Peers.add("A1", card_dinner())
  Peers.refund_reply = `{"amount": 13501, "status": "done"}`
  with_list("A1\n", () => {
    expect run_command(command).stdout
      .starts_with("A1: needs a person: the refunds of card-1 already add up to more than it paid")
  })
}

test "a timeout, a conflict, a rate limit or a server's error is checked, and then repeated" {
  Peers.add("A1", card_dinner())
  Peers.next_errors["card-1"] = each(408, 409, 429, 500, 502, 503, 504, 599)
  with_list("A1\n", () => {
    since = checkpoint()
    expect run_command(command).exit_code == 0 and Peers.returned("A1") == [4000]
    expect payment_calls(since) == "GET POST GET POST"
  })
}

test "any other error is a refusal, and isn't repeated" {
  Peers.add("A1", card_dinner())
  status = each(302, 400, 404, 407, 410, 422, 428, 499)
  Peers.next_errors["card-1"] = status
  with_list("A1\n", () => {
    since = checkpoint()
    expect run_command(command).stdout
      .starts_with("A1: needs a person: the payment service refused a request, with {status}\n")
    expect payment_calls(since) == "GET POST"
  })
}

test "one share's refusal doesn't hide another's uncertain attempt, whichever comes first" {
  Peers.add("A1", short_dinner())
  (uncertain, refused) = each(("card-1", "voucher-1"), ("voucher-1", "card-1"))
  Peers.next_errors[uncertain] = 504
  Peers.next_errors[refused] = 403
  with_list("A1\n", () => {
    since = checkpoint()
    expect run_command(command).exit_code == 0 and Peers.returned("A1") == [2400, 1200, 400]
    expect payment_calls(since) == "GET POST POST POST GET POST POST"
  })
}

test "a refund that keeps failing is tried three times with one key, and a later run finishes it" {
  Peers.add("A1", card_dinner())
  with_list("A1\n", () => {
    set_refunds(:status(503))
    since = checkpoint()
    run = run_command(command)
    expect run.exit_code == 1
      and run.stdout.contains("  unconfirmed 40.00 EGP to the card (card-1)")
    keys = since.outgoing_calls("POST").map(call => call.header("idempotency-key"))
    expect keys.size == 3 and keys.all(key => key == "makegood:A1:card-1")

    set_refunds(:ok)
    expect run_command(command).exit_code == 0 and Peers.returned("A1") == [4000]
  })
}

test "a restart waits for a refund that the killed run had sent" {
  Peers.add("A1", card_dinner())
  with_list("A1\n", () => {
    set_refunds(:late(29s))
    since = checkpoint()
    first = start_command(command)
    wait(1s)
    first.signal(:kill)
    _ = first.wait_for_exit(1s)
    expect Peers.returned("A1") == [0]

    expect run_command(command).exit_code == 0
    expect since.outgoing_calls("POST").size == 1 and Peers.returned("A1") == [4000]
  })
}

test "every repeat follows a check that was made a whole --wait after the last attempt" {
  Peers.add("A1", card_dinner())
  (option, pause) = each(("", 45s), ("--wait 5m", 5m))
  with_list("A1\n", () => {
    set_refunds(each(:status(503), :stall, :drop))
    since = checkpoint()
    for _ in 0..2 {
      expect start_command("{command} {option}").wait_for_exit(1h) == 1
    }

    // The second run finds an attempt in the journal, so it waits before its first as well.
    expect payment_calls(since) == "GET POST GET POST GET POST GET GET GET POST GET POST GET"
    expect_repeats_were_checked(since, "A1", pause)
  })
}

test "an uncertain refund isn't repeated once the sources disagree, or someone else has paid" {
  Peers.add("A1", card_dinner())
  with_list("A1\n", () => {
    set_refunds(:status(500))
    since = checkpoint()
    process = start_command(command)
    wait(10s)

    is_paid_by_hand = each(true, false)
    if is_paid_by_hand {
      refund_card_by_hand(4000)
    } else {
      Peers.orders["A1"].trip.delivered["feteer"] = 1
    }

    expect process.wait_for_exit(10m) == if is_paid_by_hand { 0 } else { 1 }
    expect since.outgoing_calls("POST").size == 1
  })
}

test "a refund that was accepted isn't repeated, even if the service forgets it" {
  Peers.add("A1", card_dinner())
  with_list("A1\n", () => {
    expect run_command(command).exit_code == 0

    Peers.add("A1", card_dinner())
    since = checkpoint()
    expect run_command(command).stdout.starts_with(vanished)
    expect since.outgoing_calls("POST").is_empty()
  })
}

test "a refund that's missing only because the service is behind is found at a later check" {
  Peers.add("A1", card_dinner())
  with_list("A1\n", () => {
    expect run_command(command).exit_code == 0
    refunded = copy Peers.orders["A1"]

    Peers.add("A1", card_dinner())
    process = start_command(command)
    wait(1m)
    Peers.add("A1", refunded)
    expect process.wait_for_exit(10m) == 0 and Peers.returned("A1") == [4000]
  })
}

test "a refund that a check has found isn't repeated, even if the service then forgets it" {
  Peers.add("A1", card_dinner())
  Peers.card_refund_status = each(:done, :pending)
  with_list("A1\n", () => {
    set_refunds(:late(5s))
    since = checkpoint()
    first = start_command(command)
    wait(1m)  // The check at 45s finds the refund. If it's pending, there's another at 90s.

    set_peer("payment", :ok)
    Peers.add("A1", card_dinner())
    _ = first.wait_for_exit(10m)
    account = run_command(command).stdout
    expect since.outgoing_calls("POST").size == 1 and account.starts_with(vanished)
  })
}

test "a refund that's pending is checked again, and the order is repaid once it's done" {
  Peers.add("A1", card_dinner())
  Peers.card_refund_status = :pending
  with_list("A1\n", () => {
    since = checkpoint()
    process = start_command(command)
    wait(1m)

    refund = Refund { key: "makegood:A1:card-1", amount: 4000, status: :done }
    Peers.add("A1", card_dinner_with(refund))
    expect process.wait_for_exit(10m) == 0 and payment_calls(since) == "GET POST GET GET"
  })
}

test "a service that comes back during the run is asked again" {
  Peers.add("A1", card_dinner())
  with_list("A1\n", () => {
    set_peer("courier", :down)
    process = start_command(command)
    wait(1m)
    set_peer("courier", :ok)
    expect process.wait_for_exit(10m) == 0 and Peers.returned("A1") == [4000]
  })
}
