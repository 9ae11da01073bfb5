// Orders that the records don't settle, and a person's rulings on them.
import server/scenarios {
  Behavior, CommandResult, Peers, checkpoint, run_command, set_peer, set_peer_behavior,
  start_command, wait, write_file,
}
import ../fakes { FakeServices }
import ../samples { dinner, disputed_dinner, paid_by, readme_dinner, twice_paid_dinner }
import ./harness {
  command, entry_in, records_changed, refund_card_by_hand, run_with, total_mentioned, with_list,
}

with scenarios
with Peers = FakeServices {}

// ## The evidence for a ruling

test "the evidence comes before the refunds, with items by name and payments by id" {
  var order = disputed_dinner()
  order.trip.delivered["koshari"] = 1
  order.statement.payments = [paid_by(:voucher, 2700), paid_by(:cash, 800), paid_by(:card, 10_000)]
  Peers.add("A1", order)
  refund_card_by_hand(500)
  with_list("A1\n", () => {
    expect entry_in(run_command(command)) == """
      A1: needs a person: the sources disagree about feteer: 1 ordered, 1 handed over, 0 picked up, 0 delivered
        billed 1 x feteer: 1 handed over, 0 picked up, 0 delivered
        billed 2 x koshari: 2 handed over, 2 picked up, 1 delivered
        paid 100.00 EGP by card (card-1)
        paid 8.00 EGP by cash (cash-1)
        paid 27.00 EGP by voucher (voucher-1)
        returned 5.00 EGP to the card (card-1)
      """
  })
}

test "the evidence has no counts if a source has no record, and doesn't wait for the other" {
  Peers.add("A1", readme_dinner())
  (unaware, other) = each(("restaurant", "courier"), ("courier", "restaurant"))
  with_list("A1\n", () => {
    set_peer(unaware, :status(404))
    set_peer(other, each(:ok, :stall), optional: true)
    start = Clock.now()
    expect entry_in(run_command(command)) == """
      A1: needs a person: the {unaware} service has no record of the order
        billed 1 x feteer
        billed 2 x koshari
        paid 108.00 EGP by card (card-1)
        paid 27.00 EGP by voucher (voucher-1)
      """
    expect Clock.now() - start < 5s
  })
}

test "the evidence is shown just for the reasons that a ruling could settle" {
  var order = readme_dinner()
  (reason, is_shown) = each(
    ("hasn't closed", true),
    ("cash was collected", true),
    ("was paid for a bill", true),
    ("more than one line", false),
    ("is worth more", false),
    ("payment service has no record", false),
  )
  match reason {
    "hasn't closed" => order.trip.is_closed = false
    "cash was collected" => order = dinner(0, 0, [paid_by(:cash, 13_500)])
    "was paid for a bill" => order.statement.payments[0].amount += 1
    "more than one line" => order.statement.lines.push(order.statement.lines[0])
    "is worth more" => order.statement.discounts[0].amount = 15_001
    else => order.statement.order = "A2"
  }

  Peers.orders["A1"] = order
  with_list("A1\n", () => {
    account = run_command(command).stdout
    expect account.contains(reason)
    expect account.contains("\n  billed ") == is_shown and account.contains("\n  paid ") == is_shown
  })
}

// ## Rulings on what's missing

const does_not_fit = "A1: needs a person: the ruling doesn't fit: "

test "a dispute is repaid once on a ruling, which isn't remembered and can't then be changed" {
  Peers.add("A1", disputed_dinner())
  with_list("A1\n", () => {
    since = checkpoint()
    unruled = run_command(command)
    expect unruled.exit_code == 1 and since.outgoing_calls("POST").is_empty()
    expect entry_in(unruled) == """
      A1: needs a person: the sources disagree about feteer: 1 ordered, 1 handed over, 0 picked up, 0 delivered
        billed 1 x feteer: 1 handed over, 0 picked up, 0 delivered
        billed 2 x koshari: 2 handed over, 2 picked up, 2 delivered
        paid 108.00 EGP by card (card-1)
        paid 27.00 EGP by voucher (voucher-1)
      """

    stdout = """
      A1: repaid
        on a person's ruling
        lost 40.00 EGP, for 1 x feteer
        returned 32.00 EGP to the card (card-1)
        returned 8.00 EGP to the voucher (voucher-1)
      1 order: 1 repaid, 0 fine, 0 needing a person

      """
    for _ in 0..2 {
      expect run_with("A1 missing 1 x feteer") == CommandResult { stdout }
    }

    for changed in ["A1 missing everything", "A1 missing nothing"] {
      account = run_with(changed).stdout
      expect account.starts_with(records_changed)
      expect not account.contains("ruling") and not account.contains("billed")
    }

    expect run_command(command).stdout.starts_with(entry_in(unruled))
    expect since.outgoing_calls("POST").size == 2 and Peers.returned("A1") == [3200, 800]
  })
}

test "a ruling is only for its own order" {
  for id in ["A1", "A2"] { Peers.add(id, disputed_dinner()) }
  Peers.add("A3", dinner(2, 1, [paid_by(:card, 13_500)]))
  with_list("A1\nA2\nA3\n", () => {
    account = run_with("A1 missing nothing").stdout
    expect account.starts_with("A1: fine\n  on a person's ruling\nA2: needs a person: the sources")
    expect account.ends_with("A3: fine\n3 orders: 0 repaid, 2 fine, 1 needing a person\n")
  })
}

test "a ruling settles an order that either source, or both, has no record of" {
  Peers.add("A1", readme_dinner())
  with_list("A1\n", () => {
    for service in each("courier", "restaurant", "courier restaurant").words() {
      set_peer(service, :status(404))
    }

    expect entry_in(run_with("A1 missing everything")) == """
      A1: repaid
        on a person's ruling
        lost 135.00 EGP, for 1 x feteer, 2 x koshari
        returned 108.00 EGP to the card (card-1)
        returned 27.00 EGP to the voucher (voucher-1)
      """
  })
}

test "one source's having no record doesn't hide the other's failure from a ruling" {
  Peers.add("A1", readme_dinner())
  (unaware, failing) = each(("courier", "restaurant"), ("restaurant", "courier"))
  with_list("A1\n", () => {
    set_peer(unaware, :status(404))
    set_peer_behavior(
      failing,
      each(
        Behavior { response: :status(503) },
        Behavior { response: :status(401) },
        Behavior { response: :down },
        Behavior { response: :stall },
        Behavior { response: :slow(5s), body: `{"is_closed": true}` },
      ),
    )
    since = checkpoint()
    run = run_with("A1 missing everything")
    expect run.exit_code == 1 and since.outgoing_calls("POST").is_empty()
    expect entry_in(run).starts_with("A1: needs a person: the {failing} service")
    expect entry_in(run).lines().size == 1
  })
}

test "nothing is sent on a ruling that doesn't fit, and the entry says why" {
  Peers.add("A1", readme_dinner())
  (ruling, why) = each(
    ("missing everything", "the records agree on koshari: 2 delivered"),
    ("missing nothing", "the records agree on feteer: 0 delivered"),
    ("missing 1 x pizza", "the bill has no pizza"),
    ("missing 2 x feteer", "the bill has only 1 x feteer"),
  )
  with_list("A1\n", () => {
    since = checkpoint()
    run = run_with("A1 {ruling}")
    expect run.exit_code == 1 and since.outgoing_calls("POST").is_empty()
    expect entry_in(run) == """
      {does_not_fit}{why}
        billed 1 x feteer: 0 handed over, 0 picked up, 0 delivered
        billed 2 x koshari: 2 handed over, 2 picked up, 2 delivered
        paid 108.00 EGP by card (card-1)
        paid 27.00 EGP by voucher (voucher-1)
      """
  })
}

test "an uncertain refund is repeated on its ruling, unless the records have since settled it" {
  Peers.add("A1", disputed_dinner())
  Peers.next_errors["card-1"] = 503
  with_list("A1\n", () => {
    write_file("rulings", "A1 missing 1 x feteer")
    process = start_command("{command} --rulings rulings")
    wait(10s)

    has_turned_up = each(true, false)
    if has_turned_up {
      Peers.add("A1", dinner(2, 1, Peers.orders["A1"].statement.payments))
    }

    expect process.wait_for_exit(10m) == if has_turned_up { 1 } else { 0 }
    expect process.stdout().starts_with(does_not_fit) == has_turned_up
    expect Peers.returned("A1") == [if has_turned_up { 0 } else { 3200 }, 800]
    expect total_mentioned(process.stdout()) == 4000
  })
}

// ## Rulings on an overcharge

test "a double charge goes back to the card that's named, on a ruling that it was one" {
  Peers.add("A1", twice_paid_dinner(feteer: 0))
  with_list("A1\n", () => {
    expect run_with("A1 missing 1 x feteer").stdout
      .starts_with("A1: needs a person: 270.00 EGP was paid for a bill of 135.00 EGP\n  billed ")
    expect Peers.returned("A1") == [0, 0]

    for _ in 0..2 {
      run = run_with("A1 overcharged card-2")
      expect run.exit_code == 0 and entry_in(run) == """
        A1: repaid
          on a person's ruling
          lost 175.00 EGP, for 1 x feteer, an overcharge of 135.00 EGP
          returned 40.00 EGP to the card (card-1)
          returned 135.00 EGP to the card (card-2)
        """
    }
  })
}

test "an overcharge can be all that was lost" {
  Peers.add("A1", twice_paid_dinner(feteer: 1))
  with_list("A1\n", () => {
    expect entry_in(run_with("A1 overcharged card-2")) == """
      A1: repaid
        on a person's ruling
        lost 135.00 EGP, for an overcharge of 135.00 EGP
        returned 135.00 EGP to the card (card-2)
      """
  })
}

test "a ruling that moves an overcharge after refunds began counts as changed records" {
  Peers.add("A1", twice_paid_dinner(feteer: 0))
  is_cut_short = each(true, false)
  if is_cut_short { Peers.next_errors["card-2"] = 403 }
  with_list("A1\n", () => {
    expect run_with("A1 overcharged card-2").exit_code == if is_cut_short { 1 } else { 0 }

    since = checkpoint()
    expect run_with("A1 overcharged card-1").stdout.starts_with(records_changed)
    expect since.outgoing_calls("POST").is_empty()

    // This is another ruling too, but it gives the same split.
    expect run_with("A1 overcharged card-2\nA1 overcharged card-1").exit_code == 0
    expect Peers.returned("A1") == [4000, 13_500]
  })
}

test "a discount that was left out of the charge goes back in the same refund as the food" {
  Peers.add("A1", dinner(2, 0, [paid_by(:card, 13_800), paid_by(:voucher, 2700)]))
  (by_hand, to_card) = each((0, 6200), (3000, 3200))
  if by_hand > 0 { refund_card_by_hand(by_hand) }
  with_list("A1\n", () => {
    since = checkpoint()
    expect run_with("A1 overcharged voucher-1").stdout.starts_with(
      "{does_not_fit}the overcharge is 30.00 EGP, but its payments come to 27.00 EGP\n  billed "
    )

    run = run_with("A1 overcharged card-1")
    expect run.exit_code == 0
    expect run.stdout.contains("  lost 70.00 EGP, for 1 x feteer, an overcharge of 30.00 EGP\n")
    expect since.outgoing_calls("POST").size == 2
    expect Peers.returned("A1") == [by_hand + to_card, 800]
  })
}

// ## A bill that's more than was paid

test "an order whose discount was dropped goes to a person, and is repaid once it's back" {
  var order = readme_dinner()
  order.statement.discounts.clear()
  Peers.add("A1", order)
  with_list("A1\n", () => {
    since = checkpoint()
    run = if each(true, false) { run_command(command) } else { run_with("A1 missing 1 x feteer") }
    expect run.exit_code == 1 and since.outgoing_calls("POST").is_empty()
    expect entry_in(run) == "A1: needs a person: 135.00 EGP was paid for a bill of 165.00 EGP"

    Peers.add("A1", readme_dinner())
    expect run_command(command).exit_code == 0 and Peers.returned("A1") == [3200, 800]
  })
}

test "a dropped payment needs a person, unless all or nothing arrived, or cash was paid" {
  voucher = paid_by(:voucher, 2700)
  (order, heading, back) = each(
    (dinner(2, 0, [voucher]), "needs a person: 27.00 EGP was paid for a bill of 135.00 EGP", 0),
    (dinner(2, 0, []), "needs a person: 0.00 EGP was paid for a bill of 135.00 EGP", 0),
    (dinner(0, 0, [voucher]), "repaid", 2700),
    (dinner(2, 1, [voucher]), "fine", 0),
    (dinner(2, 0, [paid_by(:cash, 9500)]), "fine", 0),
  )
  Peers.add("A1", order)
  with_list("A1\n", () => {
    expect run_command(command).stdout.starts_with("A1: {heading}\n")
    expect Peers.returned("A1").sum() == back
  })
}

test "an underpaid order is only settled by a ruling that nothing arrived" {
  Peers.add("A1", dinner(2, 0, [paid_by(:voucher, 2700)]))
  evidence = """
      billed 1 x feteer
      billed 2 x koshari
      paid 27.00 EGP by voucher (voucher-1)
    """
  with_list("A1\n", () => {
    set_peer("courier", :status(404))
    since = checkpoint()
    unruled = run_command(command)
    expect entry_in(unruled)
      == "A1: needs a person: the courier service has no record of the order\n{evidence}"

    partial = run_with("A1 missing 1 x feteer")
    expect entry_in(partial) == "A1: needs a person: 27.00 EGP was paid for a bill of 135.00 EGP"

    misfit = run_with("A1 missing 1 x pizza")
    expect entry_in(misfit) == "{does_not_fit}the bill has no pizza\n{evidence}"
    expect [unruled, partial, misfit].all(run => run.exit_code == 1)
    expect since.outgoing_calls("POST").is_empty()

    expect run_with("A1 missing everything").stdout.starts_with("A1: repaid\n")
    expect Peers.returned("A1") == [2700]
  })
}
