// The journal remembers every refund, so that one that's no longer listed isn't paid again.
import server/scenarios {
  Peers, checkpoint, main_host, read_file, run_command, set_peer, start_command, wait, write_file,
}
import ../concern { Service }
import ../fakes { FakeServices }
import ../records { Refund, RefundStatus }
import ../samples { card_dinner, card_dinner_with, short_dinner }
import ./harness {
  command, entry_in, payment_calls, refund_card_by_hand, refunds_unknown, set_refunds,
  total_mentioned, vanished, with_list,
}

with scenarios
with Peers = FakeServices {}

// ## Refunds that the service stops listing

test "a refund by hand isn't paid again when the service falls behind during a run" {
  Peers.add("A1", card_dinner_with(Refund { key: none, amount: 4000, status: :pending }))
  with_list("A1\n", () => {
    process = start_command(command)
    wait(10s)
    Peers.add("A1", card_dinner())
    code = process.wait_for_exit(10m)
    expect Peers.returned("A1") == [0] and code == 1
  })
}

test "a refund that this journal never sent isn't paid again when the service forgets it" {
  Peers.add("A1", card_dinner())
  with_list("A1\n", () => {
    if each(true, false) {
      // This program's own attempt is refused, which is why a person steps in.
      Peers.next_errors["card-1"] = 403
      expect run_command(command).exit_code == 1
    }

    key = each<Text?>(none, "desk:7", "makegood:A1:card-1")
    Peers.add("A1", card_dinner_with(Refund { key, amount: 4000, status: :done }))
    expect run_command(command).exit_code == 0

    Peers.add("A1", card_dinner())
    account = run_command(command).stdout
    expect Peers.returned("A1") == [0] and account.starts_with(vanished)
  })
}

test "a refund that was listed while another service was down isn't repeated" {
  Peers.add("A1", card_dinner())
  with_list("A1\n", () => {
    set_refunds(:late(5s))
    since = checkpoint()
    process = start_command(command)
    wait(30s)

    service = each("restaurant", "courier")
    set_peer(service, :down)
    wait(40s)  // The payment service lists the refund at the first check, but not at the second.
    set_peer(service, :ok)
    set_peer("payment", :ok)
    Peers.add("A1", card_dinner())
    code = process.wait_for_exit(10m)
    expect since.outgoing_calls("POST").size == 1 and code == 1
  })
}

test "two refunds that look the same are both remembered" {
  refund = Refund { key: none, amount: 2000, status: :done }
  Peers.add("A1", card_dinner_with(refund).with_refund(refund))
  with_list("A1\n", () => {
    expect run_command(command).exit_code == 0

    Peers.add("A1", card_dinner_with(refund))
    expect run_command(command).stdout.starts_with(vanished) and Peers.returned("A1") == [2000]
  })
}

test "a pending refund by hand that's then declined hasn't vanished" {
  key = each<Text?>(none, "desk-1", "")
  Peers.add("A1", card_dinner_with(Refund { key, amount: 4000, status: :pending }))
  with_list("A1\n", () => {
    expect run_command(command).exit_code == 1

    Peers.add("A1", card_dinner_with(Refund { key, amount: 4000, status: :declined }))
    expect run_command(command).exit_code == 0 and Peers.returned("A1") == [4000]
  })
}

test "a declined refund by hand isn't taken for the second try that looks like it" {
  declined = card_dinner_with(Refund { key: none, amount: 4000, status: :declined })
  Peers.add("A1", declined)
  with_list("A1\n", () => {
    set_peer("courier", :status(401))
    expect run_command(command).exit_code == 1

    // The service shows only the second try, and then only the first.
    set_peer("courier", :ok)
    second_try = Refund { key: none, amount: 4000, status: each(:done, :pending) }
    Peers.add("A1", card_dinner_with(second_try))
    _ = run_command(command)

    Peers.add("A1", declined)
    account = run_command(command).stdout
    expect Peers.returned("A1") == [0] and account.starts_with(vanished)
  })
}

test "a refund by hand that was done isn't taken for a declined one that looks like it" {
  Peers.add("A1", card_dinner_with(Refund { key: none, amount: 4000, status: :done }))
  with_list("A1\n", () => {
    expect run_command(command).exit_code == 0

    Peers.add("A1", card_dinner_with(Refund { key: none, amount: 4000, status: :declined }))
    account = run_command(command).stdout
    expect Peers.returned("A1") == [0] and account.contains("  unconfirmed 40.00 EGP")
  })
}

const declined_after_done = """
  A1: needs a person: the payment service no longer lists a refund that it had accepted
    lost 40.00 EGP, for 1 x feteer
    declined 40.00 EGP to the card (card-1)
    unconfirmed 40.00 EGP to the card (card-1)
  """

test "a refund that was done counts as unlisted while it's listed as declined, whatever its key" {
  key = each<Text?>("desk-1", "", none, "makegood:A1:card-1")
  done = card_dinner_with(Refund { key, amount: 4000, status: :done })
  Peers.add("A1", done)
  with_list("A1\n", () => {
    since = checkpoint()
    repaid = run_command(command)
    expect repaid.exit_code == 0 and repaid.stdout.count("returned") == 1

    Peers.add("A1", card_dinner_with(Refund { key, amount: 4000, status: :declined }))
    run = run_command(command)
    expect since.outgoing_calls("POST").is_empty()
    expect run.exit_code == 1 and entry_in(run) == declined_after_done

    Peers.add("A1", done)
    expect run_command(command) == repaid
  })
}

test "a repaid order needs a person while a refund by hand that it counted is declined or gone" {
  desk = Refund { key: "desk-1", amount: 1000, status: :done }
  ours = Refund { key: "makegood:A1:card-1", amount: 3000, status: :done }
  entry = """
    A1: needs a person: the records have changed since refunds began
      lost 40.00 EGP, for 1 x feteer
      returned 30.00 EGP to the card (card-1)
    """
  declined = "\n  declined 10.00 EGP to the card (card-1)"
  unconfirmed = "\n  unconfirmed 10.00 EGP to the card (card-1)"
  Peers.add("A1", card_dinner_with(desk))
  with_list("A1\n", () => {
    expect run_command(command).stdout.starts_with("A1: repaid\n")
    expect Peers.orders["A1"].statement.payments[0].refunds == [desk, ours]

    since = checkpoint()
    Peers.add("A1", card_dinner_with(ours).with_refund(Refund { ..desk, status: :declined }))
    second = run_command(command)
    expect second.exit_code == 1 and entry_in(second) == entry + declined + unconfirmed

    Peers.add("A1", card_dinner_with(ours))
    third = run_command(command)
    expect third.exit_code == 1 and entry_in(third) == entry + unconfirmed

    Peers.add("A1", card_dinner_with(ours).with_refund(desk))
    expect run_command(command).stdout.starts_with("A1: repaid\n")
    expect since.outgoing_calls("POST").is_empty()
  })
}

test "a pending second try doesn't stand in for a done refund that's listed as declined" {
  refund = Refund { key: each<Text?>("desk-1", "", none), amount: 2000, status: :done }
  Peers.add("A1", card_dinner_with(refund))
  with_list("A1\n", () => {
    set_peer("courier", :status(401))
    expect run_command(command).exit_code == 1

    set_peer("courier", :ok)
    declined = card_dinner_with(Refund { ..refund, status: :declined })
    Peers.add("A1", declined.with_refund(Refund { ..refund, status: :pending }))
    account = run_command(command).stdout
    expect Peers.returned("A1") == [0] and account.starts_with(vanished)
    expect total_mentioned(account) == 4000
  })
}

test "a refund that this program made is known to be done from its reply" {
  Peers.add("A1", card_dinner())
  with_list("A1\n", () => {
    expect run_command(command).exit_code == 0

    refund = Refund { key: "makegood:A1:card-1", amount: 4000, status: :declined }
    Peers.add("A1", card_dinner_with(refund))
    expect entry_in(run_command(command)) == declined_after_done
  })
}

test "a run goes no further with an order whose refunds it can't save" {
  Peers.add("A1", card_dinner_with(Refund { key: none, amount: 4000, status: :pending }))
  with_list("A1\n", () => {
    write_file("journal/placeholder", "")
    main_host().edit_disk(disk => disk.free_bytes = 0)
    since = checkpoint()
    expect run_command(command).stdout.starts_with("A1: needs a person: the journal can't be used")
    expect payment_calls(since) == "GET"
  })
}

test "an entry doesn't go by what the journal couldn't save" {
  refund = Refund { key: none, amount: 4000, status: :done }
  Peers.add("A1", card_dinner_with(refund))
  with_list("A1\n", () => {
    expect run_command(command).exit_code == 0

    // Once it was saved, this would count as a second refund, and the first as unconfirmed.
    Peers.add("A1", card_dinner_with(Refund { ..refund, status: :pending }))
    main_host().edit_disk(disk => disk.free_bytes = 0)
    entry = entry_in(run_command(command))
    expect entry.starts_with("A1: needs a person: the journal can't be used")
    expect entry.lines()[1..] == ["  pending 40.00 EGP to the card (card-1)"]
  })
}

// Later releases read this file, and so does an earlier one after a rollback.
test "an order's file in the journal keeps its layout" {
  Peers.add("A1", card_dinner_with(Refund { key: none, amount: 700, status: :declined }))
  with_list("A1\n", () => {
    expect run_command(command).exit_code == 0

    by_hand = `{"payment":"card-1","method":"card","amount":700}`
    share = `{"payment":"card-1","method":"card","amount":4000}`
    ours = `{"payment":"card-1","method":"card","key":"makegood:A1:card-1","amount":4000}`
    expect read_file("journal/A1.json")
      == "\{\"plan\":\{\"loss\":4000,\"shares\":[{share}],\"extra\":0,\"overcharged\":[]\},"
        + "\"outstanding\":[],\"seen\":[{by_hand},{ours}],\"done\":[{ours}],"
        + "\"declined\":[{by_hand}],\"keeps_keyed_done\":true\}"
  })
}

test "a record with no list of what was seen still stops a repeat" {
  Peers.add("A1", card_dinner())
  with_list("A1\n", () => {
    share = `{"payment": "card-1", "method": "card", "amount": 4000}`
    plan = "\{\"loss\": 4000, \"shares\": [{share}]\}"
    write_file("journal/A1.json", "\{\"plan\": {plan}, \"outstanding\": []\}")
    expect run_command(command).stdout.starts_with(vanished) and Peers.returned("A1") == [0]
  })
}

// An older journal has this for a refund with a key, whatever its status was.
fn write_older_record(key: Str) {
  seen = "\{\"payment\": \"card-1\", \"method\": \"card\", \"key\": \"{key}\", \"amount\": 4000\}"
  write_file("journal/A1.json", "\{\"outstanding\": [], \"seen\": [{seen}], \"done\": []\}")
}

test "a refund by hand that an older journal may have seen done isn't paid again" {
  key = each("desk-1", "")
  Peers.add("A1", card_dinner_with(Refund { key, amount: 4000, status: :declined }))
  with_list("A1\n", () => {
    write_older_record(key)
    expect entry_in(run_command(command)) == declined_after_done and Peers.returned("A1") == [0]

    refund_card_by_hand(4000)
    expect run_command(command).exit_code == 0
  })
}

test "this program's own declined refund is still just declined, in an older journal" {
  key = "makegood:A1:card-1"
  Peers.add("A1", card_dinner_with(Refund { key, amount: 4000, status: :declined }))
  with_list("A1\n", () => {
    write_older_record(key)
    expect entry_in(run_command(command)) == """
      A1: needs a person: the refund to card-1 was declined
        lost 40.00 EGP, for 1 x feteer
        declined 40.00 EGP to the card (card-1)
      """
  })
}

// What's different about one run. `forgotten` picks among the refunds that the service has shown,
// since no program could allow for one that it never heard of.
data Shift { by_hand: HandRefund?, forgotten: [Bool; 4], down: Service?, is_card_refused: Bool }
data HandRefund { is_whole: Bool, status: RefundStatus }
type Shifts = List<Shift> where it.size <= 5

// A refund that was really made, whether or not the service lists it.
data Made { payment: Text, refund: Refund, was_shown: Bool }

fn total_back(ledger: [Made]) -> Int {
  ledger.filter(made => made.refund.status is not :declined).sum(made => made.refund.amount)
}

// Runs the command once for A1, which has lost 40 pounds, and adds what it pays to the ledger.
fn work(shift: Shift, edit ledger: List<Made>) -> Text {
  owed = 4000 - total_back(ledger)
  if shift.by_hand is some(hand) and owed > 0 {
    refund = if hand.is_whole {
      Refund { key: none, amount: owed, status: hand.status }
    } else {
      Refund { key: "desk:{ledger.size}", amount: min(owed, 500), status: hand.status }
    }

    ledger.push(Made { payment: "card-1", refund, was_shown: false })
  }

  var order = short_dinner()
  for at, made in ledger {
    // No program could notice a refund being swapped for a new one that's exactly the same.
    has_new_twin = ledger.any(other => not other.was_shown and other.refund == made.refund)
    if not (made.was_shown and shift.forgotten[at % 4]) or has_new_twin {
      order = order.with_refund(made.refund, to: made.payment)
    }
  }

  Peers.add("A1", order)
  Peers.next_errors.clear()
  if shift.is_card_refused { Peers.next_errors["card-1"] = 403 }
  for service in Service.all {
    set_peer(service.name, if shift.down == service { :status(401) } else { :ok })
  }

  account = run_command(command).stdout
  for at, payment in Peers.orders["A1"].statement.payments {
    for refund in payment.refunds[order.statement.payments[at].refunds.size..] {
      ledger.push(Made { payment: payment.id, refund, was_shown: true })
    }
  }

  if shift.down is not some(:payment) {
    for edit made in ledger { made.was_shown = true }
  }

  account
}

test "nobody gets back more than they lost, whoever refunds and whatever the service forgets" (
  shifts: Shifts,
) {
  set_time_limit(120s)
  with_list("A1\n", () => {
    var ledger = List<Made>(), is_smooth = true
    for shift in shifts {
      _ = work(shift, edit ledger)
      expect total_back(ledger) <= 4000

      // Nor is a refund held back for no reason.
      if shift.is_card_refused or shift.forgotten.has(true) { is_smooth = false }
      if is_smooth and shift.down is none { expect total_back(ledger) == 4000 }
    }
  })
}

table HandKey | key: Str? {
  keyless     | none
  blank       | ""
  named       | "desk-1"
}

// For each run, the status that's listed for each of two refunds by hand.
type Listings = List<[RefundStatus; 2]> where it.size <= 4

test "a refund that was seen done isn't paid again, whatever statuses follow" (
  keys: [HandKey; 2],
  is_whole: Bool,
  listings: Listings,
) {
  set_time_limit(120s)
  amounts: [Int; 2] = [1000, if is_whole { 3000 } else { 500 }]
  with_list("A1\n", () => {
    var was_done = [false; 2], ours = List<Refund>()
    for statuses in listings {
      var order = card_dinner(), gone = 0, is_any_reversed = false
      for at, status in statuses {
        order = order.with_refund(Refund { key: keys[at].key, amount: amounts[at], status })
        if status is :done { was_done[at] = true }
        if was_done[at] or status is :pending { gone += amounts[at] }
        if was_done[at] and status is :declined { is_any_reversed = true }
      }

      for refund in ours { order = order.with_refund(refund) }
      Peers.add("A1", order)
      run = run_command(command)
      sent = copy Peers.orders["A1"].statement.payments[0].refunds[2 + ours.size..]
      total_sent = sent.sum(refund => Int(refund.amount))
      expect sent.is_empty() or (gone + total_sent == 4000 and not is_any_reversed)
      expect run.exit_code == 0 or total_mentioned(run.stdout) >= gone

      // Nor is the rest held back, if keys tell the refunds from any others.
      if ours.is_empty() and not is_any_reversed and not keys.has(:keyless) {
        expect gone + total_sent == 4000
      }

      ours.extend(sent)
    }
  })
}

// ## Handing an order to a person

test "a person is told when the order's refunds couldn't be read" {
  Peers.add("A1", card_dinner_with(Refund { key: none, amount: 4000, status: :pending }))
  with_list("A1\n", () => {
    if each(true, false) {
      write_file("journal/A1.json", "\{")
    } else {
      set_peer("payment", :status(each(404, 503)))
    }

    expect run_command(command).stdout.contains(refunds_unknown)
  })
}

test "a person is told which refund the service has stopped listing" {
  Peers.add("A1", card_dinner_with(Refund { key: none, amount: 4000, status: :done }))
  with_list("A1\n", () => {
    expect run_command(command).exit_code == 0

    Peers.add("A1", card_dinner())
    expect run_command(command).stdout == """
      A1: needs a person: the payment service no longer lists a refund that it had accepted
        lost 40.00 EGP, for 1 x feteer
        unconfirmed 40.00 EGP to the card (card-1)
      1 order: 0 repaid, 0 fine, 1 needing a person

      """
  })
}

test "an order that's handed over shows all that has gone back, or says that it can't" (
  shifts: Shifts,
  damaged_from: u8,
) {
  set_time_limit(120s)
  with_list("A1\n", () => {
    var ledger = List<Made>()
    for at, shift in shifts {
      is_damaged = at >= damaged_from % 8
      if is_damaged { write_file("journal/A1.json", "\{") }

      account = work(shift, edit ledger)
      is_unknown = account.contains(refunds_unknown)
      expect is_unknown or total_mentioned(account) >= total_back(ledger)
      if is_unknown { expect is_damaged or shift.down is some(:payment) }
    }
  })
}
