// Runs with and without --round-up.
import tasks
import server/scenarios {
  Peers, checkpoint, run_command, set_peer, start_command, wait, write_file,
}
import ../fakes { FakeServices }
import ../records { Payment, Refund }
import ../samples { Order, dinner, odd_dinner, odd_readme_dinner, paid_by, readme_dinner }
import ./harness {
  command, entry_in, expect_repeats_were_checked, payment_calls, records_changed,
  refund_card_by_hand, repaid_entry, rounding, with_list,
}

with scenarios
with Peers = FakeServices {}

const rounded_entry = """
  A1: repaid
    lost 43.34 EGP, for 1 x feteer
    rounded up by 0.66 EGP
    returned 35.20 EGP to the card (card-1)
    returned 8.80 EGP to the voucher (voucher-1)
  """

const unrounded_entry = """
  A1: repaid
    lost 43.34 EGP, for 1 x feteer
    returned 34.67 EGP to the card (card-1)
    returned 8.67 EGP to the voucher (voucher-1)
  """

test "the first run decides whether an order is rounded up" {
  Peers.add("A1", odd_readme_dinner())
  (first, second, entry) =
    each((rounding, command, rounded_entry), (command, rounding, unrounded_entry))
  with_list("A1\n", () => {
    run = run_command(first)
    expect run.exit_code == 0 and entry_in(run) == entry

    since = checkpoint()
    expect run_command(second) == run and since.outgoing_calls("POST").is_empty()
  })
}

test "a rounded order that's cut short is finished by a run without the option" {
  Peers.add("A1", odd_readme_dinner())
  Peers.next_errors["voucher-1"] = 0  // The request is lost.
  with_list("A1\n", () => {
    first = start_command(rounding)
    wait(1s)
    first.signal(:kill)
    _ = first.wait_for_exit(1s)
    expect Peers.returned("A1") == [3520, 0]

    since = checkpoint()
    run = run_command(command)
    expect run.exit_code == 0 and entry_in(run) == rounded_entry
    expect run.stderr.contains("waiting 45s") and payment_calls(since) == "GET GET POST"
  })
}

test "an order that was begun in a journal from before --round-up keeps its amounts" {
  refund = Refund { key: "makegood:A1:card-1", amount: 3467, status: :done }
  Peers.add("A1", odd_readme_dinner().with_refund(refund))
  with_list("A1\n", () => {
    card = `{"payment": "card-1", "method": "card", "amount": 3467}`
    voucher = `{"payment": "voucher-1", "method": "voucher", "amount": 867}`
    plan = "\{\"loss\": 4334, \"shares\": [{card}, {voucher}]\}"
    write_file("journal/A1.json", "\{\"plan\": {plan}, \"outstanding\": [{voucher}]\}")
    expect entry_in(run_command(each(command, rounding))) == unrounded_entry
  })
}

test "a refund by hand counts toward the rounded amount" {
  Peers.add("A1", odd_readme_dinner())
  refund_card_by_hand(2900)
  with_list("A1\n", () => {
    expect entry_in(run_command(rounding)) == """
      A1: repaid
        lost 43.34 EGP, for 1 x feteer
        rounded up by 0.66 EGP
        returned 29.00 EGP to the card (card-1)
        returned 11.25 EGP to the card (card-1)
        returned 3.75 EGP to the voucher (voucher-1)
      """
  })
}

test "a loss that was covered by hand gets no extra" {
  Peers.add("A1", odd_readme_dinner())
  refund_card_by_hand(4334)
  with_list("A1\n", () => {
    since = checkpoint()
    expect entry_in(run_command(rounding)) == """
      A1: repaid
        lost 43.34 EGP, for 1 x feteer
        returned 43.34 EGP to the card (card-1)
      """
    expect since.outgoing_calls("POST").is_empty()
  })
}

test "an overcharge is rounded up along with the rest of the loss" {
  card = paid_by(:card, 14_500)
  Peers.add("A1", odd_dinner([card, Payment { ..card, id: "card-2" }]))
  with_list("A1\n", () => {
    write_file("rulings", "A1 overcharged card-2")
    for run in [rounding, command] {
      expect entry_in(run_command("{run} --rulings rulings")) == """
        A1: repaid
          on a person's ruling
          lost 188.34 EGP, for 1 x feteer, an overcharge of 145.00 EGP
          rounded up by 0.66 EGP
          returned 44.00 EGP to the card (card-1)
          returned 145.00 EGP to the card (card-2)
        """
    }
  })
}

test "a loss of whole pounds, of nothing or of all that was paid gets no extra" {
  Peers.add("A1", readme_dinner())
  Peers.add("A2", dinner(2, 1, [paid_by(:card, 13_500)]))
  var undelivered = dinner(0, 0, [paid_by(:card, 13_550)])
  undelivered.statement.delivery_fee = 1550
  Peers.add("A3", undelivered)
  with_list("A1\nA2\nA3\n", () => {
    expect run_command(rounding).stdout == repaid_entry("A1") + """
      A2: fine
      A3: repaid
        lost 135.50 EGP, for 1 x feteer, 2 x koshari
        returned 135.50 EGP to the card (card-1)
      3 orders: 2 repaid, 1 fine, 0 needing a person

      """
  })
}

test "an order that needs a person shows its extra, unless it has no loss or changed records" {
  Peers.add("A1", odd_readme_dinner())
  Peers.next_errors["card-1"] = 403
  with_list("A1\n", () => {
    expect entry_in(run_command(rounding)) == """
      A1: needs a person: the payment service refused a request, with 403
        lost 43.34 EGP, for 1 x feteer
        rounded up by 0.66 EGP
        returned 8.80 EGP to the voucher (voucher-1)
        unconfirmed 35.20 EGP to the card (card-1)
      """

    set_peer("courier", :status(401))
    unassessed = run_command(rounding).stdout
    expect not unassessed.contains("lost") and not unassessed.contains("rounded")

    set_peer("courier", :ok)
    refund_card_by_hand(100)
    changed = run_command(rounding).stdout
    expect changed.starts_with("{records_changed}  lost 43.34") and not changed.contains("rounded")
  })
}

// The card's share of 43.55 covers the loss, so the voucher's 0.45 is all extra.
fn small_voucher_dinner() -> Order { odd_dinner([paid_by(:card, 14_352), paid_by(:voucher, 148)]) }

const covered_by_card = """
  A1: repaid
    lost 43.34 EGP, for 1 x feteer
    rounded up by 0.66 EGP
    returned 43.55 EGP to the card (card-1)
  """

test "a share that holds only extra is checked and repeated like any other" {
  Peers.add("A1", small_voucher_dinner())
  Peers.next_errors["voucher-1"] = 503
  with_list("A1\n", () => {
    since = checkpoint()
    expect entry_in(run_command(rounding))
      == "{covered_by_card}\n  returned 0.45 EGP to the voucher (voucher-1)"
    expect payment_calls(since) == "GET POST POST GET POST"
    expect_repeats_were_checked(since, "A1")
  })
}

test "an order is repaid while only extra is held up, and a later run sends that once" {
  Peers.add("A1", small_voucher_dinner())
  (status, options) = each((403, ""), (503, "--time-limit 1s"))
  Peers.next_errors["voucher-1"] = status
  unconfirmed = "{covered_by_card}\n  unconfirmed 0.45 EGP to the voucher (voucher-1)"
  with_list("A1\n", () => {
    set_peer("courier", :slow(2s))
    since = checkpoint()
    for run in [run_command("{rounding} {options}"), run_command("{command} --time-limit 1s")] {
      expect run.exit_code == 0 and entry_in(run) == unconfirmed
    }

    card_only = copy Peers.orders["A1"]
    expect run_command(command).exit_code == 0 and Peers.returned("A1") == [4355, 45]
    expect_repeats_were_checked(since, "A1")

    Peers.add("A1", card_only)  // The service forgets it.
    expect entry_in(run_command(rounding)) == unconfirmed and Peers.returned("A1") == [4355, 0]
  })
}

test "a share that holds only extra isn't sent after a refund by hand" {
  Peers.add("A1", small_voucher_dinner())
  Peers.next_errors["voucher-1"] = 403
  with_list("A1\n", () => {
    _ = run_command(rounding)
    refund_card_by_hand(each(1, 45))
    since = checkpoint()
    expect run_command(rounding).exit_code == 0 and payment_calls(since) == "GET"
  })
}

test "an order is repaid if a share that holds only extra is declined or pending" {
  Peers.add("A1", odd_dinner([paid_by(:card, 148), paid_by(:voucher, 14_352)]))
  Peers.card_refund_status = each(:declined, :pending)
  with_list("A1\n", () => {
    for _ in 0..2 {
      run = run_command(rounding)
      expect run.exit_code == 0 and Peers.returned("A1") == [0, 4356]
      expect run.stdout.contains("  {Peers.card_refund_status.name} 0.44 EGP to the card")
    }
  })
}

// One run, what's refunded by hand before it, and the payment whose refund it has trouble with.
data Attempt { round_up: Bool, by_hand: u16?, is_card_troubled: Bool, error: RefundError? }
type Attempts = List<Attempt> where it.size <= 4

table RefundError | status: Int {
  unsent          | 0
  refused         | 403
}

test "however the option comes and goes, an order gets what its first run planned" (
  attempts: Attempts,
  voucher: u8,
  is_all_lost: Bool,
) {
  set_time_limit(120s)

  // A customer who got nothing has lost all that they paid, which leaves no room for an extra.
  lost = 4334
  paid = if is_all_lost { lost } else { 14_500 }
  payments = [paid_by(:card, paid - Int(voucher) * 4), paid_by(:voucher, Int(voucher) * 4)]
  Peers.add("A1", if is_all_lost { dinner(0, 0, payments) } else { odd_dinner(payments) })
  with_list("A1\n", () => {
    var due: Int? = none, is_rounded = false, has_changed = false
    for attempt in attempts {
      unreturned =
        min(lost - Peers.returned("A1").sum(), payments[0].amount - Peers.returned("A1")[0])
      if attempt.by_hand is some(amount) and unreturned > 0 {
        refund_card_by_hand(min(Int(amount) + 1, unreturned))
        has_changed = due is not none
      }

      before = Peers.returned("A1").sum()
      if due is none {
        is_rounded = attempt.round_up and before < lost and not is_all_lost
        due = if is_rounded { 4400 } else { lost }
      }

      Peers.next_errors.clear()
      if attempt.error is some(error) {
        Peers.next_errors[if attempt.is_card_troubled { "card-1" } else { "voucher-1" }] =
          error.status
      }

      run = run_command(if attempt.round_up { rounding } else { command })
      back = Peers.returned("A1").sum()
      expect back <= (due else 0) and (run.exit_code == 0) == (back >= lost)
      if has_changed {
        expect back == before
      } else if attempt.error is not some(:refused) {
        expect back == due
      }

      is_changed = run.stdout.starts_with(records_changed)
      expect is_changed == (has_changed and back < lost)
      expect run.stdout.contains("rounded up by 0.66 EGP") == (is_rounded and not is_changed)
    }
  })
}

// The order ends with all of its rounded amounts or all of its unrounded ones, and says which.
fn with_rival_options(race: fn()) {
  Peers.add("A1", small_voucher_dinner())
  with_list("A1\n", () => {
    race()

    set_peer("payment", :ok)
    run = run_command(command)
    wait(5m)  // Any request that's still on its way lands in this time.
    expect run.exit_code == 0
    expect Peers.returned("A1")
      == if run.stdout.contains("rounded") { [4355, 45] } else { [4289, 45] }
  })
}

test "after kills, power cuts and lost calls, dropping the option doesn't mix two plans" {
  with_rival_options(() => { _ = simulate(() => run_command(rounding)) })
}

test "two people can start at once, with and without the option" {
  with_rival_options(() => {
    set_peer("payment", :flaky(30))
    _ = simulate(only: [], () => tasks.map([rounding, command], run => run_command(run)))
  })
}
