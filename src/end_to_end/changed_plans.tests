// Rulings and refunds by hand that change after an order's refunds have begun.
import tasks
import server/scenarios {
  Behavior, Peers, checkpoint, read_file, run_command, set_peer, set_peer_behavior, wait,
  write_file,
}
import ../fakes { FakeServices }
import ../records { Payment, Refund }
import ../samples { Order, odd_readme_dinner, paid_by, readme_dinner, twice_paid_dinner }
import ./harness {
  Trouble, command, entry_in, records_changed, refund_card_by_hand, rounding, run_with, with_list,
}

with scenarios
with Peers = FakeServices {}

// ## Rulings that change

test "a plan binds even if all of it was refused, and its own ruling finishes it" {
  Peers.add("A1", readme_dinner())
  for payment in ["card-1", "voucher-1"] { Peers.next_errors[payment] = 401 }
  with_list("A1\n", () => {
    set_peer("courier", :status(404))
    expect run_with("A1 missing 1 x feteer").exit_code == 1 and Peers.returned("A1") == [0, 0]

    since = checkpoint()
    changed = run_with("A1 missing everything")
    expect changed.exit_code == 1 and since.outgoing_calls("POST").is_empty()
    expect entry_in(changed) == """
      A1: needs a person: the records have changed since refunds began
        lost 135.00 EGP, for 1 x feteer, 2 x koshari
        unconfirmed 32.00 EGP to the card (card-1)
        unconfirmed 8.00 EGP to the voucher (voucher-1)
      """

    finished = run_with("A1 missing 1 x feteer")
    expect finished.stdout.starts_with("A1: repaid\n") and finished.stderr.count("waiting") == 1
    expect Peers.returned("A1") == [3200, 800]
  })
}

// What the sources say of the feteer in one run. The koshari arrived.
type Story = agreed | disputed | unclosed | unrecorded

// What the person says is missing, and what that cost.
table Verdict | line: Str                | cost: Int {
  silent      | ""                       | 4000
  nothing     | "A1 missing nothing"     | 0
  feteer      | "A1 missing 1 x feteer"  | 4000
  koshari     | "A1 missing 1 x koshari" | 4000
  everything  | "A1 missing everything"  | 13_500
}

table Blame | lines: Str {
  neither   | ""
  first     | "A1 overcharged card-1"
  second    | "A1 overcharged card-2"
  both      | "A1 overcharged card-2\nA1 overcharged card-1"
}

data Hearing { story: Story, verdict: Verdict, blame: Blame, trouble: Trouble }
type Hearings = List<Hearing> where it.size <= 4

// The fake also checks that no payment is refunded twice, or gets back more than it paid.
test "however rulings change, money only goes on the first one that settles the order" (
  hearings: Hearings,
  is_paid_twice: Bool,
) {
  set_time_limit(120s)
  Peers.add("A1", if is_paid_twice { twice_paid_dinner(feteer: 0) } else { readme_dinner() })
  with_list("A1\n", () => {
    var first_loss: Int? = none
    for hearing in hearings {
      var order = copy Peers.orders["A1"]
      order.ticket.handed_over["feteer"] = if hearing.story is :disputed { 1 } else { 0 }
      order.trip.is_closed = hearing.story is not :unclosed
      Peers.add("A1", order)
      set_peer("courier", if hearing.story is :unrecorded { :status(404) } else { :ok })
      behavior = Behavior { path: "/orders/A1/refunds", response: hearing.trouble.response }
      set_peer_behavior("payment", behavior, optional: true)

      is_arrival_settled = if hearing.story is :agreed {
        hearing.verdict is :silent | :feteer
      } else {
        hearing.verdict is not :silent
      }

      is_settled = is_arrival_settled and is_paid_twice == (hearing.blame is not :neither)
      lost = hearing.verdict.cost + if is_paid_twice { 13_500 } else { 0 }
      is_first = is_settled and first_loss is none
      if is_first and lost > 0 { first_loss = lost }

      since = checkpoint()
      run = run_with("{hearing.verdict.line}\n{hearing.blame.lines}")
      back = Peers.returned("A1").sum()
      expect back <= (first_loss else 0)
      if is_first and hearing.trouble is :untroubled { expect run.exit_code == 0 }
      if run.exit_code == 0 { expect is_settled and back == lost }
      if not is_settled or first_loss != lost { expect since.outgoing_calls("POST").is_empty() }
    }
  })
}

// Each of these rulings gives a different split, so the refunds have to follow just one.
const rival_rulings: List<Text> = [
  "A1 missing 1 x feteer\nA1 overcharged card-2",
  "A1 missing 1 x feteer\nA1 overcharged card-1",
  "A1 missing nothing\nA1 overcharged card-1",
]

fn with_rival_rulings(race: fn()) {
  var order = twice_paid_dinner(feteer: 0)
  order.ticket.handed_over["feteer"] = 1
  Peers.add("A1", order)
  with_list("A1\n", () => {
    for at, ruling in rival_rulings { write_file("ruling-{at}", ruling) }
    race()

    set_peer("payment", :ok)
    settled = [0, 1, 2].filter(at => run_command("{command} --rulings ruling-{at}").exit_code == 0)
    wait(5m)  // Any request that's still on its way lands in this time.
    expect settled.size == 1
    expect Peers.returned("A1") == [[4000, 13_500], [13_500, 4000], [13_500, 0]][settled[0]]
  })
}

test "after kills, power cuts and lost calls, a new ruling doesn't add to the old one's refunds" {
  with_rival_rulings(() => {
    _ = simulate(() => run_command("{command} --rulings ruling-2"))
  })
}

test "three people can start at once with different rulings" {
  with_rival_rulings(() => {
    set_peer("payment", :flaky(30))
    _ = simulate(
      only: [],
      () => tasks.map_index(3, at => run_command("{command} --rulings ruling-{at}")),
    )
  })
}

// ## Orders that a person finishes

// README.md's order, which was charged again on card-2. 10 pounds by hand to card-1 are pending.
fn recharged_dinner() -> Order {
  var order = readme_dinner()
  order.statement.payments.push(Payment { ..paid_by(:card, 13_500), id: "card-2" })
  order.with_refund(Refund { key: "desk-1", amount: 1000, status: :pending })
}

fn move_hand_refund_to_voucher() {
  var order = copy Peers.orders["A1"]
  order.statement.payments[0].refunds[0].status = :declined
  moved = Refund { key: "desk-2", amount: 1000, status: :done }
  Peers.add("A1", order.with_refund(moved, to: "voucher-1"))
}

test "a refund by hand that moves to another payment isn't taken for a ruling that moved" {
  Peers.add("A1", recharged_dinner())
  with_list("A1\n", () => {
    expect run_with("A1 overcharged card-2").exit_code == 1
    expect Peers.returned("A1") == [2352, 648, 13_500]

    if each(false, true) {
      // An older journal doesn't have the ruling.
      record = read_file("journal/A1.json") else panic("refunds have begun")
      older = record.replace(`,"overcharged":["card-2"]`, "")
      expect older != record
      write_file("journal/A1.json", older)
    }

    move_hand_refund_to_voucher()
    since = checkpoint()
    run = run_with("A1 overcharged card-2")
    expect run.exit_code == 0 and run.stdout.starts_with("A1: repaid\n")

    // This is another ruling, but it leaves the overcharge where it was.
    expect run_with("A1 overcharged card-2\nA1 overcharged card-1") == run

    moved = run_with("A1 overcharged card-1\nA1 overcharged card-2")
    expect moved.stdout.starts_with(records_changed) and since.outgoing_calls("POST").is_empty()
  })
}

const feteer_and_koshari = "A1 missing 1 x feteer\nA1 missing 1 x koshari"

test "a loss that grew is sent nothing more, and is repaid once a person has covered it" {
  Peers.add("A1", readme_dinner())
  (by_hand, is_covered) = each((4000, true), (3999, false))
  with_list("A1\n", () => {
    set_peer("courier", :status(404))
    expect run_with("A1 missing 1 x feteer").exit_code == 0

    since = checkpoint()
    expect run_with(feteer_and_koshari).stdout.starts_with(records_changed)

    refund_card_by_hand(by_hand)
    run = run_with(feteer_and_koshari)
    expect since.outgoing_calls("POST").is_empty()
    if is_covered {
      expect run.exit_code == 0 and entry_in(run) == """
        A1: repaid
          on a person's ruling
          lost 80.00 EGP, for 1 x feteer, 1 x koshari
          returned 32.00 EGP to the card (card-1)
          returned 40.00 EGP to the card (card-1)
          returned 8.00 EGP to the voucher (voucher-1)
        """
    } else {
      expect run.exit_code == 1 and run.stdout.starts_with(records_changed)
    }
  })
}

test "a loss that grew as its overcharge moved is repaid once a person has covered it" {
  Peers.add("A1", twice_paid_dinner(feteer: 0))
  with_list("A1\n", () => {
    set_peer("courier", :status(404))
    _ = run_with("A1 missing 1 x feteer\nA1 overcharged card-2")
    expect Peers.returned("A1") == [4000, 13_500]

    since = checkpoint()
    changed = "{feteer_and_koshari}\nA1 overcharged card-1"
    expect run_with(changed).stdout.starts_with(records_changed)

    refund_card_by_hand(4000)
    run = run_with(changed)
    expect run.exit_code == 0 and since.outgoing_calls("POST").is_empty()
    expect entry_in(run) == """
      A1: repaid
        on a person's ruling
        lost 215.00 EGP, for 1 x feteer, 1 x koshari, an overcharge of 135.00 EGP
        returned 40.00 EGP to the card (card-1)
        returned 40.00 EGP to the card (card-1)
        returned 135.00 EGP to the card (card-2)
      """
  })
}

test "a rounded order whose loss grew doesn't show its extra" {
  Peers.add("A1", odd_readme_dinner())
  with_list("A1\n", () => {
    set_peer("courier", :status(404))
    write_file("rulings", "A1 missing 1 x feteer")
    expect run_command("{rounding} --rulings rulings").stdout.contains("rounded up by 0.66 EGP")

    refund_card_by_hand(8667 - 4400)
    account = run_with(feteer_and_koshari).stdout
    expect account.starts_with("A1: repaid\n") and account.contains("  lost 86.67 EGP")
    expect not account.contains("rounded")
  })
}

test "a loss that shrank counts as changed records, though it's covered" {
  Peers.add("A1", readme_dinner())
  with_list("A1\n", () => {
    set_peer("courier", :status(404))
    expect run_with(feteer_and_koshari).exit_code == 0 and Peers.returned("A1").sum() == 8000
    expect run_with("A1 missing 1 x feteer").stdout.starts_with(records_changed)
  })
}
