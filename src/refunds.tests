import ./records { RefundStatus }
import ./samples { paid_by }

fn ours(amount: Piasters, status: RefundStatus) -> Refund {
  Refund { key: key_for("A1", "card-1"), amount, status }
}

fn by_hand(amount: Piasters, status: RefundStatus) -> Refund {
  Refund { key: none, amount, status }
}

// 90 pounds by card, which has had these refunds, and 30 by voucher.
fn card_and_voucher(refunds: [Refund]) -> Payments {
  [Payment { ..paid_by(:card, 9000), refunds }, paid_by(:voucher, 3000)]
}

fn share(method: Method, amount: Piasters) -> Share {
  Share { payment: "{method.name}-1", method, amount }
}

// A plan that was begun with no ruling on an overcharge.
fn plan_of(loss: Piasters, shares: [Share], extra: Extra = 0) -> Plan {
  Plan { loss, shares, extra, overcharged: some([]) }
}

fn first_plan() -> Plan { plan_of(4000, [share(:card, 3000), share(:voucher, 1000)]) }

test "a loss goes back in proportion to how it was paid" {
  expect next_step(4000, card_and_voucher([]), none) == :send(first_plan(), first_plan().shares)
  expect next_step(0, card_and_voucher([]), none) == :settled
}

test "a share that the service lists isn't sent again, even without the earlier plan" {
  payments = card_and_voucher([ours(3000, each(RefundStatus.all))])
  earlier = if each(true, false) { some(first_plan()) } else { none }
  expect next_step(4000, payments, earlier) == :send(first_plan(), [share(:voucher, 1000)])
}

test "what someone else has refunded counts, unless it was declined" {
  expect next_step(7000, card_and_voucher([by_hand(6000, each(:done, :pending))]), none)
      is :send(_, unsent)
    and unsent == [share(:card, 500), share(:voucher, 500)]
  expect next_step(4000, card_and_voucher([by_hand(4000, :declined)]), none)
    == :send(first_plan(), first_plan().shares)
  expect next_step(4000, card_and_voucher([by_hand(5000, :done)]), none) == :settled
}

test "a refund with someone else's key isn't taken for this program's" {
  key = each("support-desk:77", "", "makegood", "MAKEGOOD:A1:card-1", "redo:makegood:A1:card-1")
  payments = card_and_voucher([Refund { key, amount: 3000, status: :done }])
  shares = [share(:card, 666), share(:voucher, 334)]
  expect next_step(4000, payments, none) == :send(plan_of(4000, shares), shares)
  expect unlisted(first_plan().shares, payments) == first_plan().shares
}

test "a payment can have refunds from this program and from someone else" {
  payments = card_and_voucher([by_hand(6000, :done), ours(500, :done)])
  expect next_step(7000, payments, none) is :send(_, unsent) and unsent == [share(:voucher, 500)]
}

test "an order isn't settled while a refund is pending or declined" {
  expect next_step(
    4000,
    card_and_voucher([by_hand(4000, :pending)]),
    none,
  ) fails Concern.refund_pending
  card = Payment { ..paid_by(:card, 9000), refunds: [ours(4000, :declined)] }
  expect next_step(4000, [card], none) fails Concern.refund_declined("card-1")
}

test "a person can finish what was declined" {
  payments = card_and_voucher([ours(3000, :declined), by_hand(4000, :done)])
  expect next_step(4000, payments, first_plan()) == :settled
}

test "nothing more is sent once the records no longer give the same plan" {
  expect next_step(each(0, 4001), card_and_voucher([]), first_plan()) fails Concern.records_changed
  expect next_step(
    4000,
    card_and_voucher([by_hand(100, :done)]),
    first_plan(),
  ) fails Concern.records_changed
  expect next_step(4000, card_and_voucher([ours(2999, :done)]), none) fails Concern.records_changed
}

test "a payment that has already had more than it paid needs a person" {
  expect next_step(0, card_and_voucher([by_hand(9001, :done)]), none) fails Concern.over_refunded(
    "card-1"
  )
}

test "this program's refunds count toward a payment's having had too much" {
  payments = card_and_voucher([ours(3000, each(:done, :pending)), by_hand(6001, :done)])
  expect next_step(4000, payments, first_plan()) fails Concern.over_refunded("card-1")
}

fn unsent_amounts(loss: Piasters, payments: Payments, excess: Piasters, named: [Id]) -> List<Int> {
  :send(_, unsent) =
    next_step(loss, payments, none, Overcharge { excess, payments: named }) else return []
  payments.map(payment => unsent.sum(share => if share.payment == payment.id {
    Int(share.amount)
  } else {
    0
  }))
}

test "an excess is allotted in the order of the ruling's lines, each up to what it paid" {
  payments = card_and_voucher([])
  expect unsent_amounts(4000, payments, 4000, ["card-1", "voucher-1"]) == [4000, 0]
  expect unsent_amounts(4000, payments, 4000, ["voucher-1", "card-1"]) == [1000, 3000]
  expect unsent_amounts(4800, payments, 4000, ["card-1", "voucher-1"]) == [4500, 300]
  expect unsent_amounts(4800, payments, 4000, ["voucher-1", "card-1"]) == [1800, 3000]
}

test "what others have refunded comes off an allotment, or else off the last of what's owed" {
  payments = card_and_voucher([by_hand(2500, each(:done, :pending)), by_hand(900, :declined)])
  expect unsent_amounts(4000, payments, 4000, ["card-1"]) == [1500, 0]
  expect unsent_amounts(4000, payments, 4000, ["voucher-1", "card-1"]) == [0, 1500]
  expect unsent_amounts(3450, payments, 1000, ["card-1"]) == [650, 300]
}

test "a later refund by hand isn't taken for a change in the ruling" {
  overcharged = Overcharge { excess: 3000, payments: ["card-1"] }
  plan = Plan { loss: 3000, shares: [share(:card, 3000)], overcharged: overcharged.payments }
  payments = card_and_voucher(
    each([ours(3000, :done), by_hand(500, :done)], [ours(3000, :declined), by_hand(3000, :done)])
  )
  expect next_step(3000, payments, plan, overcharged) == :settled
}

// A payment, with what someone else has refunded of it and what became of this program's share.
data Tender { refunded: u16, left: u16, fate: RefundStatus? }

test "a plan is in proportion to what's left, and is picked up wherever it was cut short" (
  tenders: List<Tender>,
  percent_owed: u8,
) {
  var payments = List<Payment>(), refunded = 0, left = 0
  for at, tender in tenders {
    amount = Int(tender.refunded) + tender.left
    refunds: List<Refund> = [by_hand(tender.refunded, :done), by_hand(amount, :declined)]
    payments.push(Payment { id: "p{at}", method: Method.all[at % 3], amount, refunds })
    refunded += tender.refunded
    left += tender.left
  }

  owed = left * Int(percent_owed % 101) / 100
  step = next_step(refunded + owed, payments, none)
  expect (step is :settled) == (owed == 0)
  :send(plan, _) = step else return

  var unsent = List<Share>(), is_all_done = true
  for at, tender in tenders {
    planned = plan.shares.filter(share => share.payment == payments[at].id)
    expect (planned.sum(share => share.amount) * left - owed * tender.left).abs() < left

    for share in planned {
      expect share.amount > 0 and share.method == payments[at].method
      if tender.fate is some(status) {
        payments[at].refunds.push(ours(share.amount, status))
      } else {
        unsent.push(share)
      }

      if tender.fate != some(:done) { is_all_done = false }
    }
  }

  if is_all_done {
    expect next_step(plan.loss, payments, plan) == :settled
  } else if unsent.is_empty() {
    expect next_step(plan.loss, payments, plan) fails Concern.refund_pending
      | Concern.refund_declined(_)
  } else {
    expect next_step(plan.loss, payments, plan) == :send(plan, unsent)
  }
}

// A payment, with what someone else has refunded of it, and where its line is in the ruling.
data Charge { refunded: u8, left: u8, line: u8? }

// The model hands out one piaster at a time.
test "what's owed goes to the allotments first, and the rest is in proportion to what's left" (
  charges: List<Charge>,
  percent_excess: u8,
  percent_lost: u8,
) {
  var payments = List<Payment>(), named = List<Int>()
  for at, charge in charges {
    amount = Int(charge.refunded) + charge.left
    refunds: List<Refund> = [by_hand(charge.refunded, :done)]
    payments.push(Payment { id: "p{at}", method: :card, amount, refunds })
    if charge.line is not none { named.push(at) }
  }

  named.sort_by(at => charges[at].line else 0)
  excess = named.sum(at => Int(payments[at].amount)) * Int(percent_excess % 101) / 100
  bill = payments.sum(payment => Int(payment.amount)) - excess
  loss = excess + bill * Int(percent_lost % 101) / 100

  var owed = max(loss - charges.sum(charge => Int(charge.refunded)), 0)
  var first = List.filled(charges.size, 0), allotted = 0
  for at in named {
    for piaster in 0..payments[at].amount {
      if allotted == excess { break }
      allotted += 1
      if piaster >= charges[at].refunded and owed > 0 {
        first[at] += 1
        owed -= 1
      }
    }
  }

  amounts = unsent_amounts(loss, payments, excess, named.map(at => payments[at].id))
  expect amounts.sum() == first.sum() + owed

  left = charges.sum(charge => Int(charge.left)) - first.sum()
  for at, amount in amounts {
    expect ((amount - first[at]) * left - owed * (charges[at].left - first[at])).abs()
      < max(left, 1)
    expect first[at] <= amount <= charges[at].left
  }
}

// ## Rounding up

fn rounded_plan() -> Plan {
  plan_of(3934, [share(:card, 3000), share(:voucher, 1000)], extra: 66)
}

fn unrounded_plan() -> Plan { plan_of(3934, [share(:card, 2950), share(:voucher, 984)]) }

test "a loss is rounded up once, and that amount is split" {
  (loss, extra) = each((3901, 99), (3934, 66), (3999, 1), (4000, 0))
  plan = Plan { ..rounded_plan(), loss, extra }
  expect next_step(loss, card_and_voucher([]), none, round_up: true) == :send(plan, plan.shares)
  expect next_step(0, card_and_voucher([]), none, round_up: true) == :settled
}

test "the extra stops at what was paid" {
  (loss, extra) = each((4350, 0), (4334, 16))
  plan = plan_of(loss, [share(:card, 4350)], extra)
  expect next_step(loss, [paid_by(:card, 4350)], none, round_up: true) == :send(plan, plan.shares)
}

test "the largest loss can be rounded up" {
  payments: Payments = [paid_by(:card, 1_000_000_000), paid_by(:cash, 1_000_000_000)]
  expect next_step(999_999_901, payments, none, round_up: true) is :send(plan, _)
    and plan.shares == [share(:card, 500_000_000), share(:cash, 500_000_000)]
}

test "others' refunds count toward the rounded amount, and leave no extra if they cover the loss" {
  nearly = card_and_voucher([by_hand(3933, each(:done, :pending)), by_hand(100, :declined)])
  expect next_step(3934, nearly, none, round_up: true) is :send(plan, _)
    and plan == plan_of(3934, [share(:card, 42), share(:voucher, 25)], extra: 66)

  amount = each(3934, 3950, 4000)
  done = card_and_voucher([by_hand(amount, :done)])
  expect next_step(3934, done, none, round_up: true) == :settled
  pending = card_and_voucher([by_hand(amount, :pending)])
  expect next_step(3934, pending, none, round_up: true) fails Concern.refund_pending
}

test "a plan that was begun is kept, with or without the option" {
  plan = each(rounded_plan(), unrounded_plan())
  round_up = each(true, false)
  expect next_step(3934, card_and_voucher([]), plan, none, round_up) == :send(plan, plan.shares)

  payments = card_and_voucher([ours(plan.shares[0].amount, :done)])
  expect next_step(3934, payments, plan, none, round_up) == :send(plan, [plan.shares[1]])
}

test "without the earlier plan, the option follows the refunds that were begun" {
  plan = each(rounded_plan(), unrounded_plan())
  payments = card_and_voucher([ours(plan.shares[0].amount, :done)])
  expect next_step(3934, payments, none, round_up: true) == :send(plan, [plan.shares[1]])
  if plan.extra > 0 {
    expect next_step(3934, payments, none) fails Concern.records_changed
  }
}

test "a loss that changes counts as changed records, even if it rounds to the same pound" {
  expect next_step(
    each(3935, 4000),
    card_and_voucher([]),
    rounded_plan(),
    round_up: true,
  ) fails Concern.records_changed
}

test "payments that can no longer hold the extra count as changed records" {
  expect next_step(3934, [paid_by(:card, 3950)], rounded_plan()) fails Concern.records_changed
}

test "a person can finish a rounded order by covering its true loss" {
  payments = card_and_voucher([ours(3000, :done), by_hand(934, :done)])
  expect next_step(3934, payments, rounded_plan()) == :settled
}

test "a rounded overcharge that moves counts as changed records, even once it's repaid" {
  to_card = Overcharge { excess: 2950, payments: ["card-1"] }
  shares = [share(:card, 2983), share(:voucher, 17)]
  plan = Plan { loss: 2950, shares, extra: 50, overcharged: to_card.payments }
  expect next_step(2950, card_and_voucher([]), none, to_card, true) == :send(plan, plan.shares)

  payments: Payments = [
    Payment { ..paid_by(:card, 9000), refunds: [ours(2983, :done)] },
    Payment { ..paid_by(:voucher, 3000), refunds: [ours(17, :done)] },
  ]
  expect next_step(2950, payments, plan, to_card) == :settled

  to_voucher = Overcharge { excess: 2950, payments: ["voucher-1"] }
  for begun in [plan, Plan { ..plan, overcharged: none }] {
    expect next_step(2950, payments, begun, to_voucher) fails Concern.records_changed
  }
}

test "a loss of nothing gets no extra, whatever the journal has" {
  plan = Plan { loss: 0, shares: [share(:card, 99)], extra: 99 }
  expect next_step(0, [paid_by(:card, 99)], plan) == :settled
}

// ## Orders that a person finishes

// A payment, with a refund by hand that's pending as the program's refunds begin, and the payment
// that it's made to if it's then declined.
data Purse { pending: u8, left: u16, is_overcharged: Bool, moves_to: u8? }

test "an order is settled just when its present loss is covered, wherever refunds by hand end up" (
  purses: [Purse; 3],
  percents: [u8; 2],
  growth: u8?,
  round_up: Bool,
) {
  var payments = List<Payment>(), named = List<Id>(), capacity = 0
  for at, purse in purses {
    amount = Int(purse.pending) + purse.left
    refunds: List<Refund> = [by_hand(purse.pending, :pending)]
    payments.push(Payment { id: "p{at}", method: :card, amount, refunds })
    if purse.is_overcharged {
      named.push(payments[at].id)
      capacity += amount
    }
  }

  paid = payments.sum(payment => Int(payment.amount))
  excess = capacity * Int(percents[0] % 101) / 100
  overcharged = if excess > 0 { some(Overcharge { excess, payments: named }) } else { none }
  loss = excess + (paid - excess) * Int(percents[1] % 101) / 100
  if purses.sum(purse => Int(purse.pending)) >= loss { return }

  :send(plan, _) = next_step(loss, payments, none, overcharged, round_up) else panic("some is owed")
  for edit payment in payments {
    for share in plan.shares.filter(share => share.payment == payment.id) {
      payment.refunds.push(ours(share.amount, :done))
    }
  }

  for at, purse in purses {
    payments[at].refunds[0].status = :done
    if purse.moves_to is some(to) and room_in(payments[to % 3]) >= purse.pending {
      payments[at].refunds[0].status = :declined
      payments[to % 3].refunds.push(by_hand(purse.pending, :done))
    }
  }

  present_loss = min(loss + (growth else 0), paid)
  for at in 0..3 {
    short = present_loss - payments.sum(payment => total_done(payment))
    if short <= 0 { break }

    expect next_step(present_loss, payments, plan, overcharged) fails Concern.records_changed
    payments[at].refunds.push(by_hand(min(short, room_in(payments[at])), :done))
  }

  expect next_step(present_loss, payments, plan, overcharged) == :settled

  from_older_journal = Plan { ..plan, overcharged: none }
  expect next_step(present_loss, payments, from_older_journal, overcharged) == :settled
}

fn room_in(payment: Payment) -> Int {
  payment.amount - payment.refunds.sum(refund => unless_declined(refund))
}
