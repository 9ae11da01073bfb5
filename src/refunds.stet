// Decides which refunds an order still needs. A plan follows from the order's records, any ruling
// and `--round-up`, however much of it has been carried out. The last two can differ between runs,
// so the journal keeps the plan, and a later run only picks it up if it still fits.
import ./concern { Concern }
import ./money { Piasters }
import ./overcharge { Overcharge }
import ./records { Id, Method, Payment, Payments, Refund }

// The part of a loss, and of any extra, that goes back to one payment.
pub data Share { payment: Id, method: Method, amount: Piasters }

// What goes back beyond a loss, to round it up.
pub type Extra = Int where 0 <= it < 100

pub data Plan {
  loss: Piasters,
  shares: List<Share>,
  extra: Extra = 0,
  overcharged: List<Id>? = none,  // how the journal spells `ruling()`
}

// What was ruled about an overcharge when a plan was begun. An older journal didn't record that.
type PlannedRuling = no_overcharge | overcharged(payments: List<Id>) | unrecorded

fn Plan.ruling(self) -> PlannedRuling {
  named = @overcharged else return :unrecorded
  if named.is_empty() { :no_overcharge } else { :overcharged(named) }
}

// `unsent` has the plan's shares that the payment service doesn't list.
pub type Step = settled | send(plan: Plan, unsent: List<Share>)

const key_prefix = "makegood:"

// Every attempt at a share has the same key, in every run. An id can't contain a colon.
pub fn key_for(order: Id, payment: Id) -> Text {
  claim result == "makegood:{order}:{payment}" and result.starts_with("makegood:")

  "{key_prefix}{order}:{payment}"
}

fn is_ours(refund: Refund) -> Bool {
  claim result == has_our_key(refund)

  refund.key is some(key) and is_our_key(key)
}

pub fn is_our_key(key: Str) -> Bool { key.starts_with(key_prefix) }

// The prefix is spelled out again, since the refunds of earlier runs keep the keys that they had.
pub spec fn has_our_key(refund: Refund) -> Bool {
  refund.key is some(key) and key.starts_with("makegood:")
}

// What has gone back to a payment, or is on its way.
pub spec fn committed(payment: Payment) -> Int {
  payment.refunds.sum(refund => if refund.status is :declined { 0 } else { refund.amount })
}

spec fn from_others(payment: Payment) -> Int {
  payment.refunds.sum(refund => if has_our_key(refund) or refund.status is :declined {
    0
  } else {
    refund.amount
  })
}

pub spec fn completed(payment: Payment) -> Int {
  payment.refunds.sum(refund => if refund.status is :done { refund.amount } else { 0 })
}

// The share goes to a payment that has room for it, and that has had no refund from this program.
pub spec fn is_safe(share: Share, payments: [Payment]) -> Bool {
  any payment in payments {
    payment.id == share.payment
      and committed(payment) + share.amount <= payment.amount
      and not payment.refunds.any(refund => has_our_key(refund))
  }
}

// The extra is under a pound, and stops at the first whole pound or at all that was paid.
pub spec fn is_rounded_up(plan: Plan, payments: [Payment]) -> Bool {
  0 <= plan.extra < 100
    and plan.loss + plan.extra
      == min((plan.loss + 99) / 100 * 100, payments.sum(payment => payment.amount))
}

// `earlier` is the plan that refunds were begun under, if any were, and then `round_up` is ignored.
// Fails with a Concern if the order isn't settled and there's nothing safe to send.
pub fn next_step(
  loss: Piasters,
  payments: Payments,
  earlier: Plan?,
  overcharge: Overcharge? = none,
  round_up: Bool = false,
) -> Step {
  require loss <= payments.sum(payment => payment.amount)

  claim if succeeds and result is :settled { payments.sum(payment => completed(payment)) >= loss }

  claim if succeeds and loss == 0 { result is :settled }

  // A loss that's covered needs nobody, unless it shrank, the ruling on an overcharge has changed,
  // or a payment has had too much.
  claim if payments.sum(payment => completed(payment)) >= loss
      and (earlier?.loss else 0) <= loss
      and (overcharge is none or earlier is none or earlier?.overcharged == overcharge?.payments)
      and every payment in payments { committed(payment) <= payment.amount } {
    succeeds
  }

  // **Never more than was paid,** counting refunds that anyone else has made.
  claim if succeeds and result is :send(_, unsent) {
    (every share in unsent { is_safe(share, payments) }) and every i in 0..unsent.size {
      every j in 0..i { unsent[i].payment != unsent[j].payment }
    }
  }

  // Nor more than was lost, apart from the extra.
  claim if succeeds and result is :send(plan, unsent) {
    payments.sum(payment => committed(payment)) + unsent.sum(share => share.amount)
      <= loss + plan.extra
  }

  // The plan is for all of the loss and the extra that others haven't refunded, and never changes
  // once it's begun.
  claim if succeeds and result is :send(plan, unsent) {
    plan.loss == loss
      and plan.shares.sum(share => share.amount) + payments.sum(payment => from_others(payment))
        == loss + plan.extra
      and (every share in unsent { plan.shares.has(share) })
      and (earlier is none or earlier == plan)
  }

  // A new plan only has an extra on request, and if others have left some of the loss to refund.
  claim if succeeds and result is :send(plan, _) and earlier is none and plan.extra != 0 {
    round_up
      and payments.sum(payment => from_others(payment)) < loss
      and is_rounded_up(plan, payments)
  }

  // Nor is the request ignored, unless this program's refunds have begun.
  claim if succeeds and result is :send(plan, _) and earlier is none and round_up {
    is_rounded_up(plan, payments)
      or any payment in payments { payment.refunds.any(refund => has_our_key(refund)) }
  }

  // A loss that has had no refund yet is always taken up, and all of its plan is sent.
  claim if loss > 0
      and earlier is none
      and every payment in payments { payment.refunds.is_empty() } {
    succeeds and result is :send(plan, unsent) and unsent == plan.shares
  }

  refuse_over_refunded(payments)
  is_covered = covers(payments, loss)
  if earlier is some(begun) {
    has_changed =
      begun.loss > loss or (is_covered and has_overcharge_moved(begun, payments, overcharge))
    if has_changed { fail Concern.records_changed }
  }

  if loss == 0 or (is_covered and earlier is none) { return :settled }

  // A plan that fits is carried out to its last share. Failing that, only the loss matters.
  extra = earlier?.extra else if round_up { extra_for(loss, payments, overcharge) } else { 0 }
  match fitting_plan(loss, extra, payments, earlier, overcharge) {
    some((plan, unsent)) if not unsent.is_empty() => :send(plan, unsent)
    _ if is_covered => :settled
    some(_) => fail what_holds_up(payments)
    none => fail Concern.records_changed
  }
}

// `payments` have the service's reply for each of the plan's shares. Fails with a Concern unless
// those leave the order repaid.
pub fn confirm_repaid(plan: Plan, payments: [Payment]) {
  claim if succeeds { payments.sum(payment => completed(payment)) >= plan.loss }

  refuse_over_refunded(payments)
  if covers(payments, plan.loss) { return }

  for share in plan.shares {
    answered = payments.first_where(payment => payment.id == share.payment)
    if answered.map(payment => ours_in_any_status(payment)) != Int(share.amount) {
      fail Concern.records_changed
    }
  }

  fail what_holds_up(payments)
}

fn refuse_over_refunded(payments: [Payment]) {
  for payment in payments {
    if ours_done_or_pending(payment) + others_done_or_pending(payment) > payment.amount {
      fail Concern.over_refunded(payment.id)
    }
  }
}

// The refunds that are done, whoever made them, come to at least the loss.
pub fn covers(payments: [Payment], loss: Piasters) -> Bool {
  claim result == (payments.sum(payment => completed(payment)) >= loss)
  claim if loss == 0 { result }

  payments.sum(payment => total_done(payment)) >= loss
}

// Returns the plan for these records, and its shares that they don't list. Returns none if that
// isn't the earlier plan, or if this program's refunds so far don't follow it.
fn fitting_plan(
  loss: Piasters,
  extra: Extra,
  payments: Payments,
  earlier: Plan?,
  overcharge: Overcharge?,
) -> (Plan, List<Share>)? {
  claim if result is some((_, unsent)) {
    (every share in unsent { is_safe(share, payments) })
      and (unsent.is_empty() or payments.sum(payment => from_others(payment)) < loss + extra)
  }

  claim if result is some((plan, _)) and earlier is none {
    plan.loss == loss and plan.extra == extra
  }

  due = try with_extra(loss, extra, payments)
  amounts = divide(due, payments, overcharge)
  var shares = List<Share>(), unsent = List<Share>()
  for at, payment in payments {
    invariant every share in unsent { is_safe(share, payments) }
    invariant every share in unsent {
      any j in 0..at { payments[j].id == share.payment }
    }

    invariant every i in 0..unsent.size {
      every j in 0..i { unsent[i].payment != unsent[j].payment }
    }

    invariant unsent.is_empty() or amounts.sum() > 0
    invariant payments[..at].sum(seen => committed(seen)) + unsent.sum(share => share.amount)
      <= payments[..at].sum(seen => from_others(seen)) + amounts[..at].sum()

    invariant shares.sum(share => share.amount) == amounts[..at].sum()
    invariant every share in unsent { shares.has(share) }
    invariant if every payment in payments { payment.refunds.is_empty() } { unsent == shares }

    share = Share { payment: payment.id, method: payment.method, amount: amounts[at] }
    if share.amount > 0 { shares.push(share) }

    if has_ours(payment) {
      if ours_in_any_status(payment) != share.amount { return none }
    } else if share.amount > 0 {
      unsent.push(share)
    }
  }

  if earlier is some(begun) {
    return if begun.loss == loss and begun.shares == shares { (begun, unsent) } else { none }
  }

  (Plan { loss, shares, extra, overcharged: some(overcharge?.payments else []) }, unsent)
}

// Returns what takes a loss to the next whole pound, or to all that was paid if that's less.
fn extra_for(loss: Piasters, payments: [Payment], overcharge: Overcharge?) -> Extra {
  proved require loss <= payments.sum(payment => payment.amount)
  claim loss + result == min((loss + 99) / 100 * 100, payments.sum(payment => payment.amount))
    or (result == 0 and payments.sum(payment => from_others(payment)) >= loss)
    or (result == 0
      and any payment in payments { payment.refunds.any(refund => has_our_key(refund)) })

  if payments.sum(payment => others_done_or_pending(payment)) >= loss { return 0 }
  if was_begun_with(divide(loss, payments, overcharge), payments) { return 0 }

  paid: Int = payments.sum(payment => payment.amount)
  min(loss.round_up(100), paid) - loss
}

// Even if the journal has no plan, the service may list refunds that this program began.
fn was_begun_with(amounts: [Piasters], payments: [Payment]) -> Bool {
  claim if result {
    any payment in payments { payment.refunds.any(refund => has_our_key(refund)) }
  }

  for at, payment in payments {
    if has_ours(payment) and ours_in_any_status(payment) != amounts[at] { return false }
  }

  payments.any(payment => has_ours(payment))
}

// Returns none if the payments can't hold that much, as when they've changed since it was planned.
fn with_extra(loss: Piasters, extra: Extra, payments: [Payment]) -> Piasters? {
  if loss + extra > payments.sum(payment => payment.amount) { return none }
  Piasters.of(loss + extra)
}

// `due` is a loss with any extra. Divides the part of it that others haven't refunded among the
// payments. An overcharge comes first, and the rest is in proportion to what's then left of each.
// So a voucher never turns into money on a card, or the other way around.
fn divide(due: Piasters, payments: [Payment], overcharge: Overcharge?) -> List<Piasters> {
  proved require due <= payments.sum(payment => payment.amount)
  claim result.size == payments.size
  claim every at, payment in payments { from_others(payment) + result[at] <= payment.amount }
  claim result.sum() == max(due - payments.sum(payment => from_others(payment)), 0)

  by_others: Int = payments.sum(payment => others_done_or_pending(payment))
  owed = max(due - by_others, 0)
  first = toward_overcharge(owed, payments, overcharge)
  room = List.filled_by(
    payments.size,
    at => Piasters(payments[at].amount - others_done_or_pending(payments[at]) - first[at]),
  )

  rest = money.split(owed - first.sum(), room)
  List.filled_by(payments.size, at => Piasters(first[at] + rest[at]))
}

// Allots the excess to the named payments in turn, and returns how much of `owed` each payment gets
// for its allotment.
fn toward_overcharge(
  owed: Piasters,
  payments: [Payment],
  overcharge: Overcharge?,
) -> List<Piasters> {
  claim result.size == payments.size and result.sum() <= owed
  claim every at, payment in payments {
    result[at] <= max(payment.amount - from_others(payment), 0)
  }

  var amounts = List<Piasters>.filled(payments.size, 0)
  ruled = overcharge else return amounts

  var unallotted = ruled.excess
  for id in ruled.payments {
    at = payments.find_where(payment => payment.id == id) else panic("the ruling fits the order")
    allotment = min(unallotted, payments[at].amount)
    unallotted -= allotment
    unreturned = max(allotment - others_done_or_pending(payments[at]), 0)
    amounts[at] = min(unreturned, owed - amounts.sum())
  }

  amounts
}

// A new ruling can move an overcharge to another payment, which changes a plan's split and not its
// loss.
fn has_overcharge_moved(begun: Plan, payments: [Payment], overcharge: Overcharge?) -> Bool {
  claim if overcharge is none or begun.overcharged == overcharge?.payments { not result }

  ruled = overcharge else return false
  match begun.ruling() {
    :no_overcharge => false
    :overcharged(named) => has_moved_from(named, begun, payments, ruled)
    :unrecorded => seems_to_have_moved(begun, payments, ruled)
  }
}

// A refund by hand that moves changes the split too, so the ruling itself has to make a difference.
fn has_moved_from(named: [Id], begun: Plan, payments: [Payment], ruled: Overcharge) -> Bool {
  if named == ruled.payments { return false }

  amounts = divide_again(begun, payments, ruled) else return false
  listed = named.filter(id => payments.any(payment => payment.id == id))
  divide_again(begun, payments, Overcharge { ..ruled, payments: listed }) != amounts
    and has_share_shifted(begun, payments, amounts, leeway: 0)
}

// With no earlier ruling to compare, this allows for all of others' refunds to have moved, and then
// for a piaster of rounding.
fn seems_to_have_moved(begun: Plan, payments: [Payment], ruled: Overcharge) -> Bool {
  amounts = divide_again(begun, payments, ruled) else return false
  by_others = begun.loss + begun.extra - amounts.sum()
  has_share_shifted(begun, payments, amounts, leeway: if by_others > 0 { by_others + 1 } else { 0 })
}

// Returns what each payment would get if the plan were made now, or none if the total would differ,
// as it does after a further refund by hand.
fn divide_again(begun: Plan, payments: [Payment], ruled: Overcharge) -> List<Piasters>? {
  amounts = divide(try with_extra(begun.loss, begun.extra, payments), payments, ruled)
  if amounts.sum() == begun.shares.sum(share => share.amount) { amounts } else { none }
}

fn has_share_shifted(begun: Plan, payments: [Payment], amounts: [Piasters], leeway: Int) -> Bool {
  begun.shares.any(share => {
    payments.find_where(payment => payment.id == share.payment) is not some(at)
      or (amounts[at] - share.amount).abs() > leeway
  })
}

fn what_holds_up(payments: [Payment]) -> Concern {
  for payment in payments {
    if payment.refunds.any(refund => is_ours(refund) and refund.status is :declined) {
      return :refund_declined(payment.id)
    }
  }

  :refund_pending
}

// Returns the shares that these payments show no sign of.
pub fn unlisted(shares: [Share], payments: [Payment]) -> List<Share> {
  shares.filter(
    share => not payments.any(payment => payment.id == share.payment and has_ours(payment))
  )
}

fn has_ours(payment: Payment) -> Bool {
  claim result or committed(payment) == from_others(payment)

  payment.refunds.any(refund => is_ours(refund))
}

// These add up a payment's refunds. The claims use the spec functions above, which are kept apart
// so that one slip can't change both.
fn total_done(payment: Payment) -> Int {
  payment.refunds.sum(refund => if refund.status is :done { refund.amount } else { 0 })
}

fn ours_in_any_status(payment: Payment) -> Int {
  claim committed(payment) <= from_others(payment) + result

  payment.refunds.sum(refund => if is_ours(refund) { refund.amount } else { 0 })
}

fn ours_done_or_pending(payment: Payment) -> Int {
  payment.refunds.sum(refund => if is_ours(refund) { unless_declined(refund) } else { 0 })
}

fn others_done_or_pending(payment: Payment) -> Int {
  claim result == from_others(payment)

  payment.refunds.sum(refund => if is_ours(refund) { 0 } else { unless_declined(refund) })
}

fn unless_declined(refund: Refund) -> Piasters {
  if refund.status is :declined { 0 } else { refund.amount }
}
