// One check of one order, which takes it from the services' records to its entry in the account.
import ./account { Entry, Findings, Outcome }
import ./concern { Concern }
import ./delivery
import ./journal { Journal, Record }
import ./loss { Evidence, Loss }
import ./records { Id, Payment, Payments }
import ./refunds { Plan, Share }
import ./rulings { Ruling, Rulings, ruling_on }
import ./services { Services }
import ./sightings

// What all of a run's checks work with.
pub data Run { apis: Services, log: Journal, rulings: Rulings, round_up: Bool }

// `may_repeat` says that any earlier request for this order has had its whole wait.
pub fn Run.check(self, order: Id, may_repeat: Bool) -> Entry {
  claim result.order == order
  claim result.outcome is :needs_person(_)
    or any Run.make_good(order: checked) returned outcome {
      checked == order and outcome == result.outcome
    }

  var findings = Findings { has_ruling: @rulings.has(order) }
  outcome = @make_good(order, may_repeat, edit findings) catch reason {
    Outcome.needs_person(reason)
  }

  Entry { order, outcome, findings }
}

// Decides from what the services say now, and sends each missing refund once. Each step adds what
// it learns to `findings`, so that the entry has that even if a later step fails.
fn Run.make_good(self, order: Id, may_repeat: Bool, edit findings: Findings) -> Outcome {
  // Money only moves if the sources have just agreed or a person has ruled on what's missing, and
  // the payment has room for it.
  claim before Services.refund(_, refunded, share) {
    refunded == order
      and any Services.gather(_, asked, _) returned reading {
        asked == order
          and reading is :whole(evidence)
          and is_agreed_or_ruled(order, evidence, @rulings)
          and refunds.is_safe(share, evidence.statement.payments)
      }
  }

  // What's sent is a share of the plan that was last saved, and that plan is for the loss that the
  // records show. With everyone's refunds so far, all that it has outstanding fits in that loss
  // and its extra.
  claim before Services.refund(_, _, share) {
    last Journal.save(_, saved, record) returned _
      and saved == order
      and record.plan is some(plan)
      and plan.shares.has(share)
      and record.outstanding.has(share)
      and any Services.gather(_, _, _) returned reading {
        reading is :whole(evidence)
          and loss.assess(evidence, ruling_on(order, @rulings)) returns lost
          and plan.loss == lost.amount
          and evidence.statement.payments.sum(payment => refunds.committed(payment))
              + record.outstanding.sum(owed => owed.amount)
            <= lost.amount + plan.extra
      }
  }

  // A new plan has no extra, unless this run was asked to round up, and then it has just that.
  claim before Journal.save(_, _, record) {
    last Journal.load(_, _) returned earlier
      and if earlier.plan is none and record.plan is some(plan) and plan.extra != 0 {
        @round_up
          and any Services.gather(_, _, _) returned reading {
            refunds.is_rounded_up(plan, reading.payments())
          }
      }
  }

  // There's one reading of the records, and no payment gets two requests on the strength of it.
  claim Services.gather.calls.size <= 1
  claim before Services.refund(_, _, share) { is_untried(share.payment) }

  // A repeat needs a round that allows it, and a share that the journal still has in doubt.
  claim before Services.refund(_, _, share) {
    last Journal.load(_, loaded) returned earlier
      and loaded == order
      and if earlier.plan is not none { may_repeat and earlier.outstanding.has(share) }
  }

  // Nothing is sent unless the records still list every refund that the journal has seen, and each
  // one that it has seen done still counts toward the loss.
  claim before Services.refund(_, _, _) {
    last Journal.load(_, _) returned earlier
      and any Services.gather(_, _, _) returned reading {
        earlier.history.is_still_listed_in(reading.payments())
      }
  }

  // A refund that's new to the journal, or newly done, leads to a save, whatever the other services
  // answered.
  claim after Journal.load(_, _) returned earlier {
    Journal.save called
      or every Services.gather(_, _, _) returned reading {
        earlier.history.knows_all_in(reading.payments())
      }
  }

  // Every save has all the refunds that were seen before, and all those that were just listed. Any
  // that has been done is saved as done.
  claim before Journal.save(_, _, record) {
    last Journal.load(_, _) returned earlier
      and record.history.keeps_all_of(earlier.history)
      and any Services.gather(_, _, _) returned reading {
        record.history.knows_all_in(reading.payments())
      }
  }

  // No save changes a plan that was begun, or puts a share back among the outstanding ones.
  claim before Journal.save(_, saved, record) {
    saved == order
      and last Journal.load(_, _) returned earlier
      and if earlier.plan is not none {
        record.plan == earlier.plan
          and every share in record.outstanding { earlier.outstanding.has(share) }
      }
  }

  // An order is only closed if the sources agree or a person has ruled on what's missing, and the
  // refunds that are done cover its loss.
  claim if succeeds {
    any Services.gather(_, asked, _) returned reading {
      asked == order
        and reading is :whole(evidence)
        and is_agreed_or_ruled(order, evidence, @rulings)
        and loss.assess(evidence, ruling_on(order, @rulings)) returns lost
        and findings.loss == lost
        and evidence.statement.payments.sum(payment => refunds.completed(payment)) + done_by_reply()
          >= lost.amount
        and findings.payments is some(reported)
        and reported.sum(payment => refunds.completed(payment)) >= lost.amount
        and (result is :fine) == (lost.amount == 0)
    }
  }

  ruling = ruling_on(order, @rulings)
  evidence = @read_records(order, ruling, edit findings)
  lost = find_loss(evidence, ruling, edit findings)
  payments = evidence.statement.payments
  match decide(lost, payments, findings.record, @round_up, may_repeat) {
    :close => if lost.amount == 0 { :fine } else { :repaid(none) }
    :hold(plan, reason) => held_up(reason, plan, payments)
    :send(plan, unsent) => @carry_out(order, plan, unsent, payments, edit findings)
  }
}

// Reads the journal and asks the services. The refunds that are listed are remembered even if a
// source gives no answer.
fn Run.read_records(self, order: Id, ruling: Ruling, edit findings: Findings) -> Evidence {
  findings.record = @log.load(order)
  reading = @apis.gather(order, needs_both: ruling.missing is not none)
  @remember(order, reading.payments(), edit findings)
  match take reading {
    :whole(evidence) => evidence
    :statement_only(_, reason) => fail reason
  }
}

// The entry shows the loss, or else the evidence if a ruling could settle it.
fn find_loss(evidence: Evidence, ruling: Ruling, edit findings: Findings) -> Loss {
  lost = loss.assess(evidence, ruling) catch reason {
    if reason.calls_for_a_ruling() { findings.evidence = evidence }
    fail reason
  }

  findings.loss = lost
  lost
}

type Decision = close | hold(Plan, Concern) | send(Plan, unsent: List<Share>)

// The records say which shares are due, and the journal says whether they're safe to send yet.
fn decide(
  lost: Loss,
  payments: Payments,
  record: Record,
  round_up: Bool,
  may_repeat: Bool,
) -> Decision {
  vanished = record.history.vanished(payments)
  credible = sightings.without_declined(payments, vanished)
  step = refunds.next_step(lost.amount, credible, record.plan, lost.overcharge, round_up)
  :send(plan, unsent) = step else return :close

  // Money that the service no longer lists may still have reached the customer.
  if not vanished.is_empty() { return :hold(plan, :refund_vanished) }

  if record.plan is not none {
    if not unsent.all(share => record.outstanding.has(share)) {
      return :hold(plan, :refund_vanished)
    }

    // An earlier attempt that isn't listed yet may still be on its way.
    if not may_repeat { return :hold(plan, :refund_unconfirmed) }
  }

  :send(plan, unsent)
}

// Saves the plan, sends its unsent shares, and goes by the replies.
fn Run.carry_out(
  self,
  order: Id,
  plan: Plan,
  unsent: [Share],
  take payments: List<Payment>,
  edit findings: Findings,
) -> Outcome {
  proved require are_for_different_payments(unsent)

  // This saves even a plan that was just loaded, since an earlier save may not have been synced.
  @save(order, Record { ..findings.record, plan, outstanding: unsent }, edit findings)
  failure = send_shares(@apis, order, unsent, edit payments)
  @remember(order, payments, edit findings)
  if failure is some(reason) { return held_up(reason, plan, payments) }

  refunds.confirm_repaid(plan, payments)
  :repaid(none)
}

// A share that didn't go leaves the order to a person, unless all that's missing is extra.
fn held_up(reason: Concern, plan: Plan, payments: [Payment]) -> Outcome {
  if plan.extra == 0 or not refunds.covers(payments, plan.loss) { fail reason }
  :repaid(reason)
}

// Saves the refunds that these payments list, so that none is paid again if the service stops
// listing it. If that fails, so does the order, since a later round wouldn't know of them.
fn Run.remember(self, order: Id, payments: [Payment], edit findings: Findings) {
  findings.payments = payments
  updated = Record {
    ..findings.record,
    outstanding: refunds.unlisted(findings.record.outstanding, payments),
    history: findings.record.history.updated(payments),
  }

  if updated != findings.record { @save(order, updated, edit findings) }
}

// The findings only take on a record once the journal has it.
fn Run.save(self, order: Id, take record: Record, edit findings: Findings) {
  @log.save(order, record)
  findings.record = record
}

// Adds each refund that the service answers with to its payment. One that fails doesn't hold up the
// rest, and the failure is returned.
fn send_shares(apis: Services, order: Id, shares: [Share], edit payments: [Payment]) -> Concern? {
  proved require are_for_different_payments(shares)
  claim before Services.refund(_, _, share) { is_untried(share.payment) }
  claim payments.sum(payment => refunds.completed(payment))
    <= (old payments).sum(payment => refunds.completed(payment)) + done_by_reply()

  var failure: Concern? = none
  for done, share in shares {
    // Without this, the proof that no payment is asked twice is a long search, which can fail.
    invariant every later in done..shares.size { is_untried(shares[later].payment) }
    invariant payments.sum(payment => refunds.completed(payment))
      <= (old payments).sum(payment => refunds.completed(payment)) + done_by_reply()

    refund = apis.refund(order, share) catch reason {
      Log.line("makegood: refunding {share.payment} for {order}: {reason.describe()}")

      // A refund that may have gone through has to be checked, whatever became of the others.
      if failure is not some(:no_answer(_, _)) { failure = reason }
      continue
    }

    if payments.find_where(payment => payment.id == share.payment) is some(at) {
      payments[at].refunds.push(refund)
    }
  }

  failure
}

// ## Terms for claims

spec fn is_agreed_or_ruled(order: Id, evidence: Evidence, ruled: Rulings) -> Bool {
  delivery.is_agreed(evidence.statement.lines, evidence.sources)
    or (ruled.get(order) is some(ruling) and ruling.missing is not none)
}

spec fn are_for_different_payments(shares: [Share]) -> Bool {
  every i in 0..shares.size {
    every j in 0..i { shares[i].payment != shares[j].payment }
  }
}

// No refund to this payment has been requested so far.
spec fn is_untried(payment: Id) -> Bool {
  (every Services.refund(_, _, sent) returned _ { sent.payment != payment })
    and every Services.refund(_, _, sent) failed _ { sent.payment != payment }
}

// What the payment service's replies so far have said is done.
spec fn done_by_reply() -> Int {
  Services.refund.calls.sum(call => if call.result is some(refund) and refund.status is :done {
    refund.amount
  } else {
    0
  })
}
