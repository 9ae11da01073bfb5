// Takes each order from the services' records to its entry in the account.
import tasks
import ./account { Entry, Findings, Outcome }
import ./concern { Concern }
import ./delivery
import ./journal { Journal, Record }
import ./loss
import ./records { Id, Payment }
import ./refunds { Share }
import ./services { Services }

const rounds_that_repeat = 2

// `wait` is longer than the payment service can take to act on a request and list the result.
pub data Pace { jobs: Int, wait: Duration }

// Works in rounds. The first visits every order, and each later one waits and then visits those
// that are still in doubt. By then any earlier request, even one from a run that was killed, has
// either shown up in the payment service's records or never will. The last round repeats nothing,
// and finds out what became of the last attempts.
pub fn settle_all(apis: Services, log: Journal, orders: [Id], pace: Pace) -> List<Entry> {
  claim result.size == orders.size and every at, entry in result { entry.order == orders[at] }
  claim every entry in result {
    any visit(_, _, _, _) returned visited { visited == entry }
  }

  var entries = tasks.map(orders, max_tasks: pace.jobs, order => visit(apis, log, order, false))

  for round in 0..rounds_that_repeat + 1 {
    invariant entries.size == orders.size
      and every at, entry in entries { entry.order == orders[at] }

    in_doubt = entries.count(entry => is_in_doubt(entry.outcome))
    if in_doubt == 0 { break }

    Log.line("makegood: waiting {pace.wait} to check {in_doubt} of the orders again")
    if tasks.sleep(pace.wait) is not :woke { break }

    may_repeat = round < rounds_that_repeat
    entries = tasks.map(entries, max_tasks: pace.jobs, entry => {
      if is_in_doubt(entry.outcome) { visit(apis, log, entry.order, may_repeat) } else { entry }
    })
  }

  entries
}

fn is_in_doubt(outcome: Outcome) -> Bool {
  outcome
    is :needs_person(:no_answer(_, _) | :refund_unconfirmed | :refund_pending | :refund_vanished)
}

fn visit(apis: Services, log: Journal, order: Id, may_repeat: Bool) -> Entry {
  claim result.order == order
  claim result.outcome is :needs_person(_) or any make_good(_, _, settled, _, _) returned outcome {
    settled == order and outcome == result.outcome
  }

  var findings = Findings {}
  outcome = make_good(apis, log, order, may_repeat, edit findings) catch reason {
    Outcome.needs_person(reason)
  }

  Entry { order, outcome, findings }
}

// Decides from what the services say now, and sends each missing refund once.
fn make_good(
  apis: Services,
  log: Journal,
  order: Id,
  may_repeat: Bool,
  edit findings: Findings,
) -> Outcome {
  // Money only moves if the sources have just agreed, and the payment has room for it.
  claim before Services.refund(_, refunded, share) {
    refunded == order
      and any Services.gather(_, asked) returned evidence {
        asked == order
          and delivery.sources_agree(evidence.statement.lines, evidence.ticket, evidence.trip)
          and refunds.is_safe(share, evidence.statement.payments)
      }
  }

  // What's sent is a share of the plan that was last saved, and that plan is for the loss that the
  // records show. With everyone's refunds so far, all that it has outstanding fits in that loss.
  claim before Services.refund(_, _, share) {
    last Journal.save(_, saved, record) returned _
      and saved == order
      and record.plan.shares.has(share)
      and record.outstanding.has(share)
      and any Services.gather(_, _) returned evidence {
        loss.assess(evidence) returns lost
          and record.plan.loss == lost.amount
          and evidence.statement.payments.sum(payment => refunds.committed(payment))
              + record.outstanding.sum(owed => owed.amount)
            <= lost.amount
      }
  }

  // There's one reading of the records, and no payment gets two requests on the strength of it.
  claim Services.gather.calls.size <= 1
  claim before Services.refund(_, _, share) { is_untried(share.payment) }

  // A repeat needs a round that allows it, and a share that the journal still has in doubt.
  claim before Services.refund(_, _, share) {
    last Journal.load(_, loaded) returned earlier
      and loaded == order
      and if earlier is some(record) { may_repeat and record.outstanding.has(share) }
  }

  // No save changes a plan that was begun, or puts a share back among the outstanding ones.
  claim before Journal.save(_, saved, record) {
    saved == order
      and last Journal.load(_, _) returned earlier
      and if earlier is some(was) {
        record.plan == was.plan and every share in record.outstanding { was.outstanding.has(share) }
      }
  }

  // An order is only closed if the sources agree, and the refunds that are done cover its loss.
  claim if succeeds {
    any Services.gather(_, asked) returned evidence {
      asked == order
        and delivery.sources_agree(evidence.statement.lines, evidence.ticket, evidence.trip)
        and loss.assess(evidence) returns lost
        and findings.loss == lost
        and evidence.statement.payments.sum(payment => refunds.completed(payment)) + done_by_reply()
          >= lost.amount
        and findings.payments.sum(payment => refunds.completed(payment)) >= lost.amount
        and (result is :fine) == (lost.amount == 0)
    }
  }

  earlier = log.load(order)
  findings.plan = earlier?.plan
  evidence = apis.gather(order)
  findings.payments = evidence.statement.payments
  if earlier is some(record) { note_accepted(log, order, record, findings.payments) }

  lost = loss.assess(evidence)
  findings.loss = lost

  :send(plan, unsent) = refunds.next_step(lost.amount, evidence.statement.payments, earlier?.plan)
    else return if lost.amount == 0 { :fine } else { :repaid }

  if earlier is some(record) {
    // A service that's recovering from an outage may be behind, or may have lost its latest
    // records.
    if not unsent.all(share => record.outstanding.has(share)) { fail Concern.refund_vanished }

    // An earlier attempt that isn't listed yet may still be on its way.
    if not may_repeat { fail Concern.refund_unconfirmed }
  }

  // This saves even a plan that was just loaded, since an earlier save may not have been synced.
  begun = Record { plan, outstanding: unsent }
  log.save(order, begun)
  findings.plan = plan
  failure = send_shares(apis, order, unsent, edit findings.payments)
  note_accepted(log, order, begun, findings.payments)
  if failure is some(reason) { fail reason }

  match refunds.next_step(lost.amount, findings.payments, plan) {
    :settled => :repaid
    :send(_, _) => panic("every share has had an answer")
  }
}

// No refund to this payment has been requested so far.
spec fn is_untried(payment: Id) -> Bool {
  (every Services.refund(_, _, sent) returned _ { sent.payment != payment })
    and every Services.refund(_, _, sent) failed _ { sent.payment != payment }
}

// What the payment service's replies so far have said is done.
spec fn done_by_reply() -> Int {
  Services.refund.calls.sum(call => if call.result is some(refund) and refund.status is :done {
    refund.amount
  } else {
    0
  })
}

// Takes the shares that these payments list off the outstanding ones, so that they're never sent
// again, even if the service stops listing them.
fn note_accepted(log: Journal, order: Id, record: Record, payments: [Payment]) {
  outstanding = refunds.unlisted(record.outstanding, payments)
  if outstanding == record.outstanding { return }

  // If this fails, those shares stay in doubt, and are still checked before any repeat.
  log.save(order, Record { ..record, outstanding }) catch reason {
    Log.line("makegood: after refunding {order}: {reason.describe()}")
  }
}

// Adds each refund that the service answers with to its payment. One that fails doesn't hold up the
// rest, and the failure is returned.
fn send_shares(apis: Services, order: Id, shares: [Share], edit payments: [Payment]) -> Concern? {
  proved require every i in 0..shares.size {
    every j in 0..i { shares[i].payment != shares[j].payment }
  }

  claim before Services.refund(_, _, share) { is_untried(share.payment) }
  claim payments.sum(payment => refunds.completed(payment))
    <= (old payments).sum(payment => refunds.completed(payment)) + done_by_reply()

  var failure: Concern? = none
  for done, share in shares {
    // Without this, the proof that no payment is asked twice is a long search, which can fail.
    invariant every later in done..shares.size { is_untried(shares[later].payment) }
    invariant payments.sum(payment => refunds.completed(payment))
      <= (old payments).sum(payment => refunds.completed(payment)) + done_by_reply()

    refund = apis.refund(order, share) catch reason {
      Log.line("makegood: refunding {share.payment} for {order}: {reason.describe()}")

      // A refund that may have gone through has to be checked, whatever became of the others.
      if failure is not some(:no_answer(_, _)) { failure = reason }
      continue
    }

    if payments.find_where(payment => payment.id == share.payment) is some(at) {
      payments[at].refunds.push(refund)
    }
  }

  failure
}
