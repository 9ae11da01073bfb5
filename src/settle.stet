// Takes each order from the services' records to its entry in the account.
import tasks
import ./account { Entry, Findings, Outcome }
import ./concern { Concern }
import ./journal { Journal }
import ./loss
import ./records { Id, Payment }
import ./refunds { Share }
import ./services { Services }

pub fn settle_all(apis: Services, log: Journal, orders: [Id], jobs: Int) -> List<Entry> {
  tasks.map(orders, max_tasks: jobs, order => settle(apis, log, order))
}

fn settle(apis: Services, log: Journal, order: Id) -> Entry {
  var findings = Findings {}
  outcome = make_good(apis, log, order, edit findings) catch reason { Outcome.needs_person(reason) }
  Entry { order, outcome, findings }
}

fn make_good(apis: Services, log: Journal, order: Id, edit findings: Findings) -> Outcome {
  earlier = log.load(order)
  findings.plan = earlier
  evidence = apis.gather(order)
  findings.payments = evidence.statement.payments
  lost = loss.assess(evidence)
  findings.loss = lost

  :send(plan, unsent) = refunds.next_step(lost.amount, evidence.statement.payments, earlier)
    else return if lost.amount == 0 { :fine } else { :repaid }

  // An earlier attempt that isn't listed yet may still be on its way.
  if earlier is not none { fail Concern.refund_unconfirmed }

  log.save(order, plan)
  findings.plan = plan
  send_shares(apis, order, unsent, edit findings.payments)

  match refunds.next_step(lost.amount, findings.payments, plan) {
    :settled => :repaid
    :send(_, _) => panic("every share has had an answer")
  }
}

// Adds each refund that the service answers with to its payment. One that fails doesn't hold up the
// rest.
fn send_shares(apis: Services, order: Id, shares: [Share], edit payments: [Payment]) {
  var failure: Concern? = none
  for share in shares {
    refund = apis.refund(order, share) catch reason {
      failure = reason
      continue
    }

    for edit payment in payments {
      if payment.id == share.payment { payment.refunds.push(refund) }
    }
  }

  if failure is some(reason) { fail reason }
}
