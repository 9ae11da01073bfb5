// Takes each order from the services' records to its entry in the account.
import tasks
import ./account { Entry, Findings, Outcome }
import ./concern { Concern }
import ./loss
import ./records { Id }
import ./refunds
import ./services { Services }

pub fn settle_all(apis: Services, orders: [Id], jobs: Int) -> List<Entry> {
  tasks.map(orders, max_tasks: jobs, order => settle(apis, order))
}

fn settle(apis: Services, order: Id) -> Entry {
  var findings = Findings {}
  outcome = make_good(apis, order, edit findings) catch reason { Outcome.needs_person(reason) }
  Entry { order, outcome, findings }
}

fn make_good(apis: Services, order: Id, edit findings: Findings) -> Outcome {
  evidence = apis.gather(order)
  findings.payments = evidence.statement.payments
  lost = loss.assess(evidence)
  findings.loss = lost

  match refunds.next_step(lost.amount, evidence.statement.payments, none) {
    :settled => if lost.amount == 0 { :fine } else { :repaid }
    :send(_, _) => fail Concern.refund_owed
  }
}
