// The final account, which the support lead reads.
import printf
import ./concern { Concern }
import ./delivery
import ./journal { Record }
import ./loss { Evidence, Loss }
import ./money { in_pounds }
import ./records { Id, Method, Payment, RefundStatus }
import ./refunds
import ./sightings { Sighting }

// An order is repaid once its loss is covered, even if something held up part of its extra.
pub type Outcome = fine | repaid(extra_holdup: Concern?) | needs_person(Concern)

// As much as was found out about an order, so that a person who takes it over needn't start again.
pub data Findings {
  has_ruling: Bool = false,
  loss: Loss? = none,
  evidence: Evidence? = none,       // only kept if a person has to rule on it
  payments: List<Payment>? = none,  // none if they couldn't be read
  record: Record = Record {},       // what the journal has for the order
}

pub data Entry { order: Id, outcome: Outcome, findings: Findings }

// Returns what kept the order from getting all that it's due.
pub fn Entry.holdup(self) -> Concern? {
  match @outcome {
    :fine => none
    :repaid(extra_holdup) => extra_holdup
    :needs_person(reason) => reason
  }
}

pub fn render(entries: [Entry]) -> Text {
  var text = ""
  for entry in entries {
    // The names of items and discounts come from other services, and mustn't forge a line.
    for line in entry.lines() { text.add("{printf.replace_control_chars(line)}\n") }
  }

  text + "{summary(entries)}\n"
}

fn Entry.lines(self) -> List<Text> {
  var lines: List<Text> = ["{@order}: {@outcome.describe()}"]
  if @findings.has_ruling and @outcome is :fine | :repaid(_) {
    lines.push("  on a person's ruling")
  }

  if @findings.loss is some(lost) and lost.amount > 0 {
    var causes = lost.missing.map(tally => "{tally.missing} x {tally.item}")
    if lost.overcharge is some(overcharge) {
      causes.push("an overcharge of {in_pounds(overcharge.excess)}")
    }

    lines.push("  lost {in_pounds(lost.amount)}, for {causes.join(", ")}")

    if @findings.record.plan is some(plan)
        and plan.extra > 0
        and lost.amount <= plan.loss
        and @outcome is not :needs_person(:records_changed) {
      lines.push("  rounded up by {in_pounds(plan.extra)}")
    }
  }

  if @findings.evidence is some(evidence) { lines.append(evidence_lines(evidence)) }

  payments = @findings.payments else []
  for payment in payments {
    for refund in payment.refunds {
      lines.push(refund_line(status_word(refund.status), refund.amount, payment.method, payment.id))
    }
  }

  // Whoever takes the order over has to know of any money that may have gone.
  if @holdup() is not none {
    for refund in @unconfirmed(payments) {
      lines.push(refund_line("unconfirmed", refund.amount, refund.method, refund.payment))
    }

    if @findings.payments is none {
      lines.push("  refunds unknown: look them up before refunding by hand")
    }
  }

  lines
}

fn evidence_lines(evidence: Evidence) -> List<Text> {
  billed = evidence.statement.lines.map(line => {
    counts = match evidence.sources {
      :both(ticket, trip) =>
        ": {delivery.history_of(line.item, line.quantity, ticket, trip).counts()}"
      :no_record(_) => ""
    }

    "  billed {line.quantity} x {line.item}{counts}"
  })

  billed + evidence.statement.payments.map(
    payment => "  paid {in_pounds(payment.amount)} by {payment.method.name} ({payment.id})"
  )
}

// Returns the refunds that were begun or seen, and that these payments don't list.
fn Entry.unconfirmed(self, payments: [Payment]) -> List<Sighting> {
  shares = if @findings.record.plan is some(plan) {
    refunds.unlisted(plan.shares, payments)
  } else {
    []
  }

  begun = shares.map(share => Sighting {
    payment: share.payment,
    method: share.method,
    key: refunds.key_for(@order, share.payment),
    amount: share.amount,
  })

  begun + sightings.beyond(@findings.record.history.vanished(payments), begun)
}

fn Outcome.describe(self) -> Text {
  match self {
    :fine => "fine"
    :repaid(_) => "repaid"
    :needs_person(reason) => "needs a person: {reason.describe()}"
  }
}

fn refund_line(status: Str, amount: Int, method: Method, payment: Id) -> Text {
  "  {status} {in_pounds(amount)} {destination(method)} ({payment})"
}

table status_word(status: RefundStatus) -> Str {
  :done     => "returned"
  :pending  => "pending"
  :declined => "declined"
}

table destination(method: Method) -> Str {
  :card    => "to the card"
  :cash    => "as cash credit"
  :voucher => "to the voucher"
}

fn summary(entries: [Entry]) -> Text {
  repaid = entries.count(entry => entry.outcome is :repaid(_))
  fine = entries.count(entry => entry.outcome is :fine)
  open = entries.count(entry => entry.outcome is :needs_person(_))
  "{entries.size.with_noun("order", "orders")}: {repaid} repaid, {fine} fine, {open} needing a person"
}
