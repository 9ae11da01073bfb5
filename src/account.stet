// The final account, which the support lead reads.
import printf
import ./concern { Concern }
import ./loss { Loss }
import ./money { in_pounds }
import ./records { Id, Method, Payment, RefundStatus }
import ./refunds { Plan }

pub type Outcome = fine | repaid | needs_person(Concern)

// As much as was found out about an order, so that a person who takes it over needn't start again.
pub data Findings { loss: Loss? = none, payments: List<Payment> = [], plan: Plan? = none }

pub data Entry { order: Id, outcome: Outcome, findings: Findings }

pub fn render(entries: [Entry]) -> Text {
  var text = ""
  for entry in entries {
    // The names of items and discounts come from other services, and mustn't forge a line.
    for line in entry.lines() { text.add("{printf.replace_control_chars(line)}\n") }
  }

  text + "{summary(entries)}\n"
}

fn Entry.lines(self) -> List<Text> {
  var lines: List<Text> = ["{@order}: {@outcome.describe()}"]
  if @findings.loss is some(lost) and lost.amount > 0 {
    items = lost.missing.map(tally => "{tally.missing} x {tally.item}").join(", ")
    lines.push("  lost {in_pounds(lost.amount)}, for {items}")
  }

  for payment in @findings.payments {
    for refund in payment.refunds {
      lines.push(refund_line(status_word(refund.status), refund.amount, payment.method, payment.id))
    }
  }

  // Whoever takes the order over has to know that these may have gone through.
  if @outcome is :needs_person(_) and @findings.plan is some(plan) {
    for share in refunds.unlisted(plan.shares, @findings.payments) {
      lines.push(refund_line("unconfirmed", share.amount, share.method, share.payment))
    }
  }

  lines
}

fn Outcome.describe(self) -> Text {
  match self {
    :fine => "fine"
    :repaid => "repaid"
    :needs_person(reason) => "needs a person: {reason.describe()}"
  }
}

fn refund_line(status: Str, amount: Int, method: Method, payment: Id) -> Text {
  "  {status} {in_pounds(amount)} {destination(method)} ({payment})"
}

table status_word(status: RefundStatus) -> Str {
  :done     => "returned"
  :pending  => "pending"
  :declined => "declined"
}

table destination(method: Method) -> Str {
  :card    => "to the card"
  :cash    => "as cash credit"
  :voucher => "to the voucher"
}

fn summary(entries: [Entry]) -> Text {
  repaid = entries.count(entry => entry.outcome is :repaid)
  fine = entries.count(entry => entry.outcome is :fine)
  open = entries.count(entry => entry.outcome is :needs_person(_))
  "{entries.size.with_noun("order", "orders")}: {repaid} repaid, {fine} fine, {open} needing a person"
}
