import ./delivery { Tally }
import ./records { Refund }
import ./samples { paid_by }

test "the account has each order, what went back for it, and a summary" {
  refunds: List<Refund> = [Refund { key: none, amount: 4000, status: :done }]
  findings = Findings {
    loss: Loss {
      amount: 4000,
      missing: [Tally { item: "فطير", unit_price: 5000, arrived: 0, missing: 1 }],
    },
    payments: [Payment { ..paid_by(:cash, 13_500), refunds }],
  }

  nothing_paid = Findings { payments: some([]) }
  entries = [
    Entry { order: "A1", outcome: :repaid(none), findings },
    Entry { order: "A2", outcome: :fine, findings: nothing_paid },
    Entry { order: "A3", outcome: :needs_person(:overpaid(200, 100)), findings: nothing_paid },
  ]
  expect render(entries) == """
    A1: repaid
      lost 40.00 EGP, for 1 x فطير
      returned 40.00 EGP as cash credit (cash-1)
    A2: fine
    A3: needs a person: 2.00 EGP was paid for a bill of 1.00 EGP
    3 orders: 1 repaid, 1 fine, 1 needing a person

    """
}

test "an item's name can't add a line to the account" {
  outcome = Outcome.needs_person(:item_billed_twice("tea\nA2: repaid"))
  findings = Findings { payments: some([]) }
  expect render([Entry { order: "A1", outcome, findings }]).lines().size == 2
}
