# Notes

## Open questions
- A journal from before rule 11 doesn't say whether a refund by hand with a key was done. Should one
  that it has seen, and that's now listed as declined, be made up? Rule 11 forbids it if it was ever
  done. For now it counts as seen done, even if it was only ever pending or declined. So the order
  needs a person, and is repaid once they've checked and refunded it by hand.

## Rules that must always hold
1. No customer gets back more than they paid, in whole piasters, by any one way of paying.
2. No refund is paid twice, even across a restart. An uncertain attempt gets its full wait, and is
   checked, before it's repeated. Reaching the time limit changes none of that.
3. An order whose sources disagree about delivery goes to a person, and gets no money unless a
   person has ruled on what's missing.
4. A discount that was earned before the outage is never taken away.
5. An order is called repaid only when the done refunds cover its present loss, and fine only when
   nothing was lost. One that wasn't checked is never called either.
6. Every line of the list is blank, a comment, or an order that's in the final account, once.
   Otherwise the run refuses to start.
7. A ruling never overrides records that alone settle what arrived.
8. Rules 1 and 2 hold however the rulings change between runs.
9. An order's extra is never negative, and is always less than one pound.
10. An order that no run has rounded gets the same refunds and entry as if there were no
    `--round-up`.
11. A refund that was once seen done isn't paid again, whatever status it's later listed with.
12. No refund is sent on a statement that says it's stale.

## Other rules
- Sources disagree when the restaurant's count of what it handed over isn't the courier's count of
  what was picked up, or when a count is impossible. Food that both say was picked up, and that the
  courier says was never delivered, is refunded without a person.
- Every discount on the bill counts as earned, and its conditions, such as a minimum spend, are
  never tested again. A missing item is refunded at what it cost after its share of each.
- Cash that was paid at the door comes back as credit in the app.
- Any refund on the order counts toward the loss, even if it was meant as goodwill. An order with
  more back than it lost is repaid, with each refund listed.
- The loss is what was paid, less the discounted cost of what arrived. A customer who paid less than
  that is never charged. They're fine if everything arrived, or if any cash was collected.
- The delivery fee comes back only if nothing arrived.
- Each discount is shared in whole piasters, in proportion to the costs that the earlier ones left.
  Between what arrived and what didn't, its odd piaster favors the customer. Among the lines on each
  side, every share is less than a piaster from its proportion.
- Lines are taken in order of their items' names, and payments in order of their ids, however the
  service lists them.
- If no discount after the first names items, the loss is never below the exact one, which is what
  pricing with no rounding gives. It's above it by at most a piaster for each discount.
- Otherwise the earlier roundings carry over. Each discount before the last one that names items can
  move the loss either way by a further piaster for each line of the bill, plus one. They can also
  leave a discount worth more than its items, if it makes them almost free.
- An overcharge is allotted to the payments that the ruling names, in the order of their lines, each
  up to what it paid. What's still owed goes to those allotments first, in that order, each less
  others' refunds to its payment.
- The rest of a refund is split in proportion to what's then left of each payment. A declined share
  isn't tried again or moved to another payment. The other shares still go, and the order needs a
  person.
- `--round-up` rounds an order's whole loss once, with any overcharge, and that amount is split as a
  loss is. There's no extra if others' refunds, done or pending, already cover the loss itself.
- The extra stops at what was paid, so a loss of 43.34 EGP out of 43.50 EGP gets 43.50 EGP.
- The extra is fixed when an order's refunds begin. Giving or dropping the option later changes no
  amount, and isn't changed records.
- A rounded order is repaid once the done refunds cover its true loss. A share that's still to go is
  waited for and repeated like any other, even if it holds only extra, unless the split has changed,
  as after a refund by hand.
- Only the journal remembers an extra. If it has no plan for an order that this program has begun to
  refund, the rest is only rounded with `--round-up`, and if the unrounded split doesn't fit.
- Unless a person has ruled on what's missing, an order needs one if the restaurant or the courier
  has no record of it or hasn't closed it, or if cash was collected but nothing was delivered.
- Unless it's ruled overcharged, so does one where more was paid than billed.
- Whatever the ruling, so does one where a service refuses the request, can't be reached or answers
  badly, the payment service has no record, or a payment has already had more back than it paid.
- So does a bill with no items, an item on two lines, or a discount worth more than it covers.
- A ruling that says the same as records that settle what arrived fits. One with only `overcharged`
  lines says nothing about what arrived.
- The evidence has only the bill's lines. If a source reports items that weren't billed, the reason
  names the first.
- If a ruling doesn't fit and another reason stands too, a service or a journal that fails comes
  first. The misfit comes before any reason that a ruling could settle, and before a bill that's
  more than was paid.
- A source with no record of any listed order refuses no ruling, since a list of orders that were
  never dispatched looks just like that.
- A line isn't a ruling if its order or payment isn't a well-formed id, or if its count isn't plain
  digits. Its words are in lower case, and it can't end in a comment.
- If the loss or its split changes after refunds have begun, nothing more is sent, and the order
  needs a person. Unless the loss shrank, it's repaid once the done refunds cover the present loss.
- An order needs a person if its file in the journal is damaged, or can't be saved.
- A ruling that moves an overcharge to another payment changes the split, even of an order that was
  repaid. But if others have refunded more since, it's repaid once the done refunds cover the loss.
- An older journal doesn't say which payments a ruling named. If others have refunded part of such
  an order, and its loss is covered, its overcharge only counts as moved if a share would change by
  more than their refunds and a piaster.
- Nothing is sent for an order while the payment service leaves out a refund that it had listed or
  accepted, whoever made it. Unless the listed ones cover the loss, the order needs a person.
- Once a refund has been seen done, whatever its key, listing it as declined counts as leaving it
  out. One by hand that was only pending before it was declined is made up.
- An answer to a lookup at the payment service is stale if any `Age` on it isn't 0, even one that
  isn't a number, and whatever its status. An `Age` on any other reply is ignored.
- A refund is saved in the journal once the order's other calls have ended. If the run is killed
  before then, it's left to be found at the next check.
- A run checks an order that's in doubt up to three more times, `--wait` apart, and tries a refund
  at most three times. An order whose refund is still pending then needs a person, and a later run
  calls it repaid once the refunds that are done cover the loss, whoever made them.
- `--time-limit` counts from the start of the run, apart from its waits, and never cuts one short.
  Once it has passed, no check or wait begins. A check that has begun sends all of its refunds.
- An order keeps the entry from its latest check in this run. One that the run never reached needs a
  person, with its refunds unknown, whatever the journal has for it.
- A service is named on standard error the first time in a run that it gives no response in time,
  to a refund or to the last of a lookup's tries. That includes a connection or a body that hangs.
- A check that has failed doesn't wait for its other calls, unless one is to the payment service. So
  if several services hang at once, those that no check failed for may go unnamed.
- With a ruling on what's missing, a source that has no record doesn't fail the check, so the other
  source is waited for, and has to answer properly.
- An order that's listed twice counts once. An id or a comment may be indented, by spaces or tabs.
- A second run is refused while another has the journal.
