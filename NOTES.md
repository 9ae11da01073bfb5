# Notes

## Rules that must always hold
1. No customer gets back more than they paid, in whole piasters, by any one way of paying, however
   the rulings change between runs.
2. No refund is paid twice, whatever restarts, changed rulings or time limits come between. An
   uncertain attempt gets its full wait, and is checked, before it's repeated. A refund that was
   once seen done isn't paid again, whatever status it's later listed with. Nothing is sent on a
   statement that says it's stale.
3. An order whose sources disagree about delivery goes to a person, and gets no money unless a
   person has ruled on what's missing. A ruling never overrides records that alone settle what
   arrived.
4. A discount that was earned before the outage is never taken away.
5. An order is called repaid only when the done refunds cover its present loss, and fine only when
   nothing was lost. One that wasn't checked is never called either.
6. Every line of the list is blank, a comment, or an order that's in the final account, once.
   Otherwise the run refuses to start.
7. An order's extra is never negative, and is always less than one pound.

## Other rules

**Who needs a person**
- Sources disagree when the restaurant's count of what it handed over isn't the courier's count of
  what was picked up, or when a count is impossible. Food that both say was picked up, and that the
  courier says was never delivered, is refunded without a person.
- Whatever the ruling, an order needs a person if:
  - a service refuses the request, can't be reached or answers badly;
  - the payment service has no record, or a payment has already had more back than it paid;
  - the bill has no items, an item on two lines, or a discount worth more than it covers;
  - its file in the journal is damaged, or can't be saved.
- The evidence has only the bill's lines. If a source reports items that weren't billed, the reason
  names the first.

**Discounts**
- Every discount on the bill counts as earned, and its conditions, such as a minimum spend, are
  never tested again.
- Each is shared in whole piasters, in proportion to the costs that the earlier ones left. Between
  what arrived and what didn't, its odd piaster favors the customer. Among the lines on each side,
  every share is less than a piaster from its proportion.
- Lines are taken in order of their items' names, and payments in order of their ids, however the
  service lists them.
- If no discount after the first names items, the loss is never below the exact one, which is what
  pricing with no rounding gives. It's above it by at most a piaster for each discount.
- Otherwise the earlier roundings carry over. Each discount before the last one that names items can
  move the loss either way by a further piaster for each line of the bill, plus one.

**Refunds**
- Any refund on the order counts toward the loss, even if it was meant as goodwill. An order with
  more back than it lost is repaid.
- An overcharge is allotted to the payments that the ruling names, each up to what it paid. What's
  still owed goes to those allotments first, in order, each less others' refunds to its payment. The
  rest is split in proportion to what's then left of each payment.
- A declined share isn't tried again or moved to another payment. The other shares still go, and the
  order needs a person.
- If the loss or its split changes after refunds have begun, for any reason, nothing more is sent,
  and the order needs a person. Unless the loss shrank, it's repaid once the done refunds cover the
  present loss.
- Nothing is sent for an order while the payment service leaves out a refund that it had listed or
  accepted, whoever made it. Unless the listed ones cover the loss, the order needs a person.
- Once a refund has been seen done, whatever its key, listing it as declined counts as leaving it
  out. One by hand that was only pending before it was declined is made up.
- A refund is saved in the journal once the order's other calls have ended. If the run is killed
  before then, it's left to be found at the next check.

**Rulings**
- A line isn't a ruling if its order or payment isn't a well-formed id, or if its count isn't plain
  digits. Its words are in lower case, and it can't end in a comment.
- A ruling with only `overcharged` lines says nothing about what arrived.
- If a ruling doesn't fit and another reason stands too, a service or a journal that fails comes
  first. The misfit comes before any reason that a ruling could settle, and before a bill that's
  more than was paid.
- With a ruling on what's missing, a source that has no record doesn't fail the check, so the other
  source is waited for, and has to answer properly.
- A source with no record of any listed order refuses no ruling, since a list of orders that were
  never dispatched looks just like that.
- A ruling that moves an overcharge to another payment changes the split, even of an order that was
  repaid. But if others have refunded more since, it's repaid once the done refunds cover the loss.
- An older journal doesn't say which payments a ruling named. If others have refunded part of such
  an order, and its loss is covered, its overcharge only counts as moved if a share would change by
  more than their refunds and a piaster.

**Rounding up**
- Others' refunds that are still pending count too, in deciding that a covered loss gets no extra.
- A share that holds only extra isn't sent once the split has changed, as after a refund by hand.
- Only the journal remembers an extra. If it has no plan for an order that this program has begun to
  refund, the rest is only rounded with `--round-up`, and if the unrounded split doesn't fit.

**A run**
- An order that's listed twice counts once. An id or a comment may be indented, by spaces or tabs.
- A second run is refused while another has the journal.
- A run checks an order that's in doubt up to three more times, `--wait` apart, and tries a refund
  at most three times. An order whose refund is still pending then needs a person, and a later run
  calls it repaid once the refunds that are done cover the loss, whoever made them.
- An order that the run never reached has its refunds unknown, whatever the journal has for it.
- An answer to a lookup at the payment service is stale if any `Age` on it isn't 0, even one that
  isn't a number, and whatever its status. An `Age` on any other reply is ignored.
- A service is named as not responding for a refund, or for the last of a lookup's tries. That
  includes a connection or a body that hangs.
- A check that has failed doesn't wait for its other calls, unless one is to the payment service. So
  if several services hang at once, those that no check failed for may go unnamed.
