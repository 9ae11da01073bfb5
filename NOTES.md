# Notes

## Open questions
SPEC.md is a brief, so these were decided here. The owner should confirm them.

- **What do the three services look like?** SPEC.md gives no API, so this program defines one, in
  README.md. It hasn't met the real services.
- **How late can a refund happen?** The program assumes that a request is listed within `--wait`, or
  never takes effect. If the service is slower, or two runs at once have different journals, only
  its honoring the idempotency key stops a second payment. Nothing here can stop a person from
  refunding by hand between the program's reading of an order and its request.
- **When do sources disagree?** When the restaurant's count of what it handed over isn't the
  courier's count of what was picked up, or when a count is impossible. Food that both say was
  picked up, and that the courier says was never delivered, is refunded without a person.
- **What does keeping a discount mean?** Every discount on the bill counts as earned, and its
  conditions, such as a minimum spend, are never tested again. What arrived keeps its share. A
  missing item is refunded at what it cost after its share, and not at its menu price.
- **Is it enough to share each discount in whole piasters?** When a later discount is on some items,
  that can return slightly less than pricing in exact fractions would, within the limits below.
  It's usually under a piaster, but one bill of 12 lines gets back 24.09 EGP for an exact 24.10.
  Rounding only once would end that, but would change the loss of some orders that are already
  refunded, and a rerun would send those to a person.
- **What is cash credit?** Cash that was paid at the door comes back as credit in the app.
- **Does an earlier refund count?** Any refund on the order counts toward the loss, even if it was
  meant as goodwill.
- **Should getting back too much need a person?** An order whose refunds come to more than its loss
  is called repaid, with each one listed, unless a payment has had more back than it paid. Flagging
  it would catch a double refund, but also every goodwill refund on top of a loss.
- **Should a run give up on a service that hangs?** It doesn't. Each order waits 30 seconds in each
  of four rounds, so 16 orders take two minutes, and the account only comes at the end.

## Rules that must always hold
1. No customer gets back more than they paid, in whole piasters, by any one way of paying.
2. No refund is paid twice, even across a restart. An uncertain attempt is checked before it's
   repeated.
3. An order whose sources disagree about delivery goes to a person, and no money is sent for it.
4. A discount that was earned before the outage is never taken away.
5. An order is called repaid only when all that the customer lost has gone back, and fine only when
   they lost nothing.
6. Every line of the list is blank, a comment, or an order that's in the final account, once.
   Otherwise the run refuses to start.

## Other rules
- The loss is what was paid, less the discounted cost of what arrived. A customer who paid less than
  that is fine, and is never charged.
- The delivery fee comes back only if nothing arrived.
- Each discount is shared in whole piasters, in proportion to the costs that the earlier ones left.
  Between what arrived and what didn't, its odd piaster favors the customer. Among the lines on each
  side, every share is less than a piaster from its proportion.
- Lines are taken in order of their items' names, and payments in order of their ids, however the
  service lists them.
- If no discount after the first names items, the loss is never below the exact one, which is what
  pricing with no rounding gives. It's above it by at most a piaster for each discount.
- Otherwise the earlier roundings carry over. Each discount before the last one that names items can
  move the loss either way by a further piaster for each line of the bill, plus one. They can also
  leave a discount worth more than its items, if it makes them almost free.
- A refund is split in proportion to what's left of each payment. A declined share isn't tried again
  or moved to another payment. The other shares still go, and the order needs a person.
- An order needs a person if a service has no record of it, refuses the request or can't be reached,
  or if the restaurant or the courier hasn't closed it.
- So does one where cash was collected but nothing was delivered, more was paid than billed, or a
  payment has already had more back than it paid.
- So does a bill with no items, an item on two lines, or a discount worth more than it covers.
- If the loss or its split changes after refunds have begun, nothing more is sent, and the order
  needs a person. So does one whose file in the journal is damaged, or can't be saved.
- Nothing is sent for an order while the payment service leaves out a refund that it had listed or
  accepted, whoever made it. Unless the listed ones cover the loss, the order needs a person.
- The journal knows a refund by its payment, key and amount. Two with no key that are never listed
  together are taken for one, if they have the same status or the first was pending.
- A refund is saved in the journal once the order's other calls have ended. If the run is killed
  before then, it's left to be found at the next check.
- A run checks an order that's in doubt up to three more times, `--wait` apart, and tries a refund
  at most three times. An order whose refund is still pending then needs a person, and a later run
  calls it repaid once the refunds that are done cover the loss, whoever made them.
- An order that's listed twice counts once. An id or a comment may be indented, by spaces or tabs.
- A second run is refused while another has the journal.
