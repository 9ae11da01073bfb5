# Notes

## Open questions
SPEC.md is a brief, so these were decided here. The owner should confirm them.

- **What do the three services look like?** SPEC.md gives no API, so this program defines one.
- **When do sources disagree?** When the restaurant's count of what it handed over isn't the
  courier's count of what was picked up, or when a count is impossible. Food that both say was
  picked up, and that the courier says was never delivered, is refunded without a person.
- **What does keeping a discount mean?** Every discount on the bill counts as earned, and its
  conditions, such as a minimum spend, are never tested again. What arrived keeps its share. A
  missing item is refunded at what it cost after its share, and not at its menu price.
- **What is cash credit?** Cash that was paid at the door comes back as credit in the app.

## Rules that must always hold
1. No customer gets back more than they paid, in whole piasters, by any one way of paying.
2. No refund is paid twice, even across a restart. An uncertain attempt is checked before it's
   repeated.
3. An order whose sources disagree about delivery goes to a person, and no money is sent for it.
4. A discount that was earned before the outage is never taken away.
5. An order is called repaid only when all that the customer lost has gone back, and fine only when
   they lost nothing.
6. Every order on the list is in the final account, once.
