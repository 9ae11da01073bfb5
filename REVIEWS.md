# Reviews

## 2027-01-08, after `--round-up`

I ran the built program against stand-in services that pay whatever they're asked. A1 below is
README.md's order, which lost 40.00 EGP, but for what each case says.

**Tried**
- 2,000 drawn orders through several runs each, with rulings, refunds by hand, lost, refused,
  pending and declined refunds, and `--round-up` given and dropped. Losses were checked against
  exact fractions. Without the option, every entry matched the build from before it.
- Odd, huge, slow and redirected replies, rate limits, and a payment service that falls behind.
- A journal that's cut short, lost, linked or moved during a run, and a second run at once.
- Odd lists and rulings, the account piped back in, a bill of ten million pounds, 20,000 orders
  (37s), and `--jobs 500` with too few open files.

### Bug: a refund that was seen done is paid again if its key is then listed as declined

This needs a refund by hand that's tried twice with one key, and a service that falls behind.

**Input.** card-1 paid all 135.00 EGP. A refund by hand was declined, and its second try went
through. The service lists the latest try for each key. Every run has the same journal.

| Run | card-1's `refunds`, apart from the program's own | What the program did |
|-|-|-|
| 1, with the trip still open | `{"key": "desk-1", "amount": 4000, "status": "declined"}` | needs a person |
| 2 | the same, but `"done"` | repaid, and sent nothing |
| 3, with the service behind | as in run 1 | **sent 40.00 EGP**, and said repaid, with exit 0 |
| 4 | as in run 2 | repaid, with 80.00 EGP returned |

Runs 2 and 3 alone are enough. It's the same with `"key": ""`.

**Right answer.** Run 3 sends nothing, and A1 needs a person, as it does if the key is null.
NOTES.md says that no refund is paid twice, and that nothing is sent while the service leaves out a
refund that it had listed, whoever made it. README.md's exception is only for refunds with no key,
and only if they have the same status or the first was pending.

### For the owner to decide

I saw each of these. They look deliberate, or follow from the written rules, but could hurt someone.

1. **A bill that's more than was paid is settled without a word.** If the outage drops SPEND150 from
   A1's bill, A1 is `repaid` with 20.00 EGP, so the customer loses part of an earned discount. If it
   drops card-1, or both payments, A1 is `fine` and gets nothing. Should these go to a person, as an
   order that was overpaid does?
2. **A second `--rulings` silently replaces the first.** With no trip on record, and the feteer
   missing in one file and a koshari in the other, A1 is `repaid` with 40.00 EGP of its 80.00 EGP.
   Merging the files afterward counts as changed records. Should the option be refused twice?
3. **A customer who was paid twice is just `repaid`,** with exit 0, even when both refunds are the
   program's own, as after a late one. Only the two `returned` lines show it. A pending refund with
   no key is also paid again if a declined look-alike takes its place, as README.md warns.
4. **One stale reading can hold an order for good.** A refund of 10.00 EGP with no key is listed as
   done, pending, and done again. Every later run shows it as both `returned` and `unconfirmed`, and
   never sends the other 30.00 EGP. A person could take 20.00 EGP to have gone.
5. **A plan binds even if all of it was refused.** After a 401 for every refund, a corrected ruling
   is changed records, and the old amount stays `unconfirmed`.
6. **`rounded up by` can name money that never went.** With a loss of 43.34 EGP, a 403 for both
   rounded shares, and then 43.34 EGP by hand, the entry is `repaid` and `rounded up by 0.66 EGP`.
   No line says that the extra wasn't sent.
7. **A share of only extra can cost an order its `repaid`.** The card's 43.55 EGP covers the loss,
   and the voucher's 0.45 EGP gets a 503. If the courier service is down for the later checks, the
   order needs a person, and the exit is 1.
8. **A free item can send a sound bill to a person,** and no ruling helps. With 15.02 EGP off the
   order and then 89.99 EGP off the koshari, that discount "is worth more than the items", since the
   program rounded their share the other way.
9. **Running again doesn't get past the time limit.** Two runs with the same limit both reached the
   same 8 of 20 orders.
10. **A 404 lets any ruling through.** With one from the courier service, as from a wrong address,
    `A1 missing everything` returns all 135.00 EGP. This was settled in the last ticket.
