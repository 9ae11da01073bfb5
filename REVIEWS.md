# Reviews

## 2027-01-08, after `--round-up`

I ran the built program against stand-in services that pay whatever they're asked. A1 below is
README.md's order, which lost 40.00 EGP, but for what each case says.

**Tried**
- 2,000 drawn orders through several runs each, with rulings, refunds by hand, lost, refused,
  pending and declined refunds, and `--round-up` given and dropped. Losses were checked against
  exact fractions. Without the option, every entry matched the build from before it.
- Odd, huge, slow and redirected replies, rate limits, and a payment service that falls behind.
- A journal that's cut short, lost, linked or moved during a run, and a second run at once.
- Odd lists and rulings, the account piped back in, a bill of ten million pounds, 20,000 orders
  (37s), and `--jobs 500` with too few open files.

### Bug: a refund that was seen done is paid again if its key is then listed as declined

This needs a refund by hand that's tried twice with one key, and a service that falls behind.

**Input.** card-1 paid all 135.00 EGP. A refund by hand was declined, and its second try went
through. The service lists the latest try for each key. Every run has the same journal.

| Run | card-1's `refunds`, apart from the program's own | What the program did |
|-|-|-|
| 1, with the trip still open | `{"key": "desk-1", "amount": 4000, "status": "declined"}` | needs a person |
| 2 | the same, but `"done"` | repaid, and sent nothing |
| 3, with the service behind | as in run 1 | **sent 40.00 EGP**, and said repaid, with exit 0 |
| 4 | as in run 2 | repaid, with 80.00 EGP returned |

Runs 2 and 3 alone are enough. It's the same with `"key": ""`.

**Right answer.** Run 3 sends nothing, and A1 needs a person, as it does if the key is null.
NOTES.md says that no refund is paid twice, and that nothing is sent while the service leaves out a
refund that it had listed, whoever made it. README.md's exception is only for refunds with no key,
and only if they have the same status or the first was pending.

### For the owner to decide

I saw each of these. They look deliberate, or follow from the written rules, but could hurt someone.

1. **A bill that's more than was paid is settled without a word.** If the outage drops SPEND150 from
   A1's bill, A1 is `repaid` with 20.00 EGP, so the customer loses part of an earned discount. If it
   drops card-1, or both payments, A1 is `fine` and gets nothing. Should these go to a person, as an
   order that was overpaid does?
2. **A second `--rulings` silently replaces the first.** With no trip on record, and the feteer
   missing in one file and a koshari in the other, A1 is `repaid` with 40.00 EGP of its 80.00 EGP.
   Merging the files afterward counts as changed records. Should the option be refused twice?
3. **A customer who was paid twice is just `repaid`,** with exit 0, even when both refunds are the
   program's own, as after a late one. Only the two `returned` lines show it. A pending refund with
   no key is also paid again if a declined look-alike takes its place, as README.md warns.
4. **One stale reading can hold an order for good.** A refund of 10.00 EGP with no key is listed as
   done, pending, and done again. Every later run shows it as both `returned` and `unconfirmed`, and
   never sends the other 30.00 EGP. A person could take 20.00 EGP to have gone.
5. **A plan binds even if all of it was refused.** After a 401 for every refund, a corrected ruling
   is changed records, and the old amount stays `unconfirmed`.
6. **`rounded up by` can name money that never went.** With a loss of 43.34 EGP, a 403 for both
   rounded shares, and then 43.34 EGP by hand, the entry is `repaid` and `rounded up by 0.66 EGP`.
   No line says that the extra wasn't sent.
7. **A share of only extra can cost an order its `repaid`.** The card's 43.55 EGP covers the loss,
   and the voucher's 0.45 EGP gets a 503. If the courier service is down for the later checks, the
   order needs a person, and the exit is 1.
8. **A free item can send a sound bill to a person,** and no ruling helps. With 15.02 EGP off the
   order and then 89.99 EGP off the koshari, that discount "is worth more than the items", since the
   program rounded their share the other way.
9. **Running again doesn't get past the time limit.** Two runs with the same limit both reached the
   same 8 of 20 orders.
10. **A 404 lets any ruling through.** With one from the courier service, as from a wrong address,
    `A1 missing everything` returns all 135.00 EGP. This was settled in the last ticket.

## 2027-01-08, a second look at the same code

I looked where the review above didn't, with the same kind of services and the same A1. The code
hasn't changed, so its bug and its ten questions still stand.

**Tried**
- 1,200 drawn orders through seven runs each, with refunds by hand that go from pending to done or
  declined, a service that lists any earlier state, and a person who refunds what's left at the end.
  No share went twice, and none went beyond what the refunds seen so far left owing.
- The same, begun by the build from before `--round-up` and finished by this one on its journal.
- SIGINT, SIGTERM and SIGHUP during a wait, closed or full outputs, and a journal that can't grow.
- Huge option values, odd ids and journal paths, lists from pipes, odd tokens and addresses, and
  three services with their own tokens on one host.
- Repeated JSON keys, nulls, chunked and compressed replies, and odd item names in rulings.
- A bill of 20,000 lines, one with 1,000 payments, and reading 300,000 orders with rulings. Each
  took under 3s.

### Bug: an overcharged order that's fully refunded still needs a person, in every later run

This needs a refund by hand that's declined after the program's refunds began, and is then made to
another payment. No money is lost.

**Input.** A1 was also charged 135.00 EGP on card-2, so it lost 175.00 EGP. Every run has the same
journal, and the same ruling, `A1 overcharged card-2`.

| Run | Refunds by hand | What the program did |
|-|-|-|
| 1 | card-1 lists `{"key": "desk-1", "amount": 1000, "status": "pending"}` | sent 23.52 EGP to card-1, 135.00 EGP to card-2 and 6.48 EGP to voucher-1, all done |
| 2, and later | desk-1 is `declined`, and voucher-1 lists `{"key": "desk-2", "amount": 1000, "status": "done"}` | **`needs a person: the records have changed since refunds began`**, with exit 1 |

The entry's own `returned` lines come to all 175.00 EGP. Six of the drawn orders ended this way.

**Right answer.** Run 2 says `repaid`, with exit 0. NOTES.md says that a later run calls an order
with a pending refund repaid "once the refunds that are done cover the loss, whoever made them". Its
exception is for a ruling that moves an overcharge, and this ruling never changed. The program does
say `repaid` if there's no overcharge, if desk-2 goes to card-1, or if one more piaster is refunded.

### For the owner to decide

I saw each of these too. They follow from the written rules, or from a gap that README.md names.

11. **A cache that ignores `no-cache` can get a customer three times what they paid.** Nothing
    arrived, and card-1 paid all 135.00 EGP. Each refund went through but got a 504, and each check
    got the old statement, marked `Age: 3000`. One run sent 405.00 EGP, and showed 135.00 EGP as
    `unconfirmed`. Should a statement that says it's older than `--wait` be refused?
12. **A discount that names an item not on the bill is shared among the rest without a word.** With
    `"items": ["Koshari", "feteer"]` for SPEND150, all of it falls on the missing feteer, and A1 is
    `repaid` with 20.00 EGP, not 40.00 EGP. Can such a list name items that weren't ordered? If not,
    should the order go to a person?
13. **A repaid order leaves out a refund that has vanished.** The program returns 40.00 EGP. Later
    the service lists 40.00 EGP by hand, but not the program's. The entry is `repaid` with one
    `returned` line and no `unconfirmed` one, though the journal knows of 80.00 EGP.
14. **No ruling can name an item that's billed with a space at either end.** For `"feteer "`, the
    entry says "the bill has no feteer" just above `billed 1 x feteer :`. Unless everything or
    nothing is missing, the refund has to be worked out by hand.
15. **Rounding up a double charge sends tiny refunds to payments that lost nothing.** Everything
    arrived, and a bill of 145.50 EGP was charged again on card-2. That gets its 145.50 EGP, while
    card-1 gets 0.40 EGP and voucher-1 gets 0.10 EGP. Those are the piasters that the ticket says
    customers write in about.
