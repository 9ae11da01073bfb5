import big { Integer }
import ./records { Discount }
import ./samples { Dish, Order, dinner, dish_names, order_of, paid_by, two_discounts }

// `lines` are what a person has ruled, without the order's id.
fn loss_on(order: Order, lines: [Str] = []) -> Loss {
  ruled = rulings.parse(lines.map(line => "A1 {line}").join("\n"), ["A1"]) catch _ {
    panic("the test's rulings are well formed")
  }

  assess(order.evidence(), rulings.ruling_on("A1", ruled))
}

test "a customer loses what the missing items cost after the discount" {
  card = [paid_by(:card, 13_500)]
  expect loss_on(dinner(2, 1, card)) == Loss { amount: 0, missing: [] }
  expect loss_on(dinner(2, 0, card)).amount == 4000
  expect loss_on(dinner(1, 0, card)).amount == 8000
  expect loss_on(dinner(2, 0, card)).missing.map(tally => tally.item) == ["feteer"]
}

test "the delivery fee is lost too if nothing arrived" {
  expect loss_on(dinner(0, 0, [paid_by(:card, 13_500)])).amount == 13_500
}

test "money that was never collected wasn't lost" {
  expect loss_on(dinner(0, 0, [])).amount == 0
  expect loss_on(dinner(0, 0, [paid_by(:voucher, 2000), paid_by(:cash, 0)])).amount == 2000
  expect loss_on(dinner(2, 0, [paid_by(:cash, 9500)])).amount == 0
  expect loss_on(dinner(2, 0, [paid_by(:cash, 10_000)])).amount == 500
  expect loss_on(dinner(2, 1, [paid_by(:cash, 5000)])).amount == 0
}

test "cash at the door contradicts a courier who delivered nothing" {
  expect loss_on(dinner(0, 0, [paid_by(:cash, 13_500)])) fails Concern.cash_without_delivery
}

test "a payment above the bill needs a person" {
  expect loss_on(dinner(2, 1, [paid_by(:card, 13_501)])) fails Concern.overpaid(13_501, 13_500)
}

test "a bill with no items needs a person" {
  var order = dinner(0, 0, [paid_by(:card, 1500)])
  order.statement.lines.clear()
  order.statement.discounts.clear()
  expect loss_on(order) fails Concern.empty_bill
}

test "a loss above the largest amount needs a person" {
  var order = dinner(0, 0, [paid_by(:card, 1_000_000_000), paid_by(:voucher, 1)])
  order.statement.delivery_fee = 1_000_000_000
  expect loss_on(order) fails Concern.bill_too_large
}

// This compares the customer's position with the price that they were promised at checkout.
test "nobody ends up paying more for what arrived than its discounted price" (
  drawn: List<Dish>,
  percents_off: [u8; 2],
) {
  dishes = drawn.map(dish => Dish { ..dish, arrived: dish.arrived % 4, missing: dish.missing % 4 })
  menu_total = dishes.sum(dish => (Int(dish.arrived) + dish.missing) * dish.price)
  menu_arrived = dishes.sum(dish => Int(dish.arrived) * dish.price)

  var paid = menu_total, discounts = List<Discount>()
  for percent in percents_off {
    amount = paid * Int(percent % 101) / 100
    discounts.push(Discount { code: "OFF", amount, items: none })
    paid -= amount
  }

  order = order_of(dishes, discounts, delivery_fee: 0)
  if order.statement.lines.all(line => line.quantity == 0) {
    expect loss_on(order) fails Concern.empty_bill
    return
  }

  // Rounding can give the customer up to a piaster for each discount, but never costs them one.
  kept = paid - loss_on(order).amount
  expect kept * menu_total <= menu_arrived * paid <= (kept + 2) * menu_total
}

// ## Rulings on what's missing

// The records of an order that was paid in full, each with a different reason to need a person.
fn unsettled_orders() -> List<Order> {
  var orders = List.filled(4, dinner(2, 0, [paid_by(:card, 13_500)]))
  orders[0].ticket.handed_over["feteer"] = 1
  orders[1].trip.delivered["pizza"] = 1
  orders[2].ticket.is_closed = false
  orders[3].trip.is_closed = false
  orders.push(dinner(0, 0, [paid_by(:cash, 13_500)]))
  orders
}

test "a ruling settles what the records leave open, and what it leaves out arrived" {
  order = unsettled_orders()[each(0..5)]
  expect loss_on(order) fails _
  expect loss_on(order, ["missing nothing"]).amount == 0
  expect loss_on(order, ["missing 1 x koshari"]).amount == 4000
  expect loss_on(order, ["missing 1 x koshari", "missing 1 x feteer"]).amount == 8000
  expect loss_on(order, ["missing 2 x koshari", "missing 1 x feteer"]).amount == 13_500
  expect loss_on(order, ["missing everything"]).amount == 13_500
}

test "a ruling can only name what was billed" {
  order = unsettled_orders()[each(0..5)]
  expect loss_on(order, ["missing 1 x {each("pizza", "Feteer")}"]) fails Concern.ruling_misfit(
    :unbilled_item(_)
  )
  expect loss_on(order, ["missing 3 x koshari"]) fails Concern.ruling_misfit(
    :more_than_billed("koshari", 2)
  )
}

test "where the records settle what arrived, only a ruling that says the same fits" {
  (koshari, feteer) = (each(0..=2), each(0..=1))
  order = dinner(koshari, feteer, [paid_by(:card, 13_500)])
  (line, says_arrived) = each(
    ("missing nothing", (2, 1)),
    ("missing 1 x feteer", (2, 0)),
    ("missing 1 x koshari", (1, 1)),
    ("missing 2 x koshari", (0, 1)),
    ("missing everything", (0, 0)),
  )
  if says_arrived == (koshari, feteer) {
    expect loss_on(order, [line]) == loss_on(order)
  } else {
    expect loss_on(order, [line]) fails Concern.ruling_misfit(:against_records(_, _))
  }
}

test "a ruling on what's missing doesn't make up for a bad bill, or for an overcharge" {
  order = unsettled_orders()[each(0..5)]
  var twice = copy order, empty = copy order, too_cheap = copy order, overpaid = copy order
  twice.statement.lines.push(order.statement.lines[0])
  empty.statement.lines.clear()
  too_cheap.statement.discounts[0].amount = 15_001
  overpaid.statement.payments[0].amount += 1

  line = each("missing nothing", "missing everything")
  expect loss_on(twice, [line]) fails Concern.item_billed_twice("koshari")
  expect loss_on(empty, [line]) fails Concern.empty_bill
  expect loss_on(too_cheap, [line]) fails Concern.discount_too_large("SPEND150")
  expect loss_on(overpaid, [line]) fails Concern.overpaid(13_501, 13_500)
}

// ## Rulings on an overcharge

test "an overcharge adds what was paid beyond the bill to the loss" {
  payments = [paid_by(:card, 13_500), paid_by(:voucher, 1)]
  (koshari, feteer, for_food) = each((2, 1, 0), (2, 0, 4000), (0, 0, 13_500))
  lost = loss_on(dinner(koshari, feteer, payments), ["overcharged voucher-1"])
  expect lost.amount == for_food + 1
  expect lost.overcharge == Overcharge { excess: 1, payments: ["voucher-1"] }
}

test "an overcharge has to exist, and to fit in the payments that are named" {
  paid = each(13_499, 13_500)
  expect loss_on(dinner(2, 0, [paid_by(:card, paid)]), [
    "overcharged card-1",
  ]) fails Concern.ruling_misfit(:no_excess)

  order = dinner(2, 0, [paid_by(:card, 13_501), paid_by(:cash, 100), paid_by(:voucher, 200)])
  expect loss_on(order, [
    "overcharged cash-1",
    "overcharged voucher-1",
  ]) fails Concern.ruling_misfit(:excess_too_large(301, 300))
  expect loss_on(order, ["overcharged card-1", "overcharged card-2"]) fails Concern.ruling_misfit(
    :unknown_payment("card-2")
  )
}

test "a ruling on an overcharge doesn't settle what arrived" {
  var order = copy unsettled_orders()[each(0..5)]
  order.statement.payments.push(paid_by(:voucher, 500))
  expect loss_on(order, ["overcharged voucher-1"]) fails Concern.disagreement(_)
    | Concern.still_open
    | Concern.cash_without_delivery
  expect loss_on(order, ["overcharged voucher-1", "missing 1 x feteer"]).amount == 4500
}

test "an overcharge that doesn't fit is reported even while what arrived is unsettled" {
  order = unsettled_orders()[each(0..5)]
  expect loss_on(order, ["overcharged {each("card-1", "cash-1")}"]) fails Concern.ruling_misfit(_)
}

test "a ruling on an overcharge doesn't make up for a bad bill" {
  var order = dinner(2, 0, [paid_by(:card, 1_000_000_000)])
  order.statement.discounts[0].amount = 15_001
  expect loss_on(order, ["overcharged card-1"]) fails Concern.discount_too_large("SPEND150")

  order.statement.lines[0].unit_price = 1_000_000_000
  expect loss_on(order, ["overcharged card-1"]) fails Concern.bill_too_large

  order = dinner(2, 0, [paid_by(:card, 1_000_000_000), paid_by(:voucher, 1_000_000_000)])
  expect loss_on(order, [
    "overcharged card-1",
    "overcharged voucher-1",
  ]) fails Concern.bill_too_large
}

// ## Rounding, when a later discount is on some items

test "the loss can be part of a piaster below the exact one" {
  dishes = [
    Dish { price: 127, arrived: 1, missing: 0 },
    Dish { price: 32, arrived: 1, missing: 0 },
    Dish { price: 146, arrived: 1, missing: 6 },
  ]
  order = order_of(dishes, two_discounts(590, 383, [2]))
  expect order.statement.payments[0].amount == 255
  expect loss_on(order).amount == 110  // It's 110.09 with no rounding.
}

test "on a long bill, it can be a whole piaster below" {
  dishes =
    List.filled_by(12, at => Dish { price: 1000, arrived: u8(1 - at % 2), missing: u8(at % 2) })
  order = order_of(dishes, two_discounts(2500, 3900, [1, 3, 4, 7, 10]))
  expect loss_on(order).amount == 2409  // It's 2410 with no rounding.
}

test "a discount that rounding has left too little to cover needs a person" {
  // The two dishes would cost 1999 with no rounding, but each was given one of the odd piasters.
  dishes = List.filled(4, Dish { price: 1000, arrived: 1, missing: 0 })
  expect loss_on(order_of(dishes, two_discounts(2, 1999, [1, 3]))) fails Concern.discount_too_large(
    "SOME"
  )
}

// Each dish's price with no rounding, as a multiple of 1 / `denominator` of a piaster.
data ExactPrices { prices: List<Integer>, denominator: Integer }

// Returns the cost of these many of each dish, in the same unit.
fn ExactPrices.cost(self, counts: [Int]) -> Integer {
  var cost = Integer.from_int(0)
  for at, count in counts { cost = cost.add(@prices[at].mul_int(count)) }
  cost
}

// Multiplies the price of each dish that's counted by 1 - amount / their cost.
fn ExactPrices.take_off(edit self, amount: Int, counts: [Int]) {
  if amount == 0 { return }

  before = @cost(counts)
  after = before.sub(@denominator.mul_int(amount))
  for at, count in counts {
    @prices[at] = @prices[at].mul(if count > 0 { after } else { before })
  }

  @denominator = @denominator.mul(before)
}

fn ExactPrices.whole_piasters(self, counts: [Int], rounding: Round) -> Int {
  @cost(counts).div_rounded(@denominator, rounding)?.to_int() else panic("a bill fits in an Int")
}

type Dishes = List<Dish> where it.size <= 11
data Offer { percent: u8, covers: [Bool; 12]? }
type Offers = List<Offer> where it.size <= 4

// This holds the limits that NOTES.md gives.
test "the loss is within its rounding limits of the exact one, whatever the discounts cover" (
  first: Dish,
  others: Dishes,
  offers: Offers,
) {
  // Something arrives, since otherwise all that was paid goes back.
  var dishes = copy others[..]
  dishes.push(Dish { ..first, arrived: max(first.arrived, 1) })
  drift_per_discount = dishes.size + 1

  var exact = ExactPrices {
    prices: dishes.map(dish => Integer.from_int(dish.price)),
    denominator: Integer.from_int(1),
  }

  var discounts = List<Discount>(), drifting = 0, may_be_too_large = false
  for earlier, offer in offers {
    var counts = List<Int>(), named = List<Int>()
    for at, dish in dishes {
      is_covered = offer.covers is not some(covers) or covers[at]
      counts.push(if is_covered { Int(dish.arrived) + dish.missing } else { 0 })
      if is_covered { named.push(at) }
    }

    covered = exact.whole_piasters(counts, :floor)
    amount = covered * Int(offer.percent % 101) / 100
    exact.take_off(amount, counts)
    discounts.push(Discount {
      code: "OFF",
      amount,
      items: offer.covers.map(_ => dish_names(named)),
    })

    if offer.covers is not none {
      drifting = earlier
      if amount > covered - earlier * drift_per_discount { may_be_too_large = true }
    }
  }

  lost = loss_on(order_of(dishes, discounts)) catch reason {
    expect reason is :discount_too_large(_) and may_be_too_large
    return
  }

  drift = drifting * drift_per_discount
  missing = dishes.map(dish => Int(dish.missing))
  expect lost.amount >= exact.whole_piasters(missing, :ceiling) - drift
  expect lost.amount <= exact.whole_piasters(missing, :floor) + drift + offers.size
}

// ## A bill that's more than was paid

test "a piaster short needs a person, unless any cash was collected" {
  card = paid_by(:card, 13_498)
  expect loss_on(dinner(2, 0, [card, paid_by(:voucher, 1)])) fails Concern.underpaid(13_499, 13_500)
  expect loss_on(dinner(2, 0, [card, paid_by(:cash, 1)])).amount == 3999
}

test "a discount or a payment that the outage drops never lowers the loss of a prepaid order" (
  arrived: Dish,
  missing: Dish,
  percents: [u8; 2],
  is_dropped: [Bool; 4],
  is_ruled: Bool,
) {
  dishes = [Dish { ..arrived, arrived: max(arrived.arrived, 1), missing: 0 }, missing]
  menu = dishes.sum(dish => (Int(dish.arrived) + dish.missing) * dish.price)
  offers = percents.map(percent => Discount {
    code: "OFF",
    amount: menu * Int(percent % 51) / 100,
    items: none,
  })

  var order = order_of(dishes, offers)
  bill = order.statement.payments[0].amount
  tenders = [paid_by(:card, bill / 2), paid_by(:voucher, bill - bill / 2)]
  order.statement.payments = tenders[..]
  truly_lost = loss_on(order).amount

  order.statement.discounts.clear()
  order.statement.payments = [paid_by(:cash, 0)]
  for at in 0..2 {
    if not is_dropped[at] { order.statement.discounts.push(offers[at]) }
    if not is_dropped[at + 2] { order.statement.payments.push(tenders[at]) }
  }

  order.trip.is_closed = not is_ruled
  line = if missing.missing > 0 { "missing {missing.missing} x dish 1" } else { "missing nothing" }
  lost = loss_on(order, if is_ruled { [line] } else { [] }) catch _ {
    expect is_dropped.has(true) and missing.missing > 0
    return
  }

  expect lost.amount == truly_lost
}
