import ./records { Discount, Line }
import ./samples { dinner, paid_by }

test "a customer loses what the missing items cost after the discount" {
  card = [paid_by(:card, 13_500)]
  expect assess(dinner(2, 1, card)) == Loss { amount: 0, missing: [] }
  expect assess(dinner(2, 0, card)).amount == 4000
  expect assess(dinner(1, 0, card)).amount == 8000
  expect assess(dinner(2, 0, card)).missing.map(tally => tally.item) == ["feteer"]
}

test "the delivery fee is lost too if nothing arrived" {
  expect assess(dinner(0, 0, [paid_by(:card, 13_500)])).amount == 13_500
}

test "money that was never collected wasn't lost" {
  expect assess(dinner(0, 0, [])).amount == 0
  expect assess(dinner(0, 0, [paid_by(:voucher, 2000), paid_by(:cash, 0)])).amount == 2000
  expect assess(dinner(2, 0, [paid_by(:cash, 9500)])).amount == 0
  expect assess(dinner(2, 0, [paid_by(:cash, 10_000)])).amount == 500
  expect assess(dinner(2, 1, [paid_by(:cash, 5000)])).amount == 0
}

test "cash at the door contradicts a courier who delivered nothing" {
  expect assess(dinner(0, 0, [paid_by(:cash, 13_500)])) fails Concern.cash_without_delivery
}

test "a payment above the bill needs a person" {
  expect assess(dinner(2, 1, [paid_by(:card, 13_501)])) fails Concern.overpaid(13_501, 13_500)
}

test "a bill with no items needs a person" {
  var evidence = dinner(0, 0, [paid_by(:card, 1500)])
  evidence.statement.lines.clear()
  evidence.statement.discounts.clear()
  expect assess(evidence) fails Concern.empty_bill
}

data Dish { price: u16, arrived: u8, missing: u8 }

// This compares the customer's position with the price that they were promised at checkout.
test "nobody ends up paying more for what arrived than its discounted price" (
  dishes: List<Dish>,
  percents_off: [u8; 2],
) {
  var evidence = dinner(0, 0, [])
  evidence.statement.lines.clear()
  var menu_total = 0, menu_arrived = 0
  for index, dish in dishes {
    item = "dish {index}"
    quantity = Int(dish.arrived % 4) + Int(dish.missing % 4)
    evidence.statement.lines.push(Line { item, quantity, unit_price: dish.price })
    evidence.ticket.handed_over[item] = quantity
    evidence.trip.picked_up[item] = quantity
    evidence.trip.delivered[item] = dish.arrived % 4
    menu_total += quantity * dish.price
    menu_arrived += Int(dish.arrived % 4) * dish.price
  }

  var paid = menu_total
  evidence.statement.discounts.clear()
  for percent in percents_off {
    amount = paid * Int(percent % 101) / 100
    evidence.statement.discounts.push(Discount { code: "OFF", amount, items: none })
    paid -= amount
  }

  evidence.statement.delivery_fee = 0
  evidence.statement.payments = [paid_by(:card, paid)]

  if evidence.statement.lines.all(line => line.quantity == 0) {
    expect assess(evidence) fails Concern.empty_bill
    return
  }

  // Rounding can give the customer up to a piaster for each discount, but never costs them one.
  kept = paid - assess(evidence).amount
  expect kept * menu_total <= menu_arrived * paid <= (kept + 2) * menu_total
}
