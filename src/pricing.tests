fn tally(item: Str, unit_price: Piasters, arrived: u8, missing: u8) -> Tally {
  Tally { item, unit_price, arrived, missing }
}

fn off_everything(amount: Piasters) -> Discount { Discount { code: "ALL", amount, items: none } }

fn off_item(item: Str, amount: Piasters) -> Discount {
  Discount { code: "ITEM", amount, items: some([copy item]) }
}

test "a missing item takes only its own share of a discount with it" {
  // 30 pounds off 150 is a fifth off everything, even though only 100 pounds' worth arrived.
  tallies = [tally("koshari", 5000, 2, 0), tally("feteer", 5000, 0, 1)]
  expect food_cost(tallies, [off_everything(3000)]) == FoodCost { arrived: 8000, missing: 4000 }
}

test "the odd piaster of a discount goes to the customer" {
  expect food_cost([tally("tea", 1000, 2, 1)], [off_everything(100)])
    == FoodCost { arrived: 1933, missing: 967 }
}

test "a discount on some items isn't shared with the rest" {
  tallies = [tally("koshari", 5000, 1, 0), tally("feteer", 5000, 0, 1)]
  expect food_cost(tallies, [off_item("koshari", 1000)])
    == FoodCost { arrived: 4000, missing: 5000 }
  expect food_cost(tallies, [off_item("feteer", 1000)]) == FoodCost { arrived: 5000, missing: 4000 }
}

test "a free item takes no share of a later discount" {
  tallies = [tally("koshari", 5000, 1, 0), tally("tea", 1000, 0, 1)]
  expect food_cost(tallies, [off_item("tea", 1000), off_everything(600)])
    == FoodCost { arrived: 4400, missing: 0 }
}

test "a discount can make an order free, but can't exceed what it covers" {
  tallies = [tally("tea", 1000, 1, 1)]
  expect food_cost(tallies, [off_everything(2000), off_everything(0)])
    == FoodCost { arrived: 0, missing: 0 }
  expect food_cost(tallies, [off_everything(2001)]) fails Concern.discount_too_large("ALL")
  expect food_cost(tallies, [off_item("pizza", 1)]) fails Concern.discount_too_large("ITEM")
}

test "a bill that's too large to be real isn't priced" {
  expect food_cost([tally("gold", 1_000_000_000, 1, 0)], []).arrived == 1_000_000_000
  expect food_cost([tally("gold", 1_000_000_000, 1, 1)], []) fails Concern.bill_too_large
  expect food_cost([tally("gold", 1_000_000_000, 2, 0)], []) fails Concern.bill_too_large
}
