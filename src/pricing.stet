// Works out what the items that arrived, and those that didn't, cost after shared discounts.
import ./concern { Concern }
import ./delivery { Tally }
import ./discount_rule { Costs, Priced }
import ./money { Piasters }
import ./records { Discount, Statement }

pub data FoodCost { arrived: Piasters, missing: Piasters }

// The items of one line that all arrived, or that all went missing.
data Portion { item: Text, cost: Piasters }

// Applies the discounts in the bill's order, each to what the earlier ones left.
pub fn food_cost(tallies: [Tally], discounts: [Discount]) -> FoodCost {
  // **Discounts are kept.** Each one still counts in full, however little arrived.
  claim if succeeds {
    result.arrived + result.missing
      == arrived_at_menu_price(tallies)
        + missing_at_menu_price(tallies)
        - discounts.sum(discount => discount.amount)
  }

  // Neither side is ever priced above the menu.
  claim if succeeds {
    result.arrived <= arrived_at_menu_price(tallies)
      and result.missing <= missing_at_menu_price(tallies)
  }

  // If every discount is on the whole order, what arrived is at least as much cheaper than the menu
  // as the whole order was. Rounding never costs the customer any part of a piaster.
  claim if succeeds and every discount in discounts { discount.items is none } {
    result.arrived * missing_at_menu_price(tallies)
      <= result.missing * arrived_at_menu_price(tallies)
  }

  // A missing item that no discount covers keeps its whole price.
  claim if succeeds {
    result.missing >= tallies.sum(tally => if is_undiscounted(tally.item, discounts) {
      tally.missing * tally.unit_price
    } else {
      0
    })
  }

  // Each discount is shared by the rule in discount_rule.stet.
  claim if succeeds {
    result.arrived == discount_rule.arrived_cost(tallies, discounts)
  }

  var arrived = List<Portion>(), missing = List<Portion>()
  for at, tally in tallies {
    invariant total(arrived) == arrived_at_menu_price(tallies[..at])
    invariant total(missing) == missing_at_menu_price(tallies[..at])
    invariant costs_in(arrived, missing) == discount_rule.at_menu_price(tallies[..at])

    arrived.push(Portion { item: tally.item, cost: in_range(tally.arrived * tally.unit_price) })
    missing.push(Portion { item: tally.item, cost: in_range(tally.missing * tally.unit_price) })
  }

  _ = in_range(cost_of(arrived) + cost_of(missing))

  for at, discount in discounts {
    invariant total(arrived) <= arrived_at_menu_price(tallies)
    invariant total(missing) <= missing_at_menu_price(tallies)
    invariant total(arrived) + total(missing)
      == arrived_at_menu_price(tallies)
        + missing_at_menu_price(tallies)
        - discounts[..at].sum(earlier => earlier.amount)
    invariant costs_in(arrived, missing) == discount_rule.costs_after(tallies, discounts[..at])
    invariant if every any_one in discounts { any_one.items is none } {
      total(arrived) * missing_at_menu_price(tallies)
        <= total(missing) * arrived_at_menu_price(tallies)
    }

    invariant missing.size == tallies.size and every i, tally in tallies {
      missing[i].item == tally.item
        and if is_undiscounted(tally.item, discounts) {
          missing[i].cost == tally.missing * tally.unit_price
        }
    }

    spec was_arrived = total(arrived)
    spec was_missing = total(missing)
    share_discount(discount, edit arrived, edit missing)
    proof keeps_ratio(
      was_arrived,
      was_missing,
      total(arrived),
      total(missing),
      arrived_at_menu_price(tallies),
      missing_at_menu_price(tallies),
    )
  }

  FoodCost { arrived: cost_of(arrived), missing: cost_of(missing) }
}

// Returns the bill's total, which doesn't depend on what arrived.
pub fn billed(bill: Statement) -> Int {
  claim if succeeds { result == total_billed(bill) }

  var food: Piasters = 0
  for line in bill.lines { food = in_range(food + line.quantity * line.unit_price) }

  for discount in bill.discounts {
    if discount.amount > food { fail Concern.discount_too_large(discount.code) }
    food -= discount.amount
  }

  food + bill.delivery_fee
}

pub spec fn total_billed(bill: Statement) -> Int {
  bill.lines.sum(line => line.quantity * line.unit_price)
    - bill.discounts.sum(discount => discount.amount)
    + bill.delivery_fee
}

spec fn arrived_at_menu_price(tallies: [Tally]) -> Int {
  tallies.sum(tally => tally.arrived * tally.unit_price)
}

spec fn missing_at_menu_price(tallies: [Tally]) -> Int {
  tallies.sum(tally => tally.missing * tally.unit_price)
}

spec fn is_undiscounted(item: Text, discounts: [Discount]) -> Bool {
  every discount in discounts { discount.items is some(named) and not named.has(item) }
}

// a : m is at most x : y, and b : n is at most a : m, so b : n is at most x : y.
proof fn keeps_ratio(a: Int, m: Int, b: Int, n: Int, x: Int, y: Int) {
  require 0 <= b <= a, 0 <= n <= m, x >= 0, y >= 0
  claim if a * y <= m * x and b * m <= n * a { b * y <= n * x }
}

spec fn total(portions: [Portion]) -> Int { portions.sum(portion => portion.cost) }

spec fn priced(portions: [Portion]) -> [Priced] {
  portions.map(portion => Priced { item: portion.item, cost: portion.cost })
}

spec fn costs_in(arrived: [Portion], missing: [Portion]) -> Costs {
  Costs { arrived: priced(arrived), missing: priced(missing) }
}

fn in_range(amount: Int) -> Piasters { Piasters.of(amount) else fail Concern.bill_too_large }

fn cost_of(portions: [Portion]) -> Int { portions.sum(portion => portion.cost) }

// Shares a discount among the items that it covers, in proportion to their cost.
fn share_discount(discount: Discount, edit arrived: [Portion], edit missing: [Portion]) {
  claim total(arrived) <= total(old arrived) and total(missing) <= total(old missing)
  claim if succeeds {
    total(arrived) + total(missing) == total(old arrived) + total(old missing) - discount.amount
  }

  // **What arrived keeps its share,** to the last fraction of a piaster.
  claim if succeeds {
    (total(old arrived) - total(arrived))
        * (covered_costs(discount, old arrived).sum() + covered_costs(discount, old missing).sum())
      >= discount.amount * covered_costs(discount, old arrived).sum()
  }

  claim if succeeds {
    costs_in(arrived, missing)
      == discount_rule.discounted(costs_in(old arrived, old missing), discount)
  }

  claim if succeeds and discount.items is none {
    total(arrived) * total(old missing) <= total(missing) * total(old arrived)
  }

  claim missing.size == (old missing).size and every at, portion in missing {
    portion.item == (old missing)[at].item
      and (covers(discount, portion.item) or portion.cost == (old missing)[at].cost)
  }

  arrived_costs = covered_costs(discount, arrived)
  missing_costs = covered_costs(discount, missing)
  covered: Int = arrived_costs.sum() + missing_costs.sum()
  if discount.amount > covered { fail Concern.discount_too_large(discount.code) }
  if discount.amount == 0 { return }

  // Rounding down leaves the odd piaster with what arrived, which favors the customer.
  off_missing = discount.amount * missing_costs.sum() / covered
  prove if discount.items is none {
    arrived_costs.sum() == total(arrived) and missing_costs.sum() == total(missing)
  }

  prove off_missing * covered <= discount.amount * missing_costs.sum()
  prove (arrived_costs.sum() - discount.amount + off_missing) * missing_costs.sum()
    <= (missing_costs.sum() - off_missing) * arrived_costs.sum()
  take_off(edit missing, money.split(off_missing, missing_costs))
  take_off(edit arrived, money.split(discount.amount - off_missing, arrived_costs))
}

// Returns each portion's cost, or 0 if the discount doesn't cover it.
fn covered_costs(discount: Discount, portions: [Portion]) -> List<Piasters> {
  claim result == discount_rule.weights(discount, priced(portions))

  portions.map(portion => if covers(discount, portion.item) { portion.cost } else { 0 })
}

fn covers(discount: Discount, item: Text) -> Bool {
  if discount.items is some(items) { items.has(item) } else { true }
}

fn take_off(edit portions: [Portion], shares: [Piasters]) {
  proved require shares.size == portions.size
  claim total(portions) == total(old portions) - shares.sum()
  claim every at, portion in portions {
    portion.item == (old portions)[at].item and portion.cost == (old portions)[at].cost - shares[at]
  }

  for at, share in shares { portions[at].cost -= share }
}
