// How discounts are shared, stated for the claims. None of it runs: pricing.stet does the work, and
// is proved to agree with it.
import ./delivery { Tally }
import ./money
import ./records { Discount }

pub spec data Priced { item: Text, cost: Int }

// For each line of the bill, the cost of its items that arrived, and of those that didn't.
pub spec data Costs { arrived: List<Priced>, missing: List<Priced> }

// What the items that arrived cost, after their shares of all the discounts.
pub spec fn arrived_cost(tallies: [Tally], discounts: [Discount]) -> Int {
  costs_after(tallies, discounts).arrived.sum(priced => priced.cost)
}

// Each discount applies to what the earlier ones left.
pub spec fn costs_after(tallies: [Tally], discounts: [Discount]) -> Costs {
  latest = discounts.last() else return at_menu_price(tallies)
  discounted(costs_after(tallies, discounts[..discounts.size - 1]), latest)
}

pub spec fn at_menu_price(tallies: [Tally]) -> Costs {
  Costs {
    arrived: tallies.map(tally => Priced {
      item: tally.item,
      cost: tally.arrived * tally.unit_price,
    }),
    missing: tallies.map(tally => Priced {
      item: tally.item,
      cost: tally.missing * tally.unit_price,
    }),
  }
}

// What's missing gets its part of the discount rounded down, and what arrived gets the rest.
pub spec fn discounted(costs: Costs, discount: Discount) -> Costs {
  missing = weights(discount, costs.missing).sum()
  covered = weights(discount, costs.arrived).sum() + missing
  off_missing = if covered > 0 { discount.amount * missing / covered } else { 0 }
  Costs {
    arrived: reduced(
      costs.arrived,
      discount.amount - off_missing,
      weights(discount, costs.arrived),
    ),
    missing: reduced(costs.missing, off_missing, weights(discount, costs.missing)),
  }
}

// A discount is shared by cost among the items that it names, or among all if it has no list.
pub spec fn weights(discount: Discount, lines: [Priced]) -> [Int] {
  lines.map(line => if discount.items is some(named) and not named.has(line.item) {
    0
  } else {
    line.cost
  })
}

pub spec fn reduced(lines: [Priced], amount: Int, by_weight: [Int]) -> [Priced] {
  range_list(0, lines.size).map(at => Priced {
    item: lines[at].item,
    cost: lines[at].cost - money.part_of(amount, by_weight, at),
  })
}
