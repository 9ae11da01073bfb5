// Amounts of money, which are always whole piasters.

// The limit of ten million pounds is far above any food order, and lets two amounts be multiplied.
pub type Piasters = Int where 0 <= it <= 1_000_000_000

// Divides an amount in proportion to the weights. Each weight is also the most that its share can
// be, as with a discount on some prices, or a refund to some payments.
pub fn split(amount: Piasters, weights: [Piasters]) -> List<Piasters> {
  proved require amount <= weights.sum()

  // No piaster is lost or made up.
  claim result.size == weights.size and result.sum() == amount
  claim every i in 0..weights.size { result[i] <= weights[i] }

  // Each share is less than a piaster away from the exact proportion.
  claim if amount > 0 {
    every i in 0..weights.size {
      -weights.sum() < result[i] * weights.sum() - amount * weights[i] < weights.sum()
    }
  }

  // The odd piasters go where the running total reaches a whole one.
  claim every i in 0..weights.size { result[i] == part_of(amount, weights, i) }

  if amount == 0 { return List.filled(weights.size, 0) }

  whole: Int = weights.sum()
  var shares = List<Piasters>(), carry = 0
  for at, weight in weights {
    invariant 0 <= carry < whole and shares.sum() * whole + carry == amount * weights[..at].sum()
    invariant every i in 0..at { shares[i] == part_of(amount, weights, i) }

    prove shares.sum() == amount * weights[..at].sum() / whole
    due = amount * weight + carry
    shares.push(due / whole)
    carry = due % whole
    prove shares.sum() == amount * weights[..at + 1].sum() / whole
  }

  shares
}

// The share at `at` is the step between two running totals, each rounded down.
pub spec fn part_of(amount: Int, weights: [Int], at: Int) -> Int {
  if weights.sum() <= 0 or not (0 <= at < weights.size) { return 0 }
  amount * weights[..at + 1].sum() / weights.sum() - amount * weights[..at].sum() / weights.sum()
}

// Writes 8550 piasters as "85.50 EGP".
pub fn in_pounds(piasters: Int) -> Text {
  require piasters >= 0

  "{(piasters / 100).with_commas()}.{(piasters % 100).zero_pad(2)} EGP"
}
