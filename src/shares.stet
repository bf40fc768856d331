// Splits a whole number in proportion, so that rounding loses nothing.

type Whole = Decimal(0)

// Uses the largest remainder method. Of equal remainders, the earlier is rounded up first.
pub fn split(total: Size, weights: [Int]) -> List<Int> {
  require weights.all(weight => weight >= 0), weights.sum() > 0
  claim result.size == weights.size and result.sum() == total

  // Each share is less than 1 from the exact one.
  claim every i in 0..weights.size {
    result[i] >= 0 and (result[i] * weights.sum() - total * weights[i]).abs() < weights.sum()
  }

  shares = Whole.units(total).split_by_weights(weights) else panic("a weight is positive")
  shares.map(share => share.units)
}

expect split(100, [1, 1, 1]) == [34, 33, 33]
expect split(1, [0, 2, 3]) == [0, 0, 1]
