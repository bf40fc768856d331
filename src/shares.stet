// Shares out whole numbers, so that rounding loses nothing.

type Whole = Decimal(0)

// Uses the largest remainder method. Of equal remainders, the earlier is rounded up first.
pub fn split(total: Size, weights: [Int]) -> List<Int> {
  require weights.all(weight => weight >= 0), weights.sum() > 0
  claim result.size == weights.size and result.sum() == total

  // Each share is less than 1 from the exact one.
  claim every i in 0..weights.size {
    result[i] >= 0 and (result[i] * weights.sum() - total * weights[i]).abs() < weights.sum()
  }

  shares = Whole.units(total).split_by_weights(weights) else panic("a weight is positive")
  shares.map(share => share.units)
}

expect split(100, [1, 1, 1]) == [34, 33, 33]
expect split(1, [0, 2, 3]) == [0, 0, 1]

// What a tap serves, and the part of that which is too far, in fractions of a whole one.
pub data Exact { all: i128 = 0, far: i128 = 0 }

// The same, in whole numbers.
pub data Share { all: Int, far: Int }

// Rounds a table's worth of amounts together, by largest remainder. `one` fractions make a whole
// one. Rounding each by itself would lose many small amounts that add up to a large one.
pub fn round(amounts: [Exact], one: Size) -> List<Share> {
  require one > 0, amounts.sum(amount => amount.all) % one == 0
  require every amount in amounts { 0 <= amount.far <= amount.all }

  claim are_rounded_from(result, amounts, one)

  // Nothing is lost, and the total that's too far is the nearest whole number.
  claim result.sum(share => share.all) * one == amounts.sum(amount => amount.all)
  claim result.sum(share => share.far) == (amounts.sum(amount => amount.far) + one / 2) / one

  total = Int(amounts.sum(amount => amount.all) / one)
  far_total = Int((amounts.sum(amount => amount.far) + one / 2) / one)
  var shares =
    amounts.map(amount => Share { all: Int(amount.all / one), far: Int(amount.far / one) })

  // The far parts go first, since rounding one up may need its whole share to be rounded up too.
  round_far_up(edit shares, amounts, one, total, far_total)
  round_rest_up(edit shares, amounts, one, total)
  shares
}

fn round_far_up(edit shares: [Share], amounts: [Exact], one: Size, total: Int, far_total: Int) {
  proved require one > 0, are_rounded_from(shares, amounts, one)
  proved require every i in 0..shares.size {
    amounts[i].far <= amounts[i].all and shares[i].all * one <= amounts[i].all
  }

  proved require shares.sum(share => share.all) <= total,
    total * one == amounts.sum(amount => amount.all)
  proved require shares.sum(share => share.far) <= far_total,
    (far_total - 1) * one < amounts.sum(amount => amount.far)
  claim are_rounded_from(shares, amounts, one)
  claim shares.sum(share => share.all) <= total and shares.sum(share => share.far) == far_total

  var left = total - shares.sum(share => share.all)
  var far_left = far_total - shares.sum(share => share.far)
  order = largest_first(amounts.map(amount => Int(amount.far % one)))
  for done, i in order {
    invariant are_rounded_from(shares, amounts, one) and left >= 0 and far_left >= 0
    invariant left == total - shares.sum(share => share.all)
    invariant far_left == far_total - shares.sum(share => share.far)
    invariant every j in 0..shares.size {
      shares[j].all * one <= amounts[j].all or shares[j].far == shares[j].all
    }

    invariant far_left == 0 or every j in order[..done] {
      shares[j].far * one >= amounts[j].far or (left == 0 and shares[j].far == shares[j].all)
    }

    edit share = shares[i]
    if far_left == 0 or i128(share.far) * one >= amounts[i].far { continue }
    if share.far == share.all {
      if left == 0 { continue }
      share.all += 1
      left -= 1
    }

    share.far += 1
    far_left -= 1
  }

  // If any were left over, each far part would have gained at least as much as its whole share.
  proof compare_sums(shares, amounts, one)
}

fn round_rest_up(edit shares: [Share], amounts: [Exact], one: Size, total: Int) {
  proved require one > 0, are_rounded_from(shares, amounts, one)
  proved require shares.sum(share => share.all) <= total,
    total * one == amounts.sum(amount => amount.all)
  claim are_rounded_from(shares, amounts, one) and shares.sum(share => share.all) == total
  claim shares.sum(share => share.far) == (old shares).sum(share => share.far)

  var left = total - shares.sum(share => share.all)
  order = largest_first(amounts.map(amount => Int(amount.all % one)))
  for done, i in order {
    invariant are_rounded_from(shares, amounts, one) and left >= 0
    invariant left == total - shares.sum(share => share.all)
    invariant left == 0 or every j in order[..done] { shares[j].all * one >= amounts[j].all }

    if left > 0 and i128(shares[i].all) * one < amounts[i].all {
      shares[i].all += 1
      left -= 1
    }
  }

  proof compare_sums(shares, amounts, one)
}

// Returns the remainders' indexes. Of equal remainders, the earlier comes first.
fn largest_first(remainders: [Int]) -> List<Int> {
  claim every i in result { 0 <= i < remainders.size }
  claim every i in 0..remainders.size { result.has(i) }

  List.filled_by(remainders.size, i => i).sorted_by(i => -remainders[i])
}

pub spec fn are_rounded_from(shares: [Share], amounts: [Exact], one: Int) -> Bool {
  shares.size == amounts.size
    and every i in 0..shares.size { shares[i].is_rounded_from(amounts[i], one) }
}

// Both numbers are less than 1 from the exact ones, and no more is too far than there is.
spec fn Share.is_rounded_from(self, amount: Exact, one: Int) -> Bool {
  0 <= @far <= @all
    and amount.all - one < @all * one < amount.all + one
    and amount.far - one < @far * one < amount.far + one
}

// What rounding has done to every share, it has done to their sum.
proof fn compare_sums(shares: [Share], amounts: [Exact], one: Int) {
  require shares.size == amounts.size

  spec n = shares.size
  spec gain = shares.sum(share => share.all) * one - amounts.sum(amount => amount.all)
  spec far_gain = shares.sum(share => share.far) * one - amounts.sum(amount => amount.far)
  claim if every i in 0..n { shares[i].all * one <= amounts[i].all } { gain <= 0 }
  claim if every i in 0..n { shares[i].all * one >= amounts[i].all } { gain >= 0 }
  claim if every i in 0..n { shares[i].far * one <= amounts[i].far } { far_gain <= 0 }
  claim if every i in 0..n { shares[i].far * one >= amounts[i].far } { far_gain >= 0 }
  claim if every i in 0..n {
    shares[i].far * one - amounts[i].far >= shares[i].all * one - amounts[i].all
  } {
    far_gain >= gain
  }

  if n > 0 { compare_sums(shares[..n - 1], amounts[..n - 1], one) }
}
