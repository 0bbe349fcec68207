// Sharing out whole units, so that rounding never loses one or makes one up.

// Splits `units` in proportion to `weights`. What's left over from each share is carried on to the
// next. `luck` decides who gets the odd units, so varying it gives a small weight its turn.
pub fn share_out(units: Int, weights: [Int], luck: Int) -> List<Int> {
  require units >= 0 and luck >= 0
  proved require every weight in weights { weight >= 0 }
  proved require weights.sum() > 0 or units == 0
  claim result.size == weights.size and result.sum() == units
  claim every i in 0..result.size { result[i] >= 0 and (weights[i] > 0 or result[i] == 0) }

  // Each share is less than one unit from its exact due.
  claim every i, share in result {
    (share * weights.sum() - units * weights[i]).abs() < max(weights.sum(), 1)
  }

  whole = max(weights.sum(), 1)
  var shares = List<Int>(), carry = luck % whole
  for at, weight in weights {
    invariant 0 <= carry < whole
    invariant shares.sum() * whole + carry == units * weights[..at].sum() + luck % whole

    due = units * weight + carry
    shares.push(due / whole)
    carry = due % whole
  }

  shares
}

expect share_out(10, [1, 0, 4], 0) == [2, 0, 8]
expect share_out(0, [0, 0], 7) == [0, 0]

test "over every kind of luck, each weight gets exactly its due" (units: u8) {
  var totals = [0, 0, 0]
  for luck in 0..50 {
    for i, share in share_out(units, [1, 42, 7], luck) { totals[i] += share }
  }

  expect totals == [Int(units), 42 * Int(units), 7 * Int(units)]
}
