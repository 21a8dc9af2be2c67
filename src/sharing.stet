// Shares an amount out in proportion to weights, so that the shares add back to it exactly. This
// spreads freight over a shipment's lines, and a split line's value over its two parts.
part proofs/sharing

import big { Nat }
import ./fraction { Fraction, Ratio }
import ./rounding { Step }

// `amount` is what the share came to, and `exact` is what it would be with no step.
pub data Share { exact: Fraction, amount: Fraction }

// Whether these are the shares of `total`. They add back to it, and each is its weight's
// proportion: exactly if there's no step, and otherwise to within less than one. What weighs
// nothing gets nothing, not even what's left over.
pub spec fn are_shares(shares: [Share], total: Fraction, weights: [Fraction], step: Step?) -> Bool {
  opaque

  are_in_proportion(shares, total, weights)
    and adds_back(shares, total)
    and (every i, weight in weights { weight.top() > 0 or shares[i].amount.top() == 0 })
    and match step {
      none => every share in shares { share.amount == share.exact }
      some(size) => are_in_steps(shares, total, size)
    }
}

// Whether the shares' amounts have one denominator, and add up to exactly `total`.
pub spec fn adds_back(shares: [Share], total: Fraction) -> Bool {
  shares.size > 0
    and (every share in shares { share.amount.bottom() == shares[0].amount.bottom() })
    and total.is_ratio(shares.sum(share => share.amount.top()), shares[0].amount.bottom())
}

// Whether each exact share is the total × its weight ÷ the sum of the weights.
spec fn are_in_proportion(shares: [Share], total: Fraction, weights: [Fraction]) -> Bool {
  whole = fraction.plain_sum(weights)
  shares.size == weights.size and every i, share in shares {
    share.exact.is_ratio(
      total.top() * weights[i].top() * whole.bottom,
      total.bottom() * weights[i].bottom() * whole.top,
    )
  }
}

// Whether each share is less than a step from its exact amount, and is a whole number of steps. If
// the total isn't one, a single share may carry the odd piece.
spec fn are_in_steps(shares: [Share], total: Fraction, step: Fraction) -> Bool {
  every i, share in shares {
    share.is_within(step)
      and (is_whole_steps(share.amount, step)
        or (not is_whole_steps(total, step)
          and every j, other in shares { j == i or is_whole_steps(other.amount, step) }))
  }
}

spec fn Share.is_within(self, step: Fraction) -> Bool {
  gap = @amount.top() * @exact.bottom() - @exact.top() * @amount.bottom()
  gap.abs() * step.bottom() < step.top() * @amount.bottom() * @exact.bottom()
}

spec fn is_whole_steps(amount: Fraction, step: Fraction) -> Bool {
  step.top() > 0 and (amount.top() * step.bottom()) % (amount.bottom() * step.top()) == 0
}

// Returns a share for each weight.
pub fn share_out(total: Fraction, weights: [Fraction], step: Step?) -> List<Share> {
  proved require any weight in weights { weight.top() > 0 }
  claim result.size == weights.size and are_shares(result, total, weights, step)

  scaled = fraction.over_one_denominator(weights)
  parts = scaled.numerators
  prove every i in 0..weights.size { (parts[i].value() > 0) == (weights[i].top() > 0) }
  whole = add_up(parts)

  // From here on, amounts are numerators over a denominator that suits every share and the step.
  step_denominator = if step is some(size) { size.denominator } else { Nat.from_u64(1) }
  denominator = total.denominator.mul(whole).mul(step_denominator)
  exact = multiples(total.numerator.mul(step_denominator), parts)
  amounts = if step is some(size) {
    round_keeping_sum(exact, size.numerator.mul(total.denominator).mul(whole))
  } else {
    copy exact
  }

  var shares = List<Share>()
  for i, amount in amounts {
    invariant shares.sum(share => share.amount.top()) == sum_of(amounts[..i])
    invariant are_over(shares, exact[..i], amounts[..i], denominator.value())

    shares.push(Share {
      exact: Fraction { numerator: exact[i], denominator },
      amount: Fraction { numerator: amount, denominator },
    })
  }

  prove are_over(shares, exact, amounts, denominator.value())
  prove adds_back(shares, total)
  proof parts_give_proportions(
    shares,
    total,
    weights,
    parts,
    scaled.denominator.value(),
    step_denominator.value(),
  )
  prove if step is some(size) { are_in_steps(shares, total, size) } by {
    if step is some(size) {
      numerators_give_steps(shares, total, size, exact, amounts, whole.value())
    }
  }

  shares
}

spec fn sum_of(numbers: [Nat]) -> Int { numbers.sum(number => number.value()) }

fn add_up(numbers: [Nat]) -> Nat {
  claim result.value() == sum_of(numbers)
  claim (result.value() > 0) == numbers.any(number => number.value() > 0)

  var total = Nat.zero()
  for number in numbers { total = total.add(number) }
  total
}

fn multiples(factor: Nat, numbers: [Nat]) -> List<Nat> {
  claim result.size == numbers.size and sum_of(result) == factor.value() * sum_of(numbers)
  claim every i, number in numbers { result[i].value() == factor.value() * number.value() }

  numbers.map(number => factor.mul(number))
}

// The largest remainder method: rounds each amount down to a step, and hands what that took off
// back a step at a time, to those that lost the most. The earlier of two that tie goes first. If
// the sum isn't a whole number of steps, the last to get anything gets the odd piece.
fn round_keeping_sum(exact: [Nat], step: Nat) -> List<Nat> {
  require not step.is_zero()
  claim result.size == exact.size and sum_of(result) == sum_of(exact)
  claim are_rounded(result, exact, step.value())
  claim every i, amount in exact { amount.value() > 0 or result[i].value() == 0 }

  losses = exact.map(amount => remainder(amount, step))
  var amounts = List.filled_by(exact.size, i => minus(exact[i], losses[i]))
  proof rounding_down(exact, amounts, losses, step.value())
  var by_loss = List.filled_by(exact.size, i => i)
  by_loss.sort_with((a, b) => losses[a].compare(losses[b]) > 0)

  prove every a in 0..by_loss.size {
    every b in 0..a { by_loss[a] != by_loss[b] }
  }

  prove every a in 0..by_loss.size {
    every b in 0..a { losses[by_loss[a]].value() <= losses[by_loss[b]].value() }
  }

  var left = add_up(losses)
  for done, i in by_loss {
    invariant sum_of(amounts) + left.value() == sum_of(exact)

    // So nothing is left by the time that those which lost nothing are reached.
    invariant left.value() <= by_loss[done..].sum(k => losses[k].value())
    invariant every k in done..by_loss.size {
      amounts[by_loss[k]].value() == exact[by_loss[k]].value() - losses[by_loss[k]].value()
    }

    invariant left.value() == 0
      or ((every amount in amounts { amount.value() % step.value() == 0 })
        and left.value() % step.value() == sum_of(exact) % step.value())
    invariant are_rounded(amounts, exact, step.value())

    prove if losses[i].value() == 0 { by_loss[done..].sum(k => losses[k].value()) == 0 }
    extra = if left.compare(step) < 0 { left } else { step }
    prove amounts[i].value() % step.value() == 0
    prove (amounts[i].value() + extra.value()) % step.value() == extra.value() % step.value()
    prove if 0 < extra.value() < step.value() { sum_of(exact) % step.value() != 0 }
    amounts[i] = amounts[i].add(extra)
    left = minus(left, extra)
  }

  amounts
}

fn remainder(amount: Nat, step: Nat) -> Nat {
  claim step.value() > 0 and result.value() == amount.value() % step.value()

  (amount.div_rem(step) else panic("a step isn't 0")).remainder
}

fn minus(amount: Nat, part: Nat) -> Nat {
  claim result.value() == amount.value() - part.value()

  amount.checked_sub(part) else panic("a part is no more than the whole")
}
