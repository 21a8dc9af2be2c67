// Shares an amount out in proportion to weights, so that the shares add back to it exactly. This
// spreads freight over a shipment's lines, and a split line's value over its two parts.
import big { Nat }
import ./fraction { Fraction }
import ./rounding { Step }

// `amount` is what the share came to, and `exact` is what it would be with no step.
pub data Share { exact: Fraction, amount: Fraction }

// Whether the shares' amounts have one denominator, and add up to exactly `total`.
pub spec fn adds_back(shares: [Share], total: Fraction) -> Bool {
  shares.size > 0
    and (every share in shares { share.amount.bottom() == shares[0].amount.bottom() })
    and total.is_ratio(shares.sum(share => share.amount.top()), shares[0].amount.bottom())
}

// Returns a share for each weight, or none if there's no weight above 0 to go by.
pub fn share_out(total: Fraction, weights: [Fraction], step: Step?) -> List<Share>? {
  claim (result is not none) == weights.any(weight => weight.top() > 0)
  claim if result is some(shares) { shares.size == weights.size and adds_back(shares, total) }
  claim if result is some(shares) and step is none {
    every share in shares { share.amount == share.exact }
  }

  parts = fraction.over_one_denominator(weights).numerators
  prove every i in 0..weights.size { (parts[i].value() > 0) == (weights[i].top() > 0) }
  whole = add_up(parts)
  if whole.is_zero() { return none }

  // From here on, amounts are numerators over a denominator that suits every share and the step.
  step_denominator = if step is some(size) { size.denominator } else { Nat.from_u64(1) }
  denominator = total.denominator.mul(whole).mul(step_denominator)
  exact = multiples(total.numerator.mul(step_denominator), parts)
  amounts = if step is some(size) {
    round_keeping_sum(exact, size.numerator.mul(total.denominator).mul(whole))
  } else {
    copy exact
  }

  var shares = List<Share>()
  for i, amount in amounts {
    invariant shares.sum(share => share.amount.top()) == sum_of(amounts[..i])

    shares.push(Share {
      exact: Fraction { numerator: exact[i], denominator },
      amount: Fraction { numerator: amount, denominator },
    })
  }

  shares
}

spec fn sum_of(numbers: [Nat]) -> Int { numbers.sum(number => number.value()) }

fn add_up(numbers: [Nat]) -> Nat {
  claim result.value() == sum_of(numbers)
  claim (result.value() > 0) == numbers.any(number => number.value() > 0)

  var total = Nat.zero()
  for number in numbers { total = total.add(number) }
  total
}

fn multiples(factor: Nat, numbers: [Nat]) -> List<Nat> {
  claim result.size == numbers.size and sum_of(result) == factor.value() * sum_of(numbers)

  numbers.map(number => factor.mul(number))
}

// The largest remainder method: rounds each amount down to a step, and hands what that took off
// back a step at a time, to those that lost the most. The earlier of two that tie goes first. If
// the sum isn't a whole number of steps, the last to get anything gets the odd piece.
fn round_keeping_sum(exact: [Nat], step: Nat) -> List<Nat> {
  require not step.is_zero()
  claim result.size == exact.size and sum_of(result) == sum_of(exact)

  losses = exact.map(amount => remainder(amount, step))
  var amounts = List.filled_by(exact.size, i => minus(exact[i], losses[i]))
  var by_loss = List.filled_by(exact.size, i => i)
  by_loss.sort_with((a, b) => losses[a].compare(losses[b]) > 0)

  var left = add_up(losses)
  for done, i in by_loss {
    invariant sum_of(amounts) + left.value() == sum_of(exact)
    invariant left.value() <= (exact.size - done) * step.value()

    extra = if left.compare(step) < 0 { left } else { step }
    amounts[i] = amounts[i].add(extra)
    left = minus(left, extra)
  }

  amounts
}

fn remainder(amount: Nat, step: Nat) -> Nat {
  claim step.value() > 0 and result.value() == amount.value() % step.value()

  (amount.div_rem(step) else panic("a step isn't 0")).remainder
}

fn minus(amount: Nat, part: Nat) -> Nat {
  claim result.value() == amount.value() - part.value()

  amount.checked_sub(part) else panic("a part is no more than the whole")
}
