// share_out works on numerators over one denominator. These lemmas carry what's true of those
// whole numbers over to the fractions that it returns.
part of sharing

spec fn are_over(shares: [Share], exact: [Nat], amounts: [Nat], denominator: Int) -> Bool {
  shares.size == exact.size and shares.size == amounts.size and every i, share in shares {
    share.exact.top() == exact[i].value()
      and share.amount.top() == amounts[i].value()
      and share.exact.bottom() == denominator
      and share.amount.bottom() == denominator
  }
}

// What `are_in_steps` says, of whole numbers.
spec fn are_rounded(amounts: [Nat], exact: [Nat], step: Int) -> Bool {
  step > 0 and amounts.size == exact.size and every i, amount in amounts {
    (amount.value() - exact[i].value()).abs() < step
      and (amount.value() % step == 0
        or (sum_of(exact) % step != 0
          and every j, other in amounts { j == i or other.value() % step == 0 }))
  }
}

proof fn parts_give_proportions(
  shares: [Share],
  total: Fraction,
  weights: [Fraction],
  parts: [Nat],
  denominator: Int,
  scale: Int,
) {
  require shares.size == weights.size, parts.size == weights.size, denominator > 0
  require every i, weight in weights { weight.is_ratio(parts[i].value(), denominator) }
  require every i, share in shares { share.exact.top() == total.top() * scale * parts[i].value() }
  require every share in shares {
    share.exact.bottom() == total.bottom() * sum_of(parts) * scale
  }

  claim are_in_proportion(shares, total, weights)

  sum_of_parts(weights, parts, denominator)
}

proof fn sum_of_parts(weights: [Fraction], parts: [Nat], denominator: Int) {
  require parts.size == weights.size
  require every i, weight in weights { weight.is_ratio(parts[i].value(), denominator) }
  claim sum_of(parts) * fraction.plain_sum(weights).bottom
    == fraction.plain_sum(weights).top * denominator

  if weights.size > 0 {
    sum_of_parts(weights[..weights.size - 1], parts[..weights.size - 1], denominator)
  }
}

proof fn numerators_give_steps(
  shares: [Share],
  total: Fraction,
  step: Fraction,
  exact: [Nat],
  amounts: [Nat],
  whole: Int,
) {
  require whole > 0, step.top() > 0
  require are_over(shares, exact, amounts, total.bottom() * whole * step.bottom())
  require are_rounded(amounts, exact, step.top() * total.bottom() * whole)
  require sum_of(exact) == total.top() * step.bottom() * whole
  claim are_in_steps(shares, total, step)

  one = step.top() * total.bottom() * whole
  prove every i, share in shares {
    share.is_within(step) and is_whole_steps(share.amount, step) == (amounts[i].value() % one == 0)
  } by {
    numerator_gives_steps(share, step, total.bottom() * whole, one)
  }

  prove is_whole_steps(total, step) == (sum_of(exact) % one == 0)
}

proof fn numerator_gives_steps(share: Share, step: Fraction, scale: Int, one: Int) {
  require scale > 0, step.top() > 0, one == step.top() * scale
  require share.amount.bottom() == scale * step.bottom()
  require share.exact.bottom() == share.amount.bottom()
  require (share.amount.top() - share.exact.top()).abs() < one
  claim share.is_within(step)
  claim is_whole_steps(share.amount, step) == (share.amount.top() % one == 0)

  scaling_keeps_multiples(share.amount.top(), one, step.bottom())
  scaling_keeps_order(
    (share.amount.top() - share.exact.top()).abs(),
    one,
    share.amount.bottom() * step.bottom(),
  )
}

proof fn scaling_keeps_multiples(amount: Int, step: Int, scale: Int) {
  require amount >= 0, step > 0, scale > 0
  claim ((amount * scale) % (step * scale) == 0) == (amount % step == 0)
}

proof fn rounding_down(exact: [Nat], amounts: [Nat], losses: [Nat], step: Int) {
  require step > 0, amounts.size == exact.size, losses.size == exact.size
  require every i, amount in amounts {
    amount.value() % step == 0 and amount.value() + losses[i].value() == exact[i].value()
  }

  claim sum_of(amounts) + sum_of(losses) == sum_of(exact)
  claim sum_of(losses) % step == sum_of(exact) % step

  last = exact.size - 1
  if last >= 0 {
    rounding_down(exact[..last], amounts[..last], losses[..last], step)
  }

  prove sum_of(amounts) % step == 0
}
