// Rounds an amount to a multiple of a step, such as 0.01, 0.05 or 100.
import ./fraction { Fraction }

pub type Step = Fraction where not it.is_zero()

pub table Mode | word: Str   | round: Round {
  up           | "up"        | :up
  down         | "down"      | :down
  half_up      | "half-up"   | :half_up
  half_down    | "half-down" | :half_down
  half_even    | "half-even" | :half_even
}

pub data Rounding { step: Step, mode: Mode }

// An amount that later arithmetic uses, with what it was before the user's rule, if any, rounded
// it.
pub data Figure { exact: Fraction, rounding: Rounding?, amount: Fraction }

// Whether the figure was rounded by this rule, and says so. With no rule, it has to be exact.
pub spec fn Figure.follows(self, rounding: Rounding?) -> Bool {
  opaque

  @rounding == rounding
    and if rounding is some(rule) { is_rounded(@amount, @exact, rule) } else { @amount == @exact }
}

pub fn Figure.new(exact: Fraction, rounding: Rounding?) -> Figure {
  claim result.exact == exact and result.follows(rounding)

  amount = if rounding is some(rule) { rule.apply(exact) } else { exact }
  Figure { exact, rounding, amount }
}

// Whether `amount` is the whole number of steps that the rule's mode chooses for `exact`.
spec fn is_rounded(amount: Fraction, exact: Fraction, rule: Rounding) -> Bool {
  steps = amount.top() / rule.step.top()

  // How far `steps` is above the exact number of steps, on a scale where a step is `one`.
  one = exact.bottom() * rule.step.top()
  excess = steps * one - exact.top() * rule.step.bottom()
  amount.top() == steps * rule.step.top()
    and amount.bottom() == rule.step.bottom()
    and match rule.mode {
      :up => 0 <= excess < one
      :down => -one < excess <= 0
      :half_up => -one < 2 * excess <= one
      :half_down => -one <= 2 * excess < one
      :half_even => -one < 2 * excess < one or (2 * excess.abs() == one and steps % 2 == 0)
    }
}

fn Rounding.apply(self, exact: Fraction) -> Fraction {
  claim is_rounded(result, exact, self)

  ratio = exact.divided_by(@step)
  steps = ratio.numerator.to_integer().div_rounded(ratio.denominator.to_integer(), @mode.round)
    else panic("a denominator isn't 0")
  Fraction { numerator: steps.magnitude.mul(@step.numerator), denominator: @step.denominator }
}
