// The report: each shipment's arithmetic, and then a summary of the shipments and of the quotas.
// A client's report has just one shipment's arithmetic.
import printf
import unicode
import ./estimate { Estimate, Outcome }
import ./fraction { Fraction }
import ./shipment { Shipment }
import ./working { money }

pub fn write<E>(estimate: Estimate, add: fn([u8]) fails E) fails E {
  add(opening(estimate.currency))
  for (shipment, outcome) in estimate.outcomes { add("{working.show(shipment, outcome)}\n") }

  add(summary(estimate))
  if not estimate.balances.is_empty() { add("\n{quota_summary(estimate)}") }
}

// This isn't given the estimate, so it has no other shipment to show.
pub fn alone(currency: Str, shipment: Shipment, outcome: Outcome, is_in_doubt: Bool) -> Text {
  var text = opening(currency) + working.show(shipment, outcome)
  if is_in_doubt {
    text += "  An earlier import isn't estimated yet. "
      + "If it takes quota first, this shipment may pay more.\n"
  }

  text
}

fn opening(currency: Str) -> Text {
  "Import duty estimate, in {printf.replace_control_chars(currency)}\n"
    + "→ marks a rounding. A number that ends in … is cut short only in print.\n\n"
}

fn summary(estimate: Estimate) -> Text {
  var rows: List<List<Text>> = [["Shipment", "Imported", "Duty in {estimate.currency}"]]
  var total = Fraction(0)
  for (shipment, outcome) in estimate.outcomes {
    duty = match outcome {
      :assessed(assessment) => {
        total = total.plus(assessment.duty.amount)
        money(assessment.duty.amount)
      }
      :refused(_, _) => "refused"
    }

    rows.push([shipment.name, "{shipment.date}", duty])
  }

  refused = estimate.refused_count()
  rows.push(["Total", if refused > 0 { "without {refused} refused" } else { "" }, money(total)])
  unicode.format_table(rows, [:left, :left, :right])
}

fn quota_summary(estimate: Estimate) -> Text {
  var rows: List<List<Text>> = [["Quota", "Unit", "Opening", "Drawn", "Left"]]
  for period, balance in estimate.balances {
    rows.push([
      "{period}",
      balance.unit,
      "{balance.opening}",
      "{balance.drawn()}",
      "{balance.remaining}",
    ])
  }

  unicode.format_table(rows, [:left, :left, :right, :right, :right])
}
