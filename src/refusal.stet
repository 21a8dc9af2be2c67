// Why a shipment can't be estimated. Unlike a mistake in a file, this leaves the others standing.
import time { Date }
import ./exchange { NoRate }
import ./shipment { Basis }

// A line is named by its number within its shipment, counted from 1.
pub type Reason =
  | no_lines
  | no_rate(NoRate)
  | no_weight(line: Int)
  | nothing_to_spread_by(Basis)
  | no_tariff(line: Int, code: Text)
  | no_origin(line: Int, code: Text)
  | no_row(line: Int, code: Text, origin: Text?, date: Date)
  | no_period(line: Int, quota: Text, date: Date)
  | wrong_unit(line: Int, unit: Text, needed: Text)

pub data Refused { reasons: List<Reason> }

pub Reason is Shown {
  fn text(self) -> Text {
    match self {
      :no_lines => "it has no invoice lines"
      :no_rate(gap) => "{gap}"
      :no_weight(line) => "line {line} has no weight, and the freight is spread by weight"
      :nothing_to_spread_by(basis) =>
        "the freight can't be spread by {basis.name}, since every line's {basis.name} is 0"
      :no_tariff(line, code) => "line {line} has the code {code}, which isn't in the tariff table"
      :no_origin(line, code) => "line {line} has no origin, but the tariff for {code} depends on it"
      :no_row(line, code, some(origin), date) =>
        "line {line} has no tariff for {code} from {origin} on {date}"
      :no_row(line, code, none, date) => "line {line} has no tariff for {code} on {date}"
      :no_period(line, quota, date) =>
        "line {line} needs quota {quota}, which has no balance for {date}"
      :wrong_unit(line, unit, needed) =>
        "line {line} is counted in {unit}, but its tariff or quota is counted in {needed}"
    }
  }
}
