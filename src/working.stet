// Prints the arithmetic behind one shipment's duty. Every result here was worked out earlier, and
// is only being shown.
import printf
import ./assessment { AssessedLine, Assessment }
import ./estimate { Outcome }
import ./exchange { Conversion, Rate }
import ./fraction { Fraction }
import ./line_duty
import ./listing { Scope }
import ./rounding { Figure }
import ./sharing { Share }
import ./shipment { Line, Shipment }
import ./tariff { Charges }
import ./timeline { Dated }
import ./valuation { Spread, Valuation }

const label_width = 15

pub fn money(amount: Fraction) -> Text { amount.decimal(min_places: 2) }

type Page { text: Text = "" }

// Names come from other people's invoices, so they mustn't be able to start a line of their own.
fn Page.line(edit self, text: Str) { @text.add("{printf.replace_control_chars(text)}\n") }

fn Page.step(edit self, label: Str, arithmetic: Str) {
  @line("    {label.pad_end(label_width)}{arithmetic}")
}

pub fn show(shipment: Shipment, outcome: Outcome) -> Text {
  var page = Page {}
  page.line("Shipment {shipment.name}, imported {shipment.date}")
  match outcome {
    :assessed(assessment) => page.add_assessment(shipment, assessment)
    :refused(reasons, warning) => {
      for reason in reasons { page.line("  REFUSED: {reason}") }
      for period in warning.periods {
        page.line(
          "  It has drawn nothing from quota {period}. Once it does, later shipments may pay more."
        )
      }

      if warning.may_need_others {
        page.line(
          "  Not all of its goods are known. If they need a quota, later shipments may pay more."
        )
      }
    }
  }

  page.text
}

fn Page.add_assessment(edit self, shipment: Shipment, assessment: Assessment) {
  valued = assessment.valuation
  for dated in rates_used(valued) {
    Rate { base, quote, price } = dated.value
    @line("  Rate: 1 {base} = {price} {quote}{dated.days.phrase(", ")}")
  }

  if valued.freight is some(spread) {
    @line("  Freight by {spread.basis.name}: {converted(spread.cost)}")
  }

  shares = valued.freight.map(spread => freight_shares(spread))
  for i, line in shipment.lines {
    @line("")
    origin = if line.origin is some(name) { ", origin {name}" } else { "" }
    @line("  Line {i + 1}: {line.item}, code {line.code}{origin}, {line.quantity} {line.unit}")
    goods = valued.goods[i]
    @step("Goods", converted(goods))
    var terms: List<Text> = [money(goods.value.amount)]
    if valued.freight is some(spread) and shares is some(texts) {
      @step("Freight share", texts[i])
      terms.push(money(spread.shares[i].amount))
    }

    @step("Customs value", added(terms, valued.customs_values[i]))
    @add_duty(line, valued.customs_values[i].amount, assessment.lines[i])
  }

  @line("")
  @line("  Shipment duty, the sum of its lines: {figure(assessment.duty)}")
}

fn rates_used(valued: Valuation) -> List<Dated<Rate>> {
  var rates = List<Dated<Rate>>()
  for goods in valued.goods {
    if goods.rate is some(rate) { rates.push_unique(rate) }
  }

  if valued.freight?.cost.rate is some(rate) { rates.push_unique(rate) }
  rates
}

fn freight_shares(spread: Spread) -> List<Text> {
  places = if spread.basis is :value { 2 } else { 0 }
  cost = money(spread.cost.value.amount)
  whole = fraction.sum(spread.weights).decimal(places)
  List.filled_by(spread.shares.size, i => {
    "{cost} × {spread.weights[i].decimal(places)} ÷ {whole} = {shared(spread.shares[i])}"
  })
}

fn Page.add_duty(edit self, line: Line, value: Fraction, found: AssessedLine) {
  if found.scopes is some(scopes) {
    @step("Tariff", described(scopes.ordinary))
    if scopes.in_quota is some(scope) { @step("Quota tariff", described(scope)) }
  }

  if found.quota_use is some(used) {
    division = "{used.draw.inside} inside it, {used.draw.over} over"
    @step("Quota", "{used.period} had {used.available} {line.unit} left: {division}")
  }

  assessed = found.assessed
  for i, charges in assessed.charges {
    side = match found.quota_use {
      none => ""
      some(used) => if i == 0 and used.draw.inside > 0 { " inside" } else { " over" }
    }

    if assessed.charges.size > 1 {
      share = shared(assessed.values[i])
      @step("Value{side}", "{money(value)} × {charges.quantity} ÷ {line.quantity} = {share}")
    }

    @add_charges("Charge{side}", charges, line.unit)
  }

  terms = line_duty.terms(assessed.charges).map(amount => money(amount))
  @step("Line duty", added(terms, assessed.duty))
  if found.duty_without_quota is some(duty) {
    @step("Note", "without the quota, this line would pay only {money(duty)}")
  }
}

fn Page.add_charges(edit self, label: Str, charges: Charges, unit: Str) {
  if charges.tariff.percent is some(percent) and charges.on_value is some(charge) {
    @step(label, "{money(charges.value)} × {percent}% = {figure(charge)}")
  }

  if charges.tariff.per_unit is some(amount) and charges.on_quantity is some(charge) {
    @step(label, "{charges.quantity} {unit} × {money(amount)} = {figure(charge)}")
  }
}

fn described(scope: Scope) -> Text {
  origin = if scope.origin is some(name) { "origin {name}" } else { "any origin" }
  origin + scope.days.phrase(", ")
}

fn converted(conversion: Conversion) -> Text {
  original = "{money(conversion.original.amount)} {conversion.original.currency}"
  rate = conversion.rate?.value else return original
  operator = if rate.base == conversion.original.currency { "×" } else { "÷" }
  "{original} {operator} {rate.price} = {figure(conversion.value)}"
}

fn added(terms: [Text], total: Figure) -> Text {
  if terms.size > 1 { "{terms.join(" + ")} = {figure(total)}" } else { figure(total) }
}

// An arrow appears wherever a rule changed an amount, and nowhere else.
fn figure(found: Figure) -> Text {
  if found.rounding is some(rule) and found.amount.compare(found.exact) != 0 {
    "{money(found.exact)} → {money(found.amount)} ({rule.mode.word} to {rule.step})"
  } else {
    money(found.amount)
  }
}

fn shared(share: Share) -> Text {
  if share.amount.compare(share.exact) == 0 { return money(share.amount) }
  "{money(share.exact)} → {money(share.amount)} (rounded to add back)"
}
