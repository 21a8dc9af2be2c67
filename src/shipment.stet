// Shipments and their invoice lines, as the broker gives them.
import csv
import time { Date }
import ./exchange { Money }
import ./fraction { Fraction }
import ./quantity { Quantity }
import ./sheet { Code, Name }

pub type Basis = weight | value

// A freight bill, and what it's spread over the lines by.
pub data Freight { cost: Money, basis: Basis }

pub data Line {
  item: Text,
  code: Text,
  origin: Text?,
  quantity: Quantity,
  unit: Text,
  weight: Fraction?,
  goods: Money,
}

pub data Shipment { name: Text, date: Date, freight: Freight?, lines: List<Line> }

data ShipmentEntry {
  shipment: Name,
  date: Date,
  freight: Fraction,
  freight_currency: Text?,
  freight_by: Basis?,
}

ShipmentEntry is csv.Csv

data InvoiceEntry {
  shipment: Name,
  item: Name,
  code: Code,
  quantity: Quantity,
  unit: Name,
  weight: Fraction?,
  value: Fraction,
  currency: Name,
  origin: Code?,
}

InvoiceEntry is csv.Csv

// Returns the shipments by name, in the file's order, with no lines yet.
pub fn read(text: Str) -> Map<Text, Shipment> {
  var shipments = Map<Text, Shipment>()
  for row in sheet.rows<ShipmentEntry>(text) {
    ShipmentEntry { shipment: name, date, freight: amount, freight_currency, freight_by } =
      row.cells
    if shipments.has(name) { fail row.mistake("shipment {name} is listed twice") }

    freight: Freight? = if amount.is_zero() {
      none
    } else {
      currency = freight_currency else fail row.mistake("freight needs a freight_currency")
      basis = freight_by else fail row.mistake("freight needs a freight_by: weight or value")
      Freight { cost: Money { amount, currency }, basis }
    }

    shipments[name] = Shipment { name, date, freight, lines: [] }
  }

  shipments
}

// Adds each invoice line to its shipment, in the file's order.
pub fn add_invoices(edit shipments: Map<Text, Shipment>, text: Str) {
  for row in sheet.rows<InvoiceEntry>(text, optional: [["origin"]]) {
    InvoiceEntry { shipment: name, item, code, quantity, unit, weight, value, currency, origin } =
      row.cells
    if quantity == 0 { fail row.mistake("quantity: must be above 0") }

    edit shipment = shipments.get(name) else fail row.mistake("there's no shipment {name}")
    goods = Money { amount: value, currency }
    shipment.lines.push(Line { item, code, origin, quantity, unit, weight, goods })
  }
}
