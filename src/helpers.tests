// Short ways to write the values that tests need.
import time { Date }
import ./days { Days }
import ./fraction { Fraction }
import ./mistake { Mistake }
import ./quantity { Quantity }
import ./quota { Period }
import ./shipment { Shipment }

pub const shipment_headings = "shipment,date,freight,freight_currency,freight_by"
pub const invoice_headings = "shipment,item,code,quantity,unit,weight,value,currency"
pub const tariff_headings = "code,percent,per_unit,unit,quota"

pub fn number(text: Str) -> Fraction { Fraction.read(text) else panic("that's a number") }

pub fn day(text: Str) -> Date { Date.read(text) else panic("that's a date") }

pub fn units(text: Str) -> Quantity { Quantity.read(text) else panic("that's a quantity") }

pub fn undated(quota: Str) -> Period { Period { quota, days: Days { first: none, last: none } } }

pub fn shipments_of(rows: Str, invoice_rows: Str = "") -> Map<Text, Shipment> {
  var shipments = shipment.read("{shipment_headings}\n{rows}")
  shipment.add_invoices(edit shipments, "{invoice_headings}\n{invoice_rows}")
  shipments
}

// Returns the mistake that `read` fails with, in the words that a user sees.
pub fn mistake_in<T: Owned>(read: fn() -> T fails Mistake) -> Text {
  _ = read() catch found { return "{found}" }
  "no mistake"
}
