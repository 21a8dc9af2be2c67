// The tariff table, and which of a code's rows apply to a line.
import csv
import time { Date }
import ./days { Days }
import ./fraction { Fraction }
import ./quota { Quota }
import ./sheet { Name, Row }
import ./tariff { Tariff }
import ./timeline { Dated, Timeline }

pub data QuotaTariff { quota: Text, tariff: Tariff }

// All that the table says of one code. `unit` is none if any unit of quantity will do.
pub data Listing { ordinary: Timeline<Tariff>, in_quota: Timeline<QuotaTariff>, unit: Text? }

// What a row is for.
pub data Scope { days: Days }

pub data Chosen<T> { scope: Scope, terms: read T }

// The rows that a line is charged by.
pub data Choice { ordinary: Chosen<Tariff>, in_quota: Chosen<QuotaTariff>? }

// Returns none if no ordinary row applies.
pub fn Listing.choose(self, date: Date) -> Choice? {
  Choice { ordinary: try row_for(@ordinary, date), in_quota: row_for(@in_quota, date) }
}

fn row_for<T>(rows: Timeline<T>, date: Date) -> Chosen<T>? {
  row = try rows.on(date)
  Chosen { scope: Scope { days: row.days }, terms: row.value }
}

// Whether any row has a day.
pub fn Listing.has_scopes(self) -> Bool { is_scoped(@ordinary) or is_scoped(@in_quota) }

fn is_scoped<T>(rows: Timeline<T>) -> Bool { rows.entries.any(row => row.days.is_dated()) }

// A row that names a quota has the code's tariff inside that quota.
data Entry {
  code: Name,
  percent: Fraction?,
  per_unit: Fraction?,
  unit: Text?,
  quota: Text?,
  first_day: Date?,
  last_day: Date?,
}

Entry is csv.Csv

// Whether each quota that a listing names has a balance, in the unit that the listing demands of a
// line. So litres can't be drawn from a quota of kilograms.
pub spec fn match_quotas(listings: Map<Text, Listing>, quotas: Map<Text, Quota>) -> Bool {
  every _, listing in listings {
    every row in listing.in_quota.entries {
      quotas.get(row.value.quota) is some(quota) and listing.unit == quota.unit
    }
  }
}

// Returns the listings by code.
pub fn read(text: Str, quotas: Map<Text, Quota>) -> Map<Text, Listing> {
  claim if succeeds { match_quotas(result, quotas) }

  rows = sheet.rows<Entry>(text, optional: [days.columns])
  var listings = Map<Text, Listing>()
  for row in rows {
    Entry { code, unit, quota: none, .. } = row.cells else continue
    edit listing = listings.get_or_insert_by(code, () => {
      Listing { ordinary: Timeline(), in_quota: Timeline(), unit: none }
    })

    listing.ordinary.add(free_days(row, listing.ordinary, "an ordinary tariff"), tariff_in(row))
    if listing.unit is some(earlier) and (unit else earlier) != earlier {
      fail row.mistake("another tariff for {code} is counted in {earlier}, so this has to be too")
    }

    listing.unit = listing.unit else unit
  }

  for row in rows {
    Entry { code, quota: some(name), .. } = row.cells else continue
    edit listing = listings.get(code)
      else fail row.mistake("{code} also needs a row with no quota, for its ordinary tariff")
    when = free_days(row, listing.in_quota, "a quota")

    unit = quotas.get(name)?.unit else fail row.mistake("there's no balance for quota {name}")
    if (listing.unit else unit) != unit or (row.cells.unit else unit) != unit {
      others = if listing.in_quota.entries.is_empty() { "" } else { " and other quotas" }
      fail row.mistake(
        "quota {name} is counted in {unit}, so the tariffs{others} for {code} have to be too"
      )
    }

    listing.in_quota.add(when, QuotaTariff { quota: name, tariff: tariff_in(row) })
    listing.unit = unit
  }

  listings
}

// Returns the row's days, which none of the earlier rows of its kind may share.
fn free_days<T>(row: Row<Entry>, earlier: Timeline<T>, kind: Str) -> Days {
  Entry { code, first_day, last_day, .. } = row.cells
  when = days.in_row(row, first_day, last_day)
  if earlier.overlap(when) is some(both) {
    fail row.mistake("{code} already has {kind}{both.phrase(" ")}")
  }

  when
}

fn tariff_in(row: Row<Entry>) -> Tariff {
  Entry { percent, per_unit, unit, .. } = row.cells
  if percent is none and per_unit is none {
    fail row.mistake("a tariff needs a percent, a per_unit or both; if it's free, give 0")
  }

  if per_unit is not none and unit is none { fail row.mistake("per_unit needs a unit") }
  Tariff { percent, per_unit }
}
