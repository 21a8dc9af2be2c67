// The tariff table, and which of a code's rows apply to a line.
import csv
import time { Date }
import ./days { Days }
import ./fraction { Fraction }
import ./quota { Quota }
import ./sheet { Code, Row }
import ./tariff { Tariff }
import ./timeline { Dated, Timeline }

pub data QuotaTariff { quota: Text, tariff: Tariff }

// A code's rows of one kind, by origin. The general ones have none.
type Rows<T> = Map<Text?, Timeline<T>>

// All that the table says of one code. `unit` is none if any unit of quantity will do.
pub data Listing { ordinary: Rows<Tariff>, in_quota: Rows<QuotaTariff>, unit: Text? }

// What a row is for.
pub data Scope { origin: Text?, days: Days }

pub data Chosen<T> { scope: Scope, terms: read T }

// The rows that a line is charged by.
pub data Choice { ordinary: Chosen<Tariff>, in_quota: Chosen<QuotaTariff>? }

pub type NoChoice = needs_origin | no_row

spec fn covering<T>(rows: Rows<T>, origin: Text?, date: Date) -> Chosen<T>? {
  row = try rows.get(origin)?.covering(date)
  Chosen { scope: Scope { origin, days: row.days }, terms: row.value }
}

// Whether the origin is missing, although a row that covers the date names one.
pub spec fn Listing.lacks_origin(self, origin: Text?, date: Date) -> Bool {
  origin is none and any named: Text {
    covering(@ordinary, named, date) is not none or covering(@in_quota, named, date) is not none
  }
}

// The rows that apply to goods of this origin on this date, or none if no ordinary row does.
pub spec fn Listing.applying(self, origin: Text?, date: Date) -> Choice? {
  if covering(@ordinary, origin, date) is some(own) {
    Choice { ordinary: own, in_quota: covering(@in_quota, origin, date) }
  } else {
    Choice {
      ordinary: try covering(@ordinary, none, date),
      in_quota: covering(@in_quota, origin, date) else covering(@in_quota, none, date),
    }
  }
}

// Whether some row has this tariff, covers the date, and is general or for this origin.
pub spec fn Listing.offers(self, tariff: Tariff, origin: Text?, date: Date) -> Bool {
  any named, dated in @ordinary {
    (named is none or named == origin)
      and any row in dated.entries { row.days.covers(date) and row.value == tariff }
  }
    or any named, dated in @in_quota {
      (named is none or named == origin)
        and any row in dated.entries { row.days.covers(date) and row.value.tariff == tariff }
    }
}

pub fn Listing.choose(self, origin: Text?, date: Date) -> Choice {
  claim if @lacks_origin(origin, date) {
    fails NoChoice.needs_origin
  } else if @applying(origin, date) is some(choice) {
    succeeds and result == choice
  } else {
    fails NoChoice.no_row
  }

  if origin is none and (names_origin(@ordinary, date) or names_origin(@in_quota, date)) {
    fail NoChoice.needs_origin
  }

  own_quota = row_for(@in_quota, origin, date)
  if row_for(@ordinary, origin, date) is some(own) {
    return Choice { ordinary: own, in_quota: own_quota }
  }

  general = row_for(@ordinary, none, date) else fail NoChoice.no_row
  Choice { ordinary: general, in_quota: own_quota else row_for(@in_quota, none, date) }
}

fn names_origin<T>(rows: Rows<T>, date: Date) -> Bool {
  rows.any((origin, dated) => origin is not none and dated.on(date) is not none)
}

fn row_for<T>(rows: Rows<T>, origin: Text?, date: Date) -> Chosen<T>? {
  row = try rows.get(origin)?.on(date)
  Chosen { scope: Scope { origin, days: row.days }, terms: row.value }
}

// Whether any row has an origin or a day.
pub fn Listing.has_scopes(self) -> Bool { is_scoped(@ordinary) or is_scoped(@in_quota) }

fn is_scoped<T>(rows: Rows<T>) -> Bool {
  rows.any((origin, dated) => origin is not none or dated.entries.any(row => row.days.is_dated()))
}

// A row that names a quota has the code's tariff inside that quota.
data Entry {
  code: Code,
  percent: Fraction?,
  per_unit: Fraction?,
  unit: Text?,
  quota: Text?,
  origin: Code?,
  first_day: Date?,
  last_day: Date?,
}

Entry is csv.Csv

// Whether each quota that a listing names has a balance, in the unit that the listing demands of a
// line. So litres can't be drawn from a quota of kilograms.
pub spec fn match_quotas(listings: Map<Text, Listing>, quotas: Map<Text, Quota>) -> Bool {
  every _, listing in listings {
    every _, dated in listing.in_quota {
      every row in dated.entries {
        quotas.get(row.value.quota) is some(quota) and listing.unit == quota.unit
      }
    }
  }
}

// Returns the listings by code.
pub fn read(text: Str, quotas: Map<Text, Quota>) -> Map<Text, Listing> {
  claim if succeeds { match_quotas(result, quotas) }

  rows =
    sheet.rows<Entry>(text, optional: [["origin"], days.columns], spares: :only_with_all_optional)
  var listings = Map<Text, Listing>()
  for row in rows {
    Entry { code, unit, quota: none, origin, .. } = row.cells else continue
    edit listing =
      listings.get_or_insert(code, Listing { ordinary: Map(), in_quota: Map(), unit: none })
    edit dated = listing.ordinary.get_or_insert(origin, Timeline())
    dated.add(free_days(row, dated, "an ordinary tariff"), tariff_in(row))
    if listing.unit is some(earlier) and (unit else earlier) != earlier {
      fail row.mistake("another tariff for {code} is counted in {earlier}, so this has to be too")
    }

    listing.unit = listing.unit else unit
  }

  for row in rows {
    Entry { code, quota: some(name), origin, .. } = row.cells else continue
    edit listing = listings.get(code)
      else fail row.mistake("{code} also needs a row with no quota, for its ordinary tariff")
    others = if listing.in_quota.is_empty() { "" } else { " and other quotas" }
    edit dated = listing.in_quota.get_or_insert(origin, Timeline())
    when = free_days(row, dated, "a quota")

    unit = quotas.get(name)?.unit else fail row.mistake("there's no balance for quota {name}")
    if (listing.unit else unit) != unit or (row.cells.unit else unit) != unit {
      fail row.mistake(
        "quota {name} is counted in {unit}, so the tariffs{others} for {code} have to be too"
      )
    }

    dated.add(when, QuotaTariff { quota: name, tariff: tariff_in(row) })
    listing.unit = unit
  }

  listings
}

// Returns the row's days, which none of the earlier rows of its kind and origin may share.
fn free_days<T>(row: Row<Entry>, earlier: Timeline<T>, kind: Str) -> Days {
  Entry { code, origin, first_day, last_day, .. } = row.cells
  when = days.in_row(row, first_day, last_day)
  if earlier.overlap(when) is some(both) {
    whose = if origin is some(name) { " for origin {name}" } else { "" }
    fail row.mistake("{code} already has {kind}{whose}{both.phrase(" ")}")
  }

  when
}

fn tariff_in(row: Row<Entry>) -> Tariff {
  Entry { percent, per_unit, unit, .. } = row.cells
  if percent is none and per_unit is none {
    fail row.mistake("a tariff needs a percent, a per_unit or both; if it's free, give 0")
  }

  if per_unit is not none and unit is none { fail row.mistake("per_unit needs a unit") }
  Tariff { percent, per_unit }
}
