import ./helpers { mistake_in, number, shipments_of }

test "lines go to their shipments, in order" {
  shipments = shipments_of(
    "B,2027-01-02,50,EUR,weight\nA,2027-01-01,0,,",
    "A,bolts,1,5,kg,,10,USD\nB,nuts,2,5,kg,5.5,20,EUR\nA,pins,3,5,kg,,30,USD",
  )
  expect shipments.keys() == ["B", "A"]
  expect shipments["A"].lines.map(line => line.item) == ["bolts", "pins"]
  expect shipments["A"].freight is none
  expect shipments["B"].lines[0].weight == number("5.5")
  expect shipments["B"].freight
    == Freight { cost: Money { amount: number("50"), currency: "EUR" }, basis: :weight }
}

test "a shipment is listed once, and says how to spread any freight" {
  expect mistake_in(() => shipments_of("A,2027-01-01,0,,\nA,2027-01-02,0,,"))
    == "line 3: shipment A is listed twice"
  expect mistake_in(() => shipments_of("A,2027-01-01,5,,value"))
    == "line 2: freight needs a freight_currency"
  expect mistake_in(() => shipments_of("A,2027-01-01,5,USD,"))
    == "line 2: freight needs a freight_by: weight or value"
  expect mistake_in(() => shipments_of("A,2027-01-01,5,USD,volume"))
    == "line 2: freight_by: must be one of the allowed values (weight, value)"
}

test "a line needs a shipment and a quantity" {
  expect mistake_in(() => shipments_of("A,2027-01-01,0,,", "a,bolts,1,5,kg,,10,USD"))
    == "line 2: there's no shipment a"
  expect mistake_in(() => shipments_of("A,2027-01-01,0,,", "A,bolts,1,0,kg,,10,USD"))
    == "line 2: quantity: must be above 0"
}
