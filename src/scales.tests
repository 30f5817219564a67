fn cost(scale: Scale, count: Size) -> Text { "{charge(scale, nat(count))}" }

test "each item is charged by the tier that it falls in" {
  scale: Scale = [Tier { above: 15, price: 275 }, Tier { above: 50, price: 685 }]
  expect cost(scale, each(0, 15)) == "0.00"
  expect cost(scale, 16) == "275.00"
  expect cost(scale, 50) == "9,625.00"
  expect cost(scale, 51) == "10,310.00"
}

test "a block that's begun is charged in full" {
  scale: Scale = [Tier { above: 100, price: 450, per: 50 }]
  expect cost(scale, 100) == "0.00"
  expect cost(scale, each(101, 150)) == "450.00"
  expect cost(scale, 151) == "900.00"
}

test "blocks start afresh in each tier" {
  scale: Scale = [Tier { above: 0, price: 1, per: 4 }, Tier { above: 5, price: 10, per: 4 }]
  expect cost(scale, 5) == "2.00"
  expect cost(scale, each(6, 9)) == "12.00"
}

test "with no tiers, nothing is charged" { expect cost([], 1000) == "0.00" }
