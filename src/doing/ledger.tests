import ../helpers/meals { first_pan }

test "both halves of burnt butter are burnt, and they add up" {
  var ledger = Ledger.new()
  butter = ledger.measure_out(Measure { ingredient: :butter, amount: 30_001 }, first_pan, 1)
  expect ledger.mark(butter, :burnt, 2)

  half = ledger.move(butter, 15_000, :bin, 3)
  expect weight(ledger.at(first_pan)) == 15_001 and weight(ledger.at(:bin)) == 15_000
  expect ledger.portions[half].has(:burnt) and ledger.portions[butter].has(:burnt)
  expect ledger.portions[half].came_from == first_pan and ledger.portions[half].placed_by == 3
}

test "a change keeps its first cause" {
  var ledger = Ledger.new()
  milk = ledger.measure_out(Measure { ingredient: :milk, amount: 1000 }, first_pan, 1)
  expect ledger.mark(milk, :curdled, 2)
  expect not ledger.mark(milk, :curdled, 5)
  expect ledger.portions[milk].marks.get(:curdled) == 2
}

test "a separated yolk doesn't merge with one that was fetched with its egg" {
  var ledger = Ledger.new()
  egg = ledger.measure_out(Measure { ingredient: :egg, amount: 20_000 }, :plate, 1)
  _ = ledger.measure_out(Measure { ingredient: :yolk, amount: 20_000 }, first_pan, 1)
  ledger.separate(egg, :yolk, 2)
  _ = ledger.move(egg, 10_000, first_pan, 3)
  expect ledger.at(first_pan).map(each => each.measured_as()) == [:yolk, :egg]
}
