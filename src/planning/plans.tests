import ../helpers/meals { first_bowl, first_pan }
import ../reading/clauses
import ../reading/orders { Refusal }

// There's butter in the pan, and after that flour and salt went in the bowl.
fn planned(line: Str) -> Plan {
  var kitchen = Kitchen.new(), memory = Memory.new()
  memory.touch(kitchen.fetch(:pan))
  _ = kitchen.add(Measure { ingredient: :butter, amount: 30 * gram }, first_pan)
  memory.touch(kitchen.fetch(:bowl))
  _ = kitchen.add(Measure { ingredient: :flour, amount: 100 * gram }, first_bowl)
  _ = kitchen.add(Measure { ingredient: :salt, amount: 2 * gram }, first_bowl)
  plan(kitchen, memory, clauses.parse(line)[0])
}

fn measured(line: Str) -> List<Text> {
  planned(line).fresh.map(each => each.measure.ingredient.measure(each.measure.amount))
}

fn scooped(line: Str) -> List<Int> { planned(line).scoops.map(each => each.amount) }

expect measured("add 1 1/2 cups of flour and 2 tsp salt") == ["180 g flour", "12 g salt"]
expect measured("add half an onion and a dozen eggs") == ["75 g onion", "12 eggs"]
expect measured("add the salt") == ["2 g salt"] and measured("add the butter").is_empty()
expect measured("season it") == ["2 g salt", "1 g pepper"]
expect scooped("put half of it in the pan") == [50_000, 1000]
expect scooped("put 10 g of the butter in the bowl") == [10_000]

test "each verb has a usual place" {
  (line, site) = each(
    ("add milk", Site.at(first_bowl)),
    ("add the butter", Site.at(first_bowl)),
    ("chop an onion", Site.clean(:board)),
    ("fry an onion", Site.at(first_pan)),
    ("melt the butter", Site.at(first_pan)),
    ("beat 2 eggs", Site.clean(:bowl)),
    ("beat in 2 eggs", Site.at(first_bowl)),
    ("boil a litre of water", Site.clean(:pot)),
    ("bake it", Site.clean(:tin)),
    ("serve", Site.at(:plate)),
  )
  expect planned(line).site == site
}

test "he refuses what isn't there, or can't be measured" {
  line = each(
    "stir the soup",
    "add 3 flour",
    "add 0 g salt",
    "add 101 kg sugar",
    "add 1000000 litres of honey",
    "boil 200 g pasta",
    "bin the salt",
    "put 40 g of the butter in the bowl",
    "take it out of the bin",
    "stir the pot",
    "stir half of it",
  )
  expect planned(line) fails Refusal { .. }
}

test "a 200 g bar of chocolate weighs 200 g" {
  expect measured("add a 200 g bar of chocolate") == ["200 g chocolate"]
  expect measured("roast 1 kg fillet of beef") == ["1000 g beef"]
}

test "he doesn't take just the last part of an amount" {
  amount = each("1 lb 2 oz", "a cup and a half of", "1 and 1/2 cups of", "1,5 kg")
  expect planned("add {amount} flour") fails Refusal { .. }
}
