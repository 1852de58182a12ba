// Follows the orders, and returns what was done for each.
fn deeds(lines: Str) -> List<Deed> {
  var kitchen = Kitchen.new(), memory = Memory.new(), done = List<Deed>()
  for order in orders.parse(lines) {
    plan = plans.plan(kitchen, memory, order)
    done.push(perform(edit kitchen, edit memory, order, plan))
  }

  done
}

fn last_deed(lines: Str) -> Deed { deeds(lines).last() else panic("expected an order") }

test "each deed says exactly what was done" {
  lines = "chop an onion. heat a pan. add 1 tbsp oil. fry it for 2 minutes. turn the heat down. bin half of it"
  expect deeds(lines).map(deed => deed.text) == [
    "chop 1 onion on the board",
    "heat the pan over medium heat for 50 seconds",
    "put 15 ml oil in the pan",
    "fry the onion from the board in the pan over medium heat for 2 minutes",
    "put the pan over low heat",
    "put 83 g of the onion and oil from the pan in the bin",
  ]
}

test "an egg stays in its shell unless he's told otherwise" {
  expect last_deed("add 2 eggs").asides == ["In the shell. You didn't say crack."]
  expect last_deed(each("crack 2 eggs", "beat 2 eggs", "add 2 beaten eggs")).asides.is_empty()
}

test "he notices an instruction that achieves nothing" {
  expect last_deed("chop an onion. chop it").futility == :no_effect
  expect last_deed("melt butter. melt it").futility == :no_effect
  expect last_deed("melt butter. stir it").futility is none
  expect last_deed("melt an onion").futility == :never_happens
  expect last_deed("burn an onion. undo").futility == :cannot_undo
}
