import ../reading/clauses

// Follows each line with no chef to comment, and returns the kitchen and what was done.
pub fn carry_out(lines: Str) -> (Kitchen, List<Deed>) {
  var kitchen = Kitchen.new(), memory = Memory.new(), done = List<Deed>()
  for order in lines.split_text(" / ").list().flat_map(line => clauses.parse(line)) {
    plan = plans.plan(kitchen, memory, order)
    done.push(perform(edit kitchen, edit memory, plan))
  }

  (kitchen, done)
}

fn final_deed(lines: Str) -> Deed { carry_out(lines).1.last() else panic("expected an order") }

test "each deed says exactly what was done" {
  lines = "chop an onion / heat a pan / add 1 tbsp oil / fry it for 2 minutes / turn the heat down / bin half of it"
  expect carry_out(lines).1.map(deed => deed.text) == [
    "chop 1 onion on the board",
    "heat the pan over medium heat for 50 seconds",
    "put 15 ml oil in the pan",
    "fry the onion from the board in the pan over medium heat for 2 minutes",
    "put the pan over low heat",
    "put 83 g of the onion and oil from the pan in the bin",
  ]
}

test "an egg stays in its shell unless he's told otherwise" {
  expect final_deed("add 2 eggs").asides == ["In the shell. You didn't say crack."]
  expect final_deed(each("crack 2 eggs", "beat 2 eggs", "add 2 beaten eggs")).asides.is_empty()
}

test "he notices an instruction that achieves nothing" {
  expect final_deed("chop an onion / chop it").futility == :no_effect
  expect final_deed("melt butter / melt it").futility == :no_effect
  expect final_deed("melt butter / stir it").futility is none
  expect final_deed("melt an onion").futility == :never_happens
  expect final_deed("burn an onion / undo").futility == :cannot_undo
}
