// Taking part of some food, and then the rest of it.
import ../doing/ledger { Place }
import ../food
import ../helpers/meals { after, blame, first_pot, first_tin, last_deed, look }

table Divided | line: Str {
  flour       | "take 200 g flour"
  milk        | "take 500 ml milk"
  oil         | "take 100 ml oil"
  onions      | "chop 4 onions"
  vegetables  | "chop 2 onions and 2 carrots"
  eggs        | "whisk 4 eggs"
  batter      | "mix 100 g flour, 2 eggs and 300 ml milk"
  mixture     | "mix 100 g flour and 100 g sugar"
  bread       | "knead 500 g flour and 300 ml water in a pan / bake it"
  sauce       | "thicken 32 g butter, 32 g flour and 400 ml milk in a pan"
}

const rests: List<Text> = [
  "the rest of the",
  "rest of the",
  "the remaining",
  "the remainder of the",
  "the other half of the",
]

fn check_rest_moves(lines: Str, words: Str) {
  before = after(lines).kitchen.ledger
  left = before.at(before.portions[0].place)
  for (name, place) in [("a pot", first_pot), ("the plate", Place.plate), ("the bin", Place.bin)] {
    line = "put {words} in {name}"
    moved = after("{lines} / {line}").kitchen.ledger
    expect (line, food.totals(moved.at(place))) == (line, food.totals(left))
    expect (line, moved.at(first_tin)) == (line, before.at(first_tin))
  }
}

test "the rest of some food is what stayed behind, whatever was handled or divided since" {
  divided = each(Divided.all)
  since = each("taste the tin", "put 9 g salt in another bowl / put 1 g of it in the tin")
  lines = "{divided.line} / put half of the {divided.name} in a tin / {since}"
  for rest in rests { check_rest_moves(lines, "{rest} {divided.name}") }
}

test "the rest of it is what stayed behind last" {
  divided = each(Divided.all)
  lines = "{divided.line} / put a quarter of the {divided.name} in a tin"
  for words in ["the rest", "the rest of it", "the rest of them"] { check_rest_moves(lines, words) }
}

test "the rest of them isn't the other food on their board" {
  lines = "chop 2 onions / chop 2 carrots / put half the onions in a tin / plate the rest of them"
  expect food.measures(after(lines).kitchen.ledger.at(:plate)) == "1 onion"
}

test "he refuses two amounts of the same food, by whatever names" {
  divided = each(Divided.all)
  start = after(divided.line)
  amounts = ["10 g of the *", "20 g of the *", "half the *", "a quarter of it"]
  pairs = amounts.flat_map(first => amounts.map(second => "{first} and {second}"))
  for pair in pairs + ["the * and half the *", "half the * and the rest of the *"] {
    both = pair.replace("*", divided.name)
    for line in ["put {both} in a tin", "plate {both}", "bin {both}", "fry {both} in a pot"] {
      var session = copy start
      _ = session.hear(line)
      expect (line, session == start) == (line, true)
    }
  }
}

test "he follows a list that drops no amount, even if its foods are together" {
  (start, words, plated) = each(
    (Divided.flour.line, "50 g of the flour and 100 g flour", "150 g flour"),
    (Divided.vegetables.line, "1 of the onions and 2 of the carrots", "2 carrots and 1 onion"),
    (Divided.mixture.line, "the flour and the sugar", "100 g flour and 100 g sugar"),
    (Divided.mixture.line, "half the flour and half the sugar", "50 g flour and 50 g sugar"),
    ("fry chicken / add cream", "half the chicken and the sauce", "150 ml cream and 100 g chicken"),
  )
  expect food.measures(after("{start} / plate {words}").kitchen.ledger.at(:plate)) == plated
}

test "half the batter, and then the rest" {
  start = "mix 100 g flour and 200 ml milk / heat a pan / pour in half the batter"
  expect last_deed(after(start)) == "put 150 g of the batter from the bowl in the pan"
  expect last_deed(after("{start} / cook it / plate it / pour the rest into the pan"))
    == "put the batter from the bowl in the pan"
}

test "the rest of the milk is the half that I haven't used" {
  lines = "take 500 ml milk / melt butter in a pot / add half the milk to the pot /"
    + " add the rest of the milk to the pot"
  expect look(after(lines)) == ["- In the pot, over low heat: 500 ml milk; 30 g butter (melted)."]
  expect blame(after(lines)).is_empty()
}

test "he doesn't drop the second of two amounts of the flour" {
  var session = after("put 200 g flour in a bowl")
  expect session.hear("put 50 g of the flour and 100 g of the flour in a pan")
    == ["That is the same food twice. Give me one amount."]
  expect look(session) == ["- In the bowl: 200 g flour."]
}

test "passing half of the food back and forth doesn't multiply its portions" {
  swaps = " / put half of it in the pan / put half of it in the bowl".repeat(40)
  session = after("mix 1 kg flour and 1 kg sugar{swaps}")
  expect session.kitchen.ledger.portions.size == 4
}
