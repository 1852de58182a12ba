// Throwing out, keeping or moving a liquid by its name, without the food that's in it.
import ../doing/ledger { Place, Portion }
import ../food
import ../helpers/conversations { Bath, FewLines, after_any }
import ../helpers/meals {
  after, blame, boiled_pasta, first_bowl, first_pot, last_deed, look, salted_pasta,
}
import ../reading/vocabulary { verbs }
import ../session { Session }

test "the water goes in the bin, and the pasta stays" {
  line = each(
    "discard the water",
    "pour off the water",
    "pour the water away",
    "tip out the water",
    "pour the water into the sink",
    "pour off the salted water",
  )
  expect look(after("{salted_pasta} / {line}")) == [
    "- In the pot, over high heat: 200 g pasta (cooked).",
    "- In the bin: 2 g salt; 2000 ml water.",
  ]
  expect blame(after("{salted_pasta} / {line}")).is_empty()
}

test "the oil goes in the bin, and the potatoes stay" {
  lines = "fry 2 chopped potatoes in 500 ml oil / {each("pour off", "discard", "drain")} the oil"
  expect look(after(lines)) == [
    "- In the pan, over medium heat: 2 potatoes (chopped, browned).",
    "- In the bin: 500 ml oil.",
  ]
  expect blame(after(lines)).is_empty()
}

test "he can pour off the oil off the heat" {
  lines = "fry bacon in oil / off the heat, pour off the oil"
  expect last_deed(after(lines)) == "put the oil from the pan in the bin off the heat"
  expect look(after(lines)) == ["- In the pan: 60 g bacon (cooked).", "- In the bin: 15 ml oil."]
}

// Checks that `line` moves this much of the liquid to `to`, fetches nothing and moves no pieces.
fn check_pouring(bath: Bath, line: Str, to: Place) {
  before = food.totals(after(bath.line).kitchen.ledger.at(first_pot))
  all = before.get(bath.liquid) else panic("the liquid is in the pot")
  for (share, amount) in [("the", all), ("half the", all / 2), ("10 ml of the", 10_000)] {
    said = line.replace("*", "{share} {bath.liquid.label}").replace("#", bath.pieces.label)
    after = after("{bath.line} / {said}").kitchen.ledger
    poured = food.totals(after.at(to))
    expect (said, poured.get(bath.liquid)) == (said, amount)
    expect poured.all((ingredient, _) => ingredient == bath.liquid or ingredient is :salt | :sugar)
    expect food.totals(after.at(to) + after.at(first_pot)) == before
    expect food.totals(after.portions) == before
  }
}

test "a liquid that's thrown out by name takes no pieces with it" {
  line = each(
    "discard *",
    "throw * away",
    "throw out * in the pot",
    "dump * from the pot",
    "empty * into the sink",
    "put * in the bin",
    "pour * down the sink",
    "throw * down the sink",
    "pour off *",
    "pour * off the #",
    "pour * out of the pot",
    "tip * out",
    "spoon off *",
    "drain *",
    "drain off * from the #",
    "strain * into the sink",
  )
  check_pouring(each(Bath.all), line, :bin)
}

// Of all that these tests measure out, this is what can go down the sink. It goes by name, since
// the code's own idea of a solid is what's being tested.
fn is_pourable(portion: Portion) -> Bool {
  not portion.has(:bound) and match portion.ingredient {
    :water | :stock | :milk | :cream | :lemon | :vinegar | :soy_sauce | :oil => true
    :salt | :pepper | :sugar => true
    :butter => portion.has(:melted)
    :flour => portion.has(:mixed)
    :egg | :yolk | :white => portion.has(:beaten) and not portion.has(:cooked)
    else => false
  }
}

// He may refuse the line, but nothing solid may reach the bin.
fn check_nothing_solid_is_binned(start: Session, line: Str) {
  var session = copy start
  _ = session.hear(line)
  binned = session.kitchen.ledger.at(:bin).filter(each => each.placed_by > start.kitchen.step)
  expect (line, food.names(binned.filter(each => not is_pourable(each)))) == (line, "")
}

test "whatever came before, throwing out a liquid bins nothing solid" (
  bath: Bath,
  lines: FewLines,
) {
  var start = after_any(bath.line, lines)

  for liquid in [bath.liquid, :water, :milk, :lemon] {
    name = if liquid == :butter { "melted butter" } else { liquid.label }
    for line in [
      "discard the *",
      "pour off the *",
      "pour the * into the sink",
      "drain half the *",
      "drain the *",
      "discard the * from it",
      "throw out the * and the milk",
      "pour out 10 ml * and the milk",
    ] {
      check_nothing_solid_is_binned(start, line.replace("*", name))
    }
  }
}

test "no verb sends pieces to the bin with a liquid, wherever I say that it is" {
  bath = each(Bath.all)
  start = after("{bath.line} / mix 100 g flour and 200 ml cream in a bowl / chop an apple")
  for verb in verbs.meanings.keys() {
    for rest in [
      "the * into the bin",
      "the bin with the *",
      "away the * from the apple",
      "out 10 ml * and the cream",
    ] {
      check_nothing_solid_is_binned(start, "{verb} {rest.replace("*", bath.liquid.label)}")
    }
  }
}

test "he won't throw out a liquid that's part of something, or isn't there" {
  (start, liquid) = each(
    ("mix 100 g flour, 2 eggs and 300 ml milk, then add an apple", "milk"),
    ("mix 50 g flour, an egg and 300 ml milk", "milk"),
    ("knead 500 g flour, 300 ml water and oil", "water"),
    ("knead 500 g flour, 300 ml water and oil", "oil"),
    (
      "melt butter / stir in 30 g flour / whisk in 400 ml milk / simmer until thick / add peas",
      "milk",
    ),
    ("fry mushrooms / add 300 ml cream / reduce it", "cream"),
    ("melt chocolate / stir in cream", "cream"),
    ("whisk a yolk and 150 ml oil", "oil"),
    ("boil a carrot in 500 ml water for an hour", "water"),
    ("simmer a carrot in stock and vinegar", "vinegar"),
    ("fry bacon", "oil"),
  )
  var session = after(start)
  line = each("discard the *", "pour off the *", "tip out half the *", "strain the * into the sink")
  expect not session.hear(line.replace("*", liquid))[0].starts_with("[")
}

test "milk that's in a batter can't be thrown out, and moves with the batter" {
  var session = after("mix 100 g flour, 2 beaten eggs and 300 ml milk")
  expect session.hear("discard the milk") == ["I can't get the milk back out. Nobody can."]
  expect session.hear("add the milk to the pan")
    == ["[2] I put the batter from the bowl in the pan."]
  expect look(session) == ["- In the pan: the batter, made of 100 g flour, 2 eggs and 300 ml milk."]
}

test "a liquid that isn't on the food that I name doesn't take other food to the bin" {
  (start, liquid) = each((boiled_pasta, "water"), ("fry mushrooms in 200 g butter", "butter"))
  var session = after("{start} / chop an onion")
  expect session.hear("discard the {liquid} from the onion")
    == ["What {liquid}? I see no {liquid}."]
  expect session.hear("discard the {liquid} from the onion and the onion")[0].starts_with("What")
}

test "dry flour stays behind when its milk is poured out in a list" {
  lines = "put 50 g flour and 100 ml milk in a bowl / {boiled_pasta}"
  expect look(after("{lines} / pour out 100 ml water and the milk"))[0]
    == "- In the bowl: 50 g flour."
}

test "a batter or a lumpy sauce doesn't go down the sink in a list of liquids" {
  start = each("mix 100 g flour and 300 ml milk", "heat 50 g flour and 300 ml milk until thick")
  var session = after("{start} / {boiled_pasta} in another pot")
  expect session.hear("pour out 100 ml water and the milk")
    == ["I can't get the milk back out. Nobody can."]
}

test "a batter doesn't go in the bin by its liquid's name, even with a verb for keeping it" {
  var session = after("mix 100 g flour and 300 ml milk")
  expect session.hear("season the bin with the milk")
    == ["Not without the flour and milk. If that's for the bin too, say so."]
}

expect look(after("chop an onion and butter / discard the butter from the onion"))
  == ["- On the board: 1 onion (chopped).", "- In the bin: 30 g butter (chopped)."]

test "strained stock goes where I say" {
  lines = "simmer 2 carrots in 1 litre of stock / strain the stock into a bowl"
  expect look(after(lines))
    == ["- In the pot, over low heat: 2 carrots (cooked).", "- In the bowl: 1000 ml stock."]
  expect blame(after(lines)).is_empty()
}

test "reserved water has no pasta in it" {
  lines = "{boiled_pasta} / reserve 100 ml of the water"
  expect look(after(lines)) == [
    "- In the pot, over high heat: 200 g pasta (cooked); 1900 ml water.",
    "- In the bowl: 100 ml water.",
  ]
  expect last_deed(after("{salted_pasta} / reserve 100 ml of the water"))
    == "put 100 ml of the water from the pot in the bowl"
}

test "reserved water is what's added back, and not what's poured off" {
  lines = "{boiled_pasta} / reserve 100 ml of the water"
  expect look(
    after("{lines} / {each("discard", "drain", "pour off")} the water / add the water to the pasta")
  )
    == [
      "- In the pot, over high heat: 200 g pasta (cooked); 100 ml water.",
      "- In the bin: 1900 ml water.",
    ]
  expect look(after("{lines} / pour the rest of the water into a pan"))[2]
    == "- In the pan: 1900 ml water."
}

test "a liquid stays on its food when the words are about the heat" {
  line = each(
    "remove the stock from the heat",
    "take the stock off",
    "put the stock in the oven / take the stock out",
    "put the stock in the fridge / remove the stock from the fridge",
  )
  expect look(after("simmer 2 carrots in stock / {line} / pour in the cream off the heat"))
    == ["- In the pot: 2 carrots (cooked); 500 ml stock; 150 ml cream."]
}

test "a liquid that's moved by name takes no pieces with it" {
  line = each(
    "remove *",
    "reserve *",
    "set * aside",
    "put * aside",
    "take * out of the pot",
    "take * off the #",
    "remove * in the pot",
    "reserve * in a bowl",
    "pour * into a bowl",
    "pour off * into a jug",
    "tip * out into a bowl",
    "transfer * to a bowl",
    "empty * into a bowl",
    "add * from the pot to a bowl",
    "stir * from the pot into a bowl",
    "drain * into a bowl",
  )
  check_pouring(each(Bath.all), line, first_bowl)
}

test "a liquid that's asked for as an ingredient still comes from the pantry" {
  line = each(
    "add the oil",
    "add the oil to a bowl",
    "pour in the oil",
    "pour the oil into the pan",
    "put the oil and the vinegar in a bowl",
    "pour 100 ml water into a bowl",
    "measure out 100 ml water",
    "take 100 ml water",
    "pour out 100 ml milk",
  )
  after = after("{Bath.pasta.line} / fry bacon in oil / {line}").kitchen.ledger
  expect after.portions.any(each => each.measured_by == 3)
  expect after.portions.all(each => each.came_from is none and each.place != :bin)
}
