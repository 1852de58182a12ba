import ./helpers/meals { Verdict, after, verdict }
import ./review

fn made(grams: Int, ingredient: Ingredient, changes: [Change]) -> Portion {
  marks = Map.of(changes, change => (change, 1))
  Portion {
    ingredient,
    amount: grams * pantry.gram,
    place: :plate,
    measured_by: 1,
    placed_by: 1,
    marks,
  }
}

// All of these ingredients have been through the same changes.
fn together(items: [(Int, Ingredient)], changes: [Change]) -> List<Portion> {
  items.map(((grams, ingredient)) => made(grams, ingredient, changes))
}

test "one batter is a different dish for each way of cooking it" {
  batter: List<(Int, Ingredient)> = [(100, :flour), (100, :egg), (300, :milk)]
  expect name_of(together(batter, [:bound])) == "batter"
  expect name_of(together(batter, [:bound, :cooked, :fried])) == "pancake"
  expect name_of(together(batter, [:bound, :cooked, :baked])) == "Yorkshire pudding"
  expect name_of(together(batter, [:bound, :cooked, :fried, :burnt])) == "burnt pancake"
}

test "proportions tell a cake from biscuits" {
  (eggs, name) = each((200, "banana cake"), (50, "banana biscuits"))
  items: List<(Int, Ingredient)> = [
    (200, :flour),
    (150, :sugar),
    (150, :butter),
    (eggs, :egg),
    (120, :banana),
  ]
  expect name_of(together(items, [:bound, :cooked, :baked])) == name
}

test "a lump is the end of a béchamel" {
  rest = together([(30, :butter), (400, :milk)], [:mixed])
  expect sauce_in(rest + [made(30, :flour, [:cooked, :thickened])]) == :bechamel
  expect sauce_in(rest + [made(30, :flour, [:cooked, :thickened, :lumpy])]) is none
  expect sauce_in(rest + [made(30, :flour, [])]) is none
}

test "food that's no dish is named by its parts" {
  expect name_of([made(200, :chicken, []), made(2, :salt, [])]) == "raw chicken"
  expect name_of([made(100, :egg, [:cracked, :cooked, :boiled])]) == "poached eggs"
  expect name_of([made(100, :egg, [:cooked, :boiled, :cracked])]) == "boiled eggs"
  steak = [made(250, :beef, [:cooked, :fried, :browned]), made(100, :wine, [:reduced])]
  expect name_of(steak) == "fried beef with pan sauce"
}

test "anything on a plate has a name" (items: List<(u8, Ingredient, List<Change>)>) {
  portions = items.map(((grams, ingredient, changes)) => made(Int(grams) + 1, ingredient, changes))
  if not portions.is_empty() { expect not name_of(portions).is_blank() }
}

test "a batter that's thinned makes the same sauce as if it had all been mixed at once" {
  (batter, liquid) = each(
    ("4 yolks, sugar and 30 g flour", "500 ml milk"),
    ("2 eggs, sugar and 20 g cornflour", "400 ml milk"),
    ("30 g flour and 60 ml water", "500 ml stock"),
    ("20 g cornflour and 40 ml water", "500 ml stock"),
    ("30 g flour, oil and 100 ml milk", "300 ml milk"),
  )
  ending = each("thicken it", "simmer it for 8 minutes")
  expected = dish_after("whisk {batter} and {liquid} / {ending}")
  for thinning in ["whisk in {liquid}", "add {liquid} and stir"] {
    for straining in ["", " / strain it into a bowl"] {
      expect dish_after("whisk {batter} / {thinning} / {ending}{straining}") == expected
    }
  }
}

test "a dough, or a batter that has set, still makes dumplings" {
  lines = each(
    "knead 100 g flour and 50 ml water / stir in 500 ml stock",
    "boil a litre of water / whisk 100 g flour and 3 eggs / boil it in the pot / whisk it",
  )
  expect dish_after("{lines} / simmer it") == "dumplings"
}

test "a whisk thins a dough, and a spoon thins a batter that's in the hot pot already" {
  expect dish_after("whisk 100 g flour and 2 eggs / whisk in 500 ml milk / thicken it") == "custard"
  expect dish_after("heat stock / mix 30 g flour and 60 ml water / add it to the pot / thicken it")
    == "gravy"
}

fn dish_after(lines: Str) -> Text { name_of(after("{lines} / serve").kitchen.ledger.at(:plate)) }

test "cooking its pieces first doesn't change the name of a soup or a stew" {
  pieces = each("2 onions", "mushrooms and garlic", "beef and a carrot", "fish and a potato")
  for liquid in ["500 ml stock", "2 litres of water", "a litre of milk"] {
    expected = dish_after("simmer {pieces} in {liquid}")
    expect expected.ends_with("soup") or expected.ends_with("stew")
    for verb in ["fry", "roast"] {
      expect dish_after("{verb} {pieces} / add {liquid} / simmer for 20 minutes") == expected
    }
  }
}

test "cold stock, or a splash of it, makes no soup of fried food" {
  ending = each("turn it off / add 500 ml stock", "add 200 ml stock / simmer for 2 minutes")
  expect dish_after("fry 2 onions / {ending}") == "fried onions"
}

test "each sauce can be stumbled on" {
  (lines, sauce) = each(
    (
      "melt butter / stir in 30 g flour / whisk in 400 ml milk / simmer until thick",
      Sauce.bechamel,
    ),
    (
      "melt butter / stir in 30 g flour / whisk in 400 ml milk and cheese / thicken it",
      Sauce.mornay,
    ),
    ("melt butter / stir in 30 g flour / stir in stock / simmer until thick", Sauce.gravy),
    ("whisk 3 yolks, sugar and milk / cook it gently until thick", Sauce.custard),
    ("melt chocolate / stir in cream", Sauce.ganache),
    ("brown 100 g sugar / stir in cream", Sauce.caramel),
    ("whisk 2 yolks / melt 100 g butter / whisk it into the yolks", Sauce.hollandaise),
    ("whisk a yolk and 150 ml oil", Sauce.mayonnaise),
    ("melt 100 g butter / whisk in 1 tbsp vinegar", Sauce.beurre_blanc),
    ("whisk 3 tbsp oil and 1 tbsp vinegar", Sauce.vinaigrette),
    ("fry an onion in oil / add 4 chopped tomatoes / cook until thick", Sauce.tomato),
    ("fry mushrooms / add cream / reduce it", Sauce.cream),
    ("sear a steak in butter / remove the steak / add wine to the pan / reduce it", Sauce.pan),
  )
  chef = after(lines).chef
  expect chef.sauces == [sauce] and chef.mood() == :won_over
}

test "everyday recipes come out as the dishes they're meant to be" {
  (lines, name) = each(
    (
      "whisk 100 g flour, 2 eggs and 300 ml milk / melt butter / pour in the batter / cook until golden",
      "pancake",
    ),
    (
      "knead 500 g flour, yeast, salt and 320 ml water / let it rise / bake at 220 for 30 minutes",
      "bread",
    ),
    (
      "cream 200 g butter and 200 g sugar / beat in 4 eggs / fold in 200 g flour and cocoa / bake for 35 minutes",
      "chocolate cake",
    ),
    ("mix 200 g flour, 100 g butter and 80 g sugar / bake for 15 minutes", "biscuits"),
    (
      "knead 100 g flour and 2 eggs / boil water / add the dough / cook for 3 minutes / drain",
      "dumplings",
    ),
    ("whisk 3 egg whites / whisk in 150 g sugar / bake at 120 for an hour", "meringue"),
    ("scramble 3 eggs in butter / season", "scrambled eggs"),
    ("chop 2 carrots / simmer them in stock / blend it", "carrot soup"),
    ("fry an onion / stir in rice and stock / simmer for 20 minutes, stirring", "onion risotto"),
    (
      "boil 3 potatoes in 2 litres of salted water / drain them / mash them with butter",
      "potato mash",
    ),
    (
      "fry a can of tomatoes in oil until thick / turn it off / boil pasta in 2 litres of salted water / drain it / toss it with the sauce",
      "pasta with tomato sauce",
    ),
  )
  session = after("{lines} / serve")
  expect review.title(session.kitchen.ledger.at(:plate)) == name
  expect session.chef.complaints.all(each => each.trouble == :bland)
}

test "yolks, sugar and flour whisked with milk are custard, and not dumplings" {
  lines = "whisk 4 yolks, sugar and 30 g flour in a pot / whisk in 500 ml milk / thicken it"
  expect verdict(after("{lines}{each("", " / strain it into a bowl")}"))
    == Verdict { dish: "CUSTARD", stars: 5, complaints: 0 }
}

test "a stew is a stew, even if I fried its meat first" {
  lines = "fry chicken and an onion in oil / add stock / simmer 20 minutes"
  expect verdict(after(lines)).dish == "CHICKEN AND ONION STEW"
}
