import ./helpers/meals { Verdict, after, blame, deeds, last_deed, salted_pasta, verdict }

test "a forgotten pan is blamed on the instruction that left it on the heat" {
  var session =
    after("put butter in a pan / turn the heat to high / mix 500 g flour and 300 ml water")
  expect session.hear("knead it for 10 minutes") == [
    "[4] I knead the dough in the bowl for 10 minutes. It turns springy."
      + " Meanwhile, in the pan, the butter browns and burns black.",
    "You have burnt the butter. I blame instruction 2, \"turn the heat to high\".",
    "(A muscle starts up in his jaw. The chef is irritable.)",
  ]
}

test "each kind of trouble points to its cause" {
  expect blame(after("fry an onion / add salt / cook it for an hour")) == [(:burnt, 3)]
  expect blame(after("fry an onion / wait an hour")) == [(:burnt, 2)]
  expect blame(after("add 2 eggs / add milk / whisk")) == [(:shell, 1)]
  expect blame(after("add milk / add sugar / add lemon juice")) == [(:curdled, 3)]
  expect blame(after("whisk 2 eggs and 300 ml milk / boil it")) == [(:curdled, 2)]
  expect blame(after("put 30 g flour in a pot / add 500 ml milk / heat it")) == [(:lumpy, 1)]
  expect blame(after("boil 200 g pasta in 3 litres of water for 30 minutes")) == [(:overcooked, 1)]
  expect blame(after("chop an onion / throw it away")) == [(:wasted, 2)]
  expect blame(after("chop an onion / chop it / chop it")) == [(:pointless, 2), (:pointless, 3)]
}

test "binning what's ruined, or the cooking water, isn't waste" {
  expect blame(after("burn an onion / bin it")) == [(:burnt, 1)]
  expect blame(after("boil 200 g pasta in 2 litres of water / drain it")).is_empty()
}

test "each sauce can be stumbled on" {
  (lines, sauce) = each(
    (
      "melt butter / stir in 30 g flour / whisk in 400 ml milk / simmer until thick",
      dishes.Sauce.bechamel,
    ),
    (
      "melt butter / stir in 30 g flour / whisk in 400 ml milk and cheese / thicken it",
      dishes.Sauce.mornay,
    ),
    ("melt butter / stir in 30 g flour / stir in stock / simmer until thick", dishes.Sauce.gravy),
    ("whisk 3 yolks, sugar and milk / cook it gently until thick", dishes.Sauce.custard),
    ("melt chocolate / stir in cream", dishes.Sauce.ganache),
    ("brown 100 g sugar / stir in cream", dishes.Sauce.caramel),
    ("whisk 2 yolks / melt 100 g butter / whisk it into the yolks", dishes.Sauce.hollandaise),
    ("whisk a yolk and 150 ml oil", dishes.Sauce.mayonnaise),
    ("melt 100 g butter / whisk in 1 tbsp vinegar", dishes.Sauce.beurre_blanc),
    ("whisk 3 tbsp oil and 1 tbsp vinegar", dishes.Sauce.vinaigrette),
    ("fry an onion in oil / add 4 chopped tomatoes / cook until thick", dishes.Sauce.tomato),
    ("fry mushrooms / add cream / reduce it", dishes.Sauce.cream),
    (
      "sear a steak in butter / remove the steak / add wine to the pan / reduce it",
      dishes.Sauce.pan,
    ),
  )
  chef = after(lines).chef
  expect chef.sauces == [sauce] and chef.mood() == :won_over
}

test "a line stops at the first order that he can't follow" {
  var session = Session.new()
  expect session.hear("chop an onion, stir the soup and add salt") == [
    "[1] I chop 1 onion on the board.",
    "I stop at \"stir the soup\". What soup? I see no soup.",
  ]
  expect session.hear("look")
    == ["- On the board: 1 onion (chopped).", "(The chef is calm, for him.)"]
}

// All that he says once the lines have been followed and the cook goes quiet.
fn after_silence(lines: Str) -> Text {
  var session = after(lines)
  session.hear_silence().join("\n")
}

test "the ending names the dish and reviews it" {
  expect after_silence(
    "beat 3 eggs with salt / melt butter / pour in the eggs / fry for 20 minutes"
  ).lines()[..5]
    == [
      "[5] I serve the omelette from the pan on the plate.",
      "",
      "Whatever you meant to make, this is: BURNT OMELETTE.",
      "I can still taste the burning from instruction 4, \"fry for 20 minutes\".",
      "★☆☆☆☆ (1 of 5) It is, in a legal sense, food. (After 1 complaint, the chef is irritable.)",
    ]
}

test "the recipe tells what really happened" {
  lines = after_silence(
    "burn an onion / bin it / fry a steak on medium for 5 minutes / turn off the heat / salt it"
  ).lines()
  expect lines[(lines.find("Ingredients") else panic("no ingredients"))..][..8] == [
    "Ingredients",
    "- 1 onion",
    "- 250 g beef",
    "- 2 g salt",
    "",
    "Method",
    "1. Burn 1 onion in the pan over high heat for 10 minutes 20 seconds. The onion browns and burns black. [To blame for the burning.]",
    "2. Put the onion from the pan in the bin.",
  ]
  expect lines.last_items(2)
    == ["- On the plate: 250 g beef (browned); 2 g salt.", "- In the bin: 1 onion (burnt)."]
}

test "each fault on the plate points to its cause" {
  expect blame(after("fry a steak / add 30 g salt / add a pinch of salt / serve")) == [(:salty, 2)]
  expect blame(after("fry a steak with salt / add 50 g chilli / serve")) == [(:fiery, 2)]
  expect blame(after("fry chicken with salt for 1 minute / plate it / serve")) == [(:raw, 2)]
  expect blame(after("fry a steak / serve")) == [(:bland, 2)]
  expect blame(after("chop an apple / fry a steak with salt / serve")) == [(:unserved, 1)]
  expect blame(after("boil 2 eggs in water / plate everything / serve")) == [(:watery, 2)]
  expect blame(after("burn an onion / bin it / wait / serve")) == [(:burnt, 1), (:empty_plate, 2)]
}

test "tasting gives advice, and no complaint" {
  var session = after("fry chicken for 1 minute")
  expect session.hear("taste it")[1] == "It is still raw and in need of salt."
  expect session.chef.complaints.is_empty()
}

test "turning the heat off is never blamed for overcooking" {
  expect blame(
    after("bake 200 g pasta in 2 litres of water for 2 hours / turn off the oven / wait")
  ).is_empty()
}

test "a step that's about the heat still says what food it brought" {
  expect last_deed(after("drain 200 g pasta and a litre of water"))
    .starts_with("put 200 g pasta and 1000 ml water in")
}

test "turning the heat down too late isn't what did the damage" {
  lines =
    "heat butter over high heat / wait 80 seconds / turn it down / mix flour and water / knead"
  expect blame(after(lines)) == [(:burnt, 2)]
}

test "everyday recipes come out as the dishes they're meant to be" {
  (lines, name) = each(
    (
      "whisk 100 g flour, 2 eggs and 300 ml milk / melt butter / pour in the batter / cook until golden",
      "pancake",
    ),
    (
      "knead 500 g flour, yeast, salt and 320 ml water / let it rise / bake at 220 for 30 minutes",
      "bread",
    ),
    (
      "cream 200 g butter and 200 g sugar / beat in 4 eggs / fold in 200 g flour and cocoa / bake for 35 minutes",
      "chocolate cake",
    ),
    ("mix 200 g flour, 100 g butter and 80 g sugar / bake for 15 minutes", "biscuits"),
    (
      "knead 100 g flour and 2 eggs / boil water / add the dough / cook for 3 minutes / drain",
      "dumplings",
    ),
    ("whisk 3 egg whites / whisk in 150 g sugar / bake at 120 for an hour", "meringue"),
    ("scramble 3 eggs in butter / season", "scrambled eggs"),
    ("chop 2 carrots / simmer them in stock / blend it", "carrot soup"),
    ("fry an onion / stir in rice and stock / simmer for 20 minutes, stirring", "onion risotto"),
    (
      "boil 3 potatoes in 2 litres of salted water / drain them / mash them with butter",
      "potato mash",
    ),
    (
      "fry a can of tomatoes in oil until thick / turn it off / boil pasta in 2 litres of salted water / drain it / toss it with the sauce",
      "pasta with tomato sauce",
    ),
  )
  session = after("{lines} / serve")
  expect review.title(session.kitchen.ledger.at(:plate)) == name
  expect session.chef.complaints.all(each => each.trouble == :bland)
}

test "he follows a cook's turns of phrase" {
  expect deeds(after("peel and chop 2 potatoes"))
    == ["peel 2 potatoes on the board", "chop the potatoes on the board"]
  expect deeds(after("fry a steak for 2 minutes on each side / let it rest")) == [
    "fry 250 g beef in the pan over medium heat for 2 minutes",
    "flip the beef in the pan",
    "fry the beef in the pan over medium heat for 2 minutes",
    "rest the beef in the pan off the heat for 5 minutes",
  ]
  expect last_deed(after("roast a carrot / take it out")) == "take the tin out of the oven"
  expect last_deed(after("Okay, um, let's start with 2 cups of flour."))
    == "put 240 g flour in the bowl"
  expect blame(after("mix 200 g flour and 100 g butter / roll it out")).is_empty()
}

test "he refuses to clean" {
  var session = after("crack 3 eggs into a pan")
  for line in ["clean the pan", "wash the pan"] {
    expect session.hear(line)
      == ["I don't know what you mean by \"{line.cut(' ').0}\". Say \"help\" or \"pantry\"."]
  }

  expect session.hear("put 100 g flour in a separate bowl")
    == ["[2] I put 100 g flour in the bowl."]
  expect session.hear("look")
    == ["- In the pan: 3 eggs.", "- In the bowl: 100 g flour.", "(The chef is calm, for him.)"]
  expect last_deed(after("100 g flour")) == "put 100 g flour in the bowl"
}

test "he only tells of a heat that's there, and of every one that he changes" {
  expect last_deed(after("fry an onion / put it in the bin in the fridge"))
    == "put the onion from the pan in the bin"
  expect last_deed(after("fry an onion / take it off the heat / take it off the heat"))
    == "leave the pan off the heat"
  expect last_deed(after("fry an onion / take it off the heat in a bowl"))
    == "put the onion from the pan in the bowl"
  expect last_deed(after("chill 200 ml milk / plate it / take 100 g flour"))
    == "put 100 g flour in the bowl, then take the bowl out of the fridge"
}

test "a heat that's no higher than it was isn't to blame" {
  busy = "knead 100 g flour in a bowl for 3 hours"
  oven = each("turn the oven down to 180", "put salt in another tin in the oven at 180")
  expect blame(after("bake a potato at 180 for a minute / {oven} / {busy}")).has((:burnt, 1))
  expect blame(after("fry an onion / turn it down to medium / {busy}")).has((:burnt, 1))
  expect blame(after("bake a potato for a minute / turn the oven up to 200 / {busy}"))
    .has((:burnt, 2))
}

test "an empty plate isn't blamed on throwing out the water" {
  expect blame(after("{salted_pasta} / drain it / serve it in the fridge")) == [(:empty_plate, 3)]
  expect blame(after("burn an onion / bin it / boil water / discard the water / serve"))
    == [(:burnt, 1), (:empty_plate, 2)]
}

test "soup or porridge that's served in a bowl is on the plate" {
  (lines, serving, dish) = each(
    ("simmer 2 chopped carrots in 500 ml stock / blend it", "serve it in a bowl", "CARROT SOUP"),
    (
      "simmer 50 g oats in 300 ml milk for 8 minutes",
      "serve in a bowl with honey",
      "PORRIDGE WITH HONEY",
    ),
  )
  expect verdict(after(lines), serving) == Verdict { dish, stars: 4, complaints: 0 }
  expect after("{lines} / {serving}").kitchen.ledger.portions.all(each => each.place == :plate)
}

test "he serves the food that I name from the vessel that I name, if it's there" {
  start = "put 2 apples in a bowl / put 3 apples in a pan / chop a banana"
  (line, served) = each(
    ("serve the apples in the bowl", "2 apples"),
    ("serve the apples in bowl 1 with the banana and honey", "2 apples, 1 banana and 20 g honey"),
    ("serve the apples in a clean bowl", "3 apples"),
    ("serve the apples on the board", "3 apples"),
    ("serve the apples from the pan in the bowl", "3 apples"),
    ("serve it in the bowl", "1 banana"),
  )
  expect food.measures(after("{start} / {line}").kitchen.ledger.at(:plate)) == served
}

test "slicing my loaf is only wasted effort the second time" {
  loaf =
    "mix 500 g flour, 7 g yeast, 10 g salt and 300 ml water / knead / leave to rise for 1 hour /"
      + " bake at 220 for 30 minutes / take it out of the oven"
  expect verdict(after("{loaf} / slice it")) == Verdict { dish: "BREAD", stars: 5, complaints: 0 }
  expect blame(after("{loaf} / slice it / slice it / serve")) == [(:pointless, 7)]
  expect blame(after("{loaf} / slice the loaf / serve the sliced bread")).is_empty()
}

test "a verb takes no food from the next sentence" {
  expect deeds(after("take an apple. peel. {each("", "then")} fry an onion"))[1]
    == "peel the apple on the board"
  expect deeds(after("take an apple. peel, then chop 2 potatoes"))[1]
    == "peel 2 potatoes on the board"
}

test "yolks, sugar and flour whisked with milk are custard, and not dumplings" {
  lines = "whisk 4 yolks, sugar and 30 g flour in a pot / whisk in 500 ml milk / thicken it"
  expect verdict(after("{lines}{each("", " / strain it into a bowl")}"))
    == Verdict { dish: "CUSTARD", stars: 5, complaints: 0 }
}

test "a stew is a stew, even if I fried its meat first" {
  lines = "fry chicken and an onion in oil / add stock / simmer 20 minutes"
  expect verdict(after(lines)).dish == "CHICKEN AND ONION STEW"
}

test "a burnt onion doesn't excuse binning good carrots" {
  expect blame(after("burn an onion / chop 3 carrots / bin everything"))
    == [(:burnt, 1), (:wasted, 3)]
}

test "a chicken doesn't soften with its potatoes" {
  expect after("roast a chicken and 4 potatoes").entries[0].story
    == ["The potatoes and chicken brown and cook through."]
}
