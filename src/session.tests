import ./helpers/meals { Verdict, after, blame, deeds, last_deed, look, salted_pasta, verdict }

test "a forgotten pan is blamed on the instruction that left it on the heat" {
  var session =
    after("put butter in a pan / turn the heat to high / mix 500 g flour and 300 ml water")
  expect session.hear("knead it for 10 minutes") == [
    "[4] I knead the dough in the bowl for 10 minutes. It turns springy."
      + " Meanwhile, in the pan, the butter browns and burns black.",
    "You have burnt the butter. I blame instruction 2, \"turn the heat to high\".",
    "(A muscle starts up in his jaw. The chef is irritable.)",
  ]
}

test "each kind of trouble points to its cause" {
  expect blame(after("fry an onion / add salt / cook it for an hour")) == [(:burnt, 3)]
  expect blame(after("fry an onion / wait an hour")) == [(:burnt, 2)]
  expect blame(after("add 2 eggs / add milk / whisk")) == [(:shell, 1)]
  expect blame(after("add milk / add sugar / add lemon juice")) == [(:curdled, 3)]
  expect blame(after("whisk 2 eggs and 300 ml milk / boil it")) == [(:curdled, 2)]
  expect blame(after("put 30 g flour in a pot / add 500 ml milk / heat it")) == [(:lumpy, 1)]
  expect blame(after("boil 200 g pasta in 3 litres of water for 30 minutes")) == [(:overcooked, 1)]
  expect blame(after("chop an onion / throw it away")) == [(:wasted, 2)]
  expect blame(after("chop an onion / chop it / chop it")) == [(:pointless, 2), (:pointless, 3)]
}

test "binning what's ruined, or the cooking water, isn't waste" {
  expect blame(after("burn an onion / bin it")) == [(:burnt, 1)]
  expect blame(after("boil 200 g pasta in 2 litres of water / drain it")).is_empty()
}

test "each sauce can be stumbled on" {
  (lines, sauce) = each(
    (
      "melt butter / stir in 30 g flour / whisk in 400 ml milk / simmer until thick",
      dishes.Sauce.bechamel,
    ),
    (
      "melt butter / stir in 30 g flour / whisk in 400 ml milk and cheese / thicken it",
      dishes.Sauce.mornay,
    ),
    ("melt butter / stir in 30 g flour / stir in stock / simmer until thick", dishes.Sauce.gravy),
    ("whisk 3 yolks, sugar and milk / cook it gently until thick", dishes.Sauce.custard),
    ("melt chocolate / stir in cream", dishes.Sauce.ganache),
    ("brown 100 g sugar / stir in cream", dishes.Sauce.caramel),
    ("whisk 2 yolks / melt 100 g butter / whisk it into the yolks", dishes.Sauce.hollandaise),
    ("whisk a yolk and 150 ml oil", dishes.Sauce.mayonnaise),
    ("melt 100 g butter / whisk in 1 tbsp vinegar", dishes.Sauce.beurre_blanc),
    ("whisk 3 tbsp oil and 1 tbsp vinegar", dishes.Sauce.vinaigrette),
    ("fry an onion in oil / add 4 chopped tomatoes / cook until thick", dishes.Sauce.tomato),
    ("fry mushrooms / add cream / reduce it", dishes.Sauce.cream),
    (
      "sear a steak in butter / remove the steak / add wine to the pan / reduce it",
      dishes.Sauce.pan,
    ),
  )
  chef = after(lines).chef
  expect chef.sauces == [sauce] and chef.mood() == :won_over
}

test "a line stops at the first order that he can't follow" {
  var session = Session.new()
  expect session.hear("chop an onion, stir the soup and add salt") == [
    "[1] I chop 1 onion on the board.",
    "I stop at \"stir the soup\". What soup? I see no soup.",
  ]
  expect session.hear("look")
    == ["- On the board: 1 onion (chopped).", "(The chef is calm, for him.)"]
}

// All that he says once the lines have been followed and the cook goes quiet.
fn after_silence(lines: Str) -> Text {
  var session = after(lines)
  session.hear_silence().join("\n")
}

test "the ending names the dish and reviews it" {
  expect after_silence(
    "beat 3 eggs with salt / melt butter / pour in the eggs / fry for 20 minutes"
  ).lines()[..5]
    == [
      "[5] I serve the omelette from the pan on the plate.",
      "",
      "Whatever you meant to make, this is: BURNT OMELETTE.",
      "I can still taste the burning from instruction 4, \"fry for 20 minutes\".",
      "★☆☆☆☆ (1 of 5) It is, in a legal sense, food. (After 1 complaint, the chef is irritable.)",
    ]
}

test "the recipe tells what really happened" {
  lines = after_silence(
    "burn an onion / bin it / fry a steak on medium for 5 minutes / turn off the heat / salt it"
  ).lines()
  expect lines[(lines.find("Ingredients") else panic("no ingredients"))..][..8] == [
    "Ingredients",
    "- 1 onion",
    "- 250 g beef",
    "- 2 g salt",
    "",
    "Method",
    "1. Burn 1 onion in the pan over high heat for 10 minutes 20 seconds. The onion browns and burns black. [To blame for the burning.]",
    "2. Put the onion from the pan in the bin.",
  ]
  expect lines.last_items(2)
    == ["- On the plate: 250 g beef (browned); 2 g salt.", "- In the bin: 1 onion (burnt)."]
}

test "each fault on the plate points to its cause" {
  expect blame(after("fry a steak / add 30 g salt / add a pinch of salt / serve")) == [(:salty, 2)]
  expect blame(after("fry a steak with salt / add 50 g chilli / serve")) == [(:fiery, 2)]
  expect blame(after("fry chicken with salt for 1 minute / plate it / serve")) == [(:raw, 2)]
  expect blame(after("fry a steak / serve")) == [(:bland, 2)]
  expect blame(after("chop an apple / fry a steak with salt / serve")) == [(:unserved, 1)]
  expect blame(after("boil 2 eggs in water / plate everything / serve")) == [(:watery, 2)]
  expect blame(after("burn an onion / bin it / wait / serve")) == [(:burnt, 1), (:empty_plate, 2)]
}

test "tasting gives advice, and no complaint" {
  var session = after("fry chicken for 1 minute")
  expect session.hear("taste it")[1] == "It is still raw and in need of salt."
  expect session.chef.complaints.is_empty()
}

test "half the batter, and then the rest" {
  start = "mix 100 g flour and 200 ml milk / heat a pan / pour in half the batter"
  expect last_deed(after(start)) == "put 150 g of the batter from the bowl in the pan"
  expect last_deed(after("{start} / cook it / plate it / pour the rest into the pan"))
    == "put the batter from the bowl in the pan"
}

test "he heeds the words that describe an ingredient" {
  expect last_deed(after("add a can of tomatoes")) == "put 400 ml passata in the bowl"
  expect last_deed(after("boil pasta in salted water"))
    .starts_with("boil 200 g pasta, 2 g salt and 500 ml water")
  expect last_deed(after("cut an apple in half")) == "chop 1 apple on the board"

  var session = Session.new()
  expect session.hear("add 50 g melted butter")
    == ["I have no melted butter. That takes an instruction of its own."]
}

test "passing half of the food back and forth doesn't multiply its portions" {
  swaps = " / put half of it in the pan / put half of it in the bowl".repeat(40)
  session = after("mix 1 kg flour and 1 kg sugar{swaps}")
  expect session.kitchen.ledger.portions.size == 4
}

test "turning the heat off is never blamed for overcooking" {
  expect blame(
    after("bake 200 g pasta in 2 litres of water for 2 hours / turn off the oven / wait")
  ).is_empty()
}

test "a step that's about the heat still says what food it brought" {
  expect last_deed(after("drain 200 g pasta and a litre of water"))
    .starts_with("put 200 g pasta and 1000 ml water in")
}

test "turning the heat down too late isn't what did the damage" {
  lines =
    "heat butter over high heat / wait 80 seconds / turn it down / mix flour and water / knead"
  expect blame(after(lines)) == [(:burnt, 2)]
}

test "everyday recipes come out as the dishes they're meant to be" {
  (lines, name) = each(
    (
      "whisk 100 g flour, 2 eggs and 300 ml milk / melt butter / pour in the batter / cook until golden",
      "pancake",
    ),
    (
      "knead 500 g flour, yeast, salt and 320 ml water / let it rise / bake at 220 for 30 minutes",
      "bread",
    ),
    (
      "cream 200 g butter and 200 g sugar / beat in 4 eggs / fold in 200 g flour and cocoa / bake for 35 minutes",
      "chocolate cake",
    ),
    ("mix 200 g flour, 100 g butter and 80 g sugar / bake for 15 minutes", "biscuits"),
    (
      "knead 100 g flour and 2 eggs / boil water / add the dough / cook for 3 minutes / drain",
      "dumplings",
    ),
    ("whisk 3 egg whites / whisk in 150 g sugar / bake at 120 for an hour", "meringue"),
    ("scramble 3 eggs in butter / season", "scrambled eggs"),
    ("chop 2 carrots / simmer them in stock / blend it", "carrot soup"),
    ("fry an onion / stir in rice and stock / simmer for 20 minutes, stirring", "onion risotto"),
    (
      "boil 3 potatoes in 2 litres of salted water / drain them / mash them with butter",
      "potato mash",
    ),
    (
      "fry a can of tomatoes in oil until thick / turn it off / boil pasta in 2 litres of salted water / drain it / toss it with the sauce",
      "pasta with tomato sauce",
    ),
  )
  session = after("{lines} / serve")
  expect review.title(session.kitchen.ledger.at(:plate)) == name
  expect session.chef.complaints.all(each => each.trouble == :bland)
}

test "he follows a cook's turns of phrase" {
  expect deeds(after("peel and chop 2 potatoes"))
    == ["peel 2 potatoes on the board", "chop the potatoes on the board"]
  expect deeds(after("fry a steak for 2 minutes on each side / let it rest")) == [
    "fry 250 g beef in the pan over medium heat for 2 minutes",
    "flip the beef in the pan",
    "fry the beef in the pan over medium heat for 2 minutes",
    "rest the beef in the pan off the heat for 5 minutes",
  ]
  expect last_deed(after("roast a carrot / take it out")) == "take the tin out of the oven"
  expect last_deed(after("Okay, um, let's start with 2 cups of flour."))
    == "put 240 g flour in the bowl"
  expect blame(after("mix 200 g flour and 100 g butter / roll it out")).is_empty()
}

test "he refuses to clean" {
  var session = after("crack 3 eggs into a pan")
  for line in ["clean the pan", "wash the pan"] {
    expect session.hear(line)
      == ["I don't know what you mean by \"{line.cut(' ').0}\". Say \"help\" or \"pantry\"."]
  }

  expect session.hear("put 100 g flour in a separate bowl")
    == ["[2] I put 100 g flour in the bowl."]
  expect session.hear("look")
    == ["- In the pan: 3 eggs.", "- In the bowl: 100 g flour.", "(The chef is calm, for him.)"]
  expect last_deed(after("100 g flour")) == "put 100 g flour in the bowl"
}

test "a preparation can follow its food" {
  var session = after("add 2 eggs, beaten / add 1 onion, chopped, and 2 carrots")
  expect session.hear("add 50 g butter, melted")
    == ["I have no melted butter. That takes an instruction of its own."]
  expect look(session) == ["- In the bowl: 2 eggs; 1 onion (chopped); 2 carrots."]
  expect look(after("add 1 onion, chopped carrots and 50 g cheese, grated"))
    == ["- In the bowl: 1 onion; 1 carrot (chopped); 50 g cheese (grated)."]
}

test "a preparation picks out food that has had it" {
  expect last_deed(
    after("chop an onion / take an onion / put the chopped onion in a pan / bin the board")
  ) == "put the onion from the board in the bin"
  expect last_deed(after("melt butter / put 50 g butter in a bowl / plate the melted butter"))
    == "put the butter from the pan on the plate"
  _ = after(
    each(
      "toast bread / plate the toasted bread",
      "burn butter / bin the burnt butter",
      "beat 2 eggs / fry the beaten eggs",
      "crush garlic / fry the crushed garlic",
      "whisk cream until whipped / plate the whipped cream",
      "add a can of chopped tomatoes, cracked pepper, grated nutmeg and 2 yolks, beaten",
    )
  )
}

expect look(after("add an onion and a carrot, all finely chopped"))
  == ["- In the bowl: 1 onion (chopped); 1 carrot (chopped)."]

expect last_deed(after("fry an onion until soft, chopped")).starts_with("fry 1 onion (chopped)")

test "he refuses a preparation that he hasn't done and can't do" {
  var session = after("chop a carrot / take an onion / bin half of it")
  line = each(
    "fry them, chopped",
    "add salt to it, grated",
    "fry the rest, diced",
    "fry 2 chopped eggs",
    "chopped",
  )
  _ = session.hear(line)
  expect session.entries.size == 3
}

test "pasta cooks in boiling water" {
  session = after("cook 200 g pasta in 2 litres of boiling water for 10 minutes / drain it / serve")
  expect look(session).last_items(2)
    == ["- On the plate: 200 g pasta (cooked).", "- In the bin: 2000 ml water."]
  expect session.chef.complaints.all(each => each.trouble == :bland)
}

test "the boiling water is the water that's out, and it has to be boiling" {
  expect last_deed(
    after("boil a litre of water / add 1 kg potatoes / add salt to the boiling water")
  ) == "put 2 g salt in the pot"

  var session = after("put a litre of water in a pot")
  expect session.hear("cook pasta in the boiling water")
    == ["The water isn't boiling. That takes an instruction of its own."]
  expect session.hear("bring the water to boiling")[0]
    .starts_with("[2] I boil the water in the pot")
}

test "boiled potatoes come out boiled" {
  line = each("boil 1 kg potatoes in water", "boil 2 kg potatoes in water until tender")
  var session = after("{line} / drain them")
  water = food.measures(session.kitchen.ledger.at(:bin))
  end = session.hear("serve")
  expect end.has("Whatever you meant to make, this is: BOILED POTATOES.")
  expect end.has("- {water}") and end.any(each => each.starts_with("- In the bin: {water}"))
  expect end.any(each => each.starts_with("1. ") and each.contains(" and {water} in the pot"))
}

expect last_deed(after("boil 500 g potatoes in water")).contains(" 500 ml water")

test "my amount of water stands, and a pot that's left boils dry" {
  session = after("boil 2 kg potatoes in 100 ml water for 30 minutes")
  expect food.measures(session.kitchen.ledger.portions) == "10 potatoes and 100 ml water"
  expect session.chef.complaints.map(each => (each.trouble, each.cause)) == [(:burnt, 1)]
  expect blame(after("put 100 ml water in a pot / boil 2 kg potatoes in water")) == [(:burnt, 2)]
  expect blame(after("boil water / bin half the water / boil 2 kg potatoes")) == [(:burnt, 3)]
  expect blame(after("boil 2 kg potatoes in water for 3 hours")) == [(:burnt, 1)]
  expect blame(after("boil 2 kg potatoes in water / {each("wait", "boil")} for 3 hours"))
    == [(:burnt, 2)]
}

test "he tops up water that he chose, and says so" {
  expect last_deed(after("boil water / add 2 kg potatoes / boil them"))
    .starts_with("boil the potatoes and another 1000 ml water in the pot")
  expect blame(after("boil water / add 2 kg potatoes / wait until tender")).is_empty()
  expect last_deed(after("boil water / boil 2 potatoes")).starts_with("boil 2 potatoes in the pot")
  expect after("boil rice in water / boil 2 kg potatoes").entries[1].story
    .all(each => not each.contains("dry"))
}

expect after("boil water / boil 5 kg butter").kitchen.ledger.portions
  .all(each => each.progress.browning == 0)

test "he doesn't boil his own water away for a goal that never comes, unless it's browning" {
  expect blame(after("boil potatoes in water until thick")) == [(:impossible, 1)]
  expect blame(after("boil potatoes in water until burnt")) == [(:burnt, 1)]
}

test "cream cheese isn't cream and cheese" {
  var session = Session.new()
  for (amount, name) in [
    ("100 g", "cream cheese"),
    ("200 g", "egg noodles"),
    ("1 tbsp", "white wine vinegar"),
  ] {
    expect session.hear("add {amount} {name}")
      == ["I don't know what you mean by \"{name}\". A list needs commas or \"and\"."]
  }

  expect session.hear("add 500 ml chicken stock, 2 egg yolks and 30 ml lemon juice")
    == ["[1] I put 500 ml stock, 2 egg yolks and 30 ml lemon juice in the bowl."]
  expect session.hear("look") == [
    "- In the bowl: 500 ml stock; 2 egg yolks; 30 ml lemon juice.",
    "(The chef is calm, for him.)",
  ]
}

test "an amount parts two foods, and a mixture or a verb is no second name" {
  expect last_deed(after("100 g flour 2 eggs")) == "put 100 g flour and 2 eggs in the bowl"
  expect look(after("mix an onion and oil / put the {each("onion", "veg")} mixture in a pan"))
    == ["- In the pan: 1 onion; 15 ml oil."]
  _ = after(
    each("cream butter and sugar", "butter bread", "melt butter / in the butter toast bread")
  )
}

test "he only tells of a heat that's there, and of every one that he changes" {
  expect last_deed(after("fry an onion / put it in the bin in the fridge"))
    == "put the onion from the pan in the bin"
  expect last_deed(after("fry an onion / take it off the heat / take it off the heat"))
    == "leave the pan off the heat"
  expect last_deed(after("fry an onion / take it off the heat in a bowl"))
    == "put the onion from the pan in the bowl"
  expect last_deed(after("chill 200 ml milk / plate it / take 100 g flour"))
    == "put 100 g flour in the bowl, then take the bowl out of the fridge"
}

test "a heat that's no higher than it was isn't to blame" {
  busy = "knead 100 g flour in a bowl for 3 hours"
  oven = each("turn the oven down to 180", "put salt in another tin in the oven at 180")
  expect blame(after("bake a potato at 180 for a minute / {oven} / {busy}")).has((:burnt, 1))
  expect blame(after("fry an onion / turn it down to medium / {busy}")).has((:burnt, 1))
  expect blame(after("bake a potato for a minute / turn the oven up to 200 / {busy}"))
    .has((:burnt, 2))
}

test "an empty plate isn't blamed on throwing out the water" {
  expect blame(after("{salted_pasta} / drain it / serve it in the fridge")) == [(:empty_plate, 3)]
  expect blame(after("burn an onion / bin it / boil water / discard the water / serve"))
    == [(:burnt, 1), (:empty_plate, 2)]
}

test "soup or porridge that's served in a bowl is on the plate" {
  (lines, serving, dish) = each(
    ("simmer 2 chopped carrots in 500 ml stock / blend it", "serve it in a bowl", "CARROT SOUP"),
    (
      "simmer 50 g oats in 300 ml milk for 8 minutes",
      "serve in a bowl with honey",
      "PORRIDGE WITH HONEY",
    ),
  )
  expect verdict(after(lines), serving) == Verdict { dish, stars: 4, complaints: 0 }
  expect after("{lines} / {serving}").kitchen.ledger.portions.all(each => each.place == :plate)
}

test "he serves the food that I name from the vessel that I name, if it's there" {
  start = "put 2 apples in a bowl / put 3 apples in a pan / chop a banana"
  (line, served) = each(
    ("serve the apples in the bowl", "2 apples"),
    ("serve the apples in bowl 1 with the banana and honey", "2 apples, 1 banana and 20 g honey"),
    ("serve the apples in a clean bowl", "3 apples"),
    ("serve the apples on the board", "3 apples"),
    ("serve the apples from the pan in the bowl", "3 apples"),
    ("serve it in the bowl", "1 banana"),
  )
  expect food.measures(after("{start} / {line}").kitchen.ledger.at(:plate)) == served
}

test "slicing my loaf is only wasted effort the second time" {
  loaf =
    "mix 500 g flour, 7 g yeast, 10 g salt and 300 ml water / knead / leave to rise for 1 hour /"
      + " bake at 220 for 30 minutes / take it out of the oven"
  expect verdict(after("{loaf} / slice it")) == Verdict { dish: "BREAD", stars: 5, complaints: 0 }
  expect blame(after("{loaf} / slice it / slice it / serve")) == [(:pointless, 7)]
  expect blame(after("{loaf} / slice the loaf / serve the sliced bread")).is_empty()
}

test "a verb takes no food from the next sentence" {
  expect deeds(after("take an apple. peel. {each("", "then")} fry an onion"))[1]
    == "peel the apple on the board"
  expect deeds(after("take an apple. peel, then chop 2 potatoes"))[1]
    == "peel 2 potatoes on the board"
}

test "a preparation at the end of a draining is about the drained food" {
  var session = after("boil 2 potatoes in water")
  expect session.hear("drain the potatoes in the water into a bowl, chopped")
    == ["I have no chopped potatoes. That takes an instruction of its own."]
}

test "the rest of the milk is the half that I haven't used" {
  lines = "take 500 ml milk / melt butter in a pot / add half the milk to the pot /"
    + " add the rest of the milk to the pot"
  expect look(after(lines)) == ["- In the pot, over low heat: 500 ml milk; 30 g butter (melted)."]
  expect blame(after(lines)).is_empty()
}

test "yolks, sugar and flour whisked with milk are custard, and not dumplings" {
  lines = "whisk 4 yolks, sugar and 30 g flour in a pot / whisk in 500 ml milk / thicken it"
  expect verdict(after("{lines}{each("", " / strain it into a bowl")}"))
    == Verdict { dish: "CUSTARD", stars: 5, complaints: 0 }
}

test "a stew is a stew, even if I fried its meat first" {
  lines = "fry chicken and an onion in oil / add stock / simmer 20 minutes"
  expect verdict(after(lines)).dish == "CHICKEN AND ONION STEW"
}

test "a burnt onion doesn't excuse binning good carrots" {
  expect blame(after("burn an onion / chop 3 carrots / bin everything"))
    == [(:burnt, 1), (:wasted, 3)]
}

test "\"stop stirring\" doesn't take the pan off the heat" {
  var session = after("fry an onion")
  expect session.hear("stop stirring") == ["I have stopped. I only stir when I'm told to."]
}

test "a chicken doesn't soften with its potatoes" {
  expect after("roast a chicken and 4 potatoes").entries[0].story
    == ["The potatoes and chicken brown and cook through."]
}

test "he doesn't drop the second of two amounts of the flour" {
  var session = after("put 200 g flour in a bowl")
  expect session.hear("put 50 g of the flour and 100 g of the flour in a pan")
    == ["That is the same food twice. Give me one amount."]
  expect look(session) == ["- In the bowl: 200 g flour."]
}
