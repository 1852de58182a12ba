// Strains every kind of sauce in every way.
import ../dishes
import ../doing/ledger { Place }
import ../food
import ../helpers/conversations { FewLines, Food, spoken }
import ../helpers/meals { Verdict, after, first_bowl, first_pot, look, roast, verdict }
import ../pantry { Ingredient }

// Each is made in the first pot, and has no pieces.
table Smooth  | liquid: Ingredient | lines: Str {
  bechamel    | :milk              | "melt butter in a pot / stir in 30 g flour / whisk in 400 ml milk / thicken it"
  mornay      | :milk              | "melt butter in a pot / stir in 30 g flour / whisk in 400 ml milk and cheese / thicken it"
  parsley     | :milk              | "mix butter and 30 g flour in a pot / melt it / whisk in 400 ml milk / thicken it / add parsley"
  lumpy       | :milk              | "put 400 ml milk and 30 g flour in a pot / simmer until thick"
  unthickened | :milk              | "melt butter in a pot / stir in 30 g flour / whisk in 400 ml milk"
  gravy       | :stock             | "melt butter in a pot / stir in 30 g flour / stir in stock and salt / thicken it"
  custard     | :milk              | "whisk 3 eggs, sugar and 500 ml milk in a pot / thicken it"
  yolks_first | :milk              | "whisk 4 yolks and sugar in a pot / whisk in 400 ml milk / thicken it"
  raw_custard | :milk              | "whisk 3 eggs, sugar and 500 ml milk in a pot"
  raw_yolks   | :milk              | "whisk 4 yolks and sugar in a pot / whisk in 400 ml milk"
  rich        | :cream             | "whisk 4 yolks, vanilla and 400 ml cream in a pot"
  warming     | :milk              | "whisk 3 eggs and 500 ml milk in a pot / simmer it for 3 minutes"
  slurry      | :stock             | "whisk 30 g flour and 60 ml water in a pot / whisk in 500 ml stock"
  ganache     | :cream             | "melt chocolate in a pot / stir in cream"
  caramel     | :cream             | "brown 100 g sugar in a pot / stir in cream"
  hollandaise | :lemon             | "melt 100 g butter in a pot / whisk in 2 yolks and a lemon / cook it gently"
  mayonnaise  | :oil               | "whisk a yolk and 150 ml oil in a pot"
  vinaigrette | :vinegar           | "whisk 3 tbsp oil and 1 tbsp vinegar in a pot"
  tomato      | :passata           | "fry an onion in oil in a pot / add passata / thicken it / blend it"
  cream       | :cream             | "reduce 300 ml cream with salt in a pot"
  pan         | :wine              | "brown butter in a pot / add wine / reduce it"
}

const blended: List<Text> = [
  "simmer 2 carrots in salted stock / blend it",
  "simmer 2 potatoes and an onion in a litre of water / blend it / add cream and parsley",
]

test "a smooth sauce or soup is all poured into the vessel that I name" {
  lines = each(Smooth.all.map(each => "{each.lines}") + blended)
  start = after(lines).kitchen.ledger.at(first_pot)
  for thing in ["", "it", "them", "the sauce", "the mixture", "the pot", "everything"] {
    for (target, place) in [("into a bowl", first_bowl), ("onto the plate", Place.plate)] {
      after = after("{lines} / strain {thing} {target}").kitchen.ledger
      expect food.totals(after.at(place)) == food.totals(start)
    }
  }

  halved = after("{lines} / drain half of it into a bowl").kitchen.ledger
  expect food.totals(halved.at(first_bowl)) == food.totals(halved.at(first_pot))
    and halved.at(:bin).is_empty()
}

test "he refuses to strain a sauce that has no other vessel to go to" {
  start = after(each(Smooth.all).lines)
  for thing in ["", "it", "the sauce", "the pot", "everything"] {
    for target in ["", "into the sink", "back into the pot", "off the heat"] {
      var session = copy start
      _ = session.hear("strain {thing} {target}")
      expect session == start
    }
  }
}

test "he refuses to strain a sauce with pieces in it" {
  pieces = each(
    "add peas",
    "add an egg",
    "knead 10 g flour and 5 ml water in a tin / add the dough to pot 1",
  )

  // Egg or flour stops these two from being sauces, and he then pours off their cream if he's
  // asked.
  sauce = each(Smooth.all.filter(each => pieces == "add peas" or each is not :ganache | :caramel))
  start = after("{sauce.lines} / {pieces}")
  for thing in ["it", "them", "the sauce", "the peas", "the egg", "the pot", "half of it"] {
    var session = copy start
    _ = session.hear("drain {thing} into a bowl")
    expect session == start
  }
}

test "food that's drained along with a sauce only loses its own water" {
  line = "drain the pasta and {each("the sauce", "half the sauce")} into a bowl"
  after = after("{Smooth.custard.lines} / put pasta and water in a pan / {line}").kitchen.ledger
  expect food.names(after.at(:bin)) == "water"
  expect Set.of(after.at(first_bowl).map(each => each.ingredient))
    == Set.of([Ingredient.pasta, :egg, :sugar, :milk])
}

test "whatever came before, straining never parts a sauce from its own liquid" (
  sauce: Smooth,
  lines: FewLines,
) {
  var start = after(sauce.lines)
  own = start.kitchen.ledger.ids_at(first_pot)
  for line in lines { _ = start.hear(spoken(line)) }

  // The lines may have moved it, binned it or boiled it dry.
  liquid = start.kitchen.ledger.get(own).first_where(each => each.ingredient == sauce.liquid)
    else panic("a sauce has its liquid")
  name = start.kitchen.name(liquid.place)
  contents = start.kitchen.ledger.at(liquid.place)
  is_sauce = dishes.sauce_in(contents) is not none or food.has_change(contents, :thickened)
  if liquid.place == :bin or liquid.has(:dried) or not is_sauce { return }

  together = own.filter(id => start.kitchen.ledger.portions[id].place == liquid.place)
  for thing in Food.all.map(each => "{each.words}")
      + [name, "the sauce", "the {sauce.liquid.label}"] {
    for ending in ["", "into a bowl", "into the sink", "in the pot", "over low heat"] {
      var session = copy start
      line = "strain {thing} {ending}"
      _ = session.hear(line)
      places = Set.of(session.kitchen.ledger.get(together).map(each => each.place))
      expect (line, places.size, places.has(:bin)) == (line, 1, false)
    }
  }
}

test "he refuses to strain a blended soup or a smoothie that has nowhere to go" {
  (lines, liquid) = each(
    (blended[0], "stock"),
    (blended[1], "water"),
    ("blend a banana and 200 ml milk in a pot", "milk"),
    ("blend strawberries and 100 ml water in a pot", "water"),
  )
  start = after("{lines} / {each("taste it", "add peas", "put it in a bowl", "plate it")}")
  for thing in ["", "it", "them", "the soup", "the mixture", "the {liquid}", "half the {liquid}"] {
    for target in ["", "into the sink", "off the heat", "for a minute"] {
      var session = copy start
      line = "strain {thing} {target}"
      _ = session.hear(line)
      expect (line, session == start) == (line, true)
    }
  }
}

test "mash, and pasta with a little crushed garlic, are drained as usual" {
  lines = each(
    "boil 1 kg potatoes in 400 ml water for 20 minutes on low / mash them",
    "crush garlic in a pot / add pasta and a litre of water / boil it, stirring",
  )
  expect food.names(after("{lines} / drain it").kitchen.ledger.at(:bin)) == "water"
}

const blended_soup = "simmer 2 chopped carrots in 500 ml stock / blend it"

test "strained custard is custard, and strained soup is soup" {
  custard = "whisk 3 eggs, 50 g sugar and 500 ml milk / cook over low heat until thick, stirring"
  (lines, dish, stars) = each(
    ("{custard} / strain the custard into a bowl", "CUSTARD", 5),
    ("{blended_soup} / strain the soup into a bowl", "CARROT SOUP", 4),
  )
  expect verdict(after(lines)) == Verdict { dish, stars, complaints: 0 }
  expect after("{lines} / serve").kitchen.ledger.at(:bin).is_empty()
}

test "he won't strain a sauce into nothing, or with pieces in it" {
  var session = after(
    "melt 30 g butter in a pan / stir in 30 g flour / whisk in 400 ml milk and simmer until thick"
  )
  expect session.hear("strain it") == ["I can't get the milk back out. Nobody can."]
  expect session.hear("add a chopped onion")[0].starts_with("[5]")
  expect session.hear("strain the sauce into a bowl")
    == ["I can't get the milk back out. Nobody can."]
  expect session.kitchen.ledger.portions.all(each => session.kitchen.name(each.place) == "the pan")
}

test "a blended soup loses its stock if I pour that off, or strain its pieces into a bowl" {
  ending = each("pour off the stock", "add peas / drain the soup into a bowl")
  expect food.names(after("{blended_soup} / {ending}").kitchen.ledger.at(:bin)) == "stock"
}

test "custard that's strained before it's cooked keeps its milk" {
  lines = "whisk 3 eggs, sugar and 500 ml milk / strain the custard into a pot / thicken it"
  expect verdict(after(lines)) == Verdict { dish: "CUSTARD", stars: 5, complaints: 0 }
}

test "straining a blended soup into nothing doesn't bin its stock" {
  var session = after(
    "{roast} / simmer 2 chopped carrots in 500 ml stock / turn it down to 160 / blend the soup"
  )
  expect session.hear("strain it") == ["I can't get the stock back out. Nobody can."]
  expect look(session) == [
    "- In the tin, in the oven at 160°C: 500 g chicken (browned).",
    "- In the pot, over low heat: 2 carrots (mashed, cooked); 500 ml stock.",
  ]
}
