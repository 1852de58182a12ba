// `lines` are separated by semicolons or line breaks. None of them may be refused.
fn cooked(lines: Str) -> Session {
  var session = Session.new()
  for line in lines.replace(";", "\n").lines() {
    answer = session.hear(line)
    expect answer[0].starts_with("[")
  }

  session
}

fn blame(lines: Str) -> List<(Trouble, Step)> {
  cooked(lines).chef.complaints.map(each => (each.trouble, each.cause))
}

test "a forgotten pan is blamed on the instruction that left it on the heat" {
  var session =
    cooked("put butter in a pan; turn the heat to high; mix 500 g flour and 300 ml water")
  expect session.hear("knead it for 10 minutes") == [
    "[4] I knead the dough in the bowl for 10 minutes. It turns springy."
      + " Meanwhile, in the pan, the butter browns and burns black.",
    "You have burnt the butter. I blame instruction 2, \"turn the heat to high\".",
    "(A muscle starts up in his jaw. The chef is irritable.)",
  ]
}

test "each kind of trouble points to its cause" {
  expect blame("fry an onion; add salt; cook it for an hour") == [(:burnt, 3)]
  expect blame("fry an onion; wait an hour") == [(:burnt, 2)]
  expect blame("add 2 eggs; add milk; whisk") == [(:shell, 1)]
  expect blame("add milk; add sugar; add lemon juice") == [(:curdled, 3)]
  expect blame("whisk 2 eggs and 300 ml milk; boil it") == [(:curdled, 2)]
  expect blame("put 30 g flour in a pot; add 500 ml milk; heat it") == [(:lumpy, 1)]
  expect blame("boil 200 g pasta in 3 litres of water for 30 minutes") == [(:overcooked, 1)]
  expect blame("chop an onion; throw it away") == [(:wasted, 2)]
  expect blame("chop an onion; chop it; chop it") == [(:pointless, 2), (:pointless, 3)]
}

test "binning what's ruined, or the cooking water, isn't waste" {
  expect blame("burn an onion; bin it") == [(:burnt, 1)]
  expect blame("boil 200 g pasta in 2 litres of water; drain it").is_empty()
}

test "each sauce can be stumbled on" {
  (lines, sauce) = each(
    (
      "melt butter; stir in 30 g flour; whisk in 400 ml milk; simmer until thick",
      dishes.Sauce.bechamel,
    ),
    (
      "melt butter; stir in 30 g flour; whisk in 400 ml milk and cheese; thicken it",
      dishes.Sauce.mornay,
    ),
    ("melt butter; stir in 30 g flour; stir in stock; simmer until thick", dishes.Sauce.gravy),
    ("whisk 3 yolks, sugar and milk; cook it gently until thick", dishes.Sauce.custard),
    ("melt chocolate; stir in cream", dishes.Sauce.ganache),
    ("brown 100 g sugar; stir in cream", dishes.Sauce.caramel),
    ("whisk 2 yolks; melt 100 g butter; whisk it into the yolks", dishes.Sauce.hollandaise),
    ("whisk a yolk and 150 ml oil", dishes.Sauce.mayonnaise),
    ("melt 100 g butter; whisk in 1 tbsp vinegar", dishes.Sauce.beurre_blanc),
    ("whisk 3 tbsp oil and 1 tbsp vinegar", dishes.Sauce.vinaigrette),
    ("fry an onion in oil; add 4 chopped tomatoes; cook until thick", dishes.Sauce.tomato),
    ("fry mushrooms; add cream; reduce it", dishes.Sauce.cream),
    ("sear a steak in butter; remove the steak; add wine to the pan; reduce it", dishes.Sauce.pan),
  )
  chef = cooked(lines).chef
  expect chef.sauces == [sauce] and chef.mood() == :won_over
}

test "a line stops at the first order that he can't follow" {
  var session = Session.new()
  expect session.hear("chop an onion, stir the soup and add salt") == [
    "[1] I chop 1 onion on the board.",
    "I stop at \"stir the soup\". What soup? I see no soup.",
  ]
  expect session.hear("look")
    == ["- On the board: 1 onion (chopped).", "(The chef is calm, for him.)"]
}
