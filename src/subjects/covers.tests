// Covering and uncovering, as instructions and in passing.
import ../doing/kitchen { Heat }
import ../doing/ledger { Place }
import ../helpers/conversations { FewLines, Food, Opening, after_any }
import ../helpers/meals {
  Verdict, after, blame, check_refused, check_same_answer, covered, deeds, last_deed, look,
  seconds_for, verdict,
}
import ../pantry { Ingredient }
import ../session { Session }

test "he covers what I name, or else the latest food" {
  (line, expected) = each(
    ("cover", "the bowl"),
    ("cover it", "the bowl"),
    ("cover it up", "the bowl"),
    ("cover the pot", "the pot"),
    ("cover the rice", "the pot"),
    ("cover the water", "the pot"),
    ("cover the pot of rice", "the pot"),
    ("cover the rice in the pot", "the pot"),
    ("cover it on the hob", "the pot"),
    ("cover the onion", "the board"),
    ("cover the board", "the board"),
    ("cover the plate", "the plate"),
    ("cover a tin", "the tin"),
    ("take a pan / cover it", "the pan"),
    ("bin it / cover it", "the board"),
  )
  session = after("simmer rice in water for a minute / chop an onion / take milk / {line}")
  expect covered(session) == expected and last_deed(session) == "cover {expected}"
  expect session.chef.times_troubled(:pointless) == 0
}

test "he uncovers what I name, or else the latest thing that's covered" {
  start = "put rice in a pot / cover / put peas in a pan / cover / put milk in another pot"
  expect covered(after("{start} / uncover {each("", "it", "them", "the peas")}")) == "pot 1"
  expect covered(after("{start} / uncover {each("the rice", "the pot", "pot 1")}")) == "the pan"
}

test "covering what's covered, or uncovering what isn't, is wasted effort" {
  (line, deed) =
    each(("cover the pot", "try to cover the pot"), ("uncover the milk", "try to uncover the bowl"))
  session = after("put rice in a pot / cover / take milk / {line}")
  expect blame(session) == [(:pointless, 4)] and session.entries[3].deed == deed
  expect covered(session) == "the pot"
}

test "he refuses to cover the bin, or to move or heat food to cover it" {
  start = after("put rice in a pot / chop an onion / bin 5 g salt")
  verb = each("cover", "uncover")
  for rest in [
    "the bin",
    "the pan",
    "pan",
    "the peas",
    "200 g rice",
    "half the rice",
    "everything",
    "the pot and the board",
    "the rice and the onion",
    "the onion in the pot",
    "the pot on low",
    "the pot at 180",
    "it in the oven",
    "it in the fridge",
    "the pot off the heat",
  ] {
    check_refused(start, "{verb} {rest}")
  }

  check_refused(Session.new(), verb)
}

const lids = [
  "a lid", "the lid", "foil", "the tin foil", "cling film", "a clean tea towel", "a cover",
]

test "every cover acts alike, however it's put on" {
  start = after("roast a chicken for a minute / simmer rice in water for a minute")
  lid = each(lids)
  for wording in ["cover with *", "cover loosely with *", "put * on", "put on *", "put * back"] {
    check_same_answer(start, wording.replace("*", lid), "cover")
  }

  for name in ["it", "the chicken", "the tin", "the chicken in the oven", "the plate", "the bin"] {
    for wording in ["cover # with *", "cover # in *", "put * on #", "place * over #"] {
      check_same_answer(start, wording.replace("*", lid).replace("#", name), "cover {name}")
    }
  }
}

test "every cover acts alike, however it's taken off" {
  start = after("roast a chicken for a minute / cover / simmer rice in water for a minute / cover")
  lid = each(lids)
  for wording in ["take * off", "take off *", "remove *", "carefully lift *"] {
    check_same_answer(start, wording.replace("*", lid), "uncover the pot")
  }

  for name in ["it", "the chicken", "the water", "the tin", "the pot of rice", "the plate"] {
    for wording in ["take * off #", "remove * from #", "remove * on #"] {
      check_same_answer(start, wording.replace("*", lid).replace("#", name), "uncover {name}")
    }
  }
}

test "he refuses any other use of a cover, and never does it to the food" {
  start = after("grate cheese / simmer rice in water for a minute / cover")
  for line in [
    "bin the foil",
    "put the foil in the bin",
    "put the lid away",
    "put foil in the pot",
    "put it on foil",
    "place on a tea towel",
    "chop the lid",
    "take a lid",
    "add water to cover",
    "cover with foil and the cheese",
    "cover with water and a lid",
    "cover it in oil with foil",
    "remove the lid and the rice",
  ] {
    check_refused(start, line)
  }
}

test "covering with food still adds it" {
  start = after("grate cheese / put 2 chopped potatoes in a pot")
  for rest in [
    "with water",
    "it with the cheese",
    "the pot with 100 ml milk",
    "the potatoes in flour",
    "in oil",
    "2 carrots with water",
    "the cheese in a pan of water",
  ] {
    check_same_answer(start, "cover {rest}", "coat {rest}")
  }
}

test "merely covering or uncovering moves no food and changes no heat" (
  opening: Opening,
  lines: FewLines,
  food: Food,
) {
  var start = after_any(opening.line, lines)

  for ending in ["", "in the oven", "on the hob", "from the pot", "off the heat", "on high"] {
    var session = copy start
    for verb in ["cover", "uncover"] {
      _ = session.hear("{verb} {food.words} {ending}")
      expect whereabouts(session) == whereabouts(start)
    }
  }
}

fn whereabouts(session: Session) -> (List<(Place, Int)>, List<Heat>, Int) {
  kitchen = session.kitchen
  (
    kitchen.ledger.portions.map(each => (each.place, Int(each.amount))),
    kitchen.stations.map((_, station) => station.heat),
    kitchen.oven,
  )
}

test "a cover stays on while he works on the food" {
  line = each(
    "add salt",
    "stir it",
    "taste it",
    "drain it",
    "plate the carrots",
    "put half of it in a bowl",
    "put it in the oven",
    "serve half of it",
  )
  expect covered(after("put 2 carrots and water in a pot / cover / {line}")) == "the pot"
}

test "a cover comes off when its vessel is emptied or it's served, and the step says so" {
  (lines, place) = each(
    ("cover / pour it into a pan", "the pot"),
    ("cover / bin it", "the pot"),
    ("cover / drain it", "the pot"),
    ("cover / serve", "the pot"),
    ("plate it / cover / put it in a bowl", "the plate"),
    ("plate it / cover / serve", "the plate"),
    ("cover the plate / serve the stock", "the plate"),
  )
  session = after("put stock in a pot / {lines}")
  expect covered(session) == ""
  expect session.entries.last()?.story.join(" ") == "The cover comes off {place}."
}

test "look says what's covered" {
  expect look(after("plate an apple / cover / put rice in a pot on low / cover / take milk")) == [
    "- In the pot, over low heat, covered: 150 g rice.",
    "- In the bowl: 250 ml milk.",
    "- On the plate, covered: 1 apple.",
  ]
}

test "uncovering food on a heat answers for a burn, and merely covering it doesn't" {
  (lines, culprit) = each(("cover", 1), ("cover / uncover", 3), ("cover it for a minute", 2))
  session =
    after("{each("fry", "bake")} a potato for a minute / {lines} / chill 100 ml milk for 6 hours")
  expect blame(session) == [(:burnt, culprit)]
}

const stew = "put 500 g chopped beef, 2 chopped carrots and 500 ml stock in a pot"

test "a covered stew doesn't dry out in two hours" {
  (cooking, steps) = each(
    ("cover and simmer for 2 hours", 4),
    ("simmer, covered, for 2 hours", 3),
    ("simmer for 2 hours with the lid on", 3),
  )
  session = after("{stew} / {cooking}")
  expect look(session) == [
    "- In the pot, over low heat, covered: 500 g beef (chopped, cooked);"
      + " 2 carrots (chopped, cooked); 500 ml stock.",
  ]
  expect session.entries.size + 1 == steps
  expect verdict(session) == Verdict { dish: "BEEF AND CARROT STEW", stars: 4, complaints: 0 }
}

test "a chicken cooks through under foil, and browns once that's off" {
  start = "put a chicken in a tin / cover with foil / roast at 190 for 1 hour"
  expect look(after(start))
    == ["- In the tin, in the oven at 190°C, covered: 1400 g chicken (cooked)."]
  expect look(after("{start} / remove the foil / roast for 25 minutes"))
    == ["- In the tin, in the oven at 190°C: 1400 g chicken (browned)."]
  expect blame(after("{start} / remove the foil / chill 100 ml milk for 3 hours")) == [(:burnt, 4)]
}

test "dough rises under a tea towel, and water is no cover" {
  session = after(
    "mix 500 g flour, 7 g yeast, 10 g salt and 300 ml water / put it in a tin"
      + " / cover with a tea towel and leave to rise for an hour"
      + " / put 2 chopped potatoes in a pot / cover with water"
  )
  check_refused(session, "cover the bin")
  expect session.entries[3].story == ["The dough rises."] and blame(session).is_empty()
  expect look(session)[0].starts_with("- In the tin, covered: the dough")
  expect look(session)[1] == "- In the pot: 2 potatoes (chopped); 500 ml water."
}

test "steps say when food cooks under a cover" {
  session = after("{stew} / cover / simmer for a minute / add salt / wait a minute")
  expect session.entries[2].deed.ends_with("over low heat for 1 minute, covered")
  expect session.entries[3].story.is_empty()
  expect session.entries[4].story == ["The food in the pot cooks on, covered."]
}

// A taste takes as long as covering does, and a gram of beef doesn't cool the pan.
test "under a cover, drying takes four times as long, browning twice, and all else no longer" {
  (start, line, open, closed) = each(
    ("put 960 ml boiling stock in a pot", "reduce it", 1200, 4800),
    ("heat a pan / add 1 g beef", "brown it", 230, 470),
    ("heat a pan / add 1 g beef", "fry it until burnt", 710, 1430),
    ("heat a pan / add 1 g beef", "fry it", 230, 230),
    ("put a litre of water in a pot", "boil it", 140, 140),
    ("put a litre of boiling water in a pot", "cool it", 260, 260),
    ("mix 500 g flour, yeast and 300 ml water", "let it rise", 1780, 1780),
  )
  expect (seconds_for("{start} / taste / {line}"), seconds_for("{start} / cover / {line}"))
    == (open, closed)
}

table Setting | words: Str {
  low         | "on low"
  medium      | "on medium"
  high        | "on high"
  slow_oven   | "in the oven at 130"
  hot_oven    | "in the oven at 240"
}

type Grams = Int where 1 <= it <= 2000
type Filling = List<(Ingredient, Grams)> where 1 <= it.size <= 4

test "covered food never dries out or burns sooner, unless it boils over" (
  filling: Filling,
  setting: Setting,
  is_mixed: Bool,
) {
  listing = filling.map(((ingredient, grams)) => "{grams} g {ingredient.label}").join(" and ")
  start = "{if is_mixed { "mix" } else { "put" }} {listing} in a pot / put it {setting.words}"
  var open = after("{start} / taste"), closed = after("{start} / cover")
  for minutes in [1, 2, 3, 5, 10, 20, 40, 80, 160] {
    _ = open.hear("wait {minutes} minutes")
    _ = closed.hear("wait {minutes} minutes")
    if closed.chef.times_troubled(:boiled_over) > 0 { return }

    for id, portion in closed.kitchen.ledger.portions {
      twin = open.kitchen.ledger.portions[id]
      expect portion.progress.drying <= twin.progress.drying
      expect twin.has(:burnt) or not portion.has(:burnt)
    }
  }
}

const soup = "put 2 chopped carrots and 500 ml stock in a bowl"

test "a covered bowl is simmered in a covered pot" {
  start = "{soup} / cover and simmer for 10 minutes / add salt"
  expect look(after(start)) == [
    "- In the pot, over low heat, covered: 2 carrots (chopped, cooked); 500 ml stock; 2 g salt.",
  ]

  session = after("{start} / cover it / pour the soup into a pan / uncover it")
  expect blame(session) == [(:pointless, 5), (:pointless, 7)] and covered(session) == ""
}

test "a cover only follows all its food, at once, to a vessel that he chooses to cook or chill it in" {
  (lines, expected) = each(
    ("cover / bake for a minute", "the tin"),
    ("cover / put it in the oven", "the tin"),
    ("cover / put it on low heat", "the pot"),
    ("cover / simmer the bowl", "the pot"),
    ("cover / cover / simmer it with peas", "the pot"),
    ("plate it / cover / chill it", "bowl 2"),
    ("heat oil / chop an onion / cover / fry it", "the pan"),
    ("cover / add salt / simmer", ""),
    ("cover / simmer uncovered", ""),
    ("rest it covered / simmer", ""),
    ("cover / simmer it in a pot", ""),
    ("heat oil / chop an onion / cover / fry it in the oil", ""),
    ("cover / simmer half of it", "the bowl"),
    ("cover / fry the carrots", "the bowl"),
    ("cover / simmer 100 ml milk", "the bowl"),
    ("fry beef / cover / set it aside", ""),
  )
  expect covered(after("{soup} / {lines}")) == expected
}

test "a look or a refusal doesn't come between covering and cooking" {
  var session = after("{soup} / cover")
  for line in ["look", "stir pot 9", "simmer"] { _ = session.hear(line) }
  expect covered(session) == "the pot"
}

test "passata only reduces once its lid is off" {
  start = "put 400 ml passata in a pot / put a lid on / simmer for 1 hour"
  expect look(after(start)) == ["- In the pot, over low heat, covered: 400 ml passata."]

  session = after("{start} / take the lid off / simmer uncovered for 15 minutes")
  expect look(session) == ["- In the pot, over low heat: 400 ml passata (reduced)."]
  expect session.entries[4].story == ["The passata thickens and reduces."]
  expect blame(session).is_empty()
}

const jobs = [
  "simmer * for 5 minutes",
  "simmer it, *, until tender",
  "*, boil it",
  "cook * on medium",
  "cook on medium *",
  "fry it * in a pan",
  "bake at 180 * for an hour",
  "put it in the oven *",
  "leave it * in the oven",
  "leave * for 5 minutes",
  "let it rest *",
  "let it cool *",
  "chill * overnight",
  "put it * in the fridge",
  "leave to rise * for an hour",
  "set it aside *",
  "turn it up * for a minute",
  "pour the stock into a pan on high *",
]

test "he sees to the cover first, in the same step, and that's never wasted effort" {
  (job, was_on) = (each(jobs), each(false, true))
  start = after("simmer carrots in stock for a minute / {if was_on { "cover" } else { "taste" }}")
  for (is_on, plain, wordings) in [
    (true, "covered", ["with the lid on", "with a lid on it", "tightly covered with foil"]),
    (false, "uncovered", ["with the lid off", "with the foil off", "with lid off"]),
  ] {
    var session = copy start
    _ = session.hear(job.replace("*", plain))
    expect session.entries.size == 3 and session.chef.times_troubled(:pointless) == 0
    latest = session.kitchen.ledger.portions.max_by(each => each.placed_by) else panic("no food")
    expect session.kitchen.is_covered(latest.place) == is_on
    for words in wordings {
      check_same_answer(start, job.replace("*", words), job.replace("*", plain))
    }
  }
}

test "the step only tells of covering or uncovering if he did it" {
  session = after(
    "simmer stock, covered, for 1 minute / simmer it covered for 1 minute / rest it uncovered"
      + " / rest it uncovered"
  )
  expect deeds(session) == [
    "cover the pot, then simmer 500 ml stock in the pot over low heat for 1 minute, covered",
    "simmer the stock in the pot over low heat for 1 minute, covered",
    "uncover the pot, then rest the stock in the pot off the heat for 5 minutes",
    "rest the stock in the pot for 5 minutes",
  ]
}

test "he refuses a cover in passing with any other job, and food is no cover" {
  start = after("roast chicken for a minute")
  for line in [
    "chop it covered",
    "stir with the lid on",
    "add salt, covered",
    "serve uncovered",
    "covered",
    "bin it covered",
    "put it in the bin in the fridge, covered",
    "cover it uncovered",
    "preheat the oven to 200, covered",
    "turn it down to 160 with the lid on",
    "bake it covered for 10 minutes and uncovered for 5 minutes",
    "bake it covered with cheese",
    "bake it covered in 100 g grated cheese",
    "leave it on foil",
  ] {
    check_refused(start, line)
  }
}

test "the lid's \"on\" takes nothing out of the oven" {
  session = after("roast chicken for a minute / set it to low for a minute with the lid on")
  expect look(session) == ["- In the tin, in the oven at 150°C, covered: 200 g chicken."]
}

test "\"the covered pot\" says which pot" {
  start = after("put rice in a pot / cover / put peas in another pot")
  check_same_answer(start, "add water to the covered pot", "add water to pot 1")
  check_refused(start, "chill the covered bowl")
  expect covered(after("simmer rice and water in a covered pot")) == "the pot"
}
