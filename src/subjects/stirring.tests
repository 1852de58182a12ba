// "Stirring" and "whisking", said in passing, and "stir it in".
import ../doing/ledger { Place }
import ../helpers/conversations { Ending, FewLines, Food, Opening, after_any }
import ../helpers/meals { Verdict, after, check_refused, check_same_answer, ending, look, verdict }
import ../helpers/steps { read_step }
import ../reading/vocabulary { Verb }
import ../session { Session }

test "flour and milk that are added while stirring make béchamel" {
  session = after(
    "melt 30 g butter in a pot / stirring constantly, add 30 g flour"
      + " / add 400 ml milk while whisking / simmer until thick"
  )
  expect session.entries[1..3].map(entry => entry.deed)
    == ["stir 30 g flour into the pot", "whisk 400 ml milk into the pot"]
  expect verdict(session) == Verdict { dish: "BÉCHAMEL", stars: 5, complaints: 0 }
  expect ending(session).contains("[5]")
}

test "oil that's poured in while whisking makes mayonnaise, but he can't chop while stirring" {
  check_refused(Session.new(), "chop an onion, stirring")

  session = after("put 2 egg yolks in a bowl / slowly pour in 200 ml oil, whisking constantly")
  expect verdict(session) == Verdict { dish: "MAYONNAISE", stars: 5, complaints: 0 }
  expect ending(session).contains("[3]")
}

// Whatever is at `place` has been mixed together.
fn is_stirred(session: Session, place: Place) -> Bool {
  contents = session.kitchen.ledger.at(place)
  contents.all(each => each.has(:mixed) or each.ingredient == contents[0].ingredient)
}

test "whatever the job, he stirs or whisks, or else refuses" (
  opening: Opening,
  lines: FewLines,
  food: Food,
  ending: Ending,
) {
  var start = after_any("{opening.line} / add pepper", lines)

  // Mashing and kneading are ways of stirring already.
  for verb in Verb.all.filter(each => each is not :mash | :knead) {
    var session = copy start
    line = "{verb.phrases.cut(',').0} {food.words} {ending.words}, stirring"
    _ = session.hear(line)
    [entry] = session.entries[start.entries.size..] else continue
    reading = read_step(entry.deed)
    says_so = reading.is_stirred or reading.phrases[0].verb is "stir" | "whisk"

    // A draining ends with the bin, though the food that he stirs stays behind.
    phrase = reading.phrases[0]
    place = if phrase.verb == "drain" { reading.sites().first() } else { phrase.place }
    has_stirred = place is some(site) and site != :bin and is_stirred(session, site)
    expect (line, says_so, has_stirred) == (line, true, true)
  }
}

fn whereabouts(session: Session) -> List<Place> {
  session.kitchen.ledger.portions.map(each => each.place).filter(place => place != :bin)
}

test "food that's stirred in goes where it would have without the stirring" (
  opening: Opening,
  lines: FewLines,
  food: Food,
) {
  var start = after_any(opening.line, lines)

  for verb in ["add", "pour", "pour in", "put"] {
    for place in ["", "in the pan", "into a bowl", "onto the plate", "over low heat"] {
      var stirred = copy start, plain = copy start
      line = "{verb} {food.words} {place}"
      _ = plain.hear(line)
      _ = stirred.hear("{line}, whisking")
      has_added = plain.kitchen.ledger.portions.any(
        each => each.placed_by > start.kitchen.step and each.place != :bin
      )
      if has_added {
        expect (line, whereabouts(stirred)) == (line, whereabouts(plain))
        expect read_step(stirred.entries[start.entries.size].deed).phrases[0].verb == "whisk"
      }
    }
  }
}

test "adding while stirring is stirring in, wherever the word comes" {
  (motion, verb) =
    each(("stirring", "stir"), ("whisking", "whisk"), ("whisking and stirring", "whisk"))
  food = each("30 g flour", "200 ml oil", "2 eggs", "salt", "a chopped onion for 2 minutes")
  start = after("heat 200 ml milk")
  for line in [
    "add %, *",
    "*, add %",
    "while * add %",
    "add, * gently, %",
    "pour % into the pot, *",
    "pour %, *, into the pot",
    "tip in % while *",
    "finish with %, *",
    "%, *",
  ] {
    check_same_answer(start, line.replace("%", food).replace("*", motion), "{verb} in {food}")
  }
}

test "after an and, the stirring belongs to the adding that follows it" {
  check_same_answer(
    Session.new(),
    "melt butter {each("and, stirring constantly,", "and while stirring")} add flour",
    "melt butter and stir in flour",
  )
}

test "he stirs while he cooks or waits, and mixes as the verb says" {
  (line, deed) = each(
    (
      "simmer for 1 minute, whisking",
      "simmer the milk in the pot over low heat for 1 minute, stirring",
    ),
    (
      "put it on low for 1 minute, stirring",
      "leave the milk in the pot over low heat for 1 minute, stirring",
    ),
    ("wait 1 minute, stirring", "leave the milk in the pot for 1 minute, stirring"),
    ("stir in sugar, whisking", "stir 50 g sugar into the pot"),
  )
  expect after("heat 200 ml milk / {line}").entries[1].deed == deed
}

test "he refuses to stir while he only turns a heat" {
  start = after(each("simmer 200 ml milk", "bake chicken for 10 minutes"))
  check_refused(
    start,
    "{each("turn it down to low", "turn it off", "set the oven to 200")}, stirring",
  )
}

const pasta = "boil 200 g pasta in salted water / drain / take it off the heat"
const butter = "melt 30 g butter in a pan"

test "a sauce stays in its pan as the flour and the milk are stirred in" {
  var session = after(
    "{pasta} / {butter} / add 30 g flour and stir it in / add 400 ml milk, whisking it in"
      + " / simmer until thick"
  )
  expect look(session)[..2] == [
    "- In the pot: 200 g pasta (cooked).",
    "- In the pan, over low heat: 30 g butter (melted); 30 g flour (cooked); 400 ml milk.",
  ]

  _ = session.hear("pour it over the pasta")
  expect verdict(session) == Verdict { dish: "PASTA WITH BÉCHAMEL", stars: 5, complaints: 0 }
  expect ending(session).contains("[10]")
}

test "eggs stay in their bowl as the sugar is whisked in" {
  session = after("{butter} / crack 2 eggs into a bowl / add 30 g sugar / whisk it in")
  expect look(session) == [
    "- In the pan, over low heat: 30 g butter (melted).",
    "- In the bowl: the beaten eggs, made of 2 eggs and 30 g sugar.",
  ]
}

test "flour that's by itself, or that I say where to stir, goes in the pan" {
  lines = each("stir it in", "add salt / stir it into the pan")
  session = after("{butter} / put 30 g flour in a bowl / {lines}")
  expect session.kitchen.ledger.portions.all(each => session.kitchen.name(each.place) == "the pan")
}

// The last instruction brought food to a bowl, pan, pot or tin that had some already.
fn has_added_to_food(before: Session, session: Session) -> Bool {
  session.kitchen.ledger.portions.any(each => {
    each.placed_by > before.kitchen.step
      and each.place is :vessel(vessel)
      and vessel.ware != :board
      and not before.kitchen.ledger.at(each.place).is_empty()
  })
}

fn check_moves_nothing(start: Session, line: Str) {
  var session = copy start
  expect session.hear(line)[0].starts_with("[")
  for id, portion in start.kitchen.ledger.portions {
    expect session.kitchen.ledger.portions[id].place == portion.place
  }
}

test "however food was added to other food, stirring it in is just stirring" (
  opening: Opening,
  lines: FewLines,
  food: Food,
  ending: Ending,
) {
  var start = after_any("put rice in a bowl / {opening.line}", lines)

  for verb in Verb.all {
    var session = copy start
    _ = session.hear("{verb.phrases.cut(',').0} {food.words} {ending.words}")
    [entry] = session.entries[start.entries.size..] else continue
    is_top_up = entry.deed.contains("another")
    if has_added_to_food(start, session) and not is_top_up {
      check_same_answer(session, "stir it in", "stir")
      check_moves_nothing(session, "stir it in")
    }
  }
}

test "so it is with every verb of mixing, and every wording" {
  start = after(
    each(
      "{pasta} / {butter} / add 30 g flour",
      "{butter} / put a chopped onion and flour in a bowl / crack 2 eggs into the bowl",
      "{butter} / put flour in a bowl / add milk to the bowl over low heat",
    )
  )
  for kind in [Verb.stir, :whisk, :knead, :mash] {
    for verb in kind.phrases.split_text(", ").filter(each => each != "cream") {
      for words in [
        "it in", "them in", "in", "it through", "them through", "through", "it all in",
      ] {
        check_same_answer(start, "{verb} {words}", verb)
      }
    }
  }

  check_same_answer(start, "cream it in", "cream it")
  for ending in ["gently", "for 2 minutes", "until smooth", "over high heat", "off the heat"] {
    check_same_answer(start, "stir it in {ending}", "stir {ending}")
  }
}

test "a look or a refusal is no instruction" {
  var session = after("{pasta} / {butter} / add 30 g flour")
  _ = session.hear(each("look", "add quinoa", "bin the chicken"))
  check_moves_nothing(session, "stir it in")
}

test "after anything else, or if I say where, he moves the food" {
  (lines, place) = each(
    ("{butter} / add flour / cook for 1 minute / stir it in", "the pot"),
    ("{butter} / add flour / stir it in / stir it in", "the pot"),
    ("{butter} / add flour / stir it into the pasta", "the pot"),
    ("{butter} / add flour / stir it through the pasta", "the pot"),
    ("{butter} / add flour, stirring it into the pot", "the pot"),
    ("{butter} / add flour, stirring it in the pot", "the pot"),
    ("{butter} / put flour and salt in a bowl / stir it in", "the pan"),
    ("{butter} / chop an onion / add salt to the onion / stir it in", "the pan"),
    ("{butter} / plate an onion / add salt to the plate / stir it in", "the pan"),
  )
  session = after("{pasta} / {lines}")
  moved = session.kitchen.ledger.portions.filter(
    each => each.placed_by == session.kitchen.step and each.came_from is not none
  )
  expect moved.map(each => session.kitchen.name(each.place)).first() == place
}

test "adding food, stirring it in, is adding it, stirring" (
  opening: Opening,
  lines: FewLines,
  food: Food,
  ending: Ending,
) {
  var start = after_any("put rice in a bowl / {opening.line}", lines)

  for line in [
    "add % @, *",
    "add %, * constantly @",
    "pour in % while * @",
    "throw in %, * and then wait",
    "tip out % into the pan, *",
    "season with %, *",
    "*, add % @",
    "melt butter and, *, add %",
  ] {
    job = line.replace("%", food.words).replace("@", ending.words)
    for (words, plain) in [("whisking it in", "whisking"), ("stirring them through", "stirring")] {
      check_same_answer(start, job.replace("*", words), job.replace("*", plain))
    }
  }
}

test "\"stop stirring\" doesn't take the pan off the heat" {
  var session = after("fry an onion")
  expect session.hear("stop stirring") == ["I have stopped. I only stir when I'm told to."]
}
