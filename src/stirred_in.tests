// "Stir it in", straight after food is added.
import ./conversations { Ending, FewLines, Food, Opening, after_any }
import ./meals { Verdict, after, check_same_answer, ending, look, verdict }
import ./session { Session }
import ./vocabulary { Verb }

const pasta = "boil 200 g pasta in salted water / drain / take it off the heat"
const butter = "melt 30 g butter in a pan"

test "a sauce stays in its pan as the flour and the milk are stirred in" {
  var session = after(
    "{pasta} / {butter} / add 30 g flour and stir it in / add 400 ml milk, whisking it in"
      + " / simmer until thick"
  )
  expect look(session)[..2] == [
    "- In the pot: 200 g pasta (cooked).",
    "- In the pan, over low heat: 30 g butter (melted); 30 g flour (cooked); 400 ml milk.",
  ]

  _ = session.hear("pour it over the pasta")
  expect verdict(session) == Verdict { dish: "PASTA WITH BÉCHAMEL", stars: 5, complaints: 0 }
  expect ending(session).contains("[10]")
}

test "eggs stay in their bowl as the sugar is whisked in" {
  session = after("{butter} / crack 2 eggs into a bowl / add 30 g sugar / whisk it in")
  expect look(session) == [
    "- In the pan, over low heat: 30 g butter (melted).",
    "- In the bowl: the beaten eggs, made of 2 eggs and 30 g sugar.",
  ]
}

test "flour that's by itself, or that I say where to stir, goes in the pan" {
  lines = each("stir it in", "add salt / stir it into the pan")
  session = after("{butter} / put 30 g flour in a bowl / {lines}")
  expect session.kitchen.ledger.portions.all(each => session.kitchen.name(each.place) == "the pan")
}

// The last instruction brought food to a bowl, pan, pot or tin that had some already.
fn has_added_to_food(before: Session, session: Session) -> Bool {
  session.kitchen.ledger.portions.any(each => {
    each.placed_by > before.kitchen.step
      and each.place is :vessel(vessel)
      and vessel.ware != :board
      and not before.kitchen.ledger.at(each.place).is_empty()
  })
}

fn check_moves_nothing(start: Session, line: Str) {
  var session = copy start
  expect session.hear(line)[0].starts_with("[")
  for id, portion in start.kitchen.ledger.portions {
    expect session.kitchen.ledger.portions[id].place == portion.place
  }
}

test "however food was added to other food, stirring it in is just stirring" (
  opening: Opening,
  lines: FewLines,
  food: Food,
  ending: Ending,
) {
  var start = after_any("put rice in a bowl / {opening.line}", lines)

  for verb in Verb.all {
    var session = copy start
    _ = session.hear("{verb.phrases.cut(',').0} {food.words} {ending.words}")
    [entry] = session.entries[start.entries.size..] else continue
    is_top_up = entry.deed.contains("another")
    if has_added_to_food(start, session) and not is_top_up {
      check_same_answer(session, "stir it in", "stir")
      check_moves_nothing(session, "stir it in")
    }
  }
}

test "so it is with every verb of mixing, and every wording" {
  start = after(
    each(
      "{pasta} / {butter} / add 30 g flour",
      "{butter} / put a chopped onion and flour in a bowl / crack 2 eggs into the bowl",
      "{butter} / put flour in a bowl / add milk to the bowl over low heat",
    )
  )
  for kind in [Verb.stir, :whisk, :knead, :mash] {
    for verb in kind.phrases.split_text(", ").filter(each => each != "cream") {
      for words in [
        "it in", "them in", "in", "it through", "them through", "through", "it all in",
      ] {
        check_same_answer(start, "{verb} {words}", verb)
      }
    }
  }

  check_same_answer(start, "cream it in", "cream it")
  for ending in ["gently", "for 2 minutes", "until smooth", "over high heat", "off the heat"] {
    check_same_answer(start, "stir it in {ending}", "stir {ending}")
  }
}

test "a look or a refusal is no instruction" {
  var session = after("{pasta} / {butter} / add 30 g flour")
  _ = session.hear(each("look", "add quinoa", "bin the chicken"))
  check_moves_nothing(session, "stir it in")
}

test "after anything else, or if I say where, he moves the food" {
  (lines, place) = each(
    ("{butter} / add flour / cook for 1 minute / stir it in", "the pot"),
    ("{butter} / add flour / stir it in / stir it in", "the pot"),
    ("{butter} / add flour / stir it into the pasta", "the pot"),
    ("{butter} / add flour / stir it through the pasta", "the pot"),
    ("{butter} / add flour, stirring it into the pot", "the pot"),
    ("{butter} / add flour, stirring it in the pot", "the pot"),
    ("{butter} / put flour and salt in a bowl / stir it in", "the pan"),
    ("{butter} / chop an onion / add salt to the onion / stir it in", "the pan"),
  )
  session = after("{pasta} / {lines}")
  moved = session.kitchen.ledger.portions.filter(
    each => each.placed_by == session.kitchen.step and each.came_from is not none
  )
  expect moved.map(each => session.kitchen.name(each.place)).first() == place
}

test "adding food, stirring it in, is adding it, stirring" (
  opening: Opening,
  lines: FewLines,
  food: Food,
  ending: Ending,
) {
  var start = after_any("put rice in a bowl / {opening.line}", lines)

  for line in [
    "add % @, *",
    "add %, * constantly @",
    "pour in % while * @",
    "throw in %, * and then wait",
    "tip out % into the pan, *",
    "season with %, *",
    "*, add % @",
    "melt butter and, *, add %",
  ] {
    job = line.replace("%", food.words).replace("@", ending.words)
    for (words, plain) in [("whisking it in", "whisking"), ("stirring them through", "stirring")] {
      check_same_answer(start, job.replace("*", words), job.replace("*", plain))
    }
  }
}
