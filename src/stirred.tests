// "Stirring" and "whisking", said in passing.
import ./conversations { Ending, FewLines, Food, Line, Opening, after_any }
import ./ledger { Place }
import ./steps { read_step }
import ./vocabulary { Verb }
import ./meals { Verdict, after, check_refused, check_same_answer, ending, verdict }
import ./session { Session }

test "flour and milk that are added while stirring make béchamel" {
  session = after(
    "melt 30 g butter in a pot / stirring constantly, add 30 g flour"
      + " / add 400 ml milk while whisking / simmer until thick"
  )
  expect session.entries[1..3].map(entry => entry.deed)
    == ["stir 30 g flour into the pot", "whisk 400 ml milk into the pot"]
  expect verdict(session) == Verdict { dish: "BÉCHAMEL", stars: 5, complaints: 0 }
  expect ending(session).contains("[5]")
}

test "oil that's poured in while whisking makes mayonnaise, but he can't chop while stirring" {
  check_refused(Session.new(), "chop an onion, stirring")

  session = after("put 2 egg yolks in a bowl / slowly pour in 200 ml oil, whisking constantly")
  expect verdict(session) == Verdict { dish: "MAYONNAISE", stars: 5, complaints: 0 }
  expect ending(session).contains("[3]")
}

// Whatever is at `place` has been mixed together.
fn is_stirred(session: Session, place: Place) -> Bool {
  contents = session.kitchen.ledger.at(place)
  contents.all(each => each.has(:mixed) or each.ingredient == contents[0].ingredient)
}

test "whatever the job, he stirs or whisks, or else refuses" (
  opening: Opening,
  lines: FewLines,
  food: Food,
  ending: Ending,
) {
  var start = after_any("{opening.line} / add pepper", lines)

  // Mashing and kneading are ways of stirring already.
  for verb in Verb.all.filter(each => each is not :mash | :knead) {
    var session = copy start
    line = "{verb.phrases.cut(',').0} {food.words} {ending.words}, stirring"
    _ = session.hear(line)
    [entry] = session.entries[start.entries.size..] else continue
    reading = read_step(entry.deed)
    says_so = reading.is_stirred or reading.phrases[0].verb is "stir" | "whisk"

    // A draining ends with the bin, though the food that he stirs stays behind.
    phrase = reading.phrases[0]
    place = if phrase.verb == "drain" { reading.sites().first() } else { phrase.place }
    has_stirred = place is some(site) and site != :bin and is_stirred(session, site)
    expect (line, says_so, has_stirred) == (line, true, true)
  }
}

fn whereabouts(session: Session) -> List<Place> {
  session.kitchen.ledger.portions.map(each => each.place).filter(place => place != :bin)
}

test "food that's stirred in goes where it would have without the stirring" (
  opening: Opening,
  lines: FewLines,
  food: Food,
) {
  var start = after_any(opening.line, lines)

  for verb in ["add", "pour", "pour in", "put"] {
    for place in ["", "in the pan", "into a bowl", "onto the plate", "over low heat"] {
      var stirred = copy start, plain = copy start
      line = "{verb} {food.words} {place}"
      _ = plain.hear(line)
      _ = stirred.hear("{line}, whisking")
      has_added = plain.kitchen.ledger.portions.any(
        each => each.placed_by > start.kitchen.step and each.place != :bin
      )
      if has_added {
        expect (line, whereabouts(stirred)) == (line, whereabouts(plain))
        expect read_step(stirred.entries[start.entries.size].deed).phrases[0].verb == "whisk"
      }
    }
  }
}

test "adding while stirring is stirring in, wherever the word comes" {
  (motion, verb) =
    each(("stirring", "stir"), ("whisking", "whisk"), ("whisking and stirring", "whisk"))
  food = each("30 g flour", "200 ml oil", "2 eggs", "salt", "a chopped onion for 2 minutes")
  start = after("heat 200 ml milk")
  for line in [
    "add %, *",
    "*, add %",
    "while * add %",
    "add, * gently, %",
    "pour % into the pot, *",
    "pour %, *, into the pot",
    "tip in % while *",
    "finish with %, *",
    "%, *",
  ] {
    check_same_answer(start, line.replace("%", food).replace("*", motion), "{verb} in {food}")
  }
}

test "after an and, the stirring belongs to the adding that follows it" {
  check_same_answer(
    Session.new(),
    "melt butter {each("and, stirring constantly,", "and while stirring")} add flour",
    "melt butter and stir in flour",
  )
}

test "he stirs while he cooks or waits, and mixes as the verb says" {
  (line, deed) = each(
    (
      "simmer for 1 minute, whisking",
      "simmer the milk in the pot over low heat for 1 minute, stirring",
    ),
    (
      "put it on low for 1 minute, stirring",
      "leave the milk in the pot over low heat for 1 minute, stirring",
    ),
    ("wait 1 minute, stirring", "leave the milk in the pot for 1 minute, stirring"),
    ("stir in sugar, whisking", "stir 50 g sugar into the pot"),
  )
  expect after("heat 200 ml milk / {line}").entries[1].deed == deed
}

test "he refuses to stir while he only turns a heat" {
  start = after(each("simmer 200 ml milk", "bake chicken for 10 minutes"))
  check_refused(
    start,
    "{each("turn it down to low", "turn it off", "set the oven to 200")}, stirring",
  )
}
