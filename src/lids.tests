// Tries the covers that are only mentioned in passing.
import ./meals { after, blame, check_refused, check_same_answer, covered, look }

test "passata only reduces once its lid is off" {
  start = "put 400 ml passata in a pot / put a lid on / simmer for 1 hour"
  expect look(after(start)) == ["- In the pot, over low heat, covered: 400 ml passata."]

  session = after("{start} / take the lid off / simmer uncovered for 15 minutes")
  expect look(session) == ["- In the pot, over low heat: 400 ml passata (reduced)."]
  expect session.entries[4].story == ["The passata thickens and reduces."]
  expect blame(session).is_empty()
}

const jobs = [
  "simmer * for 5 minutes",
  "simmer it, *, until tender",
  "*, boil it",
  "cook * on medium",
  "cook on medium *",
  "fry it * in a pan",
  "bake at 180 * for an hour",
  "put it in the oven *",
  "leave it * in the oven",
  "leave * for 5 minutes",
  "let it rest *",
  "let it cool *",
  "chill * overnight",
  "put it * in the fridge",
  "leave to rise * for an hour",
  "set it aside *",
  "turn it up * for a minute",
  "pour the stock into a pan on high *",
]

test "he sees to the cover first, in the same step, and that's never wasted effort" {
  (job, was_on) = (each(jobs), each(false, true))
  start = after("simmer carrots in stock for a minute / {if was_on { "cover" } else { "taste" }}")
  for (is_on, plain, wordings) in [
    (true, "covered", ["with the lid on", "with a lid on it", "tightly covered with foil"]),
    (false, "uncovered", ["with the lid off", "with the foil off", "with lid off"]),
  ] {
    var session = copy start
    _ = session.hear(job.replace("*", plain))
    expect session.entries.size == 3 and session.chef.times_troubled(:pointless) == 0
    latest = session.kitchen.ledger.portions.max_by(each => each.placed_by) else panic("no food")
    expect session.kitchen.is_covered(latest.place) == is_on
    for words in wordings {
      check_same_answer(start, job.replace("*", words), job.replace("*", plain))
    }
  }
}

test "the step only tells of covering or uncovering if he did it" {
  session = after(
    "simmer stock, covered, for 1 minute / simmer it covered for 1 minute / rest it uncovered"
      + " / rest it uncovered"
  )
  expect session.entries.map(entry => entry.deed) == [
    "cover the pot, then simmer 500 ml stock in the pot over low heat for 1 minute, covered",
    "simmer the stock in the pot over low heat for 1 minute, covered",
    "uncover the pot, then rest the stock in the pot off the heat for 5 minutes",
    "rest the stock in the pot for 5 minutes",
  ]
}

test "he refuses a cover in passing with any other job, and food is no cover" {
  start = after("roast chicken for a minute")
  for line in [
    "chop it covered",
    "stir with the lid on",
    "add salt, covered",
    "serve uncovered",
    "covered",
    "bin it covered",
    "put it in the bin in the fridge, covered",
    "cover it uncovered",
    "preheat the oven to 200, covered",
    "turn it down to 160 with the lid on",
    "bake it covered for 10 minutes and uncovered for 5 minutes",
    "bake it covered with cheese",
    "bake it covered in 100 g grated cheese",
    "leave it on foil",
  ] {
    check_refused(start, line)
  }
}

test "the lid's \"on\" takes nothing out of the oven" {
  session = after("roast chicken for a minute / set it to low for a minute with the lid on")
  expect look(session) == ["- In the tin, in the oven at 150°C, covered: 200 g chicken."]
}

test "\"the covered pot\" says which pot" {
  start = after("put rice in a pot / cover / put peas in another pot")
  check_same_answer(start, "add water to the covered pot", "add water to pot 1")
  check_refused(start, "chill the covered bowl")
  expect covered(after("simmer rice and water in a covered pot")) == "the pot"
}
