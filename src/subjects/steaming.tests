// Tries steaming.
import ../help
import ../helpers/meals {
  Verdict, after, blame, check_refused, check_same_answer, covered, look, verdict,
}
import ../pantry { Ingredient }
import ../session { Session }

test "he steams carrots in one step" {
  check_refused(Session.new(), "steam 200 ml milk")

  session = after("steam 2 chopped carrots / add salt")
  expect session.entries[0].deed
    == "cover the pot, then steam 2 carrots (chopped) and 500 ml water in the pot over low heat for"
      + " 8 minutes 40 seconds, then uncover the pot, take it off the heat and drain the water into the bin"
  expect look(session)
    == ["- In the pot: 2 carrots (chopped, cooked); 2 g salt.", "- In the bin: 500 ml water."]
  expect verdict(session) == Verdict { dish: "STEAMED CARROTS", stars: 3, complaints: 0 }
}

type Grams = Int where 1 <= it <= 10_000

test "steaming is simmering under a cover and then draining" (
  ingredient: Ingredient,
  grams: Grams,
) {
  pieces = "{grams} g {ingredient.label}"
  if ingredient == :egg { return }  // Simmering would crack it.
  if not ingredient.group.is_piece { return check_refused(Session.new(), "steam {pieces}") }

  for ending in ["", "for 3 minutes", "for 10 hours", "until tender", "until hot", "until golden"] {
    steamed = after("steam {pieces} {ending}")
    simmered = after("simmer {pieces} in water, covered, {ending}")
    expect steamed.kitchen.seconds == simmered.kitchen.seconds and blame(steamed) == blame(simmered)
    expect steamed.kitchen.ledger.measured == simmered.kitchen.ledger.measured

    portion = steamed.kitchen.ledger.portions[0]
    expect portion.progress == simmered.kitchen.ledger.portions[0].progress
    expect portion.has(:steamed) == portion.has(:boiled) and portion.progress.browning == 0
    expect ending != "" or portion.has(:steamed) or ingredient.cooks == 0
    expect steamed.kitchen.station(portion.place).heat == :off and covered(steamed) == ""
  }
}

test "only food that cooks through in the steam is named for it" {
  (lines, name) = each(
    ("steam fish with salt", "STEAMED FISH"),
    ("steam 2 eggs", "STEAMED EGGS"),
    ("peel and steam 2 potatoes", "STEAMED POTATOES"),
    ("rub fish with oil and pepper / let it steam", "STEAMED FISH"),
    ("boil 2 potatoes in water for a minute / steam them", "STEAMED POTATOES"),
    ("steam peas / fry beef / add the steamed peas", "FRIED BEEF AND STEAMED PEAS"),
    ("boil 2 potatoes in water / steam them", "BOILED POTATOES"),
    ("steam 2 potatoes for 5 minutes / boil them in water / drain", "BOILED POTATOES"),
    ("simmer peas in water for 1 second / steam fish / plate the peas", "BOILED PEAS"),
    ("knead 200 g flour and 100 ml water / roll it into balls / steam them", "DUMPLINGS"),
  )
  expect verdict(after(lines)).dish == name
}

test "he refuses to steam what isn't in pieces" {
  start = each(
    "take flour",
    "take butter",
    "take salt",
    "crack 2 eggs",
    "beat 2 eggs",
    "melt cheese",
    "mix 100 g flour, 2 eggs and 300 ml milk",
    "knead 200 g flour and 100 ml water",
    "steam potatoes / mash them",
    "simmer carrots in stock",
    "take a pot",
  )
  check_refused(after(start), each("steam", "steam it", "steam everything"))
}

test "he refuses to steam with a liquid, a level or degrees" {
  start = after("boil water / chop 2 carrots")
  for ending in [
    "in water",
    "over the water",
    "in a pot of salted water",
    "with 100 ml stock",
    "and oil",
    "with soy sauce",
    "on low",
    "over medium heat",
    "on high",
    "at 100",
    "in the oven",
    "off the heat",
    "uncovered",
    "in the bin",
  ] {
    check_refused(start, "steam the carrots {ending}")
  }

  check_refused(start, "let the steam out")
}

test "he takes a clean pot, whatever vessel I name" {
  start = after("put 2 carrots in a pot / heat a pan / put peas in a bowl")
  for rest in [
    "the pot",
    "it in the pot",
    "the carrots in the pan",
    "the carrots in a pot",
    "the carrots gently",
    "the carrots, covered",
    "the carrots on the hob",
  ] {
    check_same_answer(start, "steam {rest}", "steam the carrots")
  }

  expect look(after("put 2 carrots in a pot / steam them"))[0] == "- In pot 2: 2 carrots (cooked)."
}

test "he doesn't drain what has become a sauce" {
  session = after("steam 4 chopped tomatoes until thick")
  expect session.chef.sauces == [:tomato] and session.kitchen.ledger.at(:bin).is_empty()
  expect session.entries[0].deed.ends_with("then uncover the pot and take it off the heat")
}

test "he follows the example that help gives" {
  example = help.instructions().first_where(line => line.contains("steam")) else panic("no example")
  expect blame(after("put beef and stock in a pot / {example.trim_prefix("- ")}")).is_empty()
}
