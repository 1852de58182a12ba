// Which words end the meal, and what then reaches the plate.
import ../food
import ../helpers/conversations { FewLines, Food, Jumble, Opening, after_any, jumbled }
import ../helpers/meals { Verdict, after, blame, check_refused, check_same_answer, verdict }

test "finishing in the oven, or with butter, doesn't end the meal" {
  var session =
    after("fry 2 steaks with salt for 2 minutes / finish in the oven at 200 for 10 minutes")
  expect not session.is_over
  expect session.entries[1].deed.ends_with("in the pan in the oven at 200°C for 10 minutes")

  for line in ["rest for 5 minutes", "finish with 15 g butter"] { _ = session.hear(line) }
  expect session.entries[3].deed == "put 15 g butter in the pan"

  answer = session.hear("I'm done").join("\n")
  expect answer.starts_with("[5]") and answer.contains(": BAKED BEEF.")
  expect answer.contains("(4 of 5)") and blame(session).is_empty()
}

test "asking whether it's done doesn't end the meal" {
  var session = after("fry 200 g chicken with salt for 1 minute")
  for line in ["is it done?", "done?", "well done"] { check_refused(session, line) }

  _ = session.hear("fry for 10 minutes")
  answer = session.hear("done").join("\n")
  expect answer.starts_with("[3]") and answer.contains(": FRIED CHICKEN.")
  expect answer.contains("(4 of 5)") and blame(session).is_empty()
}

const ending_words: List<Text> = ["finish", "finished", "done"]
const frying = "fry 200 g chicken with salt for 1 minute"

test "as a whole instruction, each word serves, unless it's in a question" {
  sign_off = "{each("", "I'm", "we’re", "It's", "all")} {each(ending_words)}"
  start = after(frying)
  for line in ["*", "*!", "plate it, then *", "plate it and *", "taste it? *.", "*. Taste it?"] {
    check_same_answer(start, line.replace("*", sign_off), line.replace("*", "serve"))
  }

  for line in ["*?", "* ?", "*!?", "*...?", "*, then?", "plate it and *?", "* and cool?"] {
    check_refused(start, line.replace("*", sign_off))
  }
}

test "with any other words, they never end the meal" (opening: Opening, jumble: Jumble) {
  start = after(opening.line)
  others = jumbled(jumble).words().map(word => "{word}")
  if others.any(word => word is "serve" | "quit" | "exit" | "thats") { return }

  for word in ending_words {
    for first in 0..others.size {
      for at in first..=others.size {
        line = (others[first..at] + [word] + others[at..]).join(" ")
        var session = copy start
        _ = session.hear(line)
        has_sign_off = line.split_text("and").any(each => {
          each.words().list() is [only] | ["im" | "were" | "its" | "all", only]
            and ending_words.has(only)
        })

        expect (line, session.is_over and not has_sign_off) == (line, false)
      }
    }
  }
}

test "finishing food in the oven is putting it there, and with food is adding it" (
  opening: Opening,
  lines: FewLines,
  food: Food,
) {
  var start = after_any(opening.line, lines)

  for place in ["in the oven", "in a low oven, covered", "in the oven at 200 for 10 minutes"] {
    if food is :the_oven | :the_heat { break }
    check_same_answer(start, "finish {food.words} {place}", "put {food.words} {place}")
  }

  if food is :nothing | :the_pan | :the_oven | :the_heat {
    check_refused(start, "finish with {food.words}")
  } else {
    check_same_answer(start, "finish with {food.words}", "add {food.words}")
    check_same_answer(start, "finish the pasta with {food.words}", "add {food.words} to the pasta")
  }
}

test "finishing with food on a heat takes the dish along" {
  line = each("finish in the oven with butter", "finish it off with butter over low heat")
  expect after("{frying} / {line}").kitchen.ledger.ids_by_place().size == 1
}

test "he refuses any other use of them" {
  start = after(frying)
  for word in ending_words {
    for line in [
      "* it",
      "* the chicken",
      "well *",
      "ok, *",
      "is it *",
      "let it *",
      "fry 2 steaks, well *",
      "* in the pan",
      "* on the hob",
      "* in the fridge",
      "* at 200",
      "* for 5 minutes",
      "* the oven",
      "* out of the oven",
      "* in an oven dish",
      "* with a whisk",
      "* with the lid on",
      "* it with",
      "I'm * with the chicken",
      "to *, add parsley",
    ] {
      check_refused(start, line.replace("*", word))
    }
  }

  check_refused(start, "{each("done", "finished")} {each("with the butter", "in the oven")}")
}

test "after until, they never end the meal" {
  start = after(frying)
  for line in [
    "fry until *",
    "fry until it's *?",
    "fry until the chicken is well *",
    "until *, fry",
  ] {
    check_same_answer(start, line.replace("*", "done"), line.replace("*", "cooked"))
    check_refused(start, line.replace("*", "finished"))
  }

  var session = copy start
  goal = each("golden", "golden on top", "cooked through")
  _ = session.hear("fry until {goal} and {each("", "it's", "all")} {each("done", "finished")}")
  expect not session.is_over
}

test "soup or porridge that's served in a bowl is on the plate" {
  (lines, serving, dish) = each(
    ("simmer 2 chopped carrots in 500 ml stock / blend it", "serve it in a bowl", "CARROT SOUP"),
    (
      "simmer 50 g oats in 300 ml milk for 8 minutes",
      "serve in a bowl with honey",
      "PORRIDGE WITH HONEY",
    ),
  )
  expect verdict(after(lines), serving) == Verdict { dish, stars: 4, complaints: 0 }
  expect after("{lines} / {serving}").kitchen.ledger.portions.all(each => each.place == :plate)
}

test "he serves the food that I name from the vessel that I name, if it's there" {
  start = "put 2 apples in a bowl / put 3 apples in a pan / chop a banana"
  (line, served) = each(
    ("serve the apples in the bowl", "2 apples"),
    ("serve the apples in bowl 1 with the banana and honey", "2 apples, 1 banana and 20 g honey"),
    ("serve the apples in a clean bowl", "3 apples"),
    ("serve the apples on the board", "3 apples"),
    ("serve the apples from the pan in the bowl", "3 apples"),
    ("serve it in the bowl", "1 banana"),
  )
  expect food.measures(after("{start} / {line}").kitchen.ledger.at(:plate)) == served
}

test "a vessel that I serve in makes no difference" (opening: Opening, lines: FewLines) {
  var start = after_any(opening.line, lines)

  for vessel in [
    "in a bowl", "on a board", "in the dish", "in the pot", "in pan 1", "in an oven dish",
  ] {
    for line in [
      "serve *",
      "serve it *",
      "* serve them",
      "serve everything *",
      "serve * with honey",
      "serve half of it with honey *",
      "serve * on toast",
      "serve it * and an apple *",
    ] {
      check_same_answer(start, line.replace("*", vessel), line.replace("*", ""))
    }
  }
}

test "whatever I serve dinner in, on or with, all of it reaches the plate" {
  place = each(
    "in a bowl",
    "in the pan",
    "in the other pot",
    "on a plate",
    "on toast",
    "in a bowl of stock",
  )
  line = each("serve *", "serve it *", "serve the eggs *", "serve * with salt")
  portions =
    after("fry 2 eggs / turn off the heat / {line.replace("*", place)}").kitchen.ledger.portions
  expect portions.all(each => each.place == :plate)
}

test "what I serve over \"it\" reaches the plate, and so does that" {
  start = each("fry 2 eggs / put cream in a bowl", "put cream in a bowl / fry 2 eggs")
  line = each(
    "serve the cream over it",
    "serve the cream on them in a bowl",
    "serve everything with salt on it",
  )
  expect after("{start} / {line}").kitchen.ledger.portions.all(each => each.place == :plate)
}
