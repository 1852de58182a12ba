// Tries every way of setting the oven, in generated kitchens.
import ./conversations { FewLines, Opening, check_same_answer, session_after, spoken }
import ./session { Session }
import ./vocabulary { Verb }

const settings: List<Text> = [
  "turn the oven down to 150",
  "turn down the oven to low",
  "turn the oven up to 150",
  "set the oven to 150",
  "preheat the oven to 150",
  "preheat to 150",
  "heat the oven to 150",
  "lower the oven to 302 degrees f",
  "reduce the oven to 150",
  "lower the heat to 150",
  "increase the heat to 150",
]

test "whenever he sets the oven for a time that I give, that time passes" (
  opening: Opening,
  lines: FewLines,
) {
  var start = session_after([opening.line])
  for line in lines { _ = start.hear(spoken(line)) }

  for verb in Verb.all {
    for rest in ["the oven to", "the heat to", "it down to", "to", "an apple at", "the tin at"] {
      var session = copy start
      line = "{verb.phrases.cut(',').0} {rest} 163 for 47 seconds"
      _ = session.hear(line)
      if session.kitchen.oven == 163 {
        expect (line, session.kitchen.seconds - start.kitchen.seconds) == (line, 47)
      }
    }
  }
}

test "setting the oven with a time or an until is like turning the latest food in it" {
  since = each("taste it", "chop an onion", "simmer stock", "put another tin in the oven")
  start = session_after(["bake a potato for a minute", "roast chicken for a minute", since])
  for setting in settings {
    for ending in ["for 20 minutes", "overnight", "until cooked", "until golden", "until thick"] {
      check_same_answer(start, "{setting} {ending}", "turn the chicken down to 150 {ending}")
    }
  }
}

test "setting an empty oven for a time moves nothing into it" {
  start = each("take a bowl", "chop an onion", "simmer stock", "put a tin in the oven")
  for setting in settings {
    waited = session_after([start, setting, "wait 20 minutes"]).kitchen
    kitchen = session_after([start, "{setting} for 20 minutes"]).kitchen
    expect (kitchen.ledger, kitchen.oven, kitchen.seconds) == (waited.ledger, 150, waited.seconds)
    check_same_answer(session_after([start]), "{setting} until cooked", setting)
  }
}

// In each, * is "heat" or another word for it.
const reductions: List<Text> = [
  "reduce the * to 160",
  "gently reduce * to 320 degrees f",
  "reduce the * down to 160",
  "reduce to 160",
  "lower the * to 160",
  "turn the * down to 160",
  "drop the * to 160",
  "bring the * down to 160",
]

fn check_reductions(start: Session) {
  for line in reductions {
    for dial in ["heat", "temperature", "oven", "oven temperature"] {
      for ending in ["", "for 2 minutes", "until hot"] {
        check_same_answer(
          start,
          "{line.replace("*", dial)} {ending}",
          "lower the heat to 160 {ending}",
        )
      }
    }
  }
}

test "reducing the heat to some degrees needs no food" { check_reductions(Session.new()) }

test "whatever came before, reducing the heat to some degrees is like lowering it" (
  opening: Opening,
  lines: FewLines,
) {
  var start = session_after([opening.line])
  for line in lines { _ = start.hear(spoken(line)) }
  check_reductions(start)
}

test "naming the food doesn't make reducing the heat move it to the oven" {
  start = each("simmer stock", "roast chicken. simmer stock", "simmer stock. roast chicken")
  verb = each("reduce", "lower", "turn down", "drop")
  dial = each("the heat on the stock", "the temperature of the pot", "the stock temperature")
  for ending in ["", "for 2 minutes"] {
    check_same_answer(
      session_after([start]),
      "{verb} {dial} to 160 {ending}",
      "lower the heat to 160 {ending}",
    )
  }
}
