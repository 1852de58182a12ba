// Tries every way of setting the oven, in generated kitchens.
import ./conversations { FewLines, Opening, check_same_answer, session_after, spoken }
import ./vocabulary { Verb }

const settings: List<Text> = [
  "turn the oven down to 150",
  "turn down the oven to low",
  "turn the oven up to 150",
  "set the oven to 150",
  "preheat the oven to 150",
  "preheat to 150",
  "heat the oven to 150",
  "lower the oven to 302 degrees f",
  "reduce the oven to 150",
  "lower the heat to 150",
  "increase the heat to 150",
]

test "whenever he sets the oven for a time that I give, that time passes" (
  opening: Opening,
  lines: FewLines,
) {
  var start = session_after([opening.line])
  for line in lines { _ = start.hear(spoken(line)) }

  for verb in Verb.all {
    for rest in ["the oven to", "the heat to", "it down to", "to", "an apple at", "the tin at"] {
      var session = copy start
      line = "{verb.phrases.cut(',').0} {rest} 163 for 47 seconds"
      _ = session.hear(line)
      if session.kitchen.oven == 163 {
        expect (line, session.kitchen.seconds - start.kitchen.seconds) == (line, 47)
      }
    }
  }
}

test "setting the oven with a time or an until is like turning the latest food in it" {
  since = each("taste it", "chop an onion", "simmer stock", "put another tin in the oven")
  start = session_after(["bake a potato for a minute", "roast chicken for a minute", since])
  for setting in settings {
    for ending in ["for 20 minutes", "overnight", "until cooked", "until golden", "until thick"] {
      check_same_answer(start, "{setting} {ending}", "turn the chicken down to 150 {ending}")
    }
  }
}

test "setting an empty oven for a time moves nothing into it" {
  start = each("take a bowl", "chop an onion", "simmer stock", "put a tin in the oven")
  for setting in settings {
    waited = session_after([start, setting, "wait 20 minutes"]).kitchen
    kitchen = session_after([start, "{setting} for 20 minutes"]).kitchen
    expect (kitchen.ledger, kitchen.oven, kitchen.seconds) == (waited.ledger, 150, waited.seconds)
    check_same_answer(session_after([start]), "{setting} until cooked", setting)
  }
}
