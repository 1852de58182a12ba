// Setting the oven, turning it up, down and off, and leaving food in it.
import ../helpers/conversations { FewLines, Opening, after_any }
import ../helpers/meals {
  Verdict, after, blame, check_same_answer, deeds, last_deed, look, roast, verdict,
}
import ../reading/vocabulary { Verb }
import ../session { Session }

const settings: List<Text> = [
  "turn the oven down to 150",
  "turn down the oven to low",
  "turn the oven up to 150",
  "set the oven to 150",
  "preheat the oven to 150",
  "preheat to 150",
  "heat the oven to 150",
  "lower the oven to 302 degrees f",
  "reduce the oven to 150",
  "lower the heat to 150",
  "increase the heat to 150",
]

test "whenever he sets the oven for a time that I give, that time passes" (
  opening: Opening,
  lines: FewLines,
) {
  var start = after_any(opening.line, lines)

  for verb in Verb.all {
    for rest in ["the oven to", "the heat to", "it down to", "to", "an apple at", "the tin at"] {
      var session = copy start
      line = "{verb.phrases.cut(',').0} {rest} 163 for 47 seconds"
      _ = session.hear(line)
      if session.kitchen.oven == 163 {
        expect (line, session.kitchen.seconds - start.kitchen.seconds) == (line, 47)
      }
    }
  }
}

test "setting the oven with a time or an until is like turning the latest food in it" {
  since = each("taste it", "chop an onion", "simmer stock", "put another tin in the oven")
  start = after("bake a potato for a minute / roast chicken for a minute / {since}")
  for setting in settings {
    for ending in ["for 20 minutes", "overnight", "until cooked", "until golden", "until thick"] {
      check_same_answer(start, "{setting} {ending}", "turn the chicken down to 150 {ending}")
    }
  }
}

test "setting an empty oven for a time moves nothing into it" {
  start = each("take a bowl", "chop an onion", "simmer stock", "put a tin in the oven")
  for setting in settings {
    waited = after("{start} / {setting} / wait 20 minutes").kitchen
    kitchen = after("{start} / {setting} for 20 minutes").kitchen
    expect (kitchen.ledger, kitchen.oven, kitchen.seconds) == (waited.ledger, 150, waited.seconds)
    check_same_answer(after(start), "{setting} until cooked", setting)
  }
}

// In each, * is "heat" or another word for it.
const reductions: List<Text> = [
  "reduce the * to 160",
  "gently reduce * to 320 degrees f",
  "reduce the * down to 160",
  "reduce to 160",
  "lower the * to 160",
  "turn the * down to 160",
  "drop the * to 160",
  "bring the * down to 160",
]

fn check_reductions(start: Session) {
  for line in reductions {
    for dial in ["heat", "temperature", "oven", "oven temperature"] {
      for ending in ["", "for 2 minutes", "until hot"] {
        check_same_answer(
          start,
          "{line.replace("*", dial)} {ending}",
          "lower the heat to 160 {ending}",
        )
      }
    }
  }
}

test "reducing the heat to some degrees needs no food" { check_reductions(Session.new()) }

test "whatever came before, reducing the heat to some degrees is like lowering it" (
  opening: Opening,
  lines: FewLines,
) {
  var start = after_any(opening.line, lines)
  check_reductions(start)
}

test "naming the food doesn't make reducing the heat move it to the oven" {
  start = each("simmer stock", "roast chicken / simmer stock", "simmer stock / roast chicken")
  verb = each("reduce", "lower", "turn down", "drop")
  dial = each("the heat on the stock", "the temperature of the pot", "the stock temperature")
  for ending in ["", "for 2 minutes"] {
    check_same_answer(
      after(start),
      "{verb} {dial} to 160 {ending}",
      "lower the heat to 160 {ending}",
    )
  }
}

test "turning any food up or down to some degrees is like reducing the heat" {
  latest = each("simmer stock", "heat a pot", "put stock in a pot", "chop an onion", "plate it")
  start = after("{each("take an apple", "roast chicken for a minute")} / {latest}")
  for turn in [
    "turn it down", "turn them up", "reduce it", "lower it", "raise it", "drop it", "bring it down",
  ] {
    for ending in ["", "for 2 minutes", "until hot"] {
      check_same_answer(start, "{turn} to 160 {ending}", "reduce the heat to 160 {ending}")
    }
  }
}

// The vessels that `look` says are in the oven, where `state` is the words after that.
fn in_oven(session: Session, state: Str) -> List<Text> {
  look(session)
    .filter(line => line.contains("in the oven{state}"))
    .map(line => "{line.cut(',').0.trim_prefix("- In ")}")
}

const lit = " at"
const unlit = ", which is off"
const two_roasts = "bake a potato in a pot for a minute / roast chicken for a minute"
const both: List<Text> = ["the pot", "the tin"]

const switchings: List<Text> = [
  "turn off the oven",
  "switch the oven off for 5 minutes",
  "turn off the oven with the chicken in it",
  "stop the oven",
  "turn everything off",
  "turn it off",
  "turn off the heat",
  "turn the tin off until cold",
]

test "every way of turning the oven off stops all that's in it" {
  session = after("{two_roasts} / {each(switchings)} / wait a day")
  expect in_oven(session, unlit) == both and session.chef.complaints.is_empty()
}

test "whatever came before, turning something off takes nothing out of the oven" (
  opening: Opening,
  lines: FewLines,
) {
  var start = after_any("{opening.line} / {two_roasts}", lines)

  for line in switchings + ["turn off the hob", "turn the mixture and the chicken off"] {
    var session = copy start
    _ = session.hear("{line}. {line}")
    expect (line, in_oven(session, "")) == (line, in_oven(start, ""))
  }
}

test "food cools in an oven that's off just as it does outside" (seconds: u8) {
  wait = "wait {4 * Int(seconds)} seconds"
  inside = after("roast a chicken / turn it off / {wait}").kitchen
  outside = after("roast a chicken / take it out of the oven / {wait}").kitchen
  expect inside.ledger == outside.ledger
  expect inside.stations.values()[0].degrees == outside.stations.values()[0].degrees
}

const leavings: List<Text> = [
  "leave it in the oven",
  "leave in the oven",
  "leave the chicken in the tin in the oven",
  "leave everything in the oven",
  "leave the roast in the oven",
  "leave it in the warm oven",
  "leave it in the oven to cool",
  "let it sit in the oven",
  "let the chicken rest in the oven",
  "let the potato rise in the oven",
  "rest them in the oven",
  "cool the tin in the oven",
]

test "just leaving food in an oven that's off never lights it" {
  since = each("taste it", "chop an onion", "simmer stock in another pot", "add salt")
  start = after("{two_roasts} / turn off the oven / {since}")
  for leaving in leavings {
    for ending in ["", "for 2 hours", "overnight", "until cold", "until golden"] {
      var session = copy start
      line = "{leaving} {ending}"
      expect (line, session.hear(line)[0].contains("in the oven{unlit}")) == (line, true)
      expect (line, in_oven(session, unlit).size, in_oven(session, lit).size) == (line, 2, 0)
    }
  }
}

test "what's left to rise in the oven is the dough" {
  (dough, rising) = ("knead 500 g flour, yeast and 300 ml water", "let it rise in the oven")
  session = after("{dough} / put it in the oven / turn it off / chop an onion / {rising}")
  expect session.entries[4].story == ["The dough rises."] and in_oven(session, unlit).size == 1

  after_roast = after("roast chicken / turn it off / {dough} / {rising}")
  expect after_roast.entries[3].deed.starts_with("leave the dough")
}

test "lighting the oven again cooks all that's in it, and answers for it" {
  lighting = each(
    "turn the oven on",
    "turn it back on",
    "switch it on again",
    "preheat to 150",
    "turn the oven down to low for a minute",
    "set the oven to 170 until cooked",
    "turn it down to 160",
    "turn the heat up to high",
    "bake it for a minute",
    "put it back in the oven",
    "put salt in another tin in the oven",
    "leave 5 g salt in the oven",
    "leave it in the oven at 150",
    "rest it in a low oven",
  )
  session = after("{two_roasts} / turn off the oven / {lighting} / chill 100 ml milk for a day")
  expect in_oven(session, unlit).is_empty()
  expect session.kitchen.ledger.portions[..2].all(each => each.marks.get(:burnt) == 4)
}

test "turning food over in an oven that's off doesn't light it" {
  turn = each("turn it", "turn it over", "turn it on both sides", "turn the chicken on the tray")
  expect in_oven(after("{two_roasts} / turn it off / {turn}"), unlit) == both
}

test "taking food out of the oven is the same, whether that's on or off" {
  state = each(lit, unlit)
  (line, left) = each(
    ("take it out", "the pot"),
    ("take the chicken out of the oven", "the pot"),
    ("turn it out of the oven", "the pot"),
    ("take it off the heat", "the pot"),
    ("let it rest", "the pot"),
    ("chop an onion / take it out of the oven", "the pot"),
    ("remove the pot from the oven", "the tin"),
    ("remove from the oven", ""),
    ("take everything out of the oven", ""),
    ("take everything off the heat", ""),
  )
  session =
    after("{two_roasts} / {if state == lit { "taste it" } else { "turn off the oven" }} / {line}")
  expect in_oven(session, "").join(", ") == left and in_oven(session, state).join(", ") == left
  expect session.chef.complaints.is_empty()
}

test "a medium oven is the oven, and not the hob" {
  expect look(after("bake a potato in a medium oven for 10 minutes"))
    == ["- In the tin, in the oven at 180°C: 1 potato."]
  expect look(after("put a potato in the oven on low"))
    == ["- In the tin, in the oven at 150°C: 1 potato."]
  expect deeds(after("preheat the oven to high")) == ["set the oven to 220°C"]
  expect look(after("preheat the oven to high")).is_empty()
}

test "low, medium and high do in the oven just what their degrees do" {
  (level, degrees) = each(("low", "150"), ("medium", "180"), ("high", "220"))
  start = "preheat the oven to 100 / {each("chop a potato", "fry a potato for a minute")}"
  (line, plain) = each(
    ("bake it in a * oven", "bake it at *"),
    ("in a * oven, roast it until golden", "roast it at * until golden"),
    ("bake it on *", "bake it at *"),
    ("bake it at * heat", "bake it at *"),
    ("cook it in the oven over * heat", "cook it in the oven at *"),
    ("put it in the oven on *", "put it in the oven at *"),
    ("put it on * in the oven", "put it in the oven at *"),
    ("move it from the pan to a * hot oven", "move it from the pan to the oven at *"),
    ("preheat the oven to *", "preheat the oven to *"),
    ("preheat to *", "preheat the oven to *"),
    ("turn the oven up to *", "preheat the oven to *"),
    ("bake it in a * oven at 200", "bake it at 200"),
    ("bake it at 200 in a * oven", "bake it at 200"),
    ("put it in the oven at 200 on *", "put it in the oven at 200"),
  )
  var session = after(start), model = after(start)
  expect session.hear(line.replace("*", level)) == model.hear(plain.replace("*", degrees))
  expect session.hear("look") == model.hear("look")
}

test "a medium oven dish, or a gentle hand, leaves the oven as it is" {
  line = each("put a potato in a medium oven dish", "gently put a potato in the oven")
  expect look(after("preheat the oven to 200 / {line}"))
    == ["- In the tin, in the oven at 200°C: 1 potato."]
}

test "degrees for something that isn't going in the oven leave the oven as it is" {
  line = each("heat oil to 250 degrees on low", "stop 100 g flour at 220")
  expect look(after("bake a potato for a minute / {line}"))[0]
    == "- In the tin, in the oven at 180°C: 1 potato."
}

test "turning a roast down sets the oven" {
  var session =
    after("{roast} / turn it down to 180 / reduce the heat to 160 / turn it down to low")
  expect session.hear("lower the heat") == ["To what? An oven has numbers on it."]
  expect session.hear("turn the hob down") == ["There's nothing on the hob."]
  expect session.entries[1..].map(entry => entry.deed)
    == ["set the oven to 180°C", "set the oven to 160°C", "set the oven to 150°C"]
  expect session.chef.complaints.is_empty()
  expect look(session) == ["- In the tin, in the oven at 150°C: 500 g chicken."]
}

test "turning a roast down for a time cooks it for that time" {
  expect last_deed(after("{roast} / turn it down to {each("150", "low")} for 20 minutes"))
    == "put the tin in the oven at 150°C for 20 minutes"
}

test "reducing the oven is turning it down, wherever the food is" {
  start = each("preheat the oven to 220", "chop an onion", "simmer stock", roast)
  line = each(
    "reduce the oven to 160",
    "reduce the oven heat to 160",
    "reduce the heat of the oven to 160",
  )
  expect last_deed(after("{start} / {line}")) == "set the oven to 160°C"
  expect last_deed(after("simmer stock / reduce in the oven at 160"))
    .starts_with("reduce the stock")
}

test "turning the oven down for a time, or until the roast is cooked, cooks it" {
  (length, seconds) = each(("for 20 minutes", 30 * 60), ("until cooked", 21 * 60 + 10))
  lines =
    "roast 500 g chicken with salt at 220 for 10 minutes /" + " turn the oven down to 180 {length}"
  expect verdict(after(lines)) == Verdict { dish: "BAKED CHICKEN", stars: 4, complaints: 0 }
  expect after("{lines} / serve").kitchen.seconds == seconds
}

test "he waits by an empty oven for the time that I give, and says so" {
  line = "preheat the oven to 200 for 10 minutes"
  expect after(line).kitchen.seconds == 600
  expect last_deed(after(line)) == "set the oven to 200°C and wait for 10 minutes"
  expect blame(after("heat butter on high / {line}")) == [(:burnt, 1)]
}

test "preheating the oven until hot only sets it" {
  start = each("take a bowl", "bake 2 kg potatoes in 2 litres of stock for a minute")
  line = "preheat the oven to 250 until hot"
  expect last_deed(after("{start} / {line}")) == "set the oven to 250°C"
  expect after("{start} / {line}").kitchen.seconds == after(start).kitchen.seconds
}

test "reducing the heat to 160 leaves my soup on the hob" {
  lines = "{roast} / simmer 2 chopped carrots in 500 ml stock /"
    + " reduce the {each("heat", "temperature")} to 160"
  expect last_deed(after(lines)) == "set the oven to 160°C"
  expect look(after(lines)) == [
    "- In the tin, in the oven at 160°C: 500 g chicken (browned).",
    "- In the pot, over low heat: 2 carrots (chopped, cooked); 500 ml stock.",
  ]
}

test "the heat's degrees aren't a count of the food or the place after them" {
  ending = each("on the stock", "in the oven", "into the soup")
  expect last_deed(after("simmer stock / reduce the heat to 160 {ending}"))
    == "set the oven to 160°C"
}

test "turning my soup down to 160 leaves it on the hob" {
  turn = each("turn it down", "reduce it", "turn it up")
  lines = "{roast} / simmer 2 chopped carrots in 500 ml stock / {turn} to 160"
  expect last_deed(after(lines)) == "set the oven to 160°C"
  expect look(after(lines))[1]
    == "- In the pot, over low heat: 2 carrots (chopped, cooked); 500 ml stock."
}

// In each, * is a level or degrees.
const turnings: List<Text> = [
  "turn it down to *",
  "turn them up to *",
  "turn it to *",
  "turn down to *",
  "turn the heat to *",
  "turn up the heat to *",
  "turn the chicken down to *",
  "turn the pot down to *",
  "turn the heat down on the chicken to *",
  "lower the heat to *",
  "lower it to *",
  "raise the heat to *",
  "increase heat to *",
  "gently reduce the heat to *",
  "reduce to *",
  "reduce the oven to *",
  "set the heat to *",
  "set it to *",
  "drop the heat to *",
  "bring the heat down to *",
]

const casserole = "bake chicken and a litre of stock in another pot at 200 for a minute"

test "every way of turning food in the oven up or down is like turning the oven" {
  start = after("{each("take a bowl", "melt butter", "bake a potato for a minute")} / {casserole}")
  for line in turnings {
    for level in ["low", "medium", "high heat", "160", "200", "450 degrees f"] {
      check_same_answer(start, line.replace("*", level), "turn the oven down to {level}")
    }
  }

  for line in [
    "turn it down",
    "turn it up",
    "lower the heat",
    "raise it",
    "reduce the heat gently",
    "gently reduce the oven",
  ] {
    check_same_answer(start, line, "turn the oven down")
  }
}

fn oven_contents(session: Session) -> List<(Size, Int)> {
  var contents = List<(Size, Int)>()
  for id, portion in session.kitchen.ledger.portions {
    if session.kitchen.station(portion.place).heat == :oven { contents.push((id, portion.amount)) }
  }

  contents
}

test "whatever came before, turning the heat up or down takes nothing out of the oven" (
  opening: Opening,
  lines: FewLines,
) {
  var start = after_any("{opening.line} / {casserole}", lines)

  others: List<Text> = [
    "turn the hob down to *",
    "raise the flame to *",
    "turn everything down to *",
    "turn the mixture and the chicken up to *",
    "turn it down in the pan to *",
    "lower a potato into the pot to *",
  ]
  for line in turnings + others {
    for level in ["", " to low", " to 160"] {
      said = line.replace(" to *", level)
      if said is "reduce" | "set it" { continue }  // These say nothing of the heat.

      var session = copy start
      _ = session.hear(said)
      left = oven_contents(session)
      expect (said, oven_contents(start).all(each => left.has(each))) == (said, true)
    }
  }
}

test "turning the oven off for 20 minutes takes 20 minutes" {
  lines = "{roast} / turn off the oven for 20 minutes"
  expect after(lines).kitchen.seconds == 30 * 60
  expect last_deed(after(lines)) == "turn off the oven and wait for 20 minutes"
}

test "a chicken that's left in the oven after I turn it off doesn't burn" {
  lines = "bake a chicken at 190 / turn off the oven and leave it in the oven for 2 hours"
  expect last_deed(after(lines))
    == "leave the chicken in the tin in the oven, which is off, for 2 hours"
  expect look(after(lines))
    == ["- In the tin, in the oven, which is off: 1400 g chicken (browned)."]
  expect look(after("{lines} / take it out of the oven"))
    == ["- In the tin: 1400 g chicken (browned)."]
  expect blame(after("{lines} / take it out of the oven")).is_empty()
}

test "a chicken goes on cooking when I turn the oven on again" {
  lines = "roast a chicken at 190 for 20 minutes / turn the oven off / turn the oven on to 190 /"
    + " wait 60 minutes"
  expect look(after(lines)) == ["- In the tin, in the oven at 190°C: 1400 g chicken (browned)."]
  expect after(lines).kitchen.ledger.portions[0].has(:cooked)
}

test "relighting the oven is to blame for the chicken that I forgot in it" {
  lines = "bake a chicken at 190 / turn off the oven / preheat the oven to 180 /"
    + " chill 100 ml milk for 3 hours"
  expect blame(after(lines)) == [(:burnt, 3)]
}

test "setting a liquid aside while turning down its oven only turns the oven" {
  line = each(
    "set the stock aside to 160 for a minute in the oven",
    "put the stock in the pot aside down to 160 for a minute",
  )
  check_same_answer(
    after("put stock in a pot in the oven"),
    line,
    "turn it down to 160 for a minute",
  )
}
