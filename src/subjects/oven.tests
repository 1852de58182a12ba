// Tries every way of setting the oven, in generated kitchens.
import ../help
import ../helpers/conversations { FewLines, Opening, after_any }
import ../helpers/meals { after, check_same_answer }
import ../session { Session }
import ../vocabulary { Verb }

const settings: List<Text> = [
  "turn the oven down to 150",
  "turn down the oven to low",
  "turn the oven up to 150",
  "set the oven to 150",
  "preheat the oven to 150",
  "preheat to 150",
  "heat the oven to 150",
  "lower the oven to 302 degrees f",
  "reduce the oven to 150",
  "lower the heat to 150",
  "increase the heat to 150",
]

test "whenever he sets the oven for a time that I give, that time passes" (
  opening: Opening,
  lines: FewLines,
) {
  var start = after_any(opening.line, lines)

  for verb in Verb.all {
    for rest in ["the oven to", "the heat to", "it down to", "to", "an apple at", "the tin at"] {
      var session = copy start
      line = "{verb.phrases.cut(',').0} {rest} 163 for 47 seconds"
      _ = session.hear(line)
      if session.kitchen.oven == 163 {
        expect (line, session.kitchen.seconds - start.kitchen.seconds) == (line, 47)
      }
    }
  }
}

test "setting the oven with a time or an until is like turning the latest food in it" {
  since = each("taste it", "chop an onion", "simmer stock", "put another tin in the oven")
  start = after("bake a potato for a minute / roast chicken for a minute / {since}")
  for setting in settings {
    for ending in ["for 20 minutes", "overnight", "until cooked", "until golden", "until thick"] {
      check_same_answer(start, "{setting} {ending}", "turn the chicken down to 150 {ending}")
    }
  }
}

test "setting an empty oven for a time moves nothing into it" {
  start = each("take a bowl", "chop an onion", "simmer stock", "put a tin in the oven")
  for setting in settings {
    waited = after("{start} / {setting} / wait 20 minutes").kitchen
    kitchen = after("{start} / {setting} for 20 minutes").kitchen
    expect (kitchen.ledger, kitchen.oven, kitchen.seconds) == (waited.ledger, 150, waited.seconds)
    check_same_answer(after(start), "{setting} until cooked", setting)
  }
}

// In each, * is "heat" or another word for it.
const reductions: List<Text> = [
  "reduce the * to 160",
  "gently reduce * to 320 degrees f",
  "reduce the * down to 160",
  "reduce to 160",
  "lower the * to 160",
  "turn the * down to 160",
  "drop the * to 160",
  "bring the * down to 160",
]

fn check_reductions(start: Session) {
  for line in reductions {
    for dial in ["heat", "temperature", "oven", "oven temperature"] {
      for ending in ["", "for 2 minutes", "until hot"] {
        check_same_answer(
          start,
          "{line.replace("*", dial)} {ending}",
          "lower the heat to 160 {ending}",
        )
      }
    }
  }
}

test "reducing the heat to some degrees needs no food" { check_reductions(Session.new()) }

test "whatever came before, reducing the heat to some degrees is like lowering it" (
  opening: Opening,
  lines: FewLines,
) {
  var start = after_any(opening.line, lines)
  check_reductions(start)
}

test "naming the food doesn't make reducing the heat move it to the oven" {
  start = each("simmer stock", "roast chicken / simmer stock", "simmer stock / roast chicken")
  verb = each("reduce", "lower", "turn down", "drop")
  dial = each("the heat on the stock", "the temperature of the pot", "the stock temperature")
  for ending in ["", "for 2 minutes"] {
    check_same_answer(
      after(start),
      "{verb} {dial} to 160 {ending}",
      "lower the heat to 160 {ending}",
    )
  }
}

test "turning any food up or down to some degrees is like reducing the heat" {
  latest = each("simmer stock", "heat a pot", "put stock in a pot", "chop an onion", "plate it")
  start = after("{each("take an apple", "roast chicken for a minute")} / {latest}")
  for turn in [
    "turn it down", "turn them up", "reduce it", "lower it", "raise it", "drop it", "bring it down",
  ] {
    for ending in ["", "for 2 minutes", "until hot"] {
      check_same_answer(start, "{turn} to 160 {ending}", "reduce the heat to 160 {ending}")
    }
  }
}

// The vessels that `look` says are in the oven, where `state` is the words after that.
fn in_oven(session: Session, state: Str) -> List<Text> {
  help.places(session.kitchen)
    .filter(line => line.contains("in the oven{state}"))
    .map(line => "{line.cut(',').0.trim_prefix("- In ")}")
}

const lit = " at"
const unlit = ", which is off"
const two_roasts = "bake a potato in a pot for a minute / roast chicken for a minute"
const both: List<Text> = ["the pot", "the tin"]

const switchings: List<Text> = [
  "turn off the oven",
  "switch the oven off for 5 minutes",
  "turn off the oven with the chicken in it",
  "stop the oven",
  "turn everything off",
  "turn it off",
  "turn off the heat",
  "turn the tin off until cold",
]

test "every way of turning the oven off stops all that's in it" {
  session = after("{two_roasts} / {each(switchings)} / wait a day")
  expect in_oven(session, unlit) == both and session.chef.complaints.is_empty()
}

test "whatever came before, turning something off takes nothing out of the oven" (
  opening: Opening,
  lines: FewLines,
) {
  var start = after_any("{opening.line} / {two_roasts}", lines)

  for line in switchings + ["turn off the hob", "turn the mixture and the chicken off"] {
    var session = copy start
    _ = session.hear("{line}. {line}")
    expect (line, in_oven(session, "")) == (line, in_oven(start, ""))
  }
}

test "food cools in an oven that's off just as it does outside" (seconds: u8) {
  wait = "wait {4 * Int(seconds)} seconds"
  inside = after("roast a chicken / turn it off / {wait}").kitchen
  outside = after("roast a chicken / take it out of the oven / {wait}").kitchen
  expect inside.ledger == outside.ledger
  expect inside.stations.values()[0].degrees == outside.stations.values()[0].degrees
}

const leavings: List<Text> = [
  "leave it in the oven",
  "leave in the oven",
  "leave the chicken in the tin in the oven",
  "leave everything in the oven",
  "leave the roast in the oven",
  "leave it in the warm oven",
  "leave it in the oven to cool",
  "let it sit in the oven",
  "let the chicken rest in the oven",
  "let the potato rise in the oven",
  "rest them in the oven",
  "cool the tin in the oven",
]

test "just leaving food in an oven that's off never lights it" {
  since = each("taste it", "chop an onion", "simmer stock in another pot", "add salt")
  start = after("{two_roasts} / turn off the oven / {since}")
  for leaving in leavings {
    for ending in ["", "for 2 hours", "overnight", "until cold", "until golden"] {
      var session = copy start
      line = "{leaving} {ending}"
      expect (line, session.hear(line)[0].contains("in the oven{unlit}")) == (line, true)
      expect (line, in_oven(session, unlit).size, in_oven(session, lit).size) == (line, 2, 0)
    }
  }
}

test "what's left to rise in the oven is the dough" {
  (dough, rising) = ("knead 500 g flour, yeast and 300 ml water", "let it rise in the oven")
  session = after("{dough} / put it in the oven / turn it off / chop an onion / {rising}")
  expect session.entries[4].story == ["The dough rises."] and in_oven(session, unlit).size == 1

  after_roast = after("roast chicken / turn it off / {dough} / {rising}")
  expect after_roast.entries[3].deed.starts_with("leave the dough")
}

test "lighting the oven again cooks all that's in it, and answers for it" {
  lighting = each(
    "turn the oven on",
    "turn it back on",
    "switch it on again",
    "preheat to 150",
    "turn the oven down to low for a minute",
    "set the oven to 170 until cooked",
    "turn it down to 160",
    "turn the heat up to high",
    "bake it for a minute",
    "put it back in the oven",
    "put salt in another tin in the oven",
    "leave 5 g salt in the oven",
    "leave it in the oven at 150",
    "rest it in a low oven",
  )
  session = after("{two_roasts} / turn off the oven / {lighting} / chill 100 ml milk for a day")
  expect in_oven(session, unlit).is_empty()
  expect session.kitchen.ledger.portions[..2].all(each => each.marks.get(:burnt) == 4)
}

test "turning food over in an oven that's off doesn't light it" {
  turn = each("turn it", "turn it over", "turn it on both sides", "turn the chicken on the tray")
  expect in_oven(after("{two_roasts} / turn it off / {turn}"), unlit) == both
}

test "taking food out of the oven is the same, whether that's on or off" {
  state = each(lit, unlit)
  (line, left) = each(
    ("take it out", "the pot"),
    ("take the chicken out of the oven", "the pot"),
    ("turn it out of the oven", "the pot"),
    ("take it off the heat", "the pot"),
    ("let it rest", "the pot"),
    ("chop an onion / take it out of the oven", "the pot"),
    ("remove the pot from the oven", "the tin"),
    ("remove from the oven", ""),
    ("take everything out of the oven", ""),
    ("take everything off the heat", ""),
  )
  session =
    after("{two_roasts} / {if state == lit { "taste it" } else { "turn off the oven" }} / {line}")
  expect in_oven(session, "").join(", ") == left and in_oven(session, state).join(", ") == left
  expect session.chef.complaints.is_empty()
}
