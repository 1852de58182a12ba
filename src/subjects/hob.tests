// Which heat he turns up, down or off, and the words that leave the hob alone.
import ../doing/ledger
import ../helpers/conversations { FewLines, Food, Opening, after_any }
import ../helpers/meals { after, blame, check_same_answer, last_deed, look, roast }
import ../helpers/steps { heat_of }
import ../session { Session }

// None of these puts anything on a heat.
const asides: List<Text> = [
  "chop a carrot",
  "whisk 2 eggs",
  "plate an apple",
  "put milk in a bowl in the fridge",
]

const stops: List<Text> = [
  "turn off the heat",
  "switch the hob off",
  "turn it off",
  "take it off the heat",
  "remove from the heat",
  "stop cooking",
]

const turns: List<Text> = [
  "turn the heat down",
  "turn the gas up",
  "reduce the heat",
  "increase the heat to high",
  "turn the heat to low",
  "drop the heat to low",
  "turn it down",
]

// The line does to the heat what it would have done before `aside`, and moves no food.
fn check_undistracted(start: Str, aside: Str, line: Str) {
  direct = after("{start} / {line}")
  before = after("{start} / {aside}")
  after = after("{start} / {aside} / {line}")
  for vessel, station in direct.kitchen.stations {
    expect (line, after.kitchen.station(:vessel(vessel)).heat) == (line, station.heat)
  }

  expect (line, after.kitchen.oven) == (line, direct.kitchen.oven)
  expect (line, places(after)) == (line, places(before))
  expect after.chef.complaints.is_empty()
}

fn places(session: Session) -> List<ledger.Place> {
  session.kitchen.ledger.portions.map(each => each.place)
}

test "work away from the heat doesn't change which heat he turns" {
  start =
    each("fry an onion", "heat a pan", "roast beef for a minute / simmer stock / fry an onion")
  aside = each(asides)
  for line in stops + turns { check_undistracted(start, aside, line) }
}

test "nor does it hide the oven or the fridge" {
  aside = each(asides)
  for line in ["turn the heat down to low", "turn it down to 160", "take it out of the oven"] {
    check_undistracted("roast beef for a minute", aside, line)
  }

  check_undistracted("chill an apple in a tin", "chop a carrot", "take it out of the fridge")
}

test "a cold pan isn't what's turned off or down" {
  for line in stops + ["turn the heat down"] {
    check_undistracted("fry an onion", "put butter in a pot", line)
  }
}

test "he doesn't take the hob for the oven, or the oven for the hob" {
  (hob, oven) = ("simmer stock", "roast beef for a minute")
  check_undistracted(hob, oven, "turn off the hob")
  check_undistracted(oven, hob, "take it out of the oven")

  var session = after(oven)
  expect session.hear("turn off the hob") == ["There's nothing on the hob."]
  session = after(hob)
  expect session.hear("take it out of the oven") == ["There's nothing in the oven."]
}

test "a cold pan can still be lit, and a second \"off\" spares the roast" {
  line = each("turn the heat to medium", "turn on the heat", "turn the heat up")
  expect after("simmer stock / put butter in a pan / {line}").entries[2].deed
    == "put the pan over medium heat"

  lines = "roast beef for a minute / fry an onion / take it off the heat / turn off the heat"
  expect after(lines).entries[3].deed == "leave the pan off the heat"
}

test "stopping the spoon or the whisk changes no heat" (opening: Opening, lines: FewLines) {
  var start = after_any(opening.line, lines)

  for motion in ["stirring", "whisking"] {
    for thing in Food.all {
      var session = copy start
      _ = session.hear("stop {motion} {thing.words}")
      expect session.kitchen.stations == start.kitchen.stations
    }
  }
}

test "whatever came before, lowering food in or into something is putting it there" (
  opening: Opening,
  lines: FewLines,
  thing: Food,
) {
  var start = after_any(opening.line, lines)

  words = if thing is :the_oven | :the_heat { "the chicken" } else { thing.words }
  for pattern in [
    "# * in",
    "# in *",
    "gently # * into the water",
    "# * down into another pot for a minute",
    "# * with a carrot into the pan over low heat",
    "# * into the oven",
    "# * in a low oven",
    "# * in to the oven at 200",
    "# * into the bin",
    "into a bowl, # *",
  ] {
    line = pattern.replace("*", words)
    check_same_answer(start, line.replace("#", "lower"), line.replace("#", "put"))
  }
}

test "lowering the heat is still that, wherever I say that the food is" {
  line = each(
    "lower the heat in the pot to low",
    "in the pot, lower the flame to low",
    "lower the stock temperature in the pot to low",
    "lower the stock in the pot to low",
  )
  check_same_answer(after("boil stock"), line, "lower the heat to low")
  check_same_answer(
    after("bake stock in a pot"),
    line.replace("flame", "heat"),
    "lower the heat to low",
  )
}

// In each, * is what's turned, and % is a level or degrees.
const lowerings: List<Text> = [
  "turn * down",
  "turn * down in the oven",
  "turn * down to %",
  "turn * down to % for a minute",
  "lower *",
  "lower * to %",
  "lower the heat on *",
  "reduce * to %",
  "drop the heat on *",
  "drop * to %",
  "bring * down to %",
  "take * down to %",
]

fn check_nothing_is_lit(start: Session, line: Str) {
  var session = copy start
  _ = session.hear(line)
  for vessel, station in session.kitchen.stations {
    was = heat_of(start, :vessel(vessel))
    expect (line, station.heat is :hob(_)) == (line, was is :hob(_))
  }

  expect (line, weight_in_oven(session)) == (line, weight_in_oven(start))
}

fn weight_in_oven(session: Session) -> Int {
  portions = session.kitchen.ledger.portions
  ledger.weight_where(portions, each => heat_of(session, each.place) is :oven | :unlit_oven)
}

test "whatever came before, turning down lights no hob and puts no food in the oven" (
  opening: Opening,
  lines: FewLines,
) {
  var start = after_any(opening.line, lines)

  for line in lowerings {
    for thing in [
      "", "it", "the heat", "the hob", "the mixture", "the pan", "everything", "2 eggs",
    ] {
      for level in ["low", "160"] {
        check_nothing_is_lit(start, line.replace("*", thing).replace("%", level))
      }
    }
  }
}

test "with nothing on a heat and no degrees, he refuses to turn it down" {
  start = after(
    each(
      asides + ["take a pan", "put stock in a pot", "boil stock / stop", "roast beef / turn it off"]
    )
  )
  for verb in ["turn down", "lower", "reduce", "drop", "bring down"] {
    for rest in ["the heat", "the gas", "the heat to low", "it to low", "the heat for a minute"] {
      var session = copy start
      _ = session.hear("{verb} {rest}")
      expect (verb, rest, session == start) == (verb, rest, true)
    }
  }
}

test "a flame is still the hob when the oven isn't where the food goes" {
  line = each(
    "move it from the oven to low heat",
    "heat it to 120 degrees on low",
    "roast it over a low flame",
    "preheat a pan on low",
    "put it over low heat",
    "set over low heat",
  )
  expect last_deed(after("bake a potato for a minute / {line}")).contains("over low heat")
}

test "leaving food off the heat doesn't heat it" {
  line = "{each("leave it", "let it sit", "wait")} {each("off", "away from")} the heat for an hour"
  expect last_deed(after("fry an onion / {line}"))
    == "leave the onion in the pan off the heat for 1 hour"
}

test "turning down the pan or the hob leaves the roast alone" {
  line = each(
    "turn it down",
    "flip the chicken / turn the hob down",
    "flip the chicken / reduce the flame to medium",
    "flip the chicken / turn the gas to medium",
    "flip the chicken / turn the heat down on the onion",
  )
  expect look(after("{roast} / fry an onion over high heat for 1 minute / {line}")) == [
    "- In the tin, in the oven at 220°C: 500 g chicken.",
    "- In the pan, over medium heat: 1 onion.",
  ]
}

test "the hob is the latest vessel on it, if I'm turning from a roast" {
  expect last_deed(after("boil water / melt butter / {roast} / turn the hob up"))
    == "put the pan over medium heat"
}

test "reducing the heat on food doesn't reduce the food" {
  line = each("reduce the heat on the stock", "reduce the temperature of the pot")
  expect last_deed(after("boil stock / {line}")) == "put the pot over medium heat"
}

test "a temperature is only something to set" {
  var session = after("chop an onion")
  expect session.hear(each("take the temperature", "bring it to temperature"))
    == ["I don't know what you mean by \"temperature\". Say \"help\" or \"pantry\"."]
}

test "turning off the heat isn't about the chopping board" {
  lines = "fry an onion / chop a carrot / turn off the heat"
  expect last_deed(after(lines)) == "take the pan off the heat"
  expect blame(after("{lines} / wait an hour")).is_empty()
}

test "turning the heat down doesn't take dinner off the plate" {
  expect look(after("fry an onion / plate it / turn the heat down"))
    == ["- In the pan, over low heat: nothing.", "- On the plate: 1 onion (cooked)."]
}

test "turning off the hob leaves the roast in the oven" {
  expect last_deed(after("simmer stock / {roast} / turn off the hob"))
    == "take the pot off the heat"
}

test "lowering potatoes and eggs into the water leaves the flame alone" {
  lines = "boil 2 litres of water / chop 2 potatoes / lower them in /"
    + " gently lower 2 eggs into the water"
  expect look(after(lines))
    == ["- In the pot, over high heat: 2000 ml water; 2 potatoes (chopped); 2 eggs (in the shell)."]
  expect last_deed(after("{lines} / lower the heat")) == "put the pot over medium heat"
  expect blame(after("{lines} / lower the heat")).is_empty()
}

test "turning the heat down doesn't light the hob under my onion" {
  var session = after(each("chop an onion", "put 200 g flour in a bowl"))
  expect session.hear("turn the heat down") == ["Turn what down? That isn't on any heat."]
}
