// Tries boiling over.
import ../food
import ../helpers/meals { Verdict, after, blame, covered, ending, look, verdict }
import ../pantry { Ingredient }

const pasta = "boil 2 litres of water / add 200 g pasta and 8 g salt / cover the pot / stir it"

test "covered pasta boils over" {
  session = after("{pasta} / wait 5 minutes")
  expect session.entries[4].story == [
    "The pot boils over under its cover, which sends 500 ml water and 2 g salt to the bin.",
    "I snatch the cover off the pot, and cooking goes on over high heat.",
  ]
  expect blame(session) == [(:boiled_over, 3)]
  expect look(session) == [
    "- In the pot, over high heat: 1500 ml water; 200 g pasta; 6 g salt.",
    "- In the bin: 500 ml water; 2 g salt.",
  ]
}

test "simmered pasta and boiled potatoes don't" {
  potatoes = pasta.replace("200 g pasta", "2 potatoes")
  session = after(each("{pasta} / simmer for 5 minutes", "{potatoes} / wait 5 minutes"))
  expect covered(session) == "the pot" and session.kitchen.ledger.at(:bin).is_empty()
}

test "milk boils over once while I'm busy elsewhere" {
  session = after(
    "put 1 litre milk in a pot / cover it / simmer for 10 minutes / turn the heat up"
      + " / chill 100 ml cream for 10 minutes"
  )
  expect session.entries[4].story == [
    "Meanwhile, the pot boils over under its cover, which sends 250 ml milk to the bin.",
    "I snatch the cover off the pot, and cooking goes on over medium heat.",
  ]
  expect blame(session) == [(:boiled_over, 4)]
  expect look(session) == [
    "- In the pot, over medium heat: 750 ml milk.",
    "- In the bowl, in the fridge: 100 ml cream.",
    "- In the bin: 250 ml milk.",
  ]
}

fn boils_over(lines: Str) -> Bool { after(lines).chef.times_troubled(:boiled_over) > 0 }

test "only milk, cream, pasta, rice and oats boil over, and only covered above low heat" {
  name = each(Ingredient.all).label
  foams = name is "milk" | "cream" | "pasta" | "rice" | "oats"
  for heat in ["on low", "on medium", "on high", "in the oven at 300", "off the heat"] {
    for cover in ["covered", "uncovered"] {
      line = "cook 2 litres of boiling stock and 100 g {name} {heat}, {cover}, for 5 minutes"
      expect (line, boils_over(line))
        == (line, foams and cover == "covered" and heat is "on medium" | "on high")
    }
  }
}

test "batter, dough, fat, tomatoes and what has boiled dry aren't liquid" {
  start = each(
    "mix 100 g flour, 2 eggs and 300 ml milk",
    "knead 200 g flour, oats and 100 ml milk / put it in a pot / add a litre of stock",
    "put rice and oil in a pan",
    "put rice and 4 chopped tomatoes in a pan",
    "simmer 10 ml milk for 10 minutes / add a litre of water",
    "boil pasta in water / drain it",
  )
  expect not boils_over("{start} / cook it covered on medium for 10 minutes")
}

test "it takes 2 minutes on end under the cover" {
  (lines, expected) = each(
    ("wait 119 seconds, covered", false),
    ("wait 120 seconds, covered", true),
    ("wait 10 minutes / cover", false),
    ("wait 60 seconds, covered / stir it / wait 40 seconds", true),
    ("wait 100 seconds, covered / turn it down / wait 15 seconds", true),
    ("wait 100 seconds, covered / uncover / wait 100 seconds, covered", false),
    ("wait 100 seconds, covered / simmer for 1 second / boil for 100 seconds", false),
    ("wait 100 seconds, covered / add 200 ml milk / wait 100 seconds", false),
  )
  expect boils_over("boil a litre of milk / {lines}") == expected
}

test "what has dissolved goes too, and nothing else does" {
  session = after(
    "put 800 ml milk, 40 g sugar, 20 g honey, rice, butter, oil, nutmeg, basil, an egg and a"
      + " chopped tomato in a pot / boil it covered for 6 minutes"
  )
  expect food.measures(session.kitchen.ledger.at(:bin)) == "200 ml milk, 10 g sugar and 5 g honey"
  expect blame(session) == [(:boiled_over, 2)]
}

test "it angers him as lumps do, and doesn't spoil the food" {
  once = "boil oats, sugar and 500 ml milk, covered"
  expect after(once).chef.temper == after("heat 30 g flour and 500 ml milk").chef.temper
  expect after("{once} / boil it covered for 3 minutes").chef.temper == 6

  expect verdict(after(once)) is Verdict { stars: 2, complaints: 1, .. }
  words = ending(after(once))
  expect words.contains("[To blame for the boiling over.]")
    and not words.contains("I can still taste")
}

// In each, the instruction with a star is the mistake.
test "he blames the last of covering, raising the heat and bringing the food and liquid together" {
  lines = each(
    "boil 2 litres of milk / *cover",
    "boil 2 litres of milk / cover / uncover / *boil it covered for 1 second",
    "take 2 litres of milk / cover / *boil it for 1 second",
    "simmer 2 litres of milk, covered / *turn it up",
    "bake 2 litres of milk, covered / *put it on medium",
    "boil 2 litres of milk / cover / simmer for 1 second / *boil for 1 second",
    "boil 2 litres of water, covered / *add rice",
    "fry rice for 1 second, covered / *add 2 litres of stock",
    "boil rice in water for 1 second, covered / drain it / *add 2 litres of water",
    "*boil rice in 2 litres of water for 1 second, covered / reserve 100 ml water / pour it into the pot",
  )
  culprit = 1
    + (lines.split_text(" / ").list().find_where(line => line.starts_with("*"))
      else panic("no star"))
  for innocent in [
    "stir it",
    "wait 5 seconds",
    "turn it up",
    "put it on medium",
    "boil it covered for 5 seconds",
    "cover it",
    "add salt",
    "add 100 ml water",
    "add oats",
    "add cream",
  ] {
    session = after("{lines.replace("*", "")} / {innocent} / wait 10 minutes")
    expect blame(session).filter(each => each.0 != :pointless) == [(:boiled_over, culprit)]
  }
}

test "he takes 500 ml of water if that lasts under a cover, and more if it may boil over" {
  (line, open, closed) = each(
    ("boil 1 kg potatoes", 1100, 500),
    ("boil 200 g pasta", 500, 500),
    ("boil 600 g rice", 500, 1100),
  )
  for (cover, millilitres) in [("uncovered", open), ("covered", closed)] {
    expect after("{line} in water, {cover}").kitchen.ledger.measured[1].amount == millilitres * 1000
  }
}
