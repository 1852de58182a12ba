fn order(line: Str) -> Order {
  [only] = parse(line) else panic("expected one order")
  only
}

fn nouns(line: Str) -> List<Noun> { order(line).things.map(thing => thing.noun) }

fn verbs_in(line: Str) -> List<Verb> { parse(line).map(each => each.verb) }

test "amounts, food and a place" {
  parsed = order("Put 200g of flour, two eggs and a pinch of salt in a large bowl, please")
  expect parsed.things.map(thing => (thing.number, thing.unit, thing.noun)) == [
    (200 * one, :gram, :ingredient(:flour)),
    (2 * one, none, :ingredient(:egg)),
    (one, :pinch, :ingredient(:salt)),
  ]
  expect parsed.target?.noun == :ware(:bowl)
}

test "heat, time and goals" {
  expect order("fry it over high heat for 1 hour and 30 minutes").seconds == 5400
  expect order("fry it on low, stirring, until golden and crisp").goals == [:browned, :browned]
  expect order("over low heat, melt the butter").heat == :hob(:low)
  expect order("bake at 200 for half an hour").degrees == 200
  expect order("bake at 350").degrees == 176 and order("bake at 212°F").degrees == 100
  expect order("bring the water to a boil").goals == [:hot]
  expect order("take it off the heat").heat == :off
}

test "a line can hold several orders" {
  expect verbs_in("add flour and stir, then let it rest. Serve!") == [:add, :stir, :rest, :serve]
  expect parse("add flour, and gently stir").map(each => each.said) == ["add flour", "gently stir"]
  expect nouns("add sugar and cream") == [:ingredient(:sugar), :ingredient(:cream)]
  expect verbs_in("add sugar and cream it") == [:add, :whisk]
  expect parse("").is_empty() and parse("okay, chef").is_empty()
}

test "a verb depends on the words around it" {
  (line, verb) = each(
    ("turn it over", Verb.flip),
    ("turn off the heat", Verb.stop),
    ("take it out of the oven", Verb.stop),
    ("turn the heat down", Verb.lower),
    ("reduce the heat to low", Verb.lower),
    ("reduce the sauce", Verb.reduce),
    ("set the oven to 200", Verb.preheat),
    ("preheat a pan", Verb.heat),
    ("throw it away", Verb.bin),
    ("throw in an onion", Verb.add),
    ("let it simmer", Verb.simmer),
    ("toast bread", Verb.brown),
    ("a pinch of salt", Verb.add),
  )
  expect order(line).verb == verb
}

expect order("put the hob off").turning is none

test "the object isn't always what moves" {
  expect nouns("stir in the flour") == [:ingredient(:flour)]
  expect nouns("top it with cheese") == [:ingredient(:cheese)]
  expect order("top it with cheese").target?.noun == :it
  expect order("salt the water").target?.noun == :ingredient(:water)
  expect order("pour it into bowl 2").target?.ordinal == 2
  expect order("pour it into a second bowl").target?.ordinal == 2
  expect order("remove the chicken from the pan").source?.noun == :ware(:pan)
}

test "he refuses what he can't follow, and doesn't guess" {
  line = each(
    "add quinoa",
    "don't add salt",
    "add 200",
    "add -5 g salt",
    "bake at 900",
    "wait 2 weeks",
    "for 5 minutes",
  )
  expect parse(line) fails Refusal { .. }
}

test "any text is read or refused" (line: Text) {
  _ = parse(line) catch _ { [] }
}

test "cleaning is refused and separating is heard, wherever they come and whatever their object" {
  lead = each(
    "",
    "now carefully",
    "crack 2 eggs and",
    "take a bowl,",
    "stir some more and",
    "stir, then",
    "in a bowl",
    "let it",
  )
  object = each("", "it", "the eggs", "3 eggs", "an egg", "eggs", "pan 1", "a pan", "into bowl 2")
  expect parse("{lead} clean {object}") fails Refusal { .. }
  if lead == "let it" or object == "pan 1" or (lead == "in a bowl" and object == "into bowl 2") {
    expect parse("{lead} separate {object}") fails Refusal { .. }
  } else {
    expect verbs_in("{lead} separate {object}").last() == :separate
  }
}

test "the same words can describe a vessel" {
  word = each("clean", "separate")
  line = each(
    "a {word} pan",
    "take a large, {word} pan",
    "put it in a {word}, large pan",
    "put it in {word} pan",
    "heat {word} pan",
    "in a {word} pan, melt butter",
    "in {word} pan, melt butter",
    "leave it in a {word} pan",
    "put it in a large and {word} pan",
    "take 2 eggs and a {word} frying pan",
  )
  parsed = order(line)
  expect (parsed.target else parsed.things.last())?.article == :another
}

expect verbs_in("add 2 large, separate eggs") == [:add]
expect verbs_in("in separate water, boil an egg") == [:boil]
expect verbs_in("cut it in half and separate 2 eggs") == [:chop, :separate]

// What a line asks for, whatever its words were. It's none if he refuses it.
fn sense(line: Str) -> List<Order>? {
  all = parse(line) catch _ { return none }
  all.map(each => Order { ..each, said: "" })
}

test "said of food or a vessel, medium means no more than large does" {
  verb = each(Verb.all).phrases.cut(',').0
  for phrase in [
    "2 * onions",
    "* onions",
    "half a * onion and the * carrot",
    "2 *, ripe tomatoes",
    "2 * and ripe tomatoes",
    "2 chopped, * onions",
    "2 * finely chopped onions",
    "3 * cloves of garlic",
    "2 * and 3 small onions",
    "2 onions (*)",
    "2 onions, chopped, *, and a carrot",
    "a * pan",
    "2 eggs in a * mixing bowl",
    "2 eggs in a bowl, *",
    "it to * bowl",
    "it to a *, clean pan",
    "it on a * plate",
    "it from the * pot",
    "cheese over * potatoes",
  ] {
    for ending in ["", "over low heat", "on medium", "in the oven"] {
      line = "{verb} {phrase} {ending}"
      expect sense(line.replace("*", "medium")) == sense(line.replace("*", "large"))
    }
  }
}

test "anywhere else, medium is a flame" {
  line = each(
    "boil 2 onions over medium heat",
    "boil 2 onions (medium heat)",
    "boil 2 onions over a medium flame",
    "boil 2 onions on a medium for a minute",
    "boil 2 onions on medium with a carrot",
    "boil 2 onions on medium, finely chopped",
    "boil 2 onions for a minute, medium",
    "boil on medium 2 onions",
    "boil on medium milk and sugar",
    "on medium, slowly mix the eggs",
    "on medium toast bread",
    "turn it down to medium",
    "turn the pan to medium",
    "turn the pan medium",
    "turn the heat medium",
    "boil it, medium",
  )
  expect order(line).heat == :hob(:medium)
}

test "two food names in a row are one food, or are refused by name" {
  names = terms.meanings.filter_map((name, term) => {
    if term is :noun(:ingredient(_) | :group(_) | :look(_) | :dish(_)) { name } else { none }
  })

  for first in names {
    for second in names {
      name = "{first} {second}"
      all = parse("stir, then add 100 g {name} to the bowl") catch e {
        // He knows "milk chocolate", which leaves him with an unknown word.
        quoted = if name == "milk chocolate chips" { "chips" } else { name }
        expect e.reason.contains("\"{quoted}\"") and not terms.meanings.has(name)
        continue
      }

      expect all.flat_map(each => each.things.map(thing => thing.words)) == [name]
    }
  }
}

test "an unknown pair of names is refused wherever it comes" {
  name = each(
    "cream cheese",
    "garlic butter",
    "pasta water",
    "chicken mince",
    "flour eggs milk",
    "cream cheese mixture",
  )
  line = each(
    "*",
    "100 g * 2 eggs",
    "add salt to the *",
    "fry it in *",
    "top it with *",
    "take it from the *",
    "wait until the * melts",
    "let the * cool",
  )
  expect parse(line.replace("*", name)) fails Refusal { .. }
}

// This goes by the words, since the code's own idea of cooking is what's being tested.
const cooking_words = "heat, warm, reheat, preheat, melt, cook, fry, saute, soften, sweat, stir fry, brown, sear, toast,"
  + " caramelise, caramelize, grill, burn, char, blacken, scramble, boil, bring, blanch, simmer,"
  + " poach, stew, reduce, thicken, bake, roast"

fn every_verb() -> List<Text> { verbs.meanings.keys() }

fn check_only_careful(line: Str) {
  expect (line, sense(line.replace("*", "gently"))) == (line, sense(line.replace("*", "carefully")))
}

test "with any verb that doesn't cook, gently means no more than carefully" {
  verb = each(every_verb().filter(verb => not cooking_words.split_text(", ").has(verb)))
  for object in [
    "", "it", "in 100 g flour", "off the water", "the heat", "the oven", "2 medium eggs",
  ] {
    for ending in [
      "",
      "into a bowl",
      "in the oven",
      "down",
      "until thick",
      "to the pan on the hob",
    ] {
      for line in ["* # %", "# * %", "# % *", "add salt and * # %", "add salt and very * # %"] {
        check_only_careful(line.replace("#", verb).replace("%", "{object} {ending}"))
      }
    }
  }
}

test "adding gently on the heat, or gently reducing the heat, isn't cooking gently" {
  check_only_careful("* {each("add", "pour", "tip", "stir", "whisk", "fold")} the milk on the heat")
  check_only_careful("* reduce the heat")
  check_only_careful("leave it on the heat *")
}

test "beside a level, degrees or stirring, gently means no more than carefully with any verb" {
  verb = each(every_verb())
  for ending in [
    "* on high",
    "over medium heat *",
    "* at 200",
    "in a high oven, *",
    "off the heat *",
    "stirring *",
    ", whisking *, for a minute",
    ", stirring very *",
    ", stirring constantly and *",
    ", stirring it *",
    "while * stirring",
  ] {
    check_only_careful("{verb} it {ending}")
  }
}

test "with every verb that cooks, gently is low" {
  verb = each(cooking_words.split_text(", ").map(verb => "{verb}"))
  for rest in ["it", "2 onions in a pan for a minute", "the onions in the oven"] {
    low = sense("{verb} {rest} on low")
    expect low is not none
    expect sense("gently {verb} {rest}") == low and sense("{verb} {rest} gently") == low
  }
}

test "a closing preparation reaches some food or is refused, whatever roles the nouns have" {
  verb = each(Verb.all).phrases.cut(',').0
  links = ["in", "into", "to", "from", "off", "with", "and", "until"]
  for start in ["{verb}", "{verb} the potatoes"] {
    for first in links {
      for second in links {
        for last in ["a bowl", "the milk"] {
          line = "{start} {first} the water {second} {last}, chopped"
          parsed = order(line) catch Refusal(_) { continue }
          things = parsed.things + [parsed.target else Thing {}]
          expect (line, things.count(thing => thing.prepared == [:chopped])) == (line, 1)
        }
      }
    }
  }
}

test "he doesn't run two stages of a roast together" {
  expect parse("roast a chicken at 220 for 20 minutes and at 160 for 40 minutes") fails Refusal {
    ..,
  }
}

test "an instruction with two stages is refused, unless they have one heat and no times" {
  (first, second) = each(
    ("at 220 degrees", "at 160 degrees"),
    ("on high", "on low"),
    ("in a high oven", "in a low oven"),
    ("over medium heat", "off the heat"),
  )
  for stages in [
    "# for 2 minutes and % for 9 minutes",
    "# for 2 minutes % for 9 minutes",
    "for 2 minutes #, 9 minutes %",
    "for 2 minutes # and % for 9 minutes",
    "# until golden % until cooked",
  ] {
    line = "cook it {stages.replace("#", first)}"
    expect parse(line.replace("%", second)) fails Refusal { .. }
    if stages.contains("minutes") {
      expect parse(line.replace("%", first)) fails Refusal { .. }
    } else {
      expect verbs_in(line.replace("%", first)) == [:cook]
    }
  }
}

test "a range of heats, or one heat said twice, is one stage" {
  expect order("fry it for 5 minutes over low to medium heat").heat == :hob(:medium)
  expect order("bring it to a gentle simmer, over medium heat").heat == :hob(:medium)
  expect order("bake it at 180°C, 350°F, for an hour").degrees == 176
  expect order("turn the heat from high to low").heat == :hob(:low)
  expect order("bake it for 20 minutes at 200°C (400°F)").degrees == 204
}

test "a range of times is its second, however either end is hedged" {
  hedges = ["", "about", "roughly", "just about", "um"]
  range = "for {each(hedges)} 2 to {each(hedges)}"
  for time in ["3 minutes", "two and a half hours", "90 seconds"] {
    for line in ["simmer it *", "bake it at 200 *", "fry it * on high", "wait *"] {
      expected = sense(line.replace("*", "for {time}")) else panic("he refused")
      expect sense(line.replace("*", "{range} {time}")) == expected
    }
  }
}
