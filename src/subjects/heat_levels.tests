// When "medium" and "gently" ask for a heat, and how many heats an instruction may give.
import ../helpers/meals { Verdict, after, deeds, last_deed, look, verdict }
import ../helpers/readings { order, sense, verbs_in }
import ../reading/clauses
import ../reading/orders { Refusal }
import ../reading/vocabulary { Verb, verbs }

test "medium food and vessels light no hob" {
  lines = "chop 2 medium onions / crack 3 medium eggs into a medium bowl"
  expect look(after("{lines} / put 500 ml milk in a medium saucepan")) == [
    "- On the board: 2 onions (chopped).",
    "- In the bowl: 3 eggs.",
    "- In the pot: 500 ml milk.",
  ]
  expect look(after("whisk 2 eggs in a medium bowl")) == ["- In the bowl: 2 eggs."]
  expect deeds(
    after("fry 3 medium onions in a medium pan over low heat for 5 minutes / turn it up to medium")
  ) == ["fry 3 onions in the pan over low heat for 5 minutes", "put the pan over medium heat"]
}

test "said of food or a vessel, medium means no more than large does" {
  verb = each(Verb.all).phrases.cut(',').0
  for phrase in [
    "2 * onions",
    "* onions",
    "half a * onion and the * carrot",
    "2 *, ripe tomatoes",
    "2 * and ripe tomatoes",
    "2 chopped, * onions",
    "2 * finely chopped onions",
    "3 * cloves of garlic",
    "2 * and 3 small onions",
    "2 onions (*)",
    "2 onions, chopped, *, and a carrot",
    "a * pan",
    "2 eggs in a * mixing bowl",
    "2 eggs in a bowl, *",
    "it to * bowl",
    "it to a *, clean pan",
    "it on a * plate",
    "it from the * pot",
    "cheese over * potatoes",
  ] {
    for ending in ["", "over low heat", "on medium", "in the oven"] {
      line = "{verb} {phrase} {ending}"
      expect sense(line.replace("*", "medium")) == sense(line.replace("*", "large"))
    }
  }
}

test "anywhere else, medium is a flame" {
  line = each(
    "boil 2 onions over medium heat",
    "boil 2 onions (medium heat)",
    "boil 2 onions over a medium flame",
    "boil 2 onions on a medium for a minute",
    "boil 2 onions on medium with a carrot",
    "boil 2 onions on medium, finely chopped",
    "boil 2 onions for a minute, medium",
    "boil on medium 2 onions",
    "boil on medium milk and sugar",
    "on medium, slowly mix the eggs",
    "on medium toast bread",
    "turn it down to medium",
    "turn the pan to medium",
    "turn the pan medium",
    "turn the heat medium",
    "boil it, medium",
  )
  expect order(line).heat == :hob(:medium)
}

test "gently folding in flour makes a batter, and lights no hob" {
  lines = "cream 100 g butter and 100 g sugar / beat in 2 eggs / gently fold in 100 g flour"
  expect look(after(lines))
    == ["- In the bowl: the batter, made of 100 g butter, 100 g sugar, 2 eggs and 100 g flour."]
  expect verdict(after("{lines} / bake in a medium oven for 25 minutes"))
    == Verdict { dish: "CAKE", stars: 5, complaints: 0 }
}

test "pasta that's added gently goes in the boiling water" {
  lines = "boil 2 litres of water / gently add 200 g pasta"
  expect look(after(lines)) == ["- In the pot, over high heat: 2000 ml water; 200 g pasta."]
  expect look(after("{lines} / gently pour off the water"))
    == ["- In the pot, over high heat: 200 g pasta.", "- In the bin: 2000 ml water."]
}

test "cooking gently is low, unless I give a level or it's the stirring that's gentle" {
  (line, heat) = each(
    ("gently fry 2 chopped onions for 5 minutes", "over low heat"),
    ("fry 2 chopped onions for 5 minutes, stirring gently", "over medium heat"),
    ("fry 2 chopped onions over high heat for 1 minute gently", "over high heat"),
    ("gently bake a potato", "at 150°C"),
    ("gently bake a potato at 200", "at 200°C"),
    ("cook a potato gently in the oven", "at 150°C"),
    ("gently preheat the oven", "to 150°C"),
    ("fry an onion gently, stirring", "over low heat"),
    ("fry an onion gently while stirring", "over low heat"),
    ("gently fry an onion, stirring gently", "over low heat"),
    ("stirring constantly, gently fry an onion", "over low heat"),
    ("while stirring fry an onion gently", "over low heat"),
    ("add milk and very gently heat it", "over low heat"),
    ("add milk / let it boil gently", "over low heat"),
    ("add milk / gently reduce it", "over low heat"),
    ("add milk / gently put it on the heat", "over low heat"),
    ("put milk in a pan / return the pan to the heat gently", "over low heat"),
    ("stir milk over a gentle heat", "over low heat"),
  )
  expect last_deed(after(line)).contains(heat)
}

// This goes by the words, since the code's own idea of cooking is what's being tested.
const cooking_words = "heat, warm, reheat, preheat, melt, cook, fry, saute, soften, sweat, stir fry, brown, sear, toast,"
  + " caramelise, caramelize, grill, burn, char, blacken, scramble, boil, bring, blanch, simmer,"
  + " poach, stew, reduce, thicken, bake, roast"

fn every_verb() -> List<Text> { verbs.meanings.keys() }

fn check_only_careful(line: Str) {
  expect (line, sense(line.replace("*", "gently"))) == (line, sense(line.replace("*", "carefully")))
}

test "with any verb that doesn't cook, gently means no more than carefully" {
  verb = each(every_verb().filter(verb => not cooking_words.split_text(", ").has(verb)))
  for object in [
    "", "it", "in 100 g flour", "off the water", "the heat", "the oven", "2 medium eggs",
  ] {
    for ending in [
      "",
      "into a bowl",
      "in the oven",
      "down",
      "until thick",
      "to the pan on the hob",
    ] {
      for line in ["* # %", "# * %", "# % *", "add salt and * # %", "add salt and very * # %"] {
        check_only_careful(line.replace("#", verb).replace("%", "{object} {ending}"))
      }
    }
  }
}

test "adding gently on the heat, or gently reducing the heat, isn't cooking gently" {
  check_only_careful("* {each("add", "pour", "tip", "stir", "whisk", "fold")} the milk on the heat")
  check_only_careful("* reduce the heat")
  check_only_careful("leave it on the heat *")
}

test "beside a level, degrees or stirring, gently means no more than carefully with any verb" {
  verb = each(every_verb())
  for ending in [
    "* on high",
    "over medium heat *",
    "* at 200",
    "in a high oven, *",
    "off the heat *",
    "stirring *",
    ", whisking *, for a minute",
    ", stirring very *",
    ", stirring constantly and *",
    ", stirring it *",
    "while * stirring",
  ] {
    check_only_careful("{verb} it {ending}")
  }
}

test "with every verb that cooks, gently is low" {
  verb = each(cooking_words.split_text(", ").map(verb => "{verb}"))
  for rest in ["it", "2 onions in a pan for a minute", "the onions in the oven"] {
    low = sense("{verb} {rest} on low")
    expect low is not none
    expect sense("gently {verb} {rest}") == low and sense("{verb} {rest} gently") == low
  }
}

test "he doesn't run two stages of a roast together" {
  expect clauses.parse(
    "roast a chicken at 220 for 20 minutes and at 160 for 40 minutes"
  ) fails Refusal { .. }
}

test "an instruction with two stages is refused, unless they have one heat and no times" {
  (first, second) = each(
    ("at 220 degrees", "at 160 degrees"),
    ("on high", "on low"),
    ("in a high oven", "in a low oven"),
    ("over medium heat", "off the heat"),
  )
  for stages in [
    "# for 2 minutes and % for 9 minutes",
    "# for 2 minutes % for 9 minutes",
    "for 2 minutes #, 9 minutes %",
    "for 2 minutes # and % for 9 minutes",
    "# until golden % until cooked",
  ] {
    line = "cook it {stages.replace("#", first)}"
    expect clauses.parse(line.replace("%", second)) fails Refusal { .. }
    if stages.contains("minutes") {
      expect clauses.parse(line.replace("%", first)) fails Refusal { .. }
    } else {
      expect verbs_in(line.replace("%", first)) == [:cook]
    }
  }
}

test "a range of heats, or one heat said twice, is one stage" {
  expect order("fry it for 5 minutes over low to medium heat").heat == :hob(:medium)
  expect order("bring it to a gentle simmer, over medium heat").heat == :hob(:medium)
  expect order("bake it at 180°C, 350°F, for an hour").degrees == 176
  expect order("turn the heat from high to low").heat == :hob(:low)
  expect order("bake it for 20 minutes at 200°C (400°F)").degrees == 204
}
