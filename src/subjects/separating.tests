// Tries separating eggs.
import ../doing/kitchen
import ../doing/ledger
import ../help
import ../helpers/conversations { FewLines, Food, Opening, after_any }
import ../helpers/meals {
  Verdict, after, blame, check_refused, check_same_answer, deeds, ending, ingredients, look,
  verdict,
}
import ../narration
import ../pantry
import ../review
import ../session { Session }

test "he fetches and separates eggs in one step, which takes as long as cracking them" {
  session = after("separate 4 eggs")
  expect deeds(session)
    == ["separate 4 eggs, putting the egg yolks in bowl 1 and the egg whites in bowl 2"]
  expect look(session) == ["- In bowl 1: 4 egg yolks.", "- In bowl 2: 4 egg whites."]
  expect session.kitchen.seconds == after("crack 4 eggs").kitchen.seconds
  expect blame(session).is_empty() and ingredients(session) == ["4 eggs"]
}

test "he separates some of the eggs that are out, and the rest stay behind" {
  start = each(
    "crack 3 eggs into a bowl",
    "crack an egg / crack an egg / crack an egg",
    "take an egg / crack 2 eggs",
  )
  lines = "{start} / separate {each("2 of the eggs", "2 of them", "two thirds of it")}"
  expect look(after(lines))
    == ["- In bowl 1: 1 egg.", "- In bowl 2: 2 egg yolks.", "- In bowl 3: 2 egg whites."]
  expect ingredients(after(lines)) == ["3 eggs"]
  expect after("{lines} / separate the rest").entries.last()?.deed
    == "separate 1 egg from bowl 1, putting the egg yolk in bowl 4 and the egg white in bowl 5"
}

test "he takes the eggs from wherever they are, and leaves what they were in" {
  (start, left) = each(
    ("put 100 g flour in a bowl / crack in 3 eggs", "- In bowl 1: 100 g flour."),
    ("put 3 eggs and salt on a board", "- On the board: 2 g salt."),
    ("put milk in a pot / crack in 3 eggs", "- In the pot: 250 ml milk."),
    ("put 3 eggs and water in a pot / stir", "- In the pot: 500 ml water."),
    ("crack 3 eggs into a pan / add 2 onions", "- In the pan: 2 onions."),
    ("plate 3 eggs and an apple", "- On the plate: 1 apple."),
    ("beat 2 eggs in a pan / crack in 3 eggs", "- In the pan: 2 eggs."),
  )
  session = after("{start} / separate {each("the eggs", "eggs", "them", "")}")
  places = look(session)
  expect places.size == 3 and places.has(left) and blame(session).is_empty()
  expect [": 3 egg yolks.", ": 3 egg whites."].all(part => places.any(each => each.ends_with(part)))
}

test "with no eggs out, he fetches his usual two" {
  start = each("take a pan", "take 3 yolks", "take 3 eggs / bin them", "separate 3 eggs")
  expect after("{start} / separate the eggs").entries.last() is some(last)
    and last.deed.starts_with("separate 2 eggs, putting")
}

test "whole eggs come before beaten ones that were handled since" {
  session = after("put 3 eggs in a tin / beat 2 eggs in a pan / separate the eggs")
  expect session.entries[2].deed.starts_with("separate 3 eggs from the tin,")
}

test "separating undoes no beating, smashing or cooking" {
  start = each(
    "beat 2 eggs",
    "mix 100 g flour, 2 eggs and 300 ml milk",
    "take 2 eggs / chop them",
    "fry 2 eggs",
    "boil 2 eggs in water",
    "burn 2 eggs",
  )
  check_refused(after(start), "separate {each("the eggs", "them", "1 of the eggs")}")
}

test "eggs that have begun to cook are no less cooked for being separated" {
  start = "boil 2 eggs in boiling water for a minute"
  progress = after(start).kitchen.ledger.portions[0].progress
  parts = after("{start} / separate them").kitchen.ledger.portions
    .filter(each => each.ingredient is :yolk | :white)
  expect progress.cooking > 0 and parts.map(each => each.progress) == [progress, progress]
}

test "both parts of a cracked egg keep its history" {
  parts = after("peel an egg / separate it").kitchen.ledger.portions
  expect parts.size == 2 and parts.all(each => each.marks.get(:cracked) == 1)
}

test "he refuses other food, or a place to put them" {
  start = after(each("take a pan", "put 3 eggs and 100 g flour in a bowl"))
  for rest in [
    "200 ml milk",
    "2 eggs and 100 g flour",
    "2 eggs into a pan",
    "the flour",
    "2 yolks",
    "the yolks",
    "the yolks from the yolks",
    "the yolks from the flour",
    "3 yolks from the whites",
    "the yolks from the whites into a bowl",
    "the mixture",
    "everything",
    "the bowl",
    "2 chopped eggs",
    "the boiled eggs",
    "2 mg egg",
    "the eggs into the bowl",
    "the eggs in a bowl",
    "2 eggs in the bowl",
    "the eggs over the bowl",
    "the eggs into the flour",
    "the eggs into the bin",
    "the eggs from the bin",
    "the eggs from the flour",
    "the eggs in the fridge",
    "the eggs on the hob",
    "the eggs over low heat",
    "the eggs, covered",
  ] {
    check_refused(Session.new(), "separate {rest}")
    check_refused(start, "separate {rest}")
  }
}

test "he refuses eggs that aren't there" {
  check_refused(after("take 3 eggs"), "separate {each("4 of the eggs", "the eggs and 1 of them")}")
  check_refused(after(each("chop 2 onions", "take a pan", "separate 2 eggs")), "separate them")
}

expect look(after("put 100 g flour in a separate bowl")) == ["- In the bowl: 100 g flour."]

test "yolks from the pantry are listed apart from separated ones" {
  start = "put 2 egg yolks in a pan / separate an egg / add it to the pan"
  expect look(after(start)) == ["- In the pan: 3 egg yolks.", "- In bowl 2: 1 egg white."]
  expect ingredients(after(start)) == ["2 egg yolks", "1 egg"]
  expect blame(after("{start} / serve")) == [(:raw, 4)]
}

test "they cook and are named like yolks and whites from the pantry" {
  start = each("separate 4 eggs", "crack 4 eggs into a tin / separate them")
  job = each(
    "whisk *",
    "fry *",
    "simmer * in water",
    "whisk * with 200 ml oil",
    "whisk * with 50 g sugar / bake it at 120",
  ).replace("*", each("the yolks", "the whites"))
  plates = [start, "take 4 whites / take 4 yolks"].map(
    lines => after("{lines} / {job} / serve").kitchen.ledger.at(:plate)
  )
  expect review.title(plates[0]) == review.title(plates[1])
  expect narration.inventory(plates[0]) == narration.inventory(plates[1])
}

test "the yolks make custard, and the whites are left over" {
  session = after(
    "separate 4 eggs / whisk the yolks with 50 g sugar / whisk in 500 ml milk"
      + " / stir over low heat until thick"
  )
  expect ingredients(session) == ["4 eggs", "50 g sugar", "500 ml milk"]
  expect verdict(session) == Verdict { dish: "CUSTARD", stars: 5, complaints: 0 }
  expect ending(session).contains("\n5. Serve")
  expect ending(session).contains("- In bowl 2: 4 egg whites.")
}

test "the whites make meringue, and only binning the yolks is waste" {
  meringue = "whisk the whites until stiff / whisk in 150 g sugar / bake at 120 for 90 minutes"
  session = after("separate 3 eggs / {meringue}")
  expect verdict(session) == Verdict { dish: "MERINGUE", stars: 4, complaints: 0 }
  expect ending(session).contains("the plate: 3 egg whites")

  expect blame(after("separate 3 eggs / discard the yolks / {meringue} / serve")) == [(:wasted, 2)]
}

test "if neither part is served, he blames the instruction that fetched the eggs" {
  expect ingredients(after("separate the eggs / fry 100 g bacon")) == ["2 eggs", "100 g bacon"]

  start = each("separate the eggs", "take 2 eggs / separate them")
  expect blame(after("{start} / fry 100 g bacon / serve")) == [(:unserved, 1)]
}

test "other yolks on the plate excuse no separating" {
  other = each("take 2 yolks", "separate 2 eggs")
  expect blame(after("separate 3 eggs / {other} / fry the yolks / serve")) == [(:unserved, 1)]
}

test "eggs that were fetched together are leftovers, whichever of them he separated" {
  start = "crack 3 eggs / separate 2 of the eggs"
  expect blame(after("{start} / fry the {each("yolks", "whites", "egg")} / serve")).is_empty()
}

test "any yolk excuses all the white from its separating, whoever fetched it" {
  first = each("an egg", "1 mg egg")
  expect blame(after("crack {first} / crack 2 eggs / separate them / fry half the yolks / serve"))
    .is_empty()
}

test "he separates the whites from the yolks of eggs that lie in flour" {
  session = after("put 100 g flour in a bowl / add 3 eggs / separate the whites from the yolks")
  expect look(session)
    == ["- In bowl 1: 100 g flour.", "- In bowl 2: 3 egg yolks.", "- In bowl 3: 3 egg whites."]
  expect blame(session).is_empty()
}

test "the yolks from the whites are the eggs, whatever is out" {
  start = after(each("take a pan", "take 3 eggs", "beat 3 eggs", "take 3 yolks and 3 whites"))
  for rest in [
    "the yolks from the whites",
    "the whites from the yolks",
    "egg whites from yolks",
    "the yolk from the white",
    "the white from the yolk",
  ] {
    check_same_answer(start, "separate {rest}", "separate the eggs")
  }
}

test "a vessel that the eggs are in only says which eggs" {
  start = "put 3 eggs in a pan / put 2 eggs in a pot"
  rest = each("the eggs in the pan", "them in pan 1", "the eggs from the pan")
  expect after("{start} / separate {rest}").entries[2].deed
    .starts_with("separate 3 eggs from the pan,")
}

expect ingredients(after("crack and separate 3 eggs")) == ["3 eggs"]

test "he follows the example that help gives" {
  example =
    help.instructions().first_where(line => line.contains("separate")) else panic("no example")
  expect blame(after(example.trim_prefix("- "))).is_empty()
}

test "it or them is the yolks straight afterwards, however few they are" {
  start = after(
    each("separate 3 eggs", "take 2 apples / separate an egg", "take 3 eggs / separate 1 of them")
  )
  for line in [
    "whisk *", "put * in a pan", "fry *", "bin *", "add sugar to *", "cover *", "serve *",
  ] {
    for pronoun in ["it", "them"] {
      check_same_answer(start, line.replace("*", pronoun), line.replace("*", "the yolks"))
    }
  }
}

test "he stirs each part into the mousse, and not back into the other" {
  steps = each(
    "stir in the yolks / whisk the whites / fold in the whites",
    "whisk the whites / fold in the whites / add the yolks",
  )
  session = after("melt 200 g chocolate / let it cool / separate 3 eggs / {steps}")
  expect session.kitchen.ledger.ids_by_place().keys().map(place => session.kitchen.name(place))
    == ["the pan"]
}

test "he does put them together if I've worked on the other part, say so, or have nothing else out" {
  lines = each(
    "take a pan / separate 3 eggs / whisk the whites / fold in the yolks",
    "take a pan / separate 3 eggs / add sugar / add the whites",
    "take a pan / separate 3 eggs / add the yolks to the whites",
    "separate 3 eggs / add the whites",
  )
  expect after(lines).kitchen.ledger.ids_by_place().size == 1
}

test "them is the eggs, whatever I've handled since, unless he has only just separated some" {
  start = after("crack 3 eggs / put flour and sugar in a pan")
  check_same_answer(start, "separate them", "separate the eggs")
  check_refused(start, "separate it")
  check_refused(after("crack 4 eggs / separate 2 of them"), "separate them")
}

test "he takes the latest eggs, and makes up a count from the others" {
  start = "take 6 eggs / bin them / put 3 eggs in a pan / put 2 eggs in a pot"
  for (rest, taken) in [
    ("the eggs", "2 eggs from the pot"),
    ("half the eggs", "1 egg from the pot"),
    ("1 of the eggs / separate the rest", "1 egg from the pot"),
    ("3 of the eggs", "1 egg from the pan and 2 eggs from the pot"),
    ("3 of the eggs / separate the rest", "2 eggs from the pan"),
  ] {
    deed = after("{start} / separate {rest}").entries.last()?.deed else ""
    listed = deed.trim_prefix("separate ").cut(',').0
    expect listed.split_text(" and ").list().sorted().join(" and ") == taken
  }

  check_refused(after(start), "separate 6 of the eggs")
}

// The weight in each place of all but egg, counting what has just boiled over as still in its pot.
fn other_food(
  session: Session,
  spills: [kitchen.Spill],
) -> Map<(ledger.Place, pantry.Ingredient), Int> {
  var weights = Map<(ledger.Place, pantry.Ingredient), Int>()
  for each in session.kitchen.ledger.portions {
    weights.get_or_insert((each.place, each.ingredient), 0) += each.amount
  }

  for each in spills.flat_map(spill => spill.lost) {
    weights.get_or_insert((each.place, each.ingredient), 0) += each.amount
    weights.get_or_insert((:bin, each.ingredient), 0) -= each.amount
  }

  weights.filter(((_, ingredient), amount) => amount != 0 and ingredient.group != :egg)
}

test "whatever came before, separating moves only egg and lists it once" (
  opening: Opening,
  lines: FewLines,
) {
  var start = after_any("{opening.line} / add 3 eggs", lines)

  for named in Food.all {
    var session = copy start
    if not session.hear("separate {named.words}")[0].starts_with("[") { continue }

    expect other_food(session, session.kitchen.spills) == other_food(start, [])
    fetched = session.kitchen.ledger.measured[start.kitchen.ledger.measured.size..]
    is_out =
      start.kitchen.ledger.portions.any(each => each.ingredient == :egg and each.place != :bin)
    expect fetched.map(each => each.ingredient.measure(each.amount)).join(", ")
      == if named == :eggs or not is_out { "2 eggs" } else { "" }
  }
}
