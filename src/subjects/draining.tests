// Draining food: where it and its liquid go, what counts as draining, and what follows from it.
import ../doing/ledger { Vessel, Ware }
import ../food
import ../helpers/conversations { Bath, Boiling, FewLines, Food, after_any, spoken }
import ../helpers/meals {
  Verdict, after, blame, boiled_pasta, check_same_answer, first_pot, first_tin, last_deed, look,
  salted_pasta, verdict,
}
import ../helpers/witness { Witness, long_absence }
import ../liquids
import ../session { Session }

test "pasta that's drained into a bowl leaves no water in the pot" {
  lines = "{boiled_pasta} / drain the pasta into a bowl"
  expect last_deed(after(lines))
    == "put the pasta from the pot in the bowl, then drain the water from the pot into the bin"
  expect look(after(lines)) == [
    "- In the pot, over high heat: nothing.",
    "- In the bowl: 200 g pasta (cooked).",
    "- In the bin: 2000 ml water.",
  ]
  expect blame(after(lines)).is_empty()
}

test "draining pasta into a sauce keeps the sauce" {
  expect look(after("put cream in a bowl / {boiled_pasta} / drain the pasta into the bowl"))[0]
    == "- In the bowl: 150 ml cream; 200 g pasta (cooked)."
}

test "he only says that he drained what he did" {
  expect last_deed(after("{boiled_pasta} / drain half the pasta into a bowl"))
    == "put 100 g of the pasta from the pot in the bowl"
  expect last_deed(after("fry an onion / drain it into a bowl"))
    == "put the onion from the pan in the bowl"
  expect last_deed(after("plate cream / drain the cream on the plate"))
    == "leave the cream on the plate"
  expect last_deed(after("fry bacon in oil / drain it"))
    == "try to drain the bacon and oil in the pan"
  expect last_deed(
    after("{boiled_pasta} / boil peas in stock in a pan / drain the pasta and peas into a bowl")
  ).ends_with("then drain the water from the pot and the stock from the pan into the bin")
}

test "binning it, draining it and serving are as they were" {
  expect look(after("{salted_pasta} / bin it"))[1]
    == "- In the bin: 200 g pasta (cooked); 2 g salt; 2000 ml water."
  expect blame(after("{salted_pasta} / bin it")) == [(:wasted, 2)]
  expect last_deed(after("{salted_pasta} / drain {each("it", "the pasta", "the water")}"))
    == "drain the salt and water from the pot into the bin"
  expect look(after("simmer 2 carrots in stock / serve the stock"))[1]
    == "- On the plate: 2 carrots (cooked); 500 ml stock."
}

test "draining food where it is still bins its liquid" {
  line =
    each("drain it in the pot", "drain it back into the pot", "chop an onion / drain in the pot")
  expect last_deed(after("{boiled_pasta} / {line}")) == "drain the water from the pot into the bin"
}

test "draining it into a bowl strains it, if it's only liquid" {
  expect last_deed(after("heat stock / drain {each("it", "the stock")} into a bowl"))
    == "drain the stock from the pot into the bowl"
}

test "a dusting of flour and a dash of vinegar don't make cooking water a sauce" {
  lines = "stir beef, 10 g flour, vinegar and a litre of water in a pot / drain it"
  expect last_deed(after(lines)) == "drain the vinegar and water from the pot into the bin"
}

test "draining an empty plate in the oven isn't about the tin that's there" {
  var session = after("put water in a tin in the oven")
  expect session.hear("drain the plate in the oven") == ["There's nothing in it."]
}

test "draining it or them into something is like naming the food" {
  bath = each(Bath.all)
  start = after("put cream and sugar in a tin / {bath.line} / {each("taste it", "stir it")}")
  for target in ["into the tin", "into the cream", "into a bowl", "in a bowl", "onto the plate"] {
    for pronoun in ["it", "them"] {
      check_same_answer(start, "drain {pronoun} {target}", "drain the {bath.pieces.label} {target}")
    }
  }
}

test "drained food arrives without its liquid, which goes in the bin" {
  bath = each(Bath.all.filter(each => each.liquid.group.is_liquid))
  thing = each("it", "them", "", "the pot", "everything")
  after = after("put cream in a tin / {bath.line} / drain {thing} into the tin").kitchen.ledger
  for portion in after.portions {
    if portion.ingredient == bath.liquid {
      expect portion.place == :bin and portion.came_from == first_pot
    }

    if portion.ingredient == bath.pieces or portion.ingredient == :cream {
      expect portion.place == first_tin
    }
  }
}

test "a liquid that's fetched for food to be drained into isn't binned" {
  after = after("{Bath.pasta.line} / drain {each("it", "the pasta")} into 200 ml cream")
  expect food.names(after.kitchen.ledger.at(:bin)) == "salt and water"
}

const bechamel = "melt 30 g butter in a pan / stir in 30 g flour /"
  + " whisk in 400 ml milk and simmer until thick / take it off the heat"

test "draining it into the sauce keeps the milk" {
  lines = "{bechamel} / {salted_pasta} / drain it into the sauce"
  expect look(after("{lines} / serve")).last() == "- In the bin: 2 g salt; 2000 ml water."
  expect verdict(after(lines)) == Verdict { dish: "PASTA WITH BÉCHAMEL", stars: 5, complaints: 0 }
}

test "what I drain into the sauce isn't the sauce, even if I stirred that last" {
  line = "drain it into the {each("sauce", "pan")}"
  var session = after("{bechamel} / {salted_pasta} / stir the sauce / {line}")
  expect food.names(session.kitchen.ledger.at(:bin)) == "salt and water"
  expect session.hear(line) == ["It's in there already."]
}

test "pasta in its water isn't the sauce or the soup that it's drained into" {
  (start, name) =
    each(("fry mushrooms / add cream", "sauce"), ("simmer 2 carrots in stock", "soup"))
  line = "drain {each("it", "the pasta", "the pasta in the pot")} into the {name}"
  expect look(after("{start} / {boiled_pasta} / {line}"))[1..] == [
    "- In {if name == "soup" { "pot 2" } else { "the pot" }}, over high heat: nothing.",
    "- In the bin: 2000 ml water.",
  ]
}

test "he can't drain pasta into a sauce that isn't there" {
  var session = after(boiled_pasta)
  expect session.hear("drain it into the sauce") == ["What sauce? I see no sauce."]
}

test "whatever came before, draining food into a vessel bins nothing that was in it" (
  bath: Bath,
  lines: FewLines,
) {
  for ware in [Ware.bowl, :pan] {
    var start = after_any(bath.line, lines)
    _ = start.hear("put 200 ml wine, 5 g sugar, 2 g salt and 50 g peas in another {ware.name}")

    number = start.kitchen.count(ware)
    sauce = start.kitchen.ledger.ids_at(:vessel(Vessel { ware, number }))
    expect sauce.size == 4

    pieces = bath.pieces.label
    things = Food.all.map(each => "{each.words}")
      + ["the {pieces}", "the {pieces} and the peas", "the peas", "pot 1", "from pot 1"]
    for lead in ["", "taste pot 1, then"] {
      for thing in things {
        for ending in ["", "over low heat"] {
          var session = copy start
          line = "{lead} drain {thing} into {ware.name} {number} {ending}"
          _ = session.hear(line)
          binned =
            session.kitchen.ledger.at(:bin).filter(each => each.measured_by == start.kitchen.step)
          expect (line, food.names(binned)) == (line, "")
        }
      }
    }
  }
}

test "draining food on the heat counts as leaving it there" {
  drained = "boil 200 g pasta in 2 litres of water for 10 minutes / drain it"
  var session = after(drained)
  expect session.hear("fry an onion in oil in a pan for 10 minutes")[1]
    == "You have burnt the pasta. I blame instruction 2, \"drain it\"."

  end = session.hear("serve the pasta")
  expect end.has("I can still taste the burning from instruction 2, \"drain it\".")
  expect end.filter(line => line.contains("To blame for the burning"))
    == ["2. Drain the water from the pot into the bin. [To blame for the burning.]"]
  expect blame(after("{drained} / {each("wait 10 minutes", "cook it for 10 minutes")}"))
    == [(:burnt, 3)]
}

test "pouring off the water counts as draining" {
  lines = "{boiled_pasta} / pour off the water / fry an onion for 10 minutes"
  expect last_deed(after(lines)).starts_with("fry 1 onion in the pan")
    and blame(after(lines)) == [(:burnt, 2)]
}

// Checks that what follows `lines` is just what follows "drain it".
fn check_draining(lines: Str) {
  start = "boil 200 g pasta in 2 litres of salted water"
  var session = after("{start} / {lines}")
  draining = session.kitchen.step
  expect session.hear("fry an onion for 10 minutes")[0].contains("1 onion in the pan")
  expect blame(session) == [(:burnt, draining)]
}

test "every way of throwing out all the water counts as draining" {
  check_draining(
    each(
      "discard the water",
      "drain the water",
      "tip the water into the sink",
      "pour off 2 litres of water",
      "pour off half the water, then discard the rest",
    )
  )
}

test "every way of moving all the water counts as draining" {
  check_draining(
    each(
      "remove the water",
      "pour the water into a bowl",
      "add the water to another pot",
      "strain the water into a bowl",
      "reserve a cup of water, then pour off the water",
    )
  )
}

test "taking off some of the water, or all of the fat, isn't draining" {
  some_water = after("{Bath.pasta.line} / pour off half the water")
  expect not food.has_change(some_water.kitchen.ledger.portions, :drained)

  line = "{each("pour off", "drain", "reserve")} the oil"
  expect after("fry bacon in oil / {line} / fry an egg").kitchen.count(:pan) == 1
}

test "a burn after draining is never blamed on an instruction before it" (
  boiling: Boiling,
  earlier: FewLines,
  later: FewLines,
) {
  var session = Session.new(), witness = Witness.new()
  for line in ["{boiling.line}"] + earlier.map(spoken) { _ = witness.dictate(edit session, line) }
  ids = session.kitchen.ledger.ids_at(first_pot)
  unburnt = ids.filter(id => not session.kitchen.ledger.portions[id].has(:burnt))
  holds_liquid = not liquids.sauce_liquid(session.kitchen.ledger, ids).is_empty()
    or liquids.is_blended(session.kitchen.ledger.get(ids))
  expect witness.dictate(edit session, "drain pot 1") == not holds_liquid
  if holds_liquid { return }

  draining = session.kitchen.step
  for line in later.map(spoken) + [long_absence] { _ = witness.dictate(edit session, line) }
  for portion in session.kitchen.ledger.get(unburnt) {
    if portion.marks.get(:burnt) is some(cause) { expect cause >= draining }
  }
}

const drained_rice = "boil 200 g rice in 1 litre of water / drain it"

test "he doesn't fry a steak in the drained rice" {
  expect look(after("{drained_rice} / fry a steak for 1 minute"))[..2] == [
    "- In the pot, over high heat: 200 g rice (cooked).",
    "- In the pan, over medium heat: 250 g beef.",
  ]
}

test "he fries in a pot that was named, or that he's frying in already" {
  site = each("in the pot", "with the rice", "in the rice", "in it")
  expect look(after("{drained_rice} / fry a steak {site} for 1 minute"))[0]
    == "- In the pot, over high heat: 200 g rice (cooked); 250 g beef."
  expect look(after("melt butter in a pot / fry an onion / fry 2 cloves of garlic")).size == 1
  expect last_deed(after("{drained_rice} / fry it in a pan for 1 minute / fry an egg"))
    .starts_with("fry 1 egg in the pan")
}

test "frying something else leaves boiled, drained food to itself" {
  boiling = each(Boiling.all.map(each => "{each.line}") + ["boil rice and water in a pan"])
  between = each("look", "stir in oil", "turn it down", "put it in a bowl, then return it to a pot")
  frying = each("fry a steak", "sear an onion in oil", "scramble 2 eggs", "toast bread")
  var session = Session.new()
  for line in ["{boiling}", "drain it", "{between}"] { _ = session.hear(line) }

  expect session.hear(frying)[0].starts_with("[")
  portions = session.kitchen.ledger.portions
  fried = portions.filter(each => each.measured_by == session.kitchen.step)
  expect not fried.is_empty() and fried.all(each => each.place != portions[0].place)
}
