// Mashing some of the food in a vessel, and mashing food into other food.
import ../helpers/conversations { Ending, FewLines, Food, Opening, after_any }
import ../helpers/meals { Verdict, after, ending, look, verdict }
import ../pantry { Ingredient }
import ../session { Session }

const roast = "roast a chicken with 4 potatoes and salt"

test "mashing the potatoes leaves the chicken whole" {
  expect look(after("{roast} / mash the potatoes"))[0]
    .ends_with(": 1400 g chicken (browned); 4 potatoes (mashed, browned); 2 g salt.")
  expect verdict(after("{roast} / mash the potatoes / plate everything"))
    == Verdict { dish: "BAKED CHICKEN WITH POTATO MASH", stars: 4, complaints: 0 }
}

test "with no food named, he mashes and names both" {
  session = after("{roast} / mash {each("everything", "them", "it", "the tin")} / plate everything")
  expect session.entries[1].deed == "mash the chicken and potatoes in the tin"
  expect verdict(session).dish == "CHICKEN AND POTATO MASH"
}

test "crushing the garlic leaves the chicken whole, even if they've been stirred" {
  session =
    after("fry chicken with garlic and salt{each("", ", stirring")} on low / crush the garlic")
  expect session.entries[1].deed == "mash the garlic in the pan"
  expect look(session)[0].contains("200 g chicken (cooked); 5 g garlic (mashed, cooked)")
  expect not ending(session).contains("MASH")
}

test "the other pieces stay as they were, whatever they are" (other: Ingredient) {
  if other == :potato or not (other.group.is_piece or other == :egg) { return }

  for stirring in ["", " / stir"] {
    start =
      after("put 100 g {other.label}, 2 potatoes and 50 ml water in a bowl{stirring} / add flour")
    for line in [
      "mash the potatoes",
      "crush potatoes",
      "blend the potatoes with butter and milk",
      "mash the potatoes with the flour",
      "mash the potatoes for 2 minutes",
      "mash the potatoes until thick, stirring",
      "mash the potatoes in the bowl",
      "mash half the potatoes in a pot",
      "mash in 2 potatoes",
      "mash butter into the potatoes",
      "crush a potato into the {other.label}",
      "mash a potato in the bowl over low heat for 1 second",
    ] {
      // Mashing food in takes the vegetables and fruit too, which mashed_in.tests tries.
      if line == "mash in 2 potatoes" and other.group is :vegetable | :fruit { continue }

      var session = copy start
      _ = session.hear(line)
      portions = session.kitchen.ledger.portions
      expect (line, portions[0].marks) == (line, start.kitchen.ledger.portions[0].marks)
      expect line.contains("heat") or portions[0] == start.kitchen.ledger.portions[0]
      expect (line, portions.any(each => each.has(:mashed))) == (line, true)
    }
  }
}

// Each of these names a dish that's made of all its pieces.
const whole_dishes: List<Text> = ["soup", "stew", "curry", "salad", "stir-fry", "tomato sauce"]

test "he never mashes a piece that his step doesn't name" (
  opening: Opening,
  lines: FewLines,
  ending: Ending,
) {
  var start = after_any("{opening.line} / stir in a carrot / add an apple and an egg", lines)

  for food in Food.all {
    var session = copy start
    _ = session.hear("mash {food.words} {ending.words}")
    [entry] = session.entries[start.entries.size..] else continue
    if whole_dishes.any(dish => entry.deed.contains(dish)) { continue }

    for event in session.kitchen.events.filter(each => each.change is :mashed | :gritty) {
      for piece in session.kitchen.ledger.get(event.ids) {
        expect entry.deed.contains(piece.ingredient.label)
      }
    }
  }
}

test "butter, milk and the like are worked in as if the other pieces weren't there" {
  extras = each("butter, 50 ml milk and salt", "flour and a beaten egg", "oil and parsley")
  alone = after("put 2 potatoes, {extras} in a bowl / mash the potatoes").kitchen.ledger.portions
  beside =
    after("put 2 potatoes, {extras} and beef in a bowl / mash the potatoes").kitchen.ledger.portions
  expect beside[1..alone.size] == alone[1..] and beside[..alone.size].all(each => each.has(:mixed))
}

test "a dish isn't called a mash of the pieces that he left whole" {
  (lines, title) = each(
    ("bake a steak, 4 potatoes and salt / mash the potatoes", "POTATO MASH WITH BAKED BEEF"),
    ("{roast} / mash the potatoes / mash butter into the mash", "BAKED CHICKEN WITH POTATO MASH"),
    ("steam 4 potatoes / mash the potatoes / add grated cheese", "POTATO AND CHEESE MASH"),
  )
  expect verdict(after(lines)).dish == title
}

test "the mash can leave without the chicken" {
  session = after("{roast} / mash the potatoes / plate {each("the potatoes", "the mash")}")
  expect look(session)[1] == "- On the plate: 4 potatoes (mashed, browned); 2 g salt."
}

const drained = "in salted water / drain / take it off the heat"
const potatoes = "boil 4 chopped potatoes {drained}"
const roots = "boil 4 chopped potatoes and 2 chopped carrots {drained}"

test "mashing in butter mashes the potatoes" {
  line = each(
    "mash in 30 g butter and 50 ml milk",
    "mash butter into them",
    "mash the butter through the potatoes",
  )
  session = after("{potatoes} / {line}")
  expect session.entries[3].deed.starts_with("mash the potatoes")
  expect verdict(session) == Verdict { dish: "POTATO MASH", stars: 3, complaints: 0 }
}

test "so does mashing in cheese" {
  expect verdict(after("{potatoes} / mash in 50 g cheese")).dish == "POTATO AND CHEESE MASH"
}

test "it leaves the chicken whole" {
  session =
    after("roast a chicken with 4 potatoes and salt / mash in 30 g butter / plate everything")
  expect session.entries[1].deed == "mash the potatoes and 30 g butter in the tin"
  expect look(session)[0].contains("1400 g chicken (browned)")
  expect verdict(session)
    == Verdict { dish: "BAKED CHICKEN WITH POTATO MASH", stars: 4, complaints: 0 }
}

test "crushing garlic into a pan leaves the onion alone" {
  session = after("fry a chopped onion in oil / crush 2 cloves garlic into the pan")
  mashed = session.kitchen.ledger.portions.filter(each => each.has(:mashed))
  expect mashed.map(each => each.ingredient) == [:garlic]
}

test "he mashes what I name, and nothing else beside a mash" {
  (lines, title) = each(
    ("mash the carrots into the potatoes", "POTATO AND CARROT MASH"),
    ("mash the potatoes / mash in 30 g butter", "POTATO MASH WITH BOILED CARROTS"),
  )
  expect verdict(after("{roots} / {lines}")).dish == title
}

// `line` mashes just these of the ingredients that were out, and its step names them.
fn check_mashes(start: Session, line: Str, expected: [Ingredient]) {
  var session = copy start
  expect (line, session.hear(line)[0].starts_with("[")) == (line, true)
  for id, before in start.kitchen.ledger.portions {
    now = session.kitchen.ledger.portions[id]
    is_mashed = now.has(:mashed) and not before.has(:mashed)
    expect (line, now.ingredient, is_mashed) == (line, now.ingredient, expected.has(now.ingredient))
    if is_mashed {
      deed = session.entries[start.entries.size].deed
      expect deed.contains(now.ingredient.noun(now.amount))
    }
  }
}

type Ingredients = List<Ingredient> where it.size <= 4

// Returns a bowl of carrots and of the other pieces, and the vegetables and fruit that are in it.
fn bowl_of(others: Ingredients, is_stirred: Bool) -> (Session, List<Ingredient>) {
  pieces = Set.of([Ingredient.carrot] + others.filter(each => each.group.is_piece)).keys()
  list = pieces.map(each => "100 g chopped {each.label}").join(", ")
  session = after("put {list} in a bowl{if is_stirred { " / stir" } else { "" }}")
  (session, pieces.filter(each => each.group is :vegetable | :fruit))
}

test "he mashes all the vegetables and fruit that it goes into, and no other piece" (
  others: Ingredients,
  is_stirred: Bool,
) {
  (start, produce) = bowl_of(others, is_stirred)
  for food in ["the butter", "30 g butter and 50 ml milk", "50 g cheese", "a banana"] {
    for line in [
      "mash in %",
      "mash % in",
      "mash through %",
      "mash % through",
      "mash % into them",
      "mash % in it",
      "mash % through the vegetables and the fruit",
      "mash % into the bowl",
      "into the bowl, mash %",
      "mash in % for 2 minutes",
      "mash % into the bowl over low heat for 1 second",
    ] {
      lacks_fruit = line.ends_with("fruit") and produce.all(each => each.group != :fruit)
      if not lacks_fruit { check_mashes(start, line.replace("%", food), produce) }
    }
  }
}

test "if I name some of them, he mashes only those" (others: Ingredients, is_stirred: Bool) {
  (start, _) = bowl_of(others, is_stirred)
  for food in ["butter", "50 g cheese", "a banana"] {
    for line in [
      "mash % into the carrots",
      "mash % in the carrots",
      "mash % through the carrots",
      "mash % into the carrots in the bowl",
      "mash % in with the carrots",
      "mash % into the carrots over low heat for 1 second",
    ] {
      check_mashes(start, line.replace("%", food), [:carrot])
    }
  }
}

test "other verbs, and words that only say where, mash nothing else" (others: Ingredients) {
  (start, _) = bowl_of(others, is_stirred: false)
  for verb in ["crush", "blend", "blitz", "puree"] {
    check_mashes(start, "{verb} in butter", [])
    check_mashes(start, "{verb} 2 cloves garlic into the bowl", [])
  }

  check_mashes(start, "mash a banana in the bowl", [])
  for line in [
    "mash the carrots in the bowl",
    "in the bowl, mash the carrots",
    "mash the carrots with butter in the bowl",
    "mash the carrots in butter",
    "mash the carrots in the fridge",
    "mash the carrots into chunks",
    "mash through the carrots",
    "mash into the carrots",
  ] {
    check_mashes(start, line, [:carrot])
  }
}

test "each way to name what it goes into, and each mash that may be there" {
  start = "put 4 potatoes, 2 carrots, an apple and chicken in a bowl"
  (before, line, expected): (Str, Str, List<Ingredient>) = each(
    ("", "mash butter into the potatoes and carrots", [:potato, :carrot]),
    ("", "mash the carrots in the potatoes", [:potato, :carrot]),
    ("", "mash in the carrots", [:potato, :carrot, :apple]),
    ("", "mash butter in the bowl", [:potato, :carrot, :apple]),
    ("", "mash butter into the chicken", [:potato, :carrot, :apple, :chicken]),
    ("", "mash butter into 2 potatoes", []),
    (" / melt butter", "mash the pan into the potatoes", [:potato, :carrot, :apple, :chicken]),
    (" / crush garlic into the bowl", "mash in butter", [:potato, :carrot, :apple]),
    (" / mash the potatoes", "mash butter into them", []),
    (" / mash the potatoes", "mash in a banana", []),
    (" / mash the potatoes", "mash butter into the carrots", [:carrot]),
    (" / mash it / add peas", "mash in butter", []),
  )
  check_mashes(after(start + before), line, expected)
}

test "he never mashes meat or fish that I didn't name" (
  opening: Opening,
  lines: FewLines,
  food: Food,
  ending: Ending,
) {
  var start = after_any("{opening.line} / stir in bacon and a carrot / add fish and cream", lines)

  for name in ["butter", "the cream", "the carrot", "the sauce", "half the mixture", "the soup"] {
    for words in ["in {name}", "{name} into {food.words}", "{name} in with {food.words}"] {
      var session = copy start
      line = "mash {words} {ending.words}"
      _ = session.hear(line)
      if session.entries.size == start.entries.size { continue }

      for event in session.kitchen.events.filter(each => each.change == :mashed) {
        for piece in session.kitchen.ledger.get(event.ids) {
          is_unnamed_meat =
            piece.ingredient.group is :meat | :fish and not line.contains(piece.ingredient.label)
          expect (line, is_unnamed_meat) == (line, false)
        }
      }
    }
  }
}
