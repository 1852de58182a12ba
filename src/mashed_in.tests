// Mashing some food into other food.
import ./conversations { Ending, FewLines, Food, Opening, after_any }
import ./meals { Verdict, after, look, verdict }
import ./pantry { Ingredient }
import ./session { Session }

const drained = "in salted water / drain / take it off the heat"
const potatoes = "boil 4 chopped potatoes {drained}"
const roots = "boil 4 chopped potatoes and 2 chopped carrots {drained}"

test "mashing in butter mashes the potatoes" {
  line = each(
    "mash in 30 g butter and 50 ml milk",
    "mash butter into them",
    "mash the butter through the potatoes",
  )
  session = after("{potatoes} / {line}")
  expect session.entries[3].deed.starts_with("mash the potatoes")
  expect verdict(session) == Verdict { dish: "POTATO MASH", stars: 3, complaints: 0 }
}

test "so does mashing in cheese" {
  expect verdict(after("{potatoes} / mash in 50 g cheese")).dish == "POTATO AND CHEESE MASH"
}

test "it leaves the chicken whole" {
  session =
    after("roast a chicken with 4 potatoes and salt / mash in 30 g butter / plate everything")
  expect session.entries[1].deed == "mash the potatoes and 30 g butter in the tin"
  expect look(session)[0].contains("1400 g chicken (browned)")
  expect verdict(session)
    == Verdict { dish: "BAKED CHICKEN WITH POTATO MASH", stars: 4, complaints: 0 }
}

test "crushing garlic into a pan leaves the onion alone" {
  session = after("fry a chopped onion in oil / crush 2 cloves garlic into the pan")
  mashed = session.kitchen.ledger.portions.filter(each => each.has(:mashed))
  expect mashed.map(each => each.ingredient) == [:garlic]
}

test "he mashes what I name, and nothing else beside a mash" {
  (lines, title) = each(
    ("mash the carrots into the potatoes", "POTATO AND CARROT MASH"),
    ("mash the potatoes / mash in 30 g butter", "POTATO MASH WITH BOILED CARROTS"),
  )
  expect verdict(after("{roots} / {lines}")).dish == title
}

// `line` mashes just these of the ingredients that were out, and its step names them.
fn check_mashes(start: Session, line: Str, expected: [Ingredient]) {
  var session = copy start
  expect (line, session.hear(line)[0].starts_with("[")) == (line, true)
  for id, before in start.kitchen.ledger.portions {
    now = session.kitchen.ledger.portions[id]
    is_mashed = now.has(:mashed) and not before.has(:mashed)
    expect (line, now.ingredient, is_mashed) == (line, now.ingredient, expected.has(now.ingredient))
    if is_mashed {
      deed = session.entries[start.entries.size].deed
      expect deed.contains(now.ingredient.noun(now.amount))
    }
  }
}

type Ingredients = List<Ingredient> where it.size <= 4

// Returns a bowl of carrots and of the other pieces, and the vegetables and fruit that are in it.
fn bowl_of(others: Ingredients, is_stirred: Bool) -> (Session, List<Ingredient>) {
  pieces = Set.of([Ingredient.carrot] + others.filter(each => each.group.is_piece)).keys()
  list = pieces.map(each => "100 g chopped {each.label}").join(", ")
  session = after("put {list} in a bowl{if is_stirred { " / stir" } else { "" }}")
  (session, pieces.filter(each => each.group is :vegetable | :fruit))
}

test "he mashes all the vegetables and fruit that it goes into, and no other piece" (
  others: Ingredients,
  is_stirred: Bool,
) {
  (start, produce) = bowl_of(others, is_stirred)
  for food in ["the butter", "30 g butter and 50 ml milk", "50 g cheese", "a banana"] {
    for line in [
      "mash in %",
      "mash % in",
      "mash through %",
      "mash % through",
      "mash % into them",
      "mash % in it",
      "mash % through the vegetables and the fruit",
      "mash % into the bowl",
      "into the bowl, mash %",
      "mash in % for 2 minutes",
      "mash % into the bowl over low heat for 1 second",
    ] {
      lacks_fruit = line.ends_with("fruit") and produce.all(each => each.group != :fruit)
      if not lacks_fruit { check_mashes(start, line.replace("%", food), produce) }
    }
  }
}

test "if I name some of them, he mashes only those" (others: Ingredients, is_stirred: Bool) {
  (start, _) = bowl_of(others, is_stirred)
  for food in ["butter", "50 g cheese", "a banana"] {
    for line in [
      "mash % into the carrots",
      "mash % in the carrots",
      "mash % through the carrots",
      "mash % into the carrots in the bowl",
      "mash % in with the carrots",
      "mash % into the carrots over low heat for 1 second",
    ] {
      check_mashes(start, line.replace("%", food), [:carrot])
    }
  }
}

test "other verbs, and words that only say where, mash nothing else" (others: Ingredients) {
  (start, _) = bowl_of(others, is_stirred: false)
  for verb in ["crush", "blend", "blitz", "puree"] {
    check_mashes(start, "{verb} in butter", [])
    check_mashes(start, "{verb} 2 cloves garlic into the bowl", [])
  }

  check_mashes(start, "mash a banana in the bowl", [])
  for line in [
    "mash the carrots in the bowl",
    "in the bowl, mash the carrots",
    "mash the carrots with butter in the bowl",
    "mash the carrots in butter",
    "mash the carrots in the fridge",
    "mash the carrots into chunks",
    "mash through the carrots",
    "mash into the carrots",
  ] {
    check_mashes(start, line, [:carrot])
  }
}

test "each way to name what it goes into, and each mash that may be there" {
  start = "put 4 potatoes, 2 carrots, an apple and chicken in a bowl"
  (before, line, expected): (Str, Str, List<Ingredient>) = each(
    ("", "mash butter into the potatoes and carrots", [:potato, :carrot]),
    ("", "mash the carrots in the potatoes", [:potato, :carrot]),
    ("", "mash in the carrots", [:potato, :carrot, :apple]),
    ("", "mash butter in the bowl", [:potato, :carrot, :apple]),
    ("", "mash butter into the chicken", [:potato, :carrot, :apple, :chicken]),
    ("", "mash butter into 2 potatoes", []),
    (" / melt butter", "mash the pan into the potatoes", [:potato, :carrot, :apple, :chicken]),
    (" / crush garlic into the bowl", "mash in butter", [:potato, :carrot, :apple]),
    (" / mash the potatoes", "mash butter into them", []),
    (" / mash the potatoes", "mash in a banana", []),
    (" / mash the potatoes", "mash butter into the carrots", [:carrot]),
    (" / mash it / add peas", "mash in butter", []),
  )
  check_mashes(after(start + before), line, expected)
}

test "he never mashes meat or fish that I didn't name" (
  opening: Opening,
  lines: FewLines,
  food: Food,
  ending: Ending,
) {
  var start = after_any("{opening.line} / stir in bacon and a carrot / add fish and cream", lines)

  for name in ["butter", "the cream", "the carrot", "the sauce", "half the mixture", "the soup"] {
    for words in ["in {name}", "{name} into {food.words}", "{name} in with {food.words}"] {
      var session = copy start
      line = "mash {words} {ending.words}"
      _ = session.hear(line)
      if session.entries.size == start.entries.size { continue }

      for event in session.kitchen.events.filter(each => each.change == :mashed) {
        for piece in session.kitchen.ledger.get(event.ids) {
          is_unnamed_meat =
            piece.ingredient.group is :meat | :fish and not line.contains(piece.ingredient.label)
          expect (line, is_unnamed_meat) == (line, false)
        }
      }
    }
  }
}
