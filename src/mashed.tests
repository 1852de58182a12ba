// Mashing some of the food in a vessel.
import ./conversations { Ending, FewLines, Food, Opening, after_any }
import ./meals { Verdict, after, ending, look, verdict }
import ./pantry { Ingredient }

const roast = "roast a chicken with 4 potatoes and salt"

test "mashing the potatoes leaves the chicken whole" {
  expect look(after("{roast} / mash the potatoes"))[0]
    .ends_with(": 1400 g chicken (browned); 4 potatoes (mashed, browned); 2 g salt.")
  expect verdict(after("{roast} / mash the potatoes / plate everything"))
    == Verdict { dish: "BAKED CHICKEN WITH POTATO MASH", stars: 4, complaints: 0 }
}

test "with no food named, he mashes and names both" {
  session = after("{roast} / mash {each("everything", "them", "it", "the tin")} / plate everything")
  expect session.entries[1].deed == "mash the chicken and potatoes in the tin"
  expect verdict(session).dish == "CHICKEN AND POTATO MASH"
}

test "crushing the garlic leaves the chicken whole, even if they've been stirred" {
  session =
    after("fry chicken with garlic and salt{each("", ", stirring")} on low / crush the garlic")
  expect session.entries[1].deed == "mash the garlic in the pan"
  expect look(session)[0].contains("200 g chicken (cooked); 5 g garlic (mashed, cooked)")
  expect not ending(session).contains("MASH")
}

test "the other pieces stay as they were, whatever they are" (other: Ingredient) {
  if other == :potato or not (other.group.is_piece or other == :egg) { return }

  for stirring in ["", " / stir"] {
    start =
      after("put 100 g {other.label}, 2 potatoes and 50 ml water in a bowl{stirring} / add flour")
    for line in [
      "mash the potatoes",
      "crush potatoes",
      "blend the potatoes with butter and milk",
      "mash the potatoes with the flour",
      "mash the potatoes for 2 minutes",
      "mash the potatoes until thick, stirring",
      "mash the potatoes in the bowl",
      "mash half the potatoes in a pot",
      "mash in 2 potatoes",
      "mash butter into the potatoes",
      "crush a potato into the {other.label}",
      "mash a potato in the bowl over low heat for 1 second",
    ] {
      // Mashing food in takes the vegetables and fruit too, which mashed_in.tests tries.
      if line == "mash in 2 potatoes" and other.group is :vegetable | :fruit { continue }

      var session = copy start
      _ = session.hear(line)
      portions = session.kitchen.ledger.portions
      expect (line, portions[0].marks) == (line, start.kitchen.ledger.portions[0].marks)
      expect line.contains("heat") or portions[0] == start.kitchen.ledger.portions[0]
      expect (line, portions.any(each => each.has(:mashed))) == (line, true)
    }
  }
}

// Each of these names a dish that's made of all its pieces.
const whole_dishes: List<Text> = ["soup", "stew", "curry", "salad", "stir-fry", "tomato sauce"]

test "he never mashes a piece that his step doesn't name" (
  opening: Opening,
  lines: FewLines,
  ending: Ending,
) {
  var start = after_any("{opening.line} / stir in a carrot / add an apple and an egg", lines)

  for food in Food.all {
    var session = copy start
    _ = session.hear("mash {food.words} {ending.words}")
    [entry] = session.entries[start.entries.size..] else continue
    if whole_dishes.any(dish => entry.deed.contains(dish)) { continue }

    for event in session.kitchen.events.filter(each => each.change is :mashed | :gritty) {
      for piece in session.kitchen.ledger.get(event.ids) {
        expect entry.deed.contains(piece.ingredient.label)
      }
    }
  }
}

test "butter, milk and the like are worked in as if the other pieces weren't there" {
  extras = each("butter, 50 ml milk and salt", "flour and a beaten egg", "oil and parsley")
  alone = after("put 2 potatoes, {extras} in a bowl / mash the potatoes").kitchen.ledger.portions
  beside =
    after("put 2 potatoes, {extras} and beef in a bowl / mash the potatoes").kitchen.ledger.portions
  expect beside[1..alone.size] == alone[1..] and beside[..alone.size].all(each => each.has(:mixed))
}

test "a dish isn't called a mash of the pieces that he left whole" {
  (lines, title) = each(
    ("bake a steak, 4 potatoes and salt / mash the potatoes", "POTATO MASH WITH BAKED BEEF"),
    ("{roast} / mash the potatoes / mash butter into the mash", "BAKED CHICKEN WITH POTATO MASH"),
    ("steam 4 potatoes / mash the potatoes / add grated cheese", "POTATO AND CHEESE MASH"),
  )
  expect verdict(after(lines)).dish == title
}

test "the mash can leave without the chicken" {
  session = after("{roast} / mash the potatoes / plate {each("the potatoes", "the mash")}")
  expect look(session)[1] == "- On the plate: 4 potatoes (mashed, browned); 2 g salt."
}
