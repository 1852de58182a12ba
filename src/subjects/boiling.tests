// Cooking in boiling liquid, and how much water he takes if I leave that to him.
import ../food
import ../helpers/meals { after, blame, food_after, last_deed, look }
import ../pantry { Ingredient }

test "pasta cooks in boiling water" {
  session = after("cook 200 g pasta in 2 litres of boiling water for 10 minutes / drain it / serve")
  expect look(session).last_items(2)
    == ["- On the plate: 200 g pasta (cooked).", "- In the bin: 2000 ml water."]
  expect session.chef.complaints.all(each => each.trouble == :bland)
}

test "the boiling water is the water that's out, and it has to be boiling" {
  expect last_deed(
    after("boil a litre of water / add 1 kg potatoes / add salt to the boiling water")
  ) == "put 2 g salt in the pot"

  var session = after("put a litre of water in a pot")
  expect session.hear("cook pasta in the boiling water")
    == ["The water isn't boiling. That takes an instruction of its own."]
  expect session.hear("bring the water to boiling")[0]
    .starts_with("[2] I boil the water in the pot")
}

test "food in boiling liquid starts to cook at once, whatever else is out" {
  start = each(
    "look",
    "put a litre of water in a pot",
    "put a litre of water in a bowl",
    "boil a litre of water",
    "boil a litre of water, then let it cool",
  )
  liquid = each(
    "boiling water",
    "500 ml boiling water",
    "50 litres of boiling salted water",
    "salted, boiling water",
    "2 litres of water, boiling,",
    "a new pot of boiling water",
    "another boiling pot of water",
    "a litre of boiling stock",
  )

  // Pasta needs all of these 8 minutes.
  portions = food_after("{start} / cook 200 g pasta in {liquid} for 8 minutes") else []
  expect portions.any(each => each.ingredient == :pasta and each.has(:boiled))
}

test "boiled potatoes come out boiled" {
  line = each("boil 1 kg potatoes in water", "boil 2 kg potatoes in water until tender")
  var session = after("{line} / drain them")
  water = food.measures(session.kitchen.ledger.at(:bin))
  end = session.hear("serve")
  expect end.has("Whatever you meant to make, this is: BOILED POTATOES.")
  expect end.has("- {water}") and end.any(each => each.starts_with("- In the bin: {water}"))
  expect end.any(each => each.starts_with("1. ") and each.contains(" and {water} in the pot"))
}

expect last_deed(after("boil 500 g potatoes in water")).contains(" 500 ml water")

test "my amount of water stands, and a pot that's left boils dry" {
  session = after("boil 2 kg potatoes in 100 ml water for 30 minutes")
  expect food.measures(session.kitchen.ledger.portions) == "10 potatoes and 100 ml water"
  expect blame(session) == [(:burnt, 1)]
  expect blame(after("put 100 ml water in a pot / boil 2 kg potatoes in water")) == [(:burnt, 2)]
  expect blame(after("boil water / bin half the water / boil 2 kg potatoes")) == [(:burnt, 3)]
  expect blame(after("boil 2 kg potatoes in water for 3 hours")) == [(:burnt, 1)]
  expect blame(after("boil 2 kg potatoes in water / {each("wait", "boil")} for 3 hours"))
    == [(:burnt, 2)]
}

test "he tops up water that he chose, and says so" {
  expect last_deed(after("boil water / add 2 kg potatoes / boil them"))
    .starts_with("boil the potatoes and another 1000 ml water in the pot")
  expect blame(after("boil water / add 2 kg potatoes / wait until tender")).is_empty()
  expect last_deed(after("boil water / boil 2 potatoes")).starts_with("boil 2 potatoes in the pot")
  expect after("boil rice in water / boil 2 kg potatoes").entries[1].story
    .all(each => not each.contains("dry"))
}

expect after("boil water / boil 5 kg butter").kitchen.ledger.portions
  .all(each => each.progress.browning == 0)

test "he doesn't boil his own water away for a goal that never comes, unless it's browning" {
  expect blame(after("boil potatoes in water until thick")) == [(:impossible, 1)]
  expect blame(after("boil potatoes in water until burnt")) == [(:burnt, 1)]
}

// In each, # is the verb, * is the food and % is the rest of the instruction.
table Watering | lines: Str {
  plain        | "# * in water %"
  salted       | "# * in a pan of boiling salted water %"
  with_stock   | "# * with 100 ml stock and some water %"
  food_first   | "put * in a bowl / # everything in water %"
  covered      | "put * in a pot / cover with water / # the pot %"
  water_first  | "boil water / # * in the water %"
  hot_pot      | "heat a pot on high / # * in water in the pot %"
  boiled_dry   | "boil water for an hour / # * in water %"
  shared       | "simmer 200 g rice in 400 ml water / # * in water %"
  lidded       | "# * in water, covered, %"
  lid_first    | "boil water / cover it / # * in the water %"
  lid_brought  | "put * in a bowl / cover it / # everything in water %"
  lid_off      | "boil water, covered / # * in the water, uncovered, %"
  foaming      | "# * and 10 g oats in water with the lid on, %"
}

table Finish | words: Str {
  usual      | ""
  high       | "on high"
  stirred    | "stirring"
  tender     | "until tender"
  hot        | "until hot"
  reduced    | "until reduced"
  thick      | "until thick"
  cold       | "until cold"
}

type Grams = Int where 1 <= it <= 10_000

type Helping = (Ingredient, Grams) where it.0 != :water

type Helpings = List<Helping> where 1 <= it.size <= 3

test "if he chooses the water and the time, boiled food cooks through and never browns" (
  helpings: Helpings,
  finish: Finish,
  is_simmered: Bool,
) {
  listing = helpings.map(((ingredient, grams)) => "{grams} g {ingredient.label}").join(" and ")
  verb = if is_simmered { "simmer" } else { "boil" }
  for watering in Watering.all {
    lines = watering.lines.replace("#", verb).replace("*", listing).replace("%", finish.words)
    portions = food_after(lines) else panic("he refused")
    expect portions.all(each => each.progress.browning == 0)
    if finish is :usual | :high | :stirred | :tender {
      expect portions.all(each => each.has(:boiled) or each.ingredient.cooks == 0)
    }
  }
}
