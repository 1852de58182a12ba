import ../helpers/readings { order, verbs_in }

fn nouns(line: Str) -> List<Noun> { order(line).things.map(thing => thing.noun) }

test "amounts, food and a place" {
  parsed = order("Put 200g of flour, two eggs and a pinch of salt in a large bowl, please")
  expect parsed.things.map(thing => (thing.number, thing.unit, thing.noun)) == [
    (200 * one, :gram, :ingredient(:flour)),
    (2 * one, none, :ingredient(:egg)),
    (one, :pinch, :ingredient(:salt)),
  ]
  expect parsed.target?.noun == :ware(:bowl)
}

test "heat, time and goals" {
  expect order("fry it over high heat for 1 hour and 30 minutes").seconds == 5400
  expect order("fry it on low, stirring, until golden and crisp").goals == [:browned, :browned]
  expect order("over low heat, melt the butter").heat == :hob(:low)
  expect order("bake at 200 for half an hour").degrees == 200
  expect order("bake at 350").degrees == 176 and order("bake at 212°F").degrees == 100
  expect order("bring the water to a boil").goals == [:hot]
  expect order("take it off the heat").heat == :off
}

test "a line can hold several orders" {
  expect verbs_in("add flour and stir, then let it rest. Serve!") == [:add, :stir, :rest, :serve]
  expect parse("add flour, and gently stir").map(each => each.said) == ["add flour", "gently stir"]
  expect nouns("add sugar and cream") == [:ingredient(:sugar), :ingredient(:cream)]
  expect verbs_in("add sugar and cream it") == [:add, :whisk]
  expect parse("").is_empty() and parse("okay, chef").is_empty()
}

test "a verb depends on the words around it" {
  (line, verb) = each(
    ("turn it over", Verb.flip),
    ("turn off the heat", Verb.stop),
    ("take it out of the oven", Verb.stop),
    ("turn the heat down", Verb.lower),
    ("reduce the heat to low", Verb.lower),
    ("reduce the sauce", Verb.reduce),
    ("set the oven to 200", Verb.preheat),
    ("preheat a pan", Verb.heat),
    ("throw it away", Verb.bin),
    ("throw in an onion", Verb.add),
    ("let it simmer", Verb.simmer),
    ("toast bread", Verb.brown),
    ("a pinch of salt", Verb.add),
  )
  expect order(line).verb == verb
}

expect order("put the hob off").turning is none

test "the object isn't always what moves" {
  expect nouns("stir in the flour") == [:ingredient(:flour)]
  expect nouns("top it with cheese") == [:ingredient(:cheese)]
  expect order("top it with cheese").target?.noun == :it
  expect order("salt the water").target?.noun == :ingredient(:water)
  expect order("pour it into bowl 2").target?.ordinal == 2
  expect order("pour it into a second bowl").target?.ordinal == 2
  expect order("remove the chicken from the pan").source?.noun == :ware(:pan)
}

test "he refuses what he can't follow, and doesn't guess" {
  line = each(
    "add quinoa",
    "don't add salt",
    "add 200",
    "add -5 g salt",
    "bake at 900",
    "wait 2 weeks",
    "for 5 minutes",
  )
  expect parse(line) fails Refusal { .. }
}

test "any text is read or refused" (line: Text) {
  _ = parse(line) catch _ { [] }
}

test "cleaning is refused and separating is heard, wherever they come and whatever their object" {
  lead = each(
    "",
    "now carefully",
    "crack 2 eggs and",
    "take a bowl,",
    "stir some more and",
    "stir, then",
    "in a bowl",
    "let it",
  )
  object = each("", "it", "the eggs", "3 eggs", "an egg", "eggs", "pan 1", "a pan", "into bowl 2")
  expect parse("{lead} clean {object}") fails Refusal { .. }
  if lead == "let it" or object == "pan 1" or (lead == "in a bowl" and object == "into bowl 2") {
    expect parse("{lead} separate {object}") fails Refusal { .. }
  } else {
    expect verbs_in("{lead} separate {object}").last() == :separate
  }
}

test "the same words can describe a vessel" {
  word = each("clean", "separate")
  line = each(
    "a {word} pan",
    "take a large, {word} pan",
    "put it in a {word}, large pan",
    "put it in {word} pan",
    "heat {word} pan",
    "in a {word} pan, melt butter",
    "in {word} pan, melt butter",
    "leave it in a {word} pan",
    "put it in a large and {word} pan",
    "take 2 eggs and a {word} frying pan",
  )
  parsed = order(line)
  expect (parsed.target else parsed.things.last())?.article == :another
}

expect verbs_in("add 2 large, separate eggs") == [:add]
expect verbs_in("in separate water, boil an egg") == [:boil]
expect verbs_in("cut it in half and separate 2 eggs") == [:chop, :separate]
