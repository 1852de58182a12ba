// Mashing some food into other food.
import ./meals { after, look, verdict }

const drained = "in salted water / drain / take it off the heat"
const potatoes = "boil 4 chopped potatoes {drained}"
const roots = "boil 4 chopped potatoes and 2 chopped carrots {drained}"

test "mashing in butter mashes the potatoes" {
  line = each(
    "mash in 30 g butter and 50 ml milk",
    "mash butter into them",
    "mash the butter through the potatoes",
  )
  session = after("{potatoes} / {line}")
  expect session.entries[3].deed.starts_with("mash the potatoes")
  for words in [": POTATO MASH.", "(3 of 5)", "After 0 complaints"] {
    expect verdict(session).contains(words)
  }
}

test "so does mashing in cheese" {
  expect verdict(after("{potatoes} / mash in 50 g cheese")).contains(": POTATO AND CHEESE MASH.")
}

test "it leaves the chicken whole" {
  session =
    after("roast a chicken with 4 potatoes and salt / mash in 30 g butter / plate everything")
  expect session.entries[1].deed == "mash the potatoes and 30 g butter in the tin"
  expect look(session)[1].contains("1400 g chicken (browned)")
  for words in [": BAKED CHICKEN WITH POTATO MASH.", "(4 of 5)", "After 0 complaints"] {
    expect verdict(session).contains(words)
  }
}

test "crushing garlic into a pan leaves the onion alone" {
  session = after("fry a chopped onion in oil / crush 2 cloves garlic into the pan")
  mashed = session.kitchen.ledger.portions.filter(each => each.has(:mashed))
  expect mashed.map(each => each.ingredient) == [:garlic]
}

test "he mashes what I name, and nothing else beside a mash" {
  (lines, title) = each(
    ("mash the carrots into the potatoes", "POTATO AND CARROT MASH"),
    ("mash the potatoes / mash in 30 g butter", "POTATO MASH WITH BOILED CARROTS"),
  )
  expect verdict(after("{roots} / {lines}")).contains(": {title}.")
}
