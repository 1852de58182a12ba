// Two names of food with nothing between them.
import ../helpers/meals { after, last_deed, look }
import ../reading/clauses
import ../reading/orders { Refusal }
import ../reading/vocabulary { terms }
import ../session { Session }

test "cream cheese isn't cream and cheese" {
  var session = Session.new()
  for (amount, name) in [
    ("100 g", "cream cheese"),
    ("200 g", "egg noodles"),
    ("1 tbsp", "white wine vinegar"),
  ] {
    expect session.hear("add {amount} {name}")
      == ["I don't know what you mean by \"{name}\". A list needs commas or \"and\"."]
  }

  expect session.hear("add 500 ml chicken stock, 2 egg yolks and 30 ml lemon juice")
    == ["[1] I put 500 ml stock, 2 egg yolks and 30 ml lemon juice in the bowl."]
  expect session.hear("look") == [
    "- In the bowl: 500 ml stock; 2 egg yolks; 30 ml lemon juice.",
    "(The chef is calm, for him.)",
  ]
}

test "an amount parts two foods, and a mixture or a verb is no second name" {
  expect last_deed(after("100 g flour 2 eggs")) == "put 100 g flour and 2 eggs in the bowl"
  expect look(after("mix an onion and oil / put the {each("onion", "veg")} mixture in a pan"))
    == ["- In the pan: 1 onion; 15 ml oil."]
  _ = after(
    each("cream butter and sugar", "butter bread", "melt butter / in the butter toast bread")
  )
}

test "two food names in a row are one food, or are refused by name" {
  names = terms.meanings.filter_map((name, term) => {
    if term is :noun(:ingredient(_) | :group(_) | :look(_) | :dish(_)) { name } else { none }
  })

  for first in names {
    for second in names {
      name = "{first} {second}"
      all = clauses.parse("stir, then add 100 g {name} to the bowl") catch e {
        // He knows "milk chocolate", which leaves him with an unknown word.
        quoted = if name == "milk chocolate chips" { "chips" } else { name }
        expect e.reason.contains("\"{quoted}\"") and not terms.meanings.has(name)
        continue
      }

      expect all.flat_map(each => each.things.map(thing => thing.words)) == [name]
    }
  }
}

test "an unknown pair of names is refused wherever it comes" {
  name = each(
    "cream cheese",
    "garlic butter",
    "pasta water",
    "chicken mince",
    "flour eggs milk",
    "cream cheese mixture",
  )
  line = each(
    "*",
    "100 g * 2 eggs",
    "add salt to the *",
    "fry it in *",
    "top it with *",
    "take it from the *",
    "wait until the * melts",
    "let the * cool",
  )
  expect clauses.parse(line.replace("*", name)) fails Refusal { .. }
}
