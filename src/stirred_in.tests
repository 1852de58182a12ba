// "Stir it in", straight after food is added.
import ./meals { after, look, verdict }

const pasta = "boil 200 g pasta in salted water / drain / take it off the heat"
const butter = "melt 30 g butter in a pan"

test "a sauce stays in its pan as the flour and the milk are stirred in" {
  var session = after(
    "{pasta} / {butter} / add 30 g flour and stir it in / add 400 ml milk, whisking it in"
      + " / simmer until thick"
  )
  expect look(session)[..2] == [
    "- In the pot: 200 g pasta (cooked).",
    "- In the pan, over low heat: 30 g butter (melted); 30 g flour (cooked); 400 ml milk.",
  ]

  _ = session.hear("pour it over the pasta")
  for words in ["[10]", ": PASTA WITH BÉCHAMEL.", "(5 of 5)", "After 0 complaints"] {
    expect verdict(session).contains(words)
  }
}

test "eggs stay in their bowl as the sugar is whisked in" {
  session = after("{butter} / crack 2 eggs into a bowl / add 30 g sugar / whisk it in")
  expect look(session) == [
    "- In the pan, over low heat: 30 g butter (melted).",
    "- In the bowl: the beaten eggs, made of 2 eggs and 30 g sugar.",
  ]
}

test "flour that's by itself, or that I say where to stir, goes in the pan" {
  lines = each("stir it in", "add salt / stir it into the pan")
  session = after("{butter} / put 30 g flour in a bowl / {lines}")
  expect session.kitchen.ledger.portions.all(each => session.kitchen.name(each.place) == "the pan")
}
