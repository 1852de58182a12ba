// The limits that README.md warns of, each beside the wording that it offers instead.
import ../helpers/meals { after, blame, check_refused, last_deed, seconds_for, verdict }

test "bread that's baked only until golden can be raw" {
  dough =
    "mix 500 g flour, 7 g yeast, 10 g salt and 300 ml water / knead / leave to rise for 1 hour"
  expect blame(after("{dough} / bake at 220 until golden / serve")) == [(:raw, 5)]
  expect blame(after("{dough} / bake at 220 until cooked through and golden / serve")).is_empty()
}

test "long-simmered meat overcooks if it's drained on the heat" {
  start = "simmer 400 g chicken in salted water for 25 minutes"
  expect blame(after("{start} / drain")) == [(:overcooked, 2)]
  expect blame(after("{start} / take it off the heat / drain")).is_empty()
}

test "with two sauces out, the name of either means the latest" {
  sauces = after("whisk 2 egg yolks with 200 ml oil / whisk 45 ml oil with 15 ml vinegar")
  expect verdict(sauces, "serve the mayonnaise").dish == "VINAIGRETTE"
  expect verdict(sauces, "serve bowl 1").dish == "MAYONNAISE"
}

test "\"take it out\" takes only the food that was added last" {
  start = "put a chicken in a tin / add 4 potatoes / roast at 200 for 1 hour"
  expect last_deed(after("{start} / take it out")) == "put the potatoes from the tin in the bowl"
  expect last_deed(after("{start} / take it out of the oven")) == "take the tin out of the oven"
}

test "a saucepan is the pot, and never the pan" {
  start = "heat 500 ml milk in a saucepan"
  expect last_deed(after("{start} / take the pan off the heat")) == "leave the pan off the heat"
  for name in ["pot", "saucepan"] {
    expect last_deed(after("{start} / take the {name} off the heat")) == "take the pot off the heat"
  }
}

test "raw yolks in a mousse count as raw egg" {
  start = "separate 3 eggs / melt 200 g chocolate / let it cool"
  finish = "whip the whites / fold the whites into the chocolate / chill / serve"
  expect blame(after("{start} / stir the yolks into the chocolate / {finish}")) == [(:raw, 8)]
  expect blame(after("{start} / {finish}")).is_empty()
}

test "\"bring the heat down\" boils the food" {
  expect last_deed(after("heat stock / bring the heat down")).starts_with("boil the stock")
  expect last_deed(after("heat stock / turn the heat down")) == "put the pot over low heat"
}

test "he refuses \"2-3 minutes\" and \"an hour and a half\"" {
  check_refused(after("heat stock"), "simmer for {each("2-3 minutes", "an hour and a half")}")
  expect seconds_for("simmer stock for 2 to 3 minutes") == 3 * 60
  expect seconds_for("simmer stock for 90 minutes") == 90 * 60
}
