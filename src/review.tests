import ./helpers/meals { after, after_silence, verdict }

const good_meal = "melt butter / stir in 30 g flour / whisk in 400 ml milk / simmer until thick /"
  + " plate it / sear a steak with salt in a pan / plate it"

test "one bite of raw or burnt food takes a five-star meal down to one" {
  raw = [
    "chicken", "beef", "bacon", "fish", "potato", "flour", "cornflour", "pasta", "rice", "oats",
    "egg", "egg yolk", "egg white",
  ]
  spoiling = each(
    raw.map(name => "put 1 g {name} on the plate")
      + ["fry 1 g chicken in a pot for 6 minutes / plate it", "burn 1 g onion in a pot / plate it"]
  )
  expect verdict(after("{good_meal} / {spoiling}")).stars == 1
}

test "food that's eaten raw costs no stars" {
  extra = each(
    "put 1 g carrot on the plate",
    "put 1 g cheese on the plate",
    "whisk a yolk and 150 ml oil / plate it",
    "whisk 1 g egg white / plate it",
  )
  expect verdict(after("{good_meal} / {extra}")).stars == 5
}

test "the ending names the dish and reviews it" {
  expect after_silence(
    "beat 3 eggs with salt / melt butter / pour in the eggs / fry for 20 minutes"
  ).lines()[..5]
    == [
      "[5] I serve the omelette from the pan on the plate.",
      "",
      "Whatever you meant to make, this is: BURNT OMELETTE.",
      "I can still taste the burning from instruction 4, \"fry for 20 minutes\".",
      "★☆☆☆☆ (1 of 5) It is, in a legal sense, food. (After 1 complaint, the chef is irritable.)",
    ]
}

test "tasting gives advice, and no complaint" {
  var session = after("fry chicken for 1 minute")
  expect session.hear("taste it")[1] == "It is still raw and in need of salt."
  expect session.chef.complaints.is_empty()
}
