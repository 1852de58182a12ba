// Whole meals in which several rules meet.
import ../helpers/meals {
  Verdict, after, blame, check_refused, deeds, ending, ingredients, look, verdict,
}

test "potatoes are steamed, mashed, seasoned and finished" {
  session = after(
    "steam 4 chopped potatoes / mash in 30 g butter and 50 ml milk / season and stir it in"
      + " / finish with parsley"
  )
  expect deeds(session)[1] == "mash the potatoes, 30 g butter and 50 ml milk in the pot"
  expect deeds(session)[3] == "stir the mash in the pot"
  expect verdict(session, "I'm done") == Verdict { dish: "POTATO MASH", stars: 3, complaints: 0 }

  said = ending(session, "I'm done")
  expect said.starts_with("[6]") and said.contains("\nTime: 13 minutes 40 seconds\n")
  expect said.ends_with("- In the bin: 500 ml water.")
}

test "rice boils over, and is covered again on low" {
  session = after(
    "boil 1 litre water with salt / lower in 200 g rice / cover the pot / wait 3 minutes"
      + " / turn it down to low / simmer, covered, for 10 to 12 minutes / drain"
  )
  expect session.entries[3].story.has(
    "The pot boils over under its cover, which sends 250 ml water and 0.5 g salt to the bin."
  )
  expect blame(session) == [(:boiled_over, 3)]
  expect deeds(session)[5].starts_with("cover the pot, then simmer")
  expect deeds(session)[5].ends_with(" for 12 minutes, covered")
  expect verdict(session).dish == "RICE" and verdict(session).complaints == 1
  expect ending(session).contains("\nTime: 17 minutes 40 seconds\n")
  expect look(session).last() == "- In the bin: 1000 ml water; 2 g salt."
}

test "a covered roast is turned down, and left in an oven that's off" {
  session = after(
    "preheat the oven to 180 / roast 1 kg beef with 4 potatoes and salt for 20 minutes"
      + " / cover with foil / turn it down to low for 1 hour and 15 minutes / turn off the oven"
      + " / leave it in the oven for 10 minutes"
  )
  expect deeds(session)[3].contains("in the oven at 150°C")
  expect look(session) == [
    "- In the tin, in the oven, which is off, covered: 1000 g beef (browned);"
      + " 4 potatoes (browned); 2 g salt.",
  ]
  expect verdict(session) == Verdict { dish: "BAKED BEEF AND POTATOES", stars: 4, complaints: 0 }
  expect ending(session).contains("\nTime: 1 hour 45 minutes 5 seconds\n")
}

test "separated yolks are whisked, thickened, strained and chilled" {
  session = after(
    "separate 3 eggs / add 50 g sugar, whisking it in / add 300 ml milk and whisk it in"
      + " / heat gently until thick, stirring / strain it into a bowl / chill, covered, for 2 hours"
  )
  expect deeds(session)[4].ends_with("over low heat for 3 minutes, stirring")
  expect verdict(session) == Verdict { dish: "CUSTARD", stars: 5, complaints: 0 }
  expect ingredients(session) == ["3 eggs", "50 g sugar", "300 ml milk"]

  said = ending(session)
  expect said.starts_with("[8]") and said.contains("- In bowl 2: 3 egg whites.")
  expect not said.contains("In the bin")
}

test "chicken is finished in the oven, and asking about it doesn't serve it" {
  session = after(
    "fry 200 g chicken in oil with salt for 2 minutes"
      + " / finish in the oven until cooked through and golden"
  )
  expect deeds(session)[1].ends_with("in the pan in the oven at 180°C for 15 minutes 30 seconds")
  check_refused(session, "is it done?")
  expect verdict(session, "done") == Verdict { dish: "BAKED CHICKEN", stars: 4, complaints: 0 }
  expect ending(session, "done").starts_with("[3]")
}

test "three refusals leave no trace in a béchamel" {
  roux = "melt 30 g butter in a pot / add 30 g flour, stirring it in"
  for line in [
    "simmer for 6 minutes (3 minutes per side)",
    "add 101 kg flour",
    "add cream cheese",
  ] {
    check_refused(after(roux), line)
  }

  session = after("{roux} / add 400 ml milk, whisking / simmer until thick")
  expect verdict(session, "quit") == Verdict { dish: "BÉCHAMEL", stars: 5, complaints: 0 }
  expect ending(session, "quit").starts_with("[5]")
  expect ingredients(session) == ["30 g butter", "30 g flour", "400 ml milk"]
}
