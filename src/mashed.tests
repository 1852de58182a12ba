// Mashing some of the food in a vessel.
import ./meals { after, look, verdict }

const roast = "roast a chicken with 4 potatoes and salt"

test "mashing the potatoes leaves the chicken whole" {
  expect look(after("{roast} / mash the potatoes"))[0]
    .ends_with(": 1400 g chicken (browned); 4 potatoes (mashed, browned); 2 g salt.")
  for words in [": BAKED CHICKEN WITH POTATO MASH.", "(4 of 5)", "After 0 complaints"] {
    expect verdict(after("{roast} / mash the potatoes / plate everything")).contains(words)
  }
}

test "with no food named, he mashes and names both" {
  session = after("{roast} / mash {each("everything", "them", "it", "the tin")} / plate everything")
  expect session.entries[1].deed == "mash the chicken and potatoes in the tin"
  expect verdict(session).contains(": CHICKEN AND POTATO MASH.")
}

test "crushing the garlic leaves the chicken whole, even if they've been stirred" {
  session =
    after("fry chicken with garlic and salt{each("", ", stirring")} on low / crush the garlic")
  expect session.entries[1].deed == "mash the garlic in the pan"
  expect look(session)[0].contains("200 g chicken (cooked); 5 g garlic (mashed, cooked)")
  expect not verdict(session).contains("MASH")
}
