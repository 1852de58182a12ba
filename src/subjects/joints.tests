// Holds the times of every joint to those of 500 g of the same meat.
import ../doing/ledger { Change }
import ../food
import ../helpers/conversations { FewLines, after_any }
import ../helpers/meals { Verdict, after, blame, last_deed, look, seconds_for, verdict }
import ../pantry { Ingredient }

type Meat = chicken | beef
type JointGrams = Int where 501 <= it <= 8000
type Degrees = Int where 150 <= it <= 250

table Stage | word: Str | change: Change {
  cooked    | "cooked"  | :cooked
  browned   | "golden"  | :browned
  burnt     | "burnt"   | :burnt
}

test "a joint's times in the oven are in proportion to its weight, up to 5 kg" (
  meat: Meat,
  grams: JointGrams,
  degrees: Degrees,
) {
  for stage in Stage.all {
    rest = "g {meat.name} at {degrees} until {stage.word}"
    expected = seconds_for("roast 500 {rest}") * min(grams, 5000) / 500

    // The minute or so that the tin takes to warm up doesn't grow with the joint.
    expect expected - 70 * min(grams, 5000) / 500
      <= seconds_for("roast {grams} {rest}")
      <= expected + 10
  }
}

table Company | words: Str {
  salt        | "10 g salt"
  butter      | "200 g butter"
  potatoes    | "500 g potatoes"
  garlic      | "garlic and honey"
  wine        | "200 ml wine"
  stock       | "500 ml stock and 2 carrots"
  bath        | "1500 ml water"
}

// Also checks that he doesn't give up on the joint, whatever becomes of its company.
fn seconds_until(stage: Stage, grams: Int, meat: Meat, company: Company, degrees: Int) -> Int {
  line = "roast {grams} g {meat.name} with {company.words} at {degrees} until {stage.word}"
  session = after(line)
  expect (line, session.kitchen.ledger.portions[0].has(stage.change)) == (line, true)
  session.kitchen.seconds
}

test "a heavier joint never cooks through, browns or burns sooner" (
  meat: Meat,
  one: JointGrams,
  other: JointGrams,
  company: Company,
  degrees: Degrees,
) {
  for stage in Stage.all {
    expect seconds_until(stage, min(one, other), meat, company, degrees)
      <= seconds_until(stage, max(one, other), meat, company, degrees)
  }
}

test "a heavier joint is no quicker when both are covered" (
  meat: Meat,
  one: JointGrams,
  other: JointGrams,
  company: Company,
  degrees: Degrees,
) {
  start = "put * g {meat.name} and {company.words} in a tin / cover it"
  for stage in Stage.all {
    roasting = "roast at {degrees} until {stage.word}"
    expect seconds_for("{start.replace("*", "{min(one, other)}")} / {roasting}")
      <= seconds_for("{start.replace("*", "{max(one, other)}")} / {roasting}")
  }
}

test "a joint that's just too heavy for its liquid to cover is no quicker for it" {
  (company, grams) = each((Company.wine, 800), (Company.stock, 1840), (Company.bath, 6000))
  (stage, meat) = (each(Stage.all), each(Meat.all))
  expect seconds_until(stage, grams - 10, meat, company, 200)
    <= seconds_until(stage, grams + 10, meat, company, 200)
}

test "dry food in the tin doesn't hurry a joint, or hold it back" {
  (stage, company) = (each(Stage.all), each(Company.butter, Company.potatoes, Company.garlic))
  expect seconds_until(stage, 2000, :chicken, company, 200)
    == seconds_until(stage, 2000, :chicken, :salt, 200)
}

test "other food cooks and browns beside a joint just as it does beside steak" {
  other = each(Ingredient.all.filter(each => not each.group.is_liquid)).label
  line = "roast 2 kg * and 100 g {other} at 200 for 20 minutes"
  var expected = copy after(line.replace("*", "steak")).kitchen.ledger.portions[1]
  if expected.has(:browned) { expected.progress.browning = 1_000_000 }  // It goes no further.
  expect after(line.replace("*", "beef")).kitchen.ledger.portions[1] == expected
}

test "on the hob, a joint is like steak" (grams: JointGrams) {
  for line in ["fry *", "brown *", "burn *", "simmer * in water"] {
    expect seconds_for(line.replace("*", "{grams} g beef"))
      == seconds_for(line.replace("*", "{grams} g steak"))
  }
}

test "meat that's cut, divided, counted or named as a cut is no joint" {
  start = each(
    "take 2 kg steak",
    "take 8 steaks",
    "take 2 kg mince",
    "take 2 kg ground beef",
    "take 30 slices of beef",
    "take 8 cups of beef",
    "take 500 g beef and 500 g beef",
    "take 2 kg beef / bin 1 g of it",
    "take 4 kg beef / put half of it in a tin",
    "take 2 kg beef / put half of it in a tin / put the rest in the tin",
  )
  expect seconds_for("{start} / roast the beef") == seconds_for("roast 500 g beef")

  cut = each("slice", "grate", "mash")
  expect seconds_for("{cut} 2 kg beef / roast it") == seconds_for("roast 500 g sliced beef")
}

test "a joint stays one until it's cut or divided" {
  start = each(
    "take 4 lb beef",
    "take ground pepper and 4 lb beef",
    "take 4 lb beef / rub it with salt and oil",
    "take 4 lb beef / put 1816 g of the beef in a bowl",
    "take 4 lb beef / plate it",
  )
  expect seconds_for("{start} / roast the beef") == 43 * 60 + 50
}

test "he takes enough water for a joint that's simmered in the oven" (
  meat: Meat,
  grams: JointGrams,
) {
  joint = after("simmer {grams} g {meat.name} in water in the oven").kitchen.ledger.portions[0]
  expect joint.has(:boiled) and joint.progress.browning == 0
}

test "in the oven, nothing burns before the joint beside it does" (
  other: Ingredient,
  company: Company,
  grams: JointGrams,
  degrees: Degrees,
) {
  line = "roast {grams} g beef, 100 g {other.label} and {company.words} at {degrees} until burnt"
  portions = after(line).kitchen.ledger.portions
  expect portions[0].has(:burnt) and not food.has_change(portions[1..], :burnt)
}

test "whatever came before, only a joint burns beside an unburnt joint in the oven" (
  lines: FewLines,
) {
  var session = after_any("roast 5 kg chicken, butter and garlic for 10 minutes", lines)

  before = copy session.kitchen
  _ = session.hear("wait 90 minutes")
  after = session.kitchen.ledger
  for joint in after.portions.filter(each => food.is_joint(each) and not each.has(:burnt)) {
    if before.station(joint.place).heat != :oven { continue }

    for id in after.ids_at(joint.place).filter(id => not food.is_joint(after.portions[id])) {
      expect after.portions[id].has(:burnt) == before.ledger.portions[id].has(:burnt)
    }
  }
}

test "once its joint has gone, food has as long left as if it had only just browned" {
  other = each("butter", "potatoes", "bacon")
  left = seconds_for("roast {other} at 200 until golden / roast it until burnt")
  start = "roast 2 kg chicken and {other} at 200 for 90 minutes / plate the chicken"
  for (seconds, is_burnt) in [(left - 30, false), (left + 30, true)] {
    portion = after("{start} / wait {seconds} seconds").kitchen.ledger.portions[1]
    expect portion.has(:browned) and portion.has(:burnt) == is_burnt
  }
}

test "a joint that's cut or burnt shelters nothing" {
  ending = each("slice the chicken", "roast it until burnt")
  lines = "roast 2 kg chicken and potatoes at 200 for 90 minutes / {ending} / wait 1 hour"
  expect after(lines).kitchen.ledger.portions[1].marks.get(:burnt) == 3
}

test "a joint shelters no other joint, no other vessel and nothing on the hob" {
  (lines, burnt) = each(
    ("roast 5 kg chicken, 600 g beef and butter for 2 hours", "beef"),
    ("roast a potato for a minute / roast 5 kg chicken for 2 hours", "potato"),
    ("fry 2 kg chicken and butter until burnt", "chicken and butter"),
  )
  portions = after(lines).kitchen.ledger.portions
  expect food.names(portions.filter(each => each.has(:burnt))) == burnt
}

test "a textbook roast is neither raw nor burnt" {
  (line, dish) = each(
    ("roast 1.5 kg chicken with 10 g salt at 190 for 80 minutes", "BAKED CHICKEN"),
    ("roast 1.5 kg beef with 10 g salt at 180 for 90 minutes", "BAKED BEEF"),
    ("roast 2 kg beef with 10 g salt at 150 for 3 hours", "BAKED BEEF"),
    ("roast a chicken with 10 g salt at 200 for 1 hour", "BAKED CHICKEN"),
  )
  expect verdict(after(line)) == Verdict { dish, stars: 4, complaints: 0 }
}

test "a joint can still be raw or burnt" {
  start = "roast 1.5 kg chicken with 10 g salt at 190"
  expect blame(after("{start} for 30 minutes / serve")) == [(:raw, 2)]
  expect blame(after("{start} for 3 hours / serve")) == [(:burnt, 1)]
  expect verdict(after("{start} for 3 hours")).dish == "BURNT CHICKEN"
}

test "a chicken is a whole bird" {
  (words, grams) = each(
    ("a chicken", 1400),
    ("a whole chicken", 1400),
    ("1 large chicken", 1400),
    ("another chicken", 1400),
    ("the whole chicken", 1400),
    ("half a chicken", 700),
    ("a whole 2 kg chicken", 2000),
    ("chicken", 200),
    ("the chicken", 200),
    ("a whole onion and chicken", 200),
    ("a whole chicken breast", 200),
    ("a piece of chicken", 200),
  )
  expect last_deed(after("take {words}")).contains(" {grams} g chicken")
}

test "with no time, he roasts a joint until it's done" {
  (meat, minutes) = each(("a 1.5 kg chicken", 63), ("5 kg chicken", 210), ("20 kg chicken", 210))
  kitchen = after("roast {meat}").kitchen
  expect (kitchen.seconds - minutes * 60).abs() <= 60
  expect kitchen.ledger.portions.all(each => each.has(:cooked) and not each.has(:burnt))
}

test "small or cut meat, and the hob, take their usual time" {
  (line, minutes) = each(
    ("roast 500 g chicken", 21),
    ("roast 6 chicken breasts", 21),
    ("roast 1 kg chicken breasts", 21),
    ("roast 1 kg chopped chicken", 14),
    ("roast 1 kg mince", 12),
    ("fry 1 kg chicken", 7),
  )
  expect after(line).kitchen.seconds == minutes * 60 + 10
}

test "beef mince is mince, and beef steak is steak" {
  expect last_deed(after(each("fry 500 g beef mince", "fry 2 beef steaks")))
    == "fry 500 g beef in the pan over medium heat for 4 minutes 10 seconds"
  expect after("roast 1 kg beef {each("mince", "steak", "steaks")}").kitchen.seconds == 12 * 60 + 10
}

test "the butter and the vegetables around a roast don't burn" {
  (weight, time) = each(("1.5 kg", "for 80 minutes"), ("2 kg", ""))
  lines = "put {weight} chicken, 25 g butter, 4 chopped potatoes, 2 chopped carrots and 10 g salt"
    + " in a tin / roast at 190 {time}"
  expect verdict(after(lines))
    == Verdict { dish: "BAKED CHICKEN, POTATOES AND CARROTS", stars: 4, complaints: 0 }
}

test "nothing burns in a pot roast" {
  lines = "put 1.5 kg beef, 3 chopped carrots and 500 ml stock in a pot / bake at 160 for 3 hours"
  expect blame(after(lines)).is_empty()
}

test "the potatoes go on from browned once the chicken has left them" {
  lines = "put 1.5 kg chicken, 2 tbsp oil and 4 chopped potatoes in a tin /"
    + " roast at 190 for 80 minutes / plate the chicken / wait 20 minutes"
  expect look(after(lines))[0]
    == "- In the tin, in the oven at 190°C: 30 ml oil; 4 potatoes (chopped, browned)."
  expect after("{lines} / wait 1 hour").chef.complaints
      .map(each => (each.trouble, each.cause, each.noticed))
    == [(:burnt, 5, 5)]
}
