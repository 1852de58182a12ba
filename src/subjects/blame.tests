// Which instruction he blames. Blame for draining and for boiling over is with those subjects.
import ../chef { Trouble }
import ../helpers/conversations { Lines, Opening, converse }
import ../helpers/meals { after, blame, salted_pasta }
import ../helpers/witness { Witness, long_absence }
import ../session { Session }

test "each complaint quotes the very instruction that caused it" (opening: Opening, lines: Lines) {
  var witness = Witness.new()
  converse(opening, lines, (before, after, answer) => witness.check(before, after, answer))
}

// In each, the instruction with a star is the mistake. These cases need no witness, so they don't
// share any slip in its rules.
table Mistake | trouble: Trouble | lines: Str {
  heating     | :burnt           | "put an onion in a pan / *put pan 1 on medium"
  raising     | :burnt           | "simmer an onion in 1 ml water in a pan for 1 second / *turn pan 1 up"
  lowering    | :burnt           | "*put a potato in a pan on high / lower pan 1"
  moving      | :burnt           | "heat a pan / put an onion in a tin / *put the onion in pan 1"
  waiting     | :burnt           | "fry a potato for 1 second / *wait 1 second"
  baking      | :burnt           | "bake a potato in a pan for 1 second / *set the oven to 250"
  draining    | :burnt           | "boil a potato in 2 litres of water in a pan / *drain pan 1"
  pouring     | :burnt           | "boil a potato in stock in a pan / *pour the stock into a bowl"
  boiling     | :overcooked      | "put fish and 20 litres of stock in a pan / *put pan 1 on medium"
  scalding    | :curdled         | "whisk 2 eggs and 20 litres of milk in a pan / *put pan 1 on high"
  souring     | :curdled         | "put milk in a pan / *add a lemon to pan 1"
  tipping     | :lumpy           | "put 2 litres of milk in a pan / *add 10 g flour to pan 1 / put pan 1 on low"
  dropping    | :shell           | "put milk in a pan / *add an egg to pan 1 / whisk pan 1"
  oversalting | :salty           | "put an apple in a pan / *add 50 g salt to pan 1 / plate pan 1 / serve"
  plating     | :raw             | "put chicken in a pan / *plate pan 1 / serve"
  forgetting  | :unserved        | "take a pan / *put a banana in a tin / plate 5 g cheese / serve"
  binning     | :wasted          | "put a banana in a pan / *bin pan 1"
}

// These have pans, heats and salt in them, and some even touch the food, but none does harm.
table Innocent | line: Str {
  oil          | "put 15 ml oil in another pan on high"
  water        | "simmer 100 ml water in another pot for 5 seconds"
  tin          | "put 1 g salt in another tin in the oven"
  oven         | "set the oven to 180"
  salt         | "add 1 g salt to pan 1"
  taste        | "taste pan 1"
  refused      | "boil pan 99 for an hour"
}

type Innocents = List<(u8, Innocent)> where it.size <= 6

test "a mistake is picked out from among harmless instructions" (innocents: Innocents) {
  for mistake in Mistake.all {
    lines = mistake.lines.split_text(" / ").list()
    var session = Session.new(), culprit = 0
    for at, line in lines {
      expect session.hear(line.trim_prefix("*"))[0].starts_with("[")
      if line.starts_with("*") { culprit = session.entries.size }
      for (position, innocent) in innocents {
        if Int(position) % lines.size == at and not session.is_over {
          _ = session.hear(innocent.line)
        }
      }
    }

    if not session.is_over { _ = session.hear(long_absence) }
    blamed = session.chef.complaints.filter(each => each.trouble == mistake.trouble)
    expect (mistake, blamed.map(each => each.cause)) == (mistake, [culprit])
  }
}

test "lowering food into the oven answers for it, as putting it there does" {
  var session = Session.new(), witness = Witness.new()
  for line in [
    "bake a potato for a minute",
    "{each("lower", "put")} it in the oven",
    long_absence,
  ] {
    expect witness.dictate(edit session, line)
  }

  expect blame(session) == [(:pointless, 2), (:burnt, 2)]
}

test "a forgotten pan is blamed on the instruction that left it on the heat" {
  var session =
    after("put butter in a pan / turn the heat to high / mix 500 g flour and 300 ml water")
  expect session.hear("knead it for 10 minutes") == [
    "[4] I knead the dough in the bowl for 10 minutes. It turns springy."
      + " Meanwhile, in the pan, the butter browns and burns black.",
    "You have burnt the butter. I blame instruction 2, \"turn the heat to high\".",
    "(A muscle starts up in his jaw. The chef is irritable.)",
  ]
}

test "each kind of trouble points to its cause" {
  expect blame(after("fry an onion / add salt / cook it for an hour")) == [(:burnt, 3)]
  expect blame(after("fry an onion / wait an hour")) == [(:burnt, 2)]
  expect blame(after("add 2 eggs / add milk / whisk")) == [(:shell, 1)]
  expect blame(after("add milk / add sugar / add lemon juice")) == [(:curdled, 3)]
  expect blame(after("whisk 2 eggs and 300 ml milk / boil it")) == [(:curdled, 2)]
  expect blame(after("put 30 g flour in a pot / add 500 ml milk / heat it")) == [(:lumpy, 1)]
  expect blame(after("boil 200 g pasta in 3 litres of water for 30 minutes")) == [(:overcooked, 1)]
  expect blame(after("chop an onion / throw it away")) == [(:wasted, 2)]
  expect blame(after("chop an onion / chop it / chop it")) == [(:pointless, 2), (:pointless, 3)]
}

test "each fault on the plate points to its cause" {
  expect blame(after("fry a steak / add 30 g salt / add a pinch of salt / serve")) == [(:salty, 2)]
  expect blame(after("fry a steak with salt / add 50 g chilli / serve")) == [(:fiery, 2)]
  expect blame(after("fry chicken with salt for 1 minute / plate it / serve")) == [(:raw, 2)]
  expect blame(after("fry a steak / serve")) == [(:bland, 2)]
  expect blame(after("chop an apple / fry a steak with salt / serve")) == [(:unserved, 1)]
  expect blame(after("boil 2 eggs in water / plate everything / serve")) == [(:watery, 2)]
  expect blame(after("burn an onion / bin it / wait / serve")) == [(:burnt, 1), (:empty_plate, 2)]
}

test "turning the heat off is never blamed for overcooking" {
  expect blame(
    after("bake 200 g pasta in 2 litres of water for 2 hours / turn off the oven / wait")
  ).is_empty()
}

test "turning the heat down too late isn't what did the damage" {
  lines =
    "heat butter over high heat / wait 80 seconds / turn it down / mix flour and water / knead"
  expect blame(after(lines)) == [(:burnt, 2)]
}

test "a heat that's no higher than it was isn't to blame" {
  busy = "knead 100 g flour in a bowl for 3 hours"
  oven = each("turn the oven down to 180", "put salt in another tin in the oven at 180")
  expect blame(after("bake a potato at 180 for a minute / {oven} / {busy}")).has((:burnt, 1))
  expect blame(after("fry an onion / turn it down to medium / {busy}")).has((:burnt, 1))
  expect blame(after("bake a potato for a minute / turn the oven up to 200 / {busy}"))
    .has((:burnt, 2))
}

test "an empty plate isn't blamed on throwing out the water" {
  expect blame(after("{salted_pasta} / drain it / serve it in the fridge")) == [(:empty_plate, 3)]
  expect blame(after("burn an onion / bin it / boil water / discard the water / serve"))
    == [(:burnt, 1), (:empty_plate, 2)]
}
