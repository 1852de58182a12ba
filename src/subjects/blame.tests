// Which instruction he blames. Blame for draining and for boiling over is with those subjects.
import ../chef { Trouble }
import ../helpers/conversations { Lines, Opening, converse }
import ../helpers/meals { after }
import ../helpers/witness { Witness, long_absence }
import ../session { Session }

test "each complaint quotes the very instruction that caused it" (opening: Opening, lines: Lines) {
  var witness = Witness.new()
  converse(opening, lines, (before, after, answer) => witness.check(before, after, answer))
}

// In each, the instruction with a star is the mistake. These cases need no witness, so they don't
// share any slip in its rules.
table Mistake | trouble: Trouble | lines: Str {
  heating     | :burnt           | "put an onion in a pan / *put pan 1 on medium"
  raising     | :burnt           | "simmer an onion in 1 ml water in a pan for 1 second / *turn pan 1 up"
  lowering    | :burnt           | "*put a potato in a pan on high / lower pan 1"
  moving      | :burnt           | "heat a pan / put an onion in a tin / *put the onion in pan 1"
  waiting     | :burnt           | "fry a potato for 1 second / *wait 1 second"
  baking      | :burnt           | "bake a potato in a pan for 1 second / *set the oven to 250"
  draining    | :burnt           | "boil a potato in 2 litres of water in a pan / *drain pan 1"
  pouring     | :burnt           | "boil a potato in stock in a pan / *pour the stock into a bowl"
  boiling     | :overcooked      | "put fish and 20 litres of stock in a pan / *put pan 1 on medium"
  scalding    | :curdled         | "whisk 2 eggs and 20 litres of milk in a pan / *put pan 1 on high"
  souring     | :curdled         | "put milk in a pan / *add a lemon to pan 1"
  tipping     | :lumpy           | "put 2 litres of milk in a pan / *add 10 g flour to pan 1 / put pan 1 on low"
  dropping    | :shell           | "put milk in a pan / *add an egg to pan 1 / whisk pan 1"
  oversalting | :salty           | "put an apple in a pan / *add 50 g salt to pan 1 / plate pan 1 / serve"
  plating     | :raw             | "put chicken in a pan / *plate pan 1 / serve"
  forgetting  | :unserved        | "take a pan / *put a banana in a tin / plate 5 g cheese / serve"
  binning     | :wasted          | "put a banana in a pan / *bin pan 1"
}

// These have pans, heats and salt in them, and some even touch the food, but none does harm.
table Innocent | line: Str {
  oil          | "put 15 ml oil in another pan on high"
  water        | "simmer 100 ml water in another pot for 5 seconds"
  tin          | "put 1 g salt in another tin in the oven"
  oven         | "set the oven to 180"
  salt         | "add 1 g salt to pan 1"
  taste        | "taste pan 1"
  refused      | "boil pan 99 for an hour"
}

type Innocents = List<(u8, Innocent)> where it.size <= 6

test "a mistake is picked out from among harmless instructions" (innocents: Innocents) {
  for mistake in Mistake.all {
    lines = mistake.lines.split_text(" / ").list()
    var session = Session.new(), culprit = 0
    for at, line in lines {
      expect session.hear(line.trim_prefix("*"))[0].starts_with("[")
      if line.starts_with("*") { culprit = session.entries.size }
      for (position, innocent) in innocents {
        if Int(position) % lines.size == at and not session.is_over {
          _ = session.hear(innocent.line)
        }
      }
    }

    if not session.is_over { _ = session.hear(long_absence) }
    blamed = session.chef.complaints.filter(each => each.trouble == mistake.trouble)
    expect (mistake, blamed.map(each => each.cause)) == (mistake, [culprit])
  }
}

test "binning two vessels at once is waste just if binning one of them is" {
  fillings = ["put a carrot", "put water", "put milk and a lemon", "put milk, a lemon and an apple"]
  start = "{each(fillings)} in a pan / {each(fillings)} in a pot"
  expect is_waste("{start} / bin {each("everything", "the pan and the pot")}")
    == (is_waste("{start} / bin the pan") or is_waste("{start} / bin the pot"))
}

fn is_waste(lines: Str) -> Bool { after(lines).chef.times_troubled(:wasted) > 0 }

test "lowering food into the oven answers for it, as putting it there does" {
  var session = Session.new(), witness = Witness.new()
  for line in [
    "bake a potato for a minute",
    "{each("lower", "put")} it in the oven",
    long_absence,
  ] {
    expect witness.dictate(edit session, line)
  }

  expect session.chef.complaints.map(each => (each.trouble, each.cause))
    == [(:pointless, 2), (:burnt, 2)]
}
