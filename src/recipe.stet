// Writes out the recipe as it really happened.
import ./chef { Complaint }
import ./doing/kitchen { Kitchen }
import ./help
import ./pantry { Ingredient }
import ./prose

// One instruction: what the cook said, what the chef did, and what came of it.
pub data Entry { said: Text, deed: Text, story: List<Text> }

pub fn write(
  title: Str,
  kitchen: Kitchen,
  entries: [Entry],
  complaints: [Complaint],
) -> List<Text> {
  [
    "=== {prose.capitalized(title)}, as it really happened ===",
    "Time: {prose.duration(kitchen.seconds)}",
  ]
    + section("Ingredients", ingredients(kitchen))
    + section("Method", method(entries, complaints))
    + section("Where it all went", help.places(kitchen))
}

fn section(heading: Str, lines: [Text]) -> List<Text> {
  if lines.is_empty() { [] } else { ["", "{heading}"] + lines }
}

fn ingredients(kitchen: Kitchen) -> List<Text> {
  var totals = Map<Ingredient, Int>()
  for measure in kitchen.ledger.measured {
    totals.get_or_insert(measure.ingredient, 0) += measure.amount
  }

  totals.map((ingredient, amount) => "- {ingredient.measure(amount)}")
}

// The steps keep the numbers of their instructions, which the complaints refer to.
fn method(entries: [Entry], complaints: [Complaint]) -> List<Text> {
  blamed = complaints.group_by(each => each.cause)
  var lines = List<Text>()
  for at, entry in entries {
    step = at + 1
    var line = (["{step}. {prose.capitalized(entry.deed)}."] + entry.story).join(" ")
    if blamed.get(step) is some(own) {
      line += " [To blame for {prose.listed(own.map(each => "{each.trouble.charge}"))}.]"
    }

    lines.push(line)
  }

  lines
}
