// Tries the rules in NOTES.md on whole generated conversations.
import ./food
import ./helpers/conversations {
  FewLines, Jumble, Lines, Opening, after_any, converse, jumbled, spoken,
}
import ./helpers/meals { after, check_same_answer }
import ./helpers/steps
import ./ledger { Change }
import ./orders
import ./pantry { Ingredient }
import ./session { Session }
import ./vocabulary { Verb }

fn section(answer: [Text], heading: Str) -> List<Text> {
  start = answer.find_where(line => line == heading) else panic("a section is missing")
  rest = answer[start + 1..]
  rest[..rest.find_where(line => line.is_empty()) else rest.size]
}

// Adds up the amounts that are printed in some lines, such as "2 eggs" and "33.3 g butter".
fn printed_weights(lines: [Text]) -> Map<Ingredient, Int> {
  var weights = Map<Ingredient, Int>()
  for line in lines {
    listing = line.cut(':').1 else line
    parts = listing.replace(",", " ").replace(";", " ").trim_suffix(".").words().list()
    for at, part in parts {
      number = part.to_float() else continue
      is_weighed = parts[at + 1] is "g" | "ml"
      ingredient = ingredient_at(parts[at + if is_weighed { 2 } else { 1 }..])
      grams = if is_weighed { number } else { number * F64(ingredient.piece) }
      weights.get_or_insert(ingredient, 0) += (grams * 1000.0).round().to_int()
        else panic("not a weight")
    }
  }

  weights
}

// The longer name comes first, so that "egg yolk" isn't read as "egg".
fn ingredient_at(words: [Str]) -> Ingredient {
  for size in [2, 1] {
    name = words.first_items(size).join(" ")
    found = Ingredient.all.first_where(each => name == each.label or name == each.plural)
    if found is some(ingredient) { return ingredient }
  }

  panic("not an ingredient")
}

// What the ingredients come to, once the eggs that the method separates are yolks and whites.
fn after_separating(measured: Map<Ingredient, Int>, method: [Text]) -> Map<Ingredient, Int> {
  var weights = copy measured
  for step in method {
    deed = step.cut_text(". Separate ").1 else continue
    egg = deed.cut_text(", putting").0
      .replace(" and ", ", ")
      .split_text(", ")
      .list()
      .sum(item => steps.read_measure(item.cut_text(" from ").0).1)
    weights.get_or_insert(:egg, 0) -= egg
    weights.get_or_insert(:yolk, 0) += egg * 2 / 5
    weights.get_or_insert(:white, 0) += egg - egg * 2 / 5
  }

  weights.filter((_, amount) => amount != 0)
}

test "the printed recipe has every step, and accounts for every ingredient" (
  opening: Opening,
  lines: Lines,
) {
  converse(opening, lines, (_, after, answer) => {
    if not after.is_over { return }

    measured = printed_weights(section(answer, "Ingredients"))
    method = section(answer, "Method")
    expect not measured.is_empty()
      and printed_weights(section(answer, "Where it all went"))
        == after_separating(measured, method)

    expect method.size == after.kitchen.step
    for at, step in method { expect step.starts_with("{at + 1}. ") }
  })
}

test "each step of the method names all that it measured out" (opening: Opening, lines: Lines) {
  converse(opening, lines, (before, after, _) => {
    deeds = after.entries[before.entries.size..].map(entry => entry.deed)
    for measure in after.kitchen.ledger.measured[before.kitchen.ledger.measured.size..] {
      expect deeds.any(deed => deed.contains(measure.ingredient.measure(measure.amount)))
    }
  })
}

fn weights_changed(session: Session) -> Map<(Ingredient, Change), Int> {
  var weights = Map<(Ingredient, Change), Int>()
  for portion in session.kitchen.ledger.portions {
    for change, _ in portion.marks {
      weights.get_or_insert((portion.measured_as(), change), 0) += portion.amount
    }
  }

  weights
}

test "there's never less burnt, melted or binned food than before" (
  opening: Opening,
  lines: Lines,
) {
  converse(opening, lines, (before, after, _) => {
    now = weights_changed(after)
    for key, weight in weights_changed(before) {
      expect now.get(key) is some(later) and later >= weight
    }

    binned = food.totals(after.kitchen.ledger.at(:bin))
    for ingredient, weight in food.totals(before.kitchen.ledger.at(:bin)) {
      expect binned.get(ingredient) is some(later) and later >= weight
    }
  })
}

test "no wording gets food back out of the bin" {
  var session = after("mix an onion and oil / bin half of it / bin the rest")
  binned = session.kitchen.ledger.at(:bin)
  verb = each(Verb.all).phrases.cut(',').0
  for thing in ["it", "the rest", "the onion", "the oil", "everything", "the bin"] {
    for ending in ["", "from the bin", "out of the bin into a bowl"] {
      var later = copy session
      _ = later.hear("{verb} {thing} {ending}")
      expect food.totals(later.kitchen.ledger.at(:bin).filter(each => each.measured_by == 1))
        == food.totals(binned)
    }
  }
}

test "he answers every line, and a refusal changes nothing" (opening: Opening, lines: Lines) {
  converse(opening, lines, (before, after, answer) => {
    if not answer[0].starts_with("[") {
      expect after == before and answer.size == 1 and not answer[0].is_blank()
    }
  })
}

test "a line of several instructions ends as if I had stopped before the one that he refuses" (
  opening: Opening,
  lines: FewLines,
) {
  var together = after(opening.line), apart = copy together
  all = lines.map(spoken) + ["stir pot 99", "add salt"]
  answer = together.hear(all.join(". "))

  // If he can't even read one of them, he follows none.
  for line in if all.all(is_readable) { all } else { all.filter(each => not is_readable(each)) } {
    reply = apart.hear(line)
    if not reply[0].starts_with("[") {
      expect together == apart and answer.last() is some(last) and last.ends_with(reply[0])
      return
    }
  }

  panic("there is no pot 99")
}

fn is_readable(line: Str) -> Bool {
  (orders.parse(line) catch _ { List<orders.Order>() }).size > 0
}

test "an unknown word or a question changes nothing, and doesn't move \"it\"" {
  start = after("melt butter / chop an onion / chop it")
  var session = copy start
  _ = session.hear(
    each(
      "turn the pan up, wait an hour and add quinoa",
      "put the butter in the oven at 400 celsius",
      "put the butter in bowl 7",
      "boil the butter on high for an hour",
      "look",
      "help",
      "pantry",
      "thanks",
      "",
    )
  )
  expect session == start
  expect session.hear("plate it") == ["[4] I put the onion from the board on the plate."]
}

test "no jumble of words that he knows makes him panic" (opening: Opening, lines: List<Jumble>) {
  var session = after(opening.line)
  for line in lines {
    if not session.is_over { _ = session.hear(jumbled(line)) }
  }

  _ = session.hear_silence()
}

test "a vessel that I serve in makes no difference" (opening: Opening, lines: FewLines) {
  var start = after_any(opening.line, lines)

  for vessel in [
    "in a bowl", "on a board", "in the dish", "in the pot", "in pan 1", "in an oven dish",
  ] {
    for line in [
      "serve *",
      "serve it *",
      "* serve them",
      "serve everything *",
      "serve * with honey",
      "serve half of it with honey *",
      "serve * on toast",
      "serve it * and an apple *",
    ] {
      check_same_answer(start, line.replace("*", vessel), line.replace("*", ""))
    }
  }
}

test "whatever I serve dinner in, on or with, all of it reaches the plate" {
  place = each(
    "in a bowl",
    "in the pan",
    "in the other pot",
    "on a plate",
    "on toast",
    "in a bowl of stock",
  )
  line = each("serve *", "serve it *", "serve the eggs *", "serve * with salt")
  portions =
    after("fry 2 eggs / turn off the heat / {line.replace("*", place)}").kitchen.ledger.portions
  expect portions.all(each => each.place == :plate)
}

test "what I serve over \"it\" reaches the plate, and so does that" {
  start = each("fry 2 eggs / put cream in a bowl", "put cream in a bowl / fry 2 eggs")
  line = each(
    "serve the cream over it",
    "serve the cream on them in a bowl",
    "serve everything with salt on it",
  )
  expect after("{start} / {line}").kitchen.ledger.portions.all(each => each.place == :plate)
}

table Bake  | lines: Str {
  bread     | "knead 500 g flour, yeast and 300 ml water / let it rise / bake it"
  flatbread | "knead 200 g flour and 120 ml water / fry it"
  pizza     | "knead 200 g flour and 120 ml water / add passata and cheese / add sliced mushrooms / bake it"
  cake      | "beat 100 g butter, 100 g sugar, 2 eggs and 100 g flour / bake it"
  topped    | "beat 100 g sugar, 3 eggs and 100 g flour / bake it / top it with sliced strawberries"
  brownies  | "melt 200 g chocolate / cool it / stir in 100 g sugar, 3 eggs and 100 g flour / bake it"
  biscuits  | "mix 200 g flour, 100 g butter and 80 g sugar / bake it"
  pastry    | "mix 200 g flour and 100 g butter / bake it"
  pudding   | "whisk 100 g flour, 2 eggs and 300 ml milk / bake it"
  pancake   | "whisk 100 g flour, 2 eggs and 300 ml milk / fry it"
  dumplings | "knead 100 g flour and 50 ml water / boil it in 2 litres of water / drain it"
  omelette  | "beat 3 eggs / fry them in butter"
  filled    | "beat 3 eggs / pour them into a pan / add chopped bacon / cook it"
  frittata  | "beat 2 eggs and 250 g chopped spinach / fry it"
}

test "the first cut of anything cooked from a dough, a batter or eggs is the only one that counts" {
  bake = each(Bake.all)
  for place in ["taste the mixture", "put the mixture on a board", "plate the mixture"] {
    start = after("{bake.lines} / turn everything off / {place}")
    for cut in ["slice it", "cut it in half", "cut them into pieces"] {
      var session = copy start, uncut = copy start
      expect session.hear(cut)[0].starts_with("[") and session.chef == start.chef

      _ = session.hear(cut)
      expect session.chef.complaints.map(each => (each.trouble, each.cause))
        == [(:pointless, start.kitchen.step + 2)]
      expect session.hear("serve the mixture").first_where(line => line.starts_with("Whatever"))
        == uncut.hear("serve the mixture").first_where(line => line.starts_with("Whatever"))
    }
  }
}

test "cutting what's raw, runny or in curds is still wasted effort" {
  start = each(
    "knead 200 g flour and 120 ml water",
    "whisk 100 g flour, 2 eggs and 300 ml milk / bake it for 1 minute",
    "beat 3 eggs / scramble them",
    "whisk 3 yolks, sugar and milk / cook it gently until thick",
    "whisk 2 yolks and 150 ml oil / cook it gently",
    "mix 30 g butter and 30 g flour / melt it / whisk in 400 ml milk / simmer until thick",
  )
  session = after("{start} / slice it")
  expect session.chef.complaints.any(
    each => each.trouble == :pointless and each.cause == session.kitchen.step
  )
}
