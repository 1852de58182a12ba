// Holds the recipe, and the words of each step, to what really happened in the kitchen.
import ./chef { Trouble }
import ./dishes { Form, Sauce }
import ./doing/ledger { Change, Place }
import ./food
import ./helpers/conversations { Jumble, Lines, Opening, converse, jumbled }
import ./helpers/meals { after, after_silence, last_deed }
import ./helpers/steps { Item, Phrase, Reading, heat_of, read_step }
import ./session { Session }

// The weight of each ingredient in each place.
type Stocks = Map<(Place, Ingredient), Int>

fn stocks_of(session: Session) -> Stocks {
  var stocks = Stocks()
  for each in session.kitchen.ledger.portions {
    stocks.get_or_insert((each.place, each.ingredient), 0) += each.amount
  }

  stocks
}

// What `place` has in `more` beyond what it has in `less`.
fn surplus(more: Stocks, less: Stocks, place: Place) -> Map<Ingredient, Int> {
  var extra = Map<Ingredient, Int>()
  for (at, ingredient), amount in more {
    difference = amount - (less.get((at, ingredient)) else 0)
    if at == place and difference > 0 { extra[ingredient] = difference }
  }

  extra
}

fn shift(edit stocks: Stocks, moved: Map<Ingredient, Int>, from: Place, to: Place) {
  for ingredient, amount in moved {
    stocks.get_or_insert((from, ingredient), 0) -= amount
    stocks.get_or_insert((to, ingredient), 0) += amount
  }

  stocks.retain((_, amount) => amount != 0)
}

// The words list all of the food but its seasoning, or else are the name of a mixture.
fn describes(item: Item, moved: Map<Ingredient, Int>) -> Bool {
  dish_names = Form.all.map(form => form.label) + Sauce.all.map(sauce => sauce.label)
  if moved.size > 1 and dish_names.has(item.words) { return true }
  if item.words.strip_suffix(" mixture") is some(main) {
    return moved.size > 1 and moved.any((each, _) => each.label == main)
  }

  names = item.words.split_text(", ").list()
  named = Ingredient.all.filter(each => names.has(each.label) or names.has(each.plural))
  named.size == names.size
    and named.all(each => moved.has(each))
    and moved.all((each, _) => named.has(each) or each.group == :seasoning)
}

fn has_right_share(item: Item, moved: Map<Ingredient, Int>) -> Bool {
  (count, unit) = item.share else return true
  counted = moved.filter((each, _) => unit == "g" or each.unit() == "ml")
  count == counted.values().sum().ceil_div(1000)
}

// Makes just the moves that the words tell of, and expects to end up with the real kitchen.
fn check_moves(reading: Reading, story: [Text], before: Session, after: Session) {
  var stocks = stocks_of(before), goal = stocks_of(after)
  for place, lost in steps.spills_in(story) { shift(edit goal, lost, :bin, place) }

  // Liquid may be drained from food that has only just arrived, so that is undone first.
  if reading.phrases is [_, last] {
    for item in last.items {
      source = item.source else panic("nothing says where the liquid was")
      poured = drained_from(source, before, after)
      expect last.place == Place.bin and not poured.is_empty() and describes(item, poured)
      shift(edit goal, poured, :bin, source)
    }
  }

  var fresh = copy after.kitchen.ledger.measured[before.kitchen.ledger.measured.size..]
  first = reading.phrases[0]
  for item in first.items {
    site = first.place else panic("food needs a place")
    if item.is_fresh {
      measure = fresh.remove(0)
      expect item.words.cut_text(" (").0 == measure.ingredient.measure(measure.amount)
      stocks.get_or_insert((site, measure.ingredient), 0) += measure.amount
    } else if first.verb == "separate" and item.source is some(source) {
      shift(edit stocks, Map.of_pairs([steps.read_measure(item.words)]), source, site)
    } else if item.source is some(source) {
      moved = surplus(stocks, goal, source)
      expect not moved.is_empty() and describes(item, moved) and has_right_share(item, moved)
      spilt = steps.spills_in(story).get(source) else Map<Ingredient, Int>()
      expect item.share is not none or divided_off(source, before, after) == spilt.values().sum()
      shift(edit stocks, moved, source, site)
    } else {
      expect stocks_of(before).any(((place, _), _) => place == site)
    }
  }

  if reading.whites_to is some(bowl) and first.place is some(site) {
    egg = stocks.swap_remove((site, :egg)) else panic("there's no egg to separate")
    stocks[(site, :yolk)] = egg * 2 / 5
    stocks[(bowl, :white)] = egg - egg * 2 / 5
  }

  expect fresh.is_empty() and stocks == goal
}

fn drained_from(source: Place, before: Session, after: Session) -> Map<Ingredient, Int> {
  food.totals(
    after.kitchen.ledger.at(:bin)
      .filter(each => each.came_from == source and each.placed_by > before.kitchen.step)
  )
}

// The weight that has left `place` from portions that are still partly there.
fn divided_off(place: Place, before: Session, after: Session) -> Int {
  before.kitchen.ledger.ids_at(place).sum(id => {
    later = after.kitchen.ledger.portions[id]
    if later.place == place { before.kitchen.ledger.portions[id].amount - later.amount } else { 0 }
  })
}

// "Drain" is only said if liquid left, and "try to drain" if there was none.
fn check_draining(phrase: Phrase, after: Session) {
  if phrase.verb == "drain" {
    expect phrase.items.any(item => item.source is not none or item.is_fresh)
  }

  if phrase.verb == "try to drain" and phrase.place is some(place) {
    expect not after.kitchen.ledger.at(place).any(food.can_drain)
  }
}

// The heat changes just where the words say, and ends up as they say.
fn check_heat(reading: Reading, before: Session, after: Session) {
  expect after.kitchen.oven == (reading.degrees else before.kitchen.oven)

  heats = reading.heats(before)
  for vessel, station in after.kitchen.stations {
    expect station.heat == (heats.get(:vessel(vessel)) else heat_of(before, :vessel(vessel)))
  }

  // Only a vessel can be on a heat, and it can only be taken off one that it was on.
  expect reading.heat is none or not reading.sites().is_empty()
  expect heats.all((place, heat) => place is :vessel(_) or heat == :off)
  if reading.phrases.last() is some(last) and last.verb == "take" and last.place is some(place) {
    expect heat_of(before, place) != :off
  }
}

// Covers go on and come off just where the words say.
fn check_covers(reading: Reading, entry: Entry, before: Session, after: Session) {
  var covered = Set.of(before.kitchen.covers.keys())
  if reading.covering is some(phrase) and phrase.place is some(place) {
    match phrase.verb {
      "cover" => expect covered.add(place)
      "uncover" => expect covered.swap_remove(place)
      "try to cover" => expect covered.has(place)
      "try to uncover" => expect not covered.has(place)
      else => {}
    }
  }

  for place in steps.places_after("The cover comes off ", entry.story) {
    expect covered.swap_remove(place)
    expect after.kitchen.ledger.at(place).is_empty() or (place == :plate and after.is_over)
  }

  for place, _ in steps.spills_in(entry.story) {
    expect covered.swap_remove(place) and heat_of(after, place) is :hob(:medium | :high)
  }

  expect covered == Set.of(after.kitchen.covers.keys())
  for place in covered {
    expect before.kitchen.ledger.at(place).is_empty()
      or not after.kitchen.ledger.at(place).is_empty()
  }
}

// A step that takes time tells of all the food that cooks under a cover, and no step invents any.
fn check_covered_cooking(reading: Reading, entry: Entry, after: Session) {
  var told = steps.places_after("The food in ", entry.story)
  if reading.is_covered { told.extend(reading.sites()) }
  expect told.all(place => after.kitchen.is_covered(place))

  for place in after.kitchen.covers.keys() {
    is_cooking =
      after.kitchen.station(place).is_heated() and not after.kitchen.ledger.at(place).is_empty()
    if is_cooking and reading.seconds is not none { expect told.has(place) }
  }
}

// A step with no time in it takes a moment.
fn check_time(reading: Reading, before: Session, after: Session) {
  taken = after.kitchen.seconds - before.kitchen.seconds
  expect if reading.seconds is some(seconds) { taken == seconds } else { taken <= 30 }
}

// Each change can only come from a step that has one of `verbs`, and is told by one of `words`.
table Telling | change: Change | verbs: Str = "" | words: Str = "" {
  chopped     | :chopped       | "chop"
  grated      | :grated        | "grate"
  mashed      | :mashed        | "mash"
  peeled      | :peeled        | "peel"
  flipped     | :flipped       | "flip"
  shaped      | :shaped        | "shape"
  kneaded     | :kneaded       | "knead"         | "springy"
  whipped     | :whipped       | "whisk"         | "peaks"
  emulsified  | :emulsified    | "whisk"         | "glossy"
  melted      | :melted        | _               | "melt melts"
  thickened   | :thickened     | _               | "thicken thickens"
  browned     | :browned       | _               | "brown browns golden"
  burnt       | :burnt         | _               | "black"
  curdled     | :curdled       | _               | "curdle curdles"
  lumpy       | :lumpy         | _               | "lumps"
  gritty      | :gritty        | _               | "shatter shatters"
  overcooked  | :overcooked    | _               | "mush rubber"
}

fn check_story(entry: Entry, before: Session, after: Session) {
  story = entry.story.join(" ").replace(",", "").replace(".", "")
  for telling in Telling.all {
    has_happened = weight_with(after, telling.change) > weight_with(before, telling.change)
    if has_happened { expect entry.deed.contains(telling.verbs) }
    if not telling.words.is_empty() {
      is_told = telling.words.words().any(word => story.words().has(word))
      expect (telling, is_told) == (telling, has_happened)
    }
  }
}

fn weight_with(session: Session, change: Change) -> Int {
  ledger.weight_where(session.kitchen.ledger.portions, each => each.has(change))
}

fn check_step(before: Session, after: Session) {
  [entry] = after.entries[before.entries.size..] else {
    expect after.entries.size == before.entries.size
    return
  }

  reading = read_step(entry.deed)
  check_moves(reading, entry.story, before, after)
  check_heat(reading, before, after)
  check_covers(reading, entry, before, after)
  check_covered_cooking(reading, entry, after)
  check_time(reading, before, after)
  check_story(entry, before, after)
  for phrase in reading.phrases { check_draining(phrase, after) }
}

test "the words of each step are true" (opening: Opening, lines: Lines) {
  converse(opening, lines, (before, after, _) => check_step(before, after))
}

test "the words of a step are true, whatever jumble he followed" (
  opening: Opening,
  lines: List<Jumble>,
) {
  var session = after(opening.line)
  for line in lines {
    before = copy session
    _ = session.hear(jumbled(line))
    if session.entries.size == before.entries.size + 1 { check_step(before, session) }
    if session.is_over { return }
  }
}

test "the method repeats what he said at each step, and marks just the steps that he blamed" (
  opening: Opening,
  lines: Lines,
) {
  var told = List<Text>()
  converse(opening, lines, (before, after, answer) => {
    if after.entries.size > before.entries.size { told.push(answer[0]) }
    if not after.is_over { return }

    expect answer.has("Time: {prose.duration(after.kitchen.seconds)}")
    for at, said in told {
      start = "{at + 1}. "
      line = answer.first_where(each => each.starts_with(start)) else panic("a step is missing")
      (step, charges) = line.trim_prefix(start).cut_text(" [To blame for ")
      expect said.lower_ascii()
        .replace(" in the shell. you didn't say crack.", "")
        .ends_with("i {step.lower_ascii()}")
      for trouble in Trouble.all {
        is_blamed =
          after.chef.complaints.any(each => each.cause == at + 1 and each.trouble == trouble)
        expect (charges else "").contains(trouble.charge) == is_blamed
      }
    }
  })
}

test "two foods are only said to soften or turn tender if each does by itself" {
  foods = ["a carrot", "an apple", "beef", "fish", "an egg", "rice", "5 g flour"]
  (first, second) = (each(foods), each(foods))
  for word in ["soften", "tender", "raw taste"] {
    expect is_told(word, "{first} and {second}") == (is_told(word, first) and is_told(word, second))
  }
}

fn is_told(word: Str, foods: Str) -> Bool {
  after("simmer {foods} in water").entries[0].story.any(each => each.contains(word))
}

test "the recipe tells what really happened" {
  lines = after_silence(
    "burn an onion / bin it / fry a steak on medium for 5 minutes / turn off the heat / salt it"
  ).lines()
  expect lines[(lines.find("Ingredients") else panic("no ingredients"))..][..8] == [
    "Ingredients",
    "- 1 onion",
    "- 250 g beef",
    "- 2 g salt",
    "",
    "Method",
    "1. Burn 1 onion in the pan over high heat for 10 minutes 20 seconds. The onion browns and burns black. [To blame for the burning.]",
    "2. Put the onion from the pan in the bin.",
  ]
  expect lines.last_items(2)
    == ["- On the plate: 250 g beef (browned); 2 g salt.", "- In the bin: 1 onion (burnt)."]
}

test "a step that's about the heat still says what food it brought" {
  expect last_deed(after("drain 200 g pasta and a litre of water"))
    .starts_with("put 200 g pasta and 1000 ml water in")
}

test "he only tells of a heat that's there, and of every one that he changes" {
  expect last_deed(after("fry an onion / put it in the bin in the fridge"))
    == "put the onion from the pan in the bin"
  expect last_deed(after("fry an onion / take it off the heat / take it off the heat"))
    == "leave the pan off the heat"
  expect last_deed(after("fry an onion / take it off the heat in a bowl"))
    == "put the onion from the pan in the bowl"
  expect last_deed(after("chill 200 ml milk / plate it / take 100 g flour"))
    == "put 100 g flour in the bowl, then take the bowl out of the fridge"
}

test "a chicken doesn't soften with its potatoes" {
  expect after("roast a chicken and 4 potatoes").entries[0].story
    == ["The potatoes and chicken brown and cook through."]
}

fn printed_section(answer: [Text], heading: Str) -> List<Text> {
  start = answer.find_where(line => line == heading) else panic("a section is missing")
  rest = answer[start + 1..]
  rest[..rest.find_where(line => line.is_empty()) else rest.size]
}

// Adds up the amounts that are printed in some lines, such as "2 eggs" and "33.3 g butter".
fn printed_weights(lines: [Text]) -> Map<Ingredient, Int> {
  var weights = Map<Ingredient, Int>()
  for line in lines {
    listing = line.cut(':').1 else line
    parts = listing.replace(",", " ").replace(";", " ").trim_suffix(".").words().list()
    for at, part in parts {
      number = part.to_float() else continue
      is_weighed = parts[at + 1] is "g" | "ml"
      ingredient = ingredient_at(parts[at + if is_weighed { 2 } else { 1 }..])
      grams = if is_weighed { number } else { number * F64(ingredient.piece) }
      weights.get_or_insert(ingredient, 0) += (grams * 1000.0).round().to_int()
        else panic("not a weight")
    }
  }

  weights
}

// The longer name comes first, so that "egg yolk" isn't read as "egg".
fn ingredient_at(words: [Str]) -> Ingredient {
  for size in [2, 1] {
    name = words.first_items(size).join(" ")
    found = Ingredient.all.first_where(each => name == each.label or name == each.plural)
    if found is some(ingredient) { return ingredient }
  }

  panic("not an ingredient")
}

// What the ingredients come to, once the eggs that the method separates are yolks and whites.
fn after_separating(measured: Map<Ingredient, Int>, method: [Text]) -> Map<Ingredient, Int> {
  var weights = copy measured
  for step in method {
    deed = step.cut_text(". Separate ").1 else continue
    egg = deed.cut_text(", putting").0
      .replace(" and ", ", ")
      .split_text(", ")
      .list()
      .sum(item => steps.read_measure(item.cut_text(" from ").0).1)
    weights.get_or_insert(:egg, 0) -= egg
    weights.get_or_insert(:yolk, 0) += egg * 2 / 5
    weights.get_or_insert(:white, 0) += egg - egg * 2 / 5
  }

  weights.filter((_, amount) => amount != 0)
}

test "the printed recipe has every step, and accounts for every ingredient" (
  opening: Opening,
  lines: Lines,
) {
  converse(opening, lines, (_, after, answer) => {
    if not after.is_over { return }

    measured = printed_weights(printed_section(answer, "Ingredients"))
    method = printed_section(answer, "Method")
    expect not measured.is_empty()
      and printed_weights(printed_section(answer, "Where it all went"))
        == after_separating(measured, method)

    expect method.size == after.kitchen.step
    for at, step in method { expect step.starts_with("{at + 1}. ") }
  })
}

test "each step of the method names all that it measured out" (opening: Opening, lines: Lines) {
  converse(opening, lines, (before, after, _) => {
    deeds = after.entries[before.entries.size..].map(entry => entry.deed)
    for measure in after.kitchen.ledger.measured[before.kitchen.ledger.measured.size..] {
      expect deeds.any(deed => deed.contains(measure.ingredient.measure(measure.amount)))
    }
  })
}
