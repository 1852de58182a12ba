// Holds the words of each step to what really happened in the kitchen.
import ./conversations { Lines, Opening, converse }
import ./dishes { Form, Sauce }
import ./food
import ./ledger { Place }
import ./session { Session }
import ./steps { Item, Phrase, Reading, read_step }

// The weight of each ingredient in each place.
type Stocks = Map<(Place, Ingredient), Int>

fn stocks_of(session: Session) -> Stocks {
  var stocks = Stocks()
  for each in session.kitchen.ledger.portions {
    stocks.get_or_insert((each.place, each.ingredient), 0) += each.amount
  }

  stocks
}

// What `place` has in `more` beyond what it has in `less`.
fn surplus(more: Stocks, less: Stocks, place: Place) -> Map<Ingredient, Int> {
  var extra = Map<Ingredient, Int>()
  for (at, ingredient), amount in more {
    difference = amount - (less.get((at, ingredient)) else 0)
    if at == place and difference > 0 { extra[ingredient] = difference }
  }

  extra
}

fn shift(edit stocks: Stocks, moved: Map<Ingredient, Int>, from: Place, to: Place) {
  for ingredient, amount in moved {
    stocks.get_or_insert((from, ingredient), 0) -= amount
    stocks.get_or_insert((to, ingredient), 0) += amount
  }

  stocks.retain((_, amount) => amount != 0)
}

// The words list all of the food but its seasoning, or else are the name of a mixture.
fn describes(item: Item, moved: Map<Ingredient, Int>) -> Bool {
  dish_names = Form.all.map(form => form.label) + Sauce.all.map(sauce => sauce.label)
  if moved.size > 1 and dish_names.has(item.words) { return true }
  if item.words.strip_suffix(" mixture") is some(main) {
    return moved.size > 1 and moved.any((each, _) => each.label == main)
  }

  names = item.words.split_text(", ").list()
  named = Ingredient.all.filter(each => names.has(each.label) or names.has(each.plural))
  named.size == names.size
    and named.all(each => moved.has(each))
    and moved.all((each, _) => named.has(each) or each.group == :seasoning)
}

fn has_right_share(item: Item, moved: Map<Ingredient, Int>) -> Bool {
  (count, unit) = item.share else return true
  counted = moved.filter((each, _) => unit == "g" or each.unit() == "ml")
  count == counted.values().sum().ceil_div(1000)
}

// Makes just the moves that the words tell of, and expects to end up with the real kitchen.
fn check_moves(reading: Reading, before: Session, after: Session) {
  var stocks = stocks_of(before), goal = stocks_of(after)

  // Liquid may be drained from food that has only just arrived, so that is undone first.
  if reading.phrases is [_, last] {
    for item in last.items {
      source = item.source else panic("nothing says where the liquid was")
      poured = drained_from(source, before, after)
      expect last.place == Place.bin and not poured.is_empty() and describes(item, poured)
      shift(edit goal, poured, :bin, source)
    }
  }

  var fresh = copy after.kitchen.ledger.measured[before.kitchen.ledger.measured.size..]
  first = reading.phrases[0]
  for item in first.items {
    site = first.place else panic("food needs a place")
    if item.is_fresh {
      measure = fresh.remove(0)
      expect item.words.cut_text(" (").0 == measure.ingredient.measure(measure.amount)
      stocks.get_or_insert((site, measure.ingredient), 0) += measure.amount
    } else if item.source is some(source) {
      moved = surplus(stocks, goal, source)
      expect not moved.is_empty() and describes(item, moved) and has_right_share(item, moved)
      expect item.share is not none or not was_divided(source, before, after)
      shift(edit stocks, moved, source, site)
    } else {
      expect stocks_of(before).any(((place, _), _) => place == site)
    }
  }

  expect fresh.is_empty() and stocks == goal
}

fn drained_from(source: Place, before: Session, after: Session) -> Map<Ingredient, Int> {
  food.totals(
    after.kitchen.ledger.at(:bin)
      .filter(each => each.came_from == source and each.placed_by > before.kitchen.step)
  )
}

fn was_divided(place: Place, before: Session, after: Session) -> Bool {
  any id, earlier in before.kitchen.ledger.portions {
    earlier.place == place and after.kitchen.ledger.portions[id].amount < earlier.amount
  }
}

// "Drain" is only said if liquid left, and "try to drain" if there was none.
fn check_draining(phrase: Phrase, after: Session) {
  if phrase.verb == "drain" {
    expect phrase.items.any(item => item.source is not none or item.is_fresh)
  }

  if phrase.verb == "try to drain" and phrase.place is some(place) {
    expect not after.kitchen.ledger.at(place).any(food.can_drain)
  }
}

fn check_step(before: Session, after: Session) {
  [entry] = after.entries[before.entries.size..] else {
    expect after.entries.size == before.entries.size
    return
  }

  reading = read_step(entry.deed)
  check_moves(reading, before, after)
  for phrase in reading.phrases { check_draining(phrase, after) }
}

test "the words of each step are true" (opening: Opening, lines: Lines) {
  converse(opening, lines, (before, after, _) => check_step(before, after))
}
