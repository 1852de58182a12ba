import ../pantry { Ingredient }

// Adds food as an instruction of its own.
fn Kitchen.put(edit self, grams: Int, ingredient: Ingredient, to: Place) -> Id {
  @begin()
  @add(Measure { ingredient, amount: grams * gram }, to)
}

fn Kitchen.cause(self, id: Id, change: Change) -> Step? { @ledger.portions[id].marks.get(change) }

test "vessels are numbered once there are two of a kind" {
  var kitchen = Kitchen.new()
  first = kitchen.fetch(:bowl)
  expect kitchen.within(first) == "in the bowl"
  second = kitchen.fetch(:bowl)
  expect kitchen.name(first) == "bowl 1" and kitchen.name(second) == "bowl 2"
  expect kitchen.within(:plate) == "on the plate"
}

test "acid curdles milk, and whichever came second is the cause" {
  var kitchen = Kitchen.new()
  bowl = kitchen.fetch(:bowl)
  (first, second) = each((Ingredient.milk, Ingredient.lemon), (Ingredient.lemon, Ingredient.milk))
  _ = kitchen.put(100, first, bowl)
  expect kitchen.events.is_empty()
  _ = kitchen.put(100, second, bowl)
  expect kitchen.events.map(event => (event.change, event.cause)) == [(:curdled, 2)]
}

test "draining bins the salted water and keeps the pasta" {
  var kitchen = Kitchen.new()
  pot = kitchen.fetch(:pot)
  _ = kitchen.put(1000, :water, pot)
  _ = kitchen.put(10, :salt, pot)
  _ = kitchen.put(200, :pasta, pot)
  _ = kitchen.drain(pot)
  expect food.measures(kitchen.ledger.at(pot)) == "200 g pasta"
  expect food.measures(kitchen.ledger.at(:bin)) == "1000 ml water and 10 g salt"
  expect kitchen.drain(pot).is_empty()
}

test "a knife chops an onion, does nothing to milk and smashes a raw egg" {
  var kitchen = Kitchen.new()
  board = kitchen.fetch(:board)
  onion = kitchen.put(150, :onion, board)
  milk = kitchen.put(100, :milk, board)
  egg = kitchen.put(50, :egg, board)
  kitchen.begin()
  kitchen.cut([onion, milk, egg], :chopped)
  expect kitchen.cause(onion, :chopped) == 4 and kitchen.cause(milk, :chopped) is none
  expect kitchen.cause(egg, :gritty) == 3
}

// A kitchen with one vessel. Each ingredient went in by an instruction of its own, eggs cracked.
fn holding(ware: Ware, items: [(Int, Ingredient)]) -> (Kitchen, Place) {
  var kitchen = Kitchen.new()
  place = kitchen.fetch(ware)
  for (grams, ingredient) in items {
    id = kitchen.put(grams, ingredient, place)
    kitchen.crack([id])
  }

  kitchen.begin()
  (kitchen, place)
}

fn after_mixing(stroke: Stroke, items: [(Int, Ingredient)]) -> List<Portion> {
  var (kitchen, bowl) = holding(:bowl, items)
  kitchen.mix(bowl, stroke)
  kitchen.ledger.at(bowl)
}

test "flour binds a batter, but not a pint of milk or nothing at all" {
  expect after_mixing(:stir, [(100, :flour), (100, :egg), (300, :milk)]).all(p => p.has(:bound))
  expect not has_change(after_mixing(:stir, [(30, :flour), (500, :milk)]), :bound)
  expect not has_change(after_mixing(:stir, [(100, :flour), (50, :sugar)]), :bound)
}

test "only a whisk makes an emulsion" {
  expect has_change(after_mixing(:whisk, [(20, :yolk), (150, :oil)]), :emulsified)
  expect not has_change(after_mixing(:stir, [(20, :yolk), (150, :oil)]), :emulsified)
  expect not has_change(after_mixing(:whisk, [(150, :egg), (15, :oil)]), :emulsified)
}

test "whisking an uncracked egg is blamed on the instruction that added it" {
  var kitchen = Kitchen.new()
  bowl = kitchen.fetch(:bowl)
  egg = kitchen.put(50, :egg, bowl)
  _ = kitchen.put(100, :milk, bowl)
  kitchen.begin()
  kitchen.mix(bowl, :whisk)
  expect kitchen.cause(egg, :gritty) == 1
}

test "cream whips once, and splits the second time" {
  var (kitchen, bowl) = holding(:bowl, [(200, :cream)])
  kitchen.mix(bowl, :whisk)
  expect kitchen.cause(0, :whipped) == 2 and kitchen.cause(0, :curdled) is none
  kitchen.begin()
  kitchen.mix(bowl, :whisk)
  expect kitchen.cause(0, :curdled) == 3
}

fn Kitchen.changes(self) -> List<Change> { @events.map(event => event.change) }

test "butter melts, browns and burns, in that order" {
  var (kitchen, pan) = holding(:pan, [(30, :butter)])
  kitchen.set_heat(pan, :hob(:medium))
  kitchen.pass(600)
  expect kitchen.changes() == [:melted, :browned, :burnt]
}

test "low heat never burns, even in a week" {
  var (kitchen, pan) = holding(:pan, [(30, :butter)])
  kitchen.set_heat(pan, :hob(:low))
  kitchen.pass(week)
  expect kitchen.changes() == [:melted] and kitchen.seconds == week
}

test "a burn is blamed on whatever last left the food on the heat" {
  var (kitchen, pan) = holding(:pan, [(30, :butter)])
  kitchen.set_heat(pan, :hob(:high))
  onion = kitchen.put(150, :onion, pan)
  kitchen.begin()
  is_deliberate = each(false, true)
  if is_deliberate { kitchen.leave_on_heat(pan) }
  kitchen.pass(3600)
  expect kitchen.cause(0, :burnt) == if is_deliberate { 4 } else { 2 }
  expect kitchen.cause(onion, :burnt) == if is_deliberate { 4 } else { 3 }
}

test "nothing browns until its water has boiled away" {
  var (kitchen, pot) = holding(:pot, [(500, :water), (200, :potato)])
  kitchen.set_heat(pot, :hob(:high))
  kitchen.pass(15 * 60)
  expect not kitchen.changes().has(:browned)
  kitchen.pass(3600)
  expect kitchen.cause(0, :dried) == 3 and kitchen.cause(1, :burnt) == 3
}

test "custard thickens over low heat, and curdles at the boil" {
  var (kitchen, pot) = holding(:pot, [(60, :yolk), (300, :milk), (40, :sugar)])
  flame = each(Flame.all)
  kitchen.mix(pot, :whisk)
  kitchen.set_heat(pot, :hob(flame))
  kitchen.pass(600)
  expect kitchen.changes().has(:curdled) == (flame != :low)
  if flame == :low { expect kitchen.changes().has(:thickened) }
}

test "flour thickens milk, with lumps unless it was stirred in" {
  var (kitchen, pot) = holding(:pot, [(500, :milk), (30, :flour)])
  is_stirred = each(false, true)
  kitchen.set_heat(pot, :hob(:medium))
  expect kitchen.pass_until(pot, [:thickened], is_stirred).1
  expect kitchen.cause(1, :lumpy) == if is_stirred { none } else { 2 }
}

test "he stops waiting for what will never happen" {
  var (kitchen, pan) = holding(:pan, [(30, :butter)])
  kitchen.set_heat(pan, :hob(:low))
  (seconds, has_reached) = kitchen.pass_until(pan, [:browned], false)
  expect seconds < 120 and not has_reached
}

test "a yeast dough rises in half an hour" {
  var (kitchen, bowl) = holding(:bowl, [(500, :flour), (300, :water), (7, :yeast)])
  kitchen.mix(bowl, :knead)
  expect kitchen.pass_until(bowl, [:risen], false) == (1800, true)
}

test "cheese browns on a wet dish in the oven" {
  var (kitchen, tin) = holding(:tin, [(400, :potato), (400, :cream), (100, :cheese)])
  kitchen.set_heat(tin, :oven)
  (seconds, has_reached) = kitchen.pass_until(tin, [:browned], false)
  expect has_reached and kitchen.cause(1, :dried) is none and seconds <= 30 * 60
}

type Crumb = Int where 1 <= it <= 12

test "two fifths of all the egg is yolk, however it's divided" (
  amounts: List<Amount>,
  crumbs: List<Crumb>,
) {
  var kitchen = Kitchen.new()
  (first, second) = (kitchen.fetch(:bowl), kitchen.fetch(:bowl))
  for amount in amounts { _ = kitchen.add(Measure { ingredient: :egg, amount }, first) }
  for amount in crumbs { _ = kitchen.add(Measure { ingredient: :egg, amount }, first) }
  total = weight(kitchen.ledger.portions)

  kitchen.separate(first, second)
  (yolks, whites) = (kitchen.ledger.at(first), kitchen.ledger.at(second))
  expect yolks.all(each => each.ingredient == :yolk) and weight(yolks) == total * 2 / 5
  expect whites.all(each => each.ingredient == :white) and weight(whites) == total - weight(yolks)
}
