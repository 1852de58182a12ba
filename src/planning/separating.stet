// Settles which eggs are to be separated, and gives them a clean bowl.
part of plans

// All of its food is egg, and what's out hasn't been beaten, smashed or cooked.
spec fn Plan.has_only_whole_eggs(self, kitchen: Kitchen) -> Bool {
  (every fresh in @fresh { fresh.measure.ingredient == :egg }) and every scoop in @scoops {
    kitchen.ledger.portions.get(scoop.id) is some(portion)
      and portion.ingredient == :egg
      and not (portion.marks.has(:beaten)
        or portion.marks.has(:bound)
        or portion.marks.has(:gritty))
      and not (portion.marks.has(:cooked) or portion.marks.has(:burnt))
  }
}

fn Planner.settle_separating(edit self) {
  proved require @plan.scoops.is_empty() and @plan.fresh.is_empty()
  claim if succeeds {
    @plan.has_only_whole_eggs(@kitchen) and @plan.site == Site.clean(:bowl)
  }

  @rearrange_separating()
  if @order.target is not none or @order.heat is not none or @order.appliance is not none {
    fail refusal("I separate eggs into two clean bowls of my own. Just tell me which eggs.")
  }

  if @order.source is some(source) and not source.noun.is_container() { fail only_eggs() }

  for thing in copy @order.things {
    if thing.noun is not :ingredient(:egg) | :it | :them | :rest { fail only_eggs() }

    ids = if asks_for_fresh(thing) { List<Id>() } else { @look_for_eggs(thing) }
    if ids.is_empty() { @fetch_eggs(thing) } else { @count_out_eggs(thing, ids) }
  }

  total = @plan.scoops.sum(scoop => scoop.amount) + @plan.fresh.sum(fresh => fresh.measure.amount)
  if yolk_in(total) == 0 { fail refusal("That is too little egg to have a yolk.") }

  @plan.site = :clean(:bowl)
}

// Puts the other ways of asking into the form "separate the eggs from the bowl".
fn Planner.rearrange_separating(edit self) {
  if @order.things.is_empty() { @order.things.push(Thing {}) }
  if @order.things is [thing] and @order.source is some(source) and are_both_parts(thing, source) {
    @order.things = [Thing { noun: :ingredient(:egg), article: :the, words: "eggs" }]
    @order.source = none
  }

  if @order.target is some(target)
      and target.noun.is_container()
      and @order.source is none
      and @order.heading == :unsaid
      and @is_all_in(target) {
    @order.source = @order.target.take()
  }
}

// They're the yolks and the whites, either way round, with no amount or preparation.
fn are_both_parts(first: Thing, second: Thing) -> Bool {
  first.noun != second.noun and [first, second].all(thing => {
    thing.noun is :ingredient(:yolk | :white) and thing.number is none and thing.prepared.is_empty()
  })
}

fn only_eggs() -> orders.Refusal { refusal("Separate that? I only separate eggs.") }

// Returns the food to pick the eggs from, which is empty if nothing that's out fits the words.
fn Planner.look_for_eggs(self, thing: Thing) -> List<Id> {
  claim if succeeds { @kitchen.ledger.are_outside_bin(result) }

  first = @look_for(thing).first() else return []
  home = @kitchen.ledger.portions[first].place
  var ids = @kitchen.ledger.ids_at(home)

  // He makes up a count from any other eggs that are out.
  is_counting =
    thing.noun == :ingredient(:egg) and thing.number is not none and not is_fraction(thing)
  if is_counting and @order.source is none {
    for id, portion in @kitchen.ledger.portions {
      if portion.place != home and portion.place != :bin { ids.push(id) }
    }
  }

  ids
}

fn is_fraction(thing: Thing) -> Bool {
  thing.unit is none and thing.number is some(number) and number < one
}

// Those with eggs to separate. Straight after separating, "them" has to stay the yolks.
fn Planner.egg_places(self) -> Set<Place> {
  eggs = @kitchen.ledger.portions.filter(
    each => food.can_separate(each) or each.separated_by == @kitchen.step
  )
  Set.of(eggs.map(each => each.place))
}

fn Planner.fetch_eggs(edit self, thing: Thing) {
  claim if (old self).plan.has_only_whole_eggs(@kitchen) { @plan.has_only_whole_eggs(@kitchen) }

  if orders.is_pronoun(thing.noun) or @order.source is not none { fail nothing_like(thing) }

  fresh = @fresh_for(thing, :egg)
  if not food.can_separate(fresh.portion()) { fail past_separating() }
  @plan.fresh.push(fresh)
}

fn past_separating() -> orders.Refusal {
  refusal("Nobody can separate an egg once it's beaten, smashed or cooked.")
}

// Takes one egg after another from among `ids`, and not a share of each.
fn Planner.count_out_eggs(edit self, thing: Thing, ids: [Id]) {
  proved require @kitchen.ledger.are_outside_bin(ids)
  claim if (old self).plan.has_only_whole_eggs(@kitchen) { @plan.has_only_whole_eggs(@kitchen) }

  if not @plan.scoops.is_empty() { fail same_food_twice() }

  portions = @kitchen.ledger.portions
  if not ids.any(id => portions[id].ingredient == :egg) { fail only_eggs() }

  eggs = ids.filter(
    id => food.can_separate(portions[id]) and references.is_as_described(thing, portions[id])
  )
  if eggs.is_empty() { fail past_separating() }

  var wanted = weight_wanted(thing, @kitchen.ledger.get(eggs))
  for id in eggs {
    amount = min(wanted, portions[id].amount)
    if amount > 0 {
      @plan.scoops.push(Scoop { id, amount })
    } else if @plan.scoops.last() is some(last) and portions[last.id].place == portions[id].place {
      @plan.passed_over.push(id)
    }

    wanted -= amount
  }
}

fn weight_wanted(thing: Thing, eggs: [Portion]) -> Int {
  number = thing.number else return weight(eggs)
  if is_fraction(thing) { return Int(i128(weight(eggs)) * number / one) }

  amount = amount_of(thing, :egg)
  if amount > weight(eggs) { fail not_that_much(eggs) }
  amount
}

// Where the whites of the yolks that he's moving are waiting by themselves, or the other way round.
// "Stir in the yolks" isn't meant to put the eggs back together.
fn Planner.other_halves(self) -> Set<Place> {
  portions = @kitchen.ledger.portions
  moving = Set.of(
    @plan.scoops.filter_map(
      scoop => (try portions[scoop.id].separated_by, portions[scoop.id].ingredient)
    )
  )
  if moving.is_empty() { return Set() }

  waiting = @kitchen.ledger.ids_by_place().filter((_, ids) => ids.all(id => {
    other: Ingredient = if portions[id].ingredient == :yolk { :white } else { :yolk }
    portions[id].separated_by == portions[id].placed_by
      and moving.has((portions[id].placed_by, other))
      and not portions[id].has(:beaten)
  }))

  Set.of(waiting.keys())
}
