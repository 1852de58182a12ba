// Settles which pieces are to be mashed, and which are to be left as they are.
part of plans

fn is_meant(thing: Thing, portion: Portion) -> Bool {
  references.is_named(thing.noun, portion) and references.is_as_described(thing, portion)
}

// `ids` are the food that's named and all that it has been stirred with. That brings along no piece
// that the order doesn't name.
fn Planner.without_other_pieces(self, thing: Thing, ids: [Id]) -> List<Id> {
  portions = @kitchen.ledger.portions
  named = ids.filter(id => is_meant(thing, portions[id]))
  wanted = ids.filter(id => {
    not food.is_piece(portions[id]) or @order.things.any(each => is_meant(each, portions[id]))
  })

  if named.is_empty() or wanted.size == ids.size { return ids }
  if named.all(id => food.is_piece(portions[id])) { named } else { wanted }
}

// Each other piece that will be at the site is spared, or else joins the food that the step names.
fn Planner.settle_mashing(edit self) {
  if @order.verb != :mash or @order.things.is_empty() { return }

  asked_for = Set.of(@shares.flat_map(share => share.scoops.map(scoop => scoop.id)))
  gathered = Set.of(@plan.scoops.map(scoop => scoop.id))
  names = @names_to_mash()
  for id, portion in @kitchen.ledger.portions {
    is_there = gathered.has(id) or (@plan.site == Site.at(portion.place) and portion.place != :bin)
    if not is_there or asked_for.has(id) or not food.is_piece(portion) { continue }

    if @order.names_food and not names.any(thing => is_meant(thing, portion)) {
      @plan.spared.add(id)
    } else if not gathered.has(id) {
      @plan.scoops.push(Scoop { id, amount: portion.amount })
    }
  }
}

// The names that stand for all such food at the site. "Mash butter into the potatoes" has one,
// but in "crush garlic into the chicken", the chicken is only a place.
fn Planner.names_to_mash(self) -> List<Thing> {
  var names = @order.things.filter(thing => thing.number is none and not asks_for_fresh(thing))
  has_pieces = @plan.fresh.any(fresh => food.is_loose(fresh.portion()))
    or @plan.scoops.any(scoop => food.is_loose(@kitchen.ledger.portions[scoop.id]))
  if @order.target is some(target) and @order.says("into") and not has_pieces { names.push(target) }
  names
}
