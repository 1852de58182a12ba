// Settles which pieces are to be mashed, and which are to be left as they are.
part of plans

fn is_meant(thing: Thing, portion: Portion) -> Bool {
  references.is_named(thing.noun, portion) and references.is_as_described(thing, portion)
}

// `ids` are the food that's named and all that it has been stirred with. That brings along no piece
// that the order doesn't name.
fn Planner.without_other_pieces(self, thing: Thing, ids: [Id]) -> List<Id> {
  portions = @kitchen.ledger.portions
  named = ids.filter(id => is_meant(thing, portions[id]))

  // "Mash a banana into the carrots" says nothing of a banana that's there already.
  names = @order.things.filter(each => @order.mashing == :plain or not asks_for_fresh(each))
  wanted = ids.filter(id => {
    not food.is_piece(portions[id]) or names.any(each => is_meant(each, portions[id]))
  })

  if named.is_empty() or wanted.size == ids.size { return ids }
  if named.all(id => food.is_piece(portions[id])) { named } else { wanted }
}

// Each other piece that will be at the site is spared, or else joins the food that the step names.
// `into` is where the food is that he's to mash other food into.
fn Planner.settle_mashing(edit self, into: Site?) {
  if @order.verb != :mash or @order.things.is_empty() { return }

  asked_for = Set.of(@shares.flat_map(share => share.scoops.map(scoop => scoop.id)))
  gathered = Set.of(@plan.scoops.map(scoop => scoop.id))
  names = @names_to_mash()
  produce = Set.of(if into is some(:at(place)) { @produce_to_mash(place) } else { List<Id>() })
  @plan.lists_pieces = not produce.is_empty()
  for id, portion in @kitchen.ledger.portions {
    is_there = gathered.has(id) or produce.has(id) or @plan.site == Site.at(portion.place)
    if not is_there or portion.place == :bin or not food.is_piece(portion) { continue }

    is_wanted = asked_for.has(id)
      or produce.has(id)
      or not @order.names_food
      or names.any(thing => is_meant(thing, portion))
    if not is_wanted or (into is not none and @is_unnamed_meat(portion)) {
      @plan.spared.add(id)
    } else if not gathered.has(id) {
      @plan.scoops.push(Scoop { id, amount: portion.amount })
    }
  }

  // The step only names a spared piece if it has to move.
  still = @plan.spared.filter(id => @plan.site == Site.at(@kitchen.ledger.portions[id].place))
  @plan.scoops.retain(scoop => not still.has(scoop.id))
}

// Returns none unless the order names some food to mash in, into or through other food. This is
// where that food is, before any heat moves it out of a bowl.
fn Planner.site_to_mash_into(self) -> Site? {
  names_object = @order.things.any(each => {
    not (each.is_receiving or orders.is_pronoun(each.noun) or each.noun.is_container())
  })

  if @order.mashing == :plain or not names_object { return none }

  site = @plan.site else @usual_site()
  if @order.mashing == :perhaps and @only_says_where(site) { none } else { site }
}

// As in "mash the potatoes in the pot", "in butter" or "in a bowl", and unlike "mash butter in the
// pot" or "mash the carrots in the potatoes".
fn Planner.only_says_where(self, site: Site) -> Bool {
  is_there = @sources().any(place => site == Site.at(place))
  target = @order.target else return is_there
  if names_produce(target) { return false }

  is_there or @plan.site is none or (target.noun.is_container() and @has_pieces())
}

// The vegetables and fruit at `place` that other food is to be mashed into.
fn Planner.produce_to_mash(self, place: Place) -> List<Id> {
  portions = @kitchen.ledger.portions
  ids = @kitchen.ledger.ids_at(place)
  produce =
    ids.filter(id => is_produce(portions[id].ingredient.group) and food.is_piece(portions[id]))
  names = @order.named()
    .filter(thing => thing.is_receiving and names_produce(thing) and not asks_for_fresh(thing))
  named = ids.filter(id => names.any(thing => is_meant(thing, portions[id])))
  if not named.is_empty() or (@order.target is some(target) and names_produce(target)) {
    return produce.filter(id => named.has(id))
  }

  // Crushed garlic is no mash.
  has_mash = ids.any(id => portions[id].has(:mashed) and portions[id].ingredient != :garlic)
  if has_mash { [] } else { produce }
}

fn is_produce(group: pantry.Group) -> Bool { group is :vegetable | :fruit }

fn names_produce(thing: Thing) -> Bool {
  match thing.noun {
    :ingredient(ingredient) => is_produce(ingredient.group)
    :group(group) => is_produce(group)
    else => false
  }
}

// "The sauce" or "them" may take in a piece of chicken, but doesn't name it.
fn Planner.is_unnamed_meat(self, portion: Portion) -> Bool {
  portion.ingredient.group is :meat | :fish and not @order.named().any(thing => {
    references.is_named(thing.noun, portion) or thing.noun == :mixture(portion.ingredient)
  })
}

// The names that stand for all such food at the site. "Mash butter into the potatoes" has one,
// but in "crush garlic into the chicken", the chicken is only a place.
fn Planner.names_to_mash(self) -> List<Thing> {
  var names = @order.things.filter(thing => thing.number is none and not asks_for_fresh(thing))
  if @order.target is some(target) and @order.heading == :into and not @has_pieces() {
    names.push(target)
  }

  names
}

fn Planner.has_pieces(self) -> Bool {
  @plan.fresh.any(fresh => food.is_loose(fresh.portion()))
    or @plan.scoops.any(scoop => food.is_loose(@kitchen.ledger.portions[scoop.id]))
}
