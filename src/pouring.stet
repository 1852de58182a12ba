// Settles when a liquid that's named leaves its place alone, without the food that's in it.
part of plans

// Returns none if the words are to be taken like those for any other food.
fn Planner.liquid_for(self, thing: Thing) -> List<Id>? {
  :ingredient(liquid) = thing.noun else return none
  if not liquids.can_pour(liquid) or @order.pouring == :plain { return none }

  found = @find_pool(thing, liquid)
  if found is some(pool) and is_bath(pool) { return pool.ids }
  if @order.pouring == :away { @liquid_to_throw_out(thing, found) } else { none }
}

// Pieces are sitting in it, and it can be taken off them.
fn is_bath(pool: Pool) -> Bool { pool.state == :free and pool.has_pieces }

// `found` isn't a bath.
fn Planner.liquid_to_throw_out(self, thing: Thing, found: Pool?) -> List<Id>? {
  is_binning = @kind() == :binning
  is_fresh = asks_for_fresh(thing) and (is_binning or @order.verb == :drain)
  pool = found else {
    if is_binning or is_fresh { return none }
    fail refusal("What {thing.words}? I see none to pour off.")
  }

  if pool.state == :combined { fail unpourable(thing, pool) }
  if is_fresh { return none }

  // Oil and pepper go out with their water, if there's no food for them to stay with.
  ids = @kitchen.ledger.ids_at(pool.place)
  contents = @kitchen.ledger.get(ids)
  named = contents.filter(each => thing.noun == :ingredient(each.ingredient))
  if is_binning
      and is_only_medium(contents)
      and not contents.any(food.can_cut)
      and is_bulk(named, contents) {
    return ids
  }

  if pool.state == :free { return pool.ids }

  // This is as good as "drain it", which never takes pieces.
  if @order.verb == :drain and @order.target is none and @order.things.size == 1 { return none }
  fail unpourable(thing, pool)
}

fn unpourable(thing: Thing, pool: Pool) -> orders.Refusal {
  if pool.state == :dried { return refusal("The {thing.words} has boiled away.") }
  references.inseparable(thing.words)
}

// The latest liquid by that name, though one that can be poured comes before one that can't.
fn Planner.find_pool(self, thing: Thing, liquid: Ingredient) -> Pool? {
  var places = @places_for(thing)
  if @order.source is some(source) {
    places = [
      if is_container(source) {
        @container(source)
      } else {
        @place_of(source, @memory.places) else fail nothing_like(source)
      },
    ]
  }

  // Butter that hasn't melted can be binned, but not poured off.
  latest = @pool_in(thing, liquid, places)
  if not thing.prepared.is_empty() or (latest is none and @kind() == :binning) { return latest }

  ids_at = @kitchen.ledger.ids_by_place()
  pools =
    places.filter_map(place => liquids.pool_of(@kitchen.ledger, try ids_at.get(place), liquid))

  // After "pour some of the water into a bowl", it isn't that water that's to be poured off.
  baths = Set.of(pools.filter(is_bath).map(pool => pool.place))
  apt = pools.filter(pool => {
    is_reserved = not pool.has_pieces
      and @kitchen.ledger.get(pool.ids)
        .any(each => each.came_from is some(from) and baths.has(from))
    pool.state == :free and not is_reserved
  })

  apt.first() else latest
}

fn Planner.pool_in(self, thing: Thing, liquid: Ingredient, places: [Place]) -> Pool? {
  place = try @place_of(thing, places)
  liquids.pool_of(@kitchen.ledger, @kitchen.ledger.ids_at(place), liquid)
}

fn Planner.place_of(self, thing: Thing, places: [Place]) -> Place? {
  ids = @memory.find_as_described(@kitchen, thing, places, :exact)
  @kitchen.ledger.portions[try ids.first()].place
}

// "Discard the oil in the pan" says where the oil is, and not where it goes.
fn Planner.is_target_the_source(self) -> Bool {
  target = @order.target else return false
  :ware(ware) = target.noun else return false
  if @order.pouring != :away
      or not @order.says("in")
      or @order.source is not none
      or target.number is not none {
    return false
  }

  place = @memory.find_vessel(@kitchen, target, ware) else return false
  @kitchen.ledger.at(place).any(each => @order.things[0].noun == :ingredient(each.ingredient))
}
