// Settles when a liquid that's named leaves its place alone, without the food that's in it.
part of plans

// Returns none if the words are to be taken like those for any other food.
fn Planner.liquid_for(self, thing: Thing) -> List<Id>? {
  claim if succeeds and result is some(ids) { @kitchen.ledger.are_outside_bin(ids) }

  // Whatever he takes as a liquid, to keep or to throw out, has nothing solid in it.
  claim if succeeds and result is some(ids) { food.has_no_solids(@kitchen.ledger.portions, ids) }

  :ingredient(liquid) = thing.noun else return none
  if not liquids.can_pour(liquid) { return none }

  found = if @is_taking_off() { @find_pool(thing, liquid) } else { @pool_to_move(thing, liquid) }
  if found is some(pool) and is_bath(pool) { return pool.ids }
  if @order.pouring == :away { return @liquid_to_throw_out(thing, found) }

  // A batter or a sauce moves by the name of its liquid, but pieces don't move in a liquid's stead.
  pool = try found
  is_explicit = @order.pouring != :plain or @order.source is not none
  if pool.has_pieces and pool.state != :combined and is_explicit and not asks_for_fresh(thing) {
    fail unpourable(thing, pool)
  }

  none
}

fn Planner.is_taking_off(self) -> Bool { @order.pouring is :aside | :out | :away }

// Returns none if the order doesn't move this liquid, or calls for some from the pantry.
fn Planner.pool_to_move(self, thing: Thing, liquid: Ingredient) -> Pool? {
  claim if succeeds and result is some(pool) { pool.can_be_taken(@kitchen.ledger) }

  is_moving = match @kind() {
    :adding => @order.target is not none or @order.heat is none
    :mixing => @order.is_adding
    :lifting => true
    else => false
  }

  if not is_moving { return none }
  if @order.source is not none { return @find_pool(thing, liquid) }
  if asks_for_fresh(thing) { return none }

  if @kind() == :lifting {
    // "Take the milk out" is about its vessel, if that's in the oven or the fridge.
    pool = try @find_pool(thing, liquid)
    is_shut_in = @kitchen.station(pool.place).heat is :oven | :unlit_oven | :fridge
    return if is_shut_in and thing.number is none { none } else { pool }
  }

  usual = @look_for(thing).first().map(id => @kitchen.ledger.portions[id].place)
  is_unsettled = usual is not some(place) or @plan.site == Site.at(place) or thing.is_rest
  if @order.pouring == :across
      and @plan.site is not none
      and is_unsettled
      and @find_pool(thing, liquid) is some(pool)
      and is_bath(pool)
      and @plan.site != Site.at(pool.place) {
    return pool
  }

  @pool_at(usual, liquid)
}

// Pieces are sitting in it, and it can be taken off them.
fn is_bath(pool: Pool) -> Bool { pool.state == :free and pool.has_pieces }

// `found` isn't a bath.
fn Planner.liquid_to_throw_out(self, thing: Thing, found: Pool?) -> List<Id>? {
  is_binning = @kind() == :binning
  is_fresh = asks_for_fresh(thing) and (is_binning or @order.verb == :drain)
  pool = found else {
    if is_fresh or (is_binning and @is_cold_butter(thing)) { return none }
    if is_binning { fail nothing_like(thing) }
    fail refusal("What {thing.words}? I see none to pour off.")
  }

  if pool.state == :combined { fail unpourable(thing, pool) }
  if is_fresh { return none }

  // Oil and pepper go out with their water, if there's no food for them to stay with.
  ids = @kitchen.ledger.ids_at(pool.place)
  contents = @kitchen.ledger.get(ids)
  named = contents.filter(each => thing.noun == :ingredient(each.ingredient))
  if is_binning
      and is_only_medium(contents)
      and not contents.any(food.is_solid)
      and is_bulk(named, contents) {
    return ids
  }

  if pool.state == :free { return pool.ids }

  // This is as good as "drain it", which never takes pieces.
  if @order.verb == :drain and @order.target is none and @order.things.size == 1 { return none }
  fail unpourable(thing, pool)
}

fn Planner.is_cold_butter(self, thing: Thing) -> Bool {
  thing.noun == :ingredient(:butter)
    and not @kitchen.ledger.get(@look_for(thing))
      .any(each => each.ingredient == :butter and each.has(:melted))
}

// The order names liquids and nothing else. Butter is one unless he has found it unmelted.
spec fn is_only_for_liquids(order: Order, plan: Plan, portions: [Portion]) -> Bool {
  has_cold_butter = any scoop in plan.scoops {
    portions.get(scoop.id) is some(found)
      and found.ingredient == :butter
      and not found.marks.has(:melted)
  }

  order.things.size > 0 and every thing in order.things {
    thing.noun is :ingredient(name) and match name {
      :water | :stock | :wine | :passata | :milk | :cream | :lemon | :vinegar => true
      :oil | :honey | :soy_sauce => true
      :butter => not has_cold_butter
      else => false
    }
  }
}

// Food that `liquid_for` passes over moves with all that it's mixed with, and only the finished
// plan shows whether that's to the bin.
fn refuse_to_bin_solids(order: Order, plan: Plan, ledger: Ledger) {
  claim if succeeds
      and plan.site == Site.at(:bin)
      and is_only_for_liquids(order, plan, ledger.portions) {
    every scoop in plan.scoops { not food.is_solid_by_name(ledger.portions[scoop.id]) }
  }

  if plan.site != Site.at(:bin)
      or order.things.is_empty()
      or not order.things.all(orders.is_liquid) {
    return
  }

  solids = ledger.get(plan.scoops.map(scoop => scoop.id)).filter(food.is_solid)
  is_cold_butter = order.things.any(thing => thing.noun == :ingredient(:butter))
    and solids.any(each => each.ingredient == :butter and not each.has(:melted))
  if not solids.is_empty() and not is_cold_butter {
    fail refusal("Not without the {food.names(solids)}. If that's for the bin too, say so.")
  }
}

fn unpourable(thing: Thing, pool: Pool) -> orders.Refusal {
  if pool.state == :dried { return refusal("The {thing.words} has boiled away.") }
  references.inseparable(thing.words)
}

// The latest liquid by that name, though one that can be poured comes before one that can't.
fn Planner.find_pool(self, thing: Thing, liquid: Ingredient) -> Pool? {
  claim if succeeds and result is some(pool) { pool.can_be_taken(@kitchen.ledger) }

  var places = @places_for(thing)
  if @order.source is some(source) {
    places = [
      if source.noun.is_container() {
        @container(source)
      } else {
        @place_of(source, @memory.places) else fail nothing_like(source)
      },
    ]
  }

  prove not places.has(:bin)

  // Butter that hasn't melted can be binned, but not poured off.
  latest = @pool_at(@place_of(thing, places), liquid)
  if not thing.prepared.is_empty() or (latest is none and @kind() == :binning) { return latest }

  ids_at = @kitchen.ledger.ids_by_place()
  pools =
    places.filter_map(place => liquids.pool_of(@kitchen.ledger, try ids_at.get(place), liquid))
  prove every pool in pools { pool.can_be_taken(@kitchen.ledger) }

  // After "reserve 100 ml of the water", it isn't that water that's to be poured off.
  baths = Set.of(pools.filter(is_bath).map(pool => pool.place))
  apt = pools.filter(pool => {
    is_reserved = not pool.has_pieces
      and @kitchen.ledger.get(pool.ids)
        .any(each => each.came_from is some(from) and baths.has(from))
    pool.state == :free and not is_reserved
  })

  apt.first() else latest
}

fn Planner.pool_at(self, place: Place?, liquid: Ingredient) -> Pool? {
  claim if place != Place.bin and result is some(pool) { pool.can_be_taken(@kitchen.ledger) }

  liquids.pool_of(@kitchen.ledger, @kitchen.ledger.ids_at(try place), liquid)
}

fn Planner.place_of(self, thing: Thing, places: [Place]) -> Place? {
  claim if succeeds and not places.has(:bin) { result != Place.bin }

  ids = @memory.find_as_described(@kitchen, thing, places, :exact)
  @kitchen.ledger.portions[try ids.first()].place
}

// "Discard the oil in the pan" says where the oil is, and not where it goes.
fn Planner.is_target_the_source(self) -> Bool {
  target = @order.target else return false
  :ware(ware) = target.noun else return false
  if not @is_taking_off()
      or not @order.may_say_where
      or @order.source is not none
      or target.number is not none {
    return false
  }

  // An order that has become a turn of the oven names no food.
  some(:ingredient(liquid)) = @order.things.first()?.noun else return false
  pool = @pool_at(@memory.find_vessel(@kitchen, target, ware), liquid) else return false
  @order.pouring == :away or pool.has_pieces
}
