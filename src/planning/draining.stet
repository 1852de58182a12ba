// Settles what moves and what may be binned when food is drained.
part of plans

// The order says where drained food goes. "Drain it in the pot" may only say where it is.
fn Planner.drains_into(self) -> Bool { @order.verb == :drain and @order.heading is :to | :into }

// How surely a place is waiting to be drained, with the surest first.
type Soaking =
  | bathwater  // It has one food in plain water.
  | broth      // It has pieces in water or stock, which could be a soup.
  | other

fn Planner.soaking(self, place: Place) -> Soaking {
  is_in_water = @pool_at(place, :water) is some(water) and is_bath(water)
  is_in_stock = @pool_at(place, :stock) is some(stock) and is_bath(stock)
  foods = food.totals(@kitchen.ledger.at(place).filter(each => not is_only_medium([each])))
  if is_in_water and foods.size == 1 { return :bathwater }
  if is_in_water or is_in_stock { :broth } else { :other }
}

// `has_target` is whether the cook named a place for the food.
fn Planner.settle_draining(edit self, has_target: Bool) {
  if @order.verb != :drain { return }
  if @plan.is_pouring and @plan.site is none | some(:at(:bin)) {
    @refuse_to_part_soup(@plan.scoops.map(scoop => scoop.id))
  }

  if @plan.is_pouring or @plan.site == Site.at(:bin) { return }

  sources = @sources()
  is_moving = sources.any(place => @plan.site != Site.at(place)) or not @plan.fresh.is_empty()
  var drained = Set.of(sources)
  has_destination = has_target and @plan.site is not none and is_moving
  if has_destination {
    drained.retain(place => @plan.site != Site.at(place))
    poured = drained.filter(place => @can_pour_across(place))
    drained = drained.difference(poured)
    @leave_liquid_behind(drained, poured)
  } else if @plan.site is some(:at(site)) {
    @refuse_to_drain_target(site)
    drained.add(site)
  }

  for place in drained {
    ids = @kitchen.ledger.ids_at(place)
    held = liquids.sauce_liquid(@kitchen.ledger, ids)
    if held.max_by(each => (food.can_drain(each), each.amount)) is some(most) {
      fail references.inseparable(most.ingredient.label)
    }

    if not has_destination { @refuse_to_part_soup(ids) }
  }

  for id, portion in @kitchen.ledger.portions {
    if not drained.has(portion.place) { @plan.kept.add(id) }
  }
}

// Any liquid among `ids` is about to be binned.
fn Planner.refuse_to_part_soup(self, ids: [Id]) {
  liquid = @kitchen.ledger.get(ids).filter(food.can_drain)
  for place, portions in liquid.group_by(each => each.place) {
    if liquids.is_blended(@kitchen.ledger.at(place))
        and portions.max_by(each => each.amount) is some(most) {
      fail references.inseparable(most.ingredient.label)
    }
  }
}

// It's a smooth sauce or soup, and the cook hasn't picked out just one thing that's in it.
fn Planner.can_pour_across(self, place: Place) -> Bool {
  ids = @kitchen.ledger.ids_at(place)
  named = Set.of(@plan.scoops.map(scoop => scoop.id))
  ids.all(id => named.has(id)) and liquids.is_smooth(@kitchen.ledger, ids)
}

// Only the food from `drained` and `poured` moves, and the first without its liquid. Mere liquid is
// poured across.
fn Planner.leave_liquid_behind(edit self, drained: Set<Place>, poured: Set<Place>) {
  portions = @kitchen.ledger.portions
  sources = drained.union(poured)
  moving = @plan.scoops.filter(scoop => sources.has(portions[scoop.id].place))
  contents = moving.map(scoop => portions[scoop.id])
  wet = Set.of(contents.filter(food.can_drain).map(each => each.place)).difference(poured)
  solid = moving.filter(scoop => {
    not (wet.has(portions[scoop.id].place) and food.drains_away(portions[scoop.id]))
  })

  @plan.is_pouring = solid.is_empty() and @plan.fresh.is_empty()
  @plan.scoops = if @plan.is_pouring { moving } else { solid }
}

// All the food that's named is at `site` already, and "drain it into the sauce" mustn't bin the
// sauce. "Drain it back into the pot" does bin the cooking water.
fn Planner.refuse_to_drain_target(self, site: Place) {
  target = @order.target else return
  if not @drains_into() or not @kitchen.ledger.at(site).any(food.can_drain) { return }

  soaking = @soaking(site)
  if target.noun is :look(_) and soaking == :bathwater { fail nothing_like(target) }
  if not target.noun.is_container() or soaking == :other { fail refusal("It's in there already.") }
}
