// Settles what's to be covered or uncovered.
part of plans

// He goes to the food, so none of it moves.
fn Planner.settle_covering(edit self) {
  proved require @plan.scoops.is_empty() and @plan.fresh.is_empty()
  claim if succeeds {
    @plan.moves_nothing(@kitchen) and @plan.site != Site.at(:bin)
  }

  named = @order.named().filter(thing => not is_plain_pronoun(thing))
  containers = named.filter(each => each.noun.is_container())
  if containers.size > 1 { fail two_covers() }
  if named is [thing] and @ware_to_fetch(thing) is some(ware) {
    @plan.site = :clean(ware)
    return
  }

  places = @places_to_cover(containers.first())
  for thing in named.filter(each => not each.noun.is_container()) {
    ids = @memory.find_as_described(@kitchen, thing, places, :together)
    if ids.is_empty() or asks_for_fresh(thing) { fail nothing_like(thing) }
    @plan.scoops.append(@share_of(thing, ids).filter(scoop => not @plan.scoops.has(scoop)))
  }

  sources = @sources()
  if sources.size > 1 { fail two_covers() }
  @plan.site = :at(sources.first() else places.first() else fail nothing_like(Thing {}))
  @refuse_to_work_on_part()
}

fn two_covers() -> orders.Refusal { refusal("One cover at a time. Which is it?") }

// As in "the pot", and unlike "a pot", "pot 2", "the other pot" or "the covered pot".
fn is_plain_ware(thing: Thing) -> Bool {
  thing.article is :the | :bare
    and thing.number is none
    and thing.ordinal is none
    and thing.covered is none
}

// With other things out, "the pot" is likelier to be a slip for the pan than a call for a clean
// pot.
fn Planner.ware_to_fetch(self, thing: Thing) -> Ware? {
  :ware(ware) = thing.noun else return none
  may_fetch = @order.verb == :cover and (not is_plain_ware(thing) or @memory.places.is_empty())
  if may_fetch and @memory.find_vessel(@kitchen, thing, ware) is none { ware } else { none }
}

// The places that the cook could mean, with the likeliest first.
fn Planner.places_to_cover(self, container: Thing?) -> List<Place> {
  claim if succeeds { not result.has(:bin) }

  var places = if container is some(thing) { @places_called(thing) } else { @places_in_use() }
  if @order.appliance is some(appliance) {
    places.retain(place => appliance_of(@kitchen.station(place).heat) == appliance)
    if places.is_empty() { fail orders.cover_and_heat() }
  }

  if @order.verb == :uncover { places.sort_by(place => not @kitchen.is_covered(place)) }
  places
}

fn Planner.places_called(self, container: Thing) -> List<Place> {
  usual = @container(container)
  :ware(ware) = container.noun else return [usual]
  if is_plain_ware(container) { @memory.of_ware(ware) } else { [usual] }
}

// "It" may be a vessel that has only just been set out, but not one that has just been emptied.
fn Planner.places_in_use(self) -> List<Place> {
  latest = @memory.places.first() else return []
  is_unused = not @kitchen.ledger.portions.any(each => each.came_from == latest)
  filled = @kitchen.ledger.ids_by_place()
  @memory.places.sorted_by(place => not (filled.has(place) or (place == latest and is_unused)))
}

// Settles the cover for any other job, once its site is known.
fn Planner.settle_cover(edit self, chose_site: Bool) {
  @plan.covered = @order.covered else if chose_site and @brings_cover() { true } else { none }
  if @plan.covered is not none and @plan.site == Site.at(:bin) { fail not_in_bin() }
}

// The order cooks or chills all the food that the last instruction covered.
fn Planner.brings_cover(self) -> Bool {
  (place, step) = @memory.covering else return false
  cooks_or_chills = @kind() == :cooking
    or @order.verb is :chill | :raise
    or @order.heat is some(:hob(_) | :oven | :fridge)
  if step != @kitchen.step or not cooks_or_chills or not @kitchen.is_covered(place) { return false }

  moved = @plan.scoops.filter(scoop => @kitchen.ledger.portions[scoop.id].place == place)
  not moved.is_empty() and moved.sum(scoop => scoop.amount) == weight(@kitchen.ledger.at(place))
}
