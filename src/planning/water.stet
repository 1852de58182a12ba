// Settles how much water he takes, if the cook leaves that to him.
part of plans

// If the amount of water is up to him, he makes sure that it's enough for the food.
fn Planner.take_enough_water(edit self) {
  if not @can_cook_in_water() or @order.needs_browning() { return }

  place: Place? = if @plan.site is some(:at(at)) { at } else { none }
  present = place.map(at => @kitchen.ledger.ids_at(at)) else List<Id>()
  contents = @kitchen.ledger.get(present)
    + @plan.scoops
      .filter(scoop => @kitchen.ledger.portions[scoop.id].place != place)
      .map(scoop => @kitchen.ledger.portions[scoop.id].share(scoop.amount))
    + @plan.fresh.map(fresh => fresh.portion())
  if contents.all(each => each.ingredient == :water) { return }

  own = @plan.fresh.find_where(fresh => fresh.is_own_water())
  if own is none and not @may_top_up(present, contents) { return }

  @plan.keeps_wet = @order.verb is :boil | :simmer | :steam
  before = place.map(at => @kitchen.station(at).heat) else :off
  heat = methods.heat_for(@order, before, contents) else before
  if heat is not :hob(_) | :oven { return }

  is_covered = @plan.covered else (place is some(at) and @kitchen.is_covered(at))
  usual_seconds = methods.usual_seconds(@order.verb) else 60
  lacking = water_lacking(contents, heat, @order.goals, usual_seconds, is_covered)
  if lacking == 0 { return }

  if own is some(at) {
    edit measure = @plan.fresh[at].measure
    measure.amount = within_limit(measure.amount + lacking)
  } else {
    @plan.fresh.push(Fresh {
      measure: Measure { ingredient: :water, amount: within_limit(lacking) },
      choice: :top_up,
      prepared: [],
      is_boiling: @waters().any(thing => thing.is_boiling),
    })
  }
}

// Each mention of water in the order.
fn Planner.waters(self) -> List<Thing> {
  var things = copy @order.things
  if @order.target is some(target) { things.push(target) }
  things.filter(thing => thing.noun == :ingredient(:water))
}

// `present` is what's at the site now, and `contents` is all that will be.
fn Planner.may_top_up(self, present: [Id], contents: [Portion]) -> Bool {
  chooses_time = @order.verb is :boil | :simmer and @order.seconds is none
  if @order.verb == :bake or not (chooses_time or contents.any(is_uncooked)) { return false }
  if @waters().any(thing => thing.number is not none) { return false }

  // The cook's amount was for the food that's in it already, and not for the food that joins it.
  is_joining = not is_only_medium(@kitchen.ledger.get(present))
    and not @plan.scoops.any(scoop => present.has(scoop.id))
  if is_joining and @waters().any(is_plain_water) { return true }

  water = (present + @plan.scoops.map(scoop => scoop.id)).filter(
    id => is_runny_water(@kitchen.ledger.portions[id])
  )
  not water.is_empty() and water.all(id => @memory.own_water.has(id))
}

fn is_plain_water(thing: Thing) -> Bool {
  thing.noun == :ingredient(:water) and thing.article == :bare and thing.number is none
}

fn Planner.can_cook_in_water(self) -> Bool {
  @order.verb is :boil | :simmer | :steam | :cook | :heat | :bake
    or (@order.verb is :wait | :stir and @awaits_cooking())
}

fn Planner.awaits_cooking(self) -> Bool {
  heat = @order.heat else @plan.site.map(site => heat_at(@kitchen, site)) else :off
  @order.goals.has(:cooked)
    or (@order.goals.has(:risen) and heat.can_cook(@order.degrees else @kitchen.oven))
}
