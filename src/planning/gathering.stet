// Settles which food an order means, how much of it, and whether it comes from the pantry.
part of plans

// What one name in an order asks for, of the food that's out.
data Share { thing: Thing, scoops: List<Scoop> }

fn Planner.gather(edit self) {
  if @is_about_empty_vessel() and @order.things.all(each => each.noun == :it) {
    @plan.site = :at(@memory.places[0])
    return
  }

  // In "pour the sauce over it", "it" is whatever the sauce isn't.
  target = copy @order.target
  is_vague = target is some(thing) and thing.noun is :it | :them
  if target is some(thing) and not is_vague { @find_target(thing) }
  for thing in copy @order.things { @gather_thing(thing) }
  if target is some(thing) and is_vague {
    place = @other_places().first() else @memory.places.first() else fail nothing_like(thing)
    _ = @memory.find_as_described(@kitchen, thing, [place], :exact)  // This may refuse.
    if @order.verb != :serve {
      @plan.site = :at(place)
    } else if not @order.things.any(each => orders.is_pronoun(each.noun)) {
      ids = @memory.find_as_described(@kitchen, thing, @other_places(), :together)
      @plan.scoops.append(@kitchen.all_of(ids))
    }
  }
}

fn Planner.find_target(edit self, target: Thing) {
  match target.noun {
    :plate => @plan.site = :at(:plate)
    :bin => @plan.site = :at(:bin)
    :ware(ware) => {
      found = @memory.find_vessel(@kitchen, target, ware)
      @plan.site = if found is some(place) { :at(place) } else { :clean(ware) }
    }
    else => {
      ids = if asks_for_fresh(target) {
        List<Id>()
      } else {
        @memory.find_as_described(@kitchen, target, @places_for(target), :exact)
      }

      if ids.is_empty() or @kind() == :plating {
        @order.things.push(target)
      } else {
        @plan.site = :at(@kitchen.ledger.portions[ids[0]].place)
      }
    }
  }
}

fn Planner.gather_thing(edit self, thing: Thing) {
  liquid = @liquid_for(thing)
  if liquid is not none { @plan.is_pouring = true }
  ids = liquid else if asks_for_fresh(thing) { List<Id>() } else { @look_for(thing) }
  if not ids.is_empty() {
    share = Share { thing, scoops: @share_of(thing, ids) }
    if @shares.any(earlier => share.repeats(earlier)) { fail same_food_twice() }

    taken = Set.of(@plan.scoops.map(scoop => scoop.id))
    @plan.scoops.append(share.scoops.filter(scoop => not taken.has(scoop.id)))
    @shares.push_unique(share)
    return
  }

  :ingredient(ingredient) = thing.noun else fail nothing_like(thing)
  if @kind() is :tending | :binning and not asks_for_fresh(thing) or @order.source is not none {
    fail nothing_like(thing)
  }

  if is_boiling_liquid(thing)
      and thing.article == :the
      and not @look_for(Thing { ..thing, is_boiling: false }).is_empty() {
    fail refusal("The {thing.words} isn't boiling. That takes an instruction of its own.")
  }

  @plan.fresh.push(@fresh_for(thing, ingredient))
}

// Returns the food that's out and fits the words, which is empty if there's none.
fn Planner.look_for(self, thing: Thing) -> List<Id> {
  claim if succeeds { @kitchen.ledger.are_outside_bin(result) }

  if thing.noun.is_container() { return @kitchen.ledger.ids_at(@container(thing)) }
  if @means_remainder(thing) { return @remainder(thing) }

  places = @likeliest_first(thing, @places_to_search(thing))
  ids = @memory.find_as_described(@kitchen, thing, places, @grip_for(thing))
  match @order.verb {
    :mash => @without_other_pieces(thing, ids)
    :chop if thing.noun is :it | :them => @dish_under(ids) else ids
    else => ids
  }
}

fn Planner.means_remainder(self, thing: Thing) -> Bool {
  is_rest_of_it = thing.is_rest and thing.noun is :it | :them and not @memory.remainder.is_empty()
  thing.noun == :rest or is_rest_of_it
}

// What stayed behind when food was last divided, and hasn't been binned since.
fn Planner.remainder(self, thing: Thing) -> List<Id> {
  claim if succeeds { @kitchen.ledger.are_outside_bin(result) }

  left = @memory.remainder.filter(id => @kitchen.ledger.portions[id].place != :bin)
  references.all_as_described(@kitchen, thing, left)
}

fn Planner.grip_for(self, thing: Thing) -> Grip {
  match @kind() {
    :cutting => :exact
    :lifting => :picked
    :binning if thing.noun != :it => :picked
    :tending if @order.verb == :drain and @order.target is not none => :drained
    else => :together
  }
}

fn Planner.places_to_search(self, thing: Thing) -> List<Place> {
  claim if succeeds { not result.has(:bin) }

  if @order.source is some(source) and source.noun.is_container() { return [@container(source)] }
  @places_for(thing)
}

// Puts `places` in the order that suits the job, and leaves out any that it can't mean.
fn Planner.likeliest_first(self, thing: Thing, take places: List<Place>) -> List<Place> {
  claim if not (old places).has(:bin) { not result.has(:bin) }

  is_pronoun = thing.noun is :it | :them
  is_ingredient = thing.noun is :ingredient(_)
  if @kind() == :adding and @plan.site is some(:at(site)) and not is_ingredient {
    // Nobody adds food to where it already is.
    places.sort_by(place => place == site)
  } else if is_pronoun and @order.verb is :fry | :boil | :scramble {
    // "Fry it" doesn't mean the oil.
    places.sort_by(place => is_only_medium(@kitchen.ledger.at(place)))
  } else if is_pronoun
      and @drains_into()
      and @plan.site == places.first().map(place => Site.at(place)) {
    // "Drain it into the sauce" doesn't mean the sauce.
    places.sort_by(place => Int(@soaking(place)))
  } else if is_ingredient and @kind() is :adding | :mixing | :cooking and @order.source is none {
    places.retain(place => @is_waiting(thing, place))
  } else if not orders.is_pronoun(thing.noun) and @serving_vessel() is some(vessel) {
    places.sort_by(place => place != vessel)
  } else if thing.noun != :it and @order.verb == :separate {
    apt = @egg_places()
    places.sort_by(place => not apt.has(place))
  }

  places
}

// The places where the cook could mean him to find some food, with the latest first.
fn Planner.places_for(self, thing: Thing) -> List<Place> {
  claim not result.has(:bin)

  var places = copy @memory.places
  if is_boiling_liquid(thing) { places.retain(place => @kitchen.is_boiling(place)) }

  // "The rest of the milk" isn't the half that has just been used.
  if thing.is_rest {
    left = @memory.places_of_rest(@kitchen, thing.noun)
    places.sort_by(place => not left.has(place))
  }

  // Nothing cooks in water that has boiled away, or gone into a dough.
  if is_plain_water(thing) and @can_cook_in_water() {
    water = @kitchen.ledger.portions.filter(is_runny_water)
    wet = Set.of(water.map(each => each.place))
    places.retain(place => wet.has(place))
  }

  // "Fry it in oil" doesn't mean the oil that's on the pasta.
  is_any_fat =
    thing.article == :bare and thing.noun is :ingredient(ingredient) and ingredient.group == :fat
  if is_any_fat and @is_frying() { places.retain(place => not @holds_boiled_food(place)) }

  // In "drain it into the sauce", the pasta's water isn't the sauce.
  if @drains_into() and thing.noun is :look(_) and @order.target == thing {
    places.sort_by(place => @soaking(place) == :bathwater)
  }

  places
}

// "Slice it" means the pizza, and not the mushrooms that were sliced before they went on it.
fn Planner.dish_under(self, ids: [Id]) -> List<Id>? {
  topping = @kitchen.ledger.get(ids)
  dish = @kitchen.ledger.ids_at((try topping.first()).place)
  came_cut = topping.all(each => each.marks.get(:chopped) is some(step) and step <= each.placed_by)
  if came_cut and @kitchen.ledger.get(dish).any(food.can_slice) { dish } else { none }
}

// The vessel that the cook would serve in, if it's out. He has no need of one that isn't.
fn Planner.serving_vessel(self) -> Place? {
  thing = try @order.served_in
  @container(thing) catch orders.Refusal(_) { none }
}

// "Add the salt" asks for more salt, if the only salt that's out has vanished into something else.
fn Planner.is_waiting(self, thing: Thing, place: Place) -> Bool {
  :ingredient(ingredient) = thing.noun else return true
  contents = @kitchen.ledger.at(place)
  named = contents.filter(each => each.ingredient == ingredient)
  if is_board(place) { return true }

  is_adding = @kind() == :adding or @order.is_adding and @order.target is none
  if not is_adding {
    return thing.article == :the
      or ingredient.group.is_piece
      or ingredient.group == :egg
      or is_bulk(named, contents)
  }

  if thing.article == :bare {
    return named.size == contents.size
      and place != @memory.places[0]
      and @plan.site != Site.at(place)
  }

  ingredient.group.is_piece or ingredient.group == :egg or weight(named) * 3 >= weight(contents)
}

fn Planner.container(self, thing: Thing) -> Place {
  match thing.noun {
    :ware(ware) => @memory.find_vessel(@kitchen, thing, ware) else fail nothing_like(thing)
    :plate => :plate
    else => fail refusal("What goes in the bin stays in the bin.")
  }
}

fn asks_for_fresh(thing: Thing) -> Bool {
  thing.noun is :ingredient(_)
    and (thing.article is :more | :another or (thing.article == :bare and thing.number is not none))
}

fn is_boiling_liquid(thing: Thing) -> Bool {
  thing.is_boiling and thing.noun is :ingredient(ingredient) and ingredient.group.is_liquid
}

fn Planner.is_frying(self) -> Bool { @order.verb is :fry | :brown | :burn | :scramble }

// Food that was moved to a pan after its draining doesn't count, since it's there to be fried.
fn Planner.holds_boiled_food(self, place: Place) -> Bool {
  :vessel(vessel) = place else return false
  if not vessel.ware.is_heatproof { return false }

  contents = @kitchen.ledger.at(place)
  has_boiled_dry = contents.any(each => each.ingredient == :water and each.has(:dried))
  contents.any(each => {
    not is_only_medium([each])
      and if vessel.ware == :pot {
        each.has(:drained) or each.has(:boiled) or has_boiled_dry
      } else {
        each.marks.get(:drained) is some(draining) and each.placed_by <= draining
      }
  })
}

fn Planner.fresh_for(self, thing: Thing, ingredient: Ingredient) -> Fresh {
  // He only cracks an egg if he's told to, or if the verb could mean nothing else.
  is_stirred_in = @kind() == :adding and @order.stirring is not none
  needs_cracking = ingredient == :egg
    and (is_stirred_in or @kind() is :mixing | :cooking)
    and @order.verb is not :boil | :steam
  var fresh = Fresh {
    measure: measure_of(thing, ingredient),
    choice: if thing.number is none { :own } else { :given },
    prepared: if needs_cracking { [:cracked] } else { [] },
    is_boiling: is_boiling_liquid(thing),
  }

  for change in thing.prepared {
    if not can_prepare(fresh.portion(), change) { fail unprepared(thing) }
    fresh.prepared.push_unique(change)
  }

  fresh
}

// He can cut or crack food on its way from the pantry, but do nothing that needs a vessel.
fn can_prepare(portion: Portion, change: Change) -> Bool {
  food.is_prepared(portion, change) or match change {
    :chopped | :grated => food.can_cut(portion)
    :cracked => food.is_in_shell(portion)
    else => false
  }
}

// It's a second amount of food that `earlier` has taken some or all of.
fn Share.repeats(self, earlier: Share) -> Bool {
  taken = Map.of(earlier.scoops, scoop => (scoop.id, scoop.amount))
  common = @scoops.filter(scoop => taken.has(scoop.id))
  if common.is_empty() { return false }

  agrees = common.all(scoop => taken.get(scoop.id) == scoop.amount)
  is_same_name = @thing.noun == earlier.thing.noun or orders.is_pronoun(@thing.noun)
  if @thing.number is none { return is_same_name and not agrees }

  // "Half the flour and half the sugar" is one amount, if they're together.
  names_parts = not is_same_name and earlier.thing.noun is :ingredient(_) and common.size > 1
  not (agrees and names_parts)
}

// Takes the same share of each portion, for "half of it" or "100 ml of the batter".
fn Planner.share_of(self, thing: Thing, ids: [Id]) -> List<Scoop> {
  claim if succeeds {
    every scoop in result { ids.has(scoop.id) }
  }

  number = thing.number else return @kitchen.all_of(ids)
  portions = @kitchen.ledger.get(ids)
  (part, whole) = match thing.noun {
    _ if thing.unit is none and number < one => (number, one)
    :ingredient(ingredient) if food.has_ingredient(portions, ingredient) =>
      (amount_of(thing, ingredient), weight_where(portions, each => each.ingredient == ingredient))
    _ if thing.unit is some(unit) and unit.dimension != :count =>
      (milligrams_in(thing, number, 100, 0), weight(portions))
    _ if thing.unit is none and number == one => (one, one)
    else => fail refusal("I can't count that. Give me a weight, or a half or a quarter of it.")
  }

  if part > whole { fail not_that_much(portions) }

  scoops = ids.filter_map(id => {
    amount = Int(i128(@kitchen.ledger.portions[id].amount) * part / whole)
    Scoop { id, amount: try Amount.of(amount) }
  })

  if scoops.is_empty() { fail refusal("That is none of it at all.") }
  scoops
}

fn amount_of(thing: Thing, ingredient: Ingredient) -> Amount {
  number = thing.number else return ingredient.usual()
  if ingredient.piece == 0 and thing.unit?.dimension is none | some(:count) {
    fail refusal("I can't count {thing.words}. Give me grams, spoons or cups.")
  }

  milligrams = milligrams_in(thing, number, ingredient.density, ingredient.piece)
  if milligrams == 0 { fail refusal("That is no {thing.words} at all.") }
  within_limit(milligrams)
}

fn within_limit(milligrams: Int) -> Amount {
  Amount.of(milligrams) else fail refusal("Over 100 kilos? This is a kitchen, not a quarry.")
}

fn milligrams_in(thing: Thing, number: words.Number, density: Int, piece: Int) -> Int {
  each_weighs = match thing.unit {
    some(unit) if unit.dimension == :weight => unit.size
    some(unit) if unit.dimension == :volume => unit.size * density / 100
    else => piece * gram
  }

  number * each_weighs / one
}

fn nothing_like(thing: Thing) -> orders.Refusal {
  if orders.is_pronoun(thing.noun) { return refusal("With what? I see no food for that.") }

  refusal("What {thing.words}? I see no {thing.words}.")
}

fn same_food_twice() -> orders.Refusal {
  refusal("That is the same food twice. Give me one amount.")
}

fn not_that_much(portions: [Portion]) -> orders.Refusal {
  refusal("There isn't that much. I have {food.measures(portions)}.")
}
