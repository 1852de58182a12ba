// Turns an order into exact food and an exact place, or refuses it. This changes nothing, so a
// refused order leaves the kitchen as it was.
part covers, dials, draining, mashing, meat, pouring, separating, steaming, stirring

import ../dishes
import ../doing/kitchen { Heat, Kitchen, Scoop, is_uncooked, largest_cut, water_lacking, yolk_in }
import ../doing/ledger { Change, Id, Ledger, Measure, Place, Portion, Ware, weight, weight_where }
import ../food { is_only_medium, is_runny, is_runny_water }
import ../liquids { Pool }
import ../methods
import ../pantry { Amount, Ingredient, gram }
import ../reading/orders { Appliance, Order, Thing, refusal }
import ../reading/vocabulary { Verb }
import ../reading/words { one }
import ./references { Grip, Memory, is_board, is_bulk, unprepared }

pub type Site = at(Place) | clean(Ware)

// Who chose an amount: the cook, or else the chef, who may be adding to water that's in the pot.
pub type Choice = given | own | top_up

// Food from the pantry, and what's done to it on the way.
pub data Fresh { measure: Measure, choice: Choice, prepared: List<Change>, is_boiling: Bool }

pub fn Fresh.is_own_water(self) -> Bool { @measure.ingredient == :water and @choice != :given }

// The food as it will be. It has no real place or history yet.
fn Fresh.portion(self) -> Portion {
  Measure { ingredient, amount, is_joint } = @measure
  marks = Map.of(@prepared, change => (change, 0))
  Portion {
    ingredient,
    amount,
    marks,
    place: :plate,
    measured_by: 0,
    placed_by: 0,
    is_whole: is_joint,
  }
}

// Every order gathers some food at one site, and then does its work there. There's no site if the
// order isn't about any food in particular.
pub data Plan {
  fresh: List<Fresh> = [],
  scoops: List<Scoop> = [],
  site: Site? = none,
  keeps_wet: Bool = false,  // The water is his choice, so he won't wait until it runs out.
  is_pouring: Bool = false,  // A liquid leaves its place without the food that's in it.
  kept: Set<Id> = Set(),  // Draining bins none of these, even if they end up with the drained food.
  covered: Bool? = none,  // Whether he first covers or uncovers the site.
  passed_over: List<Id> = [],  // Whole portions that stay behind when he counts out eggs.
  spared: Set<Id> = Set(),  // Mashing leaves these pieces as they are.
  lists_pieces: Bool = false,  // The step names each piece that he mashes other food into.
  joins_food: Bool = false,  // It adds food to a bowl, pan, pot or tin that has some already.
  stirs_in: Bool = false,  // He stirs or whisks in the food that the order adds.
}

pub spec fn Plan.takes_nothing_from_bin(self, kitchen: Kitchen) -> Bool {
  every scoop in @scoops { kitchen.ledger.is_outside_bin(scoop.id) }
}

// All of its food is at its site already.
spec fn Plan.moves_nothing(self, kitchen: Kitchen) -> Bool {
  @fresh.is_empty() and every scoop in @scoops {
    kitchen.ledger.portions.get(scoop.id) is some(portion) and @site == Site.at(portion.place)
  }
}

pub type Kind =
  | adding
  | lifting
  | cutting
  | mixing
  | cooking
  | tending
  | covering
  | plating
  | binning
  | general

pub fn kind_of(verb: Verb) -> Kind {
  match verb {
    :add | :season => :adding
    :lift => :lifting
    :crack | :separate | :peel | :chop | :grate => :cutting
    :stir | :whisk | :knead | :mash => :mixing
    :heat | :melt | :cook | :fry | :brown | :burn | :scramble => :cooking
    :boil | :simmer | :steam | :reduce | :thicken | :bake => :cooking
    :flip | :shape | :rest | :turn | :lower | :raise | :stop | :wait | :prove | :cool | :chill
      | :drain | :taste => :tending
    :cover | :uncover => :covering
    :plate | :serve => :plating
    :bin => :binning
    :preheat | :undo => :general
  }
}

// What one name in an order asks for, of the food that's out.
data Share { thing: Thing, scoops: List<Scoop> }

type Planner {
  kitchen: read Kitchen,
  memory: read Memory,
  order: Order,
  drains_into: Bool = false,
  shares: List<Share> = [],
  plan: Plan = Plan {},
}
  claim @plan.takes_nothing_from_bin(@kitchen)

pub fn plan(kitchen: Kitchen, memory: Memory, order: Order) -> Plan {
  claim if succeeds { result.takes_nothing_from_bin(kitchen) }

  // Whatever the verb, an order that names only liquids sends nothing solid to the bin.
  claim if succeeds
      and result.site == Site.at(:bin)
      and is_only_for_liquids(order, result, kitchen.ledger.portions) {
    every scoop in result.scoops { not food.is_solid_by_name(kitchen.ledger.portions[scoop.id]) }
  }

  // An order to cover or uncover fetches and moves no food, and is never for the bin.
  claim if succeeds and order.verb is :cover | :uncover {
    result.moves_nothing(kitchen) and result.site != Site.at(:bin)
  }

  // An order to separate fetches and moves nothing but egg, and takes it to a clean bowl.
  claim if succeeds and order.verb == :separate {
    result.has_only_whole_eggs(kitchen) and result.site == Site.clean(:bowl)
  }

  var planner = Planner { kitchen, memory, order, drains_into: drains_into(order) }
  if planner.needs_no_site() {
    if order.covered is not none { fail orders.cover_and_heat() }
    if order.stirring is not none { fail cannot_stir() }
    return Plan {}
  }

  if planner.kind() == :covering {
    planner.settle_covering()
  } else if order.verb == :steam {
    planner.settle_steaming()
  } else if order.verb == :separate {
    planner.settle_separating()
  } else {
    planner.rearrange()
    planner.gather()
    planner.settle_draining(has_target: order.target is not none)
    named_site = planner.plan.site
    mashed_into = planner.site_to_mash_into()
    planner.settle_site()
    planner.settle_mashing(mashed_into)
    planner.settle_cover(chose_site: planner.plan.site != named_site)
    planner.plan.joins_food =
      planner.joins_food(named_site) or planner.joins_food(planner.plan.site)
    planner.take_enough_water()
  }

  planner.settle_stirring()
  refuse_to_bin_solids(order, planner.plan, kitchen.ledger)
  planner.plan
}

fn Planner.kind(self) -> Kind {
  is_for_sink = @order.verb == :add and @order.pouring == :away and @order.target?.noun == :bin
  if is_for_sink { :binning } else { kind_of(@order.verb) }
}

fn Planner.needs_no_site(self) -> Bool {
  is_bare = @order.things.is_empty() and @order.target is none and @order.source is none
  match @order.verb {
    :preheat | :undo => true
    :wait => is_bare
      and @order.goals.is_empty()
      and @order.heat is none
      and @order.covered is none
      and @order.stirring is none
    :stop =>
      (is_bare and @order.appliance == :oven) or @order.things.any(each => each.noun == :everything)
    :serve => is_bare and not @memory.places.any(place => place != :plate and @holds_food(place))
      or is_bare and @holds_food(:plate)
    else => false
  }
}

fn Planner.holds_food(self, place: Place) -> Bool { not @kitchen.ledger.ids_at(place).is_empty() }

// Fills in what a speaker leaves out, and puts each noun in the role that it really has.
fn Planner.rearrange(edit self) {
  kind = @kind()
  if @is_target_the_source() { @order.source = @order.target.take() }
  if @order.things.is_empty() and @order.source is some(source) { @order.things.push(source) }

  // "Heat a pan" and "stir the pot" say where to work.
  if @order.target is none and kind is not :plating | :binning {
    if @order.things.find_where(each => each.noun.is_container()) is some(at) {
      @order.target = @order.things.remove(at)
      return
    }
  }

  if @order.verb == :season
      and @order.things.all(each => not is_seasoning(each))
      and @order.target is none {
    @order.target = @order.things.pop() else Thing {}
    for ingredient in [Ingredient.salt, :pepper] {
      @order.things.push(Thing { noun: :ingredient(ingredient), article: :more })
    }
  }

  // "Pour into the pan" and "fry in butter" leave out an "it".
  is_about_vessel = @order.target is some(target)
    and target.noun.is_container()
    and kind is not :adding | :plating | :binning
    and not @drains_into
  if @order.things.is_empty() and not is_about_vessel and not @is_about_empty_vessel() {
    @order.things.push(Thing {})
  }
}

fn is_seasoning(thing: Thing) -> Bool {
  thing.noun is :ingredient(ingredient) and ingredient.group is :seasoning | :acid
}

// As in "take a pan", and then "heat it".
fn Planner.is_about_empty_vessel(self) -> Bool {
  latest = @memory.places.first() else return false
  is_about_heat = @order.verb is :heat | :turn | :lower | :raise | :stop
    or (@order.verb == :add and @order.heat is not none)
  is_about_heat and @order.target is none and not @holds_food(latest) and is_heatproof(:at(latest))
}

fn Planner.gather(edit self) {
  if @is_about_empty_vessel() and @order.things.all(each => each.noun == :it) {
    @plan.site = :at(@memory.places[0])
    return
  }

  // In "pour the sauce over it", "it" is whatever the sauce isn't.
  target = copy @order.target
  is_vague = target is some(thing) and thing.noun is :it | :them
  if target is some(thing) and not is_vague { @find_target(thing) }
  for thing in copy @order.things { @gather_thing(thing) }
  if target is some(thing) and is_vague {
    place = @other_places().first() else @memory.places.first() else fail nothing_like(thing)
    _ = @memory.find_as_described(@kitchen, thing, [place], :exact)  // This may refuse.
    if @order.verb != :serve {
      @plan.site = :at(place)
    } else if not @order.things.any(each => orders.is_pronoun(each.noun)) {
      ids = @memory.find_as_described(@kitchen, thing, @other_places(), :together)
      @plan.scoops.append(@kitchen.all_of(ids))
    }
  }
}

fn Planner.find_target(edit self, target: Thing) {
  match target.noun {
    :plate => @plan.site = :at(:plate)
    :bin => @plan.site = :at(:bin)
    :ware(ware) => {
      found = @memory.find_vessel(@kitchen, target, ware)
      @plan.site = if found is some(place) { :at(place) } else { :clean(ware) }
    }
    else => {
      ids = if asks_for_fresh(target) {
        List<Id>()
      } else {
        @memory.find_as_described(@kitchen, target, @places_for(target), :exact)
      }

      if ids.is_empty() or @kind() == :plating {
        @order.things.push(target)
      } else {
        @plan.site = :at(@kitchen.ledger.portions[ids[0]].place)
      }
    }
  }
}

// The places where the cook could mean him to find some food, with the latest first.
fn Planner.places_for(self, thing: Thing) -> List<Place> {
  claim not result.has(:bin)

  var places = copy @memory.places
  if is_boiling_liquid(thing) { places.retain(place => @kitchen.is_boiling(place)) }

  // "The rest of the milk" isn't the half that has just been used.
  if thing.is_rest {
    left = @memory.places_of_rest(@kitchen, thing.noun)
    places.sort_by(place => not left.has(place))
  }

  // Nothing cooks in water that has boiled away, or gone into a dough.
  if is_plain_water(thing) and @can_cook_in_water() {
    water = @kitchen.ledger.portions.filter(is_runny_water)
    wet = Set.of(water.map(each => each.place))
    places.retain(place => wet.has(place))
  }

  // "Fry it in oil" doesn't mean the oil that's on the pasta.
  is_any_fat =
    thing.article == :bare and thing.noun is :ingredient(ingredient) and ingredient.group == :fat
  if is_any_fat and @is_frying() { places.retain(place => not @holds_boiled_food(place)) }

  // In "drain it into the sauce", the pasta's water isn't the sauce.
  if @drains_into and thing.noun is :look(_) and @order.target == thing {
    places.sort_by(place => @soaking(place) == :bathwater)
  }

  places
}

fn is_plain_water(thing: Thing) -> Bool {
  thing.noun == :ingredient(:water) and thing.article == :bare and thing.number is none
}

fn Planner.can_cook_in_water(self) -> Bool {
  @order.verb is :boil | :simmer | :steam | :cook | :heat | :bake
    or (@order.verb is :wait | :stir and @awaits_cooking())
}

fn Planner.awaits_cooking(self) -> Bool {
  heat = @order.heat else @plan.site.map(site => heat_at(@kitchen, site)) else :off
  @order.goals.has(:cooked)
    or (@order.goals.has(:risen) and heat.can_cook(@order.degrees else @kitchen.oven))
}

fn is_boiling_liquid(thing: Thing) -> Bool {
  thing.is_boiling and thing.noun is :ingredient(ingredient) and ingredient.group.is_liquid
}

fn Planner.is_frying(self) -> Bool { @order.verb is :fry | :brown | :burn | :scramble }

// Food that was moved to a pan after its draining doesn't count, since it's there to be fried.
fn Planner.holds_boiled_food(self, place: Place) -> Bool {
  :vessel(vessel) = place else return false
  if not vessel.ware.is_heatproof { return false }

  contents = @kitchen.ledger.at(place)
  has_boiled_dry = contents.any(each => each.ingredient == :water and each.has(:dried))
  contents.any(each => {
    not is_only_medium([each])
      and if vessel.ware == :pot {
        each.has(:drained) or each.has(:boiled) or has_boiled_dry
      } else {
        each.marks.get(:drained) is some(draining) and each.placed_by <= draining
      }
  })
}

fn asks_for_fresh(thing: Thing) -> Bool {
  thing.noun is :ingredient(_)
    and (thing.article is :more | :another or (thing.article == :bare and thing.number is not none))
}

fn nothing_like(thing: Thing) -> orders.Refusal {
  if orders.is_pronoun(thing.noun) { return refusal("With what? I see no food for that.") }

  refusal("What {thing.words}? I see no {thing.words}.")
}

fn same_food_twice() -> orders.Refusal {
  refusal("That is the same food twice. Give me one amount.")
}

fn not_that_much(portions: [Portion]) -> orders.Refusal {
  refusal("There isn't that much. I have {food.measures(portions)}.")
}

fn Planner.gather_thing(edit self, thing: Thing) {
  liquid = @liquid_for(thing)
  if liquid is not none { @plan.is_pouring = true }
  ids = liquid else if asks_for_fresh(thing) { List<Id>() } else { @look_for(thing) }
  if not ids.is_empty() {
    share = Share { thing, scoops: @share_of(thing, ids) }
    if @shares.any(earlier => share.repeats(earlier)) { fail same_food_twice() }

    taken = Set.of(@plan.scoops.map(scoop => scoop.id))
    @plan.scoops.append(share.scoops.filter(scoop => not taken.has(scoop.id)))
    @shares.push_unique(share)
    return
  }

  :ingredient(ingredient) = thing.noun else fail nothing_like(thing)
  if @kind() is :tending | :binning and not asks_for_fresh(thing) or @order.source is not none {
    fail nothing_like(thing)
  }

  if is_boiling_liquid(thing)
      and thing.article == :the
      and not @look_for(Thing { ..thing, is_boiling: false }).is_empty() {
    fail refusal("The {thing.words} isn't boiling. That takes an instruction of its own.")
  }

  @plan.fresh.push(@fresh_for(thing, ingredient))
}

fn Planner.fresh_for(self, thing: Thing, ingredient: Ingredient) -> Fresh {
  // He only cracks an egg if he's told to, or if the verb could mean nothing else.
  is_stirred_in = @kind() == :adding and @order.stirring is not none
  needs_cracking = ingredient == :egg
    and (is_stirred_in or @kind() is :mixing | :cooking)
    and @order.verb is not :boil | :steam
  var fresh = Fresh {
    measure: measure_of(thing, ingredient),
    choice: if thing.number is none { :own } else { :given },
    prepared: if needs_cracking { [:cracked] } else { [] },
    is_boiling: is_boiling_liquid(thing),
  }

  for change in thing.prepared {
    if not can_prepare(fresh.portion(), change) { fail unprepared(thing) }
    fresh.prepared.push_unique(change)
  }

  fresh
}

// It's a second amount of food that `earlier` has taken some or all of.
fn Share.repeats(self, earlier: Share) -> Bool {
  taken = Map.of(earlier.scoops, scoop => (scoop.id, scoop.amount))
  common = @scoops.filter(scoop => taken.has(scoop.id))
  if common.is_empty() { return false }

  agrees = common.all(scoop => taken.get(scoop.id) == scoop.amount)
  is_same_name = @thing.noun == earlier.thing.noun or orders.is_pronoun(@thing.noun)
  if @thing.number is none { return is_same_name and not agrees }

  // "Half the flour and half the sugar" is one amount, if they're together.
  names_parts = not is_same_name and earlier.thing.noun is :ingredient(_) and common.size > 1
  not (agrees and names_parts)
}

// He can cut or crack food on its way from the pantry, but do nothing that needs a vessel.
fn can_prepare(portion: Portion, change: Change) -> Bool {
  food.is_prepared(portion, change) or match change {
    :chopped | :grated => food.can_cut(portion)
    :cracked => food.is_in_shell(portion)
    else => false
  }
}

fn Planner.look_for(self, thing: Thing) -> List<Id> {
  claim if succeeds { @kitchen.ledger.are_outside_bin(result) }

  if thing.noun.is_container() { return @kitchen.ledger.ids_at(@container(thing)) }

  is_rest_of_it = thing.is_rest and thing.noun is :it | :them and not @memory.remainder.is_empty()
  if thing.noun == :rest or is_rest_of_it {
    left = @memory.remainder.filter(id => @kitchen.ledger.portions[id].place != :bin)
    return references.all_as_described(@kitchen, thing, left)
  }

  grip: Grip = match @kind() {
    :cutting => :exact
    :lifting => :picked
    :binning if thing.noun != :it => :picked
    :tending if @order.verb == :drain and @order.target is not none => :drained
    else => :together
  }

  var places = if @order.source is some(source) and source.noun.is_container() {
    [@container(source)]
  } else {
    @places_for(thing)
  }

  // Nobody adds or drains food to where it already is, and "fry it" doesn't mean the oil.
  is_pronoun = thing.noun is :it | :them
  if @kind() == :adding
      and @plan.site is some(:at(site))
      and (is_pronoun or thing.noun is not :ingredient(_)) {
    places = places.filter(place => place != site) + places.filter(place => place == site)
  } else if is_pronoun and @order.verb is :fry | :boil | :scramble {
    places.sort_by(place => is_only_medium(@kitchen.ledger.at(place)))
  } else if is_pronoun
      and @drains_into
      and @plan.site == places.first().map(place => Site.at(place)) {
    places.sort_by(place => Int(@soaking(place)))
  } else if thing.noun is :ingredient(_)
      and @kind() is :adding | :mixing | :cooking
      and @order.source is none {
    places.retain(place => @is_waiting(thing, place))
  } else if not orders.is_pronoun(thing.noun) and @serving_vessel() is some(vessel) {
    places.sort_by(place => place != vessel)
  } else if thing.noun != :it and @order.verb == :separate {
    apt = @egg_places()
    places.sort_by(place => not apt.has(place))
  }

  ids = @memory.find_as_described(@kitchen, thing, places, grip)
  if @order.verb == :mash { return @without_other_pieces(thing, ids) }
  if is_pronoun and @order.verb == :chop { @dish_under(ids) else ids } else { ids }
}

// "Slice it" means the pizza, and not the mushrooms that were sliced before they went on it.
fn Planner.dish_under(self, ids: [Id]) -> List<Id>? {
  topping = @kitchen.ledger.get(ids)
  dish = @kitchen.ledger.ids_at((try topping.first()).place)
  came_cut = topping.all(each => each.marks.get(:chopped) is some(step) and step <= each.placed_by)
  if came_cut and @kitchen.ledger.get(dish).any(food.can_slice) { dish } else { none }
}

// The vessel that the cook would serve in, if it's out. He has no need of one that isn't.
fn Planner.serving_vessel(self) -> Place? {
  thing = try @order.served_in
  @container(thing) catch orders.Refusal(_) { none }
}

// "Add the salt" asks for more salt, if the only salt that's out has vanished into something else.
fn Planner.is_waiting(self, thing: Thing, place: Place) -> Bool {
  :ingredient(ingredient) = thing.noun else return true
  contents = @kitchen.ledger.at(place)
  named = contents.filter(each => each.ingredient == ingredient)
  if is_board(place) { return true }

  is_adding = @kind() == :adding or @order.is_adding and @order.target is none
  if not is_adding {
    return thing.article == :the
      or ingredient.group.is_piece
      or ingredient.group == :egg
      or is_bulk(named, contents)
  }

  if thing.article == :bare {
    return named.size == contents.size
      and place != @memory.places[0]
      and @plan.site != Site.at(place)
  }

  ingredient.group.is_piece or ingredient.group == :egg or weight(named) * 3 >= weight(contents)
}

fn Planner.container(self, thing: Thing) -> Place {
  match thing.noun {
    :ware(ware) => @memory.find_vessel(@kitchen, thing, ware) else fail nothing_like(thing)
    :plate => :plate
    else => fail refusal("What goes in the bin stays in the bin.")
  }
}

fn amount_of(thing: Thing, ingredient: Ingredient) -> Amount {
  number = thing.number else return ingredient.usual()
  if ingredient.piece == 0 and thing.unit?.dimension is none | some(:count) {
    fail refusal("I can't count {thing.words}. Give me grams, spoons or cups.")
  }

  milligrams = milligrams_in(thing, number, ingredient.density, ingredient.piece)
  if milligrams == 0 { fail refusal("That is no {thing.words} at all.") }
  within_limit(milligrams)
}

fn within_limit(milligrams: Int) -> Amount {
  Amount.of(milligrams) else fail refusal("Over 100 kilos? This is a kitchen, not a quarry.")
}

fn milligrams_in(thing: Thing, number: words.Number, density: Int, piece: Int) -> Int {
  each_weighs = match thing.unit {
    some(unit) if unit.dimension == :weight => unit.size
    some(unit) if unit.dimension == :volume => unit.size * density / 100
    else => piece * gram
  }

  number * each_weighs / one
}

// Takes the same share of each portion, for "half of it" or "100 ml of the batter".
fn Planner.share_of(self, thing: Thing, ids: [Id]) -> List<Scoop> {
  claim if succeeds {
    every scoop in result { ids.has(scoop.id) }
  }

  number = thing.number else return @kitchen.all_of(ids)
  portions = @kitchen.ledger.get(ids)
  (part, whole) = match thing.noun {
    _ if thing.unit is none and number < one => (number, one)
    :ingredient(ingredient) if food.has_ingredient(portions, ingredient) =>
      (amount_of(thing, ingredient), weight_where(portions, each => each.ingredient == ingredient))
    _ if thing.unit is some(unit) and unit.dimension != :count =>
      (milligrams_in(thing, number, 100, 0), weight(portions))
    _ if thing.unit is none and number == one => (one, one)
    else => fail refusal("I can't count that. Give me a weight, or a half or a quarter of it.")
  }

  if part > whole { fail not_that_much(portions) }

  scoops = ids.filter_map(id => {
    amount = Int(i128(@kitchen.ledger.portions[id].amount) * part / whole)
    Scoop { id, amount: try Amount.of(amount) }
  })

  if scoops.is_empty() { fail refusal("That is none of it at all.") }
  scoops
}

fn Planner.sources(self) -> List<Place> {
  Set.of(@plan.scoops.map(scoop => @kitchen.ledger.portions[scoop.id].place)).keys()
}

// The places that the food could go to, with the latest first.
fn Planner.other_places(self) -> List<Place> {
  sources = @sources()
  @memory.places.filter(place => not sources.has(place))
}

fn Planner.settle_site(edit self) {
  var site = @plan.site else @usual_site()
  needs_heat = @kind() == :cooking
    or @order.heat is some(:hob(_) | :oven | :unlit_oven)
    or @order.verb is :raise | :lower
  is_straining = @order.verb == :drain and @plan.is_pouring
  if site == :at(:bin)
      and (needs_heat or (@kind() is not :adding | :binning and not is_straining)) {
    fail not_in_bin()
  }

  // A bowl can't go on the stove, so all that's in it moves to something that can.
  if needs_heat and not is_heatproof(site) {
    if site is :at(place) and not is_board(place) {
      ids = @kitchen.ledger.ids_at(place)
      if not @sources().has(place) { @plan.scoops.append(@kitchen.all_of(ids)) }
    }

    // The cookware's own contents aren't what he was told to drain.
    if @order.verb == :drain and @plan.scoops.is_empty() and @plan.fresh.is_empty() {
      fail refusal("There's nothing in it.")
    }

    site = @cookware()
  }

  @plan.site = site
  @refuse_to_work_on_part()
  if @order.verb is :boil | :simmer | :reduce and not @has_liquid(site) {
    fail refusal("In what? There's no liquid. Give me water, stock, milk, anything.")
  }

  if @kind() is :cutting | :mixing | :cooking
      and @order.verb != :heat
      and @plan.fresh.is_empty()
      and @plan.scoops.is_empty() {
    if site is not :at(place) or not @holds_food(place) { fail refusal("There's nothing in it.") }
  }

  is_for_fridge = @order.verb == :chill or @order.heat == :fridge
  if is_for_fridge and site == :at(:plate) { @plan.site = :clean(:bowl) }
}

fn not_in_bin() -> orders.Refusal { refusal("I don't cook in the bin.") }

fn Planner.refuse_to_work_on_part(self) {
  for scoop in @plan.scoops {
    portion = @kitchen.ledger.portions[scoop.id]
    if scoop.amount < portion.amount and @plan.site == Site.at(portion.place) {
      fail refusal("To only part of it? Then tell me where to put that part first.")
    }
  }
}

// If the amount of water is up to him, he makes sure that it's enough for the food.
fn Planner.take_enough_water(edit self) {
  if not @can_cook_in_water() or @order.needs_browning() { return }

  place: Place? = if @plan.site is some(:at(at)) { at } else { none }
  present = place.map(at => @kitchen.ledger.ids_at(at)) else List<Id>()
  contents = @kitchen.ledger.get(present)
    + @plan.scoops
      .filter(scoop => @kitchen.ledger.portions[scoop.id].place != place)
      .map(scoop => @kitchen.ledger.portions[scoop.id].share(scoop.amount))
    + @plan.fresh.map(fresh => fresh.portion())
  if contents.all(each => each.ingredient == :water) { return }

  own = @plan.fresh.find_where(fresh => fresh.is_own_water())
  if own is none and not @may_top_up(present, contents) { return }

  @plan.keeps_wet = @order.verb is :boil | :simmer | :steam
  before = place.map(at => @kitchen.station(at).heat) else :off
  heat = methods.heat_for(@order, before, contents) else before
  if heat is not :hob(_) | :oven { return }

  is_covered = @plan.covered else (place is some(at) and @kitchen.is_covered(at))
  usual_seconds = methods.usual_seconds(@order.verb) else 60
  lacking = water_lacking(contents, heat, @order.goals, usual_seconds, is_covered)
  if lacking == 0 { return }

  if own is some(at) {
    edit measure = @plan.fresh[at].measure
    measure.amount = within_limit(measure.amount + lacking)
  } else {
    @plan.fresh.push(Fresh {
      measure: Measure { ingredient: :water, amount: within_limit(lacking) },
      choice: :top_up,
      prepared: [],
      is_boiling: @waters().any(thing => thing.is_boiling),
    })
  }
}

// Each mention of water in the order.
fn Planner.waters(self) -> List<Thing> {
  var things = copy @order.things
  if @order.target is some(target) { things.push(target) }
  things.filter(thing => thing.noun == :ingredient(:water))
}

// `present` is what's at the site now, and `contents` is all that will be.
fn Planner.may_top_up(self, present: [Id], contents: [Portion]) -> Bool {
  chooses_time = @order.verb is :boil | :simmer and @order.seconds is none
  if @order.verb == :bake or not (chooses_time or contents.any(is_uncooked)) { return false }
  if @waters().any(thing => thing.number is not none) { return false }

  // The cook's amount was for the food that's in it already, and not for the food that joins it.
  is_joining = not is_only_medium(@kitchen.ledger.get(present))
    and not @plan.scoops.any(scoop => present.has(scoop.id))
  if is_joining and @waters().any(is_plain_water) { return true }

  water = (present + @plan.scoops.map(scoop => scoop.id)).filter(
    id => is_runny_water(@kitchen.ledger.portions[id])
  )
  not water.is_empty() and water.all(id => @memory.own_water.has(id))
}

fn is_heatproof(site: Site) -> Bool {
  match site {
    :at(:vessel(vessel)) => vessel.ware.is_heatproof
    :clean(ware) => ware.is_heatproof
    :at(_) => false
  }
}

fn Planner.has_liquid(self, site: Site) -> Bool {
  @plan.fresh.any(each => each.measure.ingredient.group.is_liquid)
    or @plan.scoops.any(each => is_runny(@kitchen.ledger.portions[each.id]))
    or (site is :at(place) and @kitchen.ledger.at(place).any(is_runny))
}

// Where the work is done when the cook doesn't say.
fn Planner.usual_site(self) -> Site {
  if @plan.is_pouring and (@is_taking_off() or @kind() == :lifting) {
    is_unwanted = @order.pouring is :out | :away and @order.target is none
    return if is_unwanted { :at(:bin) } else { @spare(:bowl) }
  }

  sources = @sources()
  home = sources.first_where(place => not is_board(place))
  stays = (home else sources.first()).map(place => Site.at(place))
  halves = @other_halves()
  current = @other_places()
    .sorted_by(place => halves.has(place))
    .first_where(place => not is_board(place))
    .map(place => Site.at(place))
  if @kind() == :cooking or (@kind() == :adding and @order.heat is some(:hob(_) | :oven)) {
    heated = sources.first_where(place => is_heatproof(:at(place)))
    return if heated is some(place) { :at(place) } else { @cookware() }
  }

  match @kind() {
    :adding if @order.heat is not none => stays else current else @spare(:bowl)
    :adding =>
      current else stays else @memory.places.first().map(place => Site.at(place)) else :clean(:bowl)
    :mixing | :cutting
      if @order.is_adding and current is not none and (@kind() == :mixing or sources.is_empty()) =>
        current else @spare(:bowl)
    :mixing => if home is some(place) { :at(place) } else { @spare(:bowl) }
    :cutting if @order.verb == :crack => stays else current else @spare(:bowl)
    :cutting => stays else @board()
    :lifting if sources.is_empty() => if @plan.fresh.all(
      each => each.measure.ingredient.group.is_piece
    ) {
      @board()
    } else {
      @spare(:bowl)
    }
    :lifting => if home is some(place) and @must_leave(place) {
      @spare(:bowl)
    } else {
      stays else @board()
    }
    :plating => :at(:plate)
    :binning => :at(:bin)
    :cooking | :tending | :covering | :general => stays else @spare(:bowl)
  }
}

// Food that's set aside leaves its vessel if that's on the hob, or holds other food.
fn Planner.must_leave(self, place: Place) -> Bool {
  @kitchen.station(place).heat is :hob(_) or @kitchen.ledger.ids_at(place).size > @plan.scoops.size
}

fn Planner.board(self) -> Site {
  if @memory.of_ware(:board).first() is some(board) { :at(board) } else { :clean(:board) }
}

fn Planner.spare(self, ware: Ware) -> Site {
  empty = @memory.of_ware(ware).first_where(place => not @holds_food(place))
  if empty is some(place) { :at(place) } else { :clean(ware) }
}

fn Planner.cookware(self) -> Site {
  if @order.verb == :bake or @order.heat is some(:oven | :unlit_oven) {
    greased = @memory.of_ware(:tin).first_where(place => is_only_medium(@kitchen.ledger.at(place)))
    return if greased is some(place) { :at(place) } else { :clean(:tin) }
  }

  is_mostly_liquid = @plan.fresh.any(each => each.measure.ingredient.group.is_liquid)
    or @plan.scoops.any(each => is_runny(@kitchen.ledger.portions[each.id]))
  is_frying = @is_frying()
  ware: Ware = if @order.verb is :boil | :simmer or (is_mostly_liquid and not is_frying) {
    :pot
  } else {
    :pan
  }

  // Frying goes on in the pan that's in use, and boiling in whatever has liquid in it. Anything
  // else only joins the vessel that he's standing over if that holds nothing but fat or water.
  in_use = @memory.places.first_where(place => {
    contents = @kitchen.ledger.at(place)
    is_heatproof(:at(place))
      and place is :vessel(vessel)
      and vessel.ware != :tin
      and match @order.verb {
        _ if is_frying => not contents.any(is_runny)
          and (vessel.ware == :pan or @kitchen.station(place).is_heated())
          and not @holds_boiled_food(place)
        :boil | :simmer | :reduce if not is_mostly_liquid => contents.any(is_runny)
        // Cold water would take boiling water off the boil.
        :cook if @plan.fresh.any(each => each.is_boiling) and contents.any(is_runny) =>
          is_only_medium(contents) and @kitchen.is_boiling(place)
        :cook => is_only_medium(contents)
        else => contents.is_empty() and vessel.ware == ware
      }
  })

  if in_use is some(place) { :at(place) } else { :clean(ware) }
}
