// Turns an order into exact food and an exact place, or refuses it. This changes nothing, so a
// refused order leaves the kitchen as it was.
part covers
part dials
part draining
part gathering
part mashing
part meat
part pouring
part separating
part sites
part steaming
part stirring
part water

import ../dishes
import ../doing/kitchen {
  Heat, Kitchen, OvenDegrees, Scoop, is_uncooked, largest_cut, water_lacking, yolk_in,
}
import ../doing/ledger { Change, Id, Ledger, Measure, Place, Portion, Ware, weight, weight_where }
import ../food { is_only_medium, is_runny, is_runny_water }
import ../liquids { Pool }
import ../methods
import ../pantry { Amount, Ingredient, gram }
import ../reading/orders { Appliance, Order, Thing, Turning, refusal }
import ../reading/vocabulary { Verb }
import ../reading/words { one }
import ./references { Grip, Memory, is_board, is_bulk, unprepared }

pub type Site = at(Place) | clean(Ware)

// Who chose an amount: the cook, or else the chef, who may be adding to water that's in the pot.
pub type Choice = given | own | top_up

// Food from the pantry, and what's done to it on the way.
pub data Fresh { measure: Measure, choice: Choice, prepared: List<Change>, is_boiling: Bool }

pub fn Fresh.is_own_water(self) -> Bool { @measure.ingredient == :water and @choice != :given }

// The food as it will be. It has no real place or history yet.
fn Fresh.portion(self) -> Portion {
  Measure { ingredient, amount, is_joint } = @measure
  marks = Map.of(@prepared, change => (change, 0))
  Portion {
    ingredient,
    amount,
    marks,
    place: :plate,
    measured_by: 0,
    placed_by: 0,
    is_whole: is_joint,
  }
}

// Every order gathers some food at one site, and then does its work there. There's no site if the
// order isn't about any food in particular.
pub data Plan {
  order: Order = Order {},  // As he'll carry it out, which may not be as he heard it.
  fresh: List<Fresh> = [],
  scoops: List<Scoop> = [],
  site: Site? = none,
  keeps_wet: Bool = false,  // The water is his choice, so he won't wait until it runs out.
  is_pouring: Bool = false,  // A liquid leaves its place without the food that's in it.
  kept: Set<Id> = Set(),  // Draining bins none of these, even if they end up with the drained food.
  covered: Bool? = none,  // Whether he first covers or uncovers the site.
  passed_over: List<Id> = [],  // Whole portions that stay behind when he counts out eggs.
  spared: Set<Id> = Set(),  // Mashing leaves these pieces as they are.
  lists_pieces: Bool = false,  // The step names each piece that he mashes other food into.
  joins_food: Bool = false,  // It adds food to a bowl, pan, pot or tin that has some already.
}

pub spec fn Plan.takes_nothing_from_bin(self, kitchen: Kitchen) -> Bool {
  every scoop in @scoops { kitchen.ledger.is_outside_bin(scoop.id) }
}

// All of its food is at its site already.
spec fn Plan.moves_nothing(self, kitchen: Kitchen) -> Bool {
  @fresh.is_empty() and every scoop in @scoops {
    kitchen.ledger.portions.get(scoop.id) is some(portion) and @site == Site.at(portion.place)
  }
}

pub type Kind =
  | adding
  | lifting
  | cutting
  | mixing
  | cooking
  | tending
  | covering
  | plating
  | binning
  | general

pub fn kind_of(verb: Verb) -> Kind {
  match verb {
    :add | :season => :adding
    :lift => :lifting
    :crack | :separate | :peel | :chop | :grate => :cutting
    :stir | :whisk | :knead | :mash => :mixing
    :heat | :melt | :cook | :fry | :brown | :burn | :scramble => :cooking
    :boil | :simmer | :steam | :reduce | :thicken | :bake => :cooking
    :flip | :shape | :rest | :turn | :lower | :raise | :stop | :wait | :prove | :cool | :chill
      | :drain | :taste => :tending
    :cover | :uncover => :covering
    :plate | :serve => :plating
    :bin => :binning
    :preheat | :undo => :general
  }
}

type Planner {
  kitchen: read Kitchen,
  memory: read Memory,
  order: Order,
  shares: List<Share> = [],
  plan: Plan = Plan {},
}
  claim @plan.takes_nothing_from_bin(@kitchen)

pub fn plan(kitchen: Kitchen, memory: Memory, heard: Order) -> Plan {
  claim if succeeds { result.takes_nothing_from_bin(kitchen) }
  claim if succeeds { result.order.seconds == heard.seconds }

  // Whatever the verb, an order that names only liquids sends nothing solid to the bin.
  claim if succeeds
      and result.site == Site.at(:bin)
      and is_only_for_liquids(result.order, result, kitchen.ledger.portions) {
    every scoop in result.scoops { not food.is_solid_by_name(kitchen.ledger.portions[scoop.id]) }
  }

  // An order to cover or uncover fetches and moves no food, and is never for the bin.
  claim if succeeds and result.order.verb is :cover | :uncover {
    result.moves_nothing(kitchen) and result.site != Site.at(:bin)
  }

  // An order to separate fetches and moves nothing but egg, and takes it to a clean bowl.
  claim if succeeds and result.order.verb == :separate {
    result.has_only_whole_eggs(kitchen) and result.site == Site.clean(:bowl)
  }

  order = order_meant(kitchen, memory, heard)
  var planner = Planner { kitchen, memory, order }
  if planner.needs_no_site() { return plan_without_site(order) }

  match order.verb {
    :cover | :uncover => planner.settle_covering()
    :steam => planner.settle_steaming()
    :separate => planner.settle_separating()
    else => planner.settle_usual_job()
  }

  planner.plan.order = if planner.stirs_in() { stirring_in(order) } else { order }
  refuse_to_bin_solids(planner.plan.order, planner.plan, kitchen.ledger)
  planner.plan
}

// Some orders mean another job in this kitchen, as "turn it down to low" does for food in the oven.
fn order_meant(kitchen: Kitchen, memory: Memory, heard: Order) -> Order {
  claim if succeeds { result.seconds == heard.seconds }

  aim_at_dial(kitchen, memory, stir_in_place(kitchen, memory, heard))
}

// With no site, he has nothing to cover or to stir.
fn plan_without_site(order: Order) -> Plan {
  if order.covered is not none { fail orders.cover_and_heat() }
  if order.stirring is not none { fail cannot_stir() }

  Plan { order }
}

// He finds the food, then its site, and then all that depends on the site.
fn Planner.settle_usual_job(edit self) {
  has_target = @order.target is not none
  @rearrange()
  @gather()
  @settle_draining(has_target)

  // Heat may move the food out of the bowl that the cook named, and these two go by that bowl.
  named_site = @plan.site
  mashed_into = @site_to_mash_into()
  @settle_site()

  @settle_mashing(mashed_into)
  @settle_cover(chose_site: @plan.site != named_site)
  @plan.joins_food = @joins_food(named_site) or @joins_food(@plan.site)

  // This comes last, since water that he only tops up doesn't count as joining the food.
  @take_enough_water()
}

fn Planner.kind(self) -> Kind {
  is_for_sink = @order.verb == :add and @order.pouring == :away and @order.target?.noun == :bin
  if is_for_sink { :binning } else { kind_of(@order.verb) }
}

fn Planner.needs_no_site(self) -> Bool {
  is_bare = @order.things.is_empty() and @order.target is none and @order.source is none
  match @order.verb {
    :preheat | :undo => true
    :wait => is_bare
      and @order.goals.is_empty()
      and @order.heat is none
      and @order.covered is none
      and @order.stirring is none
    :stop =>
      (is_bare and @order.appliance == :oven) or @order.things.any(each => each.noun == :everything)
    :serve => is_bare and not @memory.places.any(place => place != :plate and @holds_food(place))
      or is_bare and @holds_food(:plate)
    else => false
  }
}

fn Planner.holds_food(self, place: Place) -> Bool { not @kitchen.ledger.ids_at(place).is_empty() }

// Fills in what a speaker leaves out, and puts each noun in the role that it really has.
fn Planner.rearrange(edit self) {
  kind = @kind()
  if @is_target_the_source() { @order.source = @order.target.take() }
  if @order.things.is_empty() and @order.source is some(source) { @order.things.push(source) }

  // "Heat a pan" and "stir the pot" say where to work.
  if @order.target is none and kind is not :plating | :binning {
    if @order.things.find_where(each => each.noun.is_container()) is some(at) {
      @order.target = @order.things.remove(at)
      return
    }
  }

  if @order.verb == :season
      and @order.things.all(each => not is_seasoning(each))
      and @order.target is none {
    @order.target = @order.things.pop() else Thing {}
    for ingredient in [Ingredient.salt, :pepper] {
      @order.things.push(Thing { noun: :ingredient(ingredient), article: :more })
    }
  }

  // "Pour into the pan" and "fry in butter" leave out an "it".
  is_about_vessel = @order.target is some(target)
    and target.noun.is_container()
    and kind is not :adding | :plating | :binning
    and not @drains_into()
  if @order.things.is_empty() and not is_about_vessel and not @is_about_empty_vessel() {
    @order.things.push(Thing {})
  }
}

fn is_seasoning(thing: Thing) -> Bool {
  thing.noun is :ingredient(ingredient) and ingredient.group is :seasoning | :acid
}

// As in "take a pan", and then "heat it".
fn Planner.is_about_empty_vessel(self) -> Bool {
  latest = @memory.places.first() else return false
  is_about_heat = @order.verb is :heat | :turn | :lower | :raise | :stop
    or (@order.verb == :add and @order.heat is not none)
  is_about_heat and @order.target is none and not @holds_food(latest) and is_heatproof(:at(latest))
}

fn Planner.sources(self) -> List<Place> {
  Set.of(@plan.scoops.map(scoop => @kitchen.ledger.portions[scoop.id].place)).keys()
}

// The places that the food could go to, with the latest first.
fn Planner.other_places(self) -> List<Place> {
  sources = @sources()
  @memory.places.filter(place => not sources.has(place))
}
