// Settles which heat is to be turned up, down or off. No turn takes food out of the oven, and
// turning down lights no hob and puts no food in the oven.
part of plans

// Returns the order to follow, which is the one that he heard unless that is about a heat.
fn aim_at_dial(kitchen: Kitchen, memory: Memory, heard: Order) -> Order {
  claim if succeeds { result.seconds == heard.seconds }

  if heard.verb == :preheat { return setting_oven(kitchen, memory, heard) }
  if heard.leaves_in_oven { return leaving_in_oven(kitchen, memory, heard) }
  if relights_oven(kitchen, memory, heard) {
    return setting_oven(kitchen, memory, Order { ..heard, verb: :preheat })
  }

  meant = vessel_meant(kitchen, memory, heard)
  order = if meant is some(place) { turning_at(heard, :at(place)) } else { copy heard }
  if order.is_switching_off { return switching_off(kitchen, memory, order) }
  if order.turning is some(turning) { turning_heat(kitchen, memory, order, turning) } else { order }
}

// As in "turn it back on", said of food in an oven that's off.
fn relights_oven(kitchen: Kitchen, memory: Memory, order: Order) -> Bool {
  order.is_switching_on
    and is_vague(order)
    and memory.places.first() is some(place)
    and kitchen.station(place).heat == :unlit_oven
}

// Which heat is turned up or down depends on where the order's food is.
fn turning_heat(kitchen: Kitchen, memory: Memory, order: Order, turning: Turning) -> Order {
  claim if succeeds { result.seconds == order.seconds }

  var planner = Planner { kitchen, memory, order }
  site = planner.locate()
  heat = heat_at(kitchen, site)
  if turning.sets_oven and not heat.is_in_oven() {
    if not planner.plan.fresh.is_empty() { fail two_jobs() }
    return setting_oven(kitchen, memory, Order { ..order, verb: :preheat })
  }

  if turning.is_down { refuse_to_turn_down(order, heat) }
  if not planner.reaches_into_oven(site) { return order }

  planner.refuse_to_move_food(heat, names_food: not order.things.is_empty())
  if heat is :hob(_) { return turning_at(order, site) }
  if order.names_hob and order.degrees is none {
    latest = latest_in(kitchen, memory, :hob) else fail nothing_in(:hob)
    return turning_at(order, :at(latest))
  }

  turning_oven(order, site, turning.oven_degrees else fail orders.no_degrees())
}

// With no degrees, there has to be a heat to turn down, and "the oven" isn't enough to go by.
fn refuse_to_turn_down(order: Order, heat: Heat) {
  if order.degrees is not none { return }
  if heat is not :hob(_) | :oven { fail refusal("Turn what down? That isn't on any heat.") }
  if order.heat == :oven { fail orders.no_degrees() }
}

// `site` is in the oven. He only goes to it if he's to wait there.
fn turning_oven(order: Order, site: Site, degrees: OvenDegrees) -> Order {
  claim result.seconds == order.seconds

  if order.seconds is not none or not order.goals.is_empty() {
    return Order { ..turning_at(order, site), heat: :oven, degrees }
  }

  Order {
    said: order.said,
    verb: :preheat,
    degrees,
    covered: order.covered,
    stirring: order.stirring,
  }
}

// Gathers the order's food, and returns where the work would be done.
fn Planner.locate(edit self) -> Site {
  @rearrange()
  @gather()
  @plan.site else @usual_site()
}

fn Planner.reaches_into_oven(self, site: Site) -> Bool {
  heat_at(@kitchen, site).is_in_oven()
    or @sources().any(place => @kitchen.station(place).heat.is_in_oven())
}

// `heat` is that of the site.
fn Planner.refuse_to_move_food(self, heat: Heat, names_food: Bool) {
  // "Turn the heat down on the onion" is about no food but the onion.
  names_other_food = names_food and @sources().any(place => @kitchen.station(place).heat != heat)
  if names_other_food or not @plan.fresh.is_empty() or heat is :off | :fridge { fail two_jobs() }
}

fn two_jobs() -> orders.Refusal {
  refusal("One thing at a time. Tell me which heat to turn, or what to put where.")
}

// Turning off food that's in the oven turns off the oven.
fn switching_off(kitchen: Kitchen, memory: Memory, order: Order) -> Order {
  if order.appliance == :oven and order.names_oven {
    return Order { ..order, things: [], target: none, source: none }
  }

  var planner = Planner { kitchen, memory, order }
  if planner.needs_no_site() { return order }

  site = planner.locate()
  if not planner.reaches_into_oven(site) { return order }

  heat = heat_at(kitchen, site)
  planner.refuse_to_move_food(heat, names_food: not order.things.is_empty())
  Order { ..turning_at(order, site), heat: if heat.is_in_oven() { :unlit_oven } else { :off } }
}

// Leaving food in an oven that's off doesn't light it, though putting other food in does.
fn leaving_in_oven(kitchen: Kitchen, memory: Memory, heard: Order) -> Order {
  latest = latest_food_in_oven(kitchen, memory) else return heard
  if kitchen.station(latest).is_heated() { return heard }

  verb = if orders.is_idle(heard.verb) { heard.verb } else { :wait }
  order = Order { ..heard, verb, heat: :unlit_oven }

  // "It" isn't the onion that he has chopped since, though it may be dough that's to rise.
  is_all = order.things is [thing] and thing.noun == :everything and order.target is none
  fits = verb != :prove or food.has_ingredient(kitchen.ledger.at(latest), :yeast)
  if (is_vague(order) or is_all) and fits {
    return Order { ..turning_at(order, :at(latest)), verb }
  }

  var planner = Planner { kitchen, memory, order }
  site = planner.locate()
  if planner.reaches_into_oven(site) { order } else { heard }
}

// It names no food or vessel, other than as a plain "it" or "them".
fn is_vague(order: Order) -> Bool {
  order.things.all(is_plain_pronoun) and order.target is none and order.source is none
}

fn is_plain_pronoun(thing: Thing) -> Bool {
  thing.noun is :it | :them
    and thing.number is none
    and thing.prepared.is_empty()
    and not thing.is_rest
}

// "Turn off the heat" isn't about the carrot that he has just chopped. Returns none if the order
// names its food, or the latest food will do.
fn vessel_meant(kitchen: Kitchen, memory: Memory, order: Order) -> Place? {
  is_stop = order.verb == :stop
  var planner = Planner { kitchen, memory, order }
  if not (is_stop or order.turning is not none) or not is_vague(order) or planner.needs_no_site() {
    return none
  }

  planner.rearrange()
  planner.gather()
  site = planner.plan.site else Site.at(planner.sources()[0])
  heat = heat_at(kitchen, site)
  if is_stop { return vessel_to_stop(kitchen, memory, order, heat) }

  turning = try order.turning
  if turning.sets_oven { return none }

  // He lights a pan that has just been filled.
  can_light = is_heatproof(site) and heat != :unlit_oven and not turning.is_down
  if heat is :hob(_) | :oven or can_light { return none }

  in_oven = memory.places.first_where(place => kitchen.station(place).heat == :oven)
  if order.degrees is not none { return in_oven }
  latest_in(kitchen, memory, :hob)
    else if turning.is_down or order.verb == :raise { in_oven } else { none }
}

// `heat` is that of the latest food.
fn vessel_to_stop(kitchen: Kitchen, memory: Memory, order: Order, heat: Heat) -> Place? {
  wanted = order.appliance else :hob
  is_cooking = heat is :hob(_) | :oven
  is_any_heat = wanted == :hob and not order.names_hob
  if appliance_of(heat) == wanted or (is_cooking and is_any_heat) { return none }

  latest = latest_in(kitchen, memory, wanted)
  is_taken_from_oven = heat == :unlit_oven and not order.is_switching_off
  if latest is none and (is_cooking or (is_taken_from_oven and not is_any_heat)) {
    fail nothing_in(wanted)
  }

  latest
}

table appliance_of(heat: Heat) -> Appliance? {
  :hob(_)              => :hob
  :oven or :unlit_oven => :oven
  :fridge              => :fridge
  :off                 => none
}

fn latest_in(kitchen: Kitchen, memory: Memory, appliance: Appliance) -> Place? {
  memory.places.first_where(place => appliance_of(kitchen.station(place).heat) == appliance)
}

fn nothing_in(appliance: Appliance) -> orders.Refusal {
  refusal("There's nothing {if appliance == :hob { "on" } else { "in" }} the {appliance.name}.")
}

// With a time or an "until", setting the oven cooks the latest food that's in it.
fn setting_oven(kitchen: Kitchen, memory: Memory, order: Order) -> Order {
  is_warming_up = order.goals.all(goal => goal == :hot) and order.is_preheating
  if order.seconds is none and (order.goals.is_empty() or is_warming_up) { return order }

  latest = latest_food_in_oven(kitchen, memory) else return order
  Order { ..turning_at(order, :at(latest)), heat: :oven }
}

fn latest_food_in_oven(kitchen: Kitchen, memory: Memory) -> Place? {
  memory.places.first_where(place => {
    kitchen.station(place).heat.is_in_oven() and not kitchen.ledger.ids_at(place).is_empty()
  })
}

fn heat_at(kitchen: Kitchen, site: Site) -> Heat {
  if site is :at(place) { kitchen.station(place).heat } else { :off }
}

// The same turn of the heat, said of one vessel and of no food.
fn turning_at(order: Order, site: Site) -> Order {
  :at(:vessel(vessel)) = site else panic("only a vessel has a heat")
  Order {
    ..order,
    verb: if order.verb is :lower | :raise | :stop { order.verb } else { :turn },
    things: [],
    target: Thing { noun: :ware(vessel.ware), ordinal: vessel.number },
    source: none,
  }
}
