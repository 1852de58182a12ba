// Settles which heat is to be turned up, down or off. Up or down never takes food out of the oven.
part of plans

// Returns the order to follow, which is the one that he heard unless that turns a heat.
pub fn aim_at_dial(kitchen: Kitchen, memory: Memory, heard: Order) -> Order {
  claim if succeeds { result.seconds == heard.seconds }

  if heard.verb == :preheat { return setting_oven(kitchen, memory, heard) }

  meant = vessel_meant(kitchen, memory, heard)
  order = if meant is some(place) { turning_at(heard, :at(place)) } else { copy heard }
  turning = order.turning else return order
  var planner = Planner { kitchen, memory, order }
  planner.rearrange()
  planner.gather()

  site = planner.plan.site else planner.usual_site()
  heat = heat_at(kitchen, site)
  if turning.sets_oven and heat != :oven and planner.plan.fresh.is_empty() {
    return setting_oven(kitchen, memory, Order { ..order, verb: :preheat })
  }

  heats = planner.sources().map(place => kitchen.station(place).heat)
  if heat != :oven and not heats.has(:oven) { return order }

  // "Turn the heat down on the onion" is about no food but the onion.
  names_other_food = not order.things.is_empty() and heats.any(each => each != heat)
  if names_other_food or not planner.plan.fresh.is_empty() or heat is :off | :fridge {
    fail refusal("One thing at a time. Tell me which heat to turn, or what to put where.")
  }

  if heat is :hob(_) { return turning_at(order, site) }
  if turning.names_hob and order.degrees is none {
    latest = latest_in(kitchen, memory, :hob) else fail nothing_in(:hob)
    return turning_at(order, :at(latest))
  }

  degrees = turning.oven_degrees else fail orders.no_degrees()
  if order.seconds is none and order.goal is none {
    return Order { said: order.said, verb: :preheat, degrees }
  }

  Order { ..turning_at(order, site), heat: :oven, degrees }
}

// "Turn off the heat" isn't about the carrot that he has just chopped. Returns none if the order
// names its food, or the latest food will do.
fn vessel_meant(kitchen: Kitchen, memory: Memory, order: Order) -> Place? {
  is_stop = order.verb == :stop
  is_vague = order.things.all(thing => thing.noun is :it | :them and thing.number is none)
    and order.things.all(thing => thing.prepared.is_empty() and not thing.is_rest)
    and order.target is none
    and order.source is none
  var planner = Planner { kitchen, memory, order }
  if not (is_stop or order.turning is not none) or not is_vague or planner.needs_no_site() {
    return none
  }

  planner.rearrange()
  planner.gather()
  site = planner.plan.site else Site.at(planner.sources()[0])
  heat = heat_at(kitchen, site)
  if is_stop { return vessel_to_stop(kitchen, memory, order, heat) }

  // He lights a pan that has just been filled.
  if heat is :hob(_) | :oven or (is_heatproof(site) and order.verb != :lower) { return none }

  in_oven = latest_in(kitchen, memory, :oven)
  if order.degrees is not none { return in_oven }
  latest_in(kitchen, memory, :hob) else if order.verb is :lower | :raise { in_oven } else { none }
}

// `heat` is that of the latest food.
fn vessel_to_stop(kitchen: Kitchen, memory: Memory, order: Order, heat: Heat) -> Place? {
  wanted = order.appliance else :hob
  is_cooking = heat is :hob(_) | :oven
  is_any_heat = wanted == :hob and not order.names_hob()
  if appliance_of(heat) == wanted or (is_cooking and is_any_heat) { return none }

  latest = latest_in(kitchen, memory, wanted)
  if latest is none and is_cooking { fail nothing_in(wanted) }
  latest
}

table appliance_of(heat: Heat) -> Appliance? {
  :hob(_) => :hob
  :oven   => :oven
  :fridge => :fridge
  :off    => none
}

fn latest_in(kitchen: Kitchen, memory: Memory, appliance: Appliance) -> Place? {
  memory.places.first_where(place => appliance_of(kitchen.station(place).heat) == appliance)
}

fn nothing_in(appliance: Appliance) -> orders.Refusal {
  refusal("There's nothing {if appliance == :hob { "on" } else { "in" }} the {appliance.name}.")
}

// With a time or an "until", setting the oven cooks the latest food that's in it.
fn setting_oven(kitchen: Kitchen, memory: Memory, order: Order) -> Order {
  is_warming_up = order.goal == :hot and order.says("preheat")
  if order.seconds is none and (order.goal is none or is_warming_up) { return order }

  latest = memory.places.first_where(place => {
    kitchen.station(place).heat == :oven and not kitchen.ledger.ids_at(place).is_empty()
  }) else return order

  Order { ..turning_at(order, :at(latest)), heat: :oven }
}

fn heat_at(kitchen: Kitchen, site: Site) -> Heat {
  if site is :at(place) { kitchen.station(place).heat } else { :off }
}

// The same turn of the heat, said of one vessel and of no food.
fn turning_at(order: Order, site: Site) -> Order {
  :at(:vessel(vessel)) = site else panic("only a vessel has a heat")
  Order {
    ..order,
    verb: if order.verb is :lower | :raise | :stop { order.verb } else { :turn },
    things: [],
    target: Thing { noun: :ware(vessel.ware), ordinal: vessel.number },
    source: none,
  }
}
