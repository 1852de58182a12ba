// Settles which heat is to be turned up or down, so that it never takes food out of the oven.
part of plans

// Returns the order to follow. That's the same one, unless it turns a heat and the oven is
// involved.
pub fn aim_at_dial(kitchen: Kitchen, memory: Memory, order: Order) -> Order {
  claim if succeeds { result.seconds == order.seconds }

  if order.verb == :preheat { return setting_oven(kitchen, memory, order) }

  turning = order.turning else return order
  var planner = Planner { kitchen, memory, order }
  planner.rearrange()
  planner.gather()

  site = planner.plan.site else planner.usual_site()
  heat = heat_at(kitchen, site)
  if turning.sets_oven and heat != :oven and planner.plan.fresh.is_empty() {
    return setting_oven(kitchen, memory, Order { ..order, verb: :preheat })
  }

  heats = planner.sources().map(place => kitchen.station(place).heat)
  if heat != :oven and not heats.has(:oven) { return order }

  // "Turn the heat down on the onion" is about no food but the onion.
  names_other_food = not order.things.is_empty() and heats.any(each => each != heat)
  if names_other_food or not planner.plan.fresh.is_empty() or heat is :off | :fridge {
    fail refusal("One thing at a time. Tell me which heat to turn, or what to put where.")
  }

  if heat is :hob(_) { return turning_at(order, site) }
  if turning.names_hob and order.degrees is none {
    latest = memory.places.first_where(place => kitchen.station(place).heat is :hob(_))
      else fail refusal("There's nothing on the hob.")
    return turning_at(order, :at(latest))
  }

  degrees = turning.oven_degrees else fail orders.no_degrees()
  if order.seconds is none and order.goal is none {
    return Order { said: order.said, verb: :preheat, degrees }
  }

  Order { ..turning_at(order, site), heat: :oven, degrees }
}

// With a time or an "until", setting the oven cooks the latest food that's in it.
fn setting_oven(kitchen: Kitchen, memory: Memory, order: Order) -> Order {
  is_warming_up = order.goal == :hot and order.says("preheat")
  if order.seconds is none and (order.goal is none or is_warming_up) { return order }

  latest = memory.places.first_where(place => {
    kitchen.station(place).heat == :oven and not kitchen.ledger.ids_at(place).is_empty()
  }) else return order

  Order { ..turning_at(order, :at(latest)), heat: :oven }
}

fn heat_at(kitchen: Kitchen, site: Site) -> Heat {
  if site is :at(place) { kitchen.station(place).heat } else { :off }
}

// The same turn of the heat, said of one vessel and of no food.
fn turning_at(order: Order, site: Site) -> Order {
  :at(:vessel(vessel)) = site else panic("only a vessel has a heat")
  Order {
    ..order,
    verb: if order.verb is :lower | :raise { order.verb } else { :turn },
    things: [],
    target: Thing { noun: :ware(vessel.ware), ordinal: vessel.number },
    source: none,
  }
}
