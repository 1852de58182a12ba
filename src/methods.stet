// The heat, the goal and the time that each verb implies.
import ./doing/kitchen
import ./doing/ledger
import ./reading/orders
import ./reading/vocabulary

// How a way of cooking goes when the cook gives no details.
pub data Method { heat: kitchen.Heat, goal: kitchen.Goal, is_stirred: Bool = false }

pub table method_of(verb: vocabulary.Verb) -> Method? {
  :heat             => Method { heat: :hob(:medium), goal: :hot }
  :melt             => Method { heat: :hob(:low), goal: :melted }
  :cook or :fry     => Method { heat: :hob(:medium), goal: :cooked }
  :brown            => Method { heat: :hob(:medium), goal: :browned }
  :burn             => Method { heat: :hob(:high), goal: :burnt }
  :scramble         => Method { heat: :hob(:low), goal: :cooked, is_stirred: true }
  :boil             => Method { heat: :hob(:high), goal: :cooked }
  :simmer or :steam => Method { heat: :hob(:low), goal: :cooked }
  :reduce           => Method { heat: :hob(:medium), goal: :reduced }
  :thicken          => Method { heat: :hob(:low), goal: :thickened, is_stirred: true }
  :bake             => Method { heat: :oven, goal: :cooked }
  :prove            => Method { heat: :off, goal: :risen }
  :cool             => Method { heat: :off, goal: :cold }
  :chill            => Method { heat: :fridge, goal: :cold }
  _                 => none
}

// Returns none to leave the heat alone.
pub fn heat_for(
  order: orders.Order,
  current: kitchen.Heat,
  contents: [ledger.Portion],
) -> kitchen.Heat? {
  if order.heat is not none { return order.heat }

  match order.verb {
    :rest => :off
    :lift if current is :oven | :unlit_oven | :fridge => :off
    :lower => if current == :hob(:high) { :hob(:medium) } else { :hob(:low) }
    :raise => if current is :hob(:medium | :high) { :hob(:high) } else { :hob(:medium) }
    :cook | :heat
      if current is :oven | :hob(:medium | :high)
        or (current == :hob(:low) and not order.needs_browning()) => current
    :fry | :brown if current == :hob(:high) => current
    :melt
      if contents.any(each => each.ingredient == :sugar)
        and not contents.any(each => each.ingredient is :butter | :chocolate) => :hob(:medium)
    else => method_of(order.verb)?.heat
  }
}

pub fn usual_seconds(verb: vocabulary.Verb) -> kitchen.Seconds? {
  match verb {
    :simmer | :steam | :bake | :knead | :wait | :rest => 5 * 60
    :cook | :fry | :scramble => 60
    else => none
  }
}

// He lets time pass on purpose, as he does to cook food or to wait.
pub fn takes_time(order: orders.Order) -> Bool {
  order.seconds is not none
    or not order.goals.is_empty()
    or method_of(order.verb) is not none
    or usual_seconds(order.verb) is not none
}
