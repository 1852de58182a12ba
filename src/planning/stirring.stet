// Settles what comes of "stir it in", and of a "stirring" or "whisking" that's said in passing.
part of plans

fn cannot_stir() -> orders.Refusal {
  refusal("I have two hands. That is one instruction, and the stirring is another.")
}

// He stirs in food that he adds, or else stirs while time passes. With any other job, he refuses.
fn Planner.stirs_in(self) -> Bool {
  if @order.stirring is none or @kind() == :mixing { return false }
  if @plan.site == Site.at(:bin) { fail cannot_stir() }
  if @adds_food() { return true }
  if not methods.takes_time(@order) { fail cannot_stir() }

  false
}

// Once its food has a place, "add the flour, stirring" is "stir in the flour".
fn stirring_in(order: Order) -> Order {
  verb: Verb = if order.stirring == :whisk { :whisk } else { :stir }
  Order { ..order, verb, stirring: none, is_adding: true }
}

// "Put it on the heat" and "put out a pan" add nothing.
fn Planner.adds_food(self) -> Bool {
  @kind() == :adding
    and (not @plan.fresh.is_empty()
      or @sources().any(place => @plan.site != Site.at(place) or @order.heat is none))
}

// Returns the order to follow. Straight after food has joined other food, "stir it in" is "stir".
fn stir_in_place(kitchen: Kitchen, memory: Memory, heard: Order) -> Order {
  claim result.seconds == heard.seconds

  is_stirring_in = kind_of(heard.verb) == :mixing and heard.is_adding
  says_where = not is_vague(heard) or heard.appliance is some(:oven | :fridge)
  if memory.adding != kitchen.step or not is_stirring_in or says_where { return heard }

  Order { ..heard, things: [], is_adding: false }
}

fn Planner.joins_food(self, site: Site?) -> Bool {
  some(:at(place)) = site else return false
  place is :vessel(_)
    and not is_board(place)
    and @holds_food(place)
    and (not @plan.fresh.is_empty() or @sources().any(source => source != place))
}
