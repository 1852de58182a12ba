// Settles what comes of a "stirring" or "whisking" that's said in passing.
part of plans

fn cannot_stir() -> orders.Refusal {
  refusal("I have two hands. That is one instruction, and the stirring is another.")
}

// He stirs in food that he adds, or stirs while time passes. With any other job, he refuses.
fn Planner.settle_stirring(edit self) {
  if @order.stirring is none or @kind() == :mixing { return }
  if @plan.site == Site.at(:bin) { fail cannot_stir() }

  @plan.stirs_in = @adds_food()
  if not @plan.stirs_in and not methods.takes_time(@order) { fail cannot_stir() }
}

// "Put it on the heat" and "put out a pan" add nothing.
fn Planner.adds_food(self) -> Bool {
  @kind() == :adding
    and (not @plan.fresh.is_empty()
      or @sources().any(place => @plan.site != Site.at(place) or @order.heat is none))
}
