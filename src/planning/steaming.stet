// Settles what's to be steamed, and gives it a clean pot, a cover and water.
part of plans

fn Planner.settle_steaming(edit self) {
  if @order.heat is not none or @order.covered == false {
    fail refusal("I steam under a cover, over a heat of my own. Just tell me what.")
  }

  if @order.things.is_empty() { @order.things.push(@order.source else Thing {}) }
  if @order.target.take() is some(target) {
    if not target.noun.is_container() {
      @order.things.push(target)
    } else if @is_all_in(target) {
      @order.source = target
    }
  }

  if @order.things.any(orders.is_liquid) {
    fail refusal("I steam pieces of food, and I choose the water. Give me no liquid.")
  }

  @gather()
  contents = @kitchen.ledger.get(@plan.scoops.map(scoop => scoop.id))
    + @plan.fresh.map(fresh => fresh.portion())
  if not is_in_pieces(contents) { fail refusal("Steam that? I only steam pieces of food.") }

  measure = Measure { ingredient: :water, amount: Ingredient.water.usual() }
  @plan.fresh.push(Fresh { measure, choice: :own, prepared: [], is_boiling: false })
  @plan.site = :clean(:pot)
  @plan.covered = true
  @take_enough_water()
}

// All the food that's named is out, and in the container.
fn Planner.is_all_in(self, container: Thing) -> Bool {
  if container.noun == :bin { fail not_in_bin() }

  place = @container(container) catch orders.Refusal(_) { return false }
  @order.things.all(thing => {
    not asks_for_fresh(thing) and not @memory.find(@kitchen, thing.noun, [place], :exact).is_empty()
  })
}

// Seasoning, fat and what has boiled dry may cling to the pieces.
fn is_in_pieces(contents: [Portion]) -> Bool {
  body = contents.filter(food.holds_together)
  form = dishes.form_of(body)
  is_dumplings = form == :dumplings or (form == :dough and food.has_change(body, :shaped))
  solids =
    contents.filter(each => each.ingredient.group is not :fat | :seasoning and not each.has(:dried))
  not solids.is_empty() and solids.all(each => {
    if food.holds_together(each) { is_dumplings } else { food.is_piece(each) }
  })
}
