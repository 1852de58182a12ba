// Reads "finish", "finished" and "done", which may end the meal or be part of a cooking step.
part of clauses

fn stray_ending() -> Refusal {
  refusal("If that's the end, say \"serve\". If not, give me a step.")
}

// Short of a sign-off, he only finishes food in the oven or with other food.
fn Clause.refuse_stray_ending(self) {
  if @verb_sense == :ending and not (@finishes_in_oven() or @finishes_with_food()) {
    fail stray_ending()
  }
}

fn Clause.finishes_in_oven(self) -> Bool {
  is_after_in = @heard.has(:into) or not @heat.is_oven_the_object
  @verb_word == "finish" and @heat.is_for_oven and is_after_in and not @heat.is_ovenware
}

fn Clause.finishes_with_food(self) -> Bool {
  @verb_word == "finish"
    and @heard.has(:alongside)
    and @order.things.any(thing => not thing.noun.is_container())
}

// "Finish in the oven with butter" leaves out an "it".
fn Clause.aim_finish_at_dish(self, edit order: Order) {
  if @finishes_with_food() and order.heat is not none { order.target = order.target else Thing {} }
}
