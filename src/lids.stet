// Reads the words about lids and other covers.
part of orders

// Returns none unless the clause is just about a cover.
fn Clause.covering_verb(self) -> Verb? {
  if @verb == :uncover { return @verb }
  if @verb_word == "cover" and not @covers_with_food() { :cover } else { none }
}

// As in "cover with water" or "cover the chicken in flour", unlike "cover the rice in the pot".
fn Clause.covers_with_food(self) -> Bool {
  things = @order.things
  is_in_food = @order.target is some(target)
    and (target.noun is not :ware(_) | :plate | :bin or things.size > 1 and @order.is_adding)
  @heard.has(:alongside) or (not things.is_empty() and (is_in_food or @heard.has(:into)))
}
