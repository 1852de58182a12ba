// Reads whether "mash" has food go in, into or through other food.
part of clauses

// Reads the latest preposition, which is "in", "into" or "through".
fn Clause.read_mashing(edit self, rest: [Text]) {
  is_certain = match @preposition_words {
    "in" => (@verb is not none and @order.things.is_empty()) or names_no_place(rest)
    "through" => not @order.things.is_empty()
    else => true
  }

  @mashing = if is_certain or @mashing == :into { :into } else { :perhaps }
}

// The next noun isn't the food that's to be mashed in.
fn Clause.is_before_receiver(self) -> Bool {
  // As in "mash into the potatoes".
  is_straight_after_into = @heard.has(:into) and @preposition_words is "into" | "in to"
  @verb_word == "mash" and (@preposition is some(:into | :alongside) or is_straight_after_into)
}

fn Clause.way_of_mashing(self) -> Mashing {
  // As in "mash the potatoes in the oven".
  is_in_no_food = @mashing == :perhaps and @order.target is none and not @heard.has(:into)
  if @verb_word != "mash" or is_in_no_food { :plain } else { @mashing }
}
