// Reads the prepositions, which decide the role of the next noun.
part of clauses

fn Clause.read_preposition(edit self, preposition: Preposition) {
  // "Finish with butter" is just "add butter".
  is_with = preposition == :alongside and not (@verb_word == "finish" and @order.things.is_empty())

  // In "top it with cheese", the object is where the cheese goes.
  if is_with and @verb is some(:add | :season) and @order.target is none {
    @order.target = @order.things.pop() else Thing {}
  }

  // "Serve with parsley" leaves out an "it".
  if is_with and @order.things.is_empty() and (@order.target is none or @verb == :serve) {
    @order.things.push(Thing {})
  }

  // In "stir in the flour", the flour is still the object.
  is_particle = preposition == :into
    and @order.things.is_empty()
    and @verb is some(:add | :stir | :whisk | :knead | :crack | :grate | :mash)
  if preposition == :into and @verb is not none { @order.is_adding = true }
  @preposition = if is_particle { none } else { preposition }
  if is_particle { @heard.add(:into) } else if preposition != :into { @heard.add(preposition) }
}

// `rest` follows an "in" or a "through" that leads to no noun, as in "mash it in for a minute".
fn names_no_place(rest: [Text]) -> Bool {
  next = after_filler(rest)
  word = next.first() else return true
  words.is_stop(word)
    or word is "," | "and" | "then"
    or terms.find(next) is some((:preposition(_) | :stirring, _))
    or (leads_to_time(next) catch BadNumber(_) { false })
    or in_passing(next) is not none
}
