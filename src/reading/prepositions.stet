// Reads the prepositions, which decide the role of the next noun.
part of clauses

fn Clause.read_preposition(edit self, preposition: Preposition, spoken: [Text], rest: [Text]) {
  if spoken[0] == "to" { @drop_start_of_range(rest) }
  if preposition is :into | :onto | :alongside | :until { @refuse_stray_amount() }
  if spoken[0] == "into" { @take_target_for_source() }

  @preposition_words = spoken.join(" ")
  match preposition {
    :into => @read_into(rest)
    :alongside => @read_with()
    else => @govern(preposition)
  }
}

fn Clause.govern(edit self, preposition: Preposition) {
  @preposition = preposition
  @heard.add(preposition)
}

// In "drain the pasta in the pot into the sauce", the pot is where it comes from.
fn Clause.take_target_for_source(edit self) {
  if @verb != :drain or @preposition_words != "in" or @order.source is not none { return }

  @order.source = @order.target.take()
  @nouns.last_food = @order.things.last_where(thing => not thing.noun.is_container())
}

// Reads "in", "into" or "through".
fn Clause.read_into(edit self, rest: [Text]) {
  @read_mashing(rest)
  if @verb is not none { @order.is_adding = true }

  // In "stir in the flour", the flour is still the object.
  is_particle = @order.things.is_empty()
    and @verb is some(:add | :stir | :whisk | :knead | :crack | :grate | :mash)
  @preposition = if is_particle { none } else { :into }
  if is_particle { @heard.add(:into) }
}

fn Clause.read_with(edit self) {
  @govern(:alongside)

  // "Finish with butter" is just "add butter".
  if @verb_word == "finish" and @order.things.is_empty() { return }

  // In "top it with cheese", the object is where the cheese goes.
  if @verb is some(:add | :season) and @order.target is none {
    @order.target = @order.things.pop() else Thing {}
  }

  // "Serve with parsley" leaves out an "it".
  if @order.things.is_empty() and (@order.target is none or @verb == :serve) {
    @order.things.push(Thing {})
  }
}

// `rest` follows an "in" or a "through" that leads to no noun, as in "mash it in for a minute".
fn names_no_place(rest: [Text]) -> Bool {
  next = after_filler(rest)
  word = next.first() else return true
  words.is_stop(word)
    or word is "," | "and" | "then"
    or terms.find(next) is some((:preposition(_) | :stirring, _))
    or (leads_to_time(next) catch BadNumber(_) { false })
    or in_passing(next) is not none
}
