// Reads the verb, and settles what it means with the words around it.
part of clauses

fn Clause.read_verb(edit self, previous: Role, rest: [Text]) -> Size? {
  // "Let it simmer" and "bring it to a simmer" end with the verb that matters.
  if @verb is some(current) {
    (verb, size) = try verbs.find(rest)
    if @preposition == :until or (verb == :heat and @preposition is some(:off | :from)) {
      return none
    }

    if current == :boil and verb is :boil | :simmer {
      @order.goals.push(:hot)
      @drop_description()
    } else if current != :wait
        or verb is :add | :cover | :uncover | :lift | :separate | :plate | :bin
        or ending_words.has(rest[size - 1]) {
      return none
    } else if terms.find(rest) is some((:noun(:ingredient(_)), _)) {
      return none
    } else if verb == :steam and @thing != Thing {} {
      return none  // As in "let the steam out".
    }

    // "Leave the roast in a warm oven" asks for no roasting or warming.
    if @thing == Thing {} { @is_idle = is_idle(verb) }
    @verb = verb
    return size
  }

  // After "the" or a number, "plate" and "slice" are nouns.
  if @thing != Thing {} { return none }

  if rest[0] is "salt" | "pepper" | "butter" | "oil" | "grease" and has_object(rest) {
    ingredient = Ingredient.from_name(rest[0]) else :butter
    @order.things.push(Thing { noun: :ingredient(ingredient), article: :more })
    @verb = :season
    @preposition = :onto
    return 1
  }

  (verb, size) = try verb_at(rest)
  if not @is_at_verb(previous, rest) { return none }
  if @preposition == :until and rest[0] is "done" | "finished" { return none }

  // Only the end of the clause shows that "cover" or "finish" has no food to add.
  @verb = if @is_lowering_food or rest[0] is "cover" | "finish" { :add } else { verb }
  @has_ending_verb = ending_words.has(rest[size - 1])
  @verb_word = if @is_lowering_food { "put" } else { rest[0] }
  @is_idle = is_idle(verb)
  @preposition = none

  // As in "in a bowl, serve the soup".
  if @verb == :serve and @order.target?.noun is some(:ware(_)) {
    @order.served_in = @order.target.take()
  }

  size
}

// There's no verb in "separate bowl", "2 large, separate eggs" or "in separate water".
fn Clause.is_at_verb(self, previous: Role, rest: [Text]) -> Bool {
  (verb, size) = verb_at(rest) else return false
  if verb != :separate { return true }

  next = rest[size..]
  noun_ahead(next) is not some(:ware(_))
    and not (leads_to_noun(next) and @is_before_noun(previous, next))
}

// Words such as "cream" and "toast" are food, unless an object follows them.
fn verb_at(rest: [Text]) -> (Verb, Size)? {
  is_food = terms.find(rest) is some((:noun(:ingredient(_)), _))
  if is_food and not has_object(rest) { return none }
  verbs.find(rest)
}

fn has_object(rest: [Text]) -> Bool {
  next = rest.get(1) else return false
  next is "it" | "them" | "the" | "a" | "some" | "butter" | "bread"
    or (words.read_number(rest[1..]) catch _ { none }) is not none
}

// Tells "lower them in" from "lower the heat in the pot" and "lower the stock in the pot to low".
fn Clause.lowers_food(self, spoken: [Text]) -> Bool {
  is_about_heat = @heat.is_heat_the_object or @heat.is_about_oven_itself() or @heat.is_to_setting
  @verb_word == "lower" and spoken.any(word => word is "in" | "into") and not is_about_heat
}

// Some verbs only mean something with the words around them.
fn Clause.meaning(self, order: Order) -> Verb {
  if @verb_for_heat(order) is some(verb) { return verb }

  is_setting = order.heat is not none or order.appliance is not none
  match order.verb {
    :turn if order.target is not none => :add
    :turn | :lift if is_setting => if order.things.is_empty() { :turn } else { :add }
    :turn => :flip
    :bin if order.is_adding or order.target is not none => :add
    :lift if order.target is not none => :add
    else => order.verb
  }
}
