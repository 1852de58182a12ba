// Reads the verb, and settles what it means with the words around it.
part of clauses

// What the verb's own words say, which its `Verb` may have lost.
type VerbSense =
  | plain
  | idle     // It only lets the food be.
  | ending   // It's "finish", "finished" or "done".
  | putting  // It's "lower", and the clause is being read again as if it were "put".

// Returns how many words the verb took, or none if `rest` doesn't begin with one.
fn Clause.read_verb(edit self, previous: Role, rest: [Text]) -> Size? {
  if @verb is some(current) { return @read_second_verb(current, rest) }

  // After "the" or a number, "plate" and "slice" are nouns.
  if @thing != Thing {} { return none }

  if rest[0] is "salt" | "pepper" | "butter" | "oil" | "grease" and has_object(rest) {
    @read_seasoning_verb(rest[0])
    return 1
  }

  (verb, size) = try verb_at(rest)
  if not @is_at_verb(previous, rest) { return none }
  if @preposition == :until and rest[0] is "done" | "finished" { return none }

  @begin_verb(verb, rest[..size])
  size
}

fn Clause.begin_verb(edit self, verb: Verb, spoken: [Text]) {
  if @verb_sense == :putting {
    @verb = :add
    @verb_word = "put"
  } else {
    // Only the end of the clause shows that "cover" or "finish" has no food to add.
    @verb = if spoken[0] is "cover" | "finish" { :add } else { verb }
    @verb_word = spoken[0]
    @verb_sense = if ending_words.has(spoken[spoken.size - 1]) { :ending } else { sense_of(verb) }
  }

  @preposition = none

  // As in "in a bowl, serve the soup".
  if @verb == :serve and @order.target?.noun is some(:ware(_)) {
    @order.served_in = @order.target.take()
  }
}

fn sense_of(verb: Verb) -> VerbSense {
  if is_idle(verb) { :idle } else { :plain }
}

// "Salt the water" is "season the water with salt".
fn Clause.read_seasoning_verb(edit self, word: Str) {
  ingredient = Ingredient.from_name(word) else :butter
  @order.things.push(Thing { noun: :ingredient(ingredient), article: :more })
  @verb = :season
  @preposition = :onto
}

// "Let it simmer" and "bring it to a simmer" end with the verb that matters.
fn Clause.read_second_verb(edit self, current: Verb, rest: [Text]) -> Size? {
  (verb, size) = try verbs.find(rest)
  if @preposition == :until or (verb == :heat and @preposition is some(:off | :from)) {
    return none
  }

  if current == :boil and verb is :boil | :simmer {
    @order.goals.push(:hot)
    @drop_description()
  } else if current != :wait or not @can_be_let(verb, size, rest) {
    return none
  }

  // "Leave the roast in a warm oven" asks for no roasting or warming.
  if @thing == Thing {} { @verb_sense = sense_of(verb) }
  @verb = verb
  size
}

// The first `size` words of `rest` can be the verb of "let it simmer", unlike the noun of "let the
// steam out" or "leave the cream".
fn Clause.can_be_let(self, verb: Verb, size: Size, rest: [Text]) -> Bool {
  verb is not :add | :cover | :uncover | :lift | :separate | :plate | :bin
    and not ending_words.has(rest[size - 1])
    and terms.find(rest) is not some((:noun(:ingredient(_)), _))
    and not (verb == :steam and @thing != Thing {})
}

// There's no verb in "separate bowl", "2 large, separate eggs" or "in separate water".
fn Clause.is_at_verb(self, previous: Role, rest: [Text]) -> Bool {
  (verb, size) = verb_at(rest) else return false
  if verb != :separate { return true }

  next = rest[size..]
  noun_ahead(next) is not some(:ware(_))
    and not (leads_to_noun(next) and @is_before_noun(previous, next))
}

// Words such as "cream" and "toast" are food, unless an object follows them.
fn verb_at(rest: [Text]) -> (Verb, Size)? {
  is_food = terms.find(rest) is some((:noun(:ingredient(_)), _))
  if is_food and not has_object(rest) { return none }
  verbs.find(rest)
}

fn has_object(rest: [Text]) -> Bool {
  next = rest.get(1) else return false
  next is "it" | "them" | "the" | "a" | "some" | "butter" | "bread"
    or (words.read_number(rest[1..]) catch _ { none }) is not none
}

// Tells "lower them in" from "lower the heat in the pot" and "lower the stock in the pot to low".
fn Clause.lowers_food(self, spoken: [Text]) -> Bool {
  is_about_heat = @heat.is_heat_the_object or @heat.is_about_oven_itself() or @heat.is_to_setting
  @verb_word == "lower" and spoken.any(word => word is "in" | "into") and not is_about_heat
}

// Some verbs only mean something with the words around them.
fn Clause.meaning(self, order: Order) -> Verb {
  if @verb_for_heat(order) is some(verb) { return verb }

  is_setting = order.heat is not none or order.appliance is not none
  match order.verb {
    :turn if order.target is not none => :add
    :turn | :lift if is_setting => if order.things.is_empty() { :turn } else { :add }
    :turn => :flip
    :bin if order.is_adding or order.target is not none => :add
    :lift if order.target is not none => :add
    else => order.verb
  }
}
