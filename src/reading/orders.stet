// Reads a line of dictation into orders. What its nouns refer to is settled later, in plans.stet.
part endings, covers, mashing, times

import ../doing/kitchen { Flame, Goal, Heat, OvenDegrees, Seconds }
import ../doing/ledger { Change }
import ../liquids
import ../methods
import ../pantry { Ingredient }
import ./cues { Cue, cues_in }
import ./vocabulary {
  Article, Noun, Preposition, Term, Unit, Verb, ending_words, exactness, goals, lid_positions, lids,
  sign_offs, terms, times, units, verbs,
}
import ./words { BadNumber, Number, one }

// The chef's reason for doing nothing.
pub data Refusal { reason: Text }

pub fn refusal(reason: Str) -> Refusal { Refusal { reason } }

pub fn no_degrees() -> Refusal { refusal("To what? An oven has numbers on it.") }

pub fn cover_and_heat() -> Refusal {
  refusal("One thing at a time. The cover is one instruction, and the heat is another.")
}

// A noun, with the words that describe it.
pub data Thing {
  noun: Noun = :it,
  article: Article = :bare,
  number: Number? = none,
  unit: Unit? = none,
  prepared: List<Change> = [],
  is_boiling: Bool = false,
  is_whole: Bool = false,
  is_ground: Bool = false,
  is_rest: Bool = false,       // As in "the rest of the water".
  ordinal: Int? = none,        // As in "the second bowl" or "bowl 2".
  covered: Bool? = none,       // As in "the covered pot".
  is_receiving: Bool = false,  // Other food is to be mashed into it, or with it.
  words: Text = "it",
}

pub type Appliance = hob | oven | fridge

// What the wording asks him to do with a liquid that it names.
pub type Pouring =
  | plain  // Nothing more than the verb says.
  | across  // Move it to the target, however little there is, as in "pour the oil into a bowl".
  | aside  // Take it off any pieces that are in it, and keep it.
  | out  // Take it off any pieces, and bin it. With none, "pour out 200 ml milk" is just measuring.
  | away  // Get rid of it, as in "pour off the oil". It goes in the bin, unless there's a target.

// Whether the wording has him "mash" its food into other food.
pub type Mashing =
  | plain
  | into     // As in "mash in the butter" or "mash it through the potatoes".
  | perhaps  // The words may only say where the food is, as in "mash the potatoes in the pot".

// The plainest word that sends food to the target. With none, the food may be there already.
pub type Heading = unsaid | over | to | into

// What an order to turn the heat up or down asks for, if its food turns out to be in the oven.
pub data Turning {
  oven_degrees: OvenDegrees?,
  is_down: Bool,
  sets_oven: Bool,  // Its degrees are for the oven, wherever the food is.
}

pub data Order {
  said: Text = "",  // It's only for quoting. All that the words mean is in the other fields.
  verb: Verb = :add,
  things: List<Thing> = [],
  target: Thing? = none,
  heading: Heading = :unsaid,
  // As in "discard the oil in the pan", where the oil is in the target.
  may_say_where: Bool = false,
  source: Thing? = none,
  served_in: Thing? = none,  // It stands for the plate, though the food may be in it now.
  appliance: Appliance? = none,
  names_hob: Bool = false,      // As in "turn off the gas", and not "turn off the heat".
  names_oven: Bool = false,     // As in "turn off the oven", and not "turn it off at 180".
  is_preheating: Bool = false,  // As in "preheat the oven", and not "set the oven".
  heat: Heat? = none,
  degrees: OvenDegrees? = none,
  seconds: Seconds? = none,
  goals: List<Goal> = [],
  stirring: Verb? = none,          // To stir or to whisk, as in "add the oil, whisking".
  names_food: Bool = false,        // As in "mash the potatoes", and not "mash them with butter".
  is_adding: Bool = false,         // As in "stir in the flour".
  is_switching_off: Bool = false,  // As in "turn it off", and not "take it out of the oven".
  is_switching_on: Bool = false,   // As in "turn it back on".
  leaves_in_oven: Bool = false,    // As in "let it rest in the oven", with no level or degrees.
  covered: Bool? = none,           // As in "simmer, covered" or "with the lid off".
  pouring: Pouring = :plain,
  mashing: Mashing = :plain,
  turning: Turning? = none,
}

// All the food and vessels that it names, in any role.
pub fn Order.named(self) -> List<Thing> { @things + [@target, @source].filter_map(each => each) }

pub fn Order.needs_browning(self) -> Bool { @goals.any(goal => goal is :browned | :burnt) }

// The part that a phrase plays. A `lead_in`, such as a verb or a preposition, calls for a noun.
type Role = lead_in | conjunction | comma | preparation | amount | other

// The state of one clause, partway through its words.
type Clause {
  order: Order = Order {},
  verb: Verb? = none,
  verb_word: Text = "",
  preposition: Preposition? = none,  // The one that governs the next noun.
  preposition_words: Text = "",
  heard: Set<Preposition> = Set(),
  thing: Thing = Thing {},     // The description so far of the next noun.
  fillers: Set<Text> = Set(),  // The filler words since the last noun, comma or "and".
  last_food: Thing? = none,
  timing: Timing = Timing {},
  previous: Role = :other,      // That of the last phrase, not counting filler.
  is_after_noun: Bool = false,  // Only words that could describe the last noun have followed it.
  is_oven_the_object: Bool = false,
  is_heat_the_object: Bool = false,  // As in "reduce the heat" or "turn down the hob".
  is_for_oven: Bool = false,         // The oven was named, and not as a place to leave.
  is_ovenware: Bool = false,         // It was named as in "an oven dish".
  has_fixed_heat: Bool = false,      // He has heard a whole stage: a heat, and how long it lasts.
  is_to_setting: Bool = false,       // A level or degrees came after "to".
  is_lowering_food: Bool = false,    // "Lower" is read as "put".
  has_ending_verb: Bool = false,     // The verb is "finish", "finished" or "done".
  is_goal_adjective: Bool = false,   // As in "until the brown sugar melts".
  has_two_sides: Bool = false,
  is_of_all: Bool = false,          // As in "an onion and a carrot, all chopped".
  is_canned: Bool = false,          // The next noun comes in a can, whatever unit it's measured in.
  is_salted: Bool = false,          // As in "boil it in salted water".
  mashing: Mashing = :plain,        // What its prepositions would say, if the verb is "mash".
  is_after_stirring: Bool = false,  // No comma or verb has come since the word "stirring".
  is_gentle: Bool = false,          // "Gently" was said, and not of the stirring.
  is_idle: Bool = false,            // The verb only lets the food be.
  names_lid: Bool = false,          // The verb handles a cover, as in "remove the foil".
  is_past_lid: Bool = false,        // A comma or an "and" has come since.
  stirring_aside: List<Text> = [],  // The "stirring it in" of "add flour, stirring it in".
  cover_aside: List<Text> = [],     // As in "with the lid on".
  cues: List<Cue> = [],             // It's empty until the clause has ended.
}

// Returns the line's orders, of which there may be several, as in "add the flour and stir".
pub fn parse(line: Str) -> List<Order> {
  all = words.split(line)
  brackets = words.bracket_starts(line)
  var orders = List<Order>(), clause = Clause {}, start = 0, at = 0, is_new_sentence = true
  var has_signed_off = false  // The latest sentence has an instruction such as "I'm done".
  while at <= all.size {
    if at < all.size and not clause.ends_before(all[at..]) {
      // "1 hour (30 minutes per side)" isn't an hour and a half.
      if brackets.has(at) and clause.timing.link is :joined(_) { clause.timing.link = :apart }

      (heat, degrees) = (clause.order.heat, clause.order.degrees)
      at += clause.read(all[at..]) catch BadNumber(_) {
        fail refusal("That is not a number that I can cook with.")
      }

      clause.refuse_second_heat(heat, degrees)
      continue
    }

    // The verb decides how the other words are read, so they're all read again.
    if clause.lowers_food(all[start..at]) {
      clause = Clause { is_lowering_food: true }
      at = start
      continue
    }

    if clause.finish(all[start..at]) is some(order) {
      has_signed_off = sign_offs.has(order.said) or (has_signed_off and not is_new_sentence)
      if is_new_sentence { orders.push(order) } else { push_sharing_object(edit orders, order) }
      is_new_sentence = false
      if clause.has_two_sides {
        orders.push(Order { said: order.said, verb: :flip })
        orders.push(Order { ..order, things: [], target: none, source: none })
      }
    }

    if all.get(at) == "?" and has_signed_off { fail stray_ending() }
    if all.get(at) is some(word) and words.is_stop(word) { is_new_sentence = true }
    clause = Clause {}
    at += 1
    start = at
  }

  orders
}

// Tells "lower them in" from "lower the heat in the pot" and "lower the stock in the pot to low".
fn Clause.lowers_food(self, spoken: [Text]) -> Bool {
  is_about_heat = @is_heat_the_object or (@is_for_oven and @is_oven_the_object) or @is_to_setting
  @verb_word == "lower" and spoken.any(word => word is "in" | "into") and not is_about_heat
}

// In "peel and chop 2 potatoes", the potatoes belong to both verbs.
fn push_sharing_object(edit orders: List<Order>, take order: Order) {
  is_preparation =
    order.verb is :separate | :chop | :grate | :mash | :whisk | :boil | :steam | :fry | :bake
  if is_preparation
      and edit orders.last() is some(first)
      and first.verb is :peel | :crack | :chop
      and first.said == first.verb.name {
    first.things = order.things
    order.things =
      order.things.map(thing => Thing { noun: thing.noun, article: :the, words: thing.words })
  }

  orders.push(order)
}

const commas = ascii_set(", ")

fn Clause.ends_before(self, rest: [Text]) -> Bool {
  if words.is_stop(rest[0]) or rest[0] == "then" { return true }
  if rest[0] is not "and" | "," or @verb is none { return false }

  next = rest[1..]
  if rest[0] == "and" and adds_while_stirring(next) { return true }

  ahead = match terms.find(next) {
    some((:filler | :boiling | :flame(_) | :medium, size)) if next[0] != "warm" => next[size..]
    else => next
  }

  // As in "until it's golden on top and it's done".
  is_awaited =
    @heard.has(:until) and rest[0] == "and" and ahead.first() is some("done" | "finished")
  not is_awaited and not @is_at_goal(next, ahead) and @is_at_verb(:comma, ahead)
}

// As in "stirring constantly, add the flour".
fn adds_while_stirring(rest: [Text]) -> Bool {
  next = after_pause(rest)
  (:stirring, size) = terms.find(next) else return false
  after = next[size..]
  verb_at(after_pause(after[it_in_size(after)..]))?.0 == :add
}

// The size of the "it in" or "them through" that `rest` begins with, or 0 if there's none or it
// leads to a place.
fn it_in_size(rest: [Text]) -> Size {
  if terms.find(rest) is not some((:noun(:it | :them), 1)) { return 0 }

  next = after_filler(rest[1..])
  is_in = terms.find(next) == (:preposition(:into), 1) and next[0] != "into"
  if is_in and names_no_place(next[1..]) { rest.size - next.size + 1 } else { 0 }
}

// So far, the clause adds food, or has no verb.
fn Clause.may_add(self) -> Bool {
  @meaning(Order { ..@order, verb: @verb else :add }) is :add | :season
}

// Skips a comma, and any filler around it.
fn after_pause(rest: [Text]) -> [Text] {
  next = after_filler(rest)
  if next.first() == "," { after_filler(next[1..]) } else { next }
}

// There's no verb in "separate bowl", "2 large, separate eggs" or "in separate water".
fn Clause.is_at_verb(self, previous: Role, rest: [Text]) -> Bool {
  (verb, size) = verb_at(rest) else return false
  if verb != :separate { return true }

  next = rest[size..]
  noun_ahead(next) is not some(:ware(_))
    and not (leads_to_noun(next) and @is_before_noun(previous, next))
}

// Words such as "cream" and "toast" are food, unless an object follows them.
fn verb_at(rest: [Text]) -> (Verb, Size)? {
  is_food = terms.find(rest) is some((:noun(:ingredient(_)), _))
  if is_food and not has_object(rest) { return none }
  verbs.find(rest)
}

fn has_object(rest: [Text]) -> Bool {
  next = rest.get(1) else return false
  next is "it" | "them" | "the" | "a" | "some" | "butter" | "bread"
    or (words.read_number(rest[1..]) catch _ { none }) is not none
}

// Reads the next phrase, and returns how many words it took.
fn Clause.read(edit self, rest: [Text]) -> Size {
  previous = replace(edit @previous, :other)
  if rest[0] is "and" | "," {
    @read_joiner(rest[0], previous, rest[1..])
    return 1
  }

  is_after_noun = replace(edit @is_after_noun, false)
  if @read_lid(rest) is some(size) { return size }
  if @read_covered(rest) is some(size) {
    @previous = previous
    return size
  }

  if @read_verb(previous, rest) is some(size) {
    @previous = :lead_in
    @is_after_stirring = false
    return size
  }

  if @read_goal(rest) is some(size) { return size }
  if @read_ordinal(rest) { return 1 }
  is_article = terms.find(rest) is some((:article(_), _))
  if not is_article and words.read_number(rest) is some((number, size)) {
    return size + @read_quantity(number, previous, rest[..size], rest[size..])
  }

  if terms.find(rest) is some((found, size)) {
    is_size = found == :medium and @is_size(previous, is_after_noun, rest[size..])
    term: Term = if is_size { :filler } else { found }
    @is_after_noun = if term is :noun(noun) {
      not is_pronoun(noun)
    } else {
      is_after_noun and is_adjective(term)
    }

    return size + @read_term(term, previous, rest[..size], rest[size..])
  }

  if is_after_noun and @read_pieces(previous, rest) { return 1 }

  // With any other verb, "white" is likelier to start a name such as "white chocolate".
  if @verb == :separate and rest[0] == "white" {
    return 1 + @read_noun(:ingredient(:white), rest[..1], rest[1..])
  }

  // As in "another minute" or "a generous pinch".
  if times.find(rest) is not none or units.find(rest) is not none {
    size = @read_quantity(@thing.number else one, previous, [], rest)
    if size > 0 { return size }
  }

  fail refusal(complaint_about(rest[0]))
}

// "2 salmon fillets" are 2 fillets of salmon, and "300 g salmon fillets" are 300 g.
fn Clause.read_pieces(edit self, previous: Role, rest: [Text]) -> Bool {
  (unit, _) = units.find(rest) else return false
  is_piece = unit is :piece | :slice or rest[0] is "rasher" | "rashers"
  if not is_piece or previous == :comma or not @is_after_food(previous, rest) { return false }

  @amend_last_food(food => { food.unit = food.unit else unit })
  true
}

// Tells the "medium" of "2 medium onions" or "2 onions, medium" from that of "fry it on medium".
fn Clause.is_size(self, previous: Role, is_after_noun: Bool, rest: [Text]) -> Bool {
  next = after_filler(rest)
  match terms.find(next) {
    some((:hob, _)) => return false
    some((:oven, size)) => return terms.find(next[size..]) is some((:noun(:ware(_)), _))
    else => {}
  }

  turns_heat = @verb is some(:turn | :lower | :raise)
  if @preposition == :onto and previous == :lead_in and @thing == Thing {} {
    noun = noun_ahead(rest) else return false
    verb = @verb else return not @is_at_verb(previous, next)

    // In "fry on medium onions and garlic", the verb is still waiting for its food.
    lacks_food = @order.things.is_empty() and (turns_heat or methods.method_of(verb) is not none)
    return noun is :ware(_) | :plate or not (is_pronoun(noun) or lacks_food)
  }

  is_counted = @thing.number is some(number) and (number != one or @preposition != :onto)
  is_setting = turns_heat and @order.things.last()?.article == :the  // "Turn the pan medium".
  is_counted or (is_after_noun and not is_setting) or leads_to_noun(next)
}

fn after_filler(rest: [Text]) -> [Text] {
  var at = 0
  while terms.find(rest[at..]) is some((:filler, size)) { at += size }
  rest[at..]
}

// A list of adjectives may come first, as in "a medium, clean pan".
fn leads_to_noun(rest: [Text]) -> Bool {
  is_list = rest.first() is some("," | "and")
    and terms.find(rest[1..]) is some((term, _))
    and (is_adjective(term) or term == :unused)
  noun_ahead(if is_list { rest[1..] } else { rest }) is some(noun) and not is_pronoun(noun)
}

fn is_adjective(term: Term) -> Bool {
  term is :prepared(_) | :filler | :medium | :salted | :boiling
}

fn Clause.read_joiner(edit self, word: Str, previous: Role, rest: [Text]) {
  // Only a list of adjectives, as in "2 chopped, ripe tomatoes", carries on to its noun.
  next = terms.find(rest)?.0
  is_listing = next is some(term) and is_adjective(term)
  if not is_listing { @refuse_stray_preparation() }

  // In "flour 200 g, sugar", the amount isn't the sugar's.
  carries_amount = previous != :amount and (is_listing or next == :unused)
  if @last_food is not none and not carries_amount { @refuse_stray_amount() }

  @fix_heat()
  @fillers.clear()
  @is_past_lid = @names_lid
  if word == "," { @is_after_stirring = false }
  @previous = match (word, previous) {
    (",", _) => :comma
    (_, :preparation) => :preparation  // As in "an onion, sliced and fried".
    else => :conjunction
  }
}

// A heat can be amended, as in "low to medium" or "200 C (400 F)", until its stage is complete.
fn Clause.fix_heat(edit self) {
  has_length = @order.seconds is not none or @heard.has(:until)
  @has_fixed_heat = has_length and (@order.heat is not none or @order.degrees is not none)
}

// `heat` and `degrees` are what the order had before the last phrase.
fn Clause.refuse_second_heat(self, heat: Heat?, degrees: OvenDegrees?) {
  is_changed = (heat is not none and heat != @order.heat)
    or (degrees is not none and degrees != @order.degrees)
  if @has_fixed_heat and is_changed {
    fail refusal("One heat at a time. The second takes an instruction of its own.")
  }
}

fn Clause.refuse_stray_preparation(self) {
  if @thing.prepared.first() is some(change) {
    fail refusal("What is {change.name}? Say it next to the food.")
  }
}

fn Clause.refuse_stray_amount(self) {
  is_in_half = @verb == :chop and @thing.number == one / 2
  if @thing.number is not none and not is_in_half { fail refusal("That much of what?") }
}

// The words so far turned out not to describe any food, like the "a" of "a low heat".
fn Clause.drop_description(edit self) {
  @refuse_stray_preparation()
  if @thing.number != one or @thing.unit is not none { @refuse_stray_amount() }
  @thing = Thing {}
}

fn complaint_about(word: Str) -> Text {
  match word {
    "dont" | "not" | "no" | "never" | "without" => "Tell me what to do, not what to leave undone."
    "make" | "prepare" => "I take steps, not wishes. Tell me what goes where."
    else => "I don't know what you mean by \"{word}\". Say \"help\" or \"pantry\"."
  }
}

fn Clause.read_verb(edit self, previous: Role, rest: [Text]) -> Size? {
  // "Let it simmer" and "bring it to a simmer" end with the verb that matters.
  if @verb is some(current) {
    (verb, size) = try verbs.find(rest)
    if @preposition == :until or (verb == :heat and @preposition is some(:off | :from)) {
      return none
    }

    if current == :boil and verb is :boil | :simmer {
      @order.goals.push(:hot)
      @drop_description()
    } else if current != :wait
        or verb is :add | :cover | :uncover | :lift | :separate | :plate | :bin
        or ending_words.has(rest[size - 1]) {
      return none
    } else if terms.find(rest) is some((:noun(:ingredient(_)), _)) {
      return none
    } else if verb == :steam and @thing != Thing {} {
      return none  // As in "let the steam out".
    }

    // "Leave the roast in a warm oven" asks for no roasting or warming.
    if @thing == Thing {} { @is_idle = is_idle(verb) }
    @verb = verb
    return size
  }

  // After "the" or a number, "plate" and "slice" are nouns.
  if @thing != Thing {} { return none }

  if rest[0] is "salt" | "pepper" | "butter" | "oil" | "grease" and has_object(rest) {
    ingredient = Ingredient.from_name(rest[0]) else :butter
    @order.things.push(Thing { noun: :ingredient(ingredient), article: :more })
    @verb = :season
    @preposition = :onto
    return 1
  }

  (verb, size) = try verb_at(rest)
  if not @is_at_verb(previous, rest) { return none }
  if @preposition == :until and rest[0] is "done" | "finished" { return none }

  // Only the end of the clause shows that "cover" or "finish" has no food to add.
  @verb = if @is_lowering_food or rest[0] is "cover" | "finish" { :add } else { verb }
  @has_ending_verb = ending_words.has(rest[size - 1])
  @verb_word = if @is_lowering_food { "put" } else { rest[0] }
  @is_idle = is_idle(verb)
  @preposition = none

  // As in "in a bowl, serve the soup".
  if @verb == :serve and @order.target?.noun is some(:ware(_)) {
    @order.served_in = @order.target.take()
  }

  size
}

pub fn is_idle(verb: Verb) -> Bool { verb is :wait | :rest | :cool | :prove }

fn Clause.read_ordinal(edit self, rest: [Text]) -> Bool {
  position = ["first", "second", "third", "fourth", "fifth"].find(rest[0]) else return false
  if terms.find(rest[1..]) is not some((:noun(:ware(_)), _)) { return false }
  @thing.ordinal = position + 1
  true
}

// Reads what a number counts, and returns how many words of `rest` that took.
fn Clause.read_quantity(
  edit self,
  number: Number,
  previous: Role,
  spoken: [Text],
  rest: [Text],
) -> Size {
  if time_unit(rest) is some((seconds, size)) {
    @read_time(number, seconds, rest[size..])
    if spoken.is_empty() { @thing.number = none }  // It was the time's, as in "2 more hours".
    @fix_heat()
    @drop_description()
    return size
  }

  scale = rest.find_where(word => word is not "degrees" | "c" | "celsius" | "f" | "fahrenheit")
    else rest.size
  counts_nothing = rest.is_empty()
    or words.is_stop(rest[0])
    or rest[0] is "," | "for" | "and" | "then" | "until" | "till" | "overnight"
    or in_passing(rest) is not none
    or ((@is_for_oven or @verb == :bake) and rest[0] is "in" | "on")
    or (@is_heat_the_object and terms.find(rest) is some((:preposition(_), _)))
  if scale > 0 or (@preposition == :onto and counts_nothing) {
    @order.degrees = oven_degrees(number / one, rest[..scale])
    @is_to_setting = @preposition_words == "to"
    return scale
  }

  found = units.find(rest)
  if not spoken.is_empty() {
    if not @can_take_amount(previous, found?.0) { fail two_amounts() }
    @thing.unit = none
  }

  @thing.number = number
  @previous = :amount
  (unit, size) = found else return 0
  @read_unit(unit)
  size
}

fn two_amounts() -> Refusal { refusal("One amount at a time. How much of what?") }

// A second amount can only say how big one thing is, as in "a 2 kg chicken" or "1 cup (250 ml)".
fn Clause.can_take_amount(self, previous: Role, unit: Unit?) -> Bool {
  count = @thing.number else return true
  if count != one or previous is :comma | :conjunction { return false }

  earlier = @thing.unit else return previous != :lead_in
  unit is some(later) and exactness(later) > exactness(earlier)
}

fn Clause.read_unit(edit self, unit: Unit) {
  if unit == :can { @is_canned = true }
  match @thing.unit {
    none => @thing.unit = unit
    // The bar of "a 200 g bar" is only its shape.
    some(earlier) if exactness(earlier) > 0 and exactness(unit) == 0 => {}
    some(_) => fail two_amounts()
  }
}

// No oven reaches 301 Celsius, so a bare number above that has to be Fahrenheit.
fn oven_degrees(degrees: Int, scale: [Text]) -> OvenDegrees {
  is_celsius = scale.any(word => word is "c" | "celsius")
  is_fahrenheit =
    scale.any(word => word is "f" | "fahrenheit") or (degrees > 300 and not is_celsius)
  celsius = if is_fahrenheit { (degrees - 32) * 5 / 9 } else { degrees }
  OvenDegrees.of(celsius) else fail refusal("My oven goes from 50 to 300 degrees Celsius.")
}

// Returns how many words of `rest` it took as well.
fn Clause.read_term(edit self, term: Term, previous: Role, spoken: [Text], rest: [Text]) -> Size {
  @previous = match term {
    :article(_) | :rest_of | :unused | :preposition(_) => :lead_in
    :prepared(_) => :preparation
    :filler if spoken.last() is some("of" | "with") => :lead_in
    :filler | :salted | :boiling if previous != :amount => previous
    else => :other
  }

  match term {
    :noun(noun) => return @read_noun(noun, spoken, rest)
    :article(article) => if @thing.article != :the or article != :more { @thing.article = article }
    :rest_of => {
      @thing.article = :the
      @thing.is_rest = true
    }
    :unused => {
      if not @is_before_noun(previous, rest) { fail refusal(complaint_about(spoken[0])) }
      @thing.article = :another
    }
    :preposition(preposition) => {
      // Of "2 to 3 minutes", he takes the second.
      if spoken[0] == "to" and @thing.unit is none and starts_with_time(after_filler(rest)) {
        @thing.number = none
      }

      if preposition is :into | :onto | :alongside | :until { @refuse_stray_amount() }

      // In "drain the pasta in the pot into the sauce", the pot is where it comes from.
      if @verb == :drain
          and @preposition_words == "in"
          and spoken[0] == "into"
          and @order.source is none {
        @order.source = @order.target.take()
        @last_food = @order.things.last_where(thing => not thing.noun.is_container())
      }

      @preposition_words = spoken.join(" ")
      if preposition == :into { @read_mashing(rest) }
      @read_preposition(preposition)
    }
    :prepared(change) => @read_preparation(change, previous, rest)
    :flame(flame) => return @read_flame(flame, rest)
    :medium => return @read_flame(:medium, rest)
    :hob => {
      // As in "reduce the soup temperature".
      if spoken[0] == "temperature" and @preposition is none | some(:up | :down) {
        @is_heat_the_object = true
      }

      @read_appliance(:hob)
    }
    :oven => {
      @read_appliance(:oven)
      @is_ovenware = terms.find(rest) is some((:noun(:ware(_)), _))
    }
    :fridge => @read_appliance(:fridge)
    :salted => @is_salted = true
    :boiling => @read_boiling(previous, rest)
    :each_side => @has_two_sides = true
    :stirring => {
      @order.stirring = if spoken[0] == "whisking" { :whisk } else { @order.stirring else :stir }
      @is_after_stirring = true
      size = if @may_add() { it_in_size(rest) } else { 0 }
      if size > 0 { @stirring_aside = spoken + rest[..size] }
      return size
    }
    :overnight => @read_time(one, 8 * 3600, rest)
    :filler if spoken.last() == "gently" => {
      is_of_stirring = @is_after_stirring or terms.find(rest) is some((:stirring, _))
      if not is_of_stirring { @is_gentle = true }
    }
    :filler => {
      @fillers.add(spoken[0])
      if spoken[0] == "all" { @is_of_all = true }
    }
  }

  0
}

// `rest` follows an "in" or a "through" that leads to no noun, as in "mash it in for a minute".
fn names_no_place(rest: [Text]) -> Bool {
  next = after_filler(rest)
  word = next.first() else return true
  words.is_stop(word)
    or word is "," | "and" | "then"
    or terms.find(next) is some((:preposition(_) | :stirring, _))
    or (leads_to_time(next) catch BadNumber(_) { false })
    or in_passing(next) is not none
}

fn starts_with_time(rest: [Text]) -> Bool {
  words.read_number(rest) is some((_, size)) and times.find(rest[size..]) is not none
}

fn Clause.read_flame(edit self, flame: Flame, rest: [Text]) -> Size {
  @order.heat = :hob(flame)
  @is_to_setting = @preposition_words == "to"
  @drop_description()
  if terms.find(rest) is some((:hob, size)) { size } else { 0 }
}

// A preparation describes the food directly after it, or failing that the food that it follows.
fn Clause.read_preparation(edit self, change: Change, previous: Role, rest: [Text]) {
  // "Until whipped" is met by the action itself.
  if @preposition == :until and previous != :comma { return }

  if @is_after_food(previous, rest) {
    @amend_last_food(food => food.prepared.push_unique(change))
    if @is_of_all {
      for edit food in @order.things { food.prepared.push_unique(change) }
    }
  } else {
    @thing.prepared.push_unique(change)
  }
}

// The word asks for nothing in "stop boiling" or "get the water boiling".
fn Clause.read_boiling(edit self, previous: Role, rest: [Text]) {
  // As in "boiling, salted water".
  is_before_water = rest.first() == "," and noun_ahead(rest[1..]) == :ingredient(:water)
  if is_before_water or noun_ahead(rest) is not none {
    @thing.is_boiling = true
  } else if @is_after_food(previous, rest) and @last_food?.article != :the {
    @amend_last_food(food => { food.is_boiling = true })
  }
}

fn Clause.is_after_food(self, previous: Role, rest: [Text]) -> Bool {
  @last_food is not none
    and @thing == Thing {}
    and previous is not :lead_in | :conjunction
    and noun_ahead(rest) is none
}

// The food may have become the target since it was heard, or stopped being it.
fn Clause.amend_last_food(edit self, amend: fn(edit Thing)) {
  heard = @last_food else return
  var food = copy heard
  amend(edit food)
  if @order.target == heard {
    @order.target = food
  } else {
    at = @order.things.find_last_where(each => each == heard) else panic("no food leaves an order")
    @order.things[at] = food
  }

  @last_food = food
}

// Tells an adjective, as in "take a clean pan", from a verb, as in "clean the pan".
fn Clause.is_before_noun(self, previous: Role, rest: [Text]) -> Bool {
  if @thing.number is not none or @thing.article is :the | :another | :other { return true }
  previous == :lead_in and noun_ahead(rest) is some(noun) and not is_pronoun(noun)
}

pub fn is_pronoun(noun: Noun) -> Bool { noun is :it | :them | :everything | :rest }

// Returns the noun that comes next, if only words that describe it come first.
fn noun_ahead(rest: [Text]) -> Noun? {
  var at = 0
  loop {
    match terms.find(rest[at..]) {
      some((:noun(noun), _)) => return noun
      some((:prepared(_) | :salted | :boiling | :unused | :article(:another), size))
        | some((:filler | :flame(_) | :medium | :preposition(:up), size)) => at += size
      some(_) => return none
      none => at += (try units.find(rest[at..])).1
    }
  }
}

fn Clause.read_preposition(edit self, preposition: Preposition) {
  // "Finish with butter" is just "add butter".
  is_with = preposition == :alongside and not (@verb_word == "finish" and @order.things.is_empty())

  // In "top it with cheese", the object is where the cheese goes.
  if is_with and @verb is some(:add | :season) and @order.target is none {
    @order.target = @order.things.pop() else Thing {}
  }

  // "Serve with parsley" leaves out an "it".
  if is_with and @order.things.is_empty() and (@order.target is none or @verb == :serve) {
    @order.things.push(Thing {})
  }

  // In "stir in the flour", the flour is still the object.
  is_particle = preposition == :into
    and @order.things.is_empty()
    and @verb is some(:add | :stir | :whisk | :knead | :crack | :grate | :mash)
  if preposition == :into and @verb is not none { @order.is_adding = true }
  @preposition = if is_particle { none } else { preposition }
  if is_particle { @heard.add(:into) } else if preposition != :into { @heard.add(preposition) }
}

fn Clause.read_appliance(edit self, appliance: Appliance) {
  @order.appliance = appliance
  @is_oven_the_object = appliance == :oven and @preposition != :into
  if appliance == :hob and @order.things.is_empty() and @preposition is none | some(:up | :down) {
    @is_heat_the_object = true
  }

  is_leaving = @preposition is some(:from | :off)
  if appliance == :oven and not is_leaving { @is_for_oven = true }
  if is_leaving { @order.heat = :off }
  @drop_description()
}

// A plain "mixture" isn't one, so that it can follow any name.
fn is_food_name(noun: Noun) -> Bool {
  noun is :ingredient(_) | :group(_) | :look(_) | :dish(_) | :mixture(some(_))
}

// Food names with nothing between them are one name, and `spoken` is the longest that he knows.
fn Clause.refuse_longer_name(self, spoken: [Text], rest: [Text]) {
  // In "in the butter toast the bread", the second word is the verb.
  if @verb is none and @preposition is not none and verb_at(rest) is not none { return }

  var end = 0
  while terms.find(rest[end..]) is some((:noun(noun), size)) and is_food_name(noun) { end += size }
  if end == 0 { return }

  name = (spoken + rest[..end]).join(" ")
  fail refusal("I don't know what you mean by \"{name}\". A list needs commas or \"and\".")
}

fn Clause.read_noun(edit self, noun: Noun, spoken: [Text], rest: [Text]) -> Size {
  if is_food_name(noun) { @refuse_longer_name(spoken, rest) }
  if @is_past_lid { fail lid_and_food() }

  var thing = Thing {
    ..replace(edit @thing, Thing {}),
    noun,
    is_whole: @fillers.has("whole"),
    is_ground: @fillers.has("ground"),
    is_receiving: @is_before_receiver(),
    words: spoken.join(" "),
  }

  @fillers.clear()
  is_canned = replace(edit @is_canned, false)
  if noun == :ingredient(:tomato) and is_canned { thing.noun = :ingredient(:passata) }

  var size = 0
  if noun is :ware(_) and thing.article == :bare and thing.number is none {
    thing.ordinal = thing.ordinal else rest.first()?.to_int()
    if rest.first()?.to_int() is not none { size = 1 }
  }

  is_container = noun.is_container()
  if is_container and thing.prepared.first() is some(change) {
    fail refusal("I have no {change.name} {thing.words}.")
  }

  // In "a boiling pot of water", it's the water that's boiling.
  if is_container and rest.first() == "of" { @thing.is_boiling = thing.is_boiling }
  if is_container and @preposition is none and @heard.has(:into) { @preposition = :into }
  match @preposition {
    some(:into | :onto) if @verb == :serve and noun is :ware(_) => {
      @order.served_in = @order.served_in else thing

      // "In a bowl of milk" is "in milk".
      if rest.first() != "of" { @preposition = none }
    }
    // "Fry it in butter and oil" has two targets, which have to end up together anyway.
    some(:into | :onto) if @order.target is none => @order.target = thing
    some(:into | :onto) if is_container => {
      if @order.target is some(earlier) and earlier.noun.is_container() {
        fail refusal("One place at a time. Where does it go?")
      }

      if replace(edit @order.target, thing) is some(earlier) { @order.things.push(earlier) }
    }
    some(:from | :off) if is_container or not @order.things.is_empty() and @order.source is none =>
      @order.source = thing
    // "Remove from the water" leaves out an "it".
    some(:from) if is_liquid(thing) and @verb == :lift and @preposition_words != "out" => {
      @order.things.push(Thing {})
      @order.source = thing
    }
    // In "pour off the water and the oil", the oil is an object too.
    some(:from | :off) if is_liquid(thing) => {
      @order.things.push(thing)
      @preposition = none
    }
    some(:down) if noun == :bin and @order.target is none and @order.things.any(is_liquid) =>
      @order.target = thing
    some(:until) => if @order.things.is_empty() and @verb == :wait { @order.things.push(thing) }
    else => @order.things.push(thing)
  }

  if not is_container and (@order.target == thing or @order.things.last() == thing) {
    @last_food = thing
    @is_of_all = false
    is_object = @order.target != thing and @preposition != :alongside
    if is_object and not is_pronoun(noun) { @order.names_food = true }
  }

  size
}

// Returns none if the clause has nothing in it but politeness.
fn Clause.finish(edit self, spoken: [Text]) -> Order? {
  said = spoken.join(" ").replace(" ,", ",").trim_chars(commas).trim_suffix(", and")
  if sign_offs.has(said) { return Order { said, verb: :serve } }

  @refuse_stray_ending()
  @refuse_stray_preparation()
  @refuse_stray_amount()
  if @verb is none and @order.things.is_empty() {
    if @order == Order {} { return none }
    fail refusal("And do what? I need a verb.")
  }

  @refuse_two_times()
  if @verb == :stop and @order.stirring is not none {
    fail refusal("I have stopped. I only stir when I'm told to.")
  }

  if @covering_verb() is some(verb) {
    if @order.heat is not none or @order.degrees is not none { fail cover_and_heat() }
    if @order.covered is not none { fail on_or_off() }
    return Order { ..@order, said, verb }
  }

  var order = Order { ..@order, said, verb: @verb else :add }
  @read_cues(edit order, spoken)
  order.pouring = @pouring(order)
  order.mashing = @way_of_mashing()
  is_salted_already = order.pouring != :plain and order.things.all(each => each.article == :the)
  if @is_salted and not is_salted_already {
    if order.things.is_empty() { order.things.push(Thing {}) }
    order.things.push(Thing { noun: :ingredient(:salt), article: :more })
  }

  if order.verb is :turn | :lift and @heard.has(:off) and order.source is none { order.heat = :off }
  if order.verb == :serve and @is_ovenware { order.appliance = none }
  if @is_gentle and @leaves_level_open(order) { order.heat = :hob(:low) }
  if order.heat is some(:hob(level)) and @sets_oven(order) {
    order.degrees = order.degrees else degrees_at(level)
    order.heat = none
  }

  if order.degrees is not none { order.appliance = :oven }
  order.verb = @meaning(order)
  if order.verb == :stop {
    order.heat = :off
    order.pouring = :plain
    order.is_switching_off = @switches_off()
  }

  order.is_switching_on = @verb == :turn and order.verb == :flip and @preposition_words == "on"
  order.leaves_in_oven = @is_idle and @is_for_oven and order.degrees is none

  is_nudge = @verb is some(:lower | :raise | :reduce) or @heard.has(:up) or @heard.has(:down)
  if order.verb == :preheat and is_nudge and order.degrees is none { fail no_degrees() }

  // "Take the temperature" mustn't light the hob.
  is_setting = order.heat is not none or order.degrees is not none or is_nudge
  if @cues.has(:temperature) and not is_setting { fail refusal(complaint_about("temperature")) }

  if @turns_heat(order) {
    order.turning = Turning {
      oven_degrees: order.degrees
        else if order.heat is some(:hob(level)) { degrees_at(level) } else { none },
      is_down: @is_down(),
      sets_oven: (@is_heat_the_object or is_nudge or @is_down()) and order.degrees is not none,
    }
  }

  order.heat = order.heat else match order.appliance {
    some(:oven) => :oven
    some(:fridge) => :fridge
    some(:hob) if order.verb is :add | :turn => :hob(:medium)
    else => none
  }

  // "Finish in the oven with butter" leaves out an "it".
  if @finishes_with_food() and order.heat is not none { order.target = order.target else Thing {} }

  if order.covered is not none and not @can_be_covered(order) { fail lid_and_food() }
  order
}

fn Clause.read_cues(edit self, edit order: Order, spoken: [Text]) {
  all = cues_in(spoken, [])
  order.names_hob = all.has(:hob)
  order.names_oven = all.has(:oven)
  order.is_preheating = all.has(:preheat)
  order.may_say_where = all.has(:inside)
  if order.target is not none { order.heading = heading_in(all) }

  // The "on" or "off" of a lid, or the "in" of "stirring it in", says nothing about a level of heat
  // or a way of pouring.
  @cues = cues_in(spoken, [@cover_aside, @stirring_aside])
}

fn heading_in(all: [Cue]) -> Heading {
  if all.has(:into) { return :into }
  if all.has(:to) or all.has(:onto) { return :to }
  if all.has(:over) { :over } else { :unsaid }
}

// It stops a heat, unlike "stop cooking it" or "remove from the oven", which move a vessel.
fn Clause.switches_off(self) -> Bool {
  if @heard.has(:from) { return false }

  @verb == :turn
    or (@is_for_oven and @is_oven_the_object)
    or (@verb == :stop and @order.things.any(thing => thing.noun == :everything))
}

// The order cooks food or puts it on the heat, and doesn't say how hot.
fn Clause.leaves_level_open(self, order: Order) -> Bool {
  if order.heat is not none or order.degrees is not none or order.verb == :steam { return false }
  if @verb_word is "put" | "place" | "set" | "return" | "move" | "transfer" {
    return order.appliance == :hob and @heard.has(:onto) and order.target is none
  }

  // "Leave it on the heat" is carried out like "let it heat", but has no verb of cooking.
  is_waiting = verbs.meanings.get(@verb_word) == :wait
  if is_waiting and order.verb == :heat and @cues.has(:the_heat) { return false }

  is_cooking = methods.method_of(order.verb)?.heat is some(:hob(_) | :oven)
  is_turning = @is_heat_the_object or (order.verb == :reduce and @is_oven_the_object)
  order.verb == :preheat or (is_cooking and not is_turning)
}

// The order turns up or down whichever heat its food is on, unlike "put it over low heat".
fn Clause.turns_heat(self, order: Order) -> Bool {
  if order.verb == :preheat or order.heat is some(:off | :fridge) { return false }

  match @verb {
    some(:lower | :raise) => true
    _ if @is_down_to_setting() => true
    some(:turn) => @is_heat_the_object or has_level(order) or order.verb is :turn | :lower | :raise
    some(:reduce) => @is_heat_the_object or @is_to_level(order)
    some(:lift) => @is_heat_the_object or (@is_to_level(order) and @verb_word == "set")
    // As in "drop the heat" or "bring the heat down".
    some(:add | :boil) => @is_heat_the_object and not @heard.has(:off)
    else => false
  }
}

fn Clause.is_down(self) -> Bool {
  @verb is some(:lower | :reduce) or @verb_word == "drop" or @heard.has(:down)
}

// As in "bring it down to 160" or "drop it to low".
fn Clause.is_down_to_setting(self) -> Bool {
  @verb is some(:reduce | :lift | :add | :boil) and @is_down() and @is_to_setting
}

fn has_level(order: Order) -> Bool {
  (order.heat is not none or order.degrees is not none) and order.target is none
}

fn Clause.is_to_level(self, order: Order) -> Bool {
  has_level(order) and @cues.has(:to) and not @cues.any(cue => cue is :over | :on | :at)
}

pub fn is_liquid(thing: Thing) -> Bool {
  thing.noun is :ingredient(ingredient) and liquids.can_pour(ingredient)
}

fn Clause.pouring(self, order: Order) -> Pouring {
  if not order.things.any(is_liquid) or order.verb is not :add | :lift | :turn | :drain | :bin {
    return :plain
  }

  has_target = order.target is not none
  is_for_bin = (order.target else order.things.last())?.noun == :bin
  if is_for_bin and order.verb != :drain { return :away }
  if order.verb == :bin and not has_target and not order.is_adding { return :away }
  if not order.things.all(each => is_liquid(each) or each.noun == :bin) { return :plain }

  // "Tip it out into a pan" only moves it.
  is_out = @cues.has(:out) and (not has_target or @cues.has(:inside))
  moving: Pouring = if has_target and order.things.size == 1 { :across } else { :plain }
  match @verb_word {
    "remove" | "reserve" => :aside
    "set" | "put" if @cues.has(:aside) => :aside
    "transfer" | "move" | "put" | "place" | "take" | "lift" => moving
    "drain" | "strain" if has_target or order.heat is none => :away
    _ if order.appliance is some(:oven | :fridge) => moving
    "bin" | "discard" | "scrap" => :away
    "pour" | "tip" | "spoon" | "throw" | "chuck" | "dump" | "empty" => {
      // "Pour in the cream off the heat" pours nothing off.
      offs = @cues.count(cue => cue == :off)
      if offs > (if order.heat == :off { 1 } else { 0 }) or @cues.has(:away) { return :away }
      if not is_out { return moving }
      if order.things.any(each => each.article == :the) { :away } else { :out }
    }
    else => :plain
  }
}

// The clause's "low", "medium" or "high" is about the oven, unlike that in "roast it over a low
// flame".
fn Clause.sets_oven(self, order: Order) -> Bool {
  implies_oven = @verb == :bake or (@verb == :preheat and @order.things.is_empty())
  names_hob = order.names_hob or @cues.has(:over)
  @is_for_oven or (implies_oven and @order.appliance is none and not names_hob)
}

table degrees_at(level: Flame) -> OvenDegrees {
  :low    => 150
  :medium => 180
  :high   => 220
}

// Some verbs only mean something with the words around them.
fn Clause.meaning(self, order: Order) -> Verb {
  is_setting = order.heat is not none or order.appliance is not none
  has_no_food = order.things.is_empty() and order.target is none
  is_about_oven =
    order.appliance == :oven and has_no_food and (@is_oven_the_object or order.verb != :heat)
  drops_oven = @verb_word is "drop" | "bring" and @is_oven_the_object and @is_to_level(order)
  match order.verb {
    :turn | :lift if order.heat == :off => :stop
    :turn | :lift | :heat | :preheat | :lower | :raise if is_about_oven => :preheat
    :preheat => if has_no_food { :preheat } else { :heat }
    // "Reduce in the oven" is about a sauce.
    :reduce if is_about_oven and @is_for_oven and (@is_oven_the_object or @is_heat_the_object) =>
      :preheat
    :reduce if is_about_oven and @is_to_level(order) and not @is_for_oven => :preheat
    :reduce | :add | :boil if is_about_oven and (@is_heat_the_object or drops_oven) => :preheat
    :reduce if @is_heat_the_object or (order.appliance == :hob and has_no_food) => :lower
    :turn if @heard.has(:down) => :lower
    _ if @is_down_to_setting() and order.degrees is not none => :lower
    :turn if @heard.has(:up) => :raise
    :turn if order.target is not none => :add
    :turn | :lift if is_setting => if order.things.is_empty() { :turn } else { :add }
    :turn => :flip
    :bin if order.is_adding or order.target is not none => :add
    :lift if order.target is not none => :add
    else => order.verb
  }
}
