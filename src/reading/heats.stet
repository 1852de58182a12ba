// Reads all that a clause says about a heat: where it is, how hot, and whether to turn it.
part of clauses

// Tells the "medium" of "2 medium onions" or "2 onions, medium" from that of "fry it on medium".
fn Clause.is_size(self, previous: Role, is_after_noun: Bool, rest: [Text]) -> Bool {
  next = after_filler(rest)
  match terms.find(next) {
    some((:hob, _)) => return false
    some((:oven, size)) => return terms.find(next[size..]) is some((:noun(:ware(_)), _))
    else => {}
  }

  turns_heat = @verb is some(:turn | :lower | :raise)
  if @preposition == :onto and previous == :lead_in and @thing == Thing {} {
    noun = noun_ahead(rest) else return false
    verb = @verb else return not @is_at_verb(previous, next)

    // In "fry on medium onions and garlic", the verb is still waiting for its food.
    lacks_food = @order.things.is_empty() and (turns_heat or methods.method_of(verb) is not none)
    return noun is :ware(_) | :plate or not (is_pronoun(noun) or lacks_food)
  }

  is_counted = @thing.number is some(number) and (number != one or @preposition != :onto)
  is_setting = turns_heat and @order.things.last()?.article == :the  // "Turn the pan medium".
  is_counted or (is_after_noun and not is_setting) or leads_to_noun(next)
}

fn Clause.read_flame(edit self, flame: Flame, rest: [Text]) -> Size {
  @order.heat = :hob(flame)
  @is_to_setting = @preposition_words == "to"
  @drop_description()
  if terms.find(rest) is some((:hob, size)) { size } else { 0 }
}

fn Clause.read_appliance(edit self, appliance: Appliance) {
  @order.appliance = appliance
  @is_oven_the_object = appliance == :oven and @preposition != :into
  if appliance == :hob and @order.things.is_empty() and @preposition is none | some(:up | :down) {
    @is_heat_the_object = true
  }

  is_leaving = @preposition is some(:from | :off)
  if appliance == :oven and not is_leaving { @is_for_oven = true }
  if is_leaving { @order.heat = :off }
  @drop_description()
}

// No oven reaches 301 Celsius, so a bare number above that has to be Fahrenheit.
fn oven_degrees(degrees: Int, scale: [Text]) -> OvenDegrees {
  is_celsius = scale.any(word => word is "c" | "celsius")
  is_fahrenheit =
    scale.any(word => word is "f" | "fahrenheit") or (degrees > 300 and not is_celsius)
  celsius = if is_fahrenheit { (degrees - 32) * 5 / 9 } else { degrees }
  OvenDegrees.of(celsius) else fail refusal("My oven goes from 50 to 300 degrees Celsius.")
}

// A heat can be amended, as in "low to medium" or "200 C (400 F)", until its stage is complete.
fn Clause.fix_heat(edit self) {
  has_length = @order.seconds is not none or @heard.has(:until)
  @has_fixed_heat = has_length and (@order.heat is not none or @order.degrees is not none)
}

// `heat` and `degrees` are what the order had before the last phrase.
fn Clause.refuse_second_heat(self, heat: Heat?, degrees: OvenDegrees?) {
  is_changed = (heat is not none and heat != @order.heat)
    or (degrees is not none and degrees != @order.degrees)
  if @has_fixed_heat and is_changed {
    fail refusal("One heat at a time. The second takes an instruction of its own.")
  }
}

// The order cooks food or puts it on the heat, and doesn't say how hot.
fn Clause.leaves_level_open(self, order: Order) -> Bool {
  if order.heat is not none or order.degrees is not none or order.verb == :steam { return false }
  if @verb_word is "put" | "place" | "set" | "return" | "move" | "transfer" {
    return order.appliance == :hob and @heard.has(:onto) and order.target is none
  }

  // "Leave it on the heat" is carried out like "let it heat", but has no verb of cooking.
  is_waiting = verbs.meanings.get(@verb_word) == :wait
  if is_waiting and order.verb == :heat and @cues.has(:the_heat) { return false }

  is_cooking = methods.method_of(order.verb)?.heat is some(:hob(_) | :oven)
  is_turning = @is_heat_the_object or (order.verb == :reduce and @is_oven_the_object)
  order.verb == :preheat or (is_cooking and not is_turning)
}

// The clause's "low", "medium" or "high" is about the oven, unlike that in "roast it over a low
// flame".
fn Clause.sets_oven(self, order: Order) -> Bool {
  implies_oven = @verb == :bake or (@verb == :preheat and @order.things.is_empty())
  names_hob = order.names_hob or @cues.has(:over)
  @is_for_oven or (implies_oven and @order.appliance is none and not names_hob)
}

table degrees_at(level: Flame) -> OvenDegrees {
  :low    => 150
  :medium => 180
  :high   => 220
}

// It stops a heat, unlike "stop cooking it" or "remove from the oven", which move a vessel.
fn Clause.switches_off(self) -> Bool {
  if @heard.has(:from) { return false }

  @verb == :turn
    or (@is_for_oven and @is_oven_the_object)
    or (@verb == :stop and @order.things.any(thing => thing.noun == :everything))
}

// The order turns up or down whichever heat its food is on, unlike "put it over low heat".
fn Clause.turns_heat(self, order: Order) -> Bool {
  if order.verb == :preheat or order.heat is some(:off | :fridge) { return false }

  match @verb {
    some(:lower | :raise) => true
    _ if @is_down_to_setting() => true
    some(:turn) => @is_heat_the_object or has_level(order) or order.verb is :turn | :lower | :raise
    some(:reduce) => @is_heat_the_object or @is_to_level(order)
    some(:lift) => @is_heat_the_object or (@is_to_level(order) and @verb_word == "set")
    // As in "drop the heat" or "bring the heat down".
    some(:add | :boil) => @is_heat_the_object and not @heard.has(:off)
    else => false
  }
}

fn Clause.is_down(self) -> Bool {
  @verb is some(:lower | :reduce) or @verb_word == "drop" or @heard.has(:down)
}

// As in "bring it down to 160" or "drop it to low".
fn Clause.is_down_to_setting(self) -> Bool {
  @verb is some(:reduce | :lift | :add | :boil) and @is_down() and @is_to_setting
}

fn has_level(order: Order) -> Bool {
  (order.heat is not none or order.degrees is not none) and order.target is none
}

fn Clause.is_to_level(self, order: Order) -> Bool {
  has_level(order) and @cues.has(:to) and not @cues.any(cue => cue is :over | :on | :at)
}
