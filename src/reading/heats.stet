// Reads all that a clause says about a heat: where it is, how hot, and whether to turn it. The
// `read_` methods take the phrases as they come, and the `settle_` ones weigh them up at the end.
part of clauses

// How a clause has spoken of the heat. The level, the degrees and the appliance are in its order.
type HeatWords {
  is_heat_the_object: Bool = false,  // As in "reduce the heat" or "turn down the hob".
  is_oven_the_object: Bool = false,  // The latest appliance is the oven, and came after no "in".
  is_for_oven: Bool = false,         // The oven was named, and not as a place to leave.
  is_ovenware: Bool = false,         // It was named as in "an oven dish".
  is_to_setting: Bool = false,       // A level or degrees came after "to".
  is_gentle: Bool = false,           // "Gently" was said, and not of the stirring.
  is_fixed: Bool = false,            // He has heard a whole stage: a heat, and how long it lasts.
}

// As in "reduce the oven", and unlike "reduce it in the oven" or "take it from the oven".
fn HeatWords.is_about_oven_itself(self) -> Bool { @is_for_oven and @is_oven_the_object }

// Tells the "medium" of "2 medium onions" or "2 onions, medium" from that of "fry it on medium".
fn Clause.is_size(self, previous: Role, is_after_noun: Bool, rest: [Text]) -> Bool {
  next = after_filler(rest)
  match terms.find(next) {
    some((:hob, _)) => return false
    some((:oven, size)) => return terms.find(next[size..]) is some((:noun(:ware(_)), _))
    else => {}
  }

  turns_heat = @verb is some(:turn | :lower | :raise)
  if @preposition == :onto and previous == :lead_in and @thing == Thing {} {
    noun = noun_ahead(rest) else return false
    verb = @verb else return not @is_at_verb(previous, next)

    // In "fry on medium onions and garlic", the verb is still waiting for its food.
    lacks_food = @order.things.is_empty() and (turns_heat or methods.method_of(verb) is not none)
    return noun is :ware(_) | :plate or not (is_pronoun(noun) or lacks_food)
  }

  is_counted = @thing.number is some(number) and (number != one or @preposition != :onto)
  is_setting = turns_heat and @order.things.last()?.article == :the  // "Turn the pan medium".
  is_counted or (is_after_noun and not is_setting) or leads_to_noun(next)
}

// Returns how many words of `rest` it took as well.
fn Clause.read_flame(edit self, flame: Flame, rest: [Text]) -> Size {
  @order.heat = :hob(flame)
  @heat.is_to_setting = @preposition_words == "to"
  @drop_description()
  if terms.find(rest) is some((:hob, size)) { size } else { 0 }
}

fn Clause.read_gently(edit self, rest: [Text]) {
  is_of_stirring = @stirring.is_recent or terms.find(rest) is some((:stirring, _))
  if not is_of_stirring { @heat.is_gentle = true }
}

// Returns how many words of `rest` it took as well, or none if `number` isn't degrees.
fn Clause.read_degrees(edit self, number: Number, rest: [Text]) -> Size? {
  scale = rest.find_where(word => word is not "degrees" | "c" | "celsius" | "f" | "fahrenheit")
    else rest.size
  if scale == 0 and not (@preposition == :onto and @counts_nothing(rest)) { return none }

  @order.degrees = oven_degrees(number / one, rest[..scale])
  @heat.is_to_setting = @preposition_words == "to"
  scale
}

// `rest` follows a number, as the "for an hour" of "bake at 200 for an hour" does.
fn Clause.counts_nothing(self, rest: [Text]) -> Bool {
  rest.is_empty()
    or words.is_stop(rest[0])
    or rest[0] is "," | "for" | "and" | "then" | "until" | "till" | "overnight"
    or in_passing(rest) is not none
    or ((@heat.is_for_oven or @verb == :bake) and rest[0] is "in" | "on")
    or (@heat.is_heat_the_object and terms.find(rest) is some((:preposition(_), _)))
}

// No oven reaches 301 Celsius, so a bare number above that has to be Fahrenheit.
fn oven_degrees(degrees: Int, scale: [Text]) -> OvenDegrees {
  is_celsius = scale.any(word => word is "c" | "celsius")
  is_fahrenheit =
    scale.any(word => word is "f" | "fahrenheit") or (degrees > 300 and not is_celsius)
  celsius = if is_fahrenheit { (degrees - 32) * 5 / 9 } else { degrees }
  OvenDegrees.of(celsius) else fail refusal("My oven goes from 50 to 300 degrees Celsius.")
}

fn Clause.read_hob(edit self, spoken: [Text]) {
  // "Reduce the soup temperature" is about the heat, though food comes first.
  may_be_object = @order.things.is_empty() or spoken[0] == "temperature"
  if may_be_object and @preposition is none | some(:up | :down) { @heat.is_heat_the_object = true }
  @read_appliance(:hob)
}

fn Clause.read_oven(edit self, rest: [Text]) {
  @read_appliance(:oven)
  @heat.is_ovenware = terms.find(rest) is some((:noun(:ware(_)), _))
}

fn Clause.read_appliance(edit self, appliance: Appliance) {
  @order.appliance = appliance
  @heat.is_oven_the_object = appliance == :oven and @preposition != :into

  is_leaving = @preposition is some(:from | :off)
  if appliance == :oven and not is_leaving { @heat.is_for_oven = true }
  if is_leaving { @order.heat = :off }
  @drop_description()
}

// A heat can be amended, as in "low to medium" or "200 C (400 F)", until its stage is complete.
fn Clause.fix_heat(edit self) {
  has_length = @order.seconds is not none or @heard.has(:until)
  @heat.is_fixed = has_length and (@order.heat is not none or @order.degrees is not none)
}

// `heat` and `degrees` are what the order had before the last phrase.
fn Clause.refuse_second_heat(self, heat: Heat?, degrees: OvenDegrees?) {
  is_changed = (heat is not none and heat != @order.heat)
    or (degrees is not none and degrees != @order.degrees)
  if @heat.is_fixed and is_changed {
    fail refusal("One heat at a time. The second takes an instruction of its own.")
  }
}

// Settles how hot it's to be, going by the verb as it was said.
fn Clause.settle_level(self, edit order: Order) {
  if order.verb is :turn | :lift and @heard.has(:off) and order.source is none { order.heat = :off }
  if order.verb == :serve and @heat.is_ovenware { order.appliance = none }

  // "Gently" gives a level, a level may stand for degrees, and degrees mean the oven.
  if @heat.is_gentle and @leaves_level_open(order) { order.heat = :hob(:low) }
  if order.heat is some(:hob(level)) and @is_level_for_oven(order) {
    order.degrees = order.degrees else degrees_at(level)
    order.heat = none
  }

  if order.degrees is not none { order.appliance = :oven }
}

// The order cooks food or puts it on the heat, and doesn't say how hot.
fn Clause.leaves_level_open(self, order: Order) -> Bool {
  if order.heat is not none or order.degrees is not none or order.verb == :steam { return false }
  if @verb_word is "put" | "place" | "set" | "return" | "move" | "transfer" {
    return order.appliance == :hob and @heard.has(:onto) and order.target is none
  }

  // "Leave it on the heat" is carried out like "let it heat", but has no verb of cooking.
  is_waiting = verbs.meanings.get(@verb_word) == :wait
  if is_waiting and order.verb == :heat and @cues.has(:the_heat) { return false }

  is_cooking = methods.method_of(order.verb)?.heat is some(:hob(_) | :oven)
  is_turning = @heat.is_heat_the_object or (order.verb == :reduce and @heat.is_oven_the_object)
  order.verb == :preheat or (is_cooking and not is_turning)
}

// The clause's "low", "medium" or "high" is about the oven, unlike that in "roast it over a low
// flame".
fn Clause.is_level_for_oven(self, order: Order) -> Bool {
  implies_oven = @verb == :bake or (@verb == :preheat and @order.things.is_empty())
  names_hob = order.names_hob or @cues.has(:over)
  @heat.is_for_oven or (implies_oven and @order.appliance is none and not names_hob)
}

table degrees_at(level: Flame) -> OvenDegrees {
  :low    => 150
  :medium => 180
  :high   => 220
}

// Returns the verb that the order really has, if it stops, sets or turns a heat.
fn Clause.verb_for_heat(self, order: Order) -> Verb? {
  has_no_food = order.things.is_empty() and order.target is none
  is_about_oven =
    order.appliance == :oven and has_no_food and (@heat.is_oven_the_object or order.verb != :heat)
  drops_oven = @verb_word is "drop" | "bring" and @heat.is_oven_the_object and @is_to_level(order)
  match order.verb {
    :turn | :lift if order.heat == :off => :stop
    :turn | :lift | :heat | :preheat | :lower | :raise if is_about_oven => :preheat
    :preheat => if has_no_food { :preheat } else { :heat }
    // "Reduce in the oven" is about a sauce.
    :reduce
      if is_about_oven
        and @heat.is_for_oven
        and (@heat.is_oven_the_object or @heat.is_heat_the_object) => :preheat
    :reduce if is_about_oven and @is_to_level(order) and not @heat.is_for_oven => :preheat
    :reduce | :add | :boil if is_about_oven and (@heat.is_heat_the_object or drops_oven) => :preheat
    :reduce if @heat.is_heat_the_object or (order.appliance == :hob and has_no_food) => :lower
    :turn if @heard.has(:down) => :lower
    _ if @is_down_to_setting() and order.degrees is not none => :lower
    :turn if @heard.has(:up) => :raise
    else => none
  }
}

// Settles what's switched or turned, going by the verb as it's meant.
fn Clause.settle_dial(self, edit order: Order) {
  if order.verb == :stop {
    order.heat = :off
    order.is_switching_off = @switches_off()
  }

  order.is_switching_on = @verb == :turn and order.verb == :flip and @preposition_words == "on"
  order.leaves_in_oven = @verb_sense == :idle and @heat.is_for_oven and order.degrees is none
  @refuse_missing_setting(order)
  order.turning = @turning(order)

  // This comes last, since all of the above need to know whether the cook gave a heat.
  order.heat = order.heat else usual_heat(order)
}

// It stops a heat, unlike "stop cooking it" or "remove from the oven", which move a vessel.
fn Clause.switches_off(self) -> Bool {
  if @heard.has(:from) { return false }

  @verb == :turn
    or @heat.is_about_oven_itself()
    or (@verb == :stop and @order.things.any(thing => thing.noun == :everything))
}

fn Clause.refuse_missing_setting(self, order: Order) {
  if order.verb == :preheat and @is_nudge() and order.degrees is none { fail no_degrees() }

  // "Take the temperature" mustn't light the hob.
  is_setting = order.heat is not none or order.degrees is not none or @is_nudge()
  if @cues.has(:temperature) and not is_setting { fail refusal(complaint_about("temperature")) }
}

// It asks for more heat or for less.
fn Clause.is_nudge(self) -> Bool {
  @verb is some(:lower | :raise | :reduce) or @heard.has(:up) or @heard.has(:down)
}

fn Clause.turning(self, order: Order) -> Turning? {
  if not @turns_heat(order) { return none }

  Turning {
    oven_degrees: order.degrees
      else if order.heat is some(:hob(level)) { degrees_at(level) } else { none },
    is_down: @is_down(),
    sets_oven: (@heat.is_heat_the_object or @is_nudge() or @is_down())
      and order.degrees is not none,
  }
}

// The order turns up or down whichever heat its food is on, unlike "put it over low heat".
fn Clause.turns_heat(self, order: Order) -> Bool {
  if order.verb == :preheat or order.heat is some(:off | :fridge) { return false }

  match @verb {
    some(:lower | :raise) => true
    _ if @is_down_to_setting() => true
    some(:turn) =>
      @heat.is_heat_the_object or has_level(order) or order.verb is :turn | :lower | :raise
    some(:reduce) => @heat.is_heat_the_object or @is_to_level(order)
    some(:lift) => @heat.is_heat_the_object or (@is_to_level(order) and @verb_word == "set")
    // As in "drop the heat" or "bring the heat down".
    some(:add | :boil) => @heat.is_heat_the_object and not @heard.has(:off)
    else => false
  }
}

fn Clause.is_down(self) -> Bool {
  @verb is some(:lower | :reduce) or @verb_word == "drop" or @heard.has(:down)
}

// As in "bring it down to 160" or "drop it to low".
fn Clause.is_down_to_setting(self) -> Bool {
  @verb is some(:reduce | :lift | :add | :boil) and @is_down() and @heat.is_to_setting
}

fn has_level(order: Order) -> Bool {
  (order.heat is not none or order.degrees is not none) and order.target is none
}

fn Clause.is_to_level(self, order: Order) -> Bool {
  has_level(order) and @cues.has(:to) and not @cues.any(cue => cue is :over | :on | :at)
}

// The heat for an order that only names its appliance.
fn usual_heat(order: Order) -> Heat? {
  match order.appliance {
    some(:oven) => :oven
    some(:fridge) => :fridge
    some(:hob) if order.verb is :add | :turn => :hob(:medium)
    else => none
  }
}
