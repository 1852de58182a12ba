// Reads a line of dictation into orders, a clause at a time. Each part reads one subject.
part amounts, covers, endings, heats, mashing, nouns, pouring, prepositions, stirring, times, verbs

import ../doing/kitchen { Flame, Heat, OvenDegrees, Seconds }
import ../doing/ledger { Change }
import ../methods
import ../pantry { Ingredient }
import ./cues { Cue, cues_in }
import ./orders {
  Appliance, Heading, Mashing, Order, Pouring, Refusal, Thing, Turning, cover_and_heat, is_idle,
  is_liquid, is_pronoun, no_degrees, refusal,
}
import ./vocabulary {
  Article, Noun, Preposition, Term, Unit, Verb, ending_words, exactness, goals, lid_positions, lids,
  sign_offs, terms, times, units, verbs,
}
import ./words { BadNumber, Number, one }

// The part that a phrase plays. A `lead_in`, such as a verb or a preposition, calls for a noun.
type Role = lead_in | conjunction | comma | preparation | amount | other

// The state of one clause, partway through its words.
type Clause {
  order: Order = Order {},

  // Its grammar, which every part goes by.
  previous: Role = :other,  // That of the last phrase, not counting filler.
  verb: Verb? = none,
  verb_word: Text = "",
  verb_sense: VerbSense = :plain,
  preposition: Preposition? = none,  // The one that governs the next noun.
  preposition_words: Text = "",
  heard: Set<Preposition> = Set(),  // It only has `into` as the "in" of a verb such as "stir in".
  thing: Thing = Thing {},          // The description so far of the next noun.
  cues: List<Cue> = [],             // It's empty until the clause has ended.

  // What each part has made of its own subject so far.
  nouns: NounWords = NounWords {},
  heat: HeatWords = HeatWords {},
  timing: Timing = Timing {},
  cover: CoverWords = CoverWords {},
  stirring: StirringWords = StirringWords {},
  mashing: Mashing = :plain,  // What its prepositions would say, if the verb is "mash".
}

// Returns the line's orders, of which there may be several, as in "add the flour and stir".
pub fn parse(line: Str) -> List<Order> {
  all = words.split(line)
  brackets = words.bracket_starts(line)
  var orders = List<Order>(), clause = Clause {}, start = 0, at = 0, is_new_sentence = true
  var has_signed_off = false  // The latest sentence has an instruction such as "I'm done".
  while at <= all.size {
    if at < all.size and not clause.ends_before(all[at..]) {
      // "1 hour (30 minutes per side)" isn't an hour and a half.
      if brackets.has(at) and clause.timing.link is :joined(_) { clause.timing.link = :apart }

      (heat, degrees) = (clause.order.heat, clause.order.degrees)
      at += clause.read(all[at..]) catch BadNumber(_) {
        fail refusal("That is not a number that I can cook with.")
      }

      clause.refuse_second_heat(heat, degrees)
      continue
    }

    // The verb decides how the other words are read, so they're all read again.
    if clause.lowers_food(all[start..at]) {
      clause = Clause { verb_sense: :putting }
      at = start
      continue
    }

    if clause.finish(all[start..at]) is some(order) {
      has_signed_off = sign_offs.has(order.said) or (has_signed_off and not is_new_sentence)
      if is_new_sentence { orders.push(order) } else { push_sharing_object(edit orders, order) }
      is_new_sentence = false
      if clause.timing.has_two_sides {
        orders.push(Order { said: order.said, verb: :flip })
        orders.push(Order { ..order, things: [], target: none, heading: :unsaid, source: none })
      }
    }

    if all.get(at) == "?" and has_signed_off { fail stray_ending() }
    if all.get(at) is some(word) and words.is_stop(word) { is_new_sentence = true }
    clause = Clause {}
    at += 1
    start = at
  }

  orders
}

// In "peel and chop 2 potatoes", the potatoes belong to both verbs.
fn push_sharing_object(edit orders: List<Order>, take order: Order) {
  is_preparation =
    order.verb is :separate | :chop | :grate | :mash | :whisk | :boil | :steam | :fry | :bake
  if is_preparation
      and edit orders.last() is some(first)
      and first.verb is :peel | :crack | :chop
      and first.said == first.verb.name {
    first.things = order.things
    order.things =
      order.things.map(thing => Thing { noun: thing.noun, article: :the, words: thing.words })
  }

  orders.push(order)
}

fn Clause.ends_before(self, rest: [Text]) -> Bool {
  if words.is_stop(rest[0]) or rest[0] == "then" { return true }
  if rest[0] is not "and" | "," or @verb is none { return false }

  next = rest[1..]
  if rest[0] == "and" and adds_while_stirring(next) { return true }

  ahead = match terms.find(next) {
    some((:filler | :boiling | :flame(_) | :medium, size)) if next[0] != "warm" => next[size..]
    else => next
  }

  // As in "until it's golden on top and it's done".
  is_awaited =
    @heard.has(:until) and rest[0] == "and" and ahead.first() is some("done" | "finished")
  not is_awaited and not @is_at_goal(next, ahead) and @is_at_verb(:comma, ahead)
}

// Reads the next phrase, and returns how many words it took.
fn Clause.read(edit self, rest: [Text]) -> Size {
  previous = replace(edit @previous, :other)
  if rest[0] is "and" | "," {
    @read_joiner(rest[0], previous, rest[1..])
    return 1
  }

  is_after_noun = replace(edit @nouns.is_after_noun, false)
  if @read_lid(rest) is some(size) { return size }
  if @read_covered(rest) is some(size) {
    @previous = previous
    return size
  }

  if @read_verb(previous, rest) is some(size) {
    @previous = :lead_in
    @stirring.is_recent = false
    return size
  }

  if @read_goal(rest) is some(size) { return size }
  if @read_ordinal(rest) { return 1 }
  is_article = terms.find(rest) is some((:article(_), _))
  if not is_article and words.read_number(rest) is some((number, size)) {
    return size + @read_quantity(number, previous, rest[..size], rest[size..])
  }

  if terms.find(rest) is some((found, size)) {
    is_size = found == :medium and @is_size(previous, is_after_noun, rest[size..])
    term: Term = if is_size { :filler } else { found }
    @nouns.is_after_noun = if term is :noun(noun) {
      not is_pronoun(noun)
    } else {
      is_after_noun and is_adjective(term)
    }

    return size + @read_term(term, previous, rest[..size], rest[size..])
  }

  if is_after_noun and @read_pieces(previous, rest) { return 1 }

  // With any other verb, "white" is likelier to start a name such as "white chocolate".
  if @verb == :separate and rest[0] == "white" {
    return 1 + @read_noun(:ingredient(:white), rest[..1], rest[1..])
  }

  // As in "another minute" or "a generous pinch".
  if times.find(rest) is not none or units.find(rest) is not none {
    size = @read_quantity(@thing.number else one, previous, [], rest)
    if size > 0 { return size }
  }

  fail refusal(complaint_about(rest[0]))
}

fn Clause.read_joiner(edit self, word: Str, previous: Role, rest: [Text]) {
  // Only a list of adjectives, as in "2 chopped, ripe tomatoes", carries on to its noun.
  next = terms.find(rest)?.0
  is_listing = next is some(term) and is_adjective(term)
  if not is_listing { @refuse_stray_preparation() }

  // In "flour 200 g, sugar", the amount isn't the sugar's.
  carries_amount = previous != :amount and (is_listing or next == :unused)
  if @nouns.last_food is not none and not carries_amount { @refuse_stray_amount() }

  @fix_heat()
  @nouns.fillers.clear()
  if @cover.lid == :named { @cover.lid = :passed }
  if word == "," { @stirring.is_recent = false }
  @previous = match (word, previous) {
    (",", _) => :comma
    (_, :preparation) => :preparation  // As in "an onion, sliced and fried".
    else => :conjunction
  }
}

// Returns how many words of `rest` it took as well.
fn Clause.read_term(edit self, term: Term, previous: Role, spoken: [Text], rest: [Text]) -> Size {
  @previous = role_of(term, previous, spoken)
  match term {
    :noun(noun) => return @read_noun(noun, spoken, rest)
    :flame(flame) => return @read_flame(flame, rest)
    :medium => return @read_flame(:medium, rest)
    :stirring => return @read_stirring(spoken, rest)
    :article(article) => @read_article(article)
    :rest_of => @read_rest_of()
    :unused => @read_unused(previous, spoken, rest)
    :prepared(change) => @read_preparation(change, previous, rest)
    :boiling => @read_boiling(previous, rest)
    :salted => @nouns.is_salted = true
    :preposition(preposition) => @read_preposition(preposition, spoken, rest)
    :hob => @read_hob(spoken)
    :oven => @read_oven(rest)
    :fridge => @read_appliance(:fridge)
    :each_side => @timing.has_two_sides = true
    :overnight => @read_time(one, 8 * 3600, rest)
    :filler if spoken.last() == "gently" => @read_gently(rest)
    :filler => @read_filler(spoken[0])
  }

  0
}

fn role_of(term: Term, previous: Role, spoken: [Text]) -> Role {
  match term {
    :article(_) | :rest_of | :unused | :preposition(_) => :lead_in
    :prepared(_) => :preparation
    :filler if spoken.last() is some("of" | "with") => :lead_in
    :filler | :salted | :boiling if previous != :amount => previous
    else => :other
  }
}

fn after_filler(rest: [Text]) -> [Text] {
  var at = 0
  while terms.find(rest[at..]) is some((:filler, size)) { at += size }
  rest[at..]
}

fn complaint_about(word: Str) -> Text {
  match word {
    "dont" | "not" | "no" | "never" | "without" => "Tell me what to do, not what to leave undone."
    "make" | "prepare" => "I take steps, not wishes. Tell me what goes where."
    else => "I don't know what you mean by \"{word}\". Say \"help\" or \"pantry\"."
  }
}

const commas = ascii_set(", ")

// Returns none if the clause has nothing in it but politeness.
fn Clause.finish(edit self, spoken: [Text]) -> Order? {
  said = spoken.join(" ").replace(" ,", ",").trim_chars(commas).trim_suffix(", and")
  if sign_offs.has(said) { return Order { said, verb: :serve } }

  // If several things are wrong, he names the first of them.
  @refuse_stray_ending()
  @refuse_stray_preparation()
  @refuse_stray_amount()
  if @verb is none and @order.things.is_empty() {
    if @order == Order {} { return none }
    fail refusal("And do what? I need a verb.")
  }

  @refuse_two_times()
  @refuse_to_stop_stirring()

  // "Take the lid off" is about no food or heat, so it's kept from the stages that read those.
  if @covering_verb() is some(verb) {
    @refuse_more_than_cover()
    return Order { ..@order, said, verb }
  }

  var order = Order { ..@order, said, verb: @verb else :add }
  @read_cues(edit order, spoken)
  @settle(edit order)
  order
}

// Works out what only the whole clause shows. Each stage needs the ones before it.
fn Clause.settle(self, edit order: Order) {
  // The food, while the verb and the heat are still just what the cook said.
  order.pouring = @pouring(order)
  order.mashing = @way_of_mashing()
  @add_salt(edit order)

  // The verb depends on the level: "turn it" is a flip, but "turn it to 160" isn't.
  @settle_level(edit order)
  order.verb = @meaning(order)

  // Switching and turning go by that verb, and "remove the stock from the heat" pours nothing.
  @settle_dial(edit order)
  if order.verb == :stop { order.pouring = :plain }

  // These depend on the heat that the order has ended up with.
  @aim_finish_at_dish(edit order)
  @refuse_stray_cover(order)
}

fn Clause.read_cues(edit self, edit order: Order, spoken: [Text]) {
  all = cues_in(spoken, [])
  order.names_hob = all.has(:hob)
  order.names_oven = all.has(:oven)
  order.is_preheating = all.has(:preheat)
  order.may_say_where = all.has(:inside)
  if order.target is not none { order.heading = heading_in(all) }

  // The "on" or "off" of a lid, or the "in" of "stirring it in", says nothing about a level of heat
  // or a way of pouring.
  @cues = cues_in(spoken, [@cover.aside, @stirring.aside])
}

fn heading_in(all: [Cue]) -> Heading {
  if all.has(:into) { return :into }
  if all.has(:to) or all.has(:onto) { return :to }
  if all.has(:over) { :over } else { :unsaid }
}
