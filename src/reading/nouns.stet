// Reads the nouns and the words that describe them, and gives each its role in the order.
part of clauses

fn Clause.read_noun(edit self, noun: Noun, spoken: [Text], rest: [Text]) -> Size {
  if is_food_name(noun) { @refuse_longer_name(spoken, rest) }
  if @is_past_lid { fail lid_and_food() }

  var thing = Thing {
    ..replace(edit @thing, Thing {}),
    noun,
    is_whole: @fillers.has("whole"),
    is_ground: @fillers.has("ground"),
    is_receiving: @is_before_receiver(),
    words: spoken.join(" "),
  }

  @fillers.clear()
  is_canned = replace(edit @is_canned, false)
  if noun == :ingredient(:tomato) and is_canned { thing.noun = :ingredient(:passata) }

  var size = 0
  if noun is :ware(_) and thing.article == :bare and thing.number is none {
    thing.ordinal = thing.ordinal else rest.first()?.to_int()
    if rest.first()?.to_int() is not none { size = 1 }
  }

  is_container = noun.is_container()
  if is_container and thing.prepared.first() is some(change) {
    fail refusal("I have no {change.name} {thing.words}.")
  }

  // In "a boiling pot of water", it's the water that's boiling.
  if is_container and rest.first() == "of" { @thing.is_boiling = thing.is_boiling }
  if is_container and @preposition is none and @heard.has(:into) { @preposition = :into }
  match @preposition {
    some(:into | :onto) if @verb == :serve and noun is :ware(_) => {
      @order.served_in = @order.served_in else thing

      // "In a bowl of milk" is "in milk".
      if rest.first() != "of" { @preposition = none }
    }
    // "Fry it in butter and oil" has two targets, which have to end up together anyway.
    some(:into | :onto) if @order.target is none => @order.target = thing
    some(:into | :onto) if is_container => {
      if @order.target is some(earlier) and earlier.noun.is_container() {
        fail refusal("One place at a time. Where does it go?")
      }

      if replace(edit @order.target, thing) is some(earlier) { @order.things.push(earlier) }
    }
    some(:from | :off) if is_container or not @order.things.is_empty() and @order.source is none =>
      @order.source = thing
    // "Remove from the water" leaves out an "it".
    some(:from) if is_liquid(thing) and @verb == :lift and @preposition_words != "out" => {
      @order.things.push(Thing {})
      @order.source = thing
    }
    // In "pour off the water and the oil", the oil is an object too.
    some(:from | :off) if is_liquid(thing) => {
      @order.things.push(thing)
      @preposition = none
    }
    some(:down) if noun == :bin and @order.target is none and @order.things.any(is_liquid) =>
      @order.target = thing
    some(:until) => if @order.things.is_empty() and @verb == :wait { @order.things.push(thing) }
    else => @order.things.push(thing)
  }

  if not is_container and (@order.target == thing or @order.things.last() == thing) {
    @last_food = thing
    @is_of_all = false
    is_object = @order.target != thing and @preposition != :alongside
    if is_object and not is_pronoun(noun) { @order.names_food = true }
  }

  size
}

// A plain "mixture" isn't one, so that it can follow any name.
fn is_food_name(noun: Noun) -> Bool {
  noun is :ingredient(_) | :group(_) | :look(_) | :dish(_) | :mixture(some(_))
}

// Food names with nothing between them are one name, and `spoken` is the longest that he knows.
fn Clause.refuse_longer_name(self, spoken: [Text], rest: [Text]) {
  // In "in the butter toast the bread", the second word is the verb.
  if @verb is none and @preposition is not none and verb_at(rest) is not none { return }

  var end = 0
  while terms.find(rest[end..]) is some((:noun(noun), size)) and is_food_name(noun) { end += size }
  if end == 0 { return }

  name = (spoken + rest[..end]).join(" ")
  fail refusal("I don't know what you mean by \"{name}\". A list needs commas or \"and\".")
}

fn Clause.read_ordinal(edit self, rest: [Text]) -> Bool {
  position = ["first", "second", "third", "fourth", "fifth"].find(rest[0]) else return false
  if terms.find(rest[1..]) is not some((:noun(:ware(_)), _)) { return false }
  @thing.ordinal = position + 1
  true
}

// A preparation describes the food directly after it, or failing that the food that it follows.
fn Clause.read_preparation(edit self, change: Change, previous: Role, rest: [Text]) {
  // "Until whipped" is met by the action itself.
  if @preposition == :until and previous != :comma { return }

  if @is_after_food(previous, rest) {
    @amend_last_food(food => food.prepared.push_unique(change))
    if @is_of_all {
      for edit food in @order.things { food.prepared.push_unique(change) }
    }
  } else {
    @thing.prepared.push_unique(change)
  }
}

// The word asks for nothing in "stop boiling" or "get the water boiling".
fn Clause.read_boiling(edit self, previous: Role, rest: [Text]) {
  // As in "boiling, salted water".
  is_before_water = rest.first() == "," and noun_ahead(rest[1..]) == :ingredient(:water)
  if is_before_water or noun_ahead(rest) is not none {
    @thing.is_boiling = true
  } else if @is_after_food(previous, rest) and @last_food?.article != :the {
    @amend_last_food(food => { food.is_boiling = true })
  }
}

fn Clause.refuse_stray_preparation(self) {
  if @thing.prepared.first() is some(change) {
    fail refusal("What is {change.name}? Say it next to the food.")
  }
}

// The words so far turned out not to describe any food, like the "a" of "a low heat".
fn Clause.drop_description(edit self) {
  @refuse_stray_preparation()
  if @thing.number != one or @thing.unit is not none { @refuse_stray_amount() }
  @thing = Thing {}
}

fn Clause.is_after_food(self, previous: Role, rest: [Text]) -> Bool {
  @last_food is not none
    and @thing == Thing {}
    and previous is not :lead_in | :conjunction
    and noun_ahead(rest) is none
}

// The food may have become the target since it was heard, or stopped being it.
fn Clause.amend_last_food(edit self, amend: fn(edit Thing)) {
  heard = @last_food else return
  var food = copy heard
  amend(edit food)
  if @order.target == heard {
    @order.target = food
  } else {
    at = @order.things.find_last_where(each => each == heard) else panic("no food leaves an order")
    @order.things[at] = food
  }

  @last_food = food
}

// Tells an adjective, as in "take a clean pan", from a verb, as in "clean the pan".
fn Clause.is_before_noun(self, previous: Role, rest: [Text]) -> Bool {
  if @thing.number is not none or @thing.article is :the | :another | :other { return true }
  previous == :lead_in and noun_ahead(rest) is some(noun) and not is_pronoun(noun)
}

// Returns the noun that comes next, if only words that describe it come first.
fn noun_ahead(rest: [Text]) -> Noun? {
  var at = 0
  loop {
    match terms.find(rest[at..]) {
      some((:noun(noun), _)) => return noun
      some((:prepared(_) | :salted | :boiling | :unused | :article(:another), size))
        | some((:filler | :flame(_) | :medium | :preposition(:up), size)) => at += size
      some(_) => return none
      none => at += (try units.find(rest[at..])).1
    }
  }
}

// A list of adjectives may come first, as in "a medium, clean pan".
fn leads_to_noun(rest: [Text]) -> Bool {
  is_list = rest.first() is some("," | "and")
    and terms.find(rest[1..]) is some((term, _))
    and (is_adjective(term) or term == :unused)
  noun_ahead(if is_list { rest[1..] } else { rest }) is some(noun) and not is_pronoun(noun)
}

fn is_adjective(term: Term) -> Bool {
  term is :prepared(_) | :filler | :medium | :salted | :boiling
}
