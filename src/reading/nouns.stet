// Reads the nouns and the words that describe them, and gives each its role in the order.
part of clauses

// What he remembers of the words around the nouns. The next noun's description is `Clause.thing`.
type NounWords {
  fillers: Set<Text> = Set(),  // The filler words since the last noun, comma or "and".
  is_canned: Bool = false,     // The next noun comes in a can, whatever unit it's measured in.
  last_food: Thing? = none,
  is_after_noun: Bool = false,  // Only words that could describe the last noun have followed it.
  is_of_all: Bool = false,      // As in "an onion and a carrot, all chopped".
  is_salted: Bool = false,      // As in "boil it in salted water".
}

// Returns how many words of `rest` it took as well.
fn Clause.read_noun(edit self, noun: Noun, spoken: [Text], rest: [Text]) -> Size {
  if is_food_name(noun) { @refuse_longer_name(spoken, rest) }
  if @cover.lid == :passed { fail lid_and_food() }

  thing = @take_description(noun, spoken)
  if noun.is_container() { return @read_container(thing, rest) }

  @assign_food(thing)
  @remember_food(thing)
  0
}

// Joins the noun to the words that led up to it, and starts afresh for the next.
fn Clause.take_description(edit self, noun: Noun, spoken: [Text]) -> Thing {
  is_passata = replace(edit @nouns.is_canned, false) and noun == :ingredient(:tomato)
  thing = Thing {
    ..replace(edit @thing, Thing {}),
    noun: if is_passata { :ingredient(:passata) } else { noun },
    is_whole: @nouns.fillers.has("whole"),
    is_ground: @nouns.fillers.has("ground"),
    is_receiving: @is_before_receiver(),
    words: spoken.join(" "),
  }

  @nouns.fillers.clear()
  thing
}

// Returns how many words of `rest` it took as well, which is 1 for the number of "bowl 2".
fn Clause.read_container(edit self, take thing: Thing, rest: [Text]) -> Size {
  if thing.prepared.first() is some(change) {
    fail refusal("I have no {change.name} {thing.words}.")
  }

  can_be_numbered = thing.noun is :ware(_) and thing.article == :bare and thing.number is none
  number: Int? = if can_be_numbered { rest.first()?.to_int() } else { none }
  thing.ordinal = thing.ordinal else number

  // In "a boiling pot of water", it's the water that's boiling.
  has_contents = rest.first() == "of"
  if has_contents { @thing.is_boiling = thing.is_boiling }

  @assign_container(thing, has_contents)
  if number is none { 0 } else { 1 }
}

fn Clause.assign_container(edit self, thing: Thing, has_contents: Bool) {
  // The "in" of "stir in a bowl" turns out to lead to a place after all.
  if @preposition is none and @heard.has(:into) { @preposition = :into }

  match @preposition {
    some(:into | :onto) if @verb == :serve and thing.noun is :ware(_) => {
      @order.served_in = @order.served_in else thing

      // "In a bowl of milk" is "in milk".
      if not has_contents { @preposition = none }
    }
    some(:into | :onto) => @aim_at_container(thing)
    some(:from | :off) => @order.source = thing

    // As in "pour the water down the sink".
    some(:down) if thing.noun == :bin and @order.target is none and @order.things.any(is_liquid) =>
      @order.target = thing
    else => @add_object(thing)
  }
}

// In "fry it in butter in a pan", the pan is the target, and the butter has to go there too.
fn Clause.aim_at_container(edit self, container: Thing) {
  earlier = replace(edit @order.target, container) else return
  if earlier.noun.is_container() { fail refusal("One place at a time. Where does it go?") }

  @order.things.push(earlier)
}

fn Clause.assign_food(edit self, thing: Thing) {
  match @preposition {
    // "Fry it in butter and oil" has two targets, which have to end up together anyway.
    some(:into | :onto) if @order.target is none => @order.target = thing
    some(:from | :off) if not @order.things.is_empty() and @order.source is none =>
      @order.source = thing
    // "Remove from the water" leaves out an "it".
    some(:from) if is_liquid(thing) and @verb == :lift and @preposition_words != "out" => {
      @order.things.push(Thing {})
      @order.source = thing
    }
    // In "pour off the water and the oil", the oil is an object too.
    some(:from | :off) if is_liquid(thing) => {
      @order.things.push(thing)
      @preposition = none
    }
    else => @add_object(thing)
  }
}

// A noun after "until" is only the object if he has nothing else to wait for.
fn Clause.add_object(edit self, thing: Thing) {
  is_object = @preposition != :until or (@order.things.is_empty() and @verb == :wait)
  if is_object { @order.things.push(thing) }
}

// Later words may still describe the food, if it has become an object or the target.
fn Clause.remember_food(edit self, thing: Thing) {
  is_target = @order.target == thing
  if not is_target and @order.things.last() != thing { return }

  @nouns.last_food = thing
  @nouns.is_of_all = false
  if not is_target and @preposition != :alongside and not is_pronoun(thing.noun) {
    @order.names_food = true
  }
}

// A plain "mixture" isn't one, so that it can follow any name.
fn is_food_name(noun: Noun) -> Bool {
  noun is :ingredient(_) | :group(_) | :look(_) | :dish(_) | :mixture(some(_))
}

// Food names with nothing between them are one name, and `spoken` is the longest that he knows.
fn Clause.refuse_longer_name(self, spoken: [Text], rest: [Text]) {
  // In "in the butter toast the bread", the second word is the verb.
  if @verb is none and @preposition is not none and verb_at(rest) is not none { return }

  var end = 0
  while terms.find(rest[end..]) is some((:noun(noun), size)) and is_food_name(noun) { end += size }
  if end == 0 { return }

  name = (spoken + rest[..end]).join(" ")
  fail refusal("I don't know what you mean by \"{name}\". A list needs commas or \"and\".")
}

// The "more" of "the extra flour" doesn't undo its "the".
fn Clause.read_article(edit self, article: Article) {
  if @thing.article != :the or article != :more { @thing.article = article }
}

fn Clause.read_rest_of(edit self) {
  @thing.article = :the
  @thing.is_rest = true
}

// Reads the "clean" of "a clean pan".
fn Clause.read_unused(edit self, previous: Role, spoken: [Text], rest: [Text]) {
  if not @is_before_noun(previous, rest) { fail refusal(complaint_about(spoken[0])) }
  @thing.article = :another
}

fn Clause.read_filler(edit self, word: Str) {
  @nouns.fillers.add(word)
  if word == "all" { @nouns.is_of_all = true }
}

fn Clause.read_ordinal(edit self, rest: [Text]) -> Bool {
  position = ["first", "second", "third", "fourth", "fifth"].find(rest[0]) else return false
  if terms.find(rest[1..]) is not some((:noun(:ware(_)), _)) { return false }
  @thing.ordinal = position + 1
  true
}

// A preparation describes the food directly after it, or failing that the food that it follows.
fn Clause.read_preparation(edit self, change: Change, previous: Role, rest: [Text]) {
  // "Until whipped" is met by the action itself.
  if @preposition == :until and previous != :comma { return }

  if @is_after_food(previous, rest) {
    @amend_last_food(food => food.prepared.push_unique(change))
    if @nouns.is_of_all {
      for edit food in @order.things { food.prepared.push_unique(change) }
    }
  } else {
    @thing.prepared.push_unique(change)
  }
}

// The word asks for nothing in "stop boiling" or "get the water boiling".
fn Clause.read_boiling(edit self, previous: Role, rest: [Text]) {
  // As in "boiling, salted water".
  is_before_water = rest.first() == "," and noun_ahead(rest[1..]) == :ingredient(:water)
  if is_before_water or noun_ahead(rest) is not none {
    @thing.is_boiling = true
  } else if @is_after_food(previous, rest) and @nouns.last_food?.article != :the {
    @amend_last_food(food => { food.is_boiling = true })
  }
}

fn Clause.refuse_stray_preparation(self) {
  if @thing.prepared.first() is some(change) {
    fail refusal("What is {change.name}? Say it next to the food.")
  }
}

// The words so far turned out not to describe any food, like the "a" of "a low heat".
fn Clause.drop_description(edit self) {
  @refuse_stray_preparation()
  if @thing.number != one or @thing.unit is not none { @refuse_stray_amount() }
  @thing = Thing {}
}

fn Clause.is_after_food(self, previous: Role, rest: [Text]) -> Bool {
  @nouns.last_food is not none
    and @thing == Thing {}
    and previous is not :lead_in | :conjunction
    and noun_ahead(rest) is none
}

// The food may have become the target since it was heard, or stopped being it.
fn Clause.amend_last_food(edit self, amend: fn(edit Thing)) {
  heard = @nouns.last_food else return
  var food = copy heard
  amend(edit food)
  if @order.target == heard {
    @order.target = food
  } else {
    at = @order.things.find_last_where(each => each == heard) else panic("no food leaves an order")
    @order.things[at] = food
  }

  @nouns.last_food = food
}

// Tells an adjective, as in "take a clean pan", from a verb, as in "clean the pan".
fn Clause.is_before_noun(self, previous: Role, rest: [Text]) -> Bool {
  if @thing.number is not none or @thing.article is :the | :another | :other { return true }
  previous == :lead_in and noun_ahead(rest) is some(noun) and not is_pronoun(noun)
}

// Returns the noun that comes next, if only words that describe it come first.
fn noun_ahead(rest: [Text]) -> Noun? {
  var at = 0
  loop {
    match terms.find(rest[at..]) {
      some((:noun(noun), _)) => return noun
      some((:prepared(_) | :salted | :boiling | :unused | :article(:another), size))
        | some((:filler | :flame(_) | :medium | :preposition(:up), size)) => at += size
      some(_) => return none
      none => at += (try units.find(rest[at..])).1
    }
  }
}

// A list of adjectives may come first, as in "a medium, clean pan".
fn leads_to_noun(rest: [Text]) -> Bool {
  is_list = rest.first() is some("," | "and")
    and terms.find(rest[1..]) is some((term, _))
    and (is_adjective(term) or term == :unused)
  noun_ahead(if is_list { rest[1..] } else { rest }) is some(noun) and not is_pronoun(noun)
}

fn is_adjective(term: Term) -> Bool {
  term is :prepared(_) | :filler | :medium | :salted | :boiling
}

// "Boil it in salted water" calls for salt, but "pour off the salted water" doesn't.
fn Clause.add_salt(self, edit order: Order) {
  is_salted_already = order.pouring != :plain and order.things.all(each => each.article == :the)
  if not @nouns.is_salted or is_salted_already { return }

  if order.things.is_empty() { order.things.push(Thing {}) }
  order.things.push(Thing { noun: :ingredient(:salt), article: :more })
}
