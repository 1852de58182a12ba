// Reads the words about lids and other covers.
part of clauses

// How far the clause has come with a cover that its verb handles, as in "remove the foil".
type Lid =
  | unnamed
  | named
  | passed  // A comma or an "and" has come since, so a noun now would be a second job.

type CoverWords {
  lid: Lid = :unnamed,
  // The latest cover that was mentioned in passing, as in "with the lid on".
  aside: List<Text> = [],
}

// Reads the cover that the verb handles, and returns how many words that took.
fn Clause.read_lid(edit self, rest: [Text]) -> Size? {
  is_covering = @verb_word == "cover" or @cover.lid != :unnamed
  if is_covering and lids.find(rest) is some((:manner, size)) { return size }

  is_means = @verb_word is "cover" | "top" and rest[0] is "with" | "in"
  if not is_means and not @awaits_lid() { return none }

  start = if is_means { 1 } else { 0 }
  size = try lid_size(rest[start..])
  if @cover.lid == :unnamed { @cover.lid = :named }
  start + size
}

// A cover could be the verb's object here, as it isn't in "put it on foil" or "add water to cover".
fn Clause.awaits_lid(self) -> Bool {
  if @thing != Thing {} or not @order.things.is_empty() { return false }

  match @verb_word {
    "put" => @preposition is none or @preposition_words == "on"
    "place" | "lay" | "add" | "return" => @preposition is none
    "take" | "remove" | "lift" | "pull" => @preposition is none | some(:off)
    else => false
  }
}

// The count of words in the cover that `rest` begins with, as in "a clean tea towel".
fn lid_size(rest: [Text]) -> Size? {
  var at = 0
  loop {
    (word, size) = try lids.find(rest[at..])
    at += size
    if word == :name { return at }
  }
}

fn Clause.refuse_more_than_cover(self) {
  if @order.heat is not none or @order.degrees is not none { fail cover_and_heat() }
  if @order.covered is not none { fail on_or_off() }
}

// Returns none unless the clause is just about a cover.
fn Clause.covering_verb(self) -> Verb? {
  if @verb == :uncover { return @verb }
  if @verb_word == "cover" and not @covers_with_food() { return :cover }
  if @cover.lid == :unnamed { return none }
  if @heard.has(:alongside) or @verb_word == "cover" { fail lid_and_food() }

  is_off = @heard.has(:off) or @heard.has(:from)
  if @verb == :lift and (is_off or @verb_word is "remove" | "lift") { return :uncover }

  is_on = @heard.has(:onto)
    or (not @order.is_adding
      and (@verb_word is "add" | "top" | "return" or @nouns.fillers.has("back")))
  if @verb == :add and is_on and not is_off { return :cover }

  fail on_or_off()
}

fn on_or_off() -> Refusal { refusal("A cover goes on or comes off. Which is it?") }

fn lid_and_food() -> Refusal {
  refusal("One thing at a time. The cover is one instruction, and the food is another.")
}

// As in "cover with water" or "cover the chicken in flour", unlike "cover the rice in the pot".
fn Clause.covers_with_food(self) -> Bool {
  things = @order.things
  is_in_food = @order.target is some(target)
    and (not target.noun.is_container() or things.size > 1 and @order.is_adding)
  @heard.has(:alongside) or (not things.is_empty() and (is_in_food or @heard.has(:into)))
}

// Reads "covered", "with the lid off" or the like, and returns how many words that took.
fn Clause.read_covered(edit self, rest: [Text]) -> Size? {
  is_left = @verb_word == "leave"
    and @order.things.is_empty()
    and @preposition is none
    and @thing == Thing {}
  (is_on, size) = try (in_passing(rest) else if is_left { lid_position(rest) } else { none })
  if @thing.article == :the and noun_ahead(rest[size..]) is some(:ware(_)) {
    @thing.covered = is_on
    return size
  }

  if @order.covered is some(was_on) and was_on != is_on { fail on_or_off() }
  @order.covered = is_on
  @cover.aside = rest[..size]
  size
}

// Returns whether the words that `rest` begins with ask for a cover, and how many they are.
fn in_passing(rest: [Text]) -> (Bool, Size)? {
  match rest {
    ["uncovered", ..] => (false, 1)
    ["covered", "with" | "in", ..] if lid_size(rest[2..]) is some(size) => (true, 2 + size)
    // "Covered with cheese" isn't about a lid, but "covered in the oven" is.
    ["covered", "with" | "in", ..] if names_food_first(rest[2..]) => none
    ["covered", ..] => (true, 1)
    ["tightly" | "loosely", "covered", ..] =>
      in_passing(rest[1..]).map(((is_on, size)) => (is_on, 1 + size))
    ["with", ..] => lid_position(rest[1..]).map(((is_on, size)) => (is_on, 1 + size))
    else => none
  }
}

// As in "the lid off". A cover is on unless the words say otherwise.
fn lid_position(rest: [Text]) -> (Bool, Size)? {
  size = try lid_size(rest)
  (is_on, more) = lid_positions.find(rest[size..]) else (true, 0)
  (is_on, size + more)
}

fn names_food_first(rest: [Text]) -> Bool {
  for at in 0..rest.size {
    match terms.find(rest[at..])?.0 {
      some(:noun(noun)) => return not noun.is_container()
      some(:hob | :oven | :fridge | :preposition(_)) => return false
      else => {}
    }
  }

  false
}

fn Clause.refuse_stray_cover(self, order: Order) {
  if order.covered is not none and not @can_be_covered(order) { fail lid_and_food() }
}

// The order cooks, leaves, rests, cools, chills or proves food, in whatever words.
fn Clause.can_be_covered(self, order: Order) -> Bool {
  match order.verb {
    :wait | :rest | :lower | :raise => true
    :add | :turn => order.heat is some(:hob(_) | :oven | :fridge)
    :lift => @heard.has(:aside)
    else => methods.method_of(order.verb) is not none
  }
}
