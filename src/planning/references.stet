// Works out what words like "it", "the mixture" and "the other bowl" refer to. In general it's the
// food that fits the words and was handled most recently. Nothing in the bin can be referred to.
import ../dishes { form_of, sauce_in }
import ../doing/kitchen { Kitchen }
import ../doing/ledger { Id, Place, Portion, Step, Vessel, Ware, weight, weight_where }
import ../food { has_change, has_group, is_loose, is_only_medium, is_runny }
import ../liquids
import ../reading/orders { Refusal, Thing, is_pronoun, refusal }
import ../reading/vocabulary { Look, Noun }
import ../reading/words { one }

pub type Memory {
  pub readonly places: List<Place> = [],         // The one that was handled last comes first.
  pub readonly remainder: List<Id> = [],         // What stayed behind when food was last divided.
  pub readonly own_water: Set<Id> = Set(),       // The water whose amount was left to the chef.
  pub readonly covering: (Place, Step)? = none,  // The last instruction that was just to cover.
  pub readonly adding: Step? = none,             // The last one that added food to other food.
  divided: Set<Id> = Set(),                      // What stayed behind at any division.
  last_food: List<Id> = [],
}
  // "It" is never in the bin.
  claim not @places.has(:bin)

pub fn Memory.new() -> Memory { Memory {} }

pub fn Memory.touch(edit self, place: Place) {
  if place == :bin { return }
  @places.retain(each => each != place)
  @places.insert(0, place)
}

pub fn Memory.mention(edit self, ids: [Id]) { @last_food = ids }

// A cook who divides the water has chosen how much there is.
pub fn Memory.leave_behind(edit self, ids: [Id]) {
  @remainder = ids
  @divided.extend(ids)
  @own_water.retain(id => not ids.has(id))
}

// The places that hold what stayed behind when such food was divided.
pub fn Memory.places_of_rest(self, kitchen: Kitchen, noun: Noun) -> Set<Place> {
  // Bread may be a dish, which has no ingredient of that name.
  is_by_name = noun is :ingredient(_) | :group(_) and noun != :ingredient(:bread)
  left = kitchen.ledger.get(@divided.keys()).filter(each => not is_by_name or is_named(noun, each))
  Set.of(left.map(each => each.place))
}

pub fn Memory.note_own_water(edit self, id: Id) { @own_water.add(id) }

pub fn Memory.note_covering(edit self, place: Place, step: Step) { @covering = (place, step) }

pub fn Memory.note_adding(edit self, step: Step) { @adding = step }

// How much comes along with food that's named:
// - `together`: whatever it has been mixed with, as when "the eggs" are poured into a pan.
// - `drained`: the same, but "it" stands for the pieces, and not for what they were cooked in.
// - `picked`: only its seasoning, as when "the chicken" is lifted out of a stew.
// - `exact`: nothing, as when it's chopped.
pub type Grip = together | drained | picked | exact

// Returns the food at the first of `places` that fits, which is empty if there's none.
pub fn Memory.find(self, kitchen: Kitchen, noun: Noun, places: [Place], grip: Grip) -> List<Id> {
  claim if succeeds and not places.has(:bin) { kitchen.ledger.are_outside_bin(result) }

  if noun == :everything {
    return places.filter(place => place != :plate).flat_map(place => kitchen.ledger.ids_at(place))
  }

  ids_at = kitchen.ledger.ids_by_place()
  for is_strict in [true, false] {
    for place in places {
      ids = ids_at.get(place) else continue
      if fits(noun, kitchen.ledger.get(ids), place, kitchen.step, is_strict) {
        return @narrow(kitchen, noun, ids, grip)
      }
    }
  }

  []
}

// Like `find`, but "the chopped onion" has to be chopped. Refuses if the food is out, and isn't.
pub fn Memory.find_as_described(
  self,
  kitchen: Kitchen,
  thing: Thing,
  places: [Place],
  grip: Grip,
) -> List<Id> {
  claim if succeeds and not places.has(:bin) { kitchen.ledger.are_outside_bin(result) }

  latest = @find(kitchen, thing.noun, places, grip)
  if latest.is_empty() or thing.prepared.is_empty() { return latest }
  if is_pronoun(thing.noun) { return all_as_described(kitchen, thing, latest) }

  apt = places.filter(place => {
    contents = kitchen.ledger.at(place)
    named = contents.filter(each => is_named(thing.noun, each))
    (if named.is_empty() { contents } else { named }).any(each => is_as_described(thing, each))
  })

  // A whole onion stays on the board when the chopped one is called for.
  ids = @find(kitchen, thing.noun, apt, grip).filter(id => {
    portion = kitchen.ledger.portions[id]
    is_apart = is_named(thing.noun, portion) and is_loose(portion) and not portion.has(:mixed)
    is_as_described(thing, portion) or not is_apart
  })

  if ids.is_empty() { fail unprepared(thing) }
  ids
}

// Returns `ids`, or refuses if "them, chopped" isn't true of every piece among them.
pub fn all_as_described(kitchen: Kitchen, thing: Thing, ids: [Id]) -> List<Id> {
  others = kitchen.ledger.get(ids).filter(each => not is_as_described(thing, each))
  if others.any(is_loose) or 0 < others.size and others.size == ids.size { fail unprepared(thing) }
  ids
}

pub fn is_as_described(thing: Thing, portion: Portion) -> Bool {
  thing.prepared.all(change => food.is_prepared(portion, change))
}

pub fn unprepared(thing: Thing) -> Refusal {
  state = thing.prepared.map(change => "{change.name}").join(", ")
  name = if is_pronoun(thing.noun) { "food there" } else { thing.words }
  refusal("I have no {state} {name}. That takes an instruction of its own.")
}

pub fn inseparable(name: Str) -> Refusal { refusal("I can't get the {name} back out. Nobody can.") }

// A strict fit anywhere is better than a loose one close at hand.
fn fits(noun: Noun, contents: [Portion], place: Place, last_step: Step, is_strict: Bool) -> Bool {
  is_several = food.totals(contents).size > 1
  match noun {
    :it | :rest | :everything | :ware(_) | :plate | :bin => true
    :them => not is_strict
      or food.is_plural(contents)
      or contents.any(each => each.separated_by == last_step)
    :ingredient(:bread) if form_of(contents) is :bread | :flatbread => true
    :ingredient(_) | :group(_) => contents.any(each => is_named(noun, each))
    :mixture(some(ingredient)) =>
      food.has_ingredient(contents, ingredient) and (is_several or not is_strict)
    :mixture(none) =>
      is_several and (not is_strict or has_change(contents, :mixed) and not is_board(place))
    :dish(:mash) if has_change(contents, :mashed_apart) => true
    :dish(form) => form_of(contents) == form
    :look(look) => looks_like(contents, look, is_strict)
    :dry => contents.all(is_powder)
    :wet => not has_group(contents, :flour)
      and contents.any(each => not is_powder(each) and not is_loose(each))
  }
}

pub fn is_board(place: Place) -> Bool { place is :vessel(Vessel { ware: :board, .. }) }

pub fn is_named(noun: Noun, portion: Portion) -> Bool {
  noun == :ingredient(portion.ingredient)
    or noun == :group(portion.ingredient.group)
    or (noun == :dish(:mash) and portion.has(:mashed_apart))
}

fn is_powder(portion: Portion) -> Bool {
  portion.ingredient.group is :flour | :sugar | :leaven | :seasoning or portion.ingredient == :oats
}

// The cook may call something a sauce or an omelette before it deserves the name.
fn looks_like(contents: [Portion], look: Look, is_strict: Bool) -> Bool {
  form = form_of(contents)
  has_flour = has_group(contents, :flour)
  is_liquid = weight_where(contents, is_runny) * 3 >= weight(contents)
  (strict, loose) = match look {
    :batter => (form == :batter, has_flour)
    :dough => (form == :dough, has_flour)
    :roux => (form == :roux, has_flour)
    :pancake => (form == :pancake, form == :batter)
    :cake => (form is :cake | :brownies | :biscuits, form is :batter | :dough | :pudding)
    :omelette => (form == :omelette, form is :beaten_eggs | :scrambled_eggs)
    :salad => (form == :salad, form == :heap and has_group(contents, :vegetable))

    :soup => (form is :soup | :stew | :curry, is_liquid)
    :sauce => (sauce_in(contents) is not none, is_liquid and food.totals(contents).size > 1)
  }

  if is_strict { strict } else { loose }
}

// Chooses among `ids`, which are all the food in one place.
fn Memory.narrow(self, kitchen: Kitchen, noun: Noun, ids: [Id], grip: Grip) -> List<Id> {
  claim if succeeds {
    every id in result { ids.has(id) }
  }

  portions = kitchen.ledger.portions
  on_board = is_board(portions[ids[0]].place)
  named = match noun {
    :ingredient(_) | :group(_) | :dish(:mash) => ids.filter(id => is_named(noun, portions[id]))
    :it if on_board or grip is :picked | :exact =>
      ids.filter(id => @last_food.has(id) and is_loose(portions[id]))
    :it | :them if grip == :drained and liquids.is_smooth(kitchen.ledger, ids) => []
    :it | :them if grip == :drained =>
      ids.filter(id => food.is_solid(portions[id]) and not is_only_medium([portions[id]]))
    :them if not on_board =>
      ids.filter(id => is_loose(portions[id]) and not portions[id].has(:mixed))
    else => []
  }

  if named.is_empty() or named.size == ids.size { return ids }
  if grip == :exact { return named }

  is_separate = named.all(id => {
    is_loose(portions[id]) and (grip == :picked or not portions[id].has(:mixed))
  })

  if not is_separate and not on_board {
    if grip == :picked
        and noun is :ingredient(_)
        and not is_bulk(kitchen.ledger.get(named), kitchen.ledger.get(ids)) {
      fail inseparable(food.names(kitchen.ledger.get(named)))
    }

    // A mash isn't mixed with the pieces that were left whole beside it.
    is_apart = named.all(id => portions[id].has(:mashed_apart))
    return ids.filter(
      id => not is_apart or not food.is_piece(portions[id]) or portions[id].has(:mixed)
    )
  }

  // Seasoning clings to the food, unless there's other food or liquid for it to stay with.
  others = ids.filter(id => not named.has(id))
  if others.any(id => is_loose(portions[id]) or is_runny(portions[id])) { return named }
  ids.filter(id => named.has(id) or portions[id].ingredient.group == :seasoning)
}

// It makes up so much of its vessel's contents that the cook would call the lot by its name.
pub fn is_bulk(part: [Portion], whole: [Portion]) -> Bool { weight(part) * 2 > weight(whole) }

// Returns the vessel that the words name, or none if they call for a clean one.
pub fn Memory.find_vessel(self, kitchen: Kitchen, thing: Thing, ware: Ware) -> Place? {
  if thing.ordinal is some(number) {
    vessel = Vessel { ware, number }
    if kitchen.stations.has(vessel) { return Place.vessel(vessel) }
    if number == kitchen.count(ware) + 1 { return none }
    fail refusal("There is no {ware.name} {number}.")
  }

  if thing.number is some(count) and (count != one or thing.unit is not none) {
    fail refusal("One {ware.name} at a time.")
  }

  var candidates = @of_ware(ware)
  if thing.covered is some(is_on) {
    candidates.retain(place => kitchen.is_covered(place) == is_on)
    if candidates.is_empty() {
      fail refusal("I have no {if is_on { "covered" } else { "uncovered" }} {thing.words}.")
    }
  }

  match thing.article {
    :another | :more => none
    :other => candidates.get(1) else fail refusal("What other {ware.name}?")
    // "A pan" is a clean one, unless one stands empty or has only fat or water waiting in it.
    :bare if thing.number is not none => candidates.first_where(place => is_ready(kitchen, place))
    else => candidates.first()
  }
}

fn is_ready(kitchen: Kitchen, place: Place) -> Bool {
  contents = kitchen.ledger.at(place)
  contents.is_empty() or (kitchen.station(place).is_heated() and is_only_medium(contents))
}

pub fn Memory.of_ware(self, ware: Ware) -> List<Place> {
  @places.filter(place => place is :vessel(vessel) and vessel.ware == ware)
}
