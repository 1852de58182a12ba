// Tells a liquid, and what has dissolved in it, from the food that's sitting in it.
import ./dishes { form_of, sauce_in }
import ./doing/ledger { Id, Ledger, Place, Portion, weight, weight_where }
import ./food { can_drain, has_change, holds_together, is_loose, weight_of }
import ./pantry { Ingredient }

// Only a `free` liquid can be taken off the other food.
pub type State =
  | free
  | combined  // It's part of a batter, a dough or a sauce.
  | diluted   // It's a small part of other liquid, like the vinegar in a stew.
  | dried

// One liquid in one place. `ids` is all that would pour out with it.
pub data Pool { place: Place, state: State, ids: List<Id>, has_pieces: Bool }

pub spec fn Pool.can_be_taken(self, ledger: Ledger) -> Bool {
  @place != :bin and ledger.are_outside_bin(@ids) and food.has_no_solids(ledger.portions, @ids)
}

// It's a liquid, or is once it has melted.
pub fn can_pour(ingredient: Ingredient) -> Bool {
  ingredient.group.is_liquid or ingredient is :oil | :butter | :honey | :soy_sauce
}

// `ids` are all the food in one place. Returns none if the liquid isn't among them.
pub fn pool_of(ledger: Ledger, ids: [Id], liquid: Ingredient) -> Pool? {
  claim if ledger.are_outside_bin(ids) and result is some(pool) { pool.can_be_taken(ledger) }

  contents = ledger.get(ids)
  named =
    contents.filter(each => each.ingredient == liquid and (liquid != :butter or each.has(:melted)))
  place = (try named.first()).place
  poured = poured_with(ledger.portions, ids, liquid)
  state = state_of(named, ledger.get(poured), contents)
  Pool { place, state, ids: poured, has_pieces: has_pieces(contents) }
}

fn poured_with(portions: [Portion], ids: [Id], liquid: Ingredient) -> List<Id> {
  // No piece of food, whole egg, dough or batter ever pours out with a liquid.
  claim every id in result { not food.is_solid_by_name(portions[id]) }
  claim every id in result {
    not portions[id].has(:bound)
      and (not portions[id].ingredient.group.is_piece or portions[id].has(:melted))
      and (portions[id].ingredient.group != :egg or portions[id].has(:beaten))
  }

  ids.filter(id => pours_with(portions[id], liquid))
}

// Fats run together, and nothing else dissolves in them.
fn pours_with(portion: Portion, liquid: Ingredient) -> Bool {
  if is_held(portion) or is_loose(portion) or portion.has(:dried) { return false }

  ingredient = portion.ingredient
  if liquid.group == :fat {
    return ingredient == :oil or (ingredient == :butter and portion.has(:melted))
  }

  match ingredient.group {
    :fat => false
    :seasoning => ingredient is :salt | :soy_sauce | :vanilla | :mustard | :cocoa
    :egg => portion.has(:beaten) and not portion.has(:cooked)
    :sugar | :dairy | :broth | :acid => true
    else => portion.has(:mixed)
  }
}

// It's watery liquid, even if that's whipped, or is dissolved in some.
pub fn boils_over(portion: Portion) -> Bool { can_drain(portion) or pours_with(portion, :water) }

fn is_held(portion: Portion) -> Bool {
  portion.has(:bound) or portion.has(:emulsified) or portion.has(:whipped)
}

fn state_of(named: [Portion], poured: [Portion], contents: [Portion]) -> State {
  left = named.filter(each => not is_held(each) and not each.has(:dried))
  if left.is_empty() {
    return if named.any(is_held) { :combined } else { :dried }
  }

  // An emulsion takes in nothing more until it's whisked again.
  unwhisked = contents.filter(each => not each.has(:emulsified))
  is_sauce = sauce_in(unwhisked) is not none or has_change(contents, :thickened)

  // A thin batter or a roux isn't bound. The flour on fried chicken makes neither.
  is_fat = left[0].ingredient.group == :fat
  flour = weight_of(contents.filter(each => each.has(:mixed) and not holds_together(each)), :flour)
  is_floury = has_change(left, :mixed)
    and flour * 40 >= weight(left)
    and not (is_fat and has_pieces(contents))
  if is_sauce or is_floury or is_raw_custard(left, contents) { return :combined }

  if weight(left) * 3 < weight_where(poured, can_drain) { :diluted } else { :free }
}

// `liquid` is milk or cream that has been mixed with raw egg.
fn is_raw_custard(liquid: [Portion], contents: [Portion]) -> Bool {
  liquid.any(each => each.ingredient.group == :dairy and each.has(:mixed))
    and contents.any(each => each.has(:beaten) and each.has(:mixed) and not each.has(:cooked))
}

// Dumplings and poached eggs are pieces too, and mashed food isn't.
fn has_pieces(contents: [Portion]) -> Bool {
  form_of(contents.filter(holds_together)) == :dough or contents.any(each => {
    is_setting = each.progress.cooking > 0
    if holds_together(each) { return is_setting }
    if is_loose(each) { return not each.has(:mashed) }
    each.ingredient.group == :egg and (each.has(:cooked) or (is_setting and not each.has(:beaten)))
  })
}

// The liquid that's part of a sauce, a foam or a thin batter, where `ids` are all the food in one
// place. What's bound in a dough or a batter is left out, since it can't drain.
pub fn sauce_liquid(ledger: Ledger, ids: [Id]) -> List<Portion> {
  contents = ledger.get(ids)
  liquid = contents.filter(
    each => can_pour(each.ingredient) and not each.has(:bound) and not each.has(:dried)
  )
  totals = food.totals(liquid)
  states =
    Map.of(totals.keys(), ingredient => (ingredient, pool_of(ledger, ids, ingredient)?.state))

  // A little flour is enough to hold a dash of vinegar, but not the water around it.
  least = if states.any((_, state) => state == :free) {
    weight_where(contents, can_drain) / 3
  } else {
    0
  }

  combined =
    totals.filter((ingredient, amount) => states.get(ingredient) == :combined and amount >= least)
  liquid.filter(each => is_held(each) or combined.has(each.ingredient))
}

// All the food in one place is a sauce or a blended soup, with no pieces to strain out of it.
pub fn is_smooth(ledger: Ledger, ids: [Id]) -> Bool {
  contents = ledger.get(ids)
  if contents.any(stays_in_sieve) { return false }

  is_blended(contents) or not sauce_liquid(ledger, ids).is_empty()
}

// It's a blended soup or a smoothie. Peas don't stop it being one, and crushed garlic doesn't make
// one of a pot of pasta.
pub fn is_blended(contents: [Portion]) -> Bool {
  mashed = weight_where(contents, each => each.has(:mashed))
  mashed > 0
    and mashed * 2 >= weight_where(contents, stays_in_sieve)
    and contents.any(each => can_drain(each) and each.has(:mixed))
    and form_of(contents) != :mash
}

// Flour or egg that has thickened a sauce is part of it, unlike a dumpling or a poached egg.
fn stays_in_sieve(portion: Portion) -> Bool {
  group = portion.ingredient.group
  if portion.has(:mashed) or portion.has(:melted) { return false }
  if group.is_piece { return true }
  if portion.has(:thickened) or portion.has(:emulsified) { return false }

  match group {
    :flour => holds_together(portion)
    :egg => portion.has(:cooked) or not portion.has(:beaten)
    else => false
  }
}
