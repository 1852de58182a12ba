// Questions about portions of food that the kitchen, the chef and the recipe all ask.
import ./doing/ledger { Change, Id, Portion, weight_where }
import ./pantry { Group, Ingredient }
import ./prose

pub fn is_cut(portion: Portion) -> Bool {
  portion.has(:chopped) or portion.has(:grated) or portion.has(:mashed)
}

pub fn is_joint(portion: Portion) -> Bool { portion.is_whole and not is_cut(portion) }

// It's solid enough to chop or grate.
pub fn can_cut(portion: Portion) -> Bool {
  is_soft = portion.ingredient is :parsley | :basil | :thyme | :chilli | :butter
  is_loose(portion) or (is_soft and not portion.has(:melted) and not portion.has(:bound))
}

// It's the flour or egg that holds a cooked dough, batter or omelette in one piece.
pub fn can_slice(portion: Portion) -> Bool {
  is_body = match portion.ingredient.group {
    :flour => portion.has(:bound)
    :egg => portion.has(:beaten)
    else => false
  }

  is_spooned =
    [Change.thickened, :emulsified, :scrambled, :curdled].any(change => portion.has(change))
  is_body and portion.has(:cooked) and not is_spooned
}

// A cook could call it "chopped", "melted" or the like. Some food comes that way from the pantry.
pub fn is_prepared(portion: Portion, change: Change) -> Bool {
  Portion { ingredient, progress, .. } = portion
  is_ground = ingredient is :salt | :pepper | :cinnamon | :nutmeg
  portion.has(change) or match change {
    :chopped => is_cut(portion) or is_ground or ingredient == :passata
    :grated => is_ground
    // This is also what "beaten" means.
    :cracked if ingredient.group == :egg => not is_in_shell(portion)
    :cracked => is_ground or is_whisked(portion)
    :whipped => is_whisked(portion)
    // This stands for every way of cooking, so toasted bread and boiled water count.
    :cooked => progress.cooking > 0 or progress.browning > 0 or progress.drying > 0
    else => false
  }
}

fn is_whisked(portion: Portion) -> Bool {
  [Change.beaten, :whipped, :mixed].any(change => portion.has(change)) and not is_loose(portion)
}

// It's part of a dough, a batter or beaten eggs, and hasn't been stirred out into a liquid.
pub fn holds_together(portion: Portion) -> Bool {
  portion.has(:bound) and (not portion.has(:thinned) or portion.has(:fried) or portion.has(:baked))
}

pub fn is_in_shell(portion: Portion) -> Bool {
  portion.ingredient == :egg and not portion.has(:cracked)
}

// It's egg whose yolk is still raw and whole.
pub fn can_separate(portion: Portion) -> Bool {
  portion.ingredient == :egg
    and portion.marks.all((change, _) => change is :cracked | :mixed | :flipped | :drained)
}

// It's still a lump of its own, which could be lifted out of whatever it's in.
pub fn is_loose(portion: Portion) -> Bool {
  if portion.has(:bound) or portion.has(:melted) { return false }
  if portion.ingredient.group == :egg { return is_in_shell(portion) or is_whole_egg(portion) }
  portion.ingredient.group.is_piece
}

pub fn is_piece(portion: Portion) -> Bool { is_loose(portion) and not portion.has(:mashed) }

// What must never go in the bin with a liquid: a piece of food, a sprig, a lump of butter, an egg
// that's whole or has set, a dough or a batter. This goes by name, and shares nothing with the
// code, so a new ingredient is solid until it's listed.
pub spec fn is_solid_by_name(portion: Portion) -> Bool {
  Portion { ingredient, marks, .. } = portion
  marks.has(:bound) or match ingredient {
    :water | :stock | :wine | :passata | :milk | :cream | :lemon | :vinegar => false
    :oil | :honey | :soy_sauce | :vanilla | :mustard => false
    :flour | :cornflour | :sugar | :yeast | :baking_powder | :cocoa => false
    :salt | :pepper | :curry_powder | :paprika | :cinnamon | :nutmeg => false
    :egg | :yolk | :white => marks.has(:cooked) or not marks.has(:beaten)
    else => not marks.has(:melted)
  }
}

pub spec fn has_no_solids(portions: [Portion], ids: [Id]) -> Bool {
  every id in ids { id < portions.size and not is_solid_by_name(portions[id]) }
}

pub fn is_solid(portion: Portion) -> Bool {
  claim if is_solid_by_name(portion) { result }

  is_runny_egg = portion.has(:beaten) and not portion.has(:cooked)
  portion.has(:bound) or can_cut(portion) or (portion.ingredient.group == :egg and not is_runny_egg)
}

fn is_whole_egg(portion: Portion) -> Bool { portion.has(:cooked) and not portion.has(:beaten) }

// It's liquid that can boil. Cut or cooked tomatoes count, since they collapse into their own
// juice.
pub fn is_runny(portion: Portion) -> Bool {
  is_juicy = portion.ingredient == :tomato and (is_cut(portion) or portion.has(:cooked))
  (portion.ingredient.group.is_liquid or is_juicy)
    and not portion.has(:bound)
    and not portion.has(:dried)
}

pub fn can_drain(portion: Portion) -> Bool {
  is_runny(portion) and portion.ingredient.group.is_liquid
}

// It goes in the bin if there's liquid to drain.
pub fn drains_away(portion: Portion) -> Bool {
  can_drain(portion) or (portion.ingredient is :salt | :sugar and not portion.has(:bound))
}

pub fn is_runny_water(portion: Portion) -> Bool {
  portion.ingredient == :water and is_runny(portion)
}

pub fn weight_of(portions: [Portion], group: Group) -> Int {
  weight_where(portions, portion => portion.ingredient.group == group)
}

pub fn has_group(portions: [Portion], group: Group) -> Bool {
  portions.any(portion => portion.ingredient.group == group)
}

pub fn has_ingredient(portions: [Portion], ingredient: Ingredient) -> Bool {
  portions.any(portion => portion.ingredient == ingredient)
}

pub fn has_change(portions: [Portion], change: Change) -> Bool {
  portions.any(portion => portion.has(change))
}

// The weight of each ingredient, in the order that they first appear.
pub fn totals(portions: [Portion]) -> Map<Ingredient, Int> {
  var by_ingredient = Map<Ingredient, Int>()
  for portion in portions {
    by_ingredient.get_or_insert(portion.ingredient, 0) += portion.amount
  }

  by_ingredient
}

// Names the food as in "flour, eggs and milk".
pub fn names(portions: [Portion]) -> Text {
  prose.listed(totals(portions).map((ingredient, amount) => "{ingredient.noun(amount)}"))
}

// Lists the food as in "100 g flour and 2 eggs".
pub fn measures(portions: [Portion]) -> Text {
  prose.listed(totals(portions).map((ingredient, amount) => ingredient.measure(amount)))
}

pub fn is_plural(portions: [Portion]) -> Bool {
  all = totals(portions)
  all.size > 1 or all.any((ingredient, amount) => ingredient.is_plural(amount))
}

// It needs cooking, and hasn't had it. Egg is served raw in an emulsion or a mousse.
pub fn is_raw(portion: Portion) -> Bool {
  needs_cooking = match portion.ingredient.group {
    :flour | :meat | :fish | :grain => true
    :egg => not portion.has(:emulsified) and not portion.has(:whipped)
    else => portion.ingredient == :potato
  }

  needs_cooking and not portion.has(:cooked) and not portion.has(:burnt)
}

pub fn is_ruined(portion: Portion) -> Bool {
  [Change.burnt, :curdled, :lumpy, :gritty, :overcooked].any(change => portion.has(change))
}

// It's just something to cook other food in: water, fat or seasoning.
pub fn is_only_medium(portions: [Portion]) -> Bool {
  portions.all(each => each.ingredient.group is :fat | :seasoning or each.ingredient == :water)
}
