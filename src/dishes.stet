// Recognizes a sauce or a dish from what's in it and what has been done to it.
import ./doing/ledger { Change, Portion, weight, weight_where }
import ./food { has_change, has_group, has_ingredient, is_cut, is_runny, weight_of }
import ./pantry { Group, Ingredient }
import ./prose

pub table Sauce | label: Str = name | praise: Str {
  bechamel      | "béchamel"        | "Fat, flour, milk, and not one lump."
  mornay        | "Mornay sauce"    | "Cheese, melted into white sauce like silk."
  gravy         | _                 | "It coats the spoon. My grandmother's did that."
  custard       | _                 | "One degree from scrambled, and you stopped."
  ganache       | _                 | "I can see my face in it, and it's smiling."
  caramel       | "caramel sauce"   | "Bitter, sweet, and off the edge just in time."
  hollandaise   | _                 | "It took me two years to get one to hold."
  mayonnaise    | _                 | "It stands up by itself."
  beurre_blanc  | "beurre blanc"    | "Sharp, glossy, and holding."
  vinaigrette   | _                 | "Oil and acid, on speaking terms."
  tomato        | "tomato sauce"    | "It smells like a Sunday."
  cream         | "cream sauce"     | "Reduced just so."
  pan           | "pan sauce"       | "All those brown bits, saved."
}

// Food that's burnt, curdled or lumpy is never a sauce.
pub fn sauce_in(portions: [Portion]) -> Sauce? {
  claim if result is not none {
    every portion in portions {
      not (portion.has(:burnt) or portion.has(:curdled) or portion.has(:lumpy))
    }
  }

  if portions.any(each => each.has(:burnt) or each.has(:curdled) or each.has(:lumpy)) {
    return none
  }

  // A cake's own flour and eggs are no part of the sauce that's poured over it.
  free = portions.filter(each => {
    not (each.has(:bound) and (each.has(:baked) or each.has(:fried))) or each.has(:thickened)
  })

  emulsion_in(free) else thickened_sauce_in(free) else melted_sauce_in(free)
}

fn emulsion_in(portions: [Portion]) -> Sauce? {
  emulsion = portions.filter(each => each.has(:emulsified))
  if emulsion.is_empty() or has_group(portions, :flour) { return none }

  match (has_group(emulsion, :egg), has_ingredient(emulsion, :butter)) {
    (true, true) => :hollandaise
    (true, false) => :mayonnaise
    (false, true) => :beurre_blanc
    (false, false) => :vinaigrette
  }
}

fn thickened_sauce_in(portions: [Portion]) -> Sauce? {
  liquid = portions.filter(is_runny)
  if liquid.is_empty() or food.totals(portions).size < 2 { return none }

  thickened = portions.filter(each => each.has(:thickened))
  is_milky = weight_of(liquid, :dairy) * 2 >= weight(liquid)
  if has_group(thickened, :egg) { return :custard }
  if has_group(thickened, :flour) and is_milky {
    if has_group(portions, :sugar) { return :custard }
    if has_changed(portions, :cheese, :melted) { return :mornay }
    return if has_group(portions, :fat) { :bechamel } else { none }
  }

  if has_group(thickened, :flour) and liquid.any(is_tasty_broth) { return :gravy }
  if thickened.any(each => each.ingredient is :tomato | :passata) { return :tomato }
  if has_ingredient(thickened, :cream) and not has_group(portions, :chocolate) { return :cream }

  is_glaze = weight(liquid) <= 300 * pantry.gram
    and liquid.any(each => is_tasty_broth(each) and each.has(:reduced))
  if is_glaze and has_change(portions, :browned) and not has_group(portions, :grain) {
    :pan
  } else {
    none
  }
}

fn is_tasty_broth(portion: Portion) -> Bool { portion.ingredient is :stock | :wine }

fn melted_sauce_in(portions: [Portion]) -> Sauce? {
  if has_group(portions, :flour) or has_group(portions, :egg) or has_change(portions, :whipped) {
    return none
  }

  mixed = portions.filter(each => each.has(:mixed))
  dairy = weight_where(mixed, each => each.ingredient.group == :dairy and is_runny(each))
  chocolate = weight_where(mixed, each => each.ingredient == :chocolate and each.has(:melted))
  if 0 < chocolate <= dairy * 3 and dairy <= chocolate * 2 { return :ganache }
  if has_changed(mixed, :sugar, :browned) and dairy > 0 { :caramel } else { none }
}

fn has_changed(portions: [Portion], group: Group, change: Change) -> Bool {
  portions.any(each => each.ingredient.group == group and each.has(change))
}

// `merit` is how much of a dish it is, from 0 to 3. A label that's empty is made from the contents.
pub table Form   | merit: Int | label: Str = name {
  batter         | 0
  dough          | 0
  roux           | 0
  foam           | 0
  beaten_eggs    | 0          | "beaten eggs"
  pancake        | 3
  flatbread      | 2
  dumplings      | 2
  bread          | 3
  pizza          | 3
  cake           | 3
  brownies       | 3
  biscuits       | 3
  pudding        | 3          | "Yorkshire pudding"
  pastry         | 2
  pasta          | 2
  pasta_bake     | 3          | "pasta bake"
  carbonara      | 3
  rice           | 1
  risotto        | 3
  fried_rice     | 3          | "fried rice"
  rice_pudding   | 3          | "rice pudding"
  porridge       | 2
  meringue       | 3
  mousse         | 3
  whipped_cream  | 1          | "whipped cream"
  french_toast   | 3          | "French toast"
  toast          | 1
  sandwich       | 2
  soup           | 3
  stew           | 3
  curry          | 3
  omelette       | 3
  scrambled_eggs | 2          | "scrambled eggs"
  mash           | 2
  smoothie       | 2
  hot_chocolate  | 2          | "hot chocolate"
  salad          | 2
  stir_fry       | 3          | "stir-fry"
  sauce          | 2          | ""
  cooked         | 2          | ""
  heap           | 0          | ""
}

pub fn form_of(portions: [Portion]) -> Form {
  present = portions.filter(each => not each.has(:dried))
  grain_form(portions)
    else flour_form(present)
    else foam_form(present)
    else bread_form(present)
    else wet_form(present)
    else egg_form(present)
    else piece_form(present)
}

fn grain_form(portions: [Portion]) -> Form? {
  grain = portions.filter(each => each.ingredient.group == :grain and each.has(:cooked))
  main = try grain.max_by(each => each.amount)
  if has_changed(portions, :flour, :bound) { return none }

  broth = weight_where(portions, each => each.ingredient is :water | :stock and is_runny(each))
  has_egg = has_group(portions, :egg)
  match main.ingredient {
    :oats => :porridge
    _ if broth > 4 * weight(grain) => :soup
    :pasta if has_change(portions, :baked) or has_changed(portions, :cheese, :browned) =>
      :pasta_bake
    :pasta => if has_egg and has_ingredient(portions, :bacon) { :carbonara } else { :pasta }
    _ if has_group(portions, :dairy) and has_group(portions, :sugar) => :rice_pudding
    _ if has_ingredient(portions, :stock) and main.has(:mixed) => :risotto
    _ if has_group(portions, :fat) and (has_egg or main.has(:browned)) => :fried_rice
    else => :rice
  }
}

fn flour_form(portions: [Portion]) -> Form? {
  if not has_group(portions, :flour) or has_changed(portions, :flour, :thickened) { return none }

  body = portions.filter(each => each.has(:bound))
  flour = weight_of(body, :flour)
  if flour == 0 {
    is_paste = has_group(portions, :fat)
      and portions.all(each => each.ingredient.group is :flour | :fat | :seasoning)
    return if is_paste and has_change(portions, :mixed) { :roux } else { none }
  }

  eggs = weight_of(body, :egg)
  liquid = weight_where(body, each => each.ingredient.group.is_liquid)
  is_batter = eggs + liquid + weight_of(body, :fat) / 2 > flour
  if has_changed(body, :flour, :boiled) {
    return if body.any(food.holds_together) { :dumplings } else { none }
  }

  if has_changed(body, :flour, :fried) {
    return if is_batter { :pancake } else { :flatbread }
  }

  if not has_changed(body, :flour, :baked) {
    return if is_batter { :batter } else { :dough }
  }

  is_topped =
    has_group(portions, :cheese) and portions.any(each => each.ingredient is :tomato | :passata)
  if is_topped { return :pizza }
  if body.any(each => each.ingredient == :yeast and each.has(:risen)) { return :bread }
  if weight_of(body, :sugar) * 5 >= flour {
    if eggs * 2 < flour and not is_batter { return :biscuits }
    return if weight_of(body, :chocolate) >= flour { :brownies } else { :cake }
  }

  if is_batter {
    :pudding
  } else if weight_of(body, :fat) * 4 >= flour {
    :pastry
  } else {
    :flatbread
  }
}

fn foam_form(portions: [Portion]) -> Form? {
  if not has_change(portions, :whipped) { return none }
  if has_changed(portions, :egg, :baked) { return :meringue }
  if has_changed(portions, :chocolate, :melted) { return :mousse }
  if has_changed(portions, :dairy, :whipped) { :whipped_cream } else { :foam }
}

fn bread_form(portions: [Portion]) -> Form? {
  if not has_group(portions, :bread) { return none }
  if has_changed(portions, :egg, :beaten) and has_changed(portions, :egg, :fried) {
    return :french_toast
  }

  if has_changed(portions, :bread, :browned) { return :toast }
  if flavours(portions).is_empty() { none } else { :sandwich }
}

fn wet_form(portions: [Portion]) -> Form? {
  liquid = weight_where(portions, is_runny)
  solids = portions.filter(
    each => each.ingredient.group is :meat | :fish | :vegetable | :fruit and not is_runny(each)
  )
  has_sauce = sauce_in(portions) is not none
  if liquid > 0 and has_change(solids, :cooked) and has_ingredient(portions, :curry_powder) {
    return :curry
  }

  if liquid * 2 >= weight(solids) and liquid > 0 and has_change(solids, :cooked) {
    // Pieces that were fried first never count as boiled, but their liquid shows the simmering.
    simmered = weight_where(portions, each => food.can_drain(each) and each.progress.drying > 0)
    if not has_sauce and (has_change(solids, :boiled) or simmered >= weight(solids))
        or has_change(solids, :mashed) and liquid >= weight(solids) {
      return if has_group(solids, :meat) and liquid < 3 * weight(solids) { :stew } else { :soup }
    }
  }

  if has_sauce and weight(solids) * 3 <= weight(portions) and not has_group(solids, :meat) {
    return :sauce
  }

  if liquid * 3 < weight(portions) or not has_group(portions, :dairy) { return none }
  if has_changed(portions, :fruit, :mashed) { return :smoothie }
  if has_changed(portions, :chocolate, :melted) { :hot_chocolate } else { none }
}

fn egg_form(portions: [Portion]) -> Form? {
  eggs = portions.filter(each => each.ingredient.group == :egg and each.has(:beaten))
  if eggs.is_empty() or weight(eggs) * 4 < weight(portions) { return none }
  if weight_of(portions, :flour) * 4 > weight(eggs) { return none }
  if not has_change(eggs, :cooked) { return :beaten_eggs }
  if has_change(eggs, :scrambled) or has_change(eggs, :curdled) {
    :scrambled_eggs
  } else {
    :omelette
  }
}

fn piece_form(portions: [Portion]) -> Form {
  pieces = portions.filter(each => each.ingredient.group.is_piece or each.ingredient.group == :egg)
  is_several = food.totals(pieces).size > 1
  if weight_where(pieces, each => each.has(:mashed) and each.has(:cooked)) * 2 > weight(portions) {
    return :mash
  }

  greens = pieces.filter(is_salad_stuff)
  is_dressed = has_group(portions, :acid) or has_group(portions, :fat)
  if (is_several or is_dressed) and greens.any(is_cut) and weight(greens) * 2 >= weight(portions) {
    return :salad
  }

  if is_several
      and pieces.all(each => each.has(:fried) and each.has(:mixed))
      and pieces.any(is_cut) {
    return :stir_fry
  }

  if has_change(pieces, :cooked) { :cooked } else { :heap }
}

fn is_salad_stuff(portion: Portion) -> Bool {
  is_leafy = portion.ingredient is :lettuce | :spinach | :cucumber | :tomato | :red_pepper
  (is_leafy or portion.ingredient.group == :fruit)
    and not portion.has(:mashed)
    and portion.progress.cooking == 0
}

// The ingredients that a menu would mention, the heaviest first.
fn flavours(portions: [Portion]) -> List<Ingredient> {
  notable = portions.filter(each => {
    each.ingredient.group is :meat | :fish | :vegetable | :fruit | :cheese | :chocolate
      or (each.ingredient == :egg and food.is_loose(each))
      or each.ingredient is :cocoa | :cinnamon | :vanilla | :honey
  })

  food.totals(notable).entry_list().sorted_by(entry => -entry.value).map(entry => entry.key)
}

// Names one helping of food, as in "burnt banana pancake" or "fried beef with pan sauce".
pub fn name_of(portions: [Portion]) -> Text {
  form = form_of(portions)
  sauce = sauce_in(portions)
  if form == :sauce and sauce is some(only) { return only.label }

  var extras = List<Text>()
  for flavour in flavours(portions) {
    if not is_implied(form, sauce, flavour) {
      extras.push_unique(if flavour == :cocoa { "chocolate" } else { flavour.label })
    }
  }

  if form == :soup and has_group(portions, :grain) {
    extras.insert(
      min(extras.size, 1),
      if has_ingredient(portions, :pasta) { "noodle" } else { "rice" },
    )
  }

  base = if form.label.is_empty() {
    plain_name(portions, sauce)
  } else if extras.is_empty() {
    "{form.label}"
  } else {
    "{prose.listed(extras.first_items(2))} {form.label}"
  }

  is_burnt = weight_where(portions, each => each.has(:burnt)) * 3
    >= weight_where(portions, each => not each.has(:dried))
  name = if is_burnt and has_change(portions, :burnt) and not base.starts_with("burnt") {
    "burnt {base}"
  } else {
    base
  }

  if sauce is some(over) and form is not :curry { "{name} with {over.label}" } else { name }
}

table is_implied(form: Form, sauce: Sauce?, ingredient: Ingredient) -> Bool {
  :pizza                      | _              | :cheese or :tomato           => true
  :carbonara                  | _              | :bacon or :cheese            => true
  :brownies or :hot_chocolate | _              | :chocolate or :cocoa         => true
  _                           | some(:tomato)  | :tomato or :onion or :garlic => true
  _                           | some(:mornay)  | :cheese                      => true
  _                           | some(:ganache) | :chocolate                   => true
  _                           | _              | _                            => false
}

// For food that's no dish in particular: its main ingredients, and what was done to them.
fn plain_name(portions: [Portion], sauce: Sauce?) -> Text {
  solids = portions.filter(each => {
    (each.ingredient.group.is_piece or each.ingredient.group == :egg)
      and not is_implied(:heap, sauce, each.ingredient)
  })

  main = if solids.is_empty() { copy portions } else { solids }
  heaviest = food.totals(main).entry_list().sorted_by(entry => -entry.value)
  var parts = List<Text>(), last_word = ""
  for entry in heaviest.first_items(3) {
    word = state_word(main.filter(each => each.ingredient == entry.key))
    noun = entry.key.noun(entry.value)
    parts.push(if word.is_empty() or word == last_word { "{noun}" } else { "{word} {noun}" })
    last_word = word
  }

  prose.listed(parts)
}

// The one word that best says what state an ingredient is in. It's empty if there's nothing to say.
fn state_word(portions: [Portion]) -> Str {
  if portions.any(is_poached) and not has_change(portions, :burnt) { return "poached" }
  if has_change(portions, :dried) and not has_change(portions, :burnt) { return "boiled-dry" }
  for change in [
    Change.burnt,
    :curdled,
    :set,
    :melted,
    :whipped,
    :baked,
    :steamed,
    :boiled,
    :fried,
    :browned,
  ] {
    if has_change(portions, change) { return change.name }
  }

  if portions.any(food.is_raw) { return "raw" }
  if portions.any(is_cut) { "chopped" } else { "" }
}

// Marks are kept in the order that they happened, so this is an egg that was cracked and then
// boiled.
fn is_poached(portion: Portion) -> Bool {
  history = portion.marks.keys()
  portion.ingredient == :egg
    and history.find(:cracked) is some(cracked)
    and history.find(:boiled) is some(boiled)
    and cracked < boiled
}
