// Names what's on the plate, finds its faults and gives it stars.
import ./chef { Mood, Trouble, trouble_from }
import ./dishes { form_of, name_of, sauce_in }
import ./doing/ledger { Change, Ledger, Place, Portion, Step, weight, weight_where }
import ./food { has_change, has_group, is_only_medium, is_raw, is_ruined }
import ./narration { subject }
import ./planning/references { is_board }
import ./prose

pub data Fault { trouble: Trouble, about: Text, cause: Step }

// Divides the plate by where its food was cooked, with the main helping first. Whatever came from
// the pantry or the board was put together on the plate, and is one helping.
fn helpings(plate: [Portion]) -> List<List<Portion>> {
  plate
    .group_by(each => {
      if each.came_from is some(place) and not is_board(place) {
        (each.came_from, each.placed_by)
      } else {
        (none, 0)
      }
    })
    .values()
    .flat_map(helping => part_mash(helping))
    .sorted_by(
      helping => (
        is_only_medium(helping),
        form_of(helping) == :sauce,
        form_of(helping).merit == 0,
        -weight(helping),
      )
    )
}

// A mash that was made beside other pieces is a helping of its own.
fn part_mash(helping: [Portion]) -> List<List<Portion>> {
  pieces = helping.filter(food.is_piece)
  mash = helping.filter(each => not food.is_piece(each))
  is_apart = has_change(mash, :mashed_apart)
    and not pieces.is_empty()
    and (form_of(mash) == :mash or form_of(helping) == :mash)
  if is_apart { [pieces, mash] } else { [helping] }
}

pub fn title(plate: [Portion]) -> Text {
  var names = List<Text>()
  for helping in helpings(plate) {
    if names.is_empty() or not is_only_medium(helping) { names.push_unique(name_of(helping)) }
  }

  main = names.first() else return "an empty plate"
  if names.size == 1 { return main }
  "{main} {if main.contains(" with ") { "and" } else { "with" }} {prose.listed(names[1..])}"
}

// What's wrong with the taste of some food. `now` is the instruction that has him taste it.
pub fn faults_in(portions: [Portion], now: Step) -> List<Fault> {
  var faults = List<Fault>()
  raw = portions.filter(is_raw)
  if raw.max_by(each => each.amount) is some(most) {
    faults.push(Fault { trouble: :raw, about: subject(raw).text, cause: most.placed_by })
  }

  if excess(portions, salt_in) is some(most) {
    faults.push(Fault { trouble: :salty, about: most.ingredient.label, cause: most.measured_by })
  }

  if excess(portions, fire_in) is some(most) {
    faults.push(Fault { trouble: :fiery, about: most.ingredient.label, cause: most.measured_by })
  }

  if is_bland(portions) {
    faults.push(Fault { trouble: :bland, about: "", cause: now })
  }

  for helping in helpings(portions) {
    if bathwater(helping) is some(water) {
      faults.push(Fault { trouble: :watery, about: "", cause: water.placed_by })
    }
  }

  faults
}

fn salt_in(portion: Portion) -> Int {
  match portion.ingredient {
    :salt => portion.amount
    :soy_sauce => portion.amount / 7
    else => 0
  }
}

fn fire_in(portion: Portion) -> Int {
  if portion.ingredient is :chilli | :pepper { portion.amount } else { 0 }
}

// If over 3% of the food is the strong stuff, returns the portion that brought the most.
fn excess(portions: [Portion], strength: fn(Portion) -> Int) -> Portion? {
  if portions.sum(each => strength(each)) * 100 <= weight(portions) * 3 { return none }
  portions.max_by(each => strength(each))
}

fn is_bland(portions: [Portion]) -> Bool {
  is_savoury = portions.any(each => each.ingredient.group is :meat | :fish | :vegetable | :grain)
    or form_of(portions) is :omelette | :scrambled_eggs | :bread
  is_sweet = portions.any(each => each.ingredient.group is :sugar | :chocolate | :fruit)
  has_salt = portions.any(each => {
    each.ingredient is :salt | :soy_sauce | :stock | :bacon | :cheese or each.has(:salted)
  })

  is_savoury and not is_sweet and not has_salt
}

// One thing afloat in plain water isn't a soup. Returns the water.
fn bathwater(helping: [Portion]) -> Portion? {
  water = helping.filter(food.is_runny_water)
  solids = helping.filter(each => not is_only_medium([each]))
  is_afloat =
    food.totals(solids).size == 1 and solids.all(food.is_loose) and not has_change(solids, :mashed)
  limit = weight(solids)
    * if food.has_ingredient(solids, :rice) or food.has_ingredient(solids, :oats) { 7 } else { 1 }
  if is_afloat and weight(water) > limit { water.max_by(each => each.amount) } else { none }
}

// All that he holds against the meal as it's served by instruction `now`.
pub fn final_faults(ledger: Ledger, now: Step) -> List<Fault> {
  plate = ledger.at(:plate)
  if plate.is_empty() {
    return [Fault { trouble: :empty_plate, about: "", cause: emptier(ledger, now) }]
  }

  // Leftovers are fine. It's waste if none of what an instruction measured out was served.
  served = Set.of(plate.map(each => (each.measured_by, each.measured_as())))

  // The eggs of one separating may have been measured out by several instructions.
  separatings = Set.of(plate.filter_map(each => each.separated_by))
  var faults = faults_in(plate, now)
  for place, ids in ledger.ids_by_place() {
    if place is not :vessel(_) { continue }

    unused = ledger.get(ids).filter(each => {
      not served.has((each.measured_by, each.measured_as()))
        and not (each.separated_by is some(step) and separatings.has(step))
        and not is_ruined(each)
        and not is_only_medium([each])
    })

    most = unused.max_by(each => each.amount) else continue
    faults.push(Fault { trouble: :unserved, about: subject(unused).text, cause: most.measured_by })
  }

  faults
}

// If there's food left, it's the serving that missed the plate. Otherwise it's whatever threw out
// the last of the dinner, and not the cooking water after it.
fn emptier(ledger: Ledger, now: Step) -> Step {
  if ledger.portions.any(each => each.place != :bin) { return now }
  ledger.portions.max_by(each => (not is_only_medium([each]), each.placed_by))?.placed_by else now
}

// The damage that was done along the way and has reached the plate.
pub fn scars(plate: [Portion]) -> List<Fault> {
  Change.all.filter_map(change => {
    trouble = try trouble_from(change)
    damaged = plate.filter(each => each.has(change) and (change == :burnt or not each.has(:burnt)))
    worst = try damaged.max_by(each => each.amount)
    Fault { trouble, about: subject(damaged).text, cause: try worst.marks.get(change) }
  })
}

pub type Stars = Int where 0 <= it <= 5

// This goes by name, and shares nothing with `is_raw` or the pantry's groups, so that a slip in
// either can't change the claim below.
spec fn is_inedible(portion: Portion) -> Bool {
  Portion { ingredient, marks, .. } = portion
  needs_cooking = match ingredient {
    :chicken | :beef | :bacon | :fish | :potato => true
    :flour | :cornflour | :pasta | :rice | :oats => true
    :egg | :yolk | :white => not marks.has(:emulsified) and not marks.has(:whipped)
    else => false
  }

  marks.has(:burnt) or (needs_cooking and not marks.has(:cooked))
}

// He calls nothing raw that's fit to eat, and misses nothing that isn't.
pub proof fn knows_raw_food(portion: Portion) {
  claim is_raw(portion) == (is_inedible(portion) and not portion.marks.has(:burnt))
}

pub fn stars(plate: [Portion], mood: Mood, now: Step) -> Stars {
  // No sauce and no mood can excuse food that's raw or burnt.
  claim if plate.any(is_inedible) { result <= 1 }

  all = helpings(plate)
  main = all.first() else return 0
  has_flair = has_change(plate, :browned) or all.size > 1 or sauce_in(main) is not none
  favour = match mood {
    :won_over => 2
    :calm => 1
    :irritable | :simmering => 0
    :boiling | :volcanic => -1
  }

  penalty = (faults_in(plate, now) + scars(plate)).sum(fault => fault.trouble.cost)
  most = if plate.any(each => is_raw(each) or each.has(:burnt)) { 1 } else { 5 }
  least = if penalty == 0 { 1 } else { 0 }
  (form_of(main).merit + favour + (if has_flair { 1 } else { 0 }) - penalty).clamp(least, most)
}
