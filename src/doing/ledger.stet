// Where every measured ingredient is, and what has happened to it. The rest of the kitchen can only
// alter food through this module, which has no way to lose any or to undo a change.
import ../pantry { Amount, Ingredient }

// The number of one of the cook's instructions. The first is 1.
pub type Step = Int

// A position in `Ledger.portions`. Portions are never removed, so it stays valid.
pub type Id = Size

pub table Ware | is_heatproof: Bool {
  board        | false
  bowl         | false
  pan          | true
  pot          | true
  tin          | true
}

// The second bowl to be used is `Vessel { ware: :bowl, number: 2 }`.
pub data Vessel { ware: Ware, number: Int }

pub type Place = vessel(Vessel) | plate | bin

pub type Change =
  | cracked
  | peeled
  | shaped
  | chopped
  | grated
  | mashed
  | mashed_apart  // It became a mash of its own, beside pieces that were left whole.
  | flipped
  | mixed
  | beaten
  | whipped
  | emulsified
  | kneaded
  | risen
  | bound    // It's part of a dough, a batter or beaten eggs, which cooks as one thing.
  | thinned  // It was bound, and then mixed with more liquid than it could hold.
  | melted
  | thickened
  | reduced
  | dried
  | drained  // Its liquid was poured away.
  | set
  | cooked
  | fried
  | boiled
  | steamed  // It's boiled too, in all but its name.
  | baked
  | scrambled
  | browned
  | salted  // It was boiled in salted water.
  | overcooked
  | burnt
  | curdled
  | lumpy
  | gritty

// How far food has gone toward its next changes. Each counts millionths of the way to the first.
pub data Progress { cooking: Size = 0, browning: Size = 0, drying: Size = 0, rising: Size = 0 }

// Some of one ingredient that has stayed together since it was measured.
pub data Portion {
  ingredient: Ingredient,
  amount: Amount,
  place: Place,
  came_from: Place? = none,  // It's none if the portion came straight from the pantry.
  measured_by: Step,
  placed_by: Step,
  marks: Map<Change, Step> = Map(),  // Each change that it has been through, and its cause.
  progress: Progress = Progress {},
  is_whole: Bool = false,      // It was measured out as a joint of meat, and hasn't been divided.
  separated_by: Step? = none,  // It's a yolk or a white that was measured out as egg.
}

pub fn Portion.has(self, change: Change) -> Bool { @marks.has(change) }

pub fn Portion.measured_as(self) -> Ingredient {
  if @separated_by is none { @ingredient } else { :egg }
}

// Some or all of it, as that would be by itself.
pub fn Portion.share(self, amount: Amount) -> Portion {
  Portion { ..self, amount, is_whole: @is_whole and amount == @amount }
}

pub data Measure { ingredient: Ingredient, amount: Amount, is_joint: Bool = false }

pub type Ledger {
  pub readonly measured: List<Measure> = [],
  pub readonly portions: List<Portion> = [],
}
  // Every milligram that was measured out is in some place, and nothing else is.
  claim every ingredient: Ingredient {
    weight_of(@portions, ingredient)
      == @measured.sum(each => if each.ingredient == ingredient { each.amount } else { 0 })
  }
  // Only a yolk or a white is ever counted as something else.
  claim every portion in @portions {
    portion.separated_by is none or portion.ingredient is :yolk | :white
  }
  // No portion disappears, loses a change, gets less cooked or leaves the bin.
  claim every method { only_advances((old self).portions, @portions) }

spec fn weight_of(portions: [Portion], ingredient: Ingredient) -> Int {
  portions.sum(each => if each.measured_as() == ingredient { each.amount } else { 0 })
}

pub spec fn only_advances(before: [Portion], after: [Portion]) -> Bool {
  before.size <= after.size and every id in 0..before.size {
    follows(before[id], after[id]) and stays_binned(before[id], after[id])
  }
}

// Not a milligram of it comes back out.
pub spec fn stays_binned(earlier: Portion, later: Portion) -> Bool {
  earlier.place != :bin or (later.place == :bin and later.amount >= earlier.amount)
}

// What was outside the bin still is.
pub spec fn bins_nothing(before: [Portion], after: [Portion]) -> Bool {
  before.size <= after.size
    and every id in 0..before.size { before[id].place == :bin or after[id].place != :bin }
}

pub spec fn Ledger.is_outside_bin(self, id: Int) -> Bool {
  0 <= id < @portions.size and @portions[id].place != :bin
}

// `later` is the same food as `earlier`, with all of its history and perhaps more. Only egg
// ever changes its name.
pub spec fn follows(earlier: Portion, later: Portion) -> Bool {
  is_separated = earlier.ingredient == :egg and later.ingredient is :yolk | :white
  (later.ingredient == earlier.ingredient or is_separated)
    and later.measured_by == earlier.measured_by
    and (every change, cause in earlier.marks { later.marks.get(change) == cause })
    and later.progress.cooking >= earlier.progress.cooking
    and later.progress.browning >= earlier.progress.browning
    and later.progress.drying >= earlier.progress.drying
    and later.progress.rising >= earlier.progress.rising
}

pub spec fn Ledger.are_outside_bin(self, ids: [Id]) -> Bool {
  every id in ids { @is_outside_bin(id) }
}

pub fn Ledger.new() -> Ledger { Ledger {} }

// Takes an ingredient from the pantry.
pub fn Ledger.measure_out(edit self, measure: Measure, place: Place, step: Step) -> Id {
  claim @measured == old @measured + [measure]
  claim result < @portions.size and @portions[result].place == place

  Measure { ingredient, amount, is_joint } = measure
  @measured.push(measure)
  @portions.push(Portion {
    ingredient,
    amount,
    place,
    measured_by: step,
    placed_by: step,
    is_whole: is_joint,
  })

  @portions.size - 1
}

// Moves some or all of a portion, and returns the portion that now holds what moved.
pub fn Ledger.move(edit self, id: Id, amount: Amount, to: Place, step: Step) -> Id {
  require id < @portions.size and amount <= @portions[id].amount and to != @portions[id].place
  proved require to == :bin or @is_outside_bin(id)
  claim to == :bin or bins_nothing((old self).portions, @portions)
  claim @measured == old @measured
  claim result < @portions.size
  claim @portions[result].place == to and @portions[result].amount >= amount

  // Dividing burnt food doesn't give a fresh half.
  claim follows(old @portions[id], @portions[result])

  from = @portions[id].place
  moved = Portion { ..@portions[id].share(amount), place: to, came_from: from, placed_by: step }
  if amount == @portions[id].amount {
    @portions[id] = moved
    return id
  }

  // Without this, passing half of a mixture back and forth would double its portions each time.
  twin = @portions.find_where(each => can_rejoin(moved, each))
  @portions[id].amount -= amount
  @portions[id].is_whole = false
  if twin is some(other) {
    @portions[other] = rejoined(moved, @portions[other])
    return other
  }

  @portions.push(moved)
  @portions.size - 1
}

// They were measured out together, and have been through the same changes. Helpings on the plate
// are kept apart, and so are joints.
fn can_rejoin(moved: Portion, other: Portion) -> Bool {
  other.measured_by == moved.measured_by
    and other.ingredient == moved.ingredient
    and other.separated_by == moved.separated_by
    and other.place == moved.place
    and moved.place != :plate
    and not other.is_whole
    and other.marks == moved.marks
    and Amount.of(moved.amount + other.amount) is not none
}

fn rejoined(moved: Portion, other: Portion) -> Portion {
  progress = Progress {
    cooking: max(moved.progress.cooking, other.progress.cooking),
    browning: max(moved.progress.browning, other.progress.browning),
    drying: max(moved.progress.drying, other.progress.drying),
    rising: max(moved.progress.rising, other.progress.rising),
  }

  Portion { ..moved, amount: moved.amount + other.amount, progress }
}

// Records that some egg is just the yolk or just the white. It keeps its history.
pub fn Ledger.separate(edit self, id: Id, part: Ingredient, step: Step) {
  require id < @portions.size and @portions[id].ingredient == :egg and part is :yolk | :white
  claim @measured == old @measured

  @portions[id].ingredient = part
  @portions[id].separated_by = step
}

// Records a change, and returns whether it's new. A repeat keeps the first cause.
pub fn Ledger.mark(edit self, id: Id, change: Change, cause: Step) -> Bool {
  require id < @portions.size
  claim @measured == old @measured
  claim result == not (old @portions[id]).has(change)
  claim if result { @portions[id].marks.get(change) == cause }

  if @portions[id].has(change) { return false }
  @portions[id].marks[change] = cause
  true
}

pub fn Ledger.advance(edit self, id: Id, gain: Progress) {
  require id < @portions.size
  claim @measured == old @measured

  edit progress = @portions[id].progress
  progress.cooking += gain.cooking
  progress.browning += gain.browning
  progress.drying += gain.drying
  progress.rising += gain.rising
}

pub fn Ledger.ids_at(self, place: Place) -> List<Id> {
  claim every id in result { id < @portions.size and @portions[id].place == place }

  var ids = List<Id>()
  for id, portion in @portions {
    if portion.place == place { ids.push(id) }
  }

  ids
}

// Places that hold nothing are left out.
pub fn Ledger.ids_by_place(self) -> Map<Place, List<Id>> {
  claim every place, ids in result {
    every id in ids { id < @portions.size and @portions[id].place == place }
  }

  var ids_at = Map<Place, List<Id>>()
  for id, portion in @portions { ids_at.get_or_insert(portion.place, []).push(id) }
  ids_at
}

pub fn Ledger.get(self, ids: [Id]) -> List<Portion> { ids.map(id => @portions[id]) }

pub fn Ledger.at(self, place: Place) -> List<Portion> {
  @portions.filter(portion => portion.place == place)
}

pub fn weight(portions: [Portion]) -> Int { portions.sum(portion => portion.amount) }

pub fn weight_where(portions: [Portion], test: fn(Portion) -> Bool) -> Int {
  portions.sum(portion => if test(portion) { portion.amount } else { 0 })
}
