// What time and heat do to food. Each vessel is simulated by itself, a few seconds at a time.
part of kitchen

const tick_seconds = 10

// Progress at which food is cooked, browned, boiled dry or risen.
const done = 1_000_000

const cooking_degrees = 70

// Browning takes this many times as long in the oven as in a pan.
const oven_browning = 4

// Under a cover, browning and boiling dry take this many times as long.
const covered_browning = 2
const covered_drying = 4

// The pantry's times are for meat up to the first weight. A joint's grow until the second.
pub const largest_cut = 500 * gram
const largest_joint = 5000 * gram

// No spell is longer than a week, which keeps the simulation quick.
pub const week = 7 * 24 * 3600
pub type Seconds = Int where 0 <= it <= week

pub type Goal = hot | cold | melted | cooked | browned | thickened | reduced | burnt | risen | set

// Food on this heat gets hot enough to cook, so it has risen once it has cooked through.
pub fn Heat.can_cook(self, oven: OvenDegrees) -> Bool {
  self is :hob(_) or (self == :oven and oven >= cooking_degrees)
}

// What all the food in one vessel is exposed to during one tick.
data Climate {
  station: Station,
  oven: OvenDegrees,
  seconds: Int,
  is_stirred: Bool,
  is_covered: Bool,
  is_wet: Bool,
  has_salt: Bool,
  has_dough: Bool,  // Its flour is bound with egg or liquid, and not just with fat.
  has_roast: Bool,  // It's in the oven, and holds a joint that hasn't burnt.
  runny: Int,       // The weight of the liquid, as it was measured.
  flour: Int,
  dairy: Int,
  bound: Int,
  browning_seconds: Int,  // Food that shares a vessel browns at one pace, except for a joint.
}

pub fn Kitchen.set_heat(edit self, place: Place, heat: Heat) {
  // No other vessel's blame moves, and turning the heat off takes on none.
  claim every vessel, was in old @stations {
    @stations.get(vessel) is some(now)
      and (now.heated_by == was.heated_by or (place == :vessel(vessel) and heat is :hob(_) | :oven))
  }

  :vessel(vessel) = place else return
  edit station = @stations.get(vessel) else panic("a vessel comes from fetch")

  // Turning the heat down or off is never to blame for what the heat has done.
  is_lower = station.heat is :hob(before) and heat is :hob(after) and after.dry < before.dry
  if heat.is_above_low() and not station.heat.is_above_low() { station.raised_by = @step }
  station.heat = heat
  if station.is_heated() and not is_lower { station.heated_by = @step }
}

// Makes this instruction answer for whatever the heat does next to the food at `place`.
pub fn Kitchen.leave_on_heat(edit self, place: Place) {
  claim @answers_for(place)

  @set_heat(place, @station(place).heat)
}

// If `place` is on a heat, it's this instruction that left it there.
spec fn Kitchen.answers_for(self, place: Place) -> Bool {
  place is not :vessel(vessel)
    or @stations.get(vessel) is some(station)
      and (station.heat is :off | :fridge | :unlit_oven or station.heated_by == @step)
}

// Also lights the oven, if it's off.
pub fn Kitchen.set_oven(edit self, degrees: OvenDegrees) {
  // Only a hotter or relit oven makes this instruction answer for the food that was in it already.
  claim every vessel, was in old @stations {
    @stations.get(vessel)
      == if was.heat == :unlit_oven or (was.heat == :oven and degrees > old @oven) {
        Station { ..was, heat: :oven, heated_by: @step }
      } else {
        was
      }
  }

  is_hotter = degrees > @oven
  @oven = degrees
  for _, edit station in @stations {
    if station.heat == :unlit_oven or (station.heat == :oven and is_hotter) {
      station.heat = :oven
      station.heated_by = @step
    }
  }
}

pub fn Kitchen.turn_off_oven(edit self) {
  // Nothing leaves the oven or goes on cooking in it, and nothing else changes.
  claim every vessel, was in old @stations {
    @stations.get(vessel)
      == if was.heat == :oven { Station { ..was, heat: :unlit_oven } } else { was }
  }

  for _, edit station in @stations {
    if station.heat == :oven { station.heat = :unlit_oven }
  }
}

// A cook would call its liquid boiling: it's hot enough to cook in, or is coming back to the boil.
pub fn Kitchen.is_boiling(self, place: Place) -> Bool {
  station = @station(place)
  station.degrees >= cooking_degrees
    or station.is_heated()
      and @ledger.at(place).any(each => is_runny(each) and each.progress.drying > 0)
}

// Lets time pass everywhere. His stirring leaves the food in `spared` alone.
pub fn Kitchen.pass(edit self, seconds: Seconds, stirred: Place? = none, spared: Set<Id> = Set()) {
  claim @seconds == old @seconds + seconds

  @pass_except(none, seconds, stirred, spared)
}

// Lets time pass until the food at `place` has reached each goal, or plainly never will reach one.
// Returns how long that took, and whether it got there. With `keeps_wet`, he gives up before it can
// brown.
pub fn Kitchen.pass_until(
  edit self,
  place: Place,
  goals: [Goal],
  is_stirred: Bool,
  keeps_wet: Bool = false,
  spared: Set<Id> = Set(),
) -> (Seconds, Bool) {
  ids = @ledger.ids_at(place)
  earlier_events = @events.size
  var seconds = 0, pending = Set.of(goals).filter(goal => not @has_reached(place, ids, goal))
  while seconds < week and not pending.is_empty() {
    invariant ledger.only_advances((old self).ledger.portions, @ledger.portions)

    if keeps_wet and not is_wet(@ledger.get(ids)) { break }

    if not @tick(place, ids, tick_seconds, is_stirred, spared) { break }
    seconds += tick_seconds
    pending.retain(goal => not @has_reached(place, ids, goal))
    is_hopeless = pending.any(goal => {
      @events[earlier_events..].any(event => spoils(event.change, goal))
        and not @awaits_joint(place, ids, goal)
    })

    if is_hopeless { break }
  }

  @pass_except(place, seconds, none, Set())
  (seconds, pending.all(goal => @has_reached(place, ids, goal)))
}

table spoils(change: Change, goal: Goal) -> Bool {
  _        | :burnt     => false
  :burnt   | _          => true
  :curdled | :thickened => true
  :dried   | :thickened => true
  _        | _          => false
}

// He sees a roast through, even if a lighter joint beside it burns.
fn Kitchen.awaits_joint(self, place: Place, ids: [Id], goal: Goal) -> Bool {
  goal is :cooked | :browned and @ledger.get(ids).any(each => {
    is_roasting(each, @station(place).heat)
      and not each.has(:burnt)
      and not each.has(if goal == :cooked { :cooked } else { :browned })
  })
}

fn Kitchen.pass_except(
  edit self,
  skipped: Place?,
  seconds: Seconds,
  stirred: Place?,
  spared: Set<Id>,
) {
  claim @seconds == old @seconds + seconds

  var ids_at = @ledger.ids_by_place()
  for vessel in @stations.keys() {
    place = Place.vessel(vessel)
    if place == skipped { continue }

    ids = ids_at.get_or_insert(place, [])
    var left: Int = seconds
    while left > 0 and @tick(place, ids, min(left, tick_seconds), place == stirred, spared) {
      left -= tick_seconds
    }
  }

  @seconds += seconds
}

fn Kitchen.has_reached(self, place: Place, ids: [Id], goal: Goal) -> Bool {
  contents = @ledger.get(ids)
  station = @station(place)
  target = @target_degrees(station.heat, is_cooled_by_liquid(contents, station.heat))
  is_hot = station.degrees >= target
  match goal {
    :hot => is_hot
    :cold => station.degrees <= target
    :cooked if contents.any(can_cook) =>
      contents.all(each => each.has(:cooked) or not can_cook(each))
    :cooked => is_hot
    :melted =>
      has_change(contents, :melted) and contents.all(each => each.has(:melted) or not melts(each))
    :browned if is_wet(contents) and has_ingredient(contents, :cheese) =>
      contents.any(each => each.ingredient == :cheese and each.has(:browned))
    :browned =>
      contents.filter(can_brown).max_by(each => each.amount) is some(most) and most.has(:browned)
    :thickened => has_change(contents, :thickened)
    :reduced => has_change(contents, :reduced)
    :burnt =>
      contents.filter(can_brown).max_by(each => each.amount) is some(most) and most.has(:burnt)
    :risen => has_change(contents, :risen)
    :set => has_change(contents, :set)
  }
}

// Returns false once the vessel has settled, so that no more time would change anything.
fn Kitchen.tick(
  edit self,
  place: Place,
  ids: [Id],
  seconds: Int,
  is_stirred: Bool,
  spared: Set<Id>,
) -> Bool {
  :vessel(vessel) = place else return false
  if is_stirred { @mix(place, :stir, spared) }

  contents = @ledger.get(ids)
  before = @station(place)
  station = Station { ..before, degrees: @next_degrees(before, contents, seconds) }
  @stations[vessel] = station

  climate = @climate_of(contents, station, seconds, is_stirred, @is_covered(place))
  var is_changing = station.degrees != before.degrees
  for id in ids {
    invariant ledger.only_advances((old self).ledger.portions, @ledger.portions)

    gain = gain_in(@ledger.portions[id], climate)
    @ledger.advance(id, gain)
    portion = @ledger.portions[id]
    changes = changes_due(portion, climate).filter(change => not portion.has(change))
    causes = changes.map(change => cause_of(change, portion, station))
    for at, change in changes { @mark(id, change, causes[at]) }

    if gain != Progress {} or not changes.is_empty() { is_changing = true }
  }

  @foam(place, ids, before.degrees, seconds)
  is_changing
}

// Lumps come from tipping flour in. Anything else is down to whichever came later: the instruction
// that put the food in the vessel, or the one that left the vessel on its heat.
fn cause_of(change: Change, portion: Portion, station: Station) -> Step {
  claim result == portion.placed_by or result == station.heated_by

  // Nobody is blamed for what they did before the food was there.
  claim result >= portion.placed_by

  // Nor for a burn, if a later instruction left the food on the heat.
  claim if change == :burnt { result >= station.heated_by }

  if change == :lumpy { portion.placed_by } else { max(portion.placed_by, station.heated_by) }
}

fn is_wet(contents: [Portion]) -> Bool { has_liquid_for(contents, each => each.amount) }

// Its liquid holds the vessel's temperature down. All joints count alike, or a heavy one would
// stand clear of the liquid and overtake a light one.
fn is_cooled_by_liquid(contents: [Portion], heat: Heat) -> Bool {
  has_liquid_for(contents, each => if is_roasting(each, heat) { largest_cut } else { each.amount })
}

fn has_liquid_for(contents: [Portion], bulk: fn(Portion) -> Int) -> Bool {
  left = contents.sum(liquid_left)
  left > 0 and left * 4 >= contents.sum(each => if is_runny(each) { 0 } else { bulk(each) })
}

fn liquid_left(portion: Portion) -> Int {
  if is_runny(portion) { portion.amount * (done - portion.progress.drying) / done } else { 0 }
}

fn steam_per_minute(heat: Heat) -> Int {
  gram * if heat is :hob(flame) { flame.steam } else { Flame.low.steam }
}

// The weight of water to add so that the food stays wet until it has cooked through, or for
// `usual_seconds` if it has already. That's 0 if the liquid will last, and otherwise plenty.
pub fn water_lacking(
  contents: [Portion],
  heat: Heat,
  goals: [Goal],
  usual_seconds: Seconds,
  is_covered: Bool,
) -> Int {
  bound = weight_where(contents, each => each.has(:bound))
  seconds = contents.filter(is_uncooked)
      .map(
        each => (seconds_to_cook(each, heat, bound) * (done - each.progress.cooking)).ceil_div(done)
      )
      .max()
    else usual_seconds
  reduction = if goals.has(:reduced) or goals.has(:thickened) {
    runny_weight(contents) / 4
  } else {
    0
  }

  // If it boils over, he's left with no cover and three quarters of the liquid.
  may_boil_over = is_covered and heat.is_above_low() and can_foam(contents)
  quarters = if may_boil_over { 3 } else { 4 }
  slowing = if is_covered and not may_boil_over { covered_drying } else { 1 }
  steam = max(steam_per_minute(heat) * seconds.round_up(tick_seconds) / 60 / slowing, reduction)

  // A liquid that boils dry counts as a solid from then on.
  solids = weight_where(contents, each => liquid_left(each) * quarters / 4 <= steam)
  left = contents.sum(liquid_left)
  if (left * quarters / 4 - steam) * 4 >= solids { return 0 }
  ((solids / 3 + 2 * steam) * 4 / quarters - left).round_up(100 * gram)
}

pub fn is_uncooked(portion: Portion) -> Bool { can_cook(portion) and not portion.has(:cooked) }

fn Kitchen.target_degrees(self, heat: Heat, is_wet: Bool) -> Int {
  match heat {
    :off | :unlit_oven => room_degrees
    :fridge => 4
    :hob(flame) => if is_wet { flame.wet } else { flame.dry }
    :oven => if is_wet { min(@oven, 90) } else { @oven }
  }
}

fn Kitchen.next_degrees(self, station: Station, contents: [Portion], seconds: Int) -> Int {
  has_liquid = is_cooled_by_liquid(contents, station.heat)
  target = @target_degrees(station.heat, has_liquid)
  degrees = if has_liquid { min(station.degrees, 100) } else { station.degrees }
  if degrees >= target { return max(target, degrees - seconds.ceil_div(4)) }
  if not has_liquid { return min(target, degrees + 3 * seconds) }

  power = if station.heat is :hob(flame) { flame.power } else { Flame.low.power }
  min(target, degrees + (power * seconds * 100 * gram).ceil_div(500 * gram + weight(contents)))
}

fn Kitchen.climate_of(
  self,
  contents: [Portion],
  station: Station,
  seconds: Int,
  is_stirred: Bool,
  is_covered: Bool,
) -> Climate {
  claim result.has_roast
    == (station.heat == :oven
      and contents.any(each => food.is_joint(each) and not each.has(:burnt)))

  bound = weight_where(contents, each => each.has(:bound))
  browning = contents.filter(can_brown)
  total_seconds = browning.sum(each => each.amount * seconds_to_brown(each, station.heat, bound))
  Climate {
    station,
    oven: @oven,
    seconds,
    is_stirred,
    is_covered,
    is_wet: is_wet(contents),
    has_salt: has_ingredient(contents, :salt),
    has_dough: contents.any(
      each => each.has(:bound)
        and (each.ingredient.group == :egg or each.ingredient.group.is_liquid)
    ),
    has_roast: contents.any(each => is_roasting(each, station.heat) and not each.has(:burnt)),
    runny: runny_weight(contents),
    flour: weight_of(contents, :flour),
    dairy: weight_of(contents, :dairy),
    bound,
    browning_seconds: if browning.is_empty() { 0 } else { total_seconds / weight(browning) },
  }
}

fn can_cook(portion: Portion) -> Bool { portion.has(:bound) or portion.ingredient.cooks > 0 }

fn can_brown(portion: Portion) -> Bool {
  portion.has(:bound) or (portion.ingredient.browns > 0 and not is_runny(portion))
}

fn melts(portion: Portion) -> Bool {
  portion.ingredient is :butter | :chocolate | :cheese and not portion.has(:bound)
}

// A batter cooks as one thing, so its time depends on the weight of all of it.
fn seconds_to_cook(portion: Portion, heat: Heat, bound: Int) -> Int {
  grams = min(bound / gram, 3000)  // Beyond this it only spreads wider.
  if portion.has(:bound) and not is_roasting(portion, heat) {
    return if heat == :oven { 300 + grams * 3 / 4 } else { 60 + grams / 5 }
  }

  if is_in_shell(portion) { return 420 }

  whole = portion.ingredient.cooks * if heat == :oven { 3 } else { 1 }
  if is_roasting(portion, heat) { return joint_seconds(portion, whole) }
  if is_cut(portion) { whole * 2 / 3 } else { whole }
}

fn is_roasting(portion: Portion, heat: Heat) -> Bool { heat == :oven and food.is_joint(portion) }

fn joint_seconds(joint: Portion, usual_seconds: Int) -> Int {
  usual_seconds * min(joint.amount, largest_joint) / largest_cut
}

// In the oven, a heavier joint needs at least as long to cook and to brown, whatever is beside it.
pub proof fn heavier_joint_is_no_quicker(
  light: Portion,
  heavy: Portion,
  around_light: Climate,
  around_heavy: Climate,
) {
  require food.is_joint(light) and food.is_joint(heavy) and light.ingredient.group == :meat
  require light.ingredient == heavy.ingredient and light.amount <= heavy.amount
  require around_light.station.heat == :oven and around_heavy.station.heat == :oven
  claim seconds_to_cook(light, :oven, around_light.bound)
    <= seconds_to_cook(heavy, :oven, around_heavy.bound)
  claim surface_of(light, around_light).1 <= surface_of(heavy, around_heavy).1
}

fn seconds_to_brown(portion: Portion, heat: Heat, bound: Int) -> Int {
  if portion.has(:bound) { return seconds_to_cook(portion, heat, bound) * 3 / 2 }
  portion.ingredient.browns * if heat == :oven { oven_browning } else { 1 }
}

fn burning_point(portion: Portion) -> Int {
  if portion.has(:flipped) { 4 * done } else { 3 * done }
}

// Returns the degrees at the food's surface, and the seconds that it takes to brown. Cheese on top
// of a wet dish catches some of the oven's heat, and goes at its own pace. A joint has its own too.
fn surface_of(portion: Portion, climate: Climate) -> (Int, Int) {
  if is_roasting(portion, climate.station.heat) {
    return (
      climate.station.degrees,
      joint_seconds(portion, portion.ingredient.browns * oven_browning),
    )
  }

  is_gratin = portion.ingredient == :cheese and climate.station.heat == :oven and climate.is_wet
  if not is_gratin { return (climate.station.degrees, climate.browning_seconds) }
  (120 + (climate.oven - 120) / 3, seconds_to_brown(portion, :oven, climate.bound))
}

// Each kind of progress stops at its last change, so that every vessel settles in the end.
fn gain_in(portion: Portion, climate: Climate) -> Progress {
  // Beside a roast, other food never gets further than just browned.
  claim if climate.has_roast and not food.is_joint(portion) {
    portion.progress.browning + result.browning <= max(portion.progress.browning, done)
  }

  Climate { station, seconds, .. } = climate
  so_far = portion.progress
  var gain = Progress {}
  if station.is_heated()
      and station.degrees >= cooking_degrees
      and can_cook(portion)
      and so_far.cooking < 3 * done {
    is_parched =
      portion.ingredient.group == :grain and climate.runny == 0 and not portion.has(:bound)
    needed = seconds_to_cook(portion, station.heat, climate.bound)
    if not is_parched { gain.cooking = (seconds * done).ceil_div(needed) }
  }

  // Browning starts at 120 degrees, and takes its usual time at 170.
  (surface, pace) = surface_of(portion, climate)
  if station.is_heated() and surface > 120 and can_brown(portion) and not portion.has(:burnt) {
    needed = pace * 50 * if climate.is_stirred { 2 } else { 1 }
    gain.browning = (seconds * done * (surface - 120)).ceil_div(needed)
  }

  if station.is_heated() and station.degrees >= 85 and is_runny(portion) {
    gain.drying = (seconds * steam_per_minute(station.heat) * done / 60).ceil_div(climate.runny)
  }

  is_proving = portion.ingredient == :yeast and portion.has(:bound) and not portion.has(:cooked)
  if is_proving and 15 <= station.degrees <= 50 and so_far.rising < done {
    gain.rising = (seconds * done).ceil_div(30 * 60)
  }

  if climate.is_covered { gain = under_cover(gain) }

  if climate.has_roast and not food.is_joint(portion) {
    gain.browning = min(gain.browning, max(done - so_far.browning, 0))
  }

  gain.drying = min(gain.drying, done - so_far.drying)
  gain
}

fn under_cover(open: Progress) -> Progress {
  // A cover never hurries drying or browning, and makes no difference to cooking or rising.
  claim result.drying <= open.drying and result.browning <= open.browning
  claim result.cooking == open.cooking and result.rising == open.rising

  Progress {
    ..open,
    browning: open.browning.ceil_div(covered_browning),
    drying: open.drying.ceil_div(covered_drying),
  }
}

// The changes that the portion has earned by now, in the order that a cook would see them.
fn changes_due(portion: Portion, climate: Climate) -> List<Change> {
  // Food only stops being raw once it has had its full time.
  claim if result.has(:cooked) { portion.progress.cooking >= done }

  // Food that has only just browned doesn't burn.
  claim if result.has(:burnt) { portion.progress.browning > done }

  Portion { ingredient, progress, .. } = portion
  Station { degrees, heat, .. } = climate.station
  var changes = List<Change>()
  is_dry_sugar = ingredient == :sugar and not portion.has(:bound)
  if (melts(portion) and degrees >= 50) or (is_dry_sugar and degrees >= 150) {
    changes.push(:melted)
  }

  if progress.rising >= done { changes.push(:risen) }
  changes.append(sauce_changes(portion, climate))

  if progress.cooking >= done and not portion.has(:cooked) {
    changes.push(:cooked)
    changes.push(if climate.is_wet { :boiled } else if heat == :oven { :baked } else { :fried })
    if climate.is_wet and climate.has_salt { changes.push(:salted) }
    if ingredient == :baking_powder { changes.push(:risen) }
  }

  if progress.cooking >= 3 * done and overcooks(portion, climate) and not portion.has(:burnt) {
    changes.push(:overcooked)
  }

  if progress.drying >= done / 4 { changes.push(:reduced) }
  if progress.drying >= done { changes.push(:dried) }
  if progress.browning >= done { changes.push(:browned) }
  if progress.browning >= burning_point(portion) { changes.push(:burnt) }

  can_set = portion.has(:melted) or portion.has(:thickened)
  if can_set and heat == :fridge and degrees <= 4 { changes.push(:set) }
  changes
}

fn sauce_changes(portion: Portion, climate: Climate) -> List<Change> {
  degrees = climate.station.degrees
  if degrees < 80 or portion.has(:curdled) { return [] }

  ingredient = portion.ingredient
  if portion.has(:emulsified) and ingredient.group == :egg {
    return if degrees >= 120 { [:curdled] } else { [] }
  }

  if not climate.is_wet { return [] }

  is_dumpling = ingredient == :flour and food.holds_together(portion) and climate.has_dough
  if ingredient.group == :flour and not portion.has(:baked) and not is_dumpling {
    var changes = List<Change>()
    if not portion.has(:mixed) { changes.push(:lumpy) }
    if portion.has(:cooked) and climate.flour * 40 >= climate.runny { changes.push(:thickened) }
    return changes
  }

  // Egg thickens milk just below the boil, and curdles at it unless there's flour too.
  is_set_already = portion.has(:fried) or portion.has(:baked)
  if ingredient.group == :egg
      and portion.has(:beaten)
      and climate.dairy * 2 >= climate.runny
      and not is_set_already {
    if degrees >= 95 and climate.flour == 0 { return [:curdled] }
    return if portion.progress.cooking >= done { [:thickened] } else { [] }
  }

  if ingredient is :cream | :passata | :tomato and portion.progress.drying >= done / 4 {
    [:thickened]
  } else {
    []
  }
}

fn overcooks(portion: Portion, climate: Climate) -> Bool {
  if not climate.station.is_heated() { return false }

  match portion.ingredient.group {
    :egg => climate.flour == 0 and not climate.is_wet and not portion.has(:whipped)
    :grain => portion.ingredient != :oats and climate.station.heat != :oven
    :fish => true
    :meat => not climate.is_wet and portion.ingredient != :bacon and climate.station.heat != :oven
    else => false
  }
}
