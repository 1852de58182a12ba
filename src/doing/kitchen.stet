// The vessels, and what happens to food as it's moved, cut, mixed and heated.
part covers, mixing, heat

import ../dishes
import ../food {
  can_drain, has_change, has_group, has_ingredient, is_cut, is_in_shell, is_loose, is_runny,
  weight_of,
}
import ../liquids
import ../pantry { Amount, gram }
import ./ledger {
  Change, Id, Ledger, Measure, Place, Portion, Progress, Step, Vessel, Ware, weight, weight_where,
}

const room_degrees = 20

// An empty vessel holds as much heat as this much food.
const vessel_weight = 300 * gram

// `dry` and `wet` are the degrees that a vessel reaches without and with liquid in it. `power` is
// the degrees that a litre gains in 15 seconds, and `steam` the grams that boil away in a minute.
pub table Flame | dry: Int | wet: Int | power: Int | steam: Int {
  low           | 115      | 88       | 4          | 4
  medium        | 170      | 100      | 6          | 12
  high          | 230      | 100      | 9          | 25
}

pub type OvenDegrees = Int where 50 <= it <= 300
pub type Heat = off | fridge | hob(Flame) | oven | unlit_oven

pub fn Heat.is_in_oven(self) -> Bool { self is :oven | :unlit_oven }

pub data Station {
  degrees: Int = room_degrees,
  heat: Heat = :off,
  // The instruction that last put it on this heat, or chose to leave it there.
  heated_by: Step = 0,
  raised_by: Step = 0,    // The one that last took its heat above low.
  combined_by: Step = 0,  // The one that last added to food that couldn't foam yet.
}

pub fn Station.is_heated(self) -> Bool { @heat is :hob(_) | :oven }

// One change that came over some food during the current instruction.
pub data Event { place: Place, change: Change, cause: Step, ids: List<Id> }

// Some or all of a portion.
pub data Scoop { id: Id, amount: Amount }

pub type Kitchen {
  pub readonly ledger: Ledger = Ledger.new(),
  pub readonly stations: Map<Vessel, Station> = Map(),
  pub readonly covers: Map<Place, Cover> = Map(),
  pub readonly oven: OvenDegrees = 180,
  pub readonly seconds: Int = 0,
  pub readonly step: Step = 0,
  pub readonly events: List<Event> = [],
  pub readonly shed_covers: List<Place> = [],  // Those that came off unasked in this instruction.
  pub readonly spills: List<Spill> = [],
}
  // No work in the kitchen undoes a change, as swapping in an older ledger would.
  claim every method {
    ledger.only_advances((old self).ledger.portions, @ledger.portions)
  }

pub fn Kitchen.new() -> Kitchen { Kitchen {} }

// Starts the next instruction.
pub fn Kitchen.begin(edit self) {
  @step += 1
  @events.clear()
  @shed_covers.clear()
  @spills.clear()
}

pub fn Kitchen.count(self, ware: Ware) -> Int {
  @stations.count((vessel, _) => vessel.ware == ware)
}

pub fn Kitchen.fetch(edit self, ware: Ware) -> Place {
  vessel = Vessel { ware, number: @count(ware) + 1 }
  @stations[vessel] = Station {}
  :vessel(vessel)
}

// The plate and the bin are always at room temperature.
pub fn Kitchen.station(self, place: Place) -> Station {
  :vessel(vessel) = place else return Station {}
  @stations.get(vessel) else panic("a vessel comes from fetch")
}

// Names a place as in "the pan", or "pan 2" once there are several.
pub fn Kitchen.name(self, place: Place) -> Text {
  match place {
    :vessel(vessel) if @count(vessel.ware) > 1 => "{vessel.ware.name} {vessel.number}"
    :vessel(vessel) => "the {vessel.ware.name}"
    :plate => "the plate"
    :bin => "the bin"
  }
}

// Names a place as in "in the pan" or "on the plate".
pub fn Kitchen.within(self, place: Place) -> Text {
  is_flat = place is :plate | :vessel(Vessel { ware: :board, .. })
  "{if is_flat { "on" } else { "in" }} {@name(place)}"
}

// Boiling liquid warms up to its own weight of the vessel for free, so a potful arrives at the
// boil.
pub fn Kitchen.add(edit self, measure: Measure, to: Place, is_boiling: Bool = false) -> Id {
  if is_boiling {
    @receive(to, measure.amount, 100, warmed: min(measure.amount, vessel_weight))
  } else {
    @receive(to, measure.amount, room_degrees)
  }

  id = @ledger.measure_out(measure, to, @step)
  @react(to)
  id
}

// Moves food that's all in one other place, and returns the portions that now hold it.
pub fn Kitchen.move(edit self, scoops: [Scoop], to: Place) -> List<Id> {
  proved require to == :bin or every scoop in scoops { @ledger.is_outside_bin(scoop.id) }
  claim to == :bin or ledger.bins_nothing((old self).ledger.portions, @ledger.portions)

  first = scoops.first() else return []
  source = @ledger.portions[first.id].place
  degrees = @station(source).degrees
  @receive(to, scoops.sum(scoop => scoop.amount), degrees)

  var ids = Set<Id>()
  for scoop in scoops {
    invariant ledger.only_advances((old self).ledger.portions, @ledger.portions)
    invariant to == :bin or ledger.bins_nothing((old self).ledger.portions, @ledger.portions)

    ids.add(@ledger.move(scoop.id, scoop.amount, to, @step))
  }

  if @is_covered(source) and @ledger.ids_at(source).is_empty() { @shed_cover(source) }
  @react(to)
  ids.keys()
}

pub fn Kitchen.all_of(self, ids: [Id]) -> List<Scoop> {
  ids.map(id => Scoop { id, amount: @ledger.portions[id].amount })
}

// Chops or grates whatever is solid enough.
pub fn Kitchen.cut(edit self, ids: [Id], how: Change) {
  for id in ids {
    portion = @ledger.portions[id]
    if is_in_shell(portion) and not portion.has(:cooked) {
      @smash(id)
    } else if food.can_cut(portion) or (how == :chopped and food.can_slice(portion)) {
      if is_in_shell(portion) { @mark(id, :cracked, @step) }
      @mark(id, how, @step)
    }
  }
}

pub fn Kitchen.crack(edit self, ids: [Id]) {
  for id in ids {
    if is_in_shell(@ledger.portions[id]) { @mark(id, :cracked, @step) }
  }
}

// Leaves the yolks of the eggs in `bowl`, which holds nothing else, and moves the whites.
pub fn Kitchen.separate(edit self, bowl: Place, whites_to: Place) {
  require bowl != :bin

  // It adds nothing to the recipe's ingredients, and takes nothing off them.
  claim @ledger.measured == old @ledger.measured

  // Nothing moves but from the one bowl to the other.
  claim before Kitchen.move(kitchen, scoops, to) {
    to == whites_to and every scoop in scoops { kitchen.ledger.portions[scoop.id].place == bowl }
  }

  whites = @move(whites_of(@all_of(@ledger.ids_at(bowl))), whites_to)
  for id in whites { @ledger.separate(id, :white, @step) }
  for id in @ledger.ids_at(bowl) { @ledger.separate(id, :yolk, @step) }
}

pub fn yolk_in(egg: Int) -> Int { egg * 2 / 5 }

// Only the total is rounded, so whole eggs give whole whites however they've been divided.
fn whites_of(eggs: [Scoop]) -> List<Scoop> {
  claim result.sum(each => each.amount)
    == eggs.sum(each => each.amount) - eggs.sum(each => each.amount) * 2 / 5
  claim every white in result { eggs.any(egg => egg.id == white.id) }

  var whites = List<Scoop>(), total = 0
  for egg in eggs {
    yolk = yolk_in(total + egg.amount) - yolk_in(total)
    if Amount.of(egg.amount - yolk) is some(amount) { whites.push(Scoop { id: egg.id, amount }) }
    total += egg.amount
  }

  whites
}

// Breaks an egg with its shell still on. That's the fault of whoever left it uncracked.
fn Kitchen.smash(edit self, id: Id) {
  claim changes_only([id], (old self).ledger.portions, @ledger.portions)

  @mark(id, :cracked, @step)
  @mark(id, :gritty, @ledger.portions[id].measured_by)
}

// Pours any liquid into the bin, with what has dissolved in it, and leaves the rest on its heat.
// Returns what was poured away. The food in `kept` takes no part.
pub fn Kitchen.drain(edit self, place: Place, kept: Set<Id> = Set()) -> List<Id> {
  claim @answers_for(place)

  // Draining pours nothing solid away.
  claim before Kitchen.move(kitchen, scoops, _) {
    every scoop in scoops { not food.is_solid_by_name(kitchen.ledger.portions[scoop.id]) }
  }

  claim before Kitchen.move(_, scoops, _) {
    every scoop in scoops { not kept.has(scoop.id) }
  }

  @leave_on_heat(place)
  ids = @ledger.ids_at(place).filter(id => not kept.has(id))
  has_liquid = @ledger.get(ids).any(can_drain)
  if not has_liquid { return [] }

  poured = ids.filter(id => food.drains_away(@ledger.portions[id]))
  binned = @move(@all_of(poured), :bin)
  @leave_drained(place)
  binned
}

// Records that this instruction took the last of the liquid off the food at `place`.
pub fn Kitchen.leave_drained(edit self, place: Place) {
  claim @answers_for(place)

  @leave_on_heat(place)
  @mark_where(@ledger.ids_at(place), :drained, _ => true)
}

// Records that what has just cooked through in liquid at `place` was steamed.
pub fn Kitchen.mark_steamed(edit self, place: Place) {
  boiled = @events.filter(event => event.place == place and event.change == :boiled)
  @mark_where(boiled.flat_map(event => event.ids), :steamed, _ => true)
}

// Readies a vessel for food that's arriving, which brings it to the average temperature of that and
// what it holds. `warmed` is how much of the vessel's own weight counts as being at `degrees`
// already.
fn Kitchen.receive(edit self, place: Place, amount: Int, degrees: Int, warmed: Int = 0) {
  :vessel(vessel) = place else return
  contents = @ledger.at(place)
  held = vessel_weight + weight(contents)
  edit station = @stations.get(vessel) else panic("a vessel comes from fetch")
  if not can_foam(contents) { station.combined_by = @step }
  station.degrees =
    (station.degrees * (held - warmed) + degrees * (amount + warmed)) / (held + amount)
}

// Acid curdles milk on contact, unless flour protects it.
fn Kitchen.react(edit self, place: Place) {
  if place == :bin { return }

  ids = @ledger.ids_at(place)
  contents = @ledger.get(ids)
  milk = weight_where(contents, portion => portion.ingredient == :milk and is_runny(portion))
  acid = weight_where(contents, portion => portion.ingredient.group == :acid and is_runny(portion))
  if acid * 50 < milk or has_group(contents, :flour) { return }

  for id in ids {
    portion = @ledger.portions[id]
    if portion.ingredient == :milk and is_runny(portion) { @mark(id, :curdled, @step) }
  }
}

// Every change goes through here, so that none is left out of the story.
fn Kitchen.mark(edit self, id: Id, change: Change, cause: Step) {
  if not @ledger.mark(id, change, cause) { return }

  place = @ledger.portions[id].place
  for edit event in @events {
    if event.place == place and event.change == change and event.cause == cause {
      event.ids.push(id)
      return
    }
  }

  @events.push(Event { place, change, cause, ids: [id] })
}
