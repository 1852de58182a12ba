// Works out which instruction is to blame for each trouble, by the rules in NOTES.md, and expects
// him to name that very one. It doesn't read the kitchen's own records of who did what.
import ./chef { Trouble }
import ./conversations { Lines, Opening, converse }
import ./food
import ./ledger { Change, Place, Portion, Step }
import ./session { Session }
import ./steps { Reading, heat_of, read_step }

// What someone who watched the kitchen and heard each step would know.
type Witness {
  arrived: List<Step> = [],  // When each portion came to where it is, by its id.
  left_on_heat: Map<Place, Step> = Map(),
}

fn Witness.watch(edit self, before: Session, after: Session) {
  now = after.entries.size
  for id, portion in after.kitchen.ledger.portions {
    match before.kitchen.ledger.portions.get(id) {
      none => @arrived.push(now)
      some(earlier) => if earlier.place != portion.place or earlier.amount < portion.amount {
        @arrived[id] = now
      }
    }
  }

  entry = after.entries[now - 1]
  reading = read_step(entry.deed)
  for vessel, station in after.kitchen.stations {
    place = Place.vessel(vessel)
    if station.heat is :hob(_) | :oven
        and (is_tended(place, entry.said, reading, before)
          or is_drained(place, entry.said, reading, before, after)) {
      @left_on_heat[place] = now
    }
  }
}

// The step cooked at `place`, waited, or put it on a heat without merely turning that down.
fn is_tended(place: Place, said: Str, reading: Reading, before: Session) -> Bool {
  verb = reading.phrases[0].verb
  was = heat_of(before, place)
  is_oven_hotter = reading.degrees is some(degrees) and degrees > before.kitchen.oven
  if verb == "wait" or (was == :oven and is_oven_hotter) { return true }
  if reading.phrases[0].place != place { return false }

  is_cooking = verb is "heat" | "melt" | "cook" | "fry" | "brown" | "burn" | "scramble" | "boil"
    | "simmer" | "reduce" | "thicken" | "bake"
  is_waiting = said.contains("until") or said.cut(' ').0 is "cool" | "chill" | "rise"
  if is_cooking or is_waiting or reading.seconds is not none { return true }

  heat = reading.heat else return false
  is_lower = was is :hob(old_flame) and heat is :hob(flame) and Int(flame) < Int(old_flame)
  says_lower = said.starts_with("lower") or (said.starts_with("turn") and said.ends_with("down"))
  not is_lower and not (says_lower and heat == was)
}

// The step took all of some liquid from `place`, or I told him to drain food that's there.
fn is_drained(place: Place, said: Str, reading: Reading, before: Session, after: Session) -> Bool {
  liquid = before.kitchen.ledger.ids_at(place)
    .filter(id => food.can_drain(before.kitchen.ledger.portions[id]))
  has_lost_liquid =
    not liquid.is_empty() and after.kitchen.ledger.get(liquid).all(each => each.place != place)
  has_lost_liquid
    or said.starts_with("drain") and reading.phrases.any(phrase => {
      match phrase.verb {
        "drain" => phrase.items.any(item => item.source == place and item.share is none)
        "put" | "try to drain" =>
          phrase.place == place and phrase.items.any(item => item.source is none)
        else => false
      }
    })
}

table Damage | change: Change | trouble: Trouble {
  burnt      | :burnt         | :burnt
  overcooked | :overcooked    | :overcooked
  curdled    | :curdled       | :curdled
  lumpy      | :lumpy         | :lumpy
  shell      | :gritty        | :shell
}

// The instruction that has just done this damage to a portion.
fn Witness.culprit(self, damage: Damage, id: Int, session: Session) -> Step {
  portion = session.kitchen.ledger.portions[id]
  by_heat = max(@arrived[id], @left_on_heat.get(portion.place) else 0)
  match damage {
    :shell => portion.measured_by
    :lumpy => @arrived[id]
    // Acid curdles milk, and a whisk splits cream, there and then.
    :curdled if portion.ingredient is :milk | :cream => session.entries.size
    :curdled | :burnt | :overcooked => by_heat
  }
}

// Food that has been divided brings its damage along.
fn is_new(change: Change, id: Int, before: Session, after: Session) -> Bool {
  portion = after.kitchen.ledger.portions[id]
  if not portion.has(change) { return false }
  if before.kitchen.ledger.portions.get(id) is some(earlier) { return not earlier.has(change) }

  not before.kitchen.ledger.portions.any(each => {
    (each.ingredient, each.measured_by) == (portion.ingredient, portion.measured_by)
      and each.marks.get(change) == portion.marks.get(change)
  })
}

// Each ruined place gets one complaint, against whichever instruction ruined the most of it.
fn Witness.check_damage(self, damage: Damage, before: Session, after: Session) {
  var weights = Map<Place, Map<Step, Int>>()
  for id, portion in after.kitchen.ledger.portions {
    if not is_new(damage.change, id, before, after) { continue }

    culprit = @culprit(damage, id, after)
    expect (damage, portion.marks.get(damage.change)) == (damage, culprit)
    weights.get_or_insert(portion.place, Map()).get_or_insert(culprit, 0) += portion.amount
  }

  complaints = after.chef.complaints.filter(each => each.trouble == damage.trouble)
  for made in complaints.filter(each => each.noticed == after.entries.size) {
    expect weights.any((_, by_step) => is_heaviest(made.cause, by_step))
  }

  // He doesn't call burnt food overcooked.
  for place, by_step in weights {
    expect complaints.any(made => is_heaviest(made.cause, by_step))
      or (damage == :overcooked and food.has_change(after.kitchen.ledger.at(place), :burnt))
  }
}

fn is_heaviest(step: Step, weights: Map<Step, Int>) -> Bool {
  weights.get(step) is some(weight) and weights.all((_, other) => other <= weight)
}

test "damage is blamed on the very instruction that did it" (opening: Opening, lines: Lines) {
  var witness = Witness {}
  converse(opening, lines, (before, after, _) => {
    if after.entries.size == before.entries.size { return }

    witness.watch(before, after)
    for damage in Damage.all { witness.check_damage(damage, before, after) }
  })
}
