// Works out which instruction is to blame for each trouble, by the rules in NOTES.md, and expects
// him to name that very one. It doesn't read the kitchen's records of who moved or heated what.
import ../chef { Complaint, Trouble }
import ../doing/ledger { Change, Place, Portion, Step }
import ../food
import ../session { Session }
import ./steps { Reading, heat_of, read_step }

// What someone who watched the kitchen and heard each step would know.
pub type Witness {
  arrived: List<Step> = [],  // When each portion came to where it is, by its id.
  left_on_heat: Map<Place, Step> = Map(),
  at_risk_since: Map<Place, Step> = Map(),  // When each place last came to be fit to boil over.
}

pub fn Witness.new() -> Witness { Witness {} }

fn Witness.watch(edit self, before: Session, after: Session) {
  now = after.entries.size
  for id, portion in after.kitchen.ledger.portions {
    match before.kitchen.ledger.portions.get(id) {
      none => @arrived.push(now)
      some(earlier) => if earlier.place != portion.place or earlier.amount < portion.amount {
        @arrived[id] = now
      }
    }
  }

  entry = after.entries[now - 1]
  reading = read_step(entry.deed)
  for vessel, station in after.kitchen.stations {
    place = Place.vessel(vessel)
    if station.heat is :hob(_) | :oven
        and (is_tended(place, entry.said, reading, before)
          or is_drained(place, entry.said, reading, before, after)) {
      @left_on_heat[place] = now
    }

    if not is_at_risk(place, before) { @at_risk_since[place] = now }
  }
}

fn is_at_risk(place: Place, session: Session) -> Bool {
  free = session.kitchen.ledger.at(place).filter(each => not (each.has(:bound) or each.has(:dried)))
  session.kitchen.is_covered(place)
    and heat_of(session, place) is :hob(:medium | :high)
    and free.any(each => each.ingredient is :milk | :cream | :pasta | :rice | :oats)
    and free.any(each => each.ingredient.group.is_liquid)
}

// The step cooked at `place`, uncovered it, waited, or put it on a heat without merely turning that
// down.
fn is_tended(place: Place, said: Str, reading: Reading, before: Session) -> Bool {
  verb = reading.phrases[0].verb
  was = heat_of(before, place)
  is_oven_hotter = reading.degrees is some(degrees) and degrees > before.kitchen.oven
  is_relit = was == :unlit_oven and reading.degrees is not none
  if verb == "wait" or (was == :oven and is_oven_hotter) or is_relit { return true }
  if reading.phrases[0].place != place { return false }

  is_cooking = verb is "heat" | "melt" | "cook" | "fry" | "brown" | "burn" | "scramble" | "boil"
    | "simmer" | "reduce" | "thicken" | "bake"
  is_waiting = said.contains("until") or said.cut(' ').0 is "cool" | "chill" | "rise"
  if is_cooking
      or is_waiting
      or reading.covering?.verb == "uncover"
      or reading.seconds is not none {
    return true
  }

  heat = reading.heat else return false
  is_lower = was is :hob(old_flame) and heat is :hob(flame) and Int(flame) < Int(old_flame)
  says_lower = (said.starts_with("lower") and not said.words().any(word => word is "in" | "into"))
    or (said.starts_with("turn") and said.ends_with("down"))
  not is_lower and not (says_lower and heat == was)
}

// The step took all of some liquid from `place`, or I told him to drain food that's there.
fn is_drained(place: Place, said: Str, reading: Reading, before: Session, after: Session) -> Bool {
  liquid = before.kitchen.ledger.ids_at(place)
    .filter(id => food.can_drain(before.kitchen.ledger.portions[id]))
  has_lost_liquid =
    not liquid.is_empty() and after.kitchen.ledger.get(liquid).all(each => each.place != place)
  has_lost_liquid
    or said.starts_with("drain") and reading.phrases.any(phrase => {
      match phrase.verb {
        "drain" => phrase.items.any(item => item.source == place and item.share is none)
        "put" | "try to drain" =>
          phrase.place == place and phrase.items.any(item => item.source is none)
        else => false
      }
    })
}

table Damage | change: Change | trouble: Trouble {
  burnt      | :burnt         | :burnt
  overcooked | :overcooked    | :overcooked
  curdled    | :curdled       | :curdled
  lumpy      | :lumpy         | :lumpy
  shell      | :gritty        | :shell
}

// The instruction that has just done this damage to a portion.
fn Witness.culprit(self, damage: Damage, id: Int, session: Session) -> Step {
  portion = session.kitchen.ledger.portions[id]
  by_heat = max(@arrived[id], @left_on_heat.get(portion.place) else 0)
  match damage {
    :shell => portion.measured_by
    :lumpy => @arrived[id]
    // Acid curdles milk, and a whisk splits cream, there and then.
    :curdled if portion.ingredient is :milk | :cream => session.entries.size
    :curdled | :burnt | :overcooked => by_heat
  }
}

// Food that has been divided brings its damage along.
fn is_new(change: Change, id: Int, before: Session, after: Session) -> Bool {
  portion = after.kitchen.ledger.portions[id]
  if not portion.has(change) { return false }
  if before.kitchen.ledger.portions.get(id) is some(earlier) { return not earlier.has(change) }

  not before.kitchen.ledger.portions.any(each => {
    (each.ingredient, each.measured_by) == (portion.ingredient, portion.measured_by)
      and each.marks.get(change) == portion.marks.get(change)
  })
}

// Each ruined place gets one complaint, against whichever instruction ruined the most of it.
fn Witness.check_damage(self, damage: Damage, before: Session, after: Session) {
  var weights = Map<Place, Map<Step, Int>>()
  for id, portion in after.kitchen.ledger.portions {
    if not is_new(damage.change, id, before, after) { continue }

    culprit = @culprit(damage, id, after)
    expect (damage, portion.marks.get(damage.change)) == (damage, culprit)
    weights.get_or_insert(portion.place, Map()).get_or_insert(culprit, 0) += portion.amount
  }

  complaints = after.chef.complaints.filter(each => each.trouble == damage.trouble)
  for made in complaints.filter(each => each.noticed == after.entries.size) {
    expect weights.any((_, by_step) => is_heaviest(made.cause, by_step))
  }

  // He doesn't call burnt food overcooked.
  for place, by_step in weights {
    expect complaints.any(made => is_heaviest(made.cause, by_step))
      or (damage == :overcooked and food.has_change(after.kitchen.ledger.at(place), :burnt))
  }
}

fn is_heaviest(step: Step, weights: Map<Step, Int>) -> Bool {
  weights.get(step) is some(weight) and weights.all((_, other) => other <= weight)
}

// Each place that boils over gets one complaint, against the step that left it fit to.
fn Witness.check_spills(self, after: Session) {
  now = after.entries.size
  culprits = steps.spills_in(after.entries[now - 1].story)
    .filter_map((place, _) => @at_risk_since.get(place).map(step => Int(step)))
  made = after.chef.complaints.filter(each => each.trouble == :boiled_over and each.noticed == now)
  expect made.map(each => each.cause) == culprits
}

// Judges a complaint about anything but damage or a spill. With a tie, either instruction will do.
fn Witness.is_fair(self, made: Complaint, before: Session, after: Session) -> Bool {
  is_now = made.cause == after.entries.size
  (earlier, later) = (before.kitchen.ledger, after.kitchen.ledger)
  match made.trouble {
    :burnt | :overcooked | :curdled | :lumpy | :shell | :boiled_over => true
    :wasted => is_now and ledger.weight(later.at(:bin)) > ledger.weight(earlier.at(:bin))
    :pointless =>
      is_now and later.portions.map(each => each.place) == earlier.portions.map(each => each.place)
    :impossible | :undo => is_now
    :bland => is_now and after.is_over
    :raw => most_on_plate(after, each => if food.is_raw(each) { each.amount } else { 0 })
      .any(id => @arrived[id] == made.cause)
    :watery => later.ids_at(:plate)
      .any(id => later.portions[id].ingredient == :water and @arrived[id] == made.cause)
    :salty => most_on_plate(after, each => if each.ingredient == :salt { each.amount } else { 0 })
      .any(id => later.portions[id].measured_by == made.cause)
    :fiery => most_on_plate(after, each => if each.ingredient is :chilli | :pepper {
      each.amount
    } else {
      0
    }).any(id => later.portions[id].measured_by == made.cause)
    :unserved => {
      own = later.portions.filter(each => each.measured_by == made.cause)
      own.any(each => each.place is :vessel(_) and not is_leftover(each, later.at(:plate)))
    }
    :empty_plate => made.cause == @emptier(after)
  }
}

fn is_leftover(portion: Portion, plate: [Portion]) -> Bool {
  plate.any(served => {
    were_eggs =
      [served, portion].all(each => each.ingredient == :egg or each.separated_by is not none)
    is_alike =
      served.ingredient == portion.ingredient and served.separated_by == portion.separated_by
    (served.measured_by == portion.measured_by and (is_alike or were_eggs))
      or (served.separated_by is not none and served.separated_by == portion.separated_by)
  })
}

fn most_on_plate(session: Session, strength: fn(Portion) -> Int) -> List<Size> {
  portions = session.kitchen.ledger.portions
  ids = session.kitchen.ledger.ids_at(:plate)
  ids.filter(id => ids.all(other => strength(portions[other]) <= strength(portions[id])))
}

// If there's still food, it's the serving that missed the plate. Otherwise dinner was thrown out.
fn Witness.emptier(self, session: Session) -> Step {
  portions = session.kitchen.ledger.portions
  binned = session.kitchen.ledger.ids_at(:bin)
  if binned.size < portions.size { return session.entries.size }

  dinner = binned.filter(id => not food.is_only_medium([portions[id]]))
  (if dinner.is_empty() { binned } else { dinner }).map(id => @arrived[id]).max()
    else session.entries.size
}

pub fn Witness.check(edit self, before: Session, after: Session, answer: [Text]) {
  if after.entries.size == before.entries.size { return }

  @watch(before, after)
  for damage in Damage.all { @check_damage(damage, before, after) }
  @check_spills(after)
  for made in after.chef.complaints[before.chef.complaints.size..] {
    expect (made.trouble, @is_fair(made, before, after)) == (made.trouble, true)

    quote = "I blame instruction {made.cause}, \"{after.entries[made.cause - 1].said}\"."
    expect answer.any(line => line.contains(quote))
  }

  if after.is_over { check_reminders(after, answer) }
}

// Damage that reaches the plate is brought up again, against an instruction that did it.
fn check_reminders(session: Session, answer: [Text]) {
  plate = session.kitchen.ledger.at(:plate)
  for damage in Damage.all {
    causes = plate
      .filter(each => damage == :burnt or not each.has(:burnt))
      .filter_map(each => each.marks.get(damage.change))
    start = "I can still taste {damage.trouble.charge} from instruction "
    named = answer.filter_map(line => line.strip_prefix(start)?.cut(',').0.to_int())
    expect named.size == min(causes.size, 1) and named.all(step => causes.has(step))
  }
}

// Has him follow or refuse one instruction, and returns whether he followed it.
pub fn Witness.dictate(edit self, edit session: Session, line: Str) -> Bool {
  before = copy session
  answer = session.hear(line)
  @check(before, session, answer)
  answer[0].starts_with("[")
}

pub const long_absence = "knead 100 g flour in another bowl for 3 hours"
