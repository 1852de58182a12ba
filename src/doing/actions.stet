// Carries out a plan, and says exactly what was done. Nothing here can be refused.
import ../food { can_drain, has_change, is_in_shell, is_runny }
import ../liquids
import ../methods
import ../narration { heat_phrase, subject }
import ../pantry
import ../planning/plans { Fresh, Plan, kind_of }
import ../planning/references { Memory }
import ../prose
import ../reading/orders { Order }
import ../reading/vocabulary { Verb }
import ./kitchen { Goal, Heat, Kitchen, Scoop, Seconds }
import ./ledger { Id, Place, only_advances }

// Why an instruction achieved nothing.
pub type Futility = no_effect | never_happens | cannot_undo

pub data Deed {
  text: Text = "",  // It reads both after "I" and as a step of a recipe.
  site: Place? = none,
  asides: List<Text> = [],
  futility: Futility? = none,
  binned: List<Id> = [],
  has_waited: Bool = false,  // He let time pass on purpose.
}

// One plan, while it's being carried out at its site.
type Job {
  plan: Plan,  // He adds to its `kept` and `spared` as that food is fetched or divided.
  site: Place,
  whites_to: Place?,   // The site keeps the yolks of eggs that he separates.
  ids: List<Id> = [],  // The food that was named, all now at the site.
  what: Text = "",
  has_gathered: Bool = false,  // Some food came to the site.
  to_drain: List<Place> = [],  // Where the named food's liquid is, now that the food has moved.
  deed: Deed,
}

// The liquid is drained to the site, and not from it.
fn Job.is_straining(self) -> Bool { @plan.order.verb == :drain and @plan.is_pouring }

// As in "off the heat, pour off the oil".
fn Job.stops_source(self) -> Bool {
  @plan.is_pouring and @site == :bin and @plan.order.heat == :off
}

pub fn perform(edit kitchen: Kitchen, edit memory: Memory, take plan: Plan) -> Deed {
  proved require plan.takes_nothing_from_bin(kitchen)
  claim only_advances((old kitchen).ledger.portions, kitchen.ledger.portions)
  claim if (old plan).order.seconds is some(time) {
    kitchen.seconds == (old kitchen).seconds + time
  }

  // Every draining is told to keep all that the plan does.
  claim before Kitchen.drain(_, _, kept) { kept.has_all((old plan).kept) }

  verb = plan.order.verb
  kitchen.begin()
  if verb == :serve { kitchen.shed_cover(:plate) }

  site = match plan.site {
    none => return perform_general(edit kitchen, plan.order)
    some(:at(place)) => place
    some(:clean(ware)) => kitchen.fetch(ware)
  }

  whites_to: Place? = if verb == :separate { kitchen.fetch(:bowl) } else { none }
  var job = Job { plan, site, whites_to, deed: Deed { site } }
  job.remember(kitchen, edit memory)
  job.gather(edit kitchen, edit memory)
  if kind_of(verb) == :covering { job.work_on_cover(edit kitchen) } else { job.work(edit kitchen) }

  job.deed
}

// Notes what later words such as "it" and "the rest" will mean. No food has moved yet.
fn Job.remember(self, kitchen: Kitchen, edit memory: Memory) {
  portions = kitchen.ledger.portions
  for source in Set.of(@plan.scoops.map(scoop => portions[scoop.id].place)) { memory.touch(source) }
  if @whites_to is some(bowl) { memory.touch(bowl) }

  memory.touch(@site)
  if @plan.order.verb == :cover { memory.note_covering(@site, kitchen.step) }
  if @plan.joins_food { memory.note_adding(kitchen.step) }

  divided = @plan.scoops.filter(scoop => scoop.amount < portions[scoop.id].amount)
  rest = divided.map(scoop => scoop.id) + @plan.passed_over
  if not rest.is_empty() { memory.leave_behind(rest) }
}

fn perform_general(edit kitchen: Kitchen, order: Order) -> Deed {
  deed = match order.verb {
    :preheat => {
      kitchen.set_oven(order.degrees else kitchen.oven)
      Deed { text: "set the oven to {kitchen.oven}°C" }
    }
    :wait => {
      seconds = order.seconds else 60
      for place in places(kitchen) { kitchen.leave_on_heat(place) }
      kitchen.pass(seconds)
      return Deed { text: "wait for {prose.duration(seconds)}", has_waited: seconds > 0 }
    }
    :stop => Deed { text: stop_all(edit kitchen, order) }
    :serve => Deed { text: "serve what is on the plate" }
    else => Deed { text: "stare at the food, which stays as it is", futility: :cannot_undo }
  }

  seconds = order.seconds else return deed
  kitchen.pass(seconds)
  Deed {
    ..deed,
    text: "{deed.text} and wait for {prose.duration(seconds)}",
    has_waited: seconds > 0,
  }
}

// Stops the cooking in the oven, or else everywhere, and returns the words for that.
fn stop_all(edit kitchen: Kitchen, order: Order) -> Text {
  is_oven = order.appliance == :oven
  var has_emptied_oven = false
  for place in places(kitchen) {
    heat = kitchen.station(place).heat
    comes_out = heat.is_in_oven() and not order.is_switching_off
    if comes_out { has_emptied_oven = true }
    if comes_out or (heat is :hob(_) and not is_oven) { kitchen.set_heat(place, :off) }
  }

  if has_emptied_oven {
    return "take everything {if is_oven { "" } else { "off the heat and " }}out of the oven"
  }

  kitchen.turn_off_oven()
  if is_oven { "turn off the oven" } else { "turn everything off" }
}

fn places(kitchen: Kitchen) -> List<Place> {
  kitchen.stations.keys().map(vessel => Place.vessel(vessel))
}

fn Job.gather(edit self, edit kitchen: Kitchen, edit memory: Memory) {
  proved require @plan.takes_nothing_from_bin(kitchen)
  claim only_advances((old kitchen).ledger.portions, kitchen.ledger.portions)
  claim @plan.kept.has_all(old @plan.kept)

  var parts = List<Text>()
  for source, scoops in @plan.scoops.group_by(scoop => kitchen.ledger.portions[scoop.id].place) {
    invariant @site == :bin or @plan.takes_nothing_from_bin(kitchen)
    invariant only_advances((old kitchen).ledger.portions, kitchen.ledger.portions)

    parts.push(@take_from(edit kitchen, source, scoops))
  }

  for fresh in copy @plan.fresh {
    invariant only_advances((old kitchen).ledger.portions, kitchen.ledger.portions)

    parts.push(@fetch(edit kitchen, edit memory, fresh))
  }

  if @ids.is_empty() {
    @ids = kitchen.ledger.ids_at(@site)
    @to_drain.push(@site)
    if not @ids.is_empty() { parts.push(@name_of(kitchen.ledger.get(@ids))) }
  }

  @what = prose.listed(parts)
  if @site == :bin { @deed.binned = @ids }
  if not @plan.fresh.is_empty() or @ids.size < kitchen.ledger.ids_at(@site).size {
    memory.mention(@ids)
  }
}

fn Job.name_of(self, portions: [ledger.Portion]) -> Text {
  if @plan.order.verb == :mash {
    narration.name_with_pieces(portions, @plan.lists_pieces)
  } else {
    subject(portions).text
  }
}

// Brings food to the site, unless it's there already, and returns the words for it.
fn Job.take_from(edit self, edit kitchen: Kitchen, source: Place, scoops: [Scoop]) -> Text {
  proved require @site == :bin or every scoop in scoops { kitchen.ledger.is_outside_bin(scoop.id) }
  claim only_advances((old kitchen).ledger.portions, kitchen.ledger.portions)
  claim @site == :bin or ledger.bins_nothing((old kitchen).ledger.portions, kitchen.ledger.portions)
  claim @plan.kept.has_all(old @plan.kept)

  portions = kitchen.ledger.get(scoops.map(scoop => scoop.id))
  name = if @is_straining() { "the {food.names(portions)}" } else { @name_of(portions) }
  if source == @site {
    @ids.extend(scoops.map(scoop => scoop.id))
    @to_drain.push_unique(@site)
    return name
  }

  is_all = scoops.sum(scoop => scoop.amount) == ledger.weight(portions)
  share = if is_all { "" } else { "{amount_in(kitchen, scoops, @plan.is_pouring)} of " }
  moved = kitchen.move(scoops, @site)
  @ids.extend(moved)
  @has_gathered = true

  // A share is spared if its food was, and can't be told from another half that it rejoins.
  if not is_all {
    whole = kitchen.ledger.get(scoops.map(scoop => scoop.id).filter(id => @plan.spared.has(id)))
    @plan.spared.retain(id => not moved.has(id))
    @plan.spared.extend(
      moved.filter(id => food.has_ingredient(whole, kitchen.ledger.portions[id].ingredient))
    )
  }

  if @stops_source() { kitchen.set_heat(source, :off) }

  left = kitchen.ledger.at(source)
  if scoops.all(scoop => @plan.kept.has(scoop.id)) {
    @plan.kept.extend(moved)  // Half of a sauce is new portions.
  } else if portions.any(can_drain) {
    @to_drain.push_unique(@site)
  } else if is_all and left.any(can_drain) {
    @to_drain.push_unique(source)
  }

  // Taking off all the cooking water is draining, whatever the words. A pan that has only been
  // drained of oil is still the one to fry in.
  if portions.any(can_drain) and not left.is_empty() and not left.any(can_drain) {
    kitchen.leave_drained(source)
  } else if @is_straining() and is_all {
    kitchen.leave_on_heat(source)
  }

  "{share}{name} from {kitchen.name(source)}"
}

// Brings food from the pantry to the site, and returns the words for it.
fn Job.fetch(edit self, edit kitchen: Kitchen, edit memory: Memory, fresh: Fresh) -> Text {
  claim only_advances((old kitchen).ledger.portions, kitchen.ledger.portions)
  claim @plan.kept.has_all(old @plan.kept)

  id = kitchen.add(fresh.measure, @site, fresh.is_boiling)
  if fresh.is_own_water() { memory.note_own_water(id) }

  // As in "drain it into 200 ml cream".
  if @plan.order.target?.noun == :ingredient(fresh.measure.ingredient) { @plan.kept.add(id) }

  var part = fresh.measure.ingredient.measure(fresh.measure.amount)
  if fresh.choice == :top_up { part = "another {part}" }
  if fresh.is_boiling { part += " (boiling)" }
  for change in fresh.prepared {
    invariant only_advances((old kitchen).ledger.portions, kitchen.ledger.portions)

    if change == :cracked { kitchen.crack([id]) } else { kitchen.cut([id], change) }
    if kitchen.ledger.portions[id].has(change) and change != :cracked { part += " ({change.name})" }
  }

  if is_in_shell(kitchen.ledger.portions[id])
      and @plan.order.verb == :add
      and not kitchen.ledger.at(@site).any(each => each.ingredient == :water) {
    @deed.asides.push("In the shell. You didn't say crack.")
  }

  @ids.push(id)
  @to_drain.push_unique(@site)
  @has_gathered = true
  part
}

// What's dissolved in a liquid adds nothing to its millilitres.
fn amount_in(kitchen: Kitchen, scoops: [Scoop], is_pouring: Bool) -> Text {
  portions = kitchen.ledger.portions
  liquid = scoops.filter(scoop => portions[scoop.id].ingredient.unit() == "ml")
  is_liquid = is_pouring
    and not liquid.is_empty()
    and not scoops.any(scoop => food.is_loose(portions[scoop.id]))
  (counted, unit) = if is_liquid { (liquid[..], "ml") } else { (scoops, "g") }
  "{counted.sum(scoop => scoop.amount).ceil_div(pantry.gram)} {unit}"
}

// Says what is being worked on, as in "the onion in the pan" or "the empty pan".
fn Job.object(self, kitchen: Kitchen) -> Text {
  if @what.is_empty() { kitchen.name(@site) } else { "{@what} {kitchen.within(@site)}" }
}

// He sees to the cover, then the heat, then the work of his hands, and then lets time pass.
fn Job.work(edit self, edit kitchen: Kitchen) {
  claim before Kitchen.drain(_, _, kept) { kept.has_all(old @plan.kept) }
  claim only_advances((old kitchen).ledger.portions, kitchen.ledger.portions)
  claim if (old self).plan.order.seconds is some(time) {
    kitchen.seconds == (old kitchen).seconds + time
  }

  covering: Text? = if @plan.covered is some(is_on) {
    @set_cover(edit kitchen, is_on)
  } else {
    none
  }

  before = kitchen.station(@site).heat
  heat = @heat_to_set(kitchen, before)
  if heat is some(chosen) { @set_heat(edit kitchen, before, chosen) }

  earlier_events = kitchen.events.size
  deed = if @is_about_vessel(heat) {
    @tell_heat(kitchen, before, heat)
  } else {
    @use_hands(edit kitchen, before) + @heat_words(kitchen, heat)
  }

  @deed.text = if covering is some(words) { "{words}, then {deed}" } else { deed }
  has_worked = covering is not none
    or kitchen.events.size > earlier_events
    or @has_gathered
    or kitchen.station(@site).heat != before
  prove only_advances((old kitchen).ledger.portions, kitchen.ledger.portions)

  seconds = @spend_time(edit kitchen)
  if @plan.order.verb == :steam { @finish_steaming(edit kitchen) }
  if not (has_worked or seconds > 0 or @needs_no_effect(kitchen)) and @deed.futility is none {
    @deed.futility = :no_effect
  }
}

fn Job.set_heat(self, edit kitchen: Kitchen, before: Heat, heat: Heat) {
  // The oven is on or off for all that's in it.
  if heat == :oven { kitchen.set_oven(@plan.order.degrees else kitchen.oven) }
  if heat == :unlit_oven { kitchen.turn_off_oven() }

  // Turning down a flame that's that low already takes on no blame either.
  is_low_already = @plan.order.verb == :lower and heat == before
  if not is_low_already { kitchen.set_heat(@site, heat) }
}

// All that he does is to change the vessel's heat to `heat`.
fn Job.is_about_vessel(self, heat: Heat?) -> Bool {
  verb = @plan.order.verb
  verb is :stop | :turn | :lower | :raise or (verb == :lift and heat == Heat.off)
}

// The words that end a deed of his hands, for each heat that he has set.
fn Job.heat_words(self, kitchen: Kitchen, heat: Heat?) -> Text {
  own = heat.map(chosen => " {heat_phrase(kitchen, chosen)}") else ""
  if @stops_source() { "{own} {heat_phrase(kitchen, :off)}" } else { own }
}

// It isn't wasted effort even if it changes nothing, like tasting, or stirring a hot pan.
fn Job.needs_no_effect(self, kitchen: Kitchen) -> Bool {
  verb = @plan.order.verb
  is_tending_heat = verb is :stir | :whisk | :flip and kitchen.station(@site).is_heated()
  is_setting_out = verb == :add and @what.is_empty()
  is_tending_heat
    or is_setting_out
    or verb is :taste | :serve | :lift | :cool
    or not @plan.order.goals.is_empty()
}

fn Job.work_on_cover(edit self, edit kitchen: Kitchen) {
  claim only_advances((old kitchen).ledger.portions, kitchen.ledger.portions)
  claim if (old self).plan.order.seconds is some(time) {
    kitchen.seconds == (old kitchen).seconds + time
  }

  change = @set_cover(edit kitchen, is_on: @plan.order.verb == :cover)
  @deed.text = change else "try to {@plan.order.verb.name} {kitchen.name(@site)}"
  is_waiting = @plan.order.seconds is not none or not @plan.order.goals.is_empty()
  if is_waiting { @deed.text += " and wait" }
  if change is none and not is_waiting { @deed.futility = :no_effect }
  _ = @spend_time(edit kitchen)
}

// Returns the words for what he did, or none if the site was that way already.
fn Job.set_cover(self, edit kitchen: Kitchen, is_on: Bool) -> Text? {
  claim only_advances((old kitchen).ledger.portions, kitchen.ledger.portions)

  if kitchen.is_covered(@site) == is_on { return none }

  if is_on { kitchen.cover(@site) } else { kitchen.uncover(@site) }
  "{if is_on { "cover" } else { "uncover" }} {kitchen.name(@site)}"
}

// Returns none if there's nothing to set. Only a vessel has a heat.
fn Job.heat_to_set(self, kitchen: Kitchen, before: Heat) -> Heat? {
  heat = try methods.heat_for(@plan.order, before, kitchen.ledger.at(@site))
  if @site is not :vessel(_) or (heat == :off and before == :off) { none } else { heat }
}

// These deeds speak only of the vessel, so any food that was brought to it needs its own words.
fn Job.tell_heat(self, kitchen: Kitchen, before: Heat, heat: Heat?) -> Text {
  vessel = kitchen.name(@site)
  chosen = heat else {
    return if @has_gathered {
      "put {@object(kitchen)}"
    } else {
      "leave {vessel} {heat_phrase(kitchen, before)}"
    }
  }

  deed = match chosen {
    :off => "take {vessel} {away_from(before)}"
    :unlit_oven if before == :oven => "turn off the oven"
    :unlit_oven => "leave {vessel} {heat_phrase(kitchen, chosen)}"
    else => "put {vessel} {heat_phrase(kitchen, chosen)}"
  }

  if @has_gathered { "put {@object(kitchen)}, then {deed}" } else { deed }
}

// Does the part of the job that takes no heat or time, and returns the start of the deed.
fn Job.use_hands(edit self, edit kitchen: Kitchen, before: Heat) -> Text {
  claim before Kitchen.drain(_, _, kept) { kept.has_all(old @plan.kept) }
  claim only_advances((old kitchen).ledger.portions, kitchen.ledger.portions)

  verb = @plan.order.verb
  object = @object(kitchen)
  match verb {
    :crack => kitchen.crack(@ids)
    :separate => return @separate(edit kitchen)
    :chop => kitchen.cut(@ids, :chopped)
    :grate => kitchen.cut(@ids, :grated)
    :stir => kitchen.mix(@site, :stir)
    :whisk => kitchen.mix(@site, :whisk)
    :knead => kitchen.mix(@site, :knead)
    :mash => kitchen.mix(@site, :mash, @plan.spared)
    :flip => kitchen.flip(@ids)
    :peel => kitchen.peel(@ids)
    :shape => kitchen.shape(@ids)
    :drain if @is_straining() and not @has_gathered => return "leave {object}"
    :drain if @is_straining() => return "drain {@what} into {kitchen.name(@site)}"
    :drain => return @drain(edit kitchen)
    else => {}
  }

  match verb {
    :add | :season | :lift if @what.is_empty() and before == :off => "set out {object}"
    :add | :season | :lift | :plate | :bin if @has_gathered => "put {object}"
    :serve => "serve {object}"
    :add | :season | :lift | :plate | :bin | :wait | :prove | :cool | :chill => "leave {object}"
    :crack | :stir | :whisk
      if @has_gathered
        and (@plan.order.is_adding or verb == :crack)
        and @what.size > 0
        and not references.is_board(@site)
        and @site != :plate => "{verb.name} {@what} into {kitchen.name(@site)}"
    else => "{verb.name} {object}"
  }
}

// Returns the start of the deed.
fn Job.separate(self, edit kitchen: Kitchen) -> Text {
  whites_to = @whites_to else panic("he fetches a bowl for the whites")
  eggs = kitchen.ledger.at(@site).group_by(each => each.came_from).map((source, portions) => {
    origin = source.map(place => " from {kitchen.name(place)}") else ""
    "{food.measures(portions)}{origin}"
  })

  kitchen.separate(@site, whites_to)
  parts =
    [@site, whites_to].map(bowl => "{subject(kitchen.ledger.at(bowl)).text} {kitchen.within(bowl)}")
  "separate {prose.listed(eggs)}, putting {prose.listed(parts)}"
}

// Bins the liquid that the named food was in, and returns the start of the deed.
fn Job.drain(edit self, edit kitchen: Kitchen) -> Text {
  claim before Kitchen.drain(_, _, kept) { kept.has_all(old @plan.kept) }
  claim only_advances((old kitchen).ledger.portions, kitchen.ledger.portions)

  var parts = List<Text>()
  for place in copy @to_drain {
    invariant only_advances((old kitchen).ledger.portions, kitchen.ledger.portions)

    binned = kitchen.drain(place, @plan.kept)
    if binned.is_empty() { continue }

    parts.push("the {food.names(kitchen.ledger.get(binned))} from {kitchen.name(place)}")
    @deed.binned.extend(binned)
  }

  object = @object(kitchen)
  if parts.is_empty() {
    return "{if @has_gathered { "put" } else { "try to drain" }} {object}"
  }

  draining = "drain {prose.listed(parts)} into the bin"
  if replace(edit @has_gathered, true) { "put {object}, then {draining}" } else { draining }
}

fn Job.finish_steaming(edit self, edit kitchen: Kitchen) {
  claim before Kitchen.drain(_, _, kept) { kept.has_all(old @plan.kept) }
  claim only_advances((old kitchen).ledger.portions, kitchen.ledger.portions)

  kitchen.mark_steamed(@site)
  kitchen.uncover(@site)
  kitchen.set_heat(@site, :off)
  var parts: List<Text> = ["uncover {kitchen.name(@site)}", "take it off the heat"]

  // Tomatoes can cook down to a sauce, which no draining may part from its liquid.
  is_sauce = not liquids.sauce_liquid(kitchen.ledger, kitchen.ledger.ids_at(@site)).is_empty()
  if not is_sauce { @deed.binned = kitchen.drain(@site, @plan.kept) }
  if not @deed.binned.is_empty() {
    parts.push("drain the {food.names(kitchen.ledger.get(@deed.binned))} into the bin")
  }

  @deed.text = "{@deed.text.trim_suffix(", covered")}, then {prose.listed(parts)}"
}

table away_from(heat: Heat) -> Str {
  :oven or :unlit_oven => "out of the oven"
  :fridge              => "out of the fridge"
  _                    => "off the heat"
}

// Lets the kitchen's clock run. Returns the seconds that were spent on purpose, as against the few
// that any job takes.
fn Job.spend_time(edit self, edit kitchen: Kitchen) -> Int {
  claim only_advances((old kitchen).ledger.portions, kitchen.ledger.portions)
  claim if (old self).plan.order.seconds is some(time) {
    kitchen.seconds == (old kitchen).seconds + time
  }

  is_stirred = @plan.order.stirring is not none
    or kind_of(@plan.order.verb) == :mixing
    or methods.method_of(@plan.order.verb)?.is_stirred == true
  goals = @goals(kitchen)
  fixed: Seconds? = @plan.order.seconds
    else if goals.is_empty() { methods.usual_seconds(@plan.order.verb) } else { none }
  if fixed is none and goals.is_empty() {
    kitchen.pass(handling_seconds(@plan.order.verb))
    return 0
  }

  kitchen.leave_on_heat(@site)
  var seconds = fixed else 0
  if fixed is some(length) {
    kitchen.pass(length, if is_stirred { @site } else { none }, @plan.spared)
  } else {
    (taken, has_reached) =
      kitchen.pass_until(@site, goals, is_stirred, @plan.keeps_wet, @plan.spared)
    seconds = taken
    if not has_reached { @deed.futility = :never_happens }
  }

  pause = if @deed.text.ends_with(heat_phrase(kitchen, :unlit_oven)) { "," } else { "" }
  if seconds > 0 { @deed.text += "{pause} for {prose.duration(seconds)}" }
  if @plan.order.stirring is not none {
    // The kitchen only stirs a vessel, and only as time passes.
    has_stirred = kind_of(@plan.order.verb) == :mixing or (seconds > 0 and @site is :vessel(_))
    if not has_stirred { kitchen.mix(@site, :stir) }
    @deed.text += ", stirring"
  }

  @deed.has_waited = seconds > 0
  if @deed.has_waited and kitchen.is_covered(@site) { @deed.text += ", covered" }
  seconds
}

fn Job.goals(self, kitchen: Kitchen) -> List<Goal> {
  if @plan.order.goals.is_empty() and @usual_goal(kitchen) is some(usual) { return [usual] }

  station = kitchen.station(@site)
  @plan.order.goals.map(goal => match goal {
    :set if station.is_heated() => Goal.cooked
    :risen if station.heat.can_cook(kitchen.oven) => Goal.cooked
    else => goal
  })
}

// Food that has cooked through already is fried or baked until it browns, or simmered for a while.
fn Job.usual_goal(self, kitchen: Kitchen) -> Goal? {
  usual = try methods.method_of(@plan.order.verb)?.goal
  contents = kitchen.ledger.at(@site)
  is_all_cooked =
    contents.all(each => each.has(:cooked) or (each.ingredient.cooks == 0 and not each.has(:bound)))
  if usual != :cooked or not is_all_cooked { return usual }
  if @plan.order.verb == :boil { return :hot }
  if contents.any(is_runny) or has_change(contents, :browned) { none } else { :browned }
}

table handling_seconds(verb: Verb) -> Seconds {
  :chop or :grate or :mash => 30
  :stir or :whisk          => 20
  :serve                   => 0
  _                        => 5
}
