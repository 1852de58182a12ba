// One conversation with the chef. It takes a line, and returns the lines of his answer.
import ./chef { Chef, Trouble, trouble_from }
import ./dishes
import ./doing/actions { Deed }
import ./doing/kitchen { Kitchen }
import ./doing/ledger { Step, weight }
import ./food
import ./help
import ./narration { subject }
import ./planning/plans
import ./planning/references { Memory }
import ./reading/clauses
import ./reading/orders { Order }
import ./reading/words
import ./recipe { Entry }
import ./review
import ./voice

pub type Session {
  pub readonly kitchen: Kitchen = Kitchen.new(),
  pub readonly chef: Chef = Chef.new(),
  pub readonly entries: List<Entry> = [],  // Instruction 1 is at index 0.
  pub readonly is_over: Bool = false,
  memory: Memory = Memory.new(),
}
  // Every complaint points to an instruction that the cook really gave.
  claim every complaint in @chef.complaints { 1 <= complaint.cause <= @entries.size }
  // No line undoes a change or takes food out of the bin, as swapping in an older kitchen would.
  claim every method {
    ledger.only_advances((old self).kitchen.ledger.portions, @kitchen.ledger.portions)
  }
  // No line calms him without a new sauce, or makes him forget a complaint.
  claim every method {
    @chef.temper >= (old self).chef.temper or @chef.sauces.size > (old self).chef.sauces.size
  }
  claim every method {
    (old self).chef.sauces.is_prefix_of(@chef.sauces)
      and (old self).chef.complaints.is_prefix_of(@chef.complaints)
  }
  // The recipe has one step for each instruction, under the number that he gave it.
  claim @entries.size == @kitchen.step

pub fn Session.new() -> Session { Session {} }

pub fn Session.hear(edit self, line: Str) -> List<Text> {
  // A line that gets no number changes nothing: not the heat, the clock, his temper or what "it"
  // means. That covers a word that he doesn't know, and questions such as "look".
  claim if @entries.size == (old self).entries.size { identical(self, old self) }
  claim if not Session.follow returned _ { identical(self, old self) }

  // Once he has refused an instruction, he drops the rest of the line. What he did before stands.
  claim before Session.follow(_, _) { Session.follow never failed }
  claim every Session.follow(left, _) failed _ { identical(self, left) }

  // He says why.
  claim every clauses.parse(_) failed refusal { result == [refusal.reason] }
  claim every Session.follow(_, _) failed refusal {
    result.last() is some(last) and last.ends_with(refusal.reason)
  }

  match words.split(line).filter(word => not words.is_stop(word)).join(" ") {
    "help" => return help.instructions()
    "pantry" => return help.pantry()
    "look" | "look around" => return help.look(@kitchen, @chef)
    else => {}
  }

  var answer = List<Text>()
  all = clauses.parse(line) catch e { return [e.reason] }
  if all.is_empty() and not line.is_blank() { return ["Yes, yes. An instruction, please."] }

  for order in all {
    answer.append(@follow(order) catch e {
      answer.push(if all.size == 1 { e.reason } else { "I stop at \"{order.said}\". {e.reason}" })
      break
    })

    if @is_over { break }
  }

  answer
}

fn Session.follow(edit self, heard: Order) -> List<Text> {
  // A refused instruction changes nothing, not even his temper.
  claim if fails { identical(self, old self) }
  claim if succeeds { @entries.size == (old self).entries.size + 1 }

  // If he follows an instruction that has a time, just that time passes.
  claim if succeeds and heard.seconds is some(time) {
    @kitchen.seconds == (old self).kitchen.seconds + time
  }

  plan = plans.plan(@kitchen, @memory, heard)
  verb = plan.order.verb
  mood = @chef.mood()
  deed = actions.perform(edit @kitchen, edit @memory, plan)
  story = narration.tell(@kitchen, deed.site)
    + narration.tell_covered_cooking(@kitchen, deed.site, deed.has_waited)
  @entries.push(Entry { said: heard.said, deed: deed.text, story })

  mutter = voice.mutter(mood, @kitchen.step).map(text => "{text} ") else ""
  var answer: List<Text> = [
    (["[{@kitchen.step}] {mutter}I {deed.text}."] + deed.asides + story).join(" "),
  ]
  if verb == :taste and deed.site is some(site) {
    faults = review.faults_in(@kitchen.ledger.at(site), @kitchen.step)
      + review.scars(@kitchen.ledger.at(site))
    answer.push(voice.taste(faults.map(fault => fault.trouble)))
  }

  answer.append(@notice_damage())
  answer.append(@notice_waste(deed))
  answer.append(@notice_sauces())
  if @chef.mood() != mood { answer.push(voice.gesture(@chef.mood())) }
  if verb == :serve {
    @is_over = true
    answer.append(@judge())
  }

  answer
}

// Returns what he says, which is nothing if he has made this very complaint before.
fn Session.complain(edit self, trouble: Trouble, about: Str, cause: Step) -> List<Text> {
  made = @chef.complain(trouble, about, cause, @entries.size) else return []
  [voice.complaint(made, @entries[cause - 1].said)]
}

// One ruined pan is one complaint, which goes to the instruction that ruined the most of it.
fn Session.notice_damage(edit self) -> List<Text> {
  var said = List<Text>()
  for spill in copy @kitchen.spills {
    said.append(@complain(:boiled_over, @kitchen.name(spill.place), spill.cause))
  }

  for (_, change), events in @kitchen.events.group_by(event => (event.place, event.change)) {
    trouble = trouble_from(change) else continue
    worst = events.max_by(event => weight(@kitchen.ledger.get(event.ids))) else continue
    portions = @kitchen.ledger.get(worst.ids)
    if change == :overcooked and food.has_change(portions, :burnt) { continue }
    said.append(@complain(trouble, subject(portions).text, worst.cause))
  }

  said
}

fn Session.notice_waste(edit self, deed: Deed) -> List<Text> {
  now = @kitchen.step

  // Ruined food excuses only what shared its vessel.
  binned = @kitchen.ledger.get(deed.binned)
  spoiled = Set.of(binned.filter(food.is_ruined).map(each => each.came_from))
  good = binned.filter(each => not spoiled.has(each.came_from))
  if not food.is_only_medium(good) { return @complain(:wasted, subject(good).text, now) }

  match deed.futility {
    some(:no_effect) => @complain(:pointless, "", now)
    // If he gave up because the food was ruined, he has said so already.
    some(:never_happens)
      if @kitchen.events.any(event => trouble_from(event.change) is not none) => []
    some(:never_happens) => @complain(:impossible, "", now)
    some(:cannot_undo) => @complain(:undo, "", now)
    none => []
  }
}

fn Session.notice_sauces(edit self) -> List<Text> {
  var said = List<Text>()
  for place, ids in @kitchen.ledger.ids_by_place() {
    if place is not :vessel(_) { continue }
    sauce = dishes.sauce_in(@kitchen.ledger.get(ids)) else continue
    if @chef.admire(sauce) {
      said.push(voice.admiration(sauce, is_first: @chef.sauces.size == 1))
    }
  }

  said
}

// The cook has gone quiet for good, which he takes as an order to serve.
pub fn Session.hear_silence(edit self) -> List<Text> {
  if @is_over { return [] }
  if @entries.is_empty() { return ["Nothing? Good. My best service in years."] }
  @follow(Order { said: "(silence)", verb: :serve }) catch e {
    panic("there's always a way to serve: {e.reason}")
  }
}

fn Session.judge(edit self) -> List<Text> {
  now = @kitchen.step
  plate = @kitchen.ledger.at(:plate)
  title = review.title(plate)
  var said: List<Text> = ["", voice.naming(title, plate)]
  for scar in review.scars(plate) {
    said.push(voice.reminder(scar.trouble, scar.cause, @entries[scar.cause - 1].said))
  }

  for fault in review.final_faults(@kitchen.ledger, now) {
    said.append(@complain(fault.trouble, fault.about, fault.cause))
  }

  said.push(voice.verdict(review.stars(plate, @chef.mood(), now), @chef))
  said + [""] + recipe.write(title, @kitchen, @entries, @chef.complaints)
}
