// One conversation with the chef. It takes a line, and returns the lines of his answer.
import ./actions { Deed }
import ./chef { Chef, Trouble }
import ./dishes
import ./food
import ./help
import ./kitchen { Kitchen }
import ./ledger { Change, Step, weight }
import ./narration { subject }
import ./orders { Order }
import ./plans
import ./references { Memory }
import ./voice
import ./words

// One instruction: what the cook said, what the chef did, and what came of it.
pub data Entry { said: Text, deed: Text, story: List<Text> }

pub type Session {
  pub readonly kitchen: Kitchen = Kitchen.new(),
  pub readonly chef: Chef = Chef.new(),
  pub readonly entries: List<Entry> = [],  // Instruction 1 is at index 0.
  pub readonly is_over: Bool = false,
  memory: Memory = Memory.new(),
}

pub fn Session.new() -> Session { Session {} }

pub fn Session.hear(edit self, line: Str) -> List<Text> {
  match words.split(line).filter(word => word != ".").join(" ") {
    "help" => return help.instructions()
    "pantry" => return help.pantry()
    "look" | "look around" => return help.look(@kitchen, @chef)
    else => {}
  }

  var answer = List<Text>()
  all = orders.parse(line) catch e { return [e.reason] }
  for order in all {
    answer.append(@follow(order) catch e {
      answer.push(if all.size == 1 { e.reason } else { "I stop at \"{order.said}\". {e.reason}" })
      break
    })

    if @is_over { break }
  }

  answer
}

fn Session.follow(edit self, order: Order) -> List<Text> {
  // A refused instruction changes nothing, not even his temper.
  claim if fails { identical(self, old self) }

  plan = plans.plan(@kitchen, @memory, order)
  mood = @chef.mood()
  deed = actions.perform(edit @kitchen, edit @memory, order, plan)
  story = narration.tell(@kitchen, deed.site)
  @entries.push(Entry { said: order.said, deed: deed.text, story })

  mutter = voice.mutter(mood, @kitchen.step).map(text => "{text} ") else ""
  var answer: List<Text> = [
    (["[{@kitchen.step}] {mutter}I {deed.text}."] + deed.asides + story).join(" "),
  ]
  answer.append(@notice_damage())
  answer.append(@notice_waste(deed))
  answer.append(@notice_sauces())
  if @chef.mood() != mood { answer.push(voice.gesture(@chef.mood())) }
  if order.verb == :serve { @is_over = true }
  answer
}

// Returns what he says, which is nothing if he has made this very complaint before.
fn Session.complain(edit self, trouble: Trouble, about: Str, cause: Step) -> List<Text> {
  made = @chef.complain(trouble, about, cause, @entries.size) else return []
  [voice.complaint(made, @entries[cause - 1].said)]
}

table trouble_from(change: Change) -> Trouble? {
  :burnt      => :burnt
  :curdled    => :curdled
  :lumpy      => :lumpy
  :gritty     => :shell
  :overcooked => :overcooked
  _           => none
}

// One ruined pan is one complaint, which goes to the instruction that ruined the most of it.
fn Session.notice_damage(edit self) -> List<Text> {
  var said = List<Text>()
  for (_, change), events in @kitchen.events.group_by(event => (event.place, event.change)) {
    trouble = trouble_from(change) else continue
    worst = events.max_by(event => weight(@kitchen.ledger.get(event.ids))) else continue
    portions = @kitchen.ledger.get(worst.ids)
    if change == :overcooked and food.has_change(portions, :burnt) { continue }
    said.append(@complain(trouble, subject(portions).text, worst.cause))
  }

  said
}

fn Session.notice_waste(edit self, deed: Deed) -> List<Text> {
  now = @kitchen.step
  binned = @kitchen.ledger.get(deed.binned)
  if not food.is_only_medium(binned) and not binned.any(food.is_ruined) {
    return @complain(:wasted, subject(binned).text, now)
  }

  match deed.futility {
    some(:no_effect) => @complain(:pointless, "", now)
    some(:never_happens) => @complain(:impossible, "", now)
    some(:cannot_undo) => @complain(:undo, "", now)
    none => []
  }
}

fn Session.notice_sauces(edit self) -> List<Text> {
  var said = List<Text>()
  for place, ids in @kitchen.ledger.ids_by_place() {
    if place is not :vessel(_) { continue }
    sauce = dishes.sauce_in(@kitchen.ledger.get(ids)) else continue
    if @chef.admire(sauce) { said.push(voice.admiration(sauce)) }
  }

  said
}
