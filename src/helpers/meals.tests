// Dictates a meal, and reads back how it went.
import ../chef { Trouble }
import ../doing/ledger { Place, Portion, Vessel }
import ../help
import ../session { Session }

pub const first_bowl = Place.vessel(Vessel { ware: :bowl, number: 1 })
pub const first_pan = Place.vessel(Vessel { ware: :pan, number: 1 })
pub const first_pot = Place.vessel(Vessel { ware: :pot, number: 1 })
pub const first_tin = Place.vessel(Vessel { ware: :tin, number: 1 })

// A slash separates the lines, and he has to follow each.
pub fn after(lines: Str) -> Session {
  var session = Session.new()
  for line in lines.split_text(" / ") { dictate(edit session, line) }
  session
}

fn dictate(edit session: Session, line: Str) { expect session.hear(line)[0].starts_with("[") }

// The seconds that the last of the lines takes.
pub fn seconds_for(lines: Str) -> Int {
  var session = Session.new(), start = 0
  for line in lines.split_text(" / ") {
    start = session.kitchen.seconds
    dictate(edit session, line)
  }

  session.kitchen.seconds - start
}

pub fn deeds(session: Session) -> List<Text> { session.entries.map(entry => entry.deed) }

pub fn last_deed(session: Session) -> Text { session.entries.last()?.deed else panic("no steps") }

pub fn look(session: Session) -> List<Text> { help.places(session.kitchen) }

pub fn blame(session: Session) -> List<(Trouble, ledger.Step)> {
  session.chef.complaints.map(each => (each.trouble, each.cause))
}

pub fn check_refused(start: Session, line: Str) {
  var session = copy start
  _ = session.hear(line)
  expect (line, session == start) == (line, true)
}

// He answers the two lines alike, but for quoting them, and they leave the same kitchen.
pub fn check_same_answer(start: Session, line: Str, plain: Str) {
  var session = copy start, model = copy start
  answer = session.hear(line).map(each => unquoted(each))
  expect (line, answer) == (line, model.hear(plain).map(each => unquoted(each)))
  expect session.kitchen == model.kitchen and session.chef == model.chef
}

fn unquoted(line: Str) -> Text { "{line.cut('"').0}{line.cut_last('"').1 else ""}" }

// All that he says as he serves.
pub fn ending(start: Session, serving: Str = "serve") -> Text {
  var session = copy start
  answer = session.hear(serving).join("\n")
  expect session.is_over
  answer
}

pub data Verdict { dish: Text, stars: Int, complaints: Int }

// Reads the verdict from what he says as he serves.
pub fn verdict(start: Session, serving: Str = "serve") -> Verdict {
  said = ending(start, serving)
  stars = said.count("★")
  expect said.contains("({stars} of 5)")
  Verdict {
    dish: between(said, "this is: ", "."),
    stars,
    complaints: between(said, "(After ", " complaint").to_int() else panic("not a count"),
  }
}

// The ingredients that the recipe lists.
pub fn ingredients(start: Session) -> List<Text> {
  between(ending(start), "\nIngredients\n", "\n\n").lines().map(line => "{line.trim_prefix("- ")}")
}

fn between(text: Str, lead: Str, end: Str) -> Text {
  rest = text.cut_text(lead).1 else panic("he never says that")
  rest.cut_text(end).0
}

// Names all that's covered.
pub fn covered(session: Session) -> Text {
  session.kitchen.covers.keys().map(place => session.kitchen.name(place)).sorted().join(", ")
}

pub const boiled_pasta = "boil 200 g pasta in 2 litres of water"

pub const salted_pasta = "boil 200 g pasta in 2 litres of salted water"

pub const roast = "roast 500 g chicken at 220 for 10 minutes"

// Returns all the food once he has heard the lines, or none if he refuses the last.
pub fn food_after(lines: Str) -> List<Portion>? {
  var session = Session.new(), is_followed = false
  for line in lines.split_text(" / ") { is_followed = session.hear(line)[0].starts_with("[") }
  if is_followed { session.kitchen.ledger.portions } else { none }
}

// All that he says once the lines have been followed and the cook goes quiet.
pub fn after_silence(lines: Str) -> Text {
  var session = after(lines)
  session.hear_silence().join("\n")
}
