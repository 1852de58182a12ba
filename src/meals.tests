// Dictates a meal, and reads back how it went.
import ./chef { Trouble }
import ./help
import ./ledger
import ./session { Session }

// A slash separates the lines, and he has to follow each.
pub fn after(lines: Str) -> Session {
  var session = Session.new()
  for line in lines.split_text(" / ") { dictate(edit session, line) }
  session
}

fn dictate(edit session: Session, line: Str) { expect session.hear(line)[0].starts_with("[") }

// The seconds that the last of the lines takes.
pub fn seconds_for(lines: Str) -> Int {
  var session = Session.new(), start = 0
  for line in lines.split_text(" / ") {
    start = session.kitchen.seconds
    dictate(edit session, line)
  }

  session.kitchen.seconds - start
}

pub fn deeds(session: Session) -> List<Text> { session.entries.map(entry => entry.deed) }

pub fn last_deed(session: Session) -> Text { session.entries.last()?.deed else panic("no steps") }

pub fn look(session: Session) -> List<Text> { help.places(session.kitchen) }

pub fn blame(session: Session) -> List<(Trouble, ledger.Step)> {
  session.chef.complaints.map(each => (each.trouble, each.cause))
}

pub fn check_refused(start: Session, line: Str) {
  var session = copy start
  _ = session.hear(line)
  expect (line, session == start) == (line, true)
}

// He answers the two lines alike, but for quoting them, and they leave the same kitchen.
pub fn check_same_answer(start: Session, line: Str, plain: Str) {
  var session = copy start, model = copy start
  answer = session.hear(line).map(each => unquoted(each))
  expect (line, answer) == (line, model.hear(plain).map(each => unquoted(each)))
  expect session.kitchen == model.kitchen and session.chef == model.chef
}

fn unquoted(line: Str) -> Text { "{line.cut('"').0}{line.cut_last('"').1 else ""}" }

// All that he says as he serves.
pub fn verdict(start: Session) -> Text {
  var session = copy start
  session.hear("serve").join("\n")
}

// Names all that's covered.
pub fn covered(session: Session) -> Text {
  session.kitchen.covers.keys().map(place => session.kitchen.name(place)).sorted().join(", ")
}
