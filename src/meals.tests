// Dictates a meal, and reads back how it went.
import ./chef { Trouble }
import ./conversations { session_after }
import ./help
import ./session { Session }
import ./ledger

// A slash separates the lines, and he has to follow each.
pub fn after(lines: Str) -> Session { session_after(lines.split_text(" / ").map(line => "{line}")) }

pub fn look(session: Session) -> List<Text> { help.places(session.kitchen) }

pub fn blame(session: Session) -> List<(Trouble, ledger.Step)> {
  session.chef.complaints.map(each => (each.trouble, each.cause))
}

pub fn check_refused(start: Session, line: Str) {
  var session = copy start
  _ = session.hear(line)
  expect (line, session == start) == (line, true)
}

// All that he says as he serves.
pub fn verdict(start: Session) -> Text {
  var session = copy start
  session.hear("serve").join("\n")
}

// Names all that's covered.
pub fn covered(session: Session) -> Text {
  session.kitchen.covers.keys().map(place => session.kitchen.name(place)).sorted().join(", ")
}
