// Reads instructions from standard input, a line at a time, and prints the chef's answers.
import cli
import io
import printf
import unix { Terminal }
import unicode/wrapping
import ./doing/actions
import ./doing/kitchen
import ./doing/ledger
import ./help
import ./session { Session }

// Food only moves, to the bin or anywhere else, as a plan says, or by draining, boiling over or
// separating.
claim never uses ledger.Ledger.move except [kitchen.Kitchen.move]

claim never uses kitchen.Kitchen.move except [
  actions.Job.take_from,
  kitchen.Kitchen.drain,
  kitchen.Kitchen.boil_over,
  kitchen.Kitchen.separate,
]

const line_width = 78

// Dictate a recipe, a line at a time, to a short-tempered chef. Say "help" to him for examples.
data Options {}

Options is cli.Cli

// Prints each paragraph in whole lines, with a blank line after the last.
fn say(paragraphs: [Text]) {
  for paragraph in paragraphs {
    safe = printf.replace_control_chars(paragraph)
    rows = wrapping.at_spaces(safe, F64(line_width - 2), word => F64(word.char_count()))
    if rows.is_empty() { Console.print("") }
    for at, row in rows {
      Console.print(if at == 0 { row } else { "  {row}" })
    }
  }

  if not paragraphs.is_empty() { Console.print("") }
}

fn converse() {
  // A terminal has shown the cook's words already, but a transcript would lack them.
  is_echoing = not Terminal.is_terminal(:input)
  var session = Session.new(), input = io.stdin()
  say([help.greeting])
  while not session.is_over {
    bytes = input.read_line() else return say(session.hear_silence())
    line = bytes.utf8_lossy()
    if is_echoing and not line.is_blank() {
      Console.print("> {printf.replace_control_chars(line)}")
    }

    say(session.hear(line))
  }
}

fn main() -> u8 {
  _ = cli.read<Options>("chef") catch e { return cli.report(e) }
  converse() catch e { return io.report(2, "chef: {e}") }

  0
}
