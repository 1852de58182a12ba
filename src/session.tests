// How he takes a line: what he follows, what he refuses, and what a refusal leaves.
import ./helpers/conversations { FewLines, Jumble, Lines, Opening, converse, jumbled, spoken }
import ./helpers/meals { after, blame, deeds, last_deed }

test "a line stops at the first order that he can't follow" {
  var session = Session.new()
  expect session.hear("chop an onion, stir the soup and add salt") == [
    "[1] I chop 1 onion on the board.",
    "I stop at \"stir the soup\". What soup? I see no soup.",
  ]
  expect session.hear("look")
    == ["- On the board: 1 onion (chopped).", "(The chef is calm, for him.)"]
}

test "he follows a cook's turns of phrase" {
  expect deeds(after("peel and chop 2 potatoes"))
    == ["peel 2 potatoes on the board", "chop the potatoes on the board"]
  expect deeds(after("fry a steak for 2 minutes on each side / let it rest")) == [
    "fry 250 g beef in the pan over medium heat for 2 minutes",
    "flip the beef in the pan",
    "fry the beef in the pan over medium heat for 2 minutes",
    "rest the beef in the pan off the heat for 5 minutes",
  ]
  expect last_deed(after("roast a carrot / take it out")) == "take the tin out of the oven"
  expect last_deed(after("Okay, um, let's start with 2 cups of flour."))
    == "put 240 g flour in the bowl"
  expect blame(after("mix 200 g flour and 100 g butter / roll it out")).is_empty()
}

test "he refuses to clean" {
  var session = after("crack 3 eggs into a pan")
  for line in ["clean the pan", "wash the pan"] {
    expect session.hear(line)
      == ["I don't know what you mean by \"{line.cut(' ').0}\". Say \"help\" or \"pantry\"."]
  }

  expect session.hear("put 100 g flour in a separate bowl")
    == ["[2] I put 100 g flour in the bowl."]
  expect session.hear("look")
    == ["- In the pan: 3 eggs.", "- In the bowl: 100 g flour.", "(The chef is calm, for him.)"]
  expect last_deed(after("100 g flour")) == "put 100 g flour in the bowl"
}

test "a verb takes no food from the next sentence" {
  expect deeds(after("take an apple. peel. {each("", "then")} fry an onion"))[1]
    == "peel the apple on the board"
  expect deeds(after("take an apple. peel, then chop 2 potatoes"))[1]
    == "peel 2 potatoes on the board"
}

test "he answers every line, and a refusal changes nothing" (opening: Opening, lines: Lines) {
  converse(opening, lines, (before, after, answer) => {
    if not answer[0].starts_with("[") {
      expect after == before and answer.size == 1 and not answer[0].is_blank()
    }
  })
}

test "a line of several instructions ends as if I had stopped before the one that he refuses" (
  opening: Opening,
  lines: FewLines,
) {
  var together = after(opening.line), apart = copy together
  all = lines.map(spoken) + ["stir pot 99", "add salt"]
  answer = together.hear(all.join(". "))

  // If he can't even read one of them, he follows none.
  for line in if all.all(is_readable) { all } else { all.filter(each => not is_readable(each)) } {
    reply = apart.hear(line)
    if not reply[0].starts_with("[") {
      expect together == apart and answer.last() is some(last) and last.ends_with(reply[0])
      return
    }
  }

  panic("there is no pot 99")
}

fn is_readable(line: Str) -> Bool {
  (clauses.parse(line) catch _ { List<orders.Order>() }).size > 0
}

test "an unknown word or a question changes nothing, and doesn't move \"it\"" {
  start = after("melt butter / chop an onion / chop it")
  var session = copy start
  _ = session.hear(
    each(
      "turn the pan up, wait an hour and add quinoa",
      "put the butter in the oven at 400 celsius",
      "put the butter in bowl 7",
      "boil the butter on high for an hour",
      "look",
      "help",
      "pantry",
      "thanks",
      "",
    )
  )
  expect session == start
  expect session.hear("plate it") == ["[4] I put the onion from the board on the plate."]
}

test "no jumble of words that he knows makes him panic" (opening: Opening, lines: List<Jumble>) {
  var session = after(opening.line)
  for line in lines {
    if not session.is_over { _ = session.hear(jumbled(line)) }
  }

  _ = session.hear_silence()
}
