// Several goals after one "until".
import ./actions
import ./kitchen { Goal }
import ./meals { Verdict, after, check_same_answer, verdict }

test "he roasts until it's both cooked and golden" {
  (line, time) = each(
    (
      "roast 4 chopped potatoes with oil and salt at 200 until tender and golden",
      "30 minutes 10 seconds",
    ),
    ("roast a chicken with salt at 220 until cooked through and golden", "59 minutes"),
  )
  session = after(line)
  expect session.entries[0].deed.ends_with(" for {time}")
  expect verdict(session) is Verdict { stars: 4, complaints: 0, .. }
}

test "he fries an onion until it's both golden and soft" {
  entry = after("fry a chopped onion until golden and soft").entries[0]
  expect entry.deed.ends_with(" for 7 minutes 40 seconds")
  expect entry.story == ["The onion softens and browns."]
}

// Each gives its own heat and liquid, so that no goal changes them.
const jobs: List<Text> = [
  "fry a chopped onion in butter on medium",
  "fry chicken and garlic on high, stirring,",
  "roast 2 potatoes and cheese at 200",
  "roast a chicken and 600 g beef at 250",
  "simmer 2 carrots in 200 ml passata",
  "whisk 2 eggs and 300 ml milk / boil it",
  "melt chocolate / chill it",
  "knead 100 g flour, yeast and 60 ml water / leave it",
]

// Returns how long all the lines take, and whether the last one's goals came.
fn outcome(lines: Str) -> (Int, Bool) {
  (kitchen, done) = actions.carry_out(lines)
  (kitchen.seconds, done.last()?.futility != :never_happens)
}

type Goals = List<Goal> where 2 <= it.size <= 4

test "several goals take as long as the slowest alone, unless he gives up on one" (goals: Goals) {
  for job in jobs {
    alone = goals.map(goal => outcome("{job} until {goal.name}"))
    expected = alone.filter(((_, has_come)) => not has_come).min() else alone.max()
    line = "{job} until {goals.map(goal => goal.name).join(" and ")}"
    expect (line, expected) == (line, outcome(line))
  }
}

test "the order of goals makes no difference, even to the heat or the water that he chooses" (
  goals: Goals,
) {
  start = after("fry 2 chopped potatoes on low for 1 minute")
  names = goals.map(goal => goal.name)
  for job in ["cook", "boil 3 kg potatoes in water", "steam 3 kg carrots", "wait"] {
    check_same_answer(
      start,
      "{job} until {names.join(", ")}",
      "{job} until {names.reversed().join(" and until ")}",
    )
  }
}

test "each wording of two goals gets the same answer" {
  start = after("heat milk / fry 2 chopped potatoes for 1 minute")
  verb = each("fry", "stir", "wait")
  for goals in [
    "cooked through and golden",
    "golden and cooked through",
    "cooked right through, brown and crisp",
    "cooked through and brown",
    "tender and lightly brown",
    "golden brown and well done",
    "golden and it's done",
  ] {
    check_same_answer(start, "{verb} until {goals}", "{verb} until golden and tender")
  }
}

test "an instruction after a goal isn't another goal" {
  next = each("set aside", "cool", "brown an onion", "brown for 2 minutes", "gently warm the milk")
  check_same_answer(
    after("chop 200 g chicken"),
    "fry it until cooked through and {next}",
    "fry it until cooked through, then {next}",
  )
}

test "a word that describes food isn't another goal" {
  check_same_answer(
    after("put 100 g sugar in a pan"),
    "heat it until the brown sugar melts",
    "heat it until the sugar melts",
  )
}
