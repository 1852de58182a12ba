// What follows an "until": one goal, several, and "risen".
import ../doing/actions
import ../doing/kitchen { Goal }
import ../helpers/conversations { FewLines, Food, Opening, after_any }
import ../helpers/meals { Verdict, after, blame, check_same_answer, last_deed, verdict }
import ../reading/vocabulary { Verb }

test "he roasts until it's both cooked and golden" {
  (line, time) = each(
    (
      "roast 4 chopped potatoes with oil and salt at 200 until tender and golden",
      "30 minutes 10 seconds",
    ),
    ("roast a chicken with salt at 220 until cooked through and golden", "59 minutes"),
  )
  session = after(line)
  expect session.entries[0].deed.ends_with(" for {time}")
  expect verdict(session) is Verdict { stars: 4, complaints: 0, .. }
}

test "he fries an onion until it's both golden and soft" {
  entry = after("fry a chopped onion until golden and soft").entries[0]
  expect entry.deed.ends_with(" for 7 minutes 40 seconds")
  expect entry.story == ["The onion softens and browns."]
}

// Each gives its own heat and liquid, so that no goal changes them.
const jobs: List<Text> = [
  "fry a chopped onion in butter on medium",
  "fry chicken and garlic on high, stirring,",
  "roast 2 potatoes and cheese at 200",
  "roast a chicken and 600 g beef at 250",
  "simmer 2 carrots in 200 ml passata",
  "whisk 2 eggs and 300 ml milk / boil it",
  "melt chocolate / chill it",
  "knead 100 g flour, yeast and 60 ml water / leave it",
]

// Returns how long all the lines take, and whether the last one's goals came.
fn outcome(lines: Str) -> (Int, Bool) {
  (kitchen, done) = actions.carry_out(lines)
  (kitchen.seconds, done.last()?.futility != :never_happens)
}

type Goals = List<Goal> where 2 <= it.size <= 4

test "several goals take as long as the slowest alone, unless he gives up on one" (goals: Goals) {
  for job in jobs {
    alone = goals.map(goal => outcome("{job} until {goal.name}"))
    expected = alone.filter(((_, has_come)) => not has_come).min() else alone.max()
    line = "{job} until {goals.map(goal => goal.name).join(" and ")}"
    expect (line, expected) == (line, outcome(line))
  }
}

test "the order of goals makes no difference, even to the heat or the water that he chooses" (
  goals: Goals,
) {
  start = after("fry 2 chopped potatoes on low for 1 minute")
  names = goals.map(goal => goal.name)
  for job in ["cook", "boil 3 kg potatoes in water", "steam 3 kg carrots", "wait"] {
    check_same_answer(
      start,
      "{job} until {names.join(", ")}",
      "{job} until {names.reversed().join(" and until ")}",
    )
  }
}

test "each wording of two goals gets the same answer" {
  start = after("heat milk / fry 2 chopped potatoes for 1 minute")
  verb = each("fry", "stir", "wait")
  for goals in [
    "cooked through and golden",
    "golden and cooked through",
    "cooked right through, brown and crisp",
    "cooked through and brown",
    "tender and lightly brown",
    "golden brown and well done",
    "golden and it's done",
  ] {
    check_same_answer(start, "{verb} until {goals}", "{verb} until golden and tender")
  }
}

test "an instruction after a goal isn't another goal" {
  next = each("set aside", "cool", "brown an onion", "brown for 2 minutes", "gently warm the milk")
  check_same_answer(
    after("chop 200 g chicken"),
    "fry it until cooked through and {next}",
    "fry it until cooked through, then {next}",
  )
}

test "a word that describes food isn't another goal" {
  check_same_answer(
    after("put 100 g sugar in a pan"),
    "heat it until the brown sugar melts",
    "heat it until the sugar melts",
  )
}

const sponge =
  "beat 100 g butter with 100 g sugar / beat in 2 eggs / fold in 100 g self raising flour"

const dough = "mix 500 g flour, 7 g yeast, 10 g salt and 300 ml water / knead"

test "a sponge that's baked until risen doesn't burn" {
  (goals, time, stars) = each(
    ("risen and golden", "13 minutes 10 seconds", 5),
    ("golden and risen", "13 minutes 10 seconds", 5),
    ("risen", "10 minutes 10 seconds", 4),
  )
  session = after("{sponge} / bake at 180 until {goals}")
  expect last_deed(session).ends_with(" for {time}")
  expect verdict(session) == Verdict { dish: "CAKE", stars, complaints: 0 }
}

test "nor does a Yorkshire pudding" {
  session =
    after("whisk 100 g flour, 2 eggs, 200 ml milk and salt / bake at 220 until risen and golden")
  expect last_deed(session).ends_with(" for 10 minutes 20 seconds")
  expect verdict(session) == Verdict { dish: "YORKSHIRE PUDDING", stars: 5, complaints: 0 }
}

test "nor does a pancake" {
  session =
    after("whisk 100 g self raising flour, 1 egg and 150 ml milk / fry until risen and golden")
  expect last_deed(session).ends_with(" for 3 minutes 40 seconds")
  expect verdict(session) == Verdict { dish: "PANCAKE", stars: 5, complaints: 0 }
}

test "dough rises as it proves, and cooks through as it bakes" {
  (proving, baking) = each(
    ("leave until risen", "15 minutes 30 seconds"),
    ("put it in the oven at 50 until risen", "15 minutes 20 seconds"),
  )
  session = after("{dough} / {proving} / bake at 220 until risen and golden")
  expect session.entries[2].deed.ends_with(" for 24 minutes 40 seconds")
  expect last_deed(session).ends_with(" for {baking}")
  expect verdict(session) == Verdict { dish: "BREAD", stars: 5, complaints: 0 }
}

table Cooking | words: Str {
  low         | "over low heat"
  high        | "over high heat"
  coolest     | "in the oven at 70"
  hot         | "in the oven at 220"
}

test "whatever he's cooking, until risen is until cooked through" (
  opening: Opening,
  lines: FewLines,
  food: Food,
  cooking: Cooking,
  other: Goal?,
) {
  var start = after_any(opening.line, lines)

  first = other.map(goal => "{goal.name} and ") else ""
  for verb in Verb.all.filter(each => each != :stop) {
    job = "{verb.phrases.cut(',').0} {food.words} {cooking.words} until {first}"
    check_same_answer(start, "{job}risen", "{job}cooked through")
  }
}

test "so it is if the heat is on already, down to the water that he tops up" {
  start = after(
    each(
      "{sponge} / bake at 70 for 1 minute",
      "{dough} / fry for 1 minute",
      "boil 2 kg potatoes in water for 1 second / add 3 kg potatoes",
    )
  )
  for job in ["wait", "leave it", "stir", "cook", "cover it", "turn it down to low"] {
    for word in ["risen", "it rises", "doubled"] {
      check_same_answer(start, "{job} until {word}", "{job} until cooked through")
    }
  }
}

test "anywhere else, he waits for the yeast" {
  place = each(
    "leave it",
    "prove it",
    "put it in the oven at 69",
    "put it in a tin in the oven / turn off the oven / leave it in the oven",
  )
  risen = after("{dough} / {place} until risen")
  expect risen.kitchen.ledger.portions.all(each => not each.has(:cooked))
  expect risen.kitchen.ledger.portions.any(each => each.has(:risen)) == not place.ends_with("69")

  flat = after("{sponge} / {place} until risen")
  expect blame(flat) == [(:impossible, flat.entries.size)]
}

test "a sponge with no leaven still doesn't rise" {
  for (leaven, rises) in [("salt", false), ("baking powder", true)] {
    session = after("{sponge} / fold in {leaven} / bake until risen")
    expect session.kitchen.ledger.portions.any(each => each.has(:risen)) == rises
  }
}

test "food that burns before its goal is one complaint, not two" {
  expect blame(after("fry butter until thick")) == [(:burnt, 1)]
}
