// "Until risen", for food that's cooking and for dough that's proving.
import ./meals { after, verdict }
import ./session { Session }

const sponge =
  "beat 100 g butter with 100 g sugar / beat in 2 eggs / fold in 100 g self raising flour"

const dough = "mix 500 g flour, 7 g yeast, 10 g salt and 300 ml water / knead"

fn check_dish(session: Session, time: Str, title: Str, stars: Int) {
  expect session.entries[session.entries.size - 1].deed.ends_with(" for {time}")
  for words in [": {title}.", "({stars} of 5)", "After 0 complaints"] {
    expect verdict(session).contains(words)
  }
}

test "a sponge that's baked until risen doesn't burn" {
  (goals, time, stars) = each(
    ("risen and golden", "13 minutes 10 seconds", 5),
    ("golden and risen", "13 minutes 10 seconds", 5),
    ("risen", "10 minutes 10 seconds", 4),
  )
  check_dish(after("{sponge} / bake at 180 until {goals}"), time, "CAKE", stars)
}

test "nor does a Yorkshire pudding" {
  session =
    after("whisk 100 g flour, 2 eggs, 200 ml milk and salt / bake at 220 until risen and golden")
  check_dish(session, "10 minutes 20 seconds", "YORKSHIRE PUDDING", 5)
}

test "nor does a pancake" {
  session =
    after("whisk 100 g self raising flour, 1 egg and 150 ml milk / fry until risen and golden")
  check_dish(session, "3 minutes 40 seconds", "PANCAKE", 5)
}

test "dough rises as it proves, and cooks through as it bakes" {
  proving = each("leave until risen", "put it in the oven at 50 until risen")
  session = after("{dough} / {proving} / bake at 220 until risen and golden")
  expect session.entries[2].deed.ends_with(" for 24 minutes 40 seconds")
  check_dish(session, "15 minutes 30 seconds", "BREAD", 5)
}
