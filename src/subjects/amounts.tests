// Holds what he measures out to the amounts that were said.
import ../food
import ../reading/vocabulary { Unit }
import ../session { Session }

// Returns none if he refuses the line.
fn measured(line: Str) -> Text? {
  var session = Session.new()
  _ = session.hear(line)
  if session.entries.is_empty() { none } else { food.measures(session.kitchen.ledger.portions) }
}

fn word_for(unit: Unit) -> Text { unit.phrases.cut(',').0 }

test "the shape that food comes in doesn't change a weight or a volume" {
  amount = each("900 mg", "200 g", "1 kg", "14 oz", "2 lb", "250 ml", "1 litre", "1 pint")
  for shape in ["bar", "piece", "fillets", "can", "knob", "stick", "slice", "glass", "bunch"] {
    for name in ["chocolate", "beef", "butter", "wine"] {
      for article in ["", "a", "1"] {
        line = "add {article} {amount} {shape} of {name}"
        expect (line, measured(line)) == (line, measured("add {amount} {name}"))
      }
    }
  }
}

expect measured("add a 400 g can of tomatoes") == "400 ml passata"

test "an amount in two parts is refused, and never taken for one of them" {
  (first, second) = (word_for(each(Unit.all)), word_for(each(Unit.all)))
  for count in ["a", "1", "2"] {
    for start in ["{count} {first} and", "{count} {first},", "{count} and", "{count} to"] {
      line = "add salt and {start} 3 {second} of cheese"
      expect (line, measured(line)) == (line, none)
    }
  }
}

test "only a more exact unit can restate an amount" {
  expect measured("add 1 cup (250 ml) milk") == "250 ml milk"
  expect measured("add 1 lb (450 g) flour") == "450 g flour"
  expect measured("add {each("1 kg 200 g", "1 litre 200 ml", "1 cup 2 tbsp")} milk") is none
}

test "the flour's amount doesn't go to the sugar" {
  expect measured("add flour 200 g, sugar 100 g and butter") is none
}

test "the bacon's rashers don't measure the onion" {
  expect measured("fry 4 bacon rashers and onion") == "120 g bacon and 1 onion"
}

test "a chicken fillet isn't a whole bird" {
  expect measured("fry a chicken fillet for 5 minutes") == "200 g chicken"
}

const sequels: List<Text> = [
  "",
  "and onion",
  ", onion",
  ", chopped onion",
  "with onion",
  "in butter",
  "to the milk",
  "in a pan",
  "for 2 minutes",
  "for 2 to 3 minutes",
  "over low heat",
  "in the oven",
  "at 200 degrees with onion",
]

test "an amount that has no food after it is refused, whatever comes next" {
  start = each("add cheese", "fry cheese,", "add salt and cheese")
  for amount in ["200 g", "3", "half", "a cup", "2 slices"] {
    for sequel in sequels {
      line = "{start} {amount} {sequel}"
      expect (line, measured(line)) == (line, none)
    }
  }
}

test "pieces are counted alike on either side of their food" {
  (name, pieces) =
    each(("salmon", "fillets"), ("chicken", "pieces"), ("bacon", "rashers"), ("cheese", "slices"))
  for sequel in sequels {
    for count in ["a", "4"] {
      line = "fry {count} {name} {pieces} {sequel}"
      expected = measured("fry {count} {pieces} of {name} {sequel}") else panic("he refused")
      expect (line, measured(line)) == (line, expected)
    }

    for amount in ["the", "300 g"] {
      line = "fry {amount} {name} {pieces} {sequel}"
      expect (line, measured(line)) == (line, measured("fry {amount} {name} {sequel}"))
    }
  }
}

expect measured("add 2 apples and cloves") is none and measured("add 2 apples, cloves") is none

test "an amount still reaches its food across a pause or a list of adjectives" {
  expect measured("add 200 g, um, flour") == "200 g flour"
  expect measured("add salt and 3 large, ripe tomatoes") == "2 g salt and 3 tomatoes"
  expect measured("put salt in a small, clean pan") == "2 g salt"
}
