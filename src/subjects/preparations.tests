// Words such as "chopped", and which food they describe.
import ../doing/ledger { Change }
import ../helpers/meals { after, food_after, last_deed, look }
import ../helpers/readings { order }
import ../pantry { Ingredient }
import ../reading/orders { Refusal, Thing }
import ../reading/vocabulary { Verb }
import ../session { Session }

test "he heeds the words that describe an ingredient" {
  expect last_deed(after("add a can of tomatoes")) == "put 400 ml passata in the bowl"
  expect last_deed(after("boil pasta in salted water"))
    .starts_with("boil 200 g pasta, 2 g salt and 500 ml water")
  expect last_deed(after("cut an apple in half")) == "chop 1 apple on the board"

  var session = Session.new()
  expect session.hear("add 50 g melted butter")
    == ["I have no melted butter. That takes an instruction of its own."]
}

test "a preparation can follow its food" {
  var session = after("add 2 eggs, beaten / add 1 onion, chopped, and 2 carrots")
  expect session.hear("add 50 g butter, melted")
    == ["I have no melted butter. That takes an instruction of its own."]
  expect look(session) == ["- In the bowl: 2 eggs; 1 onion (chopped); 2 carrots."]
  expect look(after("add 1 onion, chopped carrots and 50 g cheese, grated"))
    == ["- In the bowl: 1 onion; 1 carrot (chopped); 50 g cheese (grated)."]
}

test "a preparation picks out food that has had it" {
  expect last_deed(
    after("chop an onion / take an onion / put the chopped onion in a pan / bin the board")
  ) == "put the onion from the board in the bin"
  expect last_deed(after("melt butter / put 50 g butter in a bowl / plate the melted butter"))
    == "put the butter from the pan on the plate"
  _ = after(
    each(
      "toast bread / plate the toasted bread",
      "burn butter / bin the burnt butter",
      "beat 2 eggs / fry the beaten eggs",
      "crush garlic / fry the crushed garlic",
      "whisk cream until whipped / plate the whipped cream",
      "add a can of chopped tomatoes, cracked pepper, grated nutmeg and 2 yolks, beaten",
    )
  )
}

expect look(after("add an onion and a carrot, all finely chopped"))
  == ["- In the bowl: 1 onion (chopped); 1 carrot (chopped)."]

expect last_deed(after("fry an onion until soft, chopped")).starts_with("fry 1 onion (chopped)")

test "he refuses a preparation that he hasn't done and can't do" {
  var session = after("chop a carrot / take an onion / bin half of it")
  line = each(
    "fry them, chopped",
    "add salt to it, grated",
    "fry the rest, diced",
    "fry 2 chopped eggs",
    "chopped",
  )
  _ = session.hear(line)
  expect session.entries.size == 3
}

test "a preparation at the end of a draining is about the drained food" {
  var session = after("boil 2 potatoes in water")
  expect session.hear("drain the potatoes in the water into a bowl, chopped")
    == ["I have no chopped potatoes. That takes an instruction of its own."]
}

table Preparation | leaves: Change {
  chopped         | :chopped
  grated          | :grated
  beaten          | :cracked
  melted          | :melted
  whipped         | :whipped
  mashed          | :mashed
  boiled          | :cooked
}

table needs_no_mark(preparation: Preparation, ingredient: Ingredient) -> Bool {
  :chopped or :grated or :beaten | :salt or :pepper or :cinnamon or :nutmeg => true
  :chopped                       | :passata                                 => true
  :beaten                        | :yolk or :white                          => true
  :chopped or :grated            | :egg                                     => true  // It shatters.
  _                              | _                                        => false
}

test "a preparation is applied to its own food or refused, whichever side it's on" {
  preparation = each(Preparation.all)
  ingredient = each(Ingredient.all)
  (word, name) = (preparation.name, ingredient.label)
  in_front = food_after("add an apple, 100 g {word} {name} and 2 carrots")
  for phrase in ["{name}, {word},", "{name} {word}", "{name} (very finely {word})"] {
    expect food_after("add an apple, 100 g {phrase} and 2 carrots") == in_front
  }

  if in_front is some(portions) {
    expect portions[1].has(preparation.leaves) or needs_no_mark(preparation, ingredient)
    expect portions[0].marks.is_empty() and portions[2].marks.is_empty()
  }
}

test "no wording makes him drop a preparation, or give it to other food" {
  preparation = each(Preparation.all)
  start = each("look", "put an onion in a bowl", "take an onion and a carrot")
  line = each(
    "fry the * onion and a carrot",
    "fry the onion, *, and a carrot",
    "add a carrot to the onion, *",
    "fry a carrot in * onion",
    "add a carrot and an onion to a pan, *",
    "fry an onion for 1 second, *, and a carrot",
    "heat an onion until hot in a pan, *",
    "add an onion, sliced and *, and a carrot",
    "add a carrot and *, sliced onion",
    "add a carrot and a * medium onion",
    "add a carrot, * pieces of onion",
    "add a carrot, * up onion",
    "add 2 onions, one *, and carrots",
  )
  if food_after("{start} / {line.replace("*", preparation.name)}") is some(portions) {
    changed = portions.filter(each => each.has(preparation.leaves))
    expect changed.map(each => each.ingredient) == [:onion]
  }
}

test "a closing preparation reaches some food or is refused, whatever roles the nouns have" {
  verb = each(Verb.all).phrases.cut(',').0
  links = ["in", "into", "to", "from", "off", "with", "and", "until"]
  for start in ["{verb}", "{verb} the potatoes"] {
    for first in links {
      for second in links {
        for last in ["a bowl", "the milk"] {
          line = "{start} {first} the water {second} {last}, chopped"
          parsed = order(line) catch Refusal(_) { continue }
          things = parsed.things + [parsed.target else Thing {}]
          expect (line, things.count(thing => thing.prepared == [:chopped])) == (line, 1)
        }
      }
    }
  }
}
