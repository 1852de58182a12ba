// Generates conversations for the tests of the rules.
import ../pantry { Ingredient }
import ../reading/vocabulary { Verb }
import ../session { Session }
import ./meals

pub table Food | words: Str {
  it           | "it"
  them         | "them"
  mixture      | "the mixture"
  half         | "half of it"
  third        | "a third of the mixture"
  rest         | "the rest"
  everything   | "everything"
  the_eggs     | "the eggs"
  the_onion    | "the onion"
  eggs         | "2 eggs"
  onion        | "an onion"
  butter       | "33.3 g butter"
  flour        | "100 g flour"
  milk         | "a cup of milk"
  lemon        | "a lemon"
  salt         | "2 tbsp salt"
  pasta        | "200 g pasta and a litre of water"
  chicken      | "chicken"
  batter       | "50 g flour, an egg and 100 ml milk"
  the_pasta    | "the pasta"
  the_water    | "the water"
  some_water   | "100 ml of the water"
  the_oil      | "the oil"
  the_pan      | "the pan"
  cream        | "cream"
  chilli       | "20 g chilli"
  nothing      | ""
  joint        | "1.5 kg beef"
  the_oven     | "the oven"
  the_heat     | "the temperature to 160"
  the_yolks    | "the yolks"
  the_whites   | "the whites"
}

pub table Ending | words: Str {
  nothing        | ""
  pan            | "in the pan"
  bowl           | "in a bowl"
  other          | "into the other bowl"
  pot            | "from the pot"
  plate          | "on the plate"
  oven           | "in the oven"
  high           | "on high"
  off            | "off the heat"
  minute         | "for a minute"
  hour           | "for an hour"
  golden         | "until golden"
  low            | "on low"
  down           | "down"
  degrees        | "at 220"
  flame          | "at 150 over medium heat"
  fridge         | "in the fridge"
  new_pot        | "into another pot"
  sink           | "into the sink"
  sauce          | "into the sauce"
  gently         | "gently"
  covered        | "covered"
  uncovered      | "with the lid off"
}

// Every conversation starts with one of these, so that there's food for its words to refer to.
pub table Opening | line: Str {
  cold            | "mix 100 g flour, 2 eggs and 300 ml milk"
  hot             | "chop an onion / heat butter over high heat"
  wet             | "simmer 500 ml milk"
  pasta           | "boil 200 g pasta in 2 litres of water"
  fried           | "fry 2 chopped potatoes in 100 ml oil"
  baked           | "bake chicken for 10 minutes"
  oven_off        | "bake chicken for 10 minutes / turn off the oven"
  custard         | "whisk 2 eggs and 300 ml milk in a pot"
  sauce           | "thicken 30 g butter, 30 g flour and 400 ml milk"
  covered         | "fry chicken for a minute / cover it"
  foaming         | "boil 200 g rice and 8 g salt in 2 litres of water for 6 minutes, covered"
  separated       | "put 100 g flour and 3 eggs in a bowl / separate 2 of the eggs"
}

// Each boils food in the first pot.
pub table Boiling | line: Str {
  pasta           | "boil 200 g pasta in 2 litres of water for 10 minutes"
  parboiled       | "boil 2 potatoes in a litre of water for 5 minutes"
  dry             | "boil 2 carrots in 50 ml water for 3 minutes"
  stock           | "cook fish in 300 ml stock"
  oven            | "bake 2 potatoes in a pot with a litre of milk for 10 minutes"
}

pub data Line { verb: Verb, food: Food, ending: Ending }

// Every check copies the session at each line. test/long.sh tries a long conversation.
pub type Lines = List<Line> where it.size <= 25
pub type FewLines = List<Line> where it.size <= 4

// Serving would end the conversation, so it's left for the end.
pub fn spoken(line: Line) -> Text {
  verb = if line.verb == :serve { "add" } else { line.verb.phrases.cut(',').0 }
  "{verb} {line.food.words} {line.ending.words}"
}

// He has to follow `start`, and may follow or refuse each of the generated `lines` after it.
pub fn after_any(start: Str, lines: [Line]) -> Session {
  var session = meals.after(start)
  for line in lines { _ = session.hear(spoken(line)) }
  session
}

// Calls `check` with the session before and after each instruction, and with the answer.
pub fn converse(opening: Opening, lines: [Line], check: fn(Session, Session, [Text])) {
  var session = Session.new()
  for line in opening.line.split_text(" / ").map(line => "{line}") + lines.map(spoken) + ["serve"] {
    before = copy session
    answer = session.hear(line)
    check(before, session, answer)
  }

  expect session.is_over
}

const known_words = known()

fn known() -> List<Text> {
  vocabulary.verbs.meanings.keys()
    + vocabulary.terms.meanings.keys()
    + vocabulary.units.meanings.keys()
    + vocabulary.times.meanings.keys()
    + vocabulary.goals.meanings.keys()
}

// A verb, and numbers that pick the words after it.
pub type Jumble = (Verb, List<u16>)

pub fn jumbled(jumble: Jumble) -> Text {
  (verb, picks) = jumble
  common = [
    "it", "the", "a", "2", "half", "and", "in", "to", "with", "from", "of", "pan", "eggs", "bowl",
  ]
  words = picks.first_items(5).map(pick => {
    if pick % 2 == 0 {
      "{common[Int(pick) / 2 % common.size]}"
    } else {
      known_words[Int(pick) * 31 % known_words.size]
    }
  })

  "{verb.phrases.cut(',').0} {words.join(" ")}"
}

// Each leaves `pieces` sitting in `liquid`, in the first pot.
pub table Bath | liquid: Ingredient | pieces: Ingredient | line: Str {
  pasta        | :water             | :pasta             | "boil 200 g pasta in 2 litres of salted water"
  eggs         | :water             | :egg               | "boil 6 eggs in 400 ml water"
  poached      | :water             | :egg               | "boil 400 ml water, then crack in 2 eggs"
  dumplings    | :stock             | :flour             | "knead 100 g flour and an egg, then simmer it in a litre of stock"
  stew         | :stock             | :beef              | "simmer 1 kg beef and 2 tomatoes in 400 ml stock, stirring"
  soaking      | :milk              | :bread             | "put bread, sugar and 400 ml milk in a pot, then stir"
  marinade     | :soy_sauce         | :chicken           | "put chicken and 400 g soy sauce in a pot"
  chips        | :oil               | :potato            | "fry 2 chopped potatoes with salt in 500 ml oil in a pot"
  bacon        | :oil               | :bacon             | "fry bacon in 20 ml oil in a pot, stirring"
  scrambled    | :oil               | :egg               | "scramble 3 eggs in 200 ml oil in a pot"
  buttery      | :butter            | :mushroom          | "fry mushrooms in 200 g butter in a pot on low"
}
