// The words that the chef knows.
import ../dishes { Form, Sauce }
import ../doing/kitchen { Flame, Goal }
import ../doing/ledger { Change, Ware }
import ../pantry { Group, Ingredient, gram }
import ./words { Lexicon }

pub table Verb | phrases: Str {
  add          | "add, put, pour, place, tip, drop, transfer, move, return, spoon, sprinkle, scatter, drizzle, spread, top, coat, garnish, dress, sift, squeeze, measure, weigh, fill, lay, dip"
  season       | "season"
  lift         | "take, get, fetch, grab, remove, lift, pull, set, reserve, fish out"
  crack        | "crack, break, shell"
  separate     | "separate"
  peel         | "peel"
  chop         | "chop, dice, slice, mince, cut, cube, shred, tear, halve"
  grate        | "grate"
  stir         | "stir, mix, combine, fold, toss, rub"
  whisk        | "whisk, beat, whip, cream"
  knead        | "knead"
  mash         | "mash, crush, blend, blitz, puree"
  flip         | "flip"
  shape        | "shape, roll, flatten"
  heat         | "heat, warm, reheat"
  preheat      | "preheat"
  melt         | "melt"
  cook         | "cook"
  fry          | "fry, saute, soften, sweat, stir fry"
  brown        | "brown, sear, toast, caramelise, caramelize, grill"
  burn         | "burn, char, blacken"
  scramble     | "scramble"
  boil         | "boil, bring, blanch"
  simmer       | "simmer, poach, stew"
  steam        | "steam"
  reduce       | "reduce"
  thicken      | "thicken"
  bake         | "bake, roast"
  turn         | "turn, switch"
  lower        | "lower"
  raise        | "raise, increase"
  stop         | "stop, stop cooking"
  wait         | "wait, let, leave, marinate"
  rest         | "rest"
  prove        | "rise, prove, proof"
  cool         | "cool"
  chill        | "chill, refrigerate"
  cover        | "cover"
  uncover      | "uncover"
  drain        | "drain, strain"
  taste        | "taste, try"
  undo         | "undo, unburn, unmix, unmelt, uncook, uncurdle, unchop, take that back"
  bin          | "bin, discard, dump, scrap, chuck, throw, empty"
  plate        | "plate, dish up"
  serve        | "serve, thats it, thats all, quit, exit"
}

// These also mean "serve", but only as a whole instruction, alone or after one of the leads.
pub const ending_words: List<Text> = ["finish", "finished", "done"]
const ending_leads: List<Text> = ["im", "were", "its", "all"]

// What the cook may call a mixture, going by its look.
pub type Look = batter | dough | roux | sauce | soup | pancake | omelette | cake | salad

pub type Noun =
  | ingredient(Ingredient)
  | group(Group)
  | look(Look)
  | dish(Form)
  | mixture(Ingredient?)  // "The egg mixture" names one of its ingredients.
  | it
  | them
  | everything
  | rest
  | dry
  | wet
  | ware(Ware)
  | plate
  | bin

// It names a place for food, and not food.
pub fn Noun.is_container(self) -> Bool { self is :ware(_) | :plate | :bin }

pub type Dimension = weight | volume | count

// `size` is in thousandths of a gram, a millilitre or a piece.
pub table Unit | dimension: Dimension | size: Int   | phrases: Str {
  milligram    | :weight              | 1           | "mg"
  gram         | :weight              | gram        | "g, gram, grams, grammes"
  kilogram     | :weight              | 1000 * gram | "kg, kilo, kilos, kilogram, kilograms"
  ounce        | :weight              | 28 * gram   | "oz, ounce, ounces"
  pound        | :weight              | 454 * gram  | "lb, lbs, pound, pounds"
  pinch        | :weight              | 500         | "pinch, pinches, sprig, sprigs"
  handful      | :weight              | 30 * gram   | "handful, handfuls, bunch, rasher, rashers"
  knob         | :weight              | 15 * gram   | "knob, knobs, pat, pats"
  stick        | :weight              | 113 * gram  | "stick, sticks"
  slice        | :weight              | 40 * gram   | "slice, slices"
  can          | :weight              | 400 * gram  | "can, cans, tin of, tins of"
  millilitre   | :volume              | 1000        | "ml, millilitre, millilitres, milliliter, milliliters"
  litre        | :volume              | 1_000_000   | "l, litre, litres, liter, liters"
  dash         | :volume              | 1000        | "dash, dashes, drop, drops"
  teaspoon     | :volume              | 5000        | "tsp, teaspoon, teaspoons"
  tablespoon   | :volume              | 15_000      | "tbsp, tablespoon, tablespoons, spoon, spoons, spoonful, spoonfuls, splash, drizzle, glug, squeeze"
  ladle        | :volume              | 100_000     | "ladle, ladles, ladleful, glass, glasses"
  cup          | :volume              | 240_000     | "cup, cups"
  pint         | :volume              | 568_000     | "pint, pints"
  piece        | :count               | 1000        | "piece, pieces, clove, cloves, fillet, fillets, bar, bars"
}

// A rough unit, such as a knob or a glass, is 0.
pub table exactness(unit: Unit) -> Int {
  :milligram or :gram or :kilogram or :millilitre or :litre => 2
  :ounce or :pound or :pint => 1
  _                         => 0
}

pub type Preposition = into | onto | from | off | alongside | up | down | aside | until

// `the` points at something that's out already, and `more` and `another` ask for something new.
pub type Article = bare | the | more | another | other

// What a phrase means anywhere but at the start of an instruction.
pub type Term =
  | noun(Noun)
  | article(Article)
  | rest_of
  | unused  // As in "a clean pan". These words are also verbs, though he can't clean.
  | preposition(Preposition)
  | prepared(Change)
  | flame(Flame)
  | medium  // This is a size or a flame, going by the words around it.
  | hob
  | oven
  | fridge
  | salted
  | boiling
  | stirring
  | each_side
  | overnight
  | filler

pub const sign_offs = define_sign_offs()
pub const verbs = define_verbs()
pub const units = define_units()
pub const times = define_times()
pub const goals = define_goals()
pub const lids = define_lids()
pub const lid_positions = define_lid_positions()
pub const terms = define_terms()

fn define_sign_offs() -> List<Text> {
  ending_words + ending_leads.flat_map(lead => ending_words.map(word => "{lead} {word}"))
}

fn define_verbs() -> Lexicon<Verb> {
  var lexicon = Lexicon<Verb> {}
  for verb in Verb.all { lexicon.define(verb.phrases, verb) }

  // A lead that's filler anyway, like the "all" of "all done", is no part of the verb.
  for phrase in sign_offs {
    if terms.meanings.get(phrase.cut(' ').0) != :filler { lexicon.define(phrase, :serve) }
  }

  lexicon
}

fn define_units() -> Lexicon<Unit> {
  var lexicon = Lexicon<Unit> {}
  for unit in Unit.all { lexicon.define(unit.phrases, unit) }
  lexicon
}

// The seconds in each unit of time.
fn define_times() -> Lexicon<Int> {
  var lexicon = Lexicon<Int> {}
  lexicon.define("s, sec, secs, second, seconds, more seconds", 1)
  lexicon.define("min, mins, minute, minutes, more minute, more minutes", 60)
  lexicon.define("while", 5 * 60)
  lexicon.define("h, hr, hrs, hour, hours", 3600)
  lexicon.define("day, days", 24 * 3600)
  lexicon.define("week, weeks", 7 * 24 * 3600)
  lexicon
}

// What may follow "until". A goal of none is met by the action itself, as in "whisk until smooth".
fn define_goals() -> Lexicon<Goal?> {
  var lexicon = Lexicon<Goal?> {}
  lexicon.define("hot, warm, boiling, boils, bubbling, bubbles, simmering, simmers, smoking", :hot)
  lexicon.define("cold, cool, cools, chilled", :cold)
  lexicon.define("melted, melts", :melted)
  lexicon.define("cooked, done, ready, soft, softened, soften, softens, tender, al dente", :cooked)
  lexicon.define("translucent, wilted, fragrant", :cooked)
  lexicon.define(
    "brown, browned, browns, golden, crisp, crispy, caramelised, caramelized",
    :browned,
  )
  lexicon.define("thick, thickened, thickens", :thickened)
  lexicon.define("reduced, reduces", :reduced)
  lexicon.define("burnt, burned, burns, black, charred", :burnt)
  lexicon.define("risen, rises, doubled", :risen)
  lexicon.define("set, sets, firm", :set)
  lexicon.define("smooth, combined, mixed, fluffy, stiff, stiff peaks, soft peaks, pale", none)
  lexicon.define("creamy, elastic, frothy, dissolved", none)
  lexicon
}

// The names of covers, and the words that can go with them. They mean nothing anywhere else.
pub type LidWord = name | description | manner

fn define_lids() -> Lexicon<LidWord> {
  var lexicon = Lexicon<LidWord> {}
  lexicon.define("lid, cover, foil, tinfoil, cling film, clingfilm, plastic wrap, tea towel", :name)
  lexicon.define(
    "a, an, the, its, some, sheet of, piece of, tin, aluminium, aluminum",
    :description,
  )
  lexicon.define("clean, damp, tight, tight fitting", :description)
  lexicon.define("tightly, loosely", :manner)
  lexicon
}

// What may follow "with the lid", and whether it's then on.
fn define_lid_positions() -> Lexicon<Bool> {
  var lexicon = Lexicon<Bool> {}
  lexicon.define("on, on it, on them, on top, over it, over them, still on, back on", true)
  lexicon.define("off, off it, off them, still off", false)
  lexicon
}

table Synonym | phrases: Str                                   | means: Ingredient {
  flour       | "self raising flour, bread flour, white flour" | :flour
  cornflour   | "cornstarch"                                   | :cornflour
  sugar       | "brown sugar, white sugar, caster sugar, icing sugar" | :sugar
  oil         | "olive oil, vegetable oil, sunflower oil"      | :oil
  yolk        | "yolk, yolks"                                  | :yolk
  white       | "whites"                                       | :white
  soda        | "baking soda"                                  | :baking_powder
  pepper      | "black pepper"                                 | :pepper
  chilli      | "chili, chillies, chilies, chilli flakes, chili flakes, chilli powder, cayenne" | :chilli
  vanilla     | "vanilla extract"                              | :vanilla
  cocoa       | "cocoa powder"                                 | :cocoa
  herbs       | "herbs"                                        | :parsley
  cream       | "double cream, heavy cream"                    | :cream
  stock       | "broth, chicken stock, beef stock, vegetable stock" | :stock
  wine        | "white wine, red wine"                         | :wine
  passata     | "tinned tomatoes, canned tomatoes"             | :passata
  lemon       | "lemon, lemons"                                | :lemon
  cheese      | "cheddar, parmesan, mozzarella"                | :cheese
  chocolate   | "dark chocolate, milk chocolate, chocolate chips" | :chocolate
  pasta       | "spaghetti, macaroni, penne, noodles"          | :pasta
  bread       | "toast, loaf"                                  | :bread
  chicken     | "chicken breast, chicken breasts"              | :chicken
  beef        | "steak, steaks, mince, beef steak, beef steaks, beef mince" | :beef
  fish        | "salmon, cod"                                  | :fish
  garlic      | "garlic clove, garlic cloves"                  | :garlic
  peppers     | "peppers, bell pepper, bell peppers"           | :red_pepper
}

// A later definition replaces an earlier one, so "rice" is the ingredient and not the dish.
fn define_nouns(edit lexicon: Lexicon<Term>) {
  for form in Form.all {
    if not form.label.is_empty() {
      lexicon.define(words.split(form.label).join(" "), :noun(:dish(form)))
    }
  }

  for sauce in Sauce.all {
    lexicon.define(words.split(sauce.label).join(" "), :noun(:look(:sauce)))
  }

  for ingredient in Ingredient.all {
    for name in [ingredient.label, ingredient.plural] {
      if name.is_empty() { continue }
      lexicon.define(name, :noun(:ingredient(ingredient)))
      lexicon.define("{name} mixture, {name} mix", :noun(:mixture(ingredient)))
    }
  }

  for synonym in Synonym.all {
    lexicon.define(synonym.phrases, :noun(:ingredient(synonym.means)))
  }

  for look in Look.all { lexicon.define(look.name, :noun(:look(look))) }
  for ware in Ware.all { lexicon.define(ware.name, :noun(:ware(ware))) }
  lexicon.define("vegetables, veg, veggies", :noun(:group(:vegetable)))
  lexicon.define("meat", :noun(:group(:meat)))
  lexicon.define("fruit", :noun(:group(:fruit)))
  lexicon.define("dressing, caramel, mayo, white sauce, cheese sauce", :noun(:look(:sauce)))
  lexicon.define("pancakes, crepe, crepes", :noun(:look(:pancake)))
  lexicon.define("omelet", :noun(:look(:omelette)))
  lexicon.define("biscuits, cookies", :noun(:look(:cake)))
  lexicon.define("stew, curry", :noun(:look(:soup)))

  // These name a state and not a dish, and "add beaten eggs" has to reach the pantry.
  for phrase in ["beaten eggs", "whipped cream", "scrambled eggs"] {
    _ = lexicon.meanings.swap_remove(phrase)
  }

  lexicon.define("mixture, mix, mess", :noun(:mixture(none)))
  lexicon.define("it, that, this", :noun(:it))
  lexicon.define("them, those, these, they", :noun(:them))
  lexicon.define("everything, lot", :noun(:everything))
  lexicon.define("rest, remainder, other half", :noun(:rest))
  lexicon.define("dry ingredients, dry mixture", :noun(:dry))
  lexicon.define("wet ingredients, wet mixture", :noun(:wet))
  lexicon.define("chopping board, cutting board, counter", :noun(:ware(:board)))
  lexicon.define("mixing bowl, jug", :noun(:ware(:bowl)))
  lexicon.define("frying pan, skillet, wok", :noun(:ware(:pan)))
  lexicon.define("saucepan", :noun(:ware(:pot)))
  lexicon.define("tray, dish, cake tin, loaf tin, roasting tin", :noun(:ware(:tin)))
  lexicon.define("baking tin, baking tray, baking dish, baking sheet", :noun(:ware(:tin)))
  lexicon.define("plate", :noun(:plate))
  lexicon.define("bin, trash, rubbish, garbage, sink", :noun(:bin))
}

fn define_terms() -> Lexicon<Term> {
  var lexicon = Lexicon<Term> {}
  define_nouns(edit lexicon)
  lexicon.define("the, my, your, the same", :article(:the))
  lexicon.define("remaining, rest of, remainder of, other half of", :rest_of)
  lexicon.define("some, more, extra, a little, a bit of", :article(:more))
  lexicon.define("another, new", :article(:another))
  lexicon.define("clean, separate", :unused)
  lexicon.define("other", :article(:other))
  lexicon.define("in, into, in to, through", :preposition(:into))
  lexicon.define("to, on, onto, over, on top, on top of, at", :preposition(:onto))
  lexicon.define("from, out, out of", :preposition(:from))
  lexicon.define("off", :preposition(:off))
  lexicon.define("with", :preposition(:alongside))
  lexicon.define("up", :preposition(:up))
  lexicon.define("down", :preposition(:down))
  lexicon.define("aside", :preposition(:aside))
  lexicon.define("until, till", :preposition(:until))
  lexicon.define("chopped, diced, sliced, minced, crushed", :prepared(:chopped))
  lexicon.define("melted", :prepared(:melted))
  lexicon.define("whipped", :prepared(:whipped))
  lexicon.define("mashed", :prepared(:mashed))
  lexicon.define(
    "cooked, fried, boiled, steamed, baked, roasted, browned, toasted, scrambled, burnt",
    :prepared(:cooked),
  )
  lexicon.define("salted", :salted)
  lexicon.define("boiling", :boiling)
  lexicon.define("grated", :prepared(:grated))
  lexicon.define("cracked, beaten", :prepared(:cracked))
  lexicon.define("low, gentle, medium low", :flame(:low))
  lexicon.define("medium", :medium)
  lexicon.define("moderate, medium high", :flame(:medium))
  lexicon.define("high, full, max, maximum", :flame(:high))
  lexicon.define("heat, temperature, hob, stove, flame, gas, burner", :hob)
  lexicon.define("oven, oven temperature", :oven)
  lexicon.define("fridge, refrigerator", :fridge)
  lexicon.define("stirring, whisking", :stirring)
  lexicon.define("each side, on each side, per side, on both sides", :each_side)
  lexicon.define("overnight", :overnight)

  // Only the whole instruction shows whether "gently" also asks for a low heat.
  lexicon.define("gently, very gently, carefully, very carefully", :filler)
  lexicon.define(
    "hello, hi, um, uh, er, so, right, thanks, thank you, sorry, lets, start, begin",
    :filler,
  )
  lexicon.define(
    "start with, begin with, start by, can you, could you, into balls, into a ball",
    :filler,
  )
  lexicon.define(
    "please, chef, now, next, first, finally, ok, okay, just, also, again, too, of, for, all,"
      + " about, together, well, back, away, is, are, its, theyre, while, very, slowly, quickly,"
      + " gradually, thoroughly, finely, roughly, thinly, lightly, briefly, constantly,"
      + " continuously, occasionally, vigorously, large, small, big, medium sized, whole, fresh,"
      + " plain, ripe, raw, ground, unsalted, cold, hot, warm,"
      + " drained, sit, stand, to taste, into pieces, into cubes,"
      + " into slices, into chunks, with a whisk, with a fork, with a spoon, with a knife",
    :filler,
  )
  lexicon
}

expect verbs.find(["stir", "fry", "it"]) == (:fry, 2)
expect verbs.find(["im", "done"]) == (:serve, 2) and verbs.find(["all", "done"]) is none
expect terms.find(["brown", "sugar"]) == (:noun(:ingredient(:sugar)), 2)
expect terms.find(["egg", "mixture"]) == (:noun(:mixture(:egg)), 2)
expect terms.find(["quinoa"]) is none

test "every ingredient can be asked for by the name that the chef prints" {
  ingredient = each(Ingredient.all)
  name = words.split(ingredient.noun(each(1, 1000 * gram)))
  expect terms.find(name) == (:noun(:ingredient(ingredient)), name.size)
}
