// What one instruction asks for, once its words have been read. The planner settles what its nouns
// refer to.
import ../doing/kitchen { Goal, Heat, OvenDegrees, Seconds }
import ../doing/ledger { Change }
import ../liquids
import ./vocabulary { Article, Noun, Unit, Verb }
import ./words { Number }

// The chef's reason for doing nothing.
pub data Refusal { reason: Text }

pub fn refusal(reason: Str) -> Refusal { Refusal { reason } }

pub fn no_degrees() -> Refusal { refusal("To what? An oven has numbers on it.") }

pub fn cover_and_heat() -> Refusal {
  refusal("One thing at a time. The cover is one instruction, and the heat is another.")
}

// A noun, with the words that describe it.
pub data Thing {
  noun: Noun = :it,
  article: Article = :bare,
  number: Number? = none,
  unit: Unit? = none,
  prepared: List<Change> = [],
  is_boiling: Bool = false,
  is_whole: Bool = false,
  is_ground: Bool = false,
  is_rest: Bool = false,       // As in "the rest of the water".
  ordinal: Int? = none,        // As in "the second bowl" or "bowl 2".
  covered: Bool? = none,       // As in "the covered pot".
  is_receiving: Bool = false,  // Other food is to be mashed into it, or with it.
  words: Text = "it",
}

pub type Appliance = hob | oven | fridge

// What the wording asks him to do with a liquid that it names.
pub type Pouring =
  | plain  // Nothing more than the verb says.
  | across  // Move it to the target, however little there is, as in "pour the oil into a bowl".
  | aside  // Take it off any pieces that are in it, and keep it.
  | out  // Take it off any pieces, and bin it. With none, "pour out 200 ml milk" is just measuring.
  | away  // Get rid of it, as in "pour off the oil". It goes in the bin, unless there's a target.

// Whether the wording has him "mash" its food into other food.
pub type Mashing =
  | plain
  | into     // As in "mash in the butter" or "mash it through the potatoes".
  | perhaps  // The words may only say where the food is, as in "mash the potatoes in the pot".

// The plainest word that sends food to the target. With none, the food may be there already.
pub type Heading = unsaid | over | to | into

// What an order to turn the heat up or down asks for, if its food turns out to be in the oven.
pub data Turning {
  oven_degrees: OvenDegrees?,
  is_down: Bool,
  sets_oven: Bool,  // Its degrees are for the oven, wherever the food is.
}

pub data Order {
  said: Text = "",  // It's only for quoting. All that the words mean is in the other fields.
  verb: Verb = :add,
  things: List<Thing> = [],
  target: Thing? = none,
  heading: Heading = :unsaid,
  // As in "discard the oil in the pan", where the oil is in the target.
  may_say_where: Bool = false,
  source: Thing? = none,
  served_in: Thing? = none,  // It stands for the plate, though the food may be in it now.
  appliance: Appliance? = none,
  names_hob: Bool = false,      // As in "turn off the gas", and not "turn off the heat".
  names_oven: Bool = false,     // As in "turn off the oven", and not "turn it off at 180".
  is_preheating: Bool = false,  // As in "preheat the oven", and not "set the oven".
  heat: Heat? = none,
  degrees: OvenDegrees? = none,
  seconds: Seconds? = none,
  goals: List<Goal> = [],
  stirring: Verb? = none,          // To stir or to whisk, as in "add the oil, whisking".
  names_food: Bool = false,        // As in "mash the potatoes", and not "mash them with butter".
  is_adding: Bool = false,         // As in "stir in the flour".
  is_switching_off: Bool = false,  // As in "turn it off", and not "take it out of the oven".
  is_switching_on: Bool = false,   // As in "turn it back on".
  leaves_in_oven: Bool = false,    // As in "let it rest in the oven", with no level or degrees.
  covered: Bool? = none,           // As in "simmer, covered" or "with the lid off".
  pouring: Pouring = :plain,
  mashing: Mashing = :plain,
  turning: Turning? = none,
}

// All the food and vessels that it names, in any role.
pub fn Order.named(self) -> List<Thing> { @things + [@target, @source].filter_map(each => each) }

pub fn Order.needs_browning(self) -> Bool { @goals.any(goal => goal is :browned | :burnt) }

pub fn is_idle(verb: Verb) -> Bool { verb is :wait | :rest | :cool | :prove }

pub fn is_pronoun(noun: Noun) -> Bool { noun is :it | :them | :everything | :rest }

pub fn is_liquid(thing: Thing) -> Bool {
  thing.noun is :ingredient(ingredient) and liquids.can_pour(ingredient)
}
