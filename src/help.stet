// Answers to questions. They take no time, and don't count as instructions.
import ./chef { Chef }
import ./doing/kitchen { Kitchen }
import ./doing/ledger { Place }
import ./narration { heat_phrase, inventory }
import ./pantry { Ingredient }
import ./prose

pub const greeting =
  "I am the chef. You talk, I cook, and I do EXACTLY what you say. One instruction"
    + " at a time. Say \"help\" if you must, and \"serve\" when it's over."

pub fn instructions() -> List<Text> {
  [
    "Talk as a recipe does. For example:",
    "- crack 2 eggs into a bowl, add 100 g flour and a cup of milk, then whisk",
    "- separate 4 eggs / whisk the yolks with 50 g sugar / whip the whites",
    "- chop an onion / melt a knob of butter / fry the onion until golden",
    "- pour half the mixture into the pan / flip it / turn the heat down",
    "- simmer for 10 minutes, stirring / drain it / bake at 200 until golden",
    "- take it off the heat / let it rest for an hour / chill it / bin it",
    "- cover and simmer for an hour / take the lid off / steam 2 chopped carrots",
    "I also grate, knead, mash, boil, scramble, reduce, season and taste. A pan stays on the heat"
      + " until you say otherwise, and goes on cooking while we do other things.",
    "\"Plate it\" puts food on the plate, and \"serve\" ends the meal. \"Look\" shows every bowl and"
      + " pan, and \"pantry\" lists what I have.",
  ]
}

pub fn pantry() -> List<Text> {
  ["I have {prose.listed(Ingredient.all.map(each => "{each.noun(Int.max_value())}"))}."]
}

pub fn look(kitchen: Kitchen, chef: Chef) -> List<Text> {
  listing = places(kitchen)
  (if listing.is_empty() { ["Nothing is out yet."] } else { listing })
    + ["(The chef is {chef.mood().description}.)"]
}

// Lists the food in every vessel, on the plate and in the bin.
pub fn places(kitchen: Kitchen) -> List<Text> {
  var lines = List<Text>()
  for place in kitchen.stations.keys().map(vessel => Place.vessel(vessel)) + [:plate, :bin] {
    contents = kitchen.ledger.at(place)
    station = kitchen.station(place)
    if contents.is_empty() and not (station.heat is :hob(_) or kitchen.is_covered(place)) {
      continue
    }

    heat = if station.heat == :off { "" } else { ", {heat_phrase(kitchen, station.heat)}" }
    cover = if kitchen.is_covered(place) { ", covered" } else { "" }
    listing = if contents.is_empty() { "nothing" } else { inventory(contents) }
    lines.push("- {prose.capitalized(kitchen.within(place))}{heat}{cover}: {listing}.")
  }

  lines
}
