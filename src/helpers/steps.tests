// Reads a step of the method as a cook would, from its words alone.
import ../doing/kitchen { Flame, Heat }
import ../doing/ledger { Place, Vessel, Ware }
import ../pantry { Ingredient }
import ../session { Session }

// Some food in a step, as in "2 eggs", "the onion" or "50 g of the batter from the bowl".
pub data Item { words: Text, is_fresh: Bool, share: (Int, Text)? = none, source: Place? = none }

// A verb, what it's done to, and the place that it ends with.
pub data Phrase { verb: Text, items: List<Item>, place: Place? }

pub data Reading {
  covering: Phrase?,  // What he does to a cover before anything else.
  phrases: List<Phrase>,
  heat: Heat?,
  degrees: Int?,
  seconds: Int?,
  is_stirred: Bool,
  is_covered: Bool,
  whites_to: Place? = none,  // The yolks of separated eggs go to the phrase's own place.
}

pub fn read_step(step: Str) -> Reading {
  if step.cut_text(", then uncover ") is (cooking, some(ending)) {
    return read_steaming(read_step(cooking), ending)
  }

  if step.cut_text(", putting the egg ") is (eggs, some(ending)) {
    return read_separating(eggs, ending)
  }

  deed = step.trim_suffix(", covered")
  (rest, duration) = deed.trim_suffix(", stirring").replace(" and wait", "").cut_text(" for ")
  (actions, heat) = cut_heat(rest)
  degrees = rest.words().last()?.strip_suffix("°C")?.to_int()
  var phrases = actions.split_text(", then ").map(read_phrase)
  covering: Phrase? = if phrases[0].verb.ends_with("cover") { phrases[0] } else { none }
  if covering is not none and phrases.size > 1 { _ = phrases.remove(0) }

  Reading {
    covering,
    phrases,
    heat,
    degrees,
    seconds: duration.map(seconds_in),
    is_stirred: deed.ends_with(", stirring"),
    is_covered: deed != step,
  }
}

// The cover goes on and comes off again. `ending` starts with the vessel's name.
fn read_steaming(cooking: Reading, ending: Str) -> Reading {
  vessel = ending.replace(",", "").words().map(word => "{word}").first_items(2).join(" ")
  expect cooking.covering == read_phrase("cover {vessel}")
    and ending.contains("take it off the heat")

  var phrases = copy cooking.phrases
  if ending.cut_text(" and drain ").1?.strip_suffix(" into the bin") is some(liquid) {
    phrases.push(read_phrase("drain {liquid} from {vessel} into the bin"))
  }

  Reading { ..cooking, covering: none, phrases, heat: :off }
}

// `ending` is like "yolks in bowl 1 and the egg whites in bowl 2 for 1 minute".
fn read_separating(eggs: Str, ending: Str) -> Reading {
  (yolks, some(whites)) = ending.cut_text(" and the egg ") else panic("the whites have no bowl")
  expect yolks.starts_with("yolk") and whites.starts_with("white")

  bowls =
    [yolks, whites].map(part => part.replace(",", "").words().map(word => "{word}")[2..4].join(" "))
  rest = whites.cut_text(bowls[1]).1 else ""
  Reading {
    ..read_step("{eggs} in {bowls[0]}{rest}"),
    whites_to: place_named(bowls[1].words().map(word => "{word}")),
  }
}

pub fn heat_of(session: Session, place: Place) -> Heat {
  :vessel(vessel) = place else return :off
  session.kitchen.stations.get(vessel)?.heat else :off
}

// Where the work is done. That's never the bin, so it's where binned food came from.
pub fn Reading.sites(self) -> List<Place> {
  first = @phrases[0]
  site = first.place else return []
  if site == :bin { first.items.filter_map(item => item.source) } else { [site] }
}

// The heat that the step says each place is put on.
pub fn Reading.heats(self, before: Session) -> Map<Place, Heat> {
  var heats = Map<Place, Heat>()
  for vessel, station in before.kitchen.stations {
    heats[:vessel(vessel)] = match (@phrases[0].verb, station.heat) {
      ("turn everything off" | "turn off the oven", :oven) => :unlit_oven
      ("turn everything off", :hob(_)) => :off
      ("take everything out of the oven", :oven | :unlit_oven) => :off
      ("take everything off the heat and out of the oven", :hob(_) | :oven | :unlit_oven) => :off
      (_, :unlit_oven) if @degrees is not none => :oven
      else => continue
    }
  }

  if @heat is some(heat) {
    for place in @sites() { heats[place] = heat }
  }

  heats
}

fn seconds_in(duration: Str) -> Int {
  duration.words().list().chunks(2).list().sum(pair => {
    count = pair[0].to_int() else panic("not a time")
    count * match pair[1].trim_suffix("s") {
      "hour" => 3600
      "minute" => 60
      "second" => 1
      else => panic("not a unit of time")
    }
  })
}

fn cut_heat(text: Str) -> (Text, Heat?) {
  if text.starts_with("take everything") { return (text, none) }

  endings = Flame.all.map(flame => (" over {flame.name} heat", Heat.hob(flame))) + [
    (" in the oven at ", Heat.oven),
    (" in the oven, which is off", Heat.unlit_oven),
    (" in the fridge", Heat.fridge),
    (" off the heat", Heat.off),
    (" out of the oven", Heat.off),
    (" out of the fridge", Heat.off),
  ]
  for (words, heat) in endings {
    if text.cut_text(words) is (actions, some(_)) { return (actions, heat) }
  }

  (text, none)
}

fn read_phrase(text: Str) -> Phrase {
  if text == "serve what is on the plate" { return Phrase { verb: text, items: [], place: none } }

  verb = ["set out", "try to drain", "try to cover", "try to uncover"].first_where(
    each => text.starts_with(each)
  ) else text.cut(' ').0
  words = text.trim_prefix(verb).words().map(word => "{word}")
  place = place_named(words.last_items(2)) else return Phrase { verb: text, items: [], place: none }
  Phrase { verb, items: read_items(words.first_items(max(words.size - 3, 0)).join(" ")), place }
}

// The places that a story names straight after `lead`.
pub fn places_after(lead: Str, story: [Text]) -> List<Place> {
  story.filter_map(sentence => {
    rest = (try sentence.cut_text(lead).1).replace(".", "").replace(",", "")
    place_named(rest.words().map(word => "{word}").first_items(2))
  })
}

// The weight of each ingredient that a story says has boiled over, from each place.
pub fn spills_in(story: [Text]) -> Map<Place, Map<Ingredient, Int>> {
  var spills = Map<Place, Map<Ingredient, Int>>()
  losses = story.filter_map(sentence => sentence.cut_text(" boils over under its cover").1)
  for at, place in places_after("I snatch the cover off ", story) {
    listing = losses[at].cut_text(", which sends ").1?.trim_suffix(" to the bin.") else ""
    measures = listing.replace(" and ", ", ").split_text(", ").filter(each => not each.is_empty())
    spills[place] = Map.of(measures, each => read_measure(each))
  }

  spills
}

// Reads "2 eggs" or "62.5 ml milk".
pub fn read_measure(text: Str) -> (Ingredient, Int) {
  (number, some(words)) = text.cut(' ') else panic("not a measure")
  name = words.trim_prefix("g ").trim_prefix("ml ")
  ingredient = Ingredient.all.first_where(each => name == each.label or name == each.plural)
    else panic("not an ingredient")
  milligrams = ((number.to_float() else panic("not a number")) * 1000.0).round().to_int()
    else panic("not a weight")
  (ingredient, if name == words { milligrams * ingredient.piece } else { milligrams })
}

fn place_named(words: [Text]) -> Place? {
  match words {
    ["the", "plate"] => :plate
    ["the", "bin"] => :bin
    ["the", ware] => :vessel(Vessel { ware: try Ware.from_name(ware), number: 1 })
    [ware, number] =>
      :vessel(Vessel { ware: try Ware.from_name(ware), number: try number.to_int() })
    else => none
  }
}

// In "the flour and milk from the bowl and 2 eggs", only "the" or an amount starts a new item.
fn read_items(text: Str) -> List<Item> {
  var texts = List<Text>()
  for piece in text.replace(" and ", ", ").split_text(", ").filter(piece => not piece.is_empty()) {
    if piece.starts_with("the ") or piece.starts_with("another ") or piece[0].is_digit() {
      texts.push(piece)
    } else {
      edit last = texts.last() else panic("an item has no start")
      last.add(", {piece}")
    }
  }

  texts.map(each => read_item(each))
}

fn read_item(text: Str) -> Item {
  (some_food, origin) = text.cut_text(" from ")
  source =
    origin.map(name => place_named(name.words().map(word => "{word}")) else panic("not a place"))
  (amount, some(words)) = some_food.cut_text("the ")
    else return Item { words: some_food.trim_prefix("another "), is_fresh: source is none, source }

  share: (Int, Text)? = match amount.words().list() {
    [count, unit, "of"] => (count.to_int() else panic("not an amount"), unit)
    else => none
  }

  Item { words, is_fresh: false, share, source }
}

test "a step reads as its words say" {
  pot = Place.vessel(Vessel { ware: :pot, number: 2 })
  reading = read_step(
    "put 5 g of the flour and milk from the plate and 2 eggs in pot 2, then put pot 2 over low heat"
      + " for 1 hour 5 seconds"
  )
  items: List<Item> = [
    Item { words: "flour, milk", is_fresh: false, share: (5, "g"), source: :plate },
    Item { words: "2 eggs", is_fresh: true },
  ]
  expect reading.phrases
    == [Phrase { verb: "put", items, place: pot }, Phrase { verb: "put", items: [], place: pot }]
  expect reading.heat == Heat.hob(:low) and reading.seconds == 3605
}
