// Describes food, and what happens to it, in the present tense.
import ./dishes { form_of, sauce_in }
import ./doing/kitchen { Event, Heat, Kitchen, Spill }
import ./doing/ledger { Change, Place, Portion }
import ./food { has_group, is_runny }
import ./pantry { Group }
import ./prose

// A short name for some food, and whether it takes a plural verb.
pub data Subject { text: Text, is_plural: Bool = false }

pub fn subject(portions: [Portion]) -> Subject {
  form = form_of(portions)
  if food.totals(portions).size > 1 {
    if form == :sauce and sauce_in(portions) is some(sauce) {
      return Subject { text: "the {sauce.label}" }
    }

    if not form.label.is_empty() {
      return Subject { text: "the {form.label}", is_plural: form.label.ends_with("s") }
    }
  }

  // A seasoned steak is still just the beef.
  unseasoned = portions.filter(each => each.ingredient.group != :seasoning)
  named = if unseasoned.is_empty() { copy portions } else { unseasoned }
  totals = food.totals(named)
  if totals.size > 3
      and totals.entry_list().max_by(entry => (not entry.key.group.is_liquid, entry.value))
        is some(main) {
    return Subject { text: "the {main.key.label} mixture" }
  }

  Subject { text: "the {food.names(named)}", is_plural: food.is_plural(named) }
}

// A name that covers every piece, as "the soup" does and "the rice" or "the beef mixture" may not.
// With `lists_pieces`, even "the soup" doesn't.
pub fn name_with_pieces(portions: [Portion], lists_pieces: Bool) -> Text {
  name = subject(portions).text
  is_made_of_pieces = not lists_pieces
    and (form_of(portions) is :soup | :stew | :curry | :salad | :stir_fry
      or name == "the tomato sauce")
  covers_all = portions.filter(food.is_piece).all(each => {
    name.contains(each.ingredient.label) or (is_made_of_pieces and not food.is_in_shell(each))
  })

  if covers_all { return name }

  "the {food.names(portions.filter(each => each.ingredient.group != :seasoning))}"
}

pub fn heat_phrase(kitchen: Kitchen, heat: Heat) -> Text {
  match heat {
    :off => "off the heat"
    :fridge => "in the fridge"
    :hob(flame) => "over {flame.name} heat"
    :oven => "in the oven at {kitchen.oven}°C"
    :unlit_oven => "in the oven, which is off"
  }
}

// Tells what the current instruction did to the food. Anything away from `site` says where it was.
pub fn tell(kitchen: Kitchen, site: Place?) -> List<Text> {
  var stories = Map<(Place, Text), List<Text>>()
  for event in kitchen.events {
    portions = affected(kitchen, event)
    if event.change == :dried and was_topped_up(portions, kitchen.ledger.at(event.place)) {
      continue
    }

    phrase = phrase_for(event.change, portions) else continue
    who = if event.change is :bound | :kneaded { Subject { text: "it" } } else { subject(portions) }
    stories.get_or_insert((event.place, who.text), [])
      .push_unique(conjugated(phrase, who.is_plural))
  }

  var sentences = kitchen.shed_covers.map(place => "The cover comes off {kitchen.name(place)}.")
  for spill in kitchen.spills { sentences.append(tell_spill(kitchen, spill, site)) }

  var last_place = kitchen.spills.last()?.place else site
  for (place, who), phrases in stories {
    story = "{who} {prose.listed(phrases)}."
    lead = lead_for(place, site)
    sentences.push(
      prose.capitalized(
        if place == last_place { story } else { "{lead}{kitchen.within(place)}, {story}" }
      )
    )
    last_place = place
  }

  sentences
}

fn lead_for(place: Place, site: Place?) -> Str {
  if site is none or place == site { "" } else { "meanwhile, " }
}

fn tell_spill(kitchen: Kitchen, spill: Spill, site: Place?) -> List<Text> {
  vessel = kitchen.name(spill.place)
  loss = if spill.lost.is_empty() {
    ""
  } else {
    ", which sends {food.measures(spill.lost)} to the bin"
  }

  heat = heat_phrase(kitchen, kitchen.station(spill.place).heat)
  [
    prose.capitalized("{lead_for(spill.place, site)}{vessel} boils over under its cover{loss}."),
    "I snatch the cover off {vessel}, and cooking goes on {heat}.",
  ]
}

// Says where food has cooked under a cover, if he waited or something came of it. A deed that waits
// says that of its own site.
pub fn tell_covered_cooking(kitchen: Kitchen, site: Place?, has_waited: Bool) -> List<Text> {
  kitchen.covers.keys()
    .filter(place => kitchen.station(place).is_heated())
    .filter(place => if has_waited {
      place != site and not kitchen.ledger.ids_at(place).is_empty()
    } else {
      kitchen.events.any(
        event => event.place == place and event.change is :cooked | :browned | :burnt
      )
    })
    .map(place => "The food {kitchen.within(place)} cooks on, covered.")
}

// The first of the water has boiled away, but there's more.
fn was_topped_up(dried: [Portion], contents: [Portion]) -> Bool {
  dried.all(each => each.ingredient == :water) and contents.any(food.is_runny_water)
}

// What's seen to change isn't always what does. Flour thickens the milk, and yeast raises the
// dough.
fn affected(kitchen: Kitchen, event: Event) -> List<Portion> {
  portions = kitchen.ledger.get(event.ids)
  contents = kitchen.ledger.at(event.place)
  if event.change == :thickened and contents.any(is_runny) { return contents.filter(is_runny) }

  is_in_body = portions.any(each => each.has(:bound)) and event.change != :gritty
  if is_in_body and not contents.any(is_runny) {
    contents.filter(each => each.has(:bound))
  } else {
    portions
  }
}

// A phrase marks its verb's singular ending with a plus sign.
fn conjugated(phrase: Str, is_plural: Bool) -> Text {
  (stem, some(rest)) = phrase.cut('+') else return phrase
  if not is_plural { return "{stem}{rest}" }
  "{stem}{rest[rest.find_or_end(' ')..]}"
}

// Returns none for a change that goes without saying.
fn phrase_for(change: Change, portions: [Portion]) -> Text? {
  is_body = portions.all(each => each.has(:bound))
  match change {
    :cracked | :peeled | :shaped | :chopped | :grated | :mashed | :mashed_apart | :flipped | :mixed
      | :beaten | :cooked | :steamed | :salted | :drained | :thinned => none
    :bound if not has_group(portions, :flour) => "go+es smooth and yellow"
    :bound => if form_of(portions) == :batter {
      "turn+s into a batter"
    } else {
      "come+s together as a dough"
    }
    :kneaded => "turn+s springy"
    :whipped => "swell+s into soft peaks"
    :emulsified => "turn+s thick and glossy"
    :risen => "rise+s"
    :melted => "melt+s"
    :thickened => "thicken+s"
    :reduced => if portions.all(each => each.ingredient == :water) { none } else { "reduce+s" }
    :dried => "boil+s dry"
    :set => "set+s"
    :fried | :boiled | :baked => {
      if portions.all(each => each.has(:burnt)) { return none }

      phrases = portions.map(each => cooking_of(each.ingredient.group))
      if not is_body and phrases.all(each => each == phrases[0]) {
        phrases[0]
      } else {
        "cook+s through"
      }
    }
    :scrambled => "break+s into soft curds"
    :browned => if is_body { "turn+s golden" } else { "brown+s" }
    :overcooked => if has_group(portions, :grain) {
      "collapse+s into mush"
    } else {
      "turn+s to rubber"
    }
    :burnt => "burn+s black"
    :curdled => "curdle+s"
    :lumpy => "seize+s into lumps"
    :gritty => "shatter+s, shell and all"
  }
}

table cooking_of(group: Group) -> Str {
  :vegetable or :fruit => "soften+s"
  :grain               => "turn+s tender"
  :flour               => "lose+s the raw taste"
  _                    => "cook+s through"
}

// Lists a place's food with its state, as in "30 g butter (melted, browned)". The parts of a batter
// or a cake have one state, so they're listed together.
pub fn inventory(portions: [Portion]) -> Text {
  groups = portions.group_by(each => {
    is_spoiled = each.has(:gritty) or each.has(:lumpy) or each.has(:curdled)
    if each.has(:bound) and not is_spoiled {
      ("", word_for(each, doneness))
    } else {
      (each.ingredient.label, state_of(each))
    }
  })

  groups
    .map(((_, state), group) => {
      suffix = if state.is_empty() { "" } else { " ({state})" }
      if food.totals(group).size == 1 { return "{food.measures(group)}{suffix}" }
      "{subject(group).text}{suffix}, made of {food.measures(group)}"
    })
    .join("; ")
}

const doneness: List<Change> = [:burnt, :overcooked, :dried, :browned, :cooked, :reduced]

fn state_of(portion: Portion) -> Text {
  [
    word_for(portion, [:mashed, :grated, :chopped]),
    word_for(portion, [:gritty, :lumpy, :curdled, :set, :whipped, :melted]),
    word_for(portion, doneness),
    if food.is_in_shell(portion) { "in the shell" } else { "" },
  ]
    .filter(word => not word.is_empty())
    .join(", ")
}

// `changes` are in order of importance, so that burnt food isn't also called browned.
fn word_for(portion: Portion, changes: [Change]) -> Text {
  match changes.first_where(change => portion.has(change)) {
    none => ""
    some(:dried) => "boiled dry"
    some(:gritty) => "with bits of shell"
    some(change) => change.name
  }
}
