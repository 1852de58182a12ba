// Describes food, and what happens to it, in the present tense.
import ./dishes { form_of, sauce_in }
import ./food { has_group, is_runny }
import ./kitchen { Event, Heat, Kitchen }
import ./ledger { Change, Place, Portion }
import ./pantry
import ./prose

// A short name for some food, and whether it takes a plural verb.
pub data Subject { text: Text, is_plural: Bool = false }

pub fn subject(portions: [Portion]) -> Subject {
  totals = food.totals(portions)
  form = form_of(portions)
  if totals.size > 1 {
    if form == :sauce and sauce_in(portions) is some(sauce) {
      return Subject { text: "the {sauce.label}" }
    }

    if not form.label.is_empty() {
      return Subject { text: "the {form.label}", is_plural: form.label.ends_with("s") }
    }
  }

  if totals.size > 3 and totals.entry_list().max_by(entry => entry.value) is some(main) {
    return Subject { text: "the {main.key.label} mixture" }
  }

  Subject { text: "the {food.names(portions)}", is_plural: food.is_plural(portions) }
}

pub fn heat_phrase(kitchen: Kitchen, heat: Heat) -> Text {
  match heat {
    :off => "off the heat"
    :fridge => "in the fridge"
    :hob(flame) => "over {flame.name} heat"
    :oven => "in the oven at {kitchen.oven}°C"
  }
}

// Tells what the current instruction did to the food. Anything away from `site` says where it was.
pub fn tell(kitchen: Kitchen, site: Place?) -> List<Text> {
  var stories = Map<(Place, Text), List<Text>>()
  for event in kitchen.events {
    portions = affected(kitchen, event)
    phrase = phrase_for(event.change, portions) else continue
    who = if event.change is :bound | :kneaded { Subject { text: "it" } } else { subject(portions) }
    stories.get_or_insert((event.place, who.text), [])
      .push_unique(conjugated(phrase, who.is_plural))
  }

  stories.map(((place, who), phrases) => {
    story = "{who} {prose.listed(phrases)}."
    if place == site {
      prose.capitalized(story)
    } else {
      "Meanwhile, {kitchen.within(place)}, {story}"
    }
  })
}

// It's flour or egg that does the thickening, but the liquid that's seen to thicken.
fn affected(kitchen: Kitchen, event: Event) -> List<Portion> {
  liquid = kitchen.ledger.at(event.place).filter(is_runny)
  if event.change == :thickened and not liquid.is_empty() {
    liquid
  } else {
    kitchen.ledger.get(event.ids)
  }
}

// A phrase marks its verb's singular ending with a plus sign.
fn conjugated(phrase: Str, is_plural: Bool) -> Text {
  (stem, some(rest)) = phrase.cut('+') else return phrase
  if not is_plural { return "{stem}{rest}" }
  "{stem}{rest[rest.find_or_end(' ')..]}"
}

// Returns none for a change that goes without saying.
fn phrase_for(change: Change, portions: [Portion]) -> Text? {
  is_body = portions.all(each => each.has(:bound))
  match change {
    :cracked | :chopped | :grated | :mashed | :flipped | :mixed | :beaten | :cooked => none
    :bound if not has_group(portions, :flour) => "go+es smooth and yellow"
    :bound => if form_of(portions) == :batter {
      "turn+s into a batter"
    } else {
      "come+s together as a dough"
    }
    :kneaded => "turn+s springy"
    :whipped => "swell+s into soft peaks"
    :emulsified => "turn+s thick and glossy"
    :risen => "rise+s"
    :melted => "melt+s"
    :thickened => "thicken+s"
    :reduced => if portions.all(each => each.ingredient == :water) { none } else { "reduce+s" }
    :dried => "boil+s dry"
    :set => "set+s"
    :fried | :boiled | :baked => match portions[0].ingredient.group {
      _ if is_body => "cook+s through"
      :vegetable | :fruit => "soften+s"
      :grain => "turn+s tender"
      :flour => "lose+s the raw taste"
      else => "cook+s through"
    }
    :scrambled => "break+s into soft curds"
    :browned => if is_body { "turn+s golden" } else { "brown+s" }
    :overcooked => if has_group(portions, :grain) {
      "collapse+s into mush"
    } else {
      "turn+s to rubber"
    }
    :burnt => "burn+s black"
    :curdled => "curdle+s"
    :lumpy => "seize+s into lumps"
    :gritty => "shatter+s, shell and all"
  }
}

// Lists a place's food with its state, as in "30 g butter (melted, browned)".
pub fn inventory(portions: [Portion]) -> Text {
  var amounts = Map<(pantry.Ingredient, Text), Int>()
  for portion in portions {
    amounts.get_or_insert((portion.ingredient, state_of(portion)), 0) += portion.amount
  }

  amounts
    .map(((ingredient, state), amount) => {
      "{ingredient.measure(amount)}{if state.is_empty() { "" } else { " ({state})" }}"
    })
    .join(", ")
}

// Each word is the last that matters of its kind, so burnt food isn't also called browned.
fn state_of(portion: Portion) -> Text {
  kinds: List<List<Change>> = [
    [:mashed, :grated, :chopped],
    [:gritty, :lumpy, :curdled, :set, :whipped, :melted],
    [:burnt, :overcooked, :dried, :browned, :cooked, :reduced],
  ]
  var words =
    kinds.filter_map(kind => kind.first_where(change => portion.has(change)).map(word_for))
  if food.is_in_shell(portion) { words.push("in the shell") }
  words.join(", ")
}

fn word_for(change: Change) -> Text {
  match change {
    :dried => "boiled dry"
    :gritty => "with bits of shell"
    else => change.name
  }
}
