// Guesses from the cook's words whether meat from the pantry is a joint.
part of plans

const whole_chicken = 1400 * gram

fn measure_of(thing: Thing, ingredient: Ingredient) -> Measure {
  // Their other names, such as "steak", are all for small pieces.
  can_be_joint = thing.words is "chicken" | "beef" and not thing.is_ground
  is_bird = can_be_joint and ingredient == :chicken and is_one_or_part(thing)
  amount = if is_bird {
    within_limit((whole_chicken * (thing.number else one)).ceil_div(one))
  } else {
    amount_of(thing, ingredient)
  }

  is_weighed = thing.unit is some(:milligram | :gram | :kilogram | :ounce | :pound)
  is_large = if is_bird { amount == whole_chicken } else { is_weighed and amount > largest_cut }
  Measure { ingredient, amount, is_joint: can_be_joint and is_large }
}

// As in "a chicken", "another chicken", "the whole chicken" or "half a chicken".
fn is_one_or_part(thing: Thing) -> Bool {
  number = thing.number else return thing.is_whole or thing.article == :another
  0 < number <= one and thing.unit is none and thing.article != :the
}
