// The ingredients that the chef keeps, and how amounts of them are written.

// Weights are whole milligrams, so that dividing food never loses any to rounding.
pub const gram = 1000

// The most that can be measured out at once, 100 kg, keeps the kitchen's arithmetic in range.
pub type Amount = Int where 1 <= it <= 100_000 * gram

// `is_piece` food stays in lumps that can be chopped or fished out. `is_liquid` food boils.
pub table Group | is_piece: Bool = false | is_liquid: Bool = false {
  flour
  sugar
  fat
  egg
  leaven
  seasoning
  dairy         | false                  | true
  broth         | false                  | true
  acid          | false                  | true
  cheese        | true
  chocolate     | true
  grain         | true
  bread         | true
  meat          | true
  fish          | true
  vegetable     | true
  fruit         | true
}

// - `serving` is the grams that he takes when he isn't told how much.
// - `cooks` and `browns` are seconds in a pan over medium heat, or 0 if it never does.
// - `piece` is the grams in one of them, or 0 if it isn't counted.
// - `density` is the grams in 100 ml.
pub table Ingredient | group: Group | serving: Int | cooks: Int = 0 | browns: Int = 0
    | piece: Int = 0 | density: Int = 100 | plural: Str = "" | label: Str = name {
  flour         | :flour     | 100 | 60  | 180 | _   | 50
  cornflour     | :flour     | 15  | 30  | 180 | _   | 50
  sugar         | :sugar     | 50  | _   | 120 | _   | 80
  honey         | :sugar     | 20  | _   | 120 | _   | 140
  butter        | :fat       | 30  | _   | 120
  oil           | :fat       | 15
  egg           | :egg       | 100 | 120 | 200 | 50  | _  | "eggs"
  yolk          | :egg       | 40  | 120 | 200 | 20  | _  | "egg yolks"   | "egg yolk"
  white         | :egg       | 60  | 120 | 200 | 30  | _  | "egg whites"  | "egg white"
  yeast         | :leaven    | 7   | _   | _   | _   | 60
  baking_powder | :leaven    | 5   | _   | _   | _   | 80 | _             | "baking powder"
  salt          | :seasoning | 2   | _   | _   | _   | 120
  pepper        | :seasoning | 1   | _   | _   | _   | 50
  chilli        | :seasoning | 2   | _   | _   | _   | 50
  curry_powder  | :seasoning | 5   | _   | _   | _   | 50 | _             | "curry powder"
  paprika       | :seasoning | 3   | _   | _   | _   | 50
  cinnamon      | :seasoning | 2   | _   | _   | _   | 50
  nutmeg        | :seasoning | 1   | _   | _   | _   | 50
  vanilla       | :seasoning | 5
  cocoa         | :seasoning | 20  | _   | _   | _   | 40
  mustard       | :seasoning | 5
  soy_sauce     | :seasoning | 15  | _   | _   | _   | _  | _             | "soy sauce"
  parsley       | :seasoning | 5   | _   | _   | _   | 20
  basil         | :seasoning | 5   | _   | _   | _   | 20
  thyme         | :seasoning | 2   | _   | _   | _   | 20
  milk          | :dairy     | 250 | _   | 60
  cream         | :dairy     | 150 | _   | 60
  water         | :broth     | 500
  stock         | :broth     | 500
  wine          | :broth     | 100
  passata       | :broth     | 400 | _   | 90
  lemon         | :acid      | 30  | _   | _   | 30  | _  | _             | "lemon juice"
  vinegar       | :acid      | 15
  cheese        | :cheese    | 50  | _   | 150 | 25  | 45
  chocolate     | :chocolate | 100 | _   | 40  | 100 | 70
  pasta         | :grain     | 200 | 480 | 150 | _   | 45
  rice          | :grain     | 150 | 720 | 240 | _   | 80
  oats          | :grain     | 50  | 180 | 150 | _   | 40 | "oats"
  bread         | :bread     | 80  | _   | 90  | 40  | 25
  chicken       | :meat      | 200 | 420 | 360 | 200
  beef          | :meat      | 250 | 240 | 240 | 250
  bacon         | :meat      | 60  | 180 | 200 | 30
  fish          | :fish      | 150 | 240 | 240 | 150
  onion         | :vegetable | 150 | 360 | 420 | 150 | 60 | "onions"
  garlic        | :vegetable | 5   | 60  | 60  | 5   | 60
  tomato        | :vegetable | 200 | 360 | 360 | 100 | 70 | "tomatoes"
  potato        | :vegetable | 400 | 900 | 540 | 200 | 60 | "potatoes"
  carrot        | :vegetable | 80  | 600 | 480 | 80  | 55 | "carrots"
  mushroom      | :vegetable | 100 | 300 | 300 | 20  | 30 | "mushrooms"
  red_pepper    | :vegetable | 150 | 360 | 360 | 150 | 60 | "red peppers" | "red pepper"
  peas          | :vegetable | 100 | 120 | 240 | _   | 60 | "peas"
  spinach       | :vegetable | 100 | 60  | 180 | _   | 15
  lettuce       | :vegetable | 100 | 60  | 120 | 200 | 20
  cucumber      | :vegetable | 150 | 240 | 300 | 300 | 55 | "cucumbers"
  apple         | :fruit     | 150 | 480 | 420 | 150 | 50 | "apples"
  banana        | :fruit     | 120 | 120 | 180 | 120 | 70 | "bananas"
  strawberry    | :fruit     | 120 | 180 | 240 | 12  | 60 | "strawberries"
}

// What the chef measures out when he isn't told how much.
pub fn Ingredient.usual(self) -> Amount { @serving * gram }

pub fn Ingredient.is_plural(self, milligrams: Int) -> Bool {
  not @plural.is_empty() and milligrams > @piece * gram
}

// The word for this much of the ingredient, such as "egg" or "eggs".
pub fn Ingredient.noun(self, milligrams: Int) -> Str {
  if @is_plural(milligrams) { @plural } else { @label }
}

pub fn Ingredient.unit(self) -> Str {
  if @group.is_liquid or self == :oil { "ml" } else { "g" }
}

// Writes an exact amount, such as "2 eggs", "300 ml milk" or "0.5 g salt".
pub fn Ingredient.measure(self, milligrams: Int) -> Text {
  is_counted = not @plural.is_empty() and @piece > 0 and milligrams % (@piece * gram) == 0
  if is_counted { return "{milligrams / (@piece * gram)} {@noun(milligrams)}" }

  number = "{milligrams / gram}.{(milligrams % gram).zero_pad(3)}".without_trailing_zeros()
  "{number} {@unit()} {@noun(milligrams)}"
}

expect Ingredient.egg.measure(50_000) == "1 egg"
expect Ingredient.egg.measure(150_000) == "3 eggs"
expect Ingredient.egg.measure(25_000) == "25 g egg"
expect Ingredient.milk.measure(300_000) == "300 ml milk"
expect Ingredient.salt.measure(500) == "0.5 g salt"
expect Ingredient.peas.measure(33_333) == "33.333 g peas"
