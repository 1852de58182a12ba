import ./doing/ledger { Measure }
import ./pantry { gram }

expect conjugated("go+es smooth", true) == "go smooth" and conjugated("melt+s", false) == "melts"

test "one sentence tells all that befell one food, and where" {
  var kitchen = Kitchen.new()
  pan = kitchen.fetch(:pan)
  _ = kitchen.add(Measure { ingredient: :butter, amount: 30 * gram }, pan)
  kitchen.set_heat(pan, :hob(:high))
  kitchen.pass(600)
  expect tell(kitchen, pan) == ["The butter melts, browns and burns black."]
  expect tell(kitchen, :plate)
    == ["Meanwhile, in the pan, the butter melts, browns and burns black."]
  expect inventory(kitchen.ledger.at(pan)) == "30 g butter (melted, burnt)"
}

test "a batter is spoken of as one thing" {
  var kitchen = Kitchen.new()
  bowl = kitchen.fetch(:bowl)
  _ = kitchen.add(Measure { ingredient: :flour, amount: 100 * gram }, bowl)
  _ = kitchen.add(Measure { ingredient: :milk, amount: 200 * gram }, bowl)
  expect subject(kitchen.ledger.at(bowl)) == Subject { text: "the flour and milk", is_plural: true }
  kitchen.mix(bowl, :stir)
  expect tell(kitchen, bowl) == ["It turns into a batter."]
  expect inventory(kitchen.ledger.at(bowl)) == "the batter, made of 100 g flour and 200 ml milk"
}
