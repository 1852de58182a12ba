import ../doing/ledger { Measure }
import ../pantry { Ingredient, gram }
import ../reading/orders { Refusal }

type Scene { kitchen: Kitchen = Kitchen.new(), memory: Memory = Memory.new() }

// Puts the food in a new vessel, which becomes the last one handled.
fn Scene.fill(edit self, ware: Ware, items: [(Int, Ingredient)], is_mixed: Bool = false) {
  place = @kitchen.fetch(ware)
  @memory.touch(place)
  for (grams, ingredient) in items {
    id = @kitchen.add(Measure { ingredient, amount: grams * gram }, place)
    @kitchen.crack([id])
    @memory.mention([id])
  }

  if is_mixed { @kitchen.mix(place, :stir) }
}

fn Scene.meaning(self, noun: Noun, grip: Grip = :together) -> Text {
  food.names(@kitchen.ledger.get(@memory.find(@kitchen, noun, @memory.places, grip)))
}

test "each word finds the latest food that fits it" {
  var scene = Scene {}
  scene.fill(:bowl, [(100, :flour), (5, :baking_powder)])
  scene.fill(:bowl, [(100, :egg), (200, :milk)], is_mixed: true)
  scene.fill(:board, [(300, :onion)])
  scene.fill(:pan, [(30, :butter)])
  expect scene.meaning(:it) == "butter"
  expect scene.meaning(:them) == "onions"
  expect scene.meaning(:mixture(none)) == "eggs and milk"
  expect scene.meaning(:mixture(:flour)) == "flour and baking powder"
  expect scene.meaning(:dry) == "flour and baking powder"
  expect scene.meaning(:ingredient(:egg)) == "eggs and milk"
  expect scene.meaning(:look(:pancake)) == "" and scene.meaning(:ingredient(:fish)) == ""
}

test "on the board, it is the last thing named and they are the lot" {
  var scene = Scene {}
  scene.fill(:board, [(150, :onion), (80, :carrot)])
  expect scene.meaning(:it) == "carrot" and scene.meaning(:them) == "onion and carrot"
}

test "a piece can be picked out of a stew, but salt can't" {
  var scene = Scene {}
  scene.fill(:pot, [(200, :chicken), (500, :stock), (5, :salt)], is_mixed: true)
  expect scene.meaning(:ingredient(:chicken)) == "chicken, stock and salt"
  expect scene.meaning(:ingredient(:chicken), :picked) == "chicken"
  expect scene.meaning(:ingredient(:salt), :picked) fails Refusal { .. }
}

test "seasoning comes out of the pan with the steak" {
  var scene = Scene {}
  scene.fill(:pan, [(15, :oil), (250, :beef), (2, :salt)])
  expect scene.meaning(:ingredient(:beef)) == "beef and salt"
}

test "the bowl, the other bowl, a bowl and bowl 3" {
  var scene = Scene {}
  scene.fill(:bowl, [(100, :flour)])
  scene.fill(:bowl, [(100, :milk)])
  (thing, number) = each(
    (Thing { article: :the }, 2),
    (Thing { article: :other }, 1),
    (Thing { ordinal: 1 }, 1),
    (Thing { number: one }, 0),
    (Thing { ordinal: 3 }, 0),
  )
  found = scene.memory.find_vessel(scene.kitchen, thing, :bowl)
  expect found == if number == 0 { none } else { Place.vessel(Vessel { ware: :bowl, number }) }
  expect scene.memory.find_vessel(scene.kitchen, Thing { ordinal: 4 }, :bowl) fails Refusal { .. }
}
