// What counts as wasted food, and as wasted effort.
import ../helpers/meals { Verdict, after, blame, verdict }

test "binning what's ruined, or the cooking water, isn't waste" {
  expect blame(after("burn an onion / bin it")) == [(:burnt, 1)]
  expect blame(after("boil 200 g pasta in 2 litres of water / drain it")).is_empty()
}

test "a burnt onion doesn't excuse binning good carrots" {
  expect blame(after("burn an onion / chop 3 carrots / bin everything"))
    == [(:burnt, 1), (:wasted, 3)]
}

test "binning two vessels at once is waste just if binning one of them is" {
  fillings = ["put a carrot", "put water", "put milk and a lemon", "put milk, a lemon and an apple"]
  start = "{each(fillings)} in a pan / {each(fillings)} in a pot"
  expect is_waste("{start} / bin {each("everything", "the pan and the pot")}")
    == (is_waste("{start} / bin the pan") or is_waste("{start} / bin the pot"))
}

fn is_waste(lines: Str) -> Bool { after(lines).chef.times_troubled(:wasted) > 0 }

test "slicing my loaf is only wasted effort the second time" {
  loaf =
    "mix 500 g flour, 7 g yeast, 10 g salt and 300 ml water / knead / leave to rise for 1 hour /"
      + " bake at 220 for 30 minutes / take it out of the oven"
  expect verdict(after("{loaf} / slice it")) == Verdict { dish: "BREAD", stars: 5, complaints: 0 }
  expect blame(after("{loaf} / slice it / slice it / serve")) == [(:pointless, 7)]
  expect blame(after("{loaf} / slice the loaf / serve the sliced bread")).is_empty()
}

table Bake  | lines: Str {
  bread     | "knead 500 g flour, yeast and 300 ml water / let it rise / bake it"
  flatbread | "knead 200 g flour and 120 ml water / fry it"
  pizza     | "knead 200 g flour and 120 ml water / add passata and cheese / add sliced mushrooms / bake it"
  cake      | "beat 100 g butter, 100 g sugar, 2 eggs and 100 g flour / bake it"
  topped    | "beat 100 g sugar, 3 eggs and 100 g flour / bake it / top it with sliced strawberries"
  brownies  | "melt 200 g chocolate / cool it / stir in 100 g sugar, 3 eggs and 100 g flour / bake it"
  biscuits  | "mix 200 g flour, 100 g butter and 80 g sugar / bake it"
  pastry    | "mix 200 g flour and 100 g butter / bake it"
  pudding   | "whisk 100 g flour, 2 eggs and 300 ml milk / bake it"
  pancake   | "whisk 100 g flour, 2 eggs and 300 ml milk / fry it"
  dumplings | "knead 100 g flour and 50 ml water / boil it in 2 litres of water / drain it"
  omelette  | "beat 3 eggs / fry them in butter"
  filled    | "beat 3 eggs / pour them into a pan / add chopped bacon / cook it"
  frittata  | "beat 2 eggs and 250 g chopped spinach / fry it"
}

test "the first cut of anything cooked from a dough, a batter or eggs is the only one that counts" {
  bake = each(Bake.all)
  for place in ["taste the mixture", "put the mixture on a board", "plate the mixture"] {
    start = after("{bake.lines} / turn everything off / {place}")
    for cut in ["slice it", "cut it in half", "cut them into pieces"] {
      var session = copy start, uncut = copy start
      expect session.hear(cut)[0].starts_with("[") and session.chef == start.chef

      _ = session.hear(cut)
      expect blame(session) == [(:pointless, start.kitchen.step + 2)]
      expect session.hear("serve the mixture").first_where(line => line.starts_with("Whatever"))
        == uncut.hear("serve the mixture").first_where(line => line.starts_with("Whatever"))
    }
  }
}

test "cutting what's raw, runny or in curds is still wasted effort" {
  start = each(
    "knead 200 g flour and 120 ml water",
    "whisk 100 g flour, 2 eggs and 300 ml milk / bake it for 1 minute",
    "beat 3 eggs / scramble them",
    "whisk 3 yolks, sugar and milk / cook it gently until thick",
    "whisk 2 yolks and 150 ml oil / cook it gently",
    "mix 30 g butter and 30 g flour / melt it / whisk in 400 ml milk / simmer until thick",
  )
  session = after("{start} / slice it")
  expect session.chef.complaints.any(
    each => each.trouble == :pointless and each.cause == session.kitchen.step
  )
}
