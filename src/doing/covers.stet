// Covers, and the boiling over that they cause. A lid, foil, cling film and a tea towel act alike.
part of kitchen

const boiling_degrees = 100
const seconds_to_boil_over = 120

pub data Cover {
  put_on_by: Step,
  foaming_seconds: Int = 0,  // How long on end it has been on its way to boiling over.
}

// One vessel that boiled over during the current instruction.
pub data Spill { place: Place, cause: Step, lost: List<Portion> }

pub fn Kitchen.is_covered(self, place: Place) -> Bool { @covers.has(place) }

pub fn Kitchen.cover(edit self, place: Place) {
  require place != :bin
  claim @is_covered(place)

  // It moves no food, changes no heat and takes on no blame for a burn.
  claim identical(self, Kitchen { ..old self, covers: @covers })

  if not @is_covered(place) { @covers[place] = Cover { put_on_by: @step } }
}

// Uncovering food on a heat counts as leaving it there.
pub fn Kitchen.uncover(edit self, place: Place) {
  claim not @is_covered(place)
  claim if (old self).is_covered(place) { @answers_for(place) }

  // It moves no food and changes no heat.
  claim identical(@ledger, old @ledger) and @oven == old @oven
  claim every vessel, was in old @stations { @stations.get(vessel)?.heat == was.heat }

  if @covers.swap_remove(place) is not none { @leave_on_heat(place) }
}

// Takes off any cover unasked, since what was under it has gone or is being served.
pub fn Kitchen.shed_cover(edit self, place: Place) {
  if @covers.swap_remove(place) is not none { @shed_covers.push(place) }
}

fn Heat.is_above_low(self) -> Bool { self is :hob(:medium | :high) }

// It has liquid, and milk or starch to make that foam.
fn can_foam(contents: [Portion]) -> Bool {
  contents.any(can_drain) and contents.any(each => match each.ingredient {
    :milk | :cream => is_runny(each)
    :pasta | :rice | :oats => not each.has(:bound)
    else => false
  })
}

// Counts a tick toward boiling over. `earlier_degrees` are those that the vessel began it at.
fn Kitchen.foam(edit self, place: Place, ids: [Id], earlier_degrees: Int, seconds: Int) {
  var cover = @covers.get(place) else return
  station = @station(place)
  is_foaming = station.heat.is_above_low()
    and station.degrees >= boiling_degrees
    and can_foam(@ledger.get(ids))
  if not is_foaming {
    cover.foaming_seconds = 0
  } else if earlier_degrees >= boiling_degrees {
    cover.foaming_seconds += seconds
  }

  if cover.foaming_seconds >= seconds_to_boil_over {
    @boil_over(place, cause: max(cover.put_on_by, max(station.raised_by, station.combined_by)))
  } else {
    @covers[place] = cover
  }
}

fn Kitchen.boil_over(edit self, place: Place, cause: Step) {
  // Only a covered vessel over medium or high heat boils over.
  proved require @is_covered(place) and @station(place).heat is :hob(:medium | :high)

  // Nothing solid goes with it, and nothing from anywhere else.
  claim before Kitchen.move(kitchen, scoops, to) {
    to == :bin and every scoop in scoops {
      not food.is_solid_by_name(kitchen.ledger.portions[scoop.id])
        and kitchen.ledger.portions[scoop.id].place == place
        and scoop.amount == kitchen.ledger.portions[scoop.id].amount / 4
    }
  }

  claim not @is_covered(place)

  scoops = @ledger.ids_at(place)
    .filter(id => liquids.boils_over(@ledger.portions[id]))
    .filter_map(id => Scoop { id, amount: try Amount.of(@ledger.portions[id].amount / 4) })
  lost = scoops.map(scoop => @ledger.portions[scoop.id].share(scoop.amount))
  _ = @move(scoops, :bin)
  @covers.swap_remove(place)
  @spills.push(Spill { place, cause, lost })
}
