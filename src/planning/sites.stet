// Settles where the work is done.
part of plans

fn Planner.settle_site(edit self) {
  var site = @plan.site else @usual_site()
  needs_heat = @kind() == :cooking
    or @order.heat is some(:hob(_) | :oven | :unlit_oven)
    or @order.verb is :raise | :lower
  is_straining = @order.verb == :drain and @plan.is_pouring
  if site == :at(:bin)
      and (needs_heat or (@kind() is not :adding | :binning and not is_straining)) {
    fail not_in_bin()
  }

  // A bowl can't go on the stove, so all that's in it moves to something that can.
  if needs_heat and not is_heatproof(site) {
    if site is :at(place) and not is_board(place) {
      ids = @kitchen.ledger.ids_at(place)
      if not @sources().has(place) { @plan.scoops.append(@kitchen.all_of(ids)) }
    }

    // The cookware's own contents aren't what he was told to drain.
    if @order.verb == :drain and @plan.scoops.is_empty() and @plan.fresh.is_empty() {
      fail refusal("There's nothing in it.")
    }

    site = @cookware()
  }

  @plan.site = site
  @refuse_to_work_on_part()
  if @order.verb is :boil | :simmer | :reduce and not @has_liquid(site) {
    fail refusal("In what? There's no liquid. Give me water, stock, milk, anything.")
  }

  if @kind() is :cutting | :mixing | :cooking
      and @order.verb != :heat
      and @plan.fresh.is_empty()
      and @plan.scoops.is_empty() {
    if site is not :at(place) or not @holds_food(place) { fail refusal("There's nothing in it.") }
  }

  is_for_fridge = @order.verb == :chill or @order.heat == :fridge
  if is_for_fridge and site == :at(:plate) { @plan.site = :clean(:bowl) }
}

fn not_in_bin() -> orders.Refusal { refusal("I don't cook in the bin.") }

fn Planner.refuse_to_work_on_part(self) {
  for scoop in @plan.scoops {
    portion = @kitchen.ledger.portions[scoop.id]
    if scoop.amount < portion.amount and @plan.site == Site.at(portion.place) {
      fail refusal("To only part of it? Then tell me where to put that part first.")
    }
  }
}

fn is_heatproof(site: Site) -> Bool {
  match site {
    :at(:vessel(vessel)) => vessel.ware.is_heatproof
    :clean(ware) => ware.is_heatproof
    :at(_) => false
  }
}

fn Planner.has_liquid(self, site: Site) -> Bool {
  @plan.fresh.any(each => each.measure.ingredient.group.is_liquid)
    or @plan.scoops.any(each => is_runny(@kitchen.ledger.portions[each.id]))
    or (site is :at(place) and @kitchen.ledger.at(place).any(is_runny))
}

// Where the work is done when the cook doesn't say.
fn Planner.usual_site(self) -> Site {
  if @plan.is_pouring and (@is_taking_off() or @kind() == :lifting) { return @site_for_liquid() }

  match @kind() {
    :cooking => @site_to_heat()
    :adding => @site_to_add()
    :mixing => @site_to_mix()
    :cutting => @site_to_cut()
    :lifting => @site_to_lift()
    :plating => :at(:plate)
    :binning => :at(:bin)
    :tending | :covering | :general => @own_site() else @spare(:bowl)
  }
}

// The first place that the food comes from, other than a board.
fn Planner.home(self) -> Place? { @sources().first_where(place => not is_board(place)) }

// Where the food is now, unless it all comes from the pantry.
fn Planner.own_site(self) -> Site? { Site.at(try (@home() else @sources().first())) }

// The latest place that the food could join, other than a board.
fn Planner.current_site(self) -> Site? {
  halves = @other_halves()
  @other_places()
    .sorted_by(place => halves.has(place))
    .first_where(place => not is_board(place))
    .map(place => Site.at(place))
}

fn Planner.site_for_liquid(self) -> Site {
  is_unwanted = @order.pouring is :out | :away and @order.target is none
  if is_unwanted { :at(:bin) } else { @spare(:bowl) }
}

fn Planner.site_to_heat(self) -> Site {
  heated = @sources().first_where(place => is_heatproof(:at(place)))
  if heated is some(place) { :at(place) } else { @cookware() }
}

fn Planner.site_to_add(self) -> Site {
  match @order.heat {
    some(:hob(_) | :oven) => @site_to_heat()
    // "Put it in the fridge" adds it to nothing.
    some(_) => @own_site() else @current_site() else @spare(:bowl)
    none => @current_site()
      else @own_site()
      else @memory.places.first().map(place => Site.at(place))
      else :clean(:bowl)
  }
}

fn Planner.site_to_mix(self) -> Site {
  if @order.is_adding and @current_site() is some(current) { return current }
  if @home() is some(place) { :at(place) } else { @spare(:bowl) }
}

fn Planner.site_to_cut(self) -> Site {
  // As in "grate in some cheese".
  if @order.is_adding and @plan.scoops.is_empty() and @current_site() is some(current) {
    return current
  }

  if @order.verb == :crack { return @own_site() else @current_site() else @spare(:bowl) }
  @own_site() else @board()
}

fn Planner.site_to_lift(self) -> Site {
  if @plan.scoops.is_empty() {
    are_pieces = @plan.fresh.all(each => each.measure.ingredient.group.is_piece)
    return if are_pieces { @board() } else { @spare(:bowl) }
  }

  if @home() is some(place) and @must_leave(place) { return @spare(:bowl) }
  @own_site() else @board()
}

// Food that's set aside leaves its vessel if that's on the hob, or holds other food.
fn Planner.must_leave(self, place: Place) -> Bool {
  @kitchen.station(place).heat is :hob(_) or @kitchen.ledger.ids_at(place).size > @plan.scoops.size
}

fn Planner.board(self) -> Site {
  if @memory.of_ware(:board).first() is some(board) { :at(board) } else { :clean(:board) }
}

fn Planner.spare(self, ware: Ware) -> Site {
  empty = @memory.of_ware(ware).first_where(place => not @holds_food(place))
  if empty is some(place) { :at(place) } else { :clean(ware) }
}

fn Planner.cookware(self) -> Site {
  if @order.verb == :bake or @order.heat is some(:oven | :unlit_oven) {
    greased = @memory.of_ware(:tin).first_where(place => is_only_medium(@kitchen.ledger.at(place)))
    return if greased is some(place) { :at(place) } else { :clean(:tin) }
  }

  is_mostly_liquid = @plan.fresh.any(each => each.measure.ingredient.group.is_liquid)
    or @plan.scoops.any(each => is_runny(@kitchen.ledger.portions[each.id]))
  is_frying = @is_frying()
  ware: Ware = if @order.verb is :boil | :simmer or (is_mostly_liquid and not is_frying) {
    :pot
  } else {
    :pan
  }

  // Frying goes on in the pan that's in use, and boiling in whatever has liquid in it. Anything
  // else only joins the vessel that he's standing over if that holds nothing but fat or water.
  in_use = @memory.places.first_where(place => {
    contents = @kitchen.ledger.at(place)
    is_heatproof(:at(place))
      and place is :vessel(vessel)
      and vessel.ware != :tin
      and match @order.verb {
        _ if is_frying => not contents.any(is_runny)
          and (vessel.ware == :pan or @kitchen.station(place).is_heated())
          and not @holds_boiled_food(place)
        :boil | :simmer | :reduce if not is_mostly_liquid => contents.any(is_runny)
        // Cold water would take boiling water off the boil.
        :cook if @plan.fresh.any(each => each.is_boiling) and contents.any(is_runny) =>
          is_only_medium(contents) and @kitchen.is_boiling(place)
        :cook => is_only_medium(contents)
        else => contents.is_empty() and vessel.ware == ware
      }
  })

  if in_use is some(place) { :at(place) } else { :clean(ware) }
}
