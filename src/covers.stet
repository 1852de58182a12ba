// Puts covers on and takes them off. A lid, foil, cling film and a tea towel all act alike.
part of kitchen

pub fn Kitchen.is_covered(self, place: Place) -> Bool { @covers.has(place) }

pub fn Kitchen.cover(edit self, place: Place) {
  require place != :bin

  @covers.add(place)
}

// Uncovering food on a heat counts as leaving it there.
pub fn Kitchen.uncover(edit self, place: Place) {
  if @covers.swap_remove(place) { @leave_on_heat(place) }
}

// Takes off any cover unasked, since what was under it has gone or is being served.
pub fn Kitchen.shed_cover(edit self, place: Place) {
  if @covers.swap_remove(place) { @shed_covers.push(place) }
}
