// The chef's temper, and the complaints and sauces that move it.
import ./dishes { Sauce }
import ./doing/ledger { Change, Step }

// `cost` is what the first such mistake adds to his temper, and `charge` is its name in the recipe.
pub table Trouble | cost: Int | charge: Str {
  burnt           | 3         | "the burning"
  curdled         | 3         | "the curdling"
  lumpy           | 2         | "the lumps"
  boiled_over     | 2         | "the boiling over"
  shell           | 2         | "the eggshell"
  overcooked      | 2         | "the overcooking"
  wasted          | 2         | "wasted food"
  pointless       | 1         | "wasted effort"
  impossible      | 1         | "wasted time"
  undo            | 1         | "wishful thinking"
  raw             | 3         | "raw food"
  salty           | 3         | "the salt"
  fiery           | 2         | "the fire"
  bland           | 1         | "the blandness"
  watery          | 2         | "the bathwater"
  unserved        | 1         | "food that was never served"
  empty_plate     | 3         | "the empty plate"
}

pub table trouble_from(change: Change) -> Trouble? {
  :burnt      => :burnt
  :curdled    => :curdled
  :lumpy      => :lumpy
  :gritty     => :shell
  :overcooked => :overcooked
  _           => none
}

pub data Complaint {
  trouble: Trouble,
  about: Text,  // The food, as in "the butter".
  cause: Step,
  noticed: Step,
  repeats: Size,  // How many times he has had this kind of trouble before.
}

pub table Mood | description: Str {
  won_over     | "won over"
  calm         | "calm, for him"
  irritable    | "irritable"
  simmering    | "simmering"
  boiling      | "boiling"
  volcanic     | "volcanic"
}

pub type Chef {
  pub readonly temper: Int = 0,
  pub readonly complaints: List<Complaint> = [],
  pub readonly sauces: List<Sauce> = [],
}
  // A complaint never points to an instruction that hasn't been given yet.
  claim every complaint in @complaints { 1 <= complaint.cause <= complaint.noticed }
  // Nothing calms him but a sauce that he hasn't seen before.
  claim every method {
    @temper >= (old self).temper or @sauces.size > (old self).sauces.size
  }
  // He forgets no complaint.
  claim every method {
    (old self).complaints == @complaints.first_items((old self).complaints.size)
  }
  // No sauce works on him twice.
  claim every sauce in @sauces { @sauces.count(each => each == sauce) == 1 }

pub fn Chef.new() -> Chef { Chef {} }

pub fn Chef.times_troubled(self, trouble: Trouble) -> Size {
  @complaints.count(each => each.trouble == trouble)
}

// Returns none if he has already blamed that instruction for that kind of trouble.
pub fn Chef.complain(
  edit self,
  trouble: Trouble,
  about: Str,
  cause: Step,
  now: Step,
) -> Complaint? {
  require 1 <= cause <= now
  claim (result is none)
    == (old @complaints).any(each => each.trouble == trouble and each.cause == cause)
  claim if result is none { identical(self, old self) }
  claim if result is some(made) {
    made.trouble == trouble
      and made.cause == cause
      and @complaints == old @complaints + [made]
      and @temper > old @temper
      and @temper == old @temper + trouble.cost * (1 + (old self).times_troubled(trouble))
  }

  // So the next rise for this trouble will be greater.
  claim if result is not none {
    @times_troubled(trouble) == (old self).times_troubled(trouble) + 1
  }

  if @complaints.any(each => each.trouble == trouble and each.cause == cause) { return none }

  repeats = @times_troubled(trouble)
  complaint = Complaint { trouble, about, cause, noticed: now, repeats }
  @complaints.push(complaint)
  @temper += trouble.cost * (1 + repeats)
  complaint
}

// Returns whether the sauce is new to him. If so, it halves his temper and takes off some more.
pub fn Chef.admire(edit self, sauce: Sauce) -> Bool {
  claim result == not (old @sauces).has(sauce)
  claim if result { @temper < old @temper } else { identical(self, old self) }

  if @sauces.has(sauce) { return false }
  @sauces.push(sauce)
  @temper = min(@temper, @temper / 2) - 3
  true
}

pub fn Chef.mood(self) -> Mood { mood_at(@temper) }

fn mood_at(temper: Int) -> Mood {
  if temper < 0 { return :won_over }
  match temper {
    0..=1 => :calm
    2..=5 => :irritable
    6..=11 => :simmering
    12..=23 => :boiling
    else => :volcanic
  }
}
