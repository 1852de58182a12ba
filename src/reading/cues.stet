// Finds the small words that change what an instruction means, wherever in it they come.
import ./words

pub type Cue =
  | aside
  | at
  | away
  | inside  // The word is "in".
  | into
  | off
  | on
  | onto
  | out
  | over
  | to
  | hob  // Any name for it but "heat", which may also be the oven's.
  | the_heat
  | oven
  | preheat
  | temperature

// Returns a cue each time that one comes, except in any of the phrases in `asides`.
pub fn cues_in(spoken: [Text], asides: [List<Text>]) -> List<Cue> {
  var cues = List<Cue>(), at = 0
  while at < spoken.size {
    rest = spoken[at..]
    if asides.first_where(each => not each.is_empty() and rest.starts_with(each)) is some(aside) {
      at += aside.size
    } else {
      if cue_at(rest) is some(cue) { cues.push(cue) }
      at += 1
    }
  }

  cues
}

fn cue_at(rest: [Text]) -> Cue? {
  match rest[0] {
    "aside" => :aside
    "at" => :at
    "away" => :away
    "in" => :inside
    "into" => :into
    "off" => :off
    "on" => :on
    "onto" => :onto
    "out" => :out
    "over" => :over
    "to" => :to
    "hob" | "stove" | "flame" | "gas" | "burner" => :hob
    "the" if rest.get(1) == "heat" => :the_heat
    "oven" => :oven
    "preheat" => :preheat
    "temperature" => :temperature
    else => none
  }
}

test "the words of an aside are no cues" {
  spoken = words.split("pour it off in the pan, off the heat, with the lid off")
  expect cues_in(spoken, []) == [:off, :inside, :off, :the_heat, :off]
  expect cues_in(spoken, [words.split("with the lid off"), []]) == [:off, :inside, :off, :the_heat]
}
