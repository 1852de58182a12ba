// What the chef says when he's annoyed or pleased.
import ./chef { Complaint, Mood, Trouble }
import ./dishes { Sauce }
import ./prose

// `said` is the instruction that the complaint points to.
pub fn complaint(made: Complaint, said: Str) -> Text {
  again = match made.repeats {
    0 => ""
    1 => " That's twice now."
    2 => " Three times! Is it a hobby?"
    else => " {made.repeats + 1} TIMES. I am keeping count."
  }

  "{grievance(made.trouble, made.about)} I blame instruction {made.cause}, \"{said}\".{again}"
}

fn grievance(trouble: Trouble, about: Str) -> Text {
  match trouble {
    :burnt => "You have burnt {about}."
    :curdled => "You have curdled {about}, and there's no way back."
    :lumpy => "Lumps! Flour gets stirred in BEFORE it meets hot liquid."
    :shell => "Eggshell, all through it. One cracks an egg first."
    :overcooked => "You have cooked {about} to death."
    :wasted => "Into the bin with {about}. There was nothing wrong with it."
    :pointless => "That did nothing. Nothing! I have one life."
    :impossible => "I stood and watched, and it was never going to happen like that."
    :undo => "There is no undo. This is a kitchen."
    :raw => "You never cooked {about} through. Do you want to kill someone?"
    :salty => "Too much {about}. I have tasted milder seas."
    :fiery => "Too much {about}. I can't feel my teeth."
    :bland => "No salt worth the name. It tastes of the plate."
    :watery => "It's sitting in its own bathwater. You never said drain."
    :unserved => "I got out {about}, and for what? It never reached the plate."
    :empty_plate => "The plate is empty."
  }
}

pub fn admiration(sauce: Sauce) -> Text {
  "Wait. Don't touch it. That is {sauce.label}. {sauce.praise} You had no idea, did you? I don't care. It's beautiful."
}

// What he does as he comes into a mood.
pub fn gesture(mood: Mood) -> Text {
  action = match mood {
    :won_over => "he hums, and catches himself smiling"
    :calm => "his shoulders come down an inch"
    :irritable => "a muscle starts up in his jaw"
    :simmering => "he sets the spoon down very, very gently"
    :boiling => "he kicks the oven, and apologizes to it"
    :volcanic => "a ladle goes past your ear"
  }

  "({prose.capitalized(action)}. The chef is {mood.description}.)"
}

// What he mutters as he starts on an instruction. He says nothing at most of them.
pub fn mutter(mood: Mood, step: Int) -> Str? {
  lines: List<Str> = match mood {
    :won_over => ["With pleasure.", "Of course, my friend.", "But naturally."]
    :calm => ["Yes.", "If you say so.", "Very well."]
    :irritable => ["Fine.", "Hm.", "It's your dinner."]
    :simmering => ["Eleven years in Lyon, for this.", "Naturally. Why not.", "Give me strength."]
    :boiling => ["FINE.", "My mother wanted me to be a dentist.", "Do not look at me."]
    :volcanic => ["YES, YOUR MAJESTY.", "I AM PERFECTLY CALM.", "WHY NOT BURN MY HAT AS WELL?"]
  }

  if step % 3 != 0 { return none }
  lines[step / 3 % lines.size]
}

expect complaint(
  Complaint { trouble: :burnt, about: "the butter", cause: 2, noticed: 5, repeats: 1 },
  "put it on high",
) == "You have burnt the butter. I blame instruction 2, \"put it on high\". That's twice now."
