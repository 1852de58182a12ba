// What the chef says when he's annoyed or pleased.
import ./chef { Chef, Complaint, Mood, Trouble }
import ./dishes { Sauce }
import ./doing/ledger { Portion, Step }
import ./food
import ./prose
import ./review { Stars }

// `said` is the instruction that the complaint points to.
pub fn complaint(made: Complaint, said: Str) -> Text {
  again = match made.repeats {
    0 => ""
    1 => " That's twice now."
    2 => " Three times! Is it a hobby?"
    else => " {made.repeats + 1} TIMES. I am keeping count."
  }

  "{grievance(made.trouble, made.about)} I blame instruction {made.cause}, \"{said}\".{again}"
}

fn grievance(trouble: Trouble, about: Str) -> Text {
  match trouble {
    :burnt => "You have burnt {about}."
    :curdled => "You have curdled {about}, and there's no way back."
    :lumpy => "Lumps! Flour gets stirred in BEFORE it meets hot liquid."
    :boiled_over => "You have let {about} boil over, all across my stove."
    :shell => "Eggshell, all through it. One cracks an egg first."
    :overcooked => "You have cooked {about} to death."
    :wasted => "Into the bin with {about}. There was nothing wrong with it."
    :pointless => "That did nothing. Nothing! I have one life."
    :impossible => "I stood and watched, and it was never going to happen like that."
    :undo => "There is no undo. This is a kitchen."
    :raw => "You served {about} RAW. Do you want to kill someone?"
    :salty => "Too much {about}. I have tasted milder seas."
    :fiery => "Too much {about}. I can't feel my teeth."
    :bland => "No salt worth the name. It tastes of the plate."
    :watery => "It's sitting in its own bathwater. You never said drain."
    :unserved => "I got out {about}, and for what? It never reached the plate."
    :empty_plate => "The plate is empty."
  }
}

pub fn admiration(sauce: Sauce, is_first: Bool) -> Text {
  if not is_first { return "And now {sauce.label}! {sauce.praise} Who ARE you?" }

  "Wait. Don't touch it. That is {sauce.label}. {sauce.praise} You had no idea, did you? I don't care. It's beautiful."
}

// What he does as he comes into a mood.
pub fn gesture(mood: Mood) -> Text {
  action = match mood {
    :won_over => "he hums, and catches himself smiling"
    :calm => "his shoulders come down an inch"
    :irritable => "a muscle starts up in his jaw"
    :simmering => "he sets the spoon down very, very gently"
    :boiling => "he kicks the oven, and apologizes to it"
    :volcanic => "a ladle goes past your ear"
  }

  "({prose.capitalized(action)}. The chef is {mood.description}.)"
}

// What he mutters as he starts on an instruction. He says nothing at most of them.
pub fn mutter(mood: Mood, step: Int) -> Str? {
  lines: List<Str> = match mood {
    :won_over => ["With pleasure.", "Of course, my friend.", "But naturally."]
    :calm => ["Yes.", "If you say so.", "Very well."]
    :irritable => ["Fine.", "Hm.", "It's your dinner."]
    :simmering => ["Eleven years in Lyon, for this.", "Naturally. Why not.", "Give me strength."]
    :boiling => ["FINE.", "My mother wanted me to be a dentist.", "Do not look at me."]
    :volcanic => ["YES, YOUR MAJESTY.", "I AM PERFECTLY CALM.", "WHY NOT BURN MY HAT AS WELL?"]
  }

  if step % 3 != 0 { return none }
  lines[step / 3 % lines.size]
}

// Tasting is advice, and costs the cook nothing.
pub fn taste(troubles: [Trouble]) -> Text {
  notes = troubles.map(trouble => match trouble {
    :raw => "still raw"
    :salty => "too salty"
    :fiery => "too hot"
    :bland => "in need of salt"
    :shell => "crunchy"
    else => "{trouble.name}"
  })

  if notes.is_empty() {
    "I find nothing wrong with it. Yet."
  } else {
    "It is {prose.listed(notes)}."
  }
}

pub fn naming(title: Str, plate: [Portion]) -> Text {
  if plate.is_empty() { return "I look at the plate. The plate looks at me." }

  virtues = [
    (food.has_change(plate, :risen), "it rose"),
    (food.has_change(plate, :browned) and not food.has_change(plate, :burnt), "it has colour"),
    (food.has_change(plate, :whipped) and not food.has_change(plate, :curdled), "it is light"),
    (dishes.sauce_in(plate) is not none, "there is that sauce"),
  ].filter_map(((is_true, virtue)) => if is_true { "{virtue}" } else { none })
  praise = if virtues.is_empty() { "" } else { " I grant you that {prose.listed(virtues)}." }
  "Whatever you meant to make, this is: {title.upper_ascii().replace("é", "É")}.{praise}"
}

// Brings up old trouble that has reached the plate.
pub fn reminder(trouble: Trouble, cause: Step, said: Str) -> Text {
  "I can still taste {trouble.charge} from instruction {cause}, \"{said}\"."
}

pub fn verdict(stars: Stars, chef: Chef) -> Text {
  judgement = [
    "I would not serve it to the bin.",
    "It is, in a legal sense, food.",
    "I have eaten worse, in prison.",
    "Edible. Don't let it go to your head.",
    "It is... good. Tell no one.",
    "I am not crying. It's the onions. Come back tomorrow, you're hired.",
  ][stars]
  count = chef.complaints.size.with_noun("complaint", "complaints")
  "{"★".repeat(stars)}{"☆".repeat(5 - stars)} ({stars} of 5) {judgement} (After {count}, the chef is {chef.mood().description}.)"
}

expect complaint(
  Complaint { trouble: :burnt, about: "the butter", cause: 2, noticed: 5, repeats: 1 },
  "put it on high",
) == "You have burnt the butter. I blame instruction 2, \"put it on high\". That's twice now."
