// Small pieces of English.

// Joins items as in "eggs, milk and flour".
pub fn listed(items: [Text]) -> Text {
  last = items.last() else return ""
  if items.size == 1 { return last }
  "{items[..items.size - 1].join(", ")} and {last}"
}

pub fn capitalized(text: Str) -> Text {
  first = text.first_bytes(1)
  "{first.upper_ascii()}{text.trim_prefix(first)}"
}

// Writes a time as in "1 hour 5 minutes".
pub fn duration(seconds: Int) -> Text {
  var parts = List<Text>()
  if seconds >= 3600 { parts.push((seconds / 3600).with_noun("hour", "hours")) }
  if seconds % 3600 >= 60 {
    parts.push((seconds % 3600 / 60).with_noun("minute", "minutes"))
  }

  if seconds % 60 > 0 or seconds == 0 { parts.push((seconds % 60).with_noun("second", "seconds")) }
  parts.join(" ")
}

expect listed([]) == "" and listed(["eggs"]) == "eggs"
expect listed(["eggs", "milk", "flour"]) == "eggs, milk and flour"
expect capitalized("the pan") == "The pan" and capitalized("") == ""
expect duration(3900) == "1 hour 5 minutes" and duration(90) == "1 minute 30 seconds"
