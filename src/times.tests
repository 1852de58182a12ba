// Ranges of times, times in several parts, and two times in one instruction.
import ./meals { after, check_refused, verdict }
import ./session { Session }

test "potatoes that bake for 45 minutes to 1 hour don't burn" {
  session = after("bake 2 potatoes with salt for 45 minutes to 1 hour")
  expect session.entries[0].deed.ends_with(" for 1 hour")
  expect verdict(session).contains("(4 of 5)") and verdict(session).contains("After 0 complaints")
}

test "stock simmers for one time" {
  (time, minutes) = each(
    ("30 seconds to 1 minute", 1),
    ("5 minutes to 10 minutes", 10),
    ("1 hour and 15 minutes", 75),
    ("1 hour to 1 hour 15 minutes", 75),
  )
  expect after("simmer 2 litres stock for {time}").kitchen.seconds == minutes * 60
}

test "he refuses a time that's said twice" {
  line = each(
    "fry 2 steaks for 6 minutes (3 minutes per side)",
    "simmer 2 litres stock for 1 hour (60 minutes)",
    "chill 200 ml cream overnight (8 hours)",
  )
  check_refused(Session.new(), line)
}
