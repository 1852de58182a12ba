// "Finish", "finished" and "done", and when they end the meal.
import ./meals { after, blame, check_refused, look }

test "finishing in the oven, or with butter, doesn't end the meal" {
  var session =
    after("fry 2 steaks with salt for 2 minutes / finish in the oven at 200 for 10 minutes")
  expect not session.is_over
  expect session.entries[1].deed.ends_with("in the pan in the oven at 200°C for 10 minutes")

  for line in ["rest for 5 minutes", "finish with 15 g butter"] { _ = session.hear(line) }
  expect session.entries[3].deed == "put 15 g butter in the pan"

  answer = session.hear("I'm done").join("\n")
  expect answer.starts_with("[5]") and answer.contains(": BAKED BEEF.")
  expect answer.contains("(4 of 5)") and blame(session).is_empty()
}

test "asking whether it's done doesn't end the meal" {
  var session = after("fry 200 g chicken with salt for 1 minute")
  for line in ["is it done?", "done?", "well done"] { check_refused(session, line) }

  _ = session.hear("fry for 10 minutes")
  answer = session.hear("done").join("\n")
  expect answer.starts_with("[3]") and answer.contains(": FRIED CHICKEN.")
  expect answer.contains("(4 of 5)") and blame(session).is_empty()
}
