// These tests run the real main on a simulated machine.
import server/scenarios { run_command }

test "lists the pantry" with scenarios {
  scenarios.run(main, autostart: false, () => {
    expect run_command("").stdout.contains("2 eggs\n")
  })
}
