// These tests run the real main on a simulated machine.
import server/scenarios { becomes_true, run_command, start_command }

fn with_chef(scene: fn()) { scenarios.run(main, autostart: false, scene) }

test "he answers each line before the next one arrives" with scenarios {
  with_chef(() => {
    chef = start_command("")
    chef.type_text("chop an onion\n")
    expect becomes_true(1s, () => chef.stdout().ends_with("[1] I chop 1 onion on the board.\n\n"))
    chef.type_text("serve\n")
    expect chef.wait_for_exit(1s) == 0
  })
}

test "he doesn't pass control characters on to the terminal" with scenarios {
  with_chef(() => {
    result = run_command("", input: "add \u{1b}[2J\r\n")
    expect result.exit_code == 0 and not result.stdout.contains("\u{1b}")
  })
}

test "he takes no arguments" with scenarios {
  with_chef(() => {
    expect run_command("--help").stdout.contains("usage")
    expect run_command("soup").exit_code == 2
  })
}
