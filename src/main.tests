// These tests run the real main on a simulated machine.
import server/scenarios { CommandResult, run_command, write_file }

const example_network: [u8] = embed "../examples/network.txt"
const example_notices: [u8] = embed "../examples/notices.txt"

fn with_examples(scene: fn()) {
  scenarios.run(main, autostart: false, () => {
    write_file("network", example_network)
    write_file("notices", example_notices)
    scene()
  })
}

test "compare finds that the readers agree on the examples" with scenarios {
  with_examples(() => {
    expect run_command("compare network notices")
      == CommandResult { stdout: "The readers agree on 4 of 4 notices.\n" }
  })
}

test "a missing or faulty file is reported" with scenarios {
  with_examples(() => {
    expect run_command("compare network lost")
      == CommandResult { exit_code: 2, stderr: "weekend: lost: no such file or folder\n" }

    write_file("network", "\nline Red N A B")
    expect run_command("compare network notices")
      == CommandResult { exit_code: 2, stderr: "network:2: there's no station A above this line\n" }
  })
}
