// Runs the examples in README.md, which have to be shown as they are.
import server/scenarios { run_command, write_file }
import ../main { summary, with_tool }

const readme: [u8] = embed "../../README.md"
const library: [u8] = embed "../../examples/library.rules"
const child: [u8] = embed "../../examples/child.case"
const permit_trials: [u8] = embed "../../examples/permits.trials"

fn is_shown(block: [u8]) -> Bool { readme.contains(concat(["```\n", block, "```"])) }

test "the first example's files and answer are as README.md shows" with scenarios {
  expect is_shown(library) and is_shown(child)
  with_tool(() => {
    write_file("library", library)
    write_file("child", child)
    ran = run_command("eval library child --on 2025-06-01")
    expect ran.exit_code == 0 and is_shown(ran.stdout)
    expect summary("eval library child --on 2026-04-01") == "0 fee on 2026-04-01: 12.00"
  })
}

test "comparing the sample prints what README.md shows" with scenarios {
  with_tool(() => {
    ran = run_command("compare permits ana --from 2025-06-01 --to 2027-01-01")
    expect ran.exit_code == 0 and is_shown(ran.stdout)
  })
}

test "checking the sample prints what README.md shows" with scenarios {
  with_tool(() => {
    write_file("trials", permit_trials)
    ran = run_command("check permits trials --from 2026-01-01 --to 2026-12-31")
    expect ran.exit_code == 1 and is_shown(ran.stdout)
  })
}
