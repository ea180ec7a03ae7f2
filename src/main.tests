// Runs the real main on a simulated machine, for these tests and for each command's in commands/.
import server/scenarios { CommandResult, run_command, write_file }
import ./helpers

const permits: [u8] = embed "../examples/permits.rules"
const ana: [u8] = embed "../examples/ana.case"
const ben: [u8] = embed "../examples/ben.case"

pub fn with_tool(scene: fn()) {
  files: [(Str, [u8])] = [("permits", permits), ("ana", ana), ("ben", ben), ("empty", "")]
  scenarios.run(main, autostart: false, files: files, scene)
}

// Saves the rules, and a case or trials, as the two files that the command names, and runs it.
pub fn run_on(rules: [Str], given: Str, command: Str) -> CommandResult {
  [_, rules_file, given_file, ..] = command.words().list() else panic("it names two files")
  write_file(rules_file, helpers.source(rules))
  write_file(given_file, given)
  run_command(command)
}

pub fn expect_run(rules: [Str], given: Str, command: Str, expected: CommandResult) {
  with_tool(() => { expect run_on(rules, given, command) == expected })
}

// The exit code, and the first line of output.
pub fn summary(arguments: Str) -> Text {
  ran = run_command(arguments)
  "{ran.exit_code} {ran.stdout.cut('\n').0}"
}

pub fn refused(message: Str) -> CommandResult {
  CommandResult { exit_code: 2, stderr: "proviso: {message}\n" }
}

test "input that can't be used is refused" with scenarios {
  with_tool(() => {
    write_file("two", "value a: money\nvalue b: money")
    write_file("latin", [0xa3])
    expect run_command("eval none ana --on 2026-01-01") == refused("none: no such file or folder")
    expect run_command("eval latin ana --on 2026-01-01").exit_code == 2
    expect run_command("eval ana permits --on 2026-01-01")
      == refused("ana:2: expected `fact`, `value` or `provision` at the margin")
    expect run_command("eval two ana --on 2026-01-01")
      == refused("ana:2: the rules have no fact called born")
    expect run_command("eval empty empty --on 2026-01-01") == refused("the rules declare no values")
    expect run_command("eval two empty --on 2026-01-01")
      == refused("the rules have several results, so choose one with --value: a, b")
    expect run_command("eval two empty --on 2026-01-01 --value c")
      == refused("the rules have no value called c")
    expect run_command("eval permits ana --on 2026-02-30").exit_code == 2
    expect run_command("eval permits ana").exit_code == 2
  })
}
