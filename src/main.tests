// These tests run the real main on a simulated machine. This file has the report's layout and what
// the other files share. Those are main_input, main_overlaps, main_growth and main_ignore_case.
import server/scenarios { CommandResult, run_command }

with scenarios

pub const merger = """
  acme-users    count=4e9    prefix=usr_   alphabet=hex     length=20  duplicates=prevented
  acme-orders   count=9e9    prefix=ord_   alphabet=base62  length=22  duplicates=possible
  globex-users  count=1.5e9  prefix=usr_e  alphabet=hex     length=19  duplicates=prevented
  """

const birthdays = "people count=23 alphabet=[a-s] length=2 duplicates=possible"

pub fn with_tool(scene: fn()) {
  scenarios.run(
    main,
    autostart: false,
    files: [("merger", merger), ("birthdays", birthdays)],
    scene,
  )
}

pub fn run_once(options: Str, input: Str) -> CommandResult {
  var result = CommandResult {}
  with_tool(() => { result = run_command(options, input: input) })
  result
}

pub fn refusal(message: Str) -> CommandResult {
  CommandResult { exit_code: 2, stderr: "odds: {message}\n" }
}

test "each group is reported, and then all of them" {
  expected = """
    Group 1
      globex-users  1,500,000,000  usr_e[0-9a-f]\{19}  duplicates prevented
      acme-users    4,000,000,000  usr_[0-9a-f]\{20}   duplicates prevented

    This group                 at least        at most
      chance of a clash        4.963071359e-6  4.96307136e-6
      chance of no clash       0.9999950369    0.999995037
      expected matching pairs  4.963083675e-6  4.963083676e-6
      of those, between pools  4.963083675e-6  4.963083676e-6

    Group 2
      acme-orders  9,000,000,000  ord_[0-9A-Za-z]\{22}  duplicates possible

    This group                 at least         at most
      chance of a clash        1.495677134e-20  1.495677135e-20
      chance of no clash       0.9999999999     1
      expected matching pairs  1.495677134e-20  1.495677135e-20
      of those, between pools  0                0

    Pools in different groups can't clash with each other.

    All pools                  at least        at most
      chance of a clash        4.963071359e-6  4.96307136e-6
      chance of no clash       0.9999950369    0.999995037
      expected matching pairs  4.963083675e-6  4.963083676e-6
      of those, between pools  4.963083675e-6  4.963083676e-6

    """
  with_tool(() => {
    expect run_command("merger") == CommandResult { stdout: expected }
    expect run_command("", input: merger) == CommandResult { stdout: expected }
  })
}

test "a single group's odds are printed once" {
  expected = """
    Group 1
      people  23  [a-s]\{2}  duplicates possible

    All pools                  at least      at most
      chance of a clash        0.5112296019  0.511229602
      chance of no clash       0.488770398   0.4887703981
      expected matching pairs  0.7008310249  0.700831025
      of those, between pools  0             0

    """
  with_tool(() => {
    expect run_command("birthdays") == CommandResult { stdout: expected }
  })
}

test "lost output has its own exit code" {
  with_tool(() => {
    process = scenarios.start_command("merger")
    process.close_output()
    expect process.wait_for_exit(1m) == 3
  })
}

test "the help shows patterns" {
  with_tool(() => {
    help = run_command("--help").stdout
    expect help.contains("pattern=uuid4") and help.contains(`usr_[0-9a-f]{n}-eu`)
  })
}
