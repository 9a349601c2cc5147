// These tests run the real main on a simulated machine.
import server/scenarios { CommandResult, run_command }

const merger = """
  acme-users    count=4e9    prefix=usr_   alphabet=hex     length=20  duplicates=prevented
  acme-orders   count=9e9    prefix=ord_   alphabet=base62  length=22  duplicates=possible
  globex-users  count=1.5e9  prefix=usr_e  alphabet=hex     length=19  duplicates=prevented
  """

const birthdays = "people count=23 alphabet=[a-s] length=2 duplicates=possible"

pub fn with_tool(scene: fn()) {
  scenarios.run(
    main,
    autostart: false,
    files: [("merger", merger), ("birthdays", birthdays)],
    scene,
  )
}

pub fn refusal(message: Str) -> CommandResult {
  CommandResult { exit_code: 2, stderr: "odds: {message}\n" }
}

test "each group is reported, and then all of them" with scenarios {
  expected = """
    Group 1
      globex-users  1,500,000,000  usr_e[0-9a-f]\{19}  duplicates prevented
      acme-users    4,000,000,000  usr_[0-9a-f]\{20}   duplicates prevented

    This group                 at least        at most
      chance of a clash        4.963071359e-6  4.96307136e-6
      chance of no clash       0.9999950369    0.999995037
      expected matching pairs  4.963083675e-6  4.963083676e-6
      of those, between pools  4.963083675e-6  4.963083676e-6

    Group 2
      acme-orders  9,000,000,000  ord_[0-9A-Za-z]\{22}  duplicates possible

    This group                 at least         at most
      chance of a clash        1.495677134e-20  1.495677135e-20
      chance of no clash       0.9999999999     1
      expected matching pairs  1.495677134e-20  1.495677135e-20
      of those, between pools  0                0

    Pools in different groups can't clash with each other.

    All pools                  at least        at most
      chance of a clash        4.963071359e-6  4.96307136e-6
      chance of no clash       0.9999950369    0.999995037
      expected matching pairs  4.963083675e-6  4.963083676e-6
      of those, between pools  4.963083675e-6  4.963083676e-6

    """
  with_tool(() => {
    expect run_command("merger") == CommandResult { stdout: expected }
    expect run_command("", input: merger) == CommandResult { stdout: expected }
  })
}

test "a single group's odds are printed once" with scenarios {
  expected = """
    Group 1
      people  23  [a-s]\{2}  duplicates possible

    All pools                  at least      at most
      chance of a clash        0.5112296019  0.511229602
      chance of no clash       0.488770398   0.4887703981
      expected matching pairs  0.7008310249  0.700831025
      of those, between pools  0             0

    """
  with_tool(() => {
    expect run_command("birthdays") == CommandResult { stdout: expected }
  })
}

test "bad input is refused, and no odds are printed" with scenarios {
  with_tool(() => {
    expect run_command("absent") == refusal(`"absent": no such file or folder`)
    expect run_command("-", input: "# nothing\n") == refusal("no pools are described")
    expect run_command("", input: "{merger}\nlate count=1")
      == refusal("line 4: alphabet is missing")
    scenarios.write_file("binary", [u8(0xff)])
    expect run_command("binary") == refusal("the input isn't UTF-8")
  })
}

// Returns the result with just the last paragraph of what was printed.
fn plan_growth(options: Str) -> CommandResult {
  result = run_command("merger {options}")
  CommandResult { ..result, stdout: result.stdout.split_text("\n\n").last() else "" }
}

test "a length is recommended, with a warning of longer ones that are in use" with scenarios {
  expected = """
    Growth by 1,000,000, at a risk of at most 1e-9
      recommended length       18, as in usr_[0-9a-f]\{18}
      chance of a new clash    at most 1.058790126e-10
      longer lengths to avoid  20 (shared with existing pools)

    """
  with_tool(() => {
    expect plan_growth("--growth 1e6 --risk 1e-9 --alphabet hex --prefix usr_")
      == CommandResult { stdout: expected }
  })
}

test "every longer length that misses the risk is listed, from the very next one" with scenarios {
  pools = [19, 21, 22, 40].map(
    length => "p{length} count=1e15 alphabet=hex length={length} duplicates=possible"
  )
  with_tool(() => {
    result = run_command("--growth 1e6 --risk 1e-9 --alphabet hex", input: pools.join("\n"))
    expect result.stdout.contains("recommended length       18,")
    expect result.stdout.ends_with("to avoid  19, 21, 22 (shared with existing pools)\n")
  })
}

test "a risk that the upper bound just meets, and one that it just misses" with scenarios {
  with_tool(() => {
    options = "--growth 1e6 --alphabet hex --risk"
    expect plan_growth("{options} 1.058790126e-10").stdout.contains("length     18,")
    expect plan_growth("{options} 1.05879012599e-10").stdout.contains("length     19,")
  })
}

test "no length is recommended for a risk that can't be met" with scenarios {
  with_tool(() => {
    expect plan_growth("--growth 2 --risk 0 --alphabet binary") == CommandResult {
      exit_code: 1,
      stdout: "Growth by 2, at a risk of at most 0\n  no length up to 4096 meets that risk\n",
    }
  })
}

test "a plan that's incomplete or out of range is refused" with scenarios {
  incomplete = refusal("to plan growth, give --growth, --risk and --alphabet or --pattern")
  with_tool(() => {
    expect plan_growth("--growth 5 --risk 0.1") == incomplete
    expect plan_growth("--prefix a") == incomplete
    expect plan_growth("--growth 5 --risk 2 --alphabet hex")
      == refusal("--risk must be a chance from 0 to 1, such as 0.001 or 1e-9 (see --help)")
  })
}

test "an option that's given twice is refused" with scenarios {
  (option, value) =
    each(("--growth", "5"), ("--risk", "0.5"), ("--alphabet", "base62"), ("--prefix", "ord_"))
  with_tool(() => {
    expect plan_growth("--growth 4e9 --risk 1e-9 --alphabet hex --prefix usr_ {option} {value}")
      == refusal("{option} was given twice (see --help)")
  })
}

test "lost output has its own exit code" with scenarios {
  with_tool(() => {
    process = scenarios.start_command("merger")
    process.close_output()
    expect process.wait_for_exit(1m) == 3
  })
}

test "UUIDs without dashes can clash with hex digits" with scenarios {
  input = """
    acme-users count=4000000000 pattern=uuid4 duplicates=prevented
    globex-users count=1500000000 pattern=[a-f0-9]\{8}-[a-f0-9]\{4}-4[a-f0-9]\{3}-[ab89][a-f0-9]\{3}\\-[a-f0-9]\{12} duplicates=prevented
    acme-files count=7000000000 alphabet=hex length=32 duplicates=prevented
    globex-files count=3000000000 pattern=[0-9a-f]\{12}4[0-9a-f]\{3}[89ab][0-9a-f]\{15} duplicates=possible
    """
  expected = """
    Group 1
      acme-users    4,000,000,000  [0-9a-f]\{8}-[0-9a-f]\{4}-4[0-9a-f]\{3}-[89ab]\{1}[0-9a-f]\{3}-[0-9a-f]\{12}  duplicates prevented
      globex-users  1,500,000,000  [0-9a-f]\{8}-[0-9a-f]\{4}-4[0-9a-f]\{3}-[89ab]\{1}[0-9a-f]\{3}-[0-9a-f]\{12}  duplicates prevented

    This group                 at least         at most
      chance of a clash        1.128474576e-18  1.128474577e-18
      chance of no clash       0.9999999999     1
      expected matching pairs  1.128474576e-18  1.128474577e-18
      of those, between pools  1.128474576e-18  1.128474577e-18

    Group 2
      globex-files  3,000,000,000  [0-9a-f]\{12}4[0-9a-f]\{3}[89ab]\{1}[0-9a-f]\{15}  duplicates possible
      acme-files    7,000,000,000  [0-9a-f]\{32}                                   duplicates prevented

    This group                 at least         at most
      chance of a clash        9.080693857e-19  9.080693858e-19
      chance of no clash       0.9999999999     1
      expected matching pairs  9.080693857e-19  9.080693858e-19
      of those, between pools  6.171345341e-20  6.171345342e-20

    Pools in different groups can't clash with each other.

    All pools                  at least         at most
      chance of a clash        2.036543962e-18  2.036543963e-18
      chance of no clash       0.9999999999     1
      expected matching pairs  2.036543962e-18  2.036543963e-18
      of those, between pools  1.19018803e-18   1.190188031e-18

    """
  with_tool(() => {
    expect run_command("", input: input) == CommandResult { stdout: expected }
  })
}

test "pools that end in different regions can't clash" with scenarios {
  input = """
    europe count=900000000 pattern=ord_[0-9]\{10}-eu duplicates=prevented
    america count=800000000 pattern=ord_[0-9]\{10}-us duplicates=prevented
    """
  expected = """
    Group 1
      europe  900,000,000  ord_[0-9]\{10}-eu  duplicates prevented

    This group                 at least  at most
      chance of a clash        0         0
      chance of no clash       1         1
      expected matching pairs  0         0
      of those, between pools  0         0

    Group 2
      america  800,000,000  ord_[0-9]\{10}-us  duplicates prevented

    This group                 at least  at most
      chance of a clash        0         0
      chance of no clash       1         1
      expected matching pairs  0         0
      of those, between pools  0         0

    Pools in different groups can't clash with each other.

    All pools                  at least  at most
      chance of a clash        0         0
      chance of no clash       1         1
      expected matching pairs  0         0
      of those, between pools  0         0

    """
  with_tool(() => {
    expect run_command("", input: input) == CommandResult { stdout: expected }
  })
}

test "one pool's fixed characters can be another's random ones" with scenarios {
  input = """
    invoices count=3000000 pattern=[A-Z]\{3}[0-9]\{21} duplicates=prevented
    receipts count=7000000 pattern=R[0-9A-Z]\{22}[05] duplicates=prevented
    credits count=11000000 pattern=[0-9]\{2}[0-9A-Z]\{21}7 duplicates=prevented
    """
  expected = """
    Group 1
      invoices  3,000,000  [A-Z]\{3}[0-9]\{21}     duplicates prevented
      receipts  7,000,000  R[0-9A-Z]\{22}[05]\{1}  duplicates prevented

    This group                 at least        at most
      chance of a clash        4.66220032e-24  4.662200321e-24
      chance of no clash       0.9999999999    1
      expected matching pairs  4.66220032e-24  4.662200321e-24
      of those, between pools  4.66220032e-24  4.662200321e-24

    Group 2
      credits  11,000,000  [0-9]\{2}[0-9A-Z]\{21}7  duplicates prevented

    This group                 at least  at most
      chance of a clash        0         0
      chance of no clash       1         1
      expected matching pairs  0         0
      of those, between pools  0         0

    Pools in different groups can't clash with each other.

    All pools                  at least        at most
      chance of a clash        4.66220032e-24  4.662200321e-24
      chance of no clash       0.9999999999    1
      expected matching pairs  4.66220032e-24  4.662200321e-24
      of those, between pools  4.66220032e-24  4.662200321e-24

    """
  with_tool(() => {
    expect run_command("", input: input) == CommandResult { stdout: expected }
  })
}

test "a prefix and a pattern can describe one space" with scenarios {
  input = """
    old count=3000000 prefix=v1. alphabet=hex length=16 duplicates=prevented
    new count=7000000 pattern=v1\\.[a-f0-9]\{6}[0-9a-f][0123456789abcdef]\{9} duplicates=possible
    """
  expected = """
    Group 1
      old  3,000,000  v1\\.[0-9a-f]\{16}  duplicates prevented
      new  7,000,000  v1\\.[0-9a-f]\{16}  duplicates possible

    All pools                  at least        at most
      chance of a clash        2.46655671e-6   2.466556711e-6
      chance of no clash       0.9999975334    0.9999975335
      expected matching pairs  2.466559752e-6  2.466559753e-6
      of those, between pools  1.138412281e-6  1.138412282e-6

    """
  with_tool(() => {
    expect run_command("", input: input) == CommandResult { stdout: expected }
  })
}

test "a pattern with a range of lengths is refused" with scenarios {
  input = `codes count=1000 pattern=[A-Z]{2}[0-9]{4,8} duplicates=prevented`
  with_tool(() => {
    expect run_command("", input: input) == refusal("line 1: pattern {pattern.rule}")
  })
}

test "a pattern's n is recommended, with a warning of larger ones that are in use" with scenarios {
  input = """
    europe count=4000000000 pattern=usr_[0-9a-f]\{16}-eu duplicates=prevented
    america count=4000000000 pattern=usr_[0-9a-f]\{15}-us duplicates=prevented
    early count=1000000000 pattern=usr_[0-9a-f]\{11}-eu duplicates=prevented
    """
  expected = """
    Group 1
      europe  4,000,000,000  usr_[0-9a-f]\{16}-eu  duplicates prevented

    This group                 at least  at most
      chance of a clash        0         0
      chance of no clash       1         1
      expected matching pairs  0         0
      of those, between pools  0         0

    Group 2
      america  4,000,000,000  usr_[0-9a-f]\{15}-us  duplicates prevented

    This group                 at least  at most
      chance of a clash        0         0
      chance of no clash       1         1
      expected matching pairs  0         0
      of those, between pools  0         0

    Group 3
      early  1,000,000,000  usr_[0-9a-f]\{11}-eu  duplicates prevented

    This group                 at least  at most
      chance of a clash        0         0
      chance of no clash       1         1
      expected matching pairs  0         0
      of those, between pools  0         0

    Pools in different groups can't clash with each other.

    All pools                  at least  at most
      chance of a clash        0         0
      chance of no clash       1         1
      expected matching pairs  0         0
      of those, between pools  0         0

    Growth by 7,000, at a risk of at most 1e-6
      recommended length       10, as in usr_[0-9a-f]\{12}-eu
      chance of a new clash    at most 8.702904685e-8
      longer lengths to avoid  14 (shared with existing pools)

    """
  with_tool(() => {
    expect run_command(
      `--growth 7000 --risk 1e-6 --pattern 'usr_[0-9a-f]{2}[0-9a-f]{n}-eu'`,
      input: input,
    ) == CommandResult { stdout: expected }
  })
}

test "a pattern with one listing gets the advice that its prefix and alphabet do" with scenarios {
  (prefix, written) = each(("usr_", "usr_"), ("v1.", `v1\.`), ("-x", "-x"), ("", ""))
  with_tool(() => {
    expected = plan_growth("--growth 1e6 --risk 1e-9 --alphabet hex --prefix='{prefix}'")
    expect expected.stdout.contains("18, as in {written}[0-9a-f]\{18}\n")
    expect plan_growth("--growth 1e6 --risk 1e-9 --pattern='{written}[a-f0-9]\{n}'") == expected
  })
}

test "if no n will do, the largest is named" with scenarios {
  with_tool(() => {
    expect plan_growth(`--growth 2 --risk 0 --pattern '[01]{90}-[01]{n}[ab]{6}'`) == CommandResult {
      exit_code: 1,
      stdout: "Growth by 2, at a risk of at most 0\n  no length up to 4000 meets that risk\n",
    }
  })
}

test "a pattern is refused if it's mistyped, has no plan, or has a rival" with scenarios {
  (plan, open) = ("--growth 5 --risk 0.1", `--pattern '[01]{n}'`)
  with_tool(() => {
    for rival in ["--alphabet hex", "--prefix a", "--prefix ''", "--alphabet hex --prefix a"] {
      expect plan_growth("{plan} {open} {rival}")
        == refusal("--pattern can't be given with --alphabet or --prefix")
    }

    for half in ["", "--growth 5", "--risk 0.1"] {
      expect plan_growth("{half} {open}")
        == refusal("to plan growth, give --growth, --risk and --alphabet or --pattern")
    }

    for mistyped in ["", `[01]{n}[01]{n}`, `\d{n}`] {
      expect plan_growth("{plan} --pattern '{mistyped}'")
        == refusal("--pattern {Pattern.misfit} (see --help)")
    }

    expect plan_growth("{plan} {open} {open}") == refusal("--pattern was given twice (see --help)")
  })
}

test "a chosen format that meets the risk gets a yes" with scenarios {
  input = """
    users count=4000000000 pattern=uuid4 duplicates=prevented
    """
  expected = """
    Group 1
      users  4,000,000,000  [0-9a-f]\{8}-[0-9a-f]\{4}-4[0-9a-f]\{3}-[89ab]\{1}[0-9a-f]\{3}-[0-9a-f]\{12}  duplicates prevented

    All pools                  at least  at most
      chance of a clash        0         0
      chance of no clash       1         1
      expected matching pairs  0         0
      of those, between pools  0         0

    Growth by 10,000,000,000, at a risk of at most 1e-15
      pattern                [0-9a-f]\{8}-[0-9a-f]\{4}-4[0-9a-f]\{3}-[89ab]\{1}[0-9a-f]\{3}-[0-9a-f]\{12}
      chance of a new clash  at most 1.692711866e-17
      meets that risk        yes

    """
  with_tool(() => {
    expect run_command(`--growth 10000000000 --risk 1e-15 --pattern uuid4`, input: input)
      == CommandResult { stdout: expected }
  })
}

test "one that misses it gets a no" with scenarios {
  input = """
    bookings count=2000000 pattern=[A-Z]\{3}-[0-9]\{9} duplicates=prevented
    """
  expected = """
    Group 1
      bookings  2,000,000  [A-Z]\{3}-[0-9]\{9}  duplicates prevented

    All pools                  at least  at most
      chance of a clash        0         0
      chance of no clash       1         1
      expected matching pairs  0         0
      of those, between pools  0         0

    Growth by 50,000, at a risk of at most 0.001
      pattern                [A-Z]\{3}-[0-9]\{9}
      chance of a new clash  at most 0.005744134325
      meets that risk        no

    """
  with_tool(() => {
    expect run_command(`--growth 50000 --risk 0.001 --pattern '[A-Z]{3}-[0-9]{9}'`, input: input)
      == CommandResult { exit_code: 1, stdout: expected }
  })
}

test "a chosen format gets a yes just when its printed bound is at most the risk" with scenarios {
  with_tool(() => {
    options = `--growth 1e6 --pattern '[0-9a-f]{18}' --risk`
    (met, missed) =
      (plan_growth("{options} 1.058790126e-10"), plan_growth("{options} 1.05879012599e-10"))
    expect met.exit_code == 0 and met.stdout.ends_with("126e-10\n  meets that risk        yes\n")
    expect missed.exit_code == 1
      and missed.stdout.ends_with("126e-10\n  meets that risk        no\n")
  })
}

test "the help shows patterns" with scenarios {
  with_tool(() => {
    help = run_command("--help").stdout
    expect help.contains("pattern=uuid4") and help.contains(`usr_[0-9a-f]{n}-eu`)
  })
}

test "ignoring case, a prefix and hex digits in capitals can clash with small ones" with scenarios {
  input = """
    acme count=4000000000 prefix=usr_ alphabet=hex length=20 duplicates=prevented
    globex count=1500000000 pattern=USR_[0-9A-F]\{20} duplicates=prevented
    """
  expected = """
    Upper and lower case count as the same.

    Group 1
      acme    4,000,000,000  usr_[0-9a-f]\{20}  duplicates prevented
      globex  1,500,000,000  USR_[0-9A-F]\{20}  duplicates prevented

    All pools                  at least        at most
      chance of a clash        4.963071359e-6  4.96307136e-6
      chance of no clash       0.9999950369    0.999995037
      expected matching pairs  4.963083675e-6  4.963083676e-6
      of those, between pools  4.963083675e-6  4.963083676e-6

    """
  with_tool(() => {
    scenarios.write_file("merger.txt", input)
    expect run_command("--ignore-case merger.txt") == CommandResult { stdout: expected }
  })
}

test "heeding case, those pools can't clash" with scenarios {
  input = """
    acme count=4000000000 prefix=usr_ alphabet=hex length=20 duplicates=prevented
    globex count=1500000000 pattern=USR_[0-9A-F]\{20} duplicates=prevented
    """
  expected = """
    Group 1
      acme  4,000,000,000  usr_[0-9a-f]\{20}  duplicates prevented

    This group                 at least  at most
      chance of a clash        0         0
      chance of no clash       1         1
      expected matching pairs  0         0
      of those, between pools  0         0

    Group 2
      globex  1,500,000,000  USR_[0-9A-F]\{20}  duplicates prevented

    This group                 at least  at most
      chance of a clash        0         0
      chance of no clash       1         1
      expected matching pairs  0         0
      of those, between pools  0         0

    Pools in different groups can't clash with each other.

    All pools                  at least  at most
      chance of a clash        0         0
      chance of no clash       1         1
      expected matching pairs  0         0
      of those, between pools  0         0

    """
  with_tool(() => {
    scenarios.write_file("merger.txt", input)
    expect run_command("merger.txt") == CommandResult { stdout: expected }
  })
}

test "ignoring case, GUIDs in capitals can clash with UUIDs" with scenarios {
  input = """
    files count=3000000000 pattern=uuid4 duplicates=prevented
    guids count=7000000000 pattern=[0-9A-F]\{8}-[0-9A-F]\{4}-4[0-9A-F]\{3}-[89AB][0-9A-F]\{3}-[0-9A-F]\{12} duplicates=possible
    orders count=900000000 pattern=ord_[A-Z]\{2}[0-9]\{12}-eu duplicates=prevented
    """
  expected = """
    Upper and lower case count as the same.

    Group 1
      files  3,000,000,000  [0-9a-f]\{8}-[0-9a-f]\{4}-4[0-9a-f]\{3}-[89ab]\{1}[0-9a-f]\{3}-[0-9a-f]\{12}  duplicates prevented
      guids  7,000,000,000  [0-9A-F]\{8}-[0-9A-F]\{4}-4[0-9A-F]\{3}-[89AB]\{1}[0-9A-F]\{3}-[0-9A-F]\{12}  duplicates possible

    This group                 at least         at most
      chance of a clash        8.557598873e-18  8.557598874e-18
      chance of no clash       0.9999999999     1
      expected matching pairs  8.557598873e-18  8.557598874e-18
      of those, between pools  3.949661018e-18  3.949661019e-18

    Group 2
      orders  900,000,000  ord_[A-Z]\{2}[0-9]\{12}-eu  duplicates prevented

    This group                 at least  at most
      chance of a clash        0         0
      chance of no clash       1         1
      expected matching pairs  0         0
      of those, between pools  0         0

    Pools in different groups can't clash with each other.

    All pools                  at least         at most
      chance of a clash        8.557598873e-18  8.557598874e-18
      chance of no clash       0.9999999999     1
      expected matching pairs  8.557598873e-18  8.557598874e-18
      of those, between pools  3.949661018e-18  3.949661019e-18

    """
  with_tool(() => {
    expect run_command("--ignore-case", input: input) == CommandResult { stdout: expected }
  })
}

test "ignoring case, Crockford's alphabet is inside base36" with scenarios {
  input = """
    links count=3000000 alphabet=base36 length=9 duplicates=prevented
    vouchers count=700000 alphabet=crockford length=9 duplicates=possible
    """
  expected = """
    Upper and lower case count as the same.

    Group 1
      vouchers    700,000  [0-9A-HJKMNP-TV-Z]\{9}  duplicates possible
      links     3,000,000  [0-9a-z]\{9}            duplicates prevented

    All pools                  at least       at most
      chance of a clash        0.02726224008  0.02726224009
      chance of no clash       0.9727377599   0.97273776
      expected matching pairs  0.02764074974  0.02764074975
      of those, between pools  0.02067744088  0.02067744089

    """
  with_tool(() => {
    expect run_command("--ignore-case", input: input) == CommandResult { stdout: expected }
  })
}

test "ignoring case, only A to Z count as their small letters" with scenarios {
  input = """
    Cafe count=7000 prefix=É alphabet=digits length=9 duplicates=prevented
    cafe count=9000 prefix=é alphabet=digits length=9 duplicates=prevented
    caret count=7000 pattern=x\\^[0-9]\{9} duplicates=prevented
    tilde count=9000 pattern=X~[0-9]\{9} duplicates=prevented
    """
  expected = """
    Upper and lower case count as the same.

    Group 1
      Cafe  7,000  É[0-9]\{9}  duplicates prevented

    This group                 at least  at most
      chance of a clash        0         0
      chance of no clash       1         1
      expected matching pairs  0         0
      of those, between pools  0         0

    Group 2
      cafe  9,000  é[0-9]\{9}  duplicates prevented

    This group                 at least  at most
      chance of a clash        0         0
      chance of no clash       1         1
      expected matching pairs  0         0
      of those, between pools  0         0

    Group 3
      caret  7,000  x\\^[0-9]\{9}  duplicates prevented

    This group                 at least  at most
      chance of a clash        0         0
      chance of no clash       1         1
      expected matching pairs  0         0
      of those, between pools  0         0

    Group 4
      tilde  9,000  X~[0-9]\{9}  duplicates prevented

    This group                 at least  at most
      chance of a clash        0         0
      chance of no clash       1         1
      expected matching pairs  0         0
      of those, between pools  0         0

    Pools in different groups can't clash with each other.

    All pools                  at least  at most
      chance of a clash        0         0
      chance of no clash       1         1
      expected matching pairs  0         0
      of those, between pools  0         0

    """
  with_tool(() => {
    expect run_command("--ignore-case", input: input) == CommandResult { stdout: expected }
  })
}

test "ignoring case, lengths that are in use in capitals are to be avoided" with scenarios {
  input = """
    old count=7000000000 pattern=INV-[0-9A-F]\{17} duplicates=prevented
    older count=90000000000 pattern=INV-[0-9A-F]\{19} duplicates=prevented
    """
  expected = """
    Upper and lower case count as the same.

    Group 1
      old  7,000,000,000  INV-[0-9A-F]\{17}  duplicates prevented

    This group                 at least  at most
      chance of a clash        0         0
      chance of no clash       1         1
      expected matching pairs  0         0
      of those, between pools  0         0

    Group 2
      older  90,000,000,000  INV-[0-9A-F]\{19}  duplicates prevented

    This group                 at least  at most
      chance of a clash        0         0
      chance of no clash       1         1
      expected matching pairs  0         0
      of those, between pools  0         0

    Pools in different groups can't clash with each other.

    All pools                  at least  at most
      chance of a clash        0         0
      chance of no clash       1         1
      expected matching pairs  0         0
      of those, between pools  0         0

    Growth by 300,000, at a risk of at most 1e-7
      recommended length       15, as in inv-[0-9a-f]\{15}
      chance of a new clash    at most 3.903114735e-8
      longer lengths to avoid  17, 19 (shared with existing pools)

    """
  with_tool(() => {
    expect run_command(
      "--growth 3e5 --risk 1e-7 --alphabet hex --prefix inv- --ignore-case",
      input: input,
    ) == CommandResult { stdout: expected }
  })
}

test "ignoring case, a chosen format in capitals can miss the risk" with scenarios {
  input = """
    old count=700000000 pattern=ord_[a-z]\{3}[0-9]\{14}-eu duplicates=prevented
    """
  expected = """
    Upper and lower case count as the same.

    Group 1
      old  700,000,000  ord_[a-z]\{3}[0-9]\{14}-eu  duplicates prevented

    All pools                  at least  at most
      chance of a clash        0         0
      chance of no clash       1         1
      expected matching pairs  0         0
      of those, between pools  0         0

    Growth by 30,000, at a risk of at most 1e-6
      pattern                ORD_[A-Z]\{3}[0-9]\{14}-EU
      chance of a new clash  at most 1.194829571e-5
      meets that risk        no

    """
  with_tool(() => {
    expect run_command(
      `--growth 3e4 --risk 1e-6 --pattern 'ORD_[A-Z]{3}[0-9]{14}-EU' --ignore-case`,
      input: input,
    ) == CommandResult { exit_code: 1, stdout: expected }
  })
}

test "ignoring case, a recommended pattern keeps its capitals" with scenarios {
  input = """
    old count=700000000 pattern=ord_[a-z]\{3}[0-9]\{14}-eu duplicates=prevented
    """
  expected = """
    Upper and lower case count as the same.

    Group 1
      old  700,000,000  ord_[a-z]\{3}[0-9]\{14}-eu  duplicates prevented

    All pools                  at least  at most
      chance of a clash        0         0
      chance of no clash       1         1
      expected matching pairs  0         0
      of those, between pools  0         0

    Growth by 30,000, at a risk of at most 1e-9
      recommended length     15, as in ORD_[A-Z]\{3}[0-9]\{15}-EU
      chance of a new clash  at most 2.56022417e-11

    """
  with_tool(() => {
    expect run_command(
      `--growth 3e4 --risk 1e-9 --pattern 'ORD_[A-Z]{3}[0-9]{n}-EU' --ignore-case`,
      input: input,
    ) == CommandResult { stdout: expected }
  })
}

test "ignoring case, pools with twins are accepted, and printed as they were described"
    with scenarios {
  input = """
    one count=1 pattern=Ab[aA] duplicates=prevented
    both count=2 pattern=aB[Aa] duplicates=prevented
    last count=0 pattern=Ab[aA] duplicates=possible
    """
  expected = """
    Upper and lower case count as the same.

    Group 1
      one   1  Ab[Aa]\{1}  duplicates prevented
      both  2  aB[Aa]\{1}  duplicates prevented
      last  0  Ab[Aa]\{1}  duplicates possible

    All pools                  at least  at most
      chance of a clash        1         1
      chance of no clash       0         0
      expected matching pairs  3         3
      of those, between pools  2         2

    Growth by 1, at a risk of at most 0
      recommended length     2, as in AB[0-9A-Za-z]\{2}
      chance of a new clash  at most 0

    """
  with_tool(() => {
    expect run_command(
      "--ignore-case --growth 1 --risk 0 --alphabet base62 --prefix AB",
      input: input,
    ) == CommandResult { stdout: expected }
  })
}

test "--ignore-case takes no value, can be repeated, and prints nothing for bad input"
    with scenarios {
  with_tool(() => {
    expect run_command("merger --ignore-case=yes")
      == refusal("--ignore-case doesn't take a value (see --help)")
    expect run_command("merger --ignore-case --ignore-case") == run_command("merger --ignore-case")
    expect run_command("--ignore-case", input: "late count=1")
      == refusal("line 1: alphabet is missing")
    expect run_command("--help").stdout.contains("--ignore-case")
  })
}

test "other punctuation can be in a prefix, and a pattern can have braces" with scenarios {
  input = [
    `logins count=3000000 prefix=$v1.a|+ alphabet=hex length=16 duplicates=prevented`,
    `sign-ins count=7000000 pattern=\$v1\.a\|\+[0-9a-f]{16} duplicates=prevented`,
    `guids count=9000000 pattern=\{[0-9a-f]{16}\} duplicates=possible`,
  ].join("\n")
  expected = """
    Group 1
      logins    3,000,000  \\$v1\\.a\\|\\+[0-9a-f]\{16}  duplicates prevented
      sign-ins  7,000,000  \\$v1\\.a\\|\\+[0-9a-f]\{16}  duplicates prevented

    This group                 at least        at most
      chance of a clash        1.138411633e-6  1.138411634e-6
      chance of no clash       0.9999988615    0.9999988616
      expected matching pairs  1.138412281e-6  1.138412282e-6
      of those, between pools  1.138412281e-6  1.138412282e-6

    Group 2
      guids  9,000,000  \\\{[0-9a-f]\{16}\\}  duplicates possible

    This group                 at least        at most
      chance of a clash        2.195506745e-6  2.195506746e-6
      chance of no clash       0.9999978044    0.9999978045
      expected matching pairs  2.195509155e-6  2.195509156e-6
      of those, between pools  0               0

    Pools in different groups can't clash with each other.

    All pools                  at least        at most
      chance of a clash        3.333915878e-6  3.333915879e-6
      chance of no clash       0.999996666     0.9999966661
      expected matching pairs  3.333921436e-6  3.333921437e-6
      of those, between pools  1.138412281e-6  1.138412282e-6

    """
  with_tool(() => {
    expect run_command("", input: input) == CommandResult { stdout: expected }
  })
}

const billion = "count=1000000000 alphabet=hex length=16 duplicates=prevented"

test "in joined files, a comment or a pool can follow a byte order mark" with scenarios {
  lines: List<Text> = [
    "acme {billion}",
    "#retired {billion}",
    "# Globex\u{a0}Ltd",
    "globex count=3000000 alphabet=hex length=16 duplicates=prevented",
  ]

  expected = """
    Group 1
      acme    1,000,000,000  [0-9a-f]\{16}  duplicates prevented
      globex      3,000,000  [0-9a-f]\{16}  duplicates prevented

    All pools                  at least         at most
      chance of a clash        0.0001626171022  0.0001626171023
      chance of no clash       0.9998373828     0.9998373829
      expected matching pairs  0.0001626303258  0.0001626303259
      of those, between pools  0.0001626303258  0.0001626303259

    """
  with_tool(() => {
    scenarios.write_file("joined.txt", lines.map(line => "\u{feff}{line}\r\n").join(""))
    expect run_command("joined.txt") == CommandResult { stdout: expected }
  })
}

test "a byte order mark doesn't make a repeated name new" with scenarios {
  with_tool(() => {
    expect run_command("", input: "\u{feff}acme {billion}\n".repeat(2))
      == refusal("line 2: there's already a pool named acme")
  })
}

fn unseen_in_name(line_number: Int, code: Str) -> CommandResult {
  refusal(
    "line {line_number}: a name can't have a blank, a control character or an invisible one, but this has U+{code}"
  )
}

test "a comment that's indented by no-break spaces isn't taken for a pool" with scenarios {
  with_tool(() => {
    expect run_command("", input: "acme {billion}\n\u{a0}\u{a0}#retired {billion}\n")
      == unseen_in_name(2, "00A0")
  })
}

test "a zero-width space doesn't make a repeated name new" with scenarios {
  with_tool(() => {
    expect run_command("", input: "acme {billion}\n\nacme\u{200b} {billion}\n")
      == unseen_in_name(3, "200B")
  })
}

test "a pool that's mostly repeats takes no more identifiers than it can have" with scenarios {
  input = "codes count=1000000000 prefix=000000 alphabet=digits length=6 duplicates=possible\n"
  expected = """
    Group 1
      codes  1,000,000,000  000000[0-9]\{6}  duplicates possible

    All pools                  at least        at most
      chance of a clash        1               1
      chance of no clash       0               0
      expected matching pairs  4.999999995e11  4.999999995e11
      of those, between pools  0               0

    Growth by 10, at a risk of at most 1e-6
      pattern                [0-9a-f]\{12}
      chance of a new clash  at most 3.55272961e-8
      meets that risk        yes

    """
  with_tool(() => {
    expect run_command(`--growth 10 --risk 1e-6 --pattern '[0-9a-f]{12}'`, input: input)
      == CommandResult { stdout: expected }
  })
}

test "nor does it have a safe length avoided, or passed over" with scenarios {
  input = "codes count=1e9 prefix=000000 alphabet=digits length=6 duplicates=possible\n"
  with_tool(() => {
    short = run_command("--growth 10 --risk 1e-6 --alphabet hex", input: input)
    expect short.stdout.contains("7, as in") and not short.stdout.contains("to avoid")

    // A million more have a risk of 0.028 with 11 digits. With 12 it's 0.0053, the old ones
    // included.
    shared = run_command("--growth 1e6 --risk 0.01 --alphabet hex", input: input)
    expect shared.stdout.contains("12, as in")
  })
}
