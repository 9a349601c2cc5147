// The command's advice on growth.
import server/scenarios { CommandResult, run_command }
import ./main { refusal, run_once, with_tool }
import ./pattern { Pattern }
import ./reports { Figures, no_risk, one_group }

with scenarios

// Returns the result with just the last paragraph of what was printed.
fn plan_growth(options: Str) -> CommandResult {
  result = run_command("merger {options}")
  CommandResult { ..result, stdout: result.stdout.split_text("\n\n").last() else "" }
}

// The options

test "a plan that's incomplete or out of range is refused" {
  incomplete = refusal("to plan growth, give --growth, --risk and --alphabet or --pattern")
  with_tool(() => {
    expect plan_growth("--growth 5 --risk 0.1") == incomplete
    expect plan_growth("--prefix a") == incomplete
    expect plan_growth("--growth 5 --risk 2 --alphabet hex")
      == refusal("--risk must be a chance from 0 to 1, such as 0.001 or 1e-9 (see --help)")
  })
}

test "an option that's given twice is refused" {
  (option, value) =
    each(("--growth", "5"), ("--risk", "0.5"), ("--alphabet", "base62"), ("--prefix", "ord_"))
  with_tool(() => {
    expect plan_growth("--growth 4e9 --risk 1e-9 --alphabet hex --prefix usr_ {option} {value}")
      == refusal("{option} was given twice (see --help)")
  })
}

test "a pattern is refused if it's mistyped, has no plan, or has a rival" {
  (plan, open) = ("--growth 5 --risk 0.1", `--pattern '[01]{n}'`)
  with_tool(() => {
    for rival in ["--alphabet hex", "--prefix a", "--prefix ''", "--alphabet hex --prefix a"] {
      expect plan_growth("{plan} {open} {rival}")
        == refusal("--pattern can't be given with --alphabet or --prefix")
    }

    for half in ["", "--growth 5", "--risk 0.1"] {
      expect plan_growth("{half} {open}")
        == refusal("to plan growth, give --growth, --risk and --alphabet or --pattern")
    }

    for mistyped in ["", `[01]{n}[01]{n}`, `\d{n}`] {
      expect plan_growth("{plan} --pattern '{mistyped}'")
        == refusal("--pattern {Pattern.misfit} (see --help)")
    }

    expect plan_growth("{plan} {open} {open}") == refusal("--pattern was given twice (see --help)")
  })
}

// A length to be recommended

test "a length is recommended, with a warning of longer ones that are in use" {
  expected = """
    Growth by 1,000,000, at a risk of at most 1e-9
      recommended length       18, as in usr_[0-9a-f]\{18}
      chance of a new clash    at most 1.058790126e-10
      longer lengths to avoid  20 (shared with existing pools)

    """
  with_tool(() => {
    expect plan_growth("--growth 1e6 --risk 1e-9 --alphabet hex --prefix usr_")
      == CommandResult { stdout: expected }
  })
}

test "every longer length that misses the risk is listed, from the very next one" {
  pools = [19, 21, 22, 40].map(
    length => "p{length} count=1e15 alphabet=hex length={length} duplicates=possible"
  )
  with_tool(() => {
    result = run_command("--growth 1e6 --risk 1e-9 --alphabet hex", input: pools.join("\n"))
    expect result.stdout.contains("recommended length       18,")
    expect result.stdout.ends_with("to avoid  19, 21, 22 (shared with existing pools)\n")
  })
}

test "a risk that the upper bound just meets, and one that it just misses" {
  with_tool(() => {
    options = "--growth 1e6 --alphabet hex --risk"
    expect plan_growth("{options} 1.058790126e-10").stdout.contains("length     18,")
    expect plan_growth("{options} 1.05879012599e-10").stdout.contains("length     19,")
  })
}

test "no length is recommended for a risk that can't be met" {
  with_tool(() => {
    expect plan_growth("--growth 2 --risk 0 --alphabet binary") == CommandResult {
      exit_code: 1,
      stdout: "Growth by 2, at a risk of at most 0\n  no length up to 4096 meets that risk\n",
    }
  })
}

test "a pattern's n is recommended, with a warning of larger ones that are in use" {
  input = """
    europe count=4000000000 pattern=usr_[0-9a-f]\{16}-eu duplicates=prevented
    america count=4000000000 pattern=usr_[0-9a-f]\{15}-us duplicates=prevented
    early count=1000000000 pattern=usr_[0-9a-f]\{11}-eu duplicates=prevented
    """
  report = no_risk([
    `europe  4,000,000,000  usr_[0-9a-f]{16}-eu  duplicates prevented`,
    `america  4,000,000,000  usr_[0-9a-f]{15}-us  duplicates prevented`,
    `early  1,000,000,000  usr_[0-9a-f]{11}-eu  duplicates prevented`,
  ])
  growth = """
    Growth by 7,000, at a risk of at most 1e-6
      recommended length       10, as in usr_[0-9a-f]\{12}-eu
      chance of a new clash    at most 8.702904685e-8
      longer lengths to avoid  14 (shared with existing pools)

    """
  expect run_once(`--growth 7000 --risk 1e-6 --pattern 'usr_[0-9a-f]{2}[0-9a-f]{n}-eu'`, input)
    == CommandResult { stdout: "{report}\n{growth}" }
}

test "a pattern with one listing gets the advice that its prefix and alphabet do" {
  (prefix, written) = each(("usr_", "usr_"), ("v1.", `v1\.`), ("-x", "-x"), ("", ""))
  with_tool(() => {
    expected = plan_growth("--growth 1e6 --risk 1e-9 --alphabet hex --prefix='{prefix}'")
    expect expected.stdout.contains("18, as in {written}[0-9a-f]\{18}\n")
    expect plan_growth("--growth 1e6 --risk 1e-9 --pattern='{written}[a-f0-9]\{n}'") == expected
  })
}

test "if no n will do, the largest is named" {
  with_tool(() => {
    expect plan_growth(`--growth 2 --risk 0 --pattern '[01]{90}-[01]{n}[ab]{6}'`) == CommandResult {
      exit_code: 1,
      stdout: "Growth by 2, at a risk of at most 0\n  no length up to 4000 meets that risk\n",
    }
  })
}

test "a system with no identifiers yet can be planned for, though no n meets a risk of 0" {
  input = "planned count=0 alphabet=hex length=8 duplicates=possible\n"
  report = no_risk([`planned  0  [0-9a-f]{8}  duplicates possible`])
  growth = """
    Growth by 2, at a risk of at most 0
      no length up to 4090 meets that risk

    """
  expect run_once(`--growth 2 --risk 0 --pattern '[A-Z]{6}-[0-9]{n}'`, input)
    == CommandResult { exit_code: 1, stdout: "{report}\n{growth}" }
}

// A format that's already chosen

test "a chosen format that meets the risk gets a yes" {
  input = """
    users count=4000000000 pattern=uuid4 duplicates=prevented
    """
  report = no_risk([
    `users  4,000,000,000  [0-9a-f]{8}-[0-9a-f]{4}-4[0-9a-f]{3}-[89ab]{1}[0-9a-f]{3}-[0-9a-f]{12}  duplicates prevented`,
  ])
  growth = """
    Growth by 10,000,000,000, at a risk of at most 1e-15
      pattern                [0-9a-f]\{8}-[0-9a-f]\{4}-4[0-9a-f]\{3}-[89ab]\{1}[0-9a-f]\{3}-[0-9a-f]\{12}
      chance of a new clash  at most 1.692711866e-17
      meets that risk        yes

    """
  expect run_once(`--growth 10000000000 --risk 1e-15 --pattern uuid4`, input)
    == CommandResult { stdout: "{report}\n{growth}" }
}

test "a chosen format that misses the risk gets a no" {
  input = """
    bookings count=2000000 pattern=[A-Z]\{3}-[0-9]\{9} duplicates=prevented
    """
  report = no_risk([`bookings  2,000,000  [A-Z]{3}-[0-9]{9}  duplicates prevented`])
  growth = """
    Growth by 50,000, at a risk of at most 0.001
      pattern                [A-Z]\{3}-[0-9]\{9}
      chance of a new clash  at most 0.005744134325
      meets that risk        no

    """
  expect run_once(`--growth 50000 --risk 0.001 --pattern '[A-Z]{3}-[0-9]{9}'`, input)
    == CommandResult { exit_code: 1, stdout: "{report}\n{growth}" }
}

test "a chosen format gets a yes just when its printed bound is at most the risk" {
  with_tool(() => {
    options = `--growth 1e6 --pattern '[0-9a-f]{18}' --risk`
    (met, missed) =
      (plan_growth("{options} 1.058790126e-10"), plan_growth("{options} 1.05879012599e-10"))
    expect met.exit_code == 0 and met.stdout.ends_with("126e-10\n  meets that risk        yes\n")
    expect missed.exit_code == 1
      and missed.stdout.ends_with("126e-10\n  meets that risk        no\n")
  })
}

// Old pools that are mostly repeats

test "a pool that's mostly repeats takes no more identifiers than it can have" {
  input = "codes count=1000000000 prefix=000000 alphabet=digits length=6 duplicates=possible\n"
  report = one_group([`codes  1,000,000,000  000000[0-9]{6}  duplicates possible`], Figures {
    clash: "1 1",
    no_clash: "0 0",
    pairs: "4.999999995e11 4.999999995e11",
  })

  growth = """
    Growth by 10, at a risk of at most 1e-6
      pattern                [0-9a-f]\{12}
      chance of a new clash  at most 3.55272961e-8
      meets that risk        yes

    """
  expect run_once(`--growth 10 --risk 1e-6 --pattern '[0-9a-f]{12}'`, input)
    == CommandResult { stdout: "{report}\n{growth}" }
}

test "a pool that's mostly repeats doesn't have a safe length avoided, or passed over" {
  input = "codes count=1e9 prefix=000000 alphabet=digits length=6 duplicates=possible\n"
  with_tool(() => {
    short = run_command("--growth 10 --risk 1e-6 --alphabet hex", input: input)
    expect short.stdout.contains("7, as in") and not short.stdout.contains("to avoid")

    // A million more have a risk of 0.028 with 11 digits. With 12 it's 0.0053, the old ones
    // included.
    shared = run_command("--growth 1e6 --risk 0.01 --alphabet hex", input: input)
    expect shared.stdout.contains("12, as in")
  })
}

test "two pools that are mostly repeats each count as the space that they share" {
  input = """
    east count=3001 prefix=000000000 alphabet=[0123456] length=3 duplicates=possible
    west count=7001 prefix=000000000 alphabet=[0123456] length=3 duplicates=possible

    """
  report = one_group(
    [
      `east  3,001  000000000[0-6]{3}  duplicates possible`,
      `west  7,001  000000000[0-6]{3}  duplicates possible`,
    ],
    Figures {
      clash: "1 1",
      no_clash: "0 0",
      pairs: "145816.3294 145816.3295",
      between: "61253.64723 61253.64724",
    },
  )
  growth = """
    Growth by 7, at a risk of at most 1e-10
      pattern                [0-9a-f]\{12}
      chance of a new clash  at most 1.713473808e-11
      meets that risk        yes

    """
  expect run_once(`--growth 7 --risk 1e-10 --pattern '[0-9a-f]{12}'`, input)
    == CommandResult { stdout: "{report}\n{growth}" }
}
