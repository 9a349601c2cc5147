// The command with --ignore-case.
import server/scenarios { CommandResult, run_command }
import ./main { refusal, run_once, with_tool }
import ./reports { Figures, Group, ignoring_case, no_risk, one_group, several_groups }

with scenarios

test "--ignore-case takes no value, can be repeated, and prints nothing for bad input" {
  with_tool(() => {
    expect run_command("merger --ignore-case=yes")
      == refusal("--ignore-case doesn't take a value (see --help)")
    expect run_command("merger --ignore-case --ignore-case") == run_command("merger --ignore-case")
    expect run_command("--ignore-case", input: "late count=1")
      == refusal("line 1: alphabet is missing")
    expect run_command("--help").stdout.contains("--ignore-case")
  })
}

// Groups and odds

test "ignoring case, a prefix and hex digits in capitals can clash with small ones" {
  input = """
    acme count=4000000000 prefix=usr_ alphabet=hex length=20 duplicates=prevented
    globex count=1500000000 pattern=USR_[0-9A-F]\{20} duplicates=prevented
    """
  report = one_group(
    [
      `acme    4,000,000,000  usr_[0-9a-f]{20}  duplicates prevented`,
      `globex  1,500,000,000  USR_[0-9A-F]{20}  duplicates prevented`,
    ],
    Figures {
      clash: "4.963071359e-6 4.96307136e-6",
      no_clash: "0.9999950369 0.999995037",
      pairs: "4.963083675e-6 4.963083676e-6",
      between: "4.963083675e-6 4.963083676e-6",
    },
  )
  with_tool(() => {
    scenarios.write_file("merger.txt", input)
    expect run_command("--ignore-case merger.txt")
      == CommandResult { stdout: "{ignoring_case}{report}" }
  })
}

test "heeding case, a prefix in capitals can't clash with a small one" {
  input = """
    acme count=4000000000 prefix=usr_ alphabet=hex length=20 duplicates=prevented
    globex count=1500000000 pattern=USR_[0-9A-F]\{20} duplicates=prevented
    """
  report = no_risk([
    `acme  4,000,000,000  usr_[0-9a-f]{20}  duplicates prevented`,
    `globex  1,500,000,000  USR_[0-9A-F]{20}  duplicates prevented`,
  ])
  with_tool(() => {
    scenarios.write_file("merger.txt", input)
    expect run_command("merger.txt") == CommandResult { stdout: report }
  })
}

test "ignoring case, GUIDs in capitals can clash with UUIDs" {
  input = """
    files count=3000000000 pattern=uuid4 duplicates=prevented
    guids count=7000000000 pattern=[0-9A-F]\{8}-[0-9A-F]\{4}-4[0-9A-F]\{3}-[89AB][0-9A-F]\{3}-[0-9A-F]\{12} duplicates=possible
    orders count=900000000 pattern=ord_[A-Z]\{2}[0-9]\{12}-eu duplicates=prevented
    """
  odds = Figures {
    clash: "8.557598873e-18 8.557598874e-18",
    no_clash: "0.9999999999 1",
    pairs: "8.557598873e-18 8.557598874e-18",
    between: "3.949661018e-18 3.949661019e-18",
  }

  files = Group {
    rows: [
      `files  3,000,000,000  [0-9a-f]{8}-[0-9a-f]{4}-4[0-9a-f]{3}-[89ab]{1}[0-9a-f]{3}-[0-9a-f]{12}  duplicates prevented`,
      `guids  7,000,000,000  [0-9A-F]{8}-[0-9A-F]{4}-4[0-9A-F]{3}-[89AB]{1}[0-9A-F]{3}-[0-9A-F]{12}  duplicates possible`,
    ],
    odds,
  }

  orders = Group { rows: [`orders  900,000,000  ord_[A-Z]{2}[0-9]{12}-eu  duplicates prevented`] }
  report = several_groups([files, orders], odds)
  expect run_once("--ignore-case", input) == CommandResult { stdout: "{ignoring_case}{report}" }
}

test "ignoring case, Crockford's alphabet is inside base36" {
  input = """
    links count=3000000 alphabet=base36 length=9 duplicates=prevented
    vouchers count=700000 alphabet=crockford length=9 duplicates=possible
    """
  report = one_group(
    [
      `vouchers    700,000  [0-9A-HJKMNP-TV-Z]{9}  duplicates possible`,
      `links     3,000,000  [0-9a-z]{9}            duplicates prevented`,
    ],
    Figures {
      clash: "0.02726224008 0.02726224009",
      no_clash: "0.9727377599 0.97273776",
      pairs: "0.02764074974 0.02764074975",
      between: "0.02067744088 0.02067744089",
    },
  )
  expect run_once("--ignore-case", input) == CommandResult { stdout: "{ignoring_case}{report}" }
}

test "ignoring case, only A to Z count as their small letters" {
  input = """
    Cafe count=7000 prefix=É alphabet=digits length=9 duplicates=prevented
    cafe count=9000 prefix=é alphabet=digits length=9 duplicates=prevented
    caret count=7000 pattern=x\\^[0-9]\{9} duplicates=prevented
    tilde count=9000 pattern=X~[0-9]\{9} duplicates=prevented
    """
  report = no_risk([
    `Cafe  7,000  É[0-9]{9}  duplicates prevented`,
    `cafe  9,000  é[0-9]{9}  duplicates prevented`,
    `caret  7,000  x\^[0-9]{9}  duplicates prevented`,
    `tilde  9,000  X~[0-9]{9}  duplicates prevented`,
  ])
  expect run_once("--ignore-case", input) == CommandResult { stdout: "{ignoring_case}{report}" }
}

test "ignoring case, pools with twins are accepted, and printed as they were described" {
  input = """
    one count=1 pattern=Ab[aA] duplicates=prevented
    both count=2 pattern=aB[Aa] duplicates=prevented
    last count=0 pattern=Ab[aA] duplicates=possible
    """
  report = one_group(
    [
      `one   1  Ab[Aa]{1}  duplicates prevented`,
      `both  2  aB[Aa]{1}  duplicates prevented`,
      `last  0  Ab[Aa]{1}  duplicates possible`,
    ],
    Figures { clash: "1 1", no_clash: "0 0", pairs: "3 3", between: "2 2" },
  )
  growth = """
    Growth by 1, at a risk of at most 0
      recommended length     2, as in AB[0-9A-Za-z]\{2}
      chance of a new clash  at most 0

    """
  expect run_once("--ignore-case --growth 1 --risk 0 --alphabet base62 --prefix AB", input)
    == CommandResult { stdout: "{ignoring_case}{report}\n{growth}" }
}

// Growth

test "ignoring case, lengths that are in use in capitals are to be avoided" {
  input = """
    old count=7000000000 pattern=INV-[0-9A-F]\{17} duplicates=prevented
    older count=90000000000 pattern=INV-[0-9A-F]\{19} duplicates=prevented
    """
  report = no_risk([
    `old  7,000,000,000  INV-[0-9A-F]{17}  duplicates prevented`,
    `older  90,000,000,000  INV-[0-9A-F]{19}  duplicates prevented`,
  ])
  growth = """
    Growth by 300,000, at a risk of at most 1e-7
      recommended length       15, as in inv-[0-9a-f]\{15}
      chance of a new clash    at most 3.903114735e-8
      longer lengths to avoid  17, 19 (shared with existing pools)

    """
  expect run_once("--growth 3e5 --risk 1e-7 --alphabet hex --prefix inv- --ignore-case", input)
    == CommandResult { stdout: "{ignoring_case}{report}\n{growth}" }
}

test "ignoring case, a chosen format in capitals can miss the risk" {
  input = """
    old count=700000000 pattern=ord_[a-z]\{3}[0-9]\{14}-eu duplicates=prevented
    """
  report = no_risk([`old  700,000,000  ord_[a-z]{3}[0-9]{14}-eu  duplicates prevented`])
  growth = """
    Growth by 30,000, at a risk of at most 1e-6
      pattern                ORD_[A-Z]\{3}[0-9]\{14}-EU
      chance of a new clash  at most 1.194829571e-5
      meets that risk        no

    """
  expect run_once(
    `--growth 3e4 --risk 1e-6 --pattern 'ORD_[A-Z]{3}[0-9]{14}-EU' --ignore-case`,
    input,
  ) == CommandResult { exit_code: 1, stdout: "{ignoring_case}{report}\n{growth}" }
}

test "ignoring case, a recommended pattern keeps its capitals" {
  input = """
    old count=700000000 pattern=ord_[a-z]\{3}[0-9]\{14}-eu duplicates=prevented
    """
  report = no_risk([`old  700,000,000  ord_[a-z]{3}[0-9]{14}-eu  duplicates prevented`])
  growth = """
    Growth by 30,000, at a risk of at most 1e-9
      recommended length     15, as in ORD_[A-Z]\{3}[0-9]\{15}-EU
      chance of a new clash  at most 2.56022417e-11

    """
  expect run_once(
    `--growth 3e4 --risk 1e-9 --pattern 'ORD_[A-Z]{3}[0-9]{n}-EU' --ignore-case`,
    input,
  ) == CommandResult { stdout: "{ignoring_case}{report}\n{growth}" }
}

test "ignoring case, a length is recommended where the pool and the format have twins" {
  input = "links count=7e8 prefix=Lk_ alphabet=base62 length=20 duplicates=prevented\n"
  report = one_group([`links  700,000,000  Lk_[0-9A-Za-z]{20}  duplicates prevented`], Figures {
    clash: "6.785678895e-14 6.785678896e-14",
    no_clash: "0.9999999999 1",
    pairs: "6.785678895e-14 6.785678896e-14",
  })

  growth = """
    Growth by 3,000,000,000, at a risk of at most 1.5e-12
      recommended length     21, as in LK_[0-9A-Za-z]\{21}
      chance of a new clash  at most 3.696267833e-14

    """
  expect run_once("--ignore-case --growth 3e9 --risk 1.5e-12 --alphabet base62 --prefix LK_", input)
    == CommandResult { stdout: "{ignoring_case}{report}\n{growth}" }
}
