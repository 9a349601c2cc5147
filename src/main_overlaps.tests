// Which pools the command reports as able to clash, and with what odds.
import server/scenarios { CommandResult }
import ./main { run_once }
import ./reports { Figures, Group, no_risk, one_group, several_groups }

with scenarios

test "UUIDs without dashes can clash with hex digits" {
  input = """
    acme-users count=4000000000 pattern=uuid4 duplicates=prevented
    globex-users count=1500000000 pattern=[a-f0-9]\{8}-[a-f0-9]\{4}-4[a-f0-9]\{3}-[ab89][a-f0-9]\{3}\\-[a-f0-9]\{12} duplicates=prevented
    acme-files count=7000000000 alphabet=hex length=32 duplicates=prevented
    globex-files count=3000000000 pattern=[0-9a-f]\{12}4[0-9a-f]\{3}[89ab][0-9a-f]\{15} duplicates=possible
    """
  users = Group {
    rows: [
      `acme-users    4,000,000,000  [0-9a-f]{8}-[0-9a-f]{4}-4[0-9a-f]{3}-[89ab]{1}[0-9a-f]{3}-[0-9a-f]{12}  duplicates prevented`,
      `globex-users  1,500,000,000  [0-9a-f]{8}-[0-9a-f]{4}-4[0-9a-f]{3}-[89ab]{1}[0-9a-f]{3}-[0-9a-f]{12}  duplicates prevented`,
    ],
    odds: Figures {
      clash: "1.128474576e-18 1.128474577e-18",
      no_clash: "0.9999999999 1",
      pairs: "1.128474576e-18 1.128474577e-18",
      between: "1.128474576e-18 1.128474577e-18",
    },
  }

  files = Group {
    rows: [
      `globex-files  3,000,000,000  [0-9a-f]{12}4[0-9a-f]{3}[89ab]{1}[0-9a-f]{15}  duplicates possible`,
      `acme-files    7,000,000,000  [0-9a-f]{32}                                   duplicates prevented`,
    ],
    odds: Figures {
      clash: "9.080693857e-19 9.080693858e-19",
      no_clash: "0.9999999999 1",
      pairs: "9.080693857e-19 9.080693858e-19",
      between: "6.171345341e-20 6.171345342e-20",
    },
  }

  report = several_groups([users, files], Figures {
    clash: "2.036543962e-18 2.036543963e-18",
    no_clash: "0.9999999999 1",
    pairs: "2.036543962e-18 2.036543963e-18",
    between: "1.19018803e-18 1.190188031e-18",
  })

  expect run_once("", input) == CommandResult { stdout: report }
}

test "pools that end in different regions can't clash" {
  input = """
    europe count=900000000 pattern=ord_[0-9]\{10}-eu duplicates=prevented
    america count=800000000 pattern=ord_[0-9]\{10}-us duplicates=prevented
    """
  report = no_risk([
    `europe  900,000,000  ord_[0-9]{10}-eu  duplicates prevented`,
    `america  800,000,000  ord_[0-9]{10}-us  duplicates prevented`,
  ])
  expect run_once("", input) == CommandResult { stdout: report }
}

test "one pool's fixed characters can be another's random ones" {
  input = """
    invoices count=3000000 pattern=[A-Z]\{3}[0-9]\{21} duplicates=prevented
    receipts count=7000000 pattern=R[0-9A-Z]\{22}[05] duplicates=prevented
    credits count=11000000 pattern=[0-9]\{2}[0-9A-Z]\{21}7 duplicates=prevented
    """
  odds = Figures {
    clash: "4.66220032e-24 4.662200321e-24",
    no_clash: "0.9999999999 1",
    pairs: "4.66220032e-24 4.662200321e-24",
    between: "4.66220032e-24 4.662200321e-24",
  }

  invoices = Group {
    rows: [
      `invoices  3,000,000  [A-Z]{3}[0-9]{21}     duplicates prevented`,
      `receipts  7,000,000  R[0-9A-Z]{22}[05]{1}  duplicates prevented`,
    ],
    odds,
  }

  credits = Group { rows: [`credits  11,000,000  [0-9]{2}[0-9A-Z]{21}7  duplicates prevented`] }
  report = several_groups([invoices, credits], odds)
  expect run_once("", input) == CommandResult { stdout: report }
}

test "a prefix and a pattern can describe one space" {
  input = """
    old count=3000000 prefix=v1. alphabet=hex length=16 duplicates=prevented
    new count=7000000 pattern=v1\\.[a-f0-9]\{6}[0-9a-f][0123456789abcdef]\{9} duplicates=possible
    """
  report = one_group(
    [
      `old  3,000,000  v1\.[0-9a-f]{16}  duplicates prevented`,
      `new  7,000,000  v1\.[0-9a-f]{16}  duplicates possible`,
    ],
    Figures {
      clash: "2.46655671e-6 2.466556711e-6",
      no_clash: "0.9999975334 0.9999975335",
      pairs: "2.466559752e-6 2.466559753e-6",
      between: "1.138412281e-6 1.138412282e-6",
    },
  )
  expect run_once("", input) == CommandResult { stdout: report }
}

test "a prefix with a dot, a bar, a plus or a dollar sign overlaps a pattern that escapes them" {
  input = [
    `logins count=3000000 prefix=$v1.a|+ alphabet=hex length=16 duplicates=prevented`,
    `sign-ins count=7000000 pattern=\$v1\.a\|\+[0-9a-f]{16} duplicates=prevented`,
    `guids count=9000000 pattern=\{[0-9a-f]{16}\} duplicates=possible`,
  ].join("\n")
  logins = Group {
    rows: [
      `logins    3,000,000  \$v1\.a\|\+[0-9a-f]{16}  duplicates prevented`,
      `sign-ins  7,000,000  \$v1\.a\|\+[0-9a-f]{16}  duplicates prevented`,
    ],
    odds: Figures {
      clash: "1.138411633e-6 1.138411634e-6",
      no_clash: "0.9999988615 0.9999988616",
      pairs: "1.138412281e-6 1.138412282e-6",
      between: "1.138412281e-6 1.138412282e-6",
    },
  }

  guids = Group {
    rows: [`guids  9,000,000  \{[0-9a-f]{16}\}  duplicates possible`],
    odds: Figures {
      clash: "2.195506745e-6 2.195506746e-6",
      no_clash: "0.9999978044 0.9999978045",
      pairs: "2.195509155e-6 2.195509156e-6",
    },
  }

  report = several_groups([logins, guids], Figures {
    clash: "3.333915878e-6 3.333915879e-6",
    no_clash: "0.999996666 0.9999966661",
    pairs: "3.333921436e-6 3.333921437e-6",
    between: "1.138412281e-6 1.138412282e-6",
  })

  expect run_once("", input) == CommandResult { stdout: report }
}

test "a near certainty between two pools keeps its digits" {
  input = """
    acme count=3000001 prefix=T- alphabet=base32 length=6 duplicates=prevented
    globex count=700001 prefix=T- alphabet=base32 length=6 duplicates=prevented

    """
  report = one_group(
    [
      `acme    3,000,001  T-[2-7A-Z]{6}  duplicates prevented`,
      `globex    700,001  T-[2-7A-Z]{6}  duplicates prevented`,
    ],
    Figures {
      clash: "0.9999999999 1",
      no_clash: "1.408027792e-851 1.408027793e-851",
      pairs: "1955.780852 1955.780853",
      between: "1955.780852 1955.780853",
    },
  )
  expect run_once("", input) == CommandResult { stdout: report }
}

test "a tiny risk keeps its digits where hex partly overlaps base58" {
  input = """
    wallets count=7000000 alphabet=base58 length=24 duplicates=prevented
    objects count=3000000000 alphabet=hex length=24 duplicates=prevented

    """
  report = one_group(
    [
      `objects  3,000,000,000  [0-9a-f]{24}              duplicates prevented`,
      `wallets      7,000,000  [1-9A-HJ-NP-Za-km-z]{24}  duplicates prevented`,
    ],
    Figures {
      clash: "2.124506591e-27 2.124506592e-27",
      no_clash: "0.9999999999 1",
      pairs: "2.124506591e-27 2.124506592e-27",
      between: "2.124506591e-27 2.124506592e-27",
    },
  )
  expect run_once("-", input) == CommandResult { stdout: report }
}
