// Input that the command refuses or could misread. src/prefix.tests has what a prefix may have.
import server/scenarios { CommandResult, run_command }
import ./main { merger, refusal, run_once, with_tool }
import ./pattern
import ./reports { Figures, one_group }

with scenarios

test "bad input is refused, and no odds are printed" {
  with_tool(() => {
    expect run_command("absent") == refusal(`"absent": no such file or folder`)
    expect run_command("-", input: "# nothing\n") == refusal("no pools are described")
    expect run_command("", input: "{merger}\nlate count=1")
      == refusal("line 4: alphabet is missing")
    scenarios.write_file("binary", [u8(0xff)])
    expect run_command("binary") == refusal("the input isn't UTF-8")
  })
}

test "a pattern with a range of lengths is refused" {
  input = `codes count=1000 pattern=[A-Z]{2}[0-9]{4,8} duplicates=prevented`
  expect run_once("", input) == refusal("line 1: pattern {pattern.rule}")
}

const billion = "count=1000000000 alphabet=hex length=16 duplicates=prevented"

test "in joined files, a comment or a pool can follow a byte order mark" {
  lines: List<Text> = [
    "acme {billion}",
    "#retired {billion}",
    "# Globex\u{a0}Ltd",
    "globex count=3000000 alphabet=hex length=16 duplicates=prevented",
  ]

  report = one_group(
    [
      `acme    1,000,000,000  [0-9a-f]{16}  duplicates prevented`,
      `globex      3,000,000  [0-9a-f]{16}  duplicates prevented`,
    ],
    Figures {
      clash: "0.0001626171022 0.0001626171023",
      no_clash: "0.9998373828 0.9998373829",
      pairs: "0.0001626303258 0.0001626303259",
      between: "0.0001626303258 0.0001626303259",
    },
  )
  with_tool(() => {
    scenarios.write_file("joined.txt", lines.map(line => "\u{feff}{line}\r\n").join(""))
    expect run_command("joined.txt") == CommandResult { stdout: report }
  })
}

test "a byte order mark doesn't make a repeated name new" {
  expect run_once("", "\u{feff}acme {billion}\n".repeat(2))
    == refusal("line 2: there's already a pool named acme")
}

fn unseen_in_name(line_number: Int, code: Str) -> CommandResult {
  refusal(
    "line {line_number}: a name can't have a blank, a control character or an invisible one, but this has U+{code}"
  )
}

test "a comment that's indented by no-break spaces isn't taken for a pool" {
  expect run_once("", "acme {billion}\n\u{a0}\u{a0}#retired {billion}\n")
    == unseen_in_name(2, "00A0")
}

test "a zero-width space doesn't make a repeated name new" {
  expect run_once("", "acme {billion}\n\nacme\u{200b} {billion}\n") == unseen_in_name(3, "200B")
}

test "a pool that's too large to be free of duplicates is refused" {
  expect run_once("", "pins count=1000001 alphabet=digits length=6 duplicates=prevented\n")
    == refusal("line 1: duplicates can't have been prevented, as only 1000000 identifiers exist")
}

test "a line with a bad prefix and a bad duplicates setting is refused for the setting" {
  expect run_once("", "orders count=5000 prefix=ord_* alphabet=hex length=8 duplicates=maybe\n")
    == refusal("line 1: duplicates must be possible or prevented")
}

test "a file whose pools are all commented out is refused" {
  text = "# Acme\n\n#retired count=5000 alphabet=hex length=8 duplicates=possible\n"
  with_tool(() => {
    scenarios.write_file("pools.txt", text)
    expect run_command("pools.txt") == refusal("no pools are described")
  })
}
