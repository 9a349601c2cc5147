// Lays out the whole report that a test expects, so that the test only has to give its rows and
// figures. This shares no code with src/report.stet, and main.tests has two reports written out.

// Each is the lower bound, a space and the upper bound. Those left out are for no risk at all.
pub data Figures {
  clash: Text = "0 0",
  no_clash: Text = "1 1",
  pairs: Text = "0 0",
  between: Text = "0 0",
}

pub data Group { rows: List<Text>, odds: Figures = Figures {} }

pub const ignoring_case = "Upper and lower case count as the same.\n\n"

pub fn one_group(rows: [Str], odds: Figures) -> Text {
  heading(1, rows.map(row => "{row}")) + odds_table("All pools", odds)
}

pub fn several_groups(groups: [Group], total: Figures) -> Text {
  var text = ""
  for at, group in groups {
    text.add("{heading(at + 1, group.rows)}{odds_table("This group", group.odds)}\n")
  }

  text
    + "Pools in different groups can't clash with each other.\n\n"
    + odds_table("All pools", total)
}

// Each row is a group of its own, and no clash is possible.
pub fn no_risk(rows: [Str]) -> Text {
  if rows.size == 1 { return one_group(rows, Figures {}) }
  several_groups(rows.map(row => Group { rows: [row] }), Figures {})
}

fn heading(number: Int, rows: [Text]) -> Text {
  "Group {number}\n{rows.map(row => "  {row}\n").join("")}\n"
}

fn odds_table(title: Str, odds: Figures) -> Text {
  rows: List<(Text, List<Str>)> = [
    (title, ["at least", "at most"]),
    ("  chance of a clash", odds.clash.words().list()),
    ("  chance of no clash", odds.no_clash.words().list()),
    ("  expected matching pairs", odds.pairs.words().list()),
    ("  of those, between pools", odds.between.words().list()),
  ]

  width = rows.map(((_, bounds)) => bounds[0].size).max() else panic("there are five rows")
  rows
    .map(((label, bounds)) => "{label.pad_end(25)}  {bounds[0].pad_end(width)}  {bounds[1]}\n")
    .join("")
}
