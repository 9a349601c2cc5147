// What the command prints.
import unicode
import ./figure { Range }
import ./groups { Group }
import ./odds { Summary }
import ./pools { Pool }

pub fn of_pools(pools: [Pool]) -> Text {
  separated = groups.separate(pools)
  all_odds = separated.map(group => odds.of_group(group))
  var text = ""
  for index, group in separated {
    text.add("Group {index + 1}\n{pool_table(group)}\n")
    if separated.size > 1 {
      text.add("{odds_table("This group", all_odds[index].summary())}\n")
    }
  }

  if separated.size > 1 {
    text.add("Pools in different groups can't clash with each other.\n\n")
  }

  text + odds_table("All pools", odds.total(all_odds).summary())
}

fn pool_table(group: Group) -> Text {
  rows = group.layers.flat_map(layer => layer.pools.map(pool => pool_row(pool)))
  unicode.format_table(rows, [:left, :right])
}

fn pool_row(pool: Pool) -> List<Text> {
  ["  {pool.name}", pool.count.with_commas(), "{pool.space}", "duplicates {pool.duplicates.name}"]
}

fn odds_table(title: Str, summary: Summary) -> Text {
  rows: List<List<Text>> = [
    [title, "at least", "at most"],
    range_row("chance of a clash", summary.chances.clash),
    range_row("chance of no clash", summary.chances.no_clash),
    range_row("expected matching pairs", summary.pairs),
    range_row("of those, between pools", summary.pairs_between_pools),
  ]

  unicode.format_table(rows, [])
}

fn range_row(label: Str, range: Range) -> List<Text> {
  ["  {label}", "{range.low}", "{range.high}"]
}
