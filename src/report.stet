// What the command prints.
import unicode
import ./figure { Range }
import ./format { Format }
import ./groups { Group }
import ./growth { Advice, Plan, Verdict }
import ./odds { Summary }
import ./pattern
import ./pools { Pool }
import ./space { Length, Space }
import ./template { Template }

pub fn of_pools(pools: [Pool]) -> Text {
  survey = odds.survey(pools)
  var text = ""
  for index, group in survey.groups {
    text.add("Group {index + 1}\n{pool_table(group)}\n")
    if survey.groups.size > 1 {
      text.add("{odds_table("This group", survey.by_group[index].summary())}\n")
    }
  }

  if survey.groups.size > 1 {
    text.add("Pools in different groups can't clash with each other.\n\n")
  }

  text + odds_table("All pools", survey.total.summary())
}

pub fn of_growth(plan: Plan, future: Format<Template>, advice: Advice, avoided: [Length]) -> Text {
  example = pattern.of_space(future.described().space(advice.length))
  var rows: List<List<Text>> = [
    ["  recommended length", "{advice.length}, as in {example}"],
    ["  chance of a new clash", "at most {advice.upper_bound}"],
  ]

  if not avoided.is_empty() {
    lengths = avoided.map(length => "{length}").join(", ")
    rows.push(["  longer lengths to avoid", "{lengths} (shared with existing pools)"])
  }

  growth_heading(plan) + unicode.format_table(rows, [])
}

pub fn of_no_length(plan: Plan, future: Format<Template>) -> Text {
  "{growth_heading(plan)}  no length up to {future.described().longest()} meets that risk\n"
}

pub fn of_check(plan: Plan, future: Format<Space>, verdict: Verdict) -> Text {
  rows: List<List<Text>> = [
    ["  pattern", pattern.of_space(future.described())],
    ["  chance of a new clash", "at most {verdict.upper_bound}"],
    ["  meets that risk", if verdict.meets_risk { "yes" } else { "no" }],
  ]

  growth_heading(plan) + unicode.format_table(rows, [])
}

fn growth_heading(plan: Plan) -> Text {
  "Growth by {plan.count.with_commas()}, at a risk of at most {plan.risk}\n"
}

fn pool_table(group: Group) -> Text {
  rows = group.layers.flat_map(layer => layer.pools.map(pool => pool_row(pool)))
  unicode.format_table(rows, [:left, :right])
}

fn pool_row(pool: Pool) -> List<Text> {
  [
    "  {pool.name}",
    pool.count.with_commas(),
    pattern.of_space(pool.format.described()),
    "duplicates {pool.duplicates.name}",
  ]
}

fn odds_table(title: Str, summary: Summary) -> Text {
  rows: List<List<Text>> = [
    [title, "at least", "at most"],
    range_row("chance of a clash", summary.chances.clash),
    range_row("chance of no clash", summary.chances.no_clash),
    range_row("expected matching pairs", summary.pairs),
    range_row("of those, between pools", summary.pairs_between_pools),
  ]

  unicode.format_table(rows, [])
}

fn range_row(label: Str, range: Range) -> List<Text> {
  ["  {label}", "{range.low}", "{range.high}"]
}
