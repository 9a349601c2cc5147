import ./format { Format }
import ./hazard { Duplicates }
import ./helpers { Cased, Tiny, alphabet_of, every_identifier, holds_exactly, space_of }
import ./model { TinyPool }

fn bare(alphabet: Str) -> Template { Template.prefixed("", alphabet_of(alphabet)) }

fn plan_of(count: Int, risk: Figure) -> Plan { Plan { count, risk } }

fn advice_for(pools: [Pool], plan: Plan, template: Template = bare("hex")) -> Text {
  advice = recommend(pools, plan, template) else return "none"
  avoided = lengths_to_avoid(pools, plan, template, advice.length)
  "{advice.length} at {advice.upper_bound}, not {avoided}"
}

fn hex_pool(length: Length) -> Pool {
  Pool {
    name: "",
    format: Format(space_of("", "hex", length)),
    count: 1_000_000_000_000,
    duplicates: :possible,
  }
}

test "a length that existing pools have filled is passed over, or warned of" {
  // A million draws from 16^18 clash with a chance of 1.06e-10, and from 16^17 with 1.7e-9.
  plan = plan_of(1_000_000, figure.one.shifted(-9))
  expect advice_for([], plan) == "18 at 1.058790126e-10, not []"
  expect advice_for([hex_pool(18)], plan) == "19 at 6.617438283e-12, not []"
  expect advice_for([hex_pool(20), hex_pool(32)], plan) == "18 at 1.058790126e-10, not [20]"
}

test "a risk of 0 is met only where a clash is impossible" {
  expect advice_for([], plan_of(2, :zero)) == "none"
  expect advice_for([hex_pool(1)], plan_of(1, :zero)) == "2 at 0, not []"
  expect advice_for([hex_pool(1)], plan_of(0, :zero)) == "1 at 0, not []"
}

test "the longest length is tried, and no longer one" {
  risk = upper_bound([], plan_of(2, :zero), space_of("", "binary", 4096))
  expect recommend([], plan_of(2, risk), bare("binary"))?.length == 4096
  expect recommend([], plan_of(3, risk), bare("binary")) is none
}

test "a chosen format is checked at the extremes of risk" {
  (full, apart) = (space_of("", "hex", 1), space_of("x", "hex", 1))
  expect check([hex_pool(1)], plan_of(1, figure.one), full)
    == Verdict { upper_bound: figure.one, meets_risk: true }
  expect check([hex_pool(1)], plan_of(1, :zero), apart)
    == Verdict { upper_bound: :zero, meets_risk: true }
  expect not check([], plan_of(2, :zero), space_of("", "base64url", 4096)).meets_risk
}

test "n stops where the pattern has 4096 random characters, for advice and for warnings" {
  template = Template { ..bare("hex"), after: space_of("", "hex", 4000) }
  risk = upper_bound([], plan_of(2, :zero), space_of("", "hex", 4096))
  expect recommend([], plan_of(2, risk), template)?.length == 96
  expect recommend([], plan_of(3, risk), template) is none

  // The second pool is as wide as n = 97 would be.
  pools = [hex_pool(4096), Pool { ..hex_pool(1), format: Format(space_of("a", "hex", 4096)) }]
  expect advice_for(pools, plan_of(1, :zero), template) == "1 at 0, not [96]"
}

// Goes through every sequence of draws, and counts those in which no new identifier is a repeat.
fn count_safe(draws: [Draw], earlier: [(Text, Int)], ignores_case: Bool) -> (Int, Int) {
  draw = draws.first() else return (1, 1)
  var safe = 0, all = 0
  for identifier in draw.choices {
    if draw.duplicates == :prevented and earlier.has((identifier, draw.pool)) { continue }
    (later_safe, later_all) =
      count_safe(draws[1..], earlier + [(identifier, draw.pool)], ignores_case)
    all += later_all
    key = model.key_of(identifier, ignores_case)
    is_repeat = draw.is_new and earlier.any(used => model.key_of(used.0, ignores_case) == key)
    if not is_repeat { safe += later_safe }
  }

  (safe, all)
}

data Draw { choices: List<Text>, pool: Int, duplicates: Duplicates, is_new: Bool }

fn check_true_risk(existing: [Pool], count: Int, future: Space, ignores_case: Bool) {
  var draws = List<Draw>()
  for at, pool in existing {
    choices = every_identifier(pool.format.described())
    draws.grow_by(pool.count, Draw {
      choices,
      pool: at,
      duplicates: pool.duplicates,
      is_new: false,
    })
  }

  choices = every_identifier(future)
  draws.grow_by(count, Draw { choices, pool: -1, duplicates: :possible, is_new: true })
  (safe, all) = count_safe(draws, [], ignores_case)

  high = if ignores_case {
    upper_bound(existing.map(pool => pool.folded()), plan_of(count, :zero), future.folded())
  } else {
    upper_bound(existing, plan_of(count, :zero), future)
  }

  expect holds_exactly(figure.Range { low: :zero, high }, nat.of(all - safe), nat.of(all))
  expect (high is :zero) == (safe == all)
}

test "the true risk is never above the upper bound" (
  first: Tiny,
  second: TinyPool<Tiny>,
  future: Tiny,
) {
  existing = model.pools_of([TinyPool { space: first, count: 1, duplicates: :possible }, second])
  check_true_risk(existing, 2, future.space(), ignores_case: false)
}

test "the upper bound holds where a pool has more identifiers than its space" {
  (old_space, future) = (each(Tiny.a_then_ab, :b_then_bcd, :bc).space(), each(Tiny.all).space())
  count = every_identifier(old_space).size + 1
  existing: List<Pool> = [
    Pool { name: "", format: Format(old_space), count, duplicates: :possible },
  ]
  check_true_risk(existing, each(1, 2), future, ignores_case: false)
}

test "ignoring case, the upper bound holds for every two small spaces" {
  (old_space, future) = (each(Cased.all), each(Cased.all))
  for (old_count, count) in [(0, 3), (1, 1), (1, 2), (1, 3), (2, 2)] {
    existing =
      model.pools_of([TinyPool { space: old_space, count: old_count, duplicates: :prevented }])
    check_true_risk(existing, count, future.space(), ignores_case: true)
  }
}

type AnyCount = Int where it >= 0
type Issued = List<(Tiny, AnyCount)> where it.size <= 3

test "the bound is no higher than if each pool had every identifier that it could" (
  issued: Issued,
  future: Tiny,
  count: model.TinyCount,
) {
  existing = issued.map(((tiny, many)) => Pool {
    name: "",
    format: Format(tiny.space()),
    count: many,
    duplicates: :possible,
  })

  choices = every_identifier(future.space())
  taken =
    existing.sum(pool => every_identifier(pool.format.described()).count(each => choices.has(each)))
  var safe = 1, all = 1
  for drawn in 0..count {
    safe *= max(choices.size - taken - drawn, 0)
    all *= choices.size
  }

  // The last digit may be rounded up.
  bound = upper_bound(existing, plan_of(count, :zero), future.space())
  (top, bottom) = (nat.of((all - safe) * 1_000_000_002), nat.of(all * 1_000_000_000))
  expect holds_exactly(figure.Range { low: bound, high: figure.one.shifted(1) }, top, bottom)
}

test "base62 is worth fewer than 36 characters when case is ignored" {
  // Two draws match with the chance (114 / 62^2)^n. At n = 16, 1.79e-9 pairs are expected, where
  // base36 would have 6.3e-10.
  plan = plan_of(100_000_000, figure.one.shifted(-9))
  expect advice_for([], plan, bare("base36").folded()) == "16 at 6.282463696e-10, not []"
  expect advice_for([], plan, bare("base62").folded()) == "17 at 5.309272666e-11, not []"

  // A trillion hex identifiers of that length would add 7.6e-9, where heeding case they add
  // 3.4e-11.
  expect recommend([hex_pool(17).folded()], plan, bare("base62").folded())?.length == 18
}

test "no length helps if the alphabet is one letter in both cases" {
  expect advice_for([], plan_of(2, figure.one.shifted(-1)), bare("[aA]").folded()) == "none"
  expect advice_for([], plan_of(1, :zero), bare("[aA]").folded()) == "1 at 0, not []"
}

type Places = Int where 0 <= it <= 12
type ShortLength = Int where 1 <= it <= 20
type Lengths = List<ShortLength> where it.size <= 4

test "the advice is what trying every length finds" (count: u16, places: Places, used: Lengths) {
  pools = used.map(length => hex_pool(length))
  plan = plan_of(count, figure.one.shifted(-places))
  meeting = List
    .filled_by(24, at => Length(at + 1))
    .filter(length => upper_bound(pools, plan, space_of("", "hex", length)).is_at_most(plan.risk))
  advice = recommend(pools, plan, bare("hex")) else panic("24 characters are enough")
  avoided = lengths_to_avoid(pools, plan, bare("hex"), advice.length)
  expect advice.length == meeting[0]
  for length in advice.length..=24 { expect meeting.has(length) != avoided.has(length) }
}
