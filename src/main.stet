// odds [FILE] [--ignore-case] [--growth COUNT --risk CHANCE --alphabet NAME [--prefix TEXT]]
// odds [FILE] [--ignore-case] --growth COUNT --risk CHANCE --pattern TEXT
import cli
import io
import system
import ./alphabet { Alphabet }
import ./format { Format }
import ./growth { Plan }
import ./numeral { Count, Risk }
import ./pattern { Pattern }
import ./pools { Pool }
import ./prefix { Prefix }
import ./report
import ./space { Space }
import ./template { Template }

// Bounds the chance of duplicates among pools of random identifiers. FILE, or else standard input,
// has a line for each pool, such as:
// users count=4e9 prefix=usr_ alphabet=hex length=16 duplicates=prevented
// orders count=9e8 pattern=ord_[A-Z]{2}[0-9]{12}-eu duplicates=possible
// files count=3e9 pattern=uuid4 duplicates=prevented
data Options {
  file: cli.FileOrDash?,
  ignore_case: Bool,    // count A to Z as the same as a to z, as many databases do
  growth: Count?,       // recommend a length for this many more identifiers
  risk: Risk?,          // the highest acceptable chance that any of them clashes
  alphabet: Alphabet?,  // what they'll be drawn from, such as hex, base62 or [a-z0-9]
  prefix: Prefix?,      // what they'll start with
  pattern: Pattern?,    // or their whole format: usr_[0-9a-f]{n}-eu finds n, and uuid4 is checked
}

Options is cli.Cli {
  file as "FILE",
  ignore_case as "--ignore-case",
  growth as "--growth COUNT",
  risk as "--risk CHANCE",
  alphabet as "--alphabet NAME",
  prefix as "--prefix TEXT",
  pattern as "--pattern TEXT"
}

const risk_not_met = 1
const bad_input = 2
const output_lost = 3

// All that's asked about. There's a request if growth is to be planned.
data Question { existing: List<Pool>, request: Request? }

data Request { plan: Plan, future: Future }

type Future = complete(Format<Space>) | open(Format<Template>)

type Refusal { message: Text }

fn main() -> u8 {
  options = cli.read<Options>("odds", reject_repeats: true) catch e {
    return cli.report(explained(e))
  }

  var question = read_question(options) catch refusal { return stop(bad_input, refusal.message) }
  if options.ignore_case { question.fold() }

  var output = report.of_pools(question.existing), exit_code: u8 = 0
  if options.ignore_case {
    output.insert(0, "Upper and lower case count as the same.\n\n")
  }

  if question.request is some(request) {
    (answer, is_met) = answer_to(request, question.existing)
    output.add("\n{answer}")
    if not is_met { exit_code = risk_not_met }
  }

  io.write_stdout(output) catch e { return stop(output_lost, "the output is incomplete: {e}") }

  exit_code
}

// A type's `where` can only have a fixed message, so a refused prefix gets its reason here. The
// argument may start with --prefix=, which has nothing that's refused.
fn explained(error: cli.Error) -> cli.Error {
  if error.reason is not :invalid or error.name != "--prefix" { return error }
  at = error.position else return error
  fault = prefix.fault_in(Env.args()[at]) else return error
  cli.invalid("odds", "--prefix: {system.unquoted_line(fault.message("--pattern"))}")
}

// Has every format compared as a database that ignores case would see it.
fn Question.fold(edit self) {
  for edit pool in @existing { pool = pool.folded() }
  if edit @request is some(request) { request.future = request.future.folded() }
}

fn Future.of(take described: Pattern) -> Future {
  match take described {
    :complete(space) => :complete(Format(space))
    :open(template) => :open(Format(template))
  }
}

// Whether it's both printed and compared as this pattern.
spec fn Future.is_just(self, given: Pattern) -> Bool {
  match (self, given) {
    (:complete(future), :complete(space)) =>
      future.compared == space and future.described() == space
    (:open(future), :open(template)) =>
      future.compared == template and future.described() == template
    else => false
  }
}

fn Future.folded(self) -> Future {
  match self {
    :complete(future) => :complete(future.compared_as(future.compared.folded()))
    :open(future) => :open(future.compared_as(future.compared.folded()))
  }
}

// Returns what's said about growth, and whether its risk can be met.
fn answer_to(request: Request, existing: [Pool]) -> (Text, Bool) {
  plan = request.plan
  match request.future {
    :open(future) => {
      advice = growth.recommend(existing, plan, future.compared)
        else return (report.of_no_length(plan, future), false)
      avoided = growth.lengths_to_avoid(existing, plan, future.compared, advice.length)
      (report.of_growth(plan, future, advice, avoided), true)
    }
    :complete(future) => {
      verdict = growth.check(existing, plan, future.compared)
      (report.of_check(plan, future, verdict), verdict.meets_risk)
    }
  }
}

// A mistake in the options is reported before any input is read.
fn read_question(options: Options) -> Question {
  request = request_of(options)
  Question { existing: read_pools(options), request }
}

fn request_of(options: Options) -> Request? {
  // The request is just what was asked for, and a complete one is never refused.
  claim if succeeds and result is some(request) {
    options.risk?.limit == request.plan.risk
      and options.growth?.value == request.plan.count
      and if options.alphabet is some(alphabet) {
        request.future.is_just(:open(Template.prefixed(options.prefix else "", alphabet)))
      } else {
        options.pattern is some(given) and request.future.is_just(given)
      }
  }

  claim (succeeds and result is not none)
    == (options.growth is not none and options.risk is not none and match options.pattern {
      none => options.alphabet is not none
      some(_) => options.alphabet is none and options.prefix is none
    })

  if options.pattern is not none and (options.alphabet is not none or options.prefix is not none) {
    fail Refusal { message: "--pattern can't be given with --alphabet or --prefix" }
  }

  described: Pattern? = match options.alphabet {
    some(alphabet) => :open(Template.prefixed(options.prefix else "", alphabet))
    none => options.pattern
  }

  match (options.growth, options.risk, described) {
    (none, none, none) if options.prefix is none => none
    (some(count), some(risk), some(given)) => Request {
      plan: Plan { count: count.value, risk: risk.limit },
      future: Future.of(given),
    }
    else => fail Refusal {
      message: "to plan growth, give --growth, --risk and --alphabet or --pattern",
    }
  }
}

fn read_pools(options: Options) -> List<Pool> {
  input = io.reader_or_stdin(options.file?.path()).read_all() catch e {
    fail Refusal { message: "{e}" }
  }

  text = input.utf8() else fail Refusal { message: "the input isn't UTF-8" }
  described = pools.parse(text) catch mistake {
    fail Refusal { message: "line {mistake.line_number}: {mistake.problem}" }
  }

  // An empty pipe mustn't pass for a risk of 0.
  if described.is_empty() { fail Refusal { message: "no pools are described" } }
  described
}

fn stop(exit_code: u8, message: Str) -> u8 {
  io.report(exit_code, "odds: {system.unquoted_line(message)}")
}
