#!/bin/sh
# Adds the package to a new web page, which has far less stack than other programs. The page plans
# and evaluates deep formulas in the simulated browser. An argument sets the deepest ones' table_size.
set -e
package=$PWD
table_size=${1:-1000000}
folder=$(mktemp -d)
trap 'rm -rf "$folder"' EXIT
stet new "$folder/page" web > /dev/null
cd "$folder/page"
stet add "$package" local/checkorder > /dev/null

cat > site/src/app.stet <<'END'
import local/checkorder { Formula, Limits, Test }

// The levels go by turns through `kinds`: a for and, n for not, and o or O for an or with its test
// last or first. Returns the formula, and its answer if just the tests at the "and" levels pass.
fn nested(kinds: Str, depth: Int, test_count: Int) -> (Formula, Bool) {
  var formula = Formula.test("0"), answer = passes("0", kinds)
  for level in 1..=depth {
    name = "{level % test_count}"
    (test, passed) = (Formula.test(name), passes(name, kinds))
    kind = kinds[level % kinds.size]
    answer = match kind { 'a' => answer and passed; 'n' => not answer; else => answer or passed }
    formula = match kind {
      'a' => :all_of([formula, test])
      'o' => :any_of([formula, test])
      'O' => :any_of([test, formula])
      else => :not(formula)
    }
  }

  (formula, answer)
}

fn passes(name: Str, kinds: Str) -> Bool {
  name.to_int() is some(level) and kinds[level % kinds.size] == 'a'
}

fn number(word: Str) -> Int { word.to_int() else panic("not a number") }

fn report(request: Str) -> Text {
  [kinds, depth, test_count, table_size] = request.words().list() else return "unknown request"
  tests = List.filled_by(number(test_count), at => Test { name: "{at}", cost: 1.0, chance: 0.5 })
  (formula, answer) = nested(kinds, number(depth), tests.size)
  limits = Limits { nesting: 1_000, table_size: number(table_size) }
  strategy = checkorder.plan(formula, tests, limits) catch e {
    return if e is :too_deep { "too deep" } else { "{e}" }
  }

  singly = strategy.evaluate(name => passes(name, kinds))
  in_batches = strategy.evaluate_in_batches(100, names => names.map(name => passes(name, kinds)))
  if singly == answer and in_batches == answer { "costs {strategy.expected_cost}" } else { "wrong" }
}

var request = ""
var outcome = ""

view Page() {
  <main>
    <h1>{@outcome}</h1>
    <label>"Request" <input value={edit @request}/></label>
    <button on.click={@outcome = report(@request)}>"Plan"</button>
  </main>
}
END

cat > site/src/app.tests <<END
import test_tabs { css, open_tab }

fn outcome_of(request: Str) -> Text {
  tab = open_tab("/")
  tab.type("Request", request)
  tab.click("Plan")
  tab.texts(css("h1")).join("")
}

test "a thousand joined tests are planned" with test_tabs {
  set_time_limit(120s)
  expect outcome_of("o 999 1000 1000000") == "costs 2"
}

test "a formula that's too deep for a page is refused" with test_tabs {
  set_time_limit(120s)
  (kinds, depth) = (each("o", "aon"), each(1_001, 2_999, 10_001))
  expect outcome_of("{kinds} {depth} {depth + 1} 1000000") == "too deep"
}

test "the deepest formulas are planned and evaluated, with or without repeats" with test_tabs {
  set_time_limit(120s)
  kinds = each("O", "ao", "aon")
  expect outcome_of("{kinds} 1000 {each(5, 1_001)} $table_size").starts_with("costs ")
}
END

stet test
