#!/bin/sh
# Adds the package to a new web page, which has far less stack than other programs. The page plans
# and evaluates deep formulas in the simulated browser.
set -e
package=$PWD
folder=$(mktemp -d)
trap 'rm -rf "$folder"' EXIT
stet new "$folder/page" web > /dev/null
cd "$folder/page"
stet add "$package" local/checkorder > /dev/null

cat > site/src/app.stet <<'END'
import local/checkorder { Formula, Limits, Test }

// Joins one more test at each level.
fn joined(depth: Int) -> Formula {
  var formula = Formula.test("0")
  for level in 1..=depth { formula = :any_of([formula, :test("{level}")]) }
  formula
}

fn report(request: Str) -> Text {
  depth = request.to_int() else return "unknown request"
  tests = List.filled_by(depth + 1, at => Test { name: "{at}", cost: 1.0, chance: 0.5 })
  strategy = checkorder.plan(joined(depth), tests, Limits {}) catch e {
    return if e is :too_deep { "too deep" } else { "{e}" }
  }

  "costs {strategy.expected_cost}"
}

var request = ""
var outcome = ""

view Page() {
  <main>
    <h1>{@outcome}</h1>
    <label>"Request" <input value={edit @request}/></label>
    <button on.click={@outcome = report(@request)}>"Plan"</button>
  </main>
}
END

cat > site/src/app.tests <<'END'
import test_tabs { css, open_tab }

fn outcome_of(request: Str) -> Text {
  tab = open_tab("/")
  tab.type("Request", request)
  tab.click("Plan")
  tab.texts(css("h1")).join("")
}

test "a thousand joined tests are planned" with test_tabs {
  set_time_limit(120s)
  expect outcome_of("999") == "costs 2"
}

test "a formula that's too deep for a page is refused" with test_tabs {
  set_time_limit(120s)
  expect outcome_of(each("2999", "10001")) == "too deep"
}
END

stet test
