// Plans a spam filter, prints its strategy, and runs it on two messages. Costs are in milliseconds.
import checkorder { Formula, Run, Test }

const tests: List<Test> = [
  Test { name: "new sender", cost: 2.0, chance: 0.4 },
  Test { name: "has link", cost: 0.5, chance: 0.3 },
  Test { name: "link is listed", cost: 40.0, chance: 0.25, guard: "has link" },
  Test { name: "shouts", cost: 1.0, chance: 0.1 },
  Test { name: "reads as spam", cost: 120.0, chance: 0.2 },
]

const is_spam = Formula.any_of([
  :test("link is listed"),
  :at_least(2, [:test("new sender"), :test("shouts"), :test("reads as spam")]),
])

data Message { sender: Text, body: Text, link: Text? = none }

fn passes(message: Message, name: Str) -> Bool {
  match name {
    "new sender" => message.sender != "ann"
    "has link" => message.link is not none
    "link is listed" => (message.link else panic("its guard has passed")).ends_with(".invalid")
    "shouts" => message.body == message.body.upper_ascii()
    "reads as spam" => message.body.lower_ascii().contains("prize")
    else => panic("no test is named {name}")
  }
}

fn verdict(answer: Bool) -> Str {
  if answer { "spam" } else { "fine" }
}

// Prints what happens from here on, by following copies of the run down both branches.
fn print_tree(run: Run, indent: Str, label: Str) {
  match run.next() {
    :answer(answer) => Console.print("{indent}{label}{verdict(answer)}")
    :check(name) => {
      Console.print("{indent}{label}{name}?")
      for passed in [true, false] {
        var branch = copy run
        branch.record(passed)

        // allow(may-not-terminate): each level runs a test, and no test runs twice.
        print_tree(branch, "{indent}  ", if passed { "yes: " } else { "no: " })
      }
    }
  }
}

fn main() {
  strategy = checkorder.plan(is_spam, tests)
  print_tree(strategy.start(), "", "")
  expected = strategy.expected_cost.amount().to_fixed(1)
  Console.print("expected {expected} ms, worst {strategy.worst_cost} ms")

  for message in [
    Message { sender: "ann", body: "Lunch at one?" },
    Message { sender: "bo", body: "Claim your prize", link: "prizes.invalid" },
  ] {
    var ran = List<Text>()
    answer = strategy.evaluate(name => {
      ran.push(name)
      passes(message, name)
    })

    Console.print("\"{message.body}\" is {verdict(answer)}: ran {ran.join(", ")}")
  }
}
