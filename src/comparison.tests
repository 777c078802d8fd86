import ./samples { parse }

fn original() -> Version {
  Version {
    module: parse("def f(n): return 1 // n if n < 2 else f(n - 1) + 1"),
    names: ["f"],
    watched: "f",
  }
}

// Stands in for a looping version, whose `read` is called twice.
fn looping(answer: Str) -> Version {
  Version {
    module: parse("def read(n):|  return \{0: 0}[n]|def f(n): return read(0) + read(0) + {answer}"),
    names: ["read", "f"],
    watched: "read",
  }
}

fn verdict(answer: Str, inputs: [Text]) -> Text {
  (plain, looped) = (original(), looping(answer))
  agreement = compare(plain, looped, inputs) catch e {
    return match e {
      Refusal(refusal) => refusal.reason
      runner.BadProgram(bad) => bad.message
      NothingCompared(_) => "nothing compared"
    }
  }

  "agreed on {agreement.trials.count(trial => trial.is_compared())}"
}

test "the same values and errors agree, and what the original can't finish is left out" {
  expect verdict("n * (n // n)", ["f(0)", "f(1)", "f(5)", "f(900)"]) == "agreed on 3"
}

test "any difference between the versions is refused, even of type" {
  expect verdict("min(n, 4)", ["f(3)", "f(5)"])
    == "the versions disagree: f(5) returns 5, but with loops it returns 4"
  expect verdict("float(n)", ["f(3)"]).ends_with("returns 3, but with loops it returns 3.0")
  expect verdict("n", ["f(3)", "f(0)"])
    .starts_with("the versions disagree: f(0) raises ZeroDivisionError")
}

test "a missed read is refused" {
  expect verdict("read(1)", ["f(3)"]).starts_with("the looping version read a missing cell")
}

test "an input whose arguments can't be made is never counted" {
  expect verdict("n", ["f(3)", "f(\{[1]})"]).starts_with("the arguments of f(\{[1]}) can't be made")
}

test "base cases and errors alone prove nothing" {
  expect verdict("n * (n // n)", ["f(0)", "f(1)"]) == "nothing compared"
  expect verdict("n", []) == "nothing compared"
}

test "a run that times out or breaks is refused" {
  Runner.run.answer_next(each(:timed_out, :malformed))
  expect verdict("n", ["f(3)"]).starts_with("the versions can't be compared")
}

test "loops that never finish aren't taken to agree, and are given as the example" {
  slow = Run { ending: :unfinished, calls: 9, missed_reads: 0 }
  trial = Trial { input: "f(3)", original: Run { ..slow, ending: :returned("3") }, looping: slow }
  expect Agreement.of([trial]) fails NothingCompared { example: some(Trial { input: "f(3)", .. }) }
}
