// These tests run the real main, and the real Python, on a simulated machine.
import server/scenarios { CommandResult, run_command }

fn with_file(source: Str, scene: fn()) {
  scenarios.run(main, autostart: false, files: [("in.py", source)], scene)
}

const fibonacci = "def fib(n):\n  return n if n < 2 else fib(n - 1) + fib(n - 2)\n"

test "the converted file is printed" with scenarios {
  with_file(fibonacci, () => {
    run = run_command("in.py")
    expect run.exit_code == 0 and run.stdout.ends_with("    return read(start_n)\n")
  })
}

test "a file that's missing or isn't Python exits with 2" with scenarios {
  with_file("x = 1\ndef f(:\n", () => {
    expect run_command("in.py")
      == CommandResult { exit_code: 2, stderr: "tabulate: in.py:2: invalid syntax\n" }
    expect run_command("no.py")
      == CommandResult { exit_code: 2, stderr: "tabulate: \"no.py\": no such file or folder\n" }
  })
}

test "a refusal exits with 1, and says where and why" with scenarios {
  with_file("def f(n):\n  print(n)\n  return f(n - 1)", () => {
    expect run_command("in.py") == CommandResult {
      exit_code: 1,
      stderr: "tabulate: in.py:2: refused: `print` isn't known to be free of side effects\n",
    }
  })
}
