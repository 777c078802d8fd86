// Runs the original and the looping version on the same inputs, and accepts only exact agreement.
import ./definitions
import ./refusal { Refusal }
import ./runner { Ending, Job, Run, Runner }
import ./syntax { Definition, Module }

pub data Version {
  module: Module,
  names: List<Text>,  // Only the definitions of these are run.

  // The function whose calls show that a run did real work: the recursive function in the
  // original, and the one that reads the table in the looping version.
  watched: Text,
}

pub fn Version.definitions(self) -> List<Definition> { definitions.named(@module, @names) }
pub fn Version.program(self) -> Text { definitions.program(@definitions()) }

pub data Trial { input: Text, original: Run, looping: Run }

pub fn Trial.is_compared(self) -> Bool {
  @original.ending is not :unfinished and @looping.ending is not :unfinished
}

// Whether it shows the table at work. The answer itself takes one call and one read.
pub fn Trial.is_telling(self) -> Bool {
  @original.ending is :returned(_)
    and @looping.ending is :returned(_)
    and @original.calls > 1
    and @looping.calls > 1
}

pub type Agreement { pub readonly trials: List<Trial> }
  claim every trial in @trials {
    trial.original.ending is :unfinished
      or trial.looping.ending is :unfinished
      or trial.original.ending == trial.looping.ending
  }
  claim every trial in @trials { trial.looping.missed_reads == 0 }

  // An error from an input's own arguments is the same for both, and says nothing of either.
  claim every trial in @trials { trial.original.calls > 0 }

  // Agreeing only on base cases and errors isn't enough.
  claim any trial in @trials {
    trial.looping.ending is :returned(_)
      and trial.original.ending == trial.looping.ending
      and trial.looping.calls > 1
  }

pub fn Agreement.has_compared(self, input: Str) -> Bool {
  @trials.any(trial => trial.input == input and trial.is_compared())
}

// No input showed the table at work. The example may show why.
pub data NothingCompared { example: Trial? }

pub fn Agreement.of(take trials: List<Trial>) -> Agreement {
  claim if succeeds { result.trials == old trials }

  if trials.first_where(trial => trial.looping.missed_reads != 0) is some(trial) {
    fail Refusal {
      reason: "the looping version read a missing cell for {trial.input}, which is a bug in tabulate",
    }
  }

  if trials.first_where(trial => trial.original.calls <= 0) is some(trial) {
    fail Refusal {
      reason: "the arguments of {trial.input} can't be made, which is a bug in tabulate",
    }
  }

  if trials.first_where(
    trial => trial.is_compared() and trial.original.ending != trial.looping.ending
  ) is some(trial) {
    fail Refusal {
      reason: "the versions disagree: {trial.input} {told(trial.original.ending)}, but with loops it {told(trial.looping.ending)}",
    }
  }

  if not trials.any(trial => trial.is_telling()) {
    fail NothingCompared {
      example: trials.first_where(trial => not trial.is_compared())
        else trials.first_where(trial => trial.original.ending is :raised(_)),
    }
  }

  Agreement { trials }
}

pub fn told(ending: Ending) -> Text {
  match ending {
    :returned(value) => "returns {value.first_bytes(200)}"
    :raised(error) => "raises {error.first_bytes(200)}"
    :unfinished => "doesn't finish"
  }
}

pub fn compare(original: Version, looping: Version, inputs: [Text]) -> Agreement {
  // The trials are what each version's own program did, on every input that the original finished.
  claim if succeeds {
    any Runner.run(job) returned :ok(runs) {
      job.program == original.program()
        and job.inputs == inputs
        and result.trials.map(trial => (trial.input, trial.original)) == finished_runs(inputs, runs)
    }
  }

  claim if succeeds {
    any Runner.run(job) returned :ok(runs) {
      job.program == looping.program()
        and job.inputs == result.trials.map(trial => trial.input)
        and every at, trial in result.trials { runs.get(at) == trial.looping }
    }
  }

  finished = finished_runs(inputs, run_original(original, inputs))

  // A table has cells that the recursion skips, and a few frames of its own.
  looping_runs = run(Job {
    program: looping.program(),
    inputs: finished.map(((input, _)) => input),
    watched: looping.watched,
    max_lines_each: 3_000_000,
    max_lines_in_all: 30_000_000,
    max_frames: 600,
  })

  trials = List.filled_by(finished.size, at => {
    Trial { input: finished[at].0, original: finished[at].1, looping: looping_runs[at] }
  })

  Agreement.of(trials)
}

fn finished_runs(inputs: [Text], runs: [Run]) -> List<(Text, Run)> {
  require runs.size == inputs.size
  claim every at, run in runs { run.ending is :unfinished or result.has((inputs[at], run)) }

  List
    .filled_by(runs.size, at => (copy inputs[at], copy runs[at]))
    .filter(((_, run)) => run.ending is not :unfinished)
}

pub const max_original_lines = 5_000_000

pub fn run_original(original: Version, inputs: [Text], max_lines_each: Int = 50_000) -> List<Run> {
  run(Job {
    program: original.program(),
    inputs: copy inputs,
    watched: original.watched,
    max_lines_each,
    max_lines_in_all: max_original_lines,
    max_frames: 200,
  })
}

fn run(job: Job) -> List<Run> {
  problem = match Runner.run(job) {
    :ok(runs) => return runs
    :failed(bad) => fail bad
    :timed_out | :canceled => "running it took too long"
    :malformed => "Python stopped while running it"
  }

  fail Refusal { reason: "the versions can't be compared: {problem}" }
}
