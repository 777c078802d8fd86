// Runs Python code that has passed the check for side effects. runner.py answers the port, in a
// sandbox with no files and no network.

pub type Ending =
  | returned(Text)  // The text differs whenever the values or their types do, as for 1 and 1.0.
  | raised(Text)
  | unfinished  // It ran out of steps, stack or room.

pub data Run {
  ending: Ending,
  calls: Int,         // of the watched function
  missed_reads: Int,  // KeyErrors from the watched function's first statement
}

pub data Job {
  program: Text,
  inputs: List<Text>,  // expressions, such as `f(3, [1, 2])`
  watched: Text,       // a function's name

  // Counting lines, and not seconds, gives the same outcome on every machine.
  max_lines_each: Int,
  max_lines_in_all: Int,  // Half is reserved in equal shares, so that no input is crowded out.
  max_frames: Int,
}

pub data BadProgram {
  message: Text,
  raised: (Text, Text)?,  // the top-level line that raised an error, if one did, and that error
}

pub port Runner {
  // The time limit is for work that isn't counted in lines, such as `sum(range(10 ** 12))`.
  run(job: Job) within 120s -> ok(List<Run>) | failed(BadProgram)
    guarded claim if result is :ok(runs) { runs.size == job.inputs.size }
}
