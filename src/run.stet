// What's measured about one run of a student's program.

// Where a run's time went, in milliseconds.
pub data Times {
  // Executing, in any of its threads and processes.
  processor_ms: Size = 0,
  // Held up by the machine: by other work that had the processor, or by the disk.
  machine_ms: Size = 0,
  // Sleeping or blocked of its own accord, with nothing ready to run.
  asleep_ms: Size = 0,
  // Further work that may have been done, by children whose time the kernel dropped. It's part of
  // `machine_ms`, unless the program has moved itself onto more CPUs.
  untimed_ms: Size = 0,
}

pub fn Times.most_processor_ms(self) -> Int { @processor_ms + @untimed_ms }

// The allowance of time that a program was stopped for exceeding.
pub type Overrun = processor | machine | asleep

// The allowance of space that a program went over, whether or not it then had to be stopped.
pub type Excess = output | ram

pub type Ending = exited(Int) | killed(Int) | stopped(Overrun) | exceeded(Excess)
pub data Run { times: Times, ending: Ending }
