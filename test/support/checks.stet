// What the scripts in test/ share, to read their arguments and to check time and memory.
//
// The gate builds a script without vector code, and runs it beside the others. So a limit that's a
// promise to users is only applied if the script is given the argument "timed", after `stet build`.
// Limits that hold in any build, such as those that compare two ways of doing a job, always apply.

import unix

pub const megabyte = 1_000_000

// The trial that went wrong, and what about it did, such as "pixels".
pub data Wrong { title: Text, what: Text }

pub fn is_timed() -> Bool { Env.args().any(argument => argument == "timed") }

// A number among the arguments is how many time points to take.
pub fn time_points(usual: Int) -> Int {
  Env.args().filter_map(argument => argument.to_int()).first() else usual
}

// Applies a limit that's a promise to users.
pub fn check_promised_time(title: Str, spent: Duration, limit: Duration) fails Wrong {
  if is_timed() and spent >= limit { fail Wrong { title, what: "time" } }
}

// The most memory that the process has had so far. Only that peak can be read, so a script has to
// make the calls that take less memory first.
pub fn peak_bytes() -> Int {
  :ok(_, _, peak) = unix.Process.resource_usage() else panic("a process can see its own memory")
  peak
}

// `held` is the bytes that are accounted for, and the peak has to be less than `spare` beyond them.
pub fn check_memory(title: Str, held: Int, spare: Int = 50 * megabyte) fails Wrong {
  beyond = peak_bytes() - held
  Console.print("{title}: {beyond / megabyte} MB beyond the {held / megabyte} MB accounted for")
  if beyond >= spare { fail Wrong { title, what: "memory" } }
}
