// Lets a test measure the memory that its own work takes.
import runtime
import tasks

// Runs `work` under a limit that it never nears, since `memory_left` needs one to count down from.
pub fn metered<T: Copy + Owned>(work: fn() -> T) -> T {
  tasks.isolated(limits: tasks.Limits { memory: 64 << 20 }, () => work())
}

pub fn memory_left() -> Int {
  runtime.read(:memory_left) else panic("this is only called inside `metered`")
}
