// The sizes of machines and jobs.

pub type Processors = Int where 0 <= it <= 100_000
pub type Memory = Int where 0 <= it <= 1_000_000_000  // In MiB.
pub type Accelerators = Int where 0 <= it <= 10_000

pub data Resources { processors: Processors, memory: Memory, accelerators: Accelerators }

// A machine's size. It needn't have accelerators.
pub type Capacity = Resources where it.processors > 0 and it.memory > 0
