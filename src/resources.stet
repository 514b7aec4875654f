// The sizes of machines and jobs, and how much of a machine a job takes.
must not panic

pub type Processors = Int where 0 <= it <= 100_000
pub type Memory = Int where 0 <= it <= 1_000_000_000  // In MiB.
pub type Accelerators = Int where 0 <= it <= 10_000

pub type Resource = processors | memory | accelerators
pub data Resources { processors: Processors, memory: Memory, accelerators: Accelerators }

// A machine's size. It needn't have accelerators.
pub type Capacity = Resources where it.processors > 0 and it.memory > 0

// A share of a machine, as the top of a fraction whose bottom is `full_weight(capacity)`.
pub type Weight = Int where 0 <= it <= 1_000_000_000_000_000_000

pub data Share { resource: Resource, weight: Weight }

// The weight of the whole machine. Each resource's amount divides it, so every weight is exact.
pub fn full_weight(capacity: Capacity) -> Weight {
  claim result > 0

  capacity.processors * capacity.memory * max(capacity.accelerators, 1)
}

pub fn Resources.amount(self, resource: Resource) -> Int {
  match resource {
    :processors => @processors
    :memory => @memory
    :accelerators => @accelerators
  }
}

pub fn Resources.fits(self, capacity: Capacity) -> Bool {
  claim result == every resource: Resource { @amount(resource) <= capacity.amount(resource) }

  @processors <= capacity.processors
    and @memory <= capacity.memory
    and @accelerators <= capacity.accelerators
}

// Returns the resource of which a job has the largest share. A tie goes to the one that's first.
pub fn largest_share(size: Resources, capacity: Capacity) -> Share {
  proved require size.fits(capacity)

  // The weight is exactly the job's share of that resource, and no other share is larger.
  spec whole = full_weight(capacity)
  claim match result.resource {
    :processors => result.weight * capacity.processors == size.processors * whole
    :memory => result.weight * capacity.memory == size.memory * whole
    :accelerators => capacity.accelerators > 0
      and result.weight * capacity.accelerators == size.accelerators * whole
  }

  claim size.processors * whole <= result.weight * capacity.processors
  claim size.memory * whole <= result.weight * capacity.memory
  claim size.accelerators * whole <= result.weight * capacity.accelerators

  accelerators = max(capacity.accelerators, 1)
  by_processors = size.processors * capacity.memory * accelerators
  by_memory = capacity.processors * size.memory * accelerators
  by_accelerators = capacity.processors * capacity.memory * size.accelerators
  weight = max(by_processors, max(by_memory, by_accelerators))

  // Each of the three is exactly that resource's share of the whole.
  prove by_processors * capacity.processors == size.processors * whole
  prove by_memory * capacity.memory == size.memory * whole
  prove by_accelerators * capacity.accelerators == size.accelerators * whole

  if weight == by_processors { return Share { resource: :processors, weight } }
  if weight == by_memory { return Share { resource: :memory, weight } }
  Share { resource: :accelerators, weight }
}
