fn size(processors: Processors, memory: Memory, accelerators: Accelerators) -> Resources {
  Resources { processors, memory, accelerators }
}

// Returns the resource that decides a job's weight, and its share in percent.
fn percent(job: Resources, capacity: Capacity) -> (Resource, i128) {
  share = largest_share(job, capacity)
  (share.resource, i128(share.weight) * 100 / full_weight(capacity))
}

test "a job is weighed by its largest share" {
  expect percent(size(4, 10, 1), size(8, 100, 4)) == (:processors, 50)
  expect percent(size(1, 90, 1), size(8, 100, 4)) == (:memory, 90)
  expect percent(size(1, 10, 3), size(8, 100, 4)) == (:accelerators, 75)
  expect percent(size(1, 20, 0), size(8, 100, 0)) == (:memory, 20)
  expect percent(size(0, 0, 0), size(8, 100, 0)) == (:processors, 0)
}

test "a tie goes to processors, and then to memory" {
  expect percent(size(4, 50, 2), size(8, 100, 4)) == (:processors, 50)
  expect percent(size(1, 50, 2), size(8, 100, 4)) == (:memory, 50)
}

test "the largest machine can be taken whole" {
  largest = size(100_000, 1_000_000_000, 10_000)
  expect percent(largest, largest) == (:processors, 100)
}

test "a job doesn't fit if it asks for too much of anything" {
  expect size(8, 100, 0).fits(size(8, 100, 0))
  expect not each(size(9, 1, 0), size(1, 101, 0), size(1, 1, 1)).fits(size(8, 100, 0))
}
