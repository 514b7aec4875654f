// Gathers the events that arrive together, so that they can share one write to the disk.
import ./events { Event }
import ./inbox { Inbox }
import ./protocol

// Returns `first` and the events behind it. Any other line stays in the inbox, and is answered in
// its turn.
pub fn gather(edit inbox: Inbox, first: Event) -> List<Event> {
  var batch = Batch {}
  _ = batch.add(first)  // An empty batch takes any event.
  began = Clock.monotonic()
  while not batch.is_complete() {
    line = inbox.peek_line(patience(batch.events.size, began)) else break
    request = protocol.parse(line) catch _ { break }
    :event(event) = take request else break
    if not batch.add(event) { break }
    inbox.skip_line(line)
  }

  take batch.events
}

// ## What a batch may hold

const max_events = 5_000  // The slowest take about 2 s, and a session may compute for 10.
const max_changes = 50    // Each may end an item for 1,000 jobs, so more could run out of memory.

type Batch { events: List<Event> = [], changes: Size = 0 }

// A marker ends a batch, since its statement may be large.
fn Batch.is_complete(self) -> Bool {
  @events.size >= max_events or (@events.last() is some(last) and last.action is :period)
}

// Returns false if the event has to wait for the next batch.
fn Batch.add(edit self, take event: Event) -> Bool {
  if event.action is :change(_, _) {
    if @changes == max_changes { return false }
    @changes += 1
  }

  @events.push(event)
  true
}

// ## How long to wait for more

const min_burst_size = 200
const max_burst_gap = 2ms
const max_burst_time = 500ms

// A save writes all the meters of each machine that it touches, so the rest of a burst is worth
// waiting for. A few events that come by themselves don't wait at all.
fn patience(event_count: Size, began: MonotonicTime) -> Duration {
  is_burst = event_count >= min_burst_size and Clock.monotonic() < began + max_burst_time
  if is_burst { max_burst_gap } else { 0s }
}
