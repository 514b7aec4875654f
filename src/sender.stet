// Where one connection stands in the stream of events: whether it's halted, and whether it has
// caught up with the events that other connections have sent.
import ./state { Progress }

pub type Sender {
  // A refused event halts the stream. If the events behind it went ahead, it would be too late to
  // send it again, and a job whose STOP was mistyped would go on being charged.
  pub readonly is_halted: Bool = false,

  // How many events the server had when this connection last caught up. It has missed any since. A
  // new one has never caught up, since all of its lines may have been sent before the client gave
  // up on it and carried on elsewhere.
  pub readonly known_count: Size? = none,
}

pub fn Sender.new() -> Sender { Sender {} }

pub fn Sender.halt(edit self) { @is_halted = true }

pub fn Sender.resume(edit self) { @is_halted = false }

// Only a halted sender catches up by STATUS. The events behind any other STATUS may have been sent
// without waiting for its answer.
pub fn Sender.note_status(edit self, event_count: Size) {
  if @is_halted { @known_count = event_count }
}

// Having an event accepted also catches it up.
pub fn Sender.note_batch(edit self, progress: Progress) {
  if progress.accepted > 0 { @known_count = progress.event_count }
  if progress.refusal is not none { @halt() }
}
