// What a connection does to the store: saving events, reading answers, and compacting it.
import server/rules
import server/store
import ./events { Event }
import ./protocol { Query }
import ./rejection { Rejection }
import ./replies
import ./state { Progress, database }

// ## Saving

// How far a batch got, and the state's `volume` on either side of it.
pub data Saved { progress: Progress, volume_before: Int, volume_after: Int }

// Returns once the accepted events are safely on disk.
pub fn save(batch: [Event], known_count: Size?) -> Saved {
  database.change(rules.no_caller(), (state, _) => {
    volume_before = state.volume()

    // `tx.now` won't do, since it stays ahead of a clock that has just been set back.
    progress = state.apply_until_refused(batch, known_count, Clock.now())
    Saved { progress, volume_before, volume_after: state.volume() }
  })
}

// ## Reading, which sees only what's on disk

pub fn event_count() -> Size { database.state().event_count }

pub fn answer(query: Query) -> Text {
  store.read_state(
    database.state(),
    state => replies.answer(state, query),
  ) catch Rejection(reason) {
    replies.refusal(reason)
  }
}

// ## Compacting

const volume_between_compactions = 500_000  // Two or three of the largest markers.

// Drops the replaced rows from the store's journal, if this save took the volume to the next
// multiple of that. By itself, the store does a little of it at each change, which doesn't keep up
// with large ones. This comes between batches, and not in the background, so that it doesn't take
// memory while a marker does.
pub fn compact_if_due(saved: Saved) {
  due_at = (saved.volume_before / volume_between_compactions + 1) * volume_between_compactions
  if saved.volume_after < due_at { return }
  database.erase_removed_data() catch failure { Log.line("couldn't compact the store: {failure}") }
}
