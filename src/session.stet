// Answers the requests of a client that has signed in, in the order that they were sent.
import server/listener
import server/saved_state
import ./batches
import ./events { Event }
import ./inbox { Inbox }
import ./protocol
import ./replies { ok, refusal }
import ./sender { Sender }
import ./state { Progress }
import ./storage

const write_size = 64 << 10

pub fn serve_administrator(edit connection: listener.Connection, folder: Path) {
  // `send` stops reading while it waits, and the client may be waiting to finish sending.
  claim never uses listener.Connection.send

  var inbox = Inbox(edit connection, folder)
  inbox.reply(ok)
  connection.idle_timeout = forever  // A stream may be quiet for days.
  serve_requests(edit connection, edit inbox) catch failure {
    if failure is listener.EndReason(reason) { fail reason }
    Log.line("the store failed: {failure}")
    inbox.reply(replies.unavailable)
  }
}

fn serve_requests(edit connection: listener.Connection, edit inbox: Inbox) {
  var sender = Sender()
  loop {
    line = inbox.read_line(edit connection)
    request = protocol.parse(line) catch reason {
      inbox.reply(refusal(reason))

      // The client may be speaking another protocol, so its later lines mustn't run as commands.
      if reason is :unknown_command { return }
      sender.halt()
      continue
    }

    match request {
      :query(query) => {
        if query is :status { sender.note_status(storage.event_count()) }
        inbox.reply(storage.answer(query))
      }
      :event(_) if sender.is_halted => inbox.reply(refusal(:halted))
      :event(event) => {
        batch = batches.gather(edit inbox, event)
        saved = record(edit inbox, batch, sender.known_count)
        sender.note_batch(saved.progress)
        storage.compact_if_due(saved)
      }
      :resume => {
        sender.resume()
        inbox.reply(ok)
      }
    }
  }
}

// Saves the events and replies to each.
fn record(edit inbox: Inbox, batch: [Event], known_count: Size?) -> storage.Saved {
  // No event is answered until the batch is on disk.
  claim before Inbox.reply(_, _) { saved_state.Database.change returned _ }

  saved = storage.save(batch, known_count)
  reply_to_batch(edit inbox, batch, saved.progress)
  saved
}

fn reply_to_batch(edit inbox: Inbox, batch: [Event], progress: Progress) {
  // Short replies share a write.
  var text = ""
  for event in batch[..progress.accepted] {
    if text.size >= write_size { inbox.reply(replace(edit text, "")) }
    text.add(if protocol.query_after(event) is some(query) { storage.answer(query) } else { ok })
  }

  if progress.refusal is some(reason) {
    text.add(refusal(reason))
    for _ in progress.accepted + 1..batch.size { text.add(refusal(:halted)) }
  }

  inbox.reply(text)
}
