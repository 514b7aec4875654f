// Handles one connection. An event gets its reply only once it's safely on disk, and a query sees
// only what's on disk.
import net
import server/auth_throttle
import server/config
import server/listener
import server/rules
import server/saved_state
import server/store
import ./batches
import ./events { Event }
import ./inbox { Inbox, line_timeout, max_line_size }
import ./protocol { Query }
import ./replies { ok, refusal }
import ./rejection { Rejection }
import ./sender { Sender }
import ./state { Progress, database }

const volume_between_compactions = 500_000  // Two or three of the largest markers.
const write_size = 64 << 10

pub const options: listener.Options = listener.Options {
  request_read_timeout: line_timeout,
  shutdown_timeout: 4s,
}

pub fn handle_connection(
  edit connection: listener.Connection,
  tokens: config.Tokens,
  folder: Path,
) {
  // Nothing is read from the store or written to it for a client without a valid token.
  claim before serve_administrator(_, _) { auth_throttle.verify_token_text returned :valid(_) }
  claim never uses saved_state.Store except [serve_administrator]

  // Nor is it told anything but that it's refused.
  claim never uses Inbox.reply except [serve_administrator]
  claim before listener.Connection.send(_, bytes) {
    auth_throttle.verify_token_text returned :valid(_)
      or bytes == "ERR unauthorized\n"
      or bytes == "ERR unavailable\n"
  }

  connection.mark_idle()
  line = connection.read_line(max_line_size).utf8_lossy()
  ["AUTH", token] = line.words().list()[..] else return connection.send(replies.unauthorized)
  match auth_throttle.verify_token_text(connection.socket, token, tokens) {
    :valid(_) => serve_administrator(edit connection, folder)
    :invalid => connection.send(replies.unauthorized)
    :try_later => connection.send(replies.unavailable)
  }
}

fn serve_administrator(edit connection: listener.Connection, folder: Path) {
  // `send` stops reading while it waits, and the client may be waiting to finish sending.
  claim never uses listener.Connection.send

  var inbox = Inbox(edit connection, folder)
  inbox.reply(ok)
  connection.idle_timeout = forever  // A stream may be quiet for days.
  serve_requests(edit connection, edit inbox) catch failure {
    if failure is listener.EndReason(reason) { fail reason }
    Log.line("the store failed: {failure}")
    inbox.reply(replies.unavailable)
  }
}

fn serve_requests(edit connection: listener.Connection, edit inbox: Inbox) {
  var sender = Sender()
  loop {
    line = inbox.read_line(edit connection)
    request = protocol.parse(line) catch reason {
      inbox.reply(refusal(reason))

      // The client may be speaking another protocol, so its later lines mustn't run as commands.
      if reason is :unknown_command { return }
      sender.halt()
      continue
    }

    match request {
      :query(query) => {
        if query is :status { sender.note_status(database.state().event_count) }
        inbox.reply(answer(query))
      }
      :event(_) if sender.is_halted => inbox.reply(refusal(:halted))
      :event(event) => {
        batch = batches.gather(edit inbox, event)
        progress = record(edit inbox, batch, sender.known_count)
        sender.note_batch(progress)
      }
      :resume => {
        sender.resume()
        inbox.reply(ok)
      }
    }
  }
}

// Saves the events and replies to each.
fn record(edit inbox: Inbox, batch: [Event], known_count: Size?) -> Progress {
  // No event is answered until the batch is on disk.
  claim before Inbox.reply(_, _) { saved_state.Database.change returned _ }

  (progress, is_compaction_due) = database.change(rules.no_caller(), (state, _) => {
    compactions = state.volume() / volume_between_compactions

    // `tx.now` won't do, since it stays ahead of a clock that has just been set back.
    applied = state.apply_until_refused(batch, known_count, Clock.now())
    (applied, state.volume() / volume_between_compactions > compactions)
  })

  // Short replies share a write.
  var text = ""
  for event in batch[..progress.accepted] {
    if text.size >= write_size { inbox.reply(replace(edit text, "")) }
    text.add(if protocol.query_after(event) is some(query) { answer(query) } else { ok })
  }

  if progress.refusal is some(reason) {
    text.add(refusal(reason))
    for _ in progress.accepted + 1..batch.size { text.add(refusal(:halted)) }
  }

  inbox.reply(text)
  if is_compaction_due { compact() }
  progress
}

// Drops the replaced rows from the store's journal. By itself, the store does a little of that at
// each change, which doesn't keep up with large ones. This comes between batches, and not in the
// background, so that it doesn't take memory while a marker does.
fn compact() {
  database.erase_removed_data() catch failure { Log.line("couldn't compact the store: {failure}") }
}

fn answer(query: Query) -> Text {
  store.read_state(
    database.state(),
    state => replies.answer(state, query),
  ) catch Rejection(reason) {
    refusal(reason)
  }
}

pub fn send_goodbye(socket: net.Conn, reason: listener.EndReason) {
  match reason {
    :full => _ = Net.write(socket, replies.unavailable)
    :too_long => _ = Net.write(socket, replies.line_too_long)
    :draining | :idle | :stopped(_) | :closed | :aborted => {}
  }
}
