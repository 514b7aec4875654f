// Handles one connection. An event gets its reply only once it's safely on disk, and a query sees
// only what's on disk.
import error
import net
import server/auth_throttle
import server/config
import server/listener
import server/rules
import server/store
import ./protocol
import ./queries
import ./rejection { Rejection }
import ./state { database }

const max_line_size = 1_024

pub const options: listener.Options = listener.Options {
  request_read_timeout: 30s,
  shutdown_timeout: 4s,
}

pub fn handle_connection(edit connection: listener.Connection, tokens: config.Tokens) {
  // Nothing is read from the store or written to it for a client without a valid token.
  claim before serve_administrator(_) { auth_throttle.verify_token_text returned :valid(_) }

  connection.mark_idle()
  line = connection.read_line(max_line_size).utf8_lossy()
  ["AUTH", token] = line.words().list()[..] else return connection.send("ERR unauthorized\n")
  match auth_throttle.verify_token_text(connection.socket, token, tokens) {
    :valid(_) => serve_administrator(edit connection)
    :invalid => connection.send("ERR unauthorized\n")
    :try_later => connection.send("ERR unavailable\n")
  }
}

fn serve_administrator(edit connection: listener.Connection) {
  connection.send("OK 0\n")
  connection.idle_timeout = forever  // A stream may be quiet for days.
  loop {
    connection.mark_idle()  // A shutdown doesn't wait for a connection that is between requests.
    line = connection.read_line(max_line_size)
    reply = respond(line) catch e {
      match e {
        // The client may be speaking another protocol, so its later lines mustn't run as commands.
        Rejection(:unknown_command) => return connection.send("ERR unknown_command\n")
        Rejection(reason) => "ERR {reason.name}\n"
        error.Error(failure) => {
          Log.line("the store failed: {failure}")
          return connection.send("ERR unavailable\n")
        }
      }
    }

    connection.send(reply)
  }
}

fn respond(line: [u8]) -> Text {
  query = match protocol.parse(line) {
    :query(query) => query
    :event(event) => {
      database.change(rules.no_caller(), (state, tx) => {
        event.check_has_happened(tx.now)
        state.apply(event)
      })

      protocol.query_after(event) else return "OK 0\n"
    }
  }

  store.read_state(database.state(), state => queries.answer(state, query))
}

pub fn send_goodbye(socket: net.Conn, reason: listener.EndReason) {
  match reason {
    :full => _ = Net.write(socket, "ERR unavailable\n")
    :too_long => _ = Net.write(socket, "ERR line_too_long\n")
    :draining | :idle | :stopped(_) | :closed | :aborted => {}
  }
}
