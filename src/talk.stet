// The two ends of a connection: signing in, and the last thing that it's told.
import net
import server/auth_throttle
import server/config
import server/listener
import server/saved_state
import ./inbox { Inbox, line_timeout, max_line_size }
import ./replies
import ./session { serve_administrator }

pub const options: listener.Options = listener.Options {
  request_read_timeout: line_timeout,
  shutdown_timeout: 4s,
}

pub fn handle_connection(
  edit connection: listener.Connection,
  tokens: config.Tokens,
  folder: Path,
) {
  // Nothing is read from the store or written to it for a client without a valid token.
  claim before serve_administrator(_, _) { auth_throttle.verify_token_text returned :valid(_) }
  claim never uses saved_state.Store except [serve_administrator]

  // Nor is it told anything but that it's refused.
  claim never uses Inbox.reply except [serve_administrator]
  claim before listener.Connection.send(_, bytes) {
    auth_throttle.verify_token_text returned :valid(_)
      or bytes == "ERR unauthorized\n"
      or bytes == "ERR unavailable\n"
  }

  connection.mark_idle()
  line = connection.read_line(max_line_size).utf8_lossy()
  ["AUTH", token] = line.words().list()[..] else return connection.send(replies.unauthorized)
  match auth_throttle.verify_token_text(connection.socket, token, tokens) {
    :valid(_) => serve_administrator(edit connection, folder)
    :invalid => connection.send(replies.unauthorized)
    :try_later => connection.send(replies.unavailable)
  }
}

pub fn send_goodbye(socket: net.Conn, reason: listener.EndReason) {
  match reason {
    :full => _ = Net.write(socket, replies.unavailable)
    :too_long => _ = Net.write(socket, replies.line_too_long)
    :draining | :idle | :stopped(_) | :closed | :aborted => {}
  }
}
