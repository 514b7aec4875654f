// A signed-in client's requests that haven't had their turn yet.
//
// They're read even while a reply waits, since the client may be waiting to finish sending. The
// listener would keep them in memory, which a marker needs, so here they wait on disk.
import net
import tasks
import server/listener
import ./backlog { Backlog }

pub const max_line_size = 1_024
pub const line_timeout = 30s
const reply_timeout = 1m
const max_read_ahead = 256 << 20  // How much a client may send before it reads a reply.
const chunk_size = 1 << 20
const read_size = 64 << 10

// Once a connection has one of these, all of its reads and writes have to go through it.
pub type Inbox { socket: net.ConnId, backlog: Backlog }

pub fn Inbox.new(edit connection: listener.Connection, folder: Path) -> Inbox {
  var inbox = Inbox {
    socket: connection.socket,
    backlog: Backlog(folder, chunk_size, max_read_ahead / chunk_size),
  }

  inbox.take_buffered(edit connection)
  inbox
}

// ## Requests

pub fn Inbox.read_line(edit self, edit connection: listener.Connection) -> List<u8> {
  line = @next_line() else @wait_for_line(edit connection)
  @skip_line(line)
  line
}

// Returns the next line, and leaves it there. Returns none if it's too long, or if the client
// pauses for longer than `patience` before it's all here.
pub fn Inbox.peek_line(edit self, patience: Duration) -> List<u8>? {
  loop {
    if @next_line() is some(line) { return line }
    if is_too_long(@backlog.loaded()) { return none }
    if patience > 0s and net.read_would_block(@socket) { _ = tasks.sleep(patience) }
    if net.read_would_block(@socket) or not @read_more() { return none }
  }
}

pub fn Inbox.skip_line(edit self, line: [u8]) { @backlog.skip(line.size + 1) }

fn Inbox.next_line(edit self) -> List<u8>? {
  @backlog.load(max_line_size + "\r\n".size)
  (line, rest) = @backlog.loaded().cut('\n')
  if rest is none or is_too_long(line) { none } else { copy line }
}

fn is_too_long(line: [u8]) -> Bool { (line.strip_suffix("\r") else line).size > max_line_size }

fn Inbox.wait_for_line(edit self, edit connection: listener.Connection) -> List<u8> {
  connection.mark_idle()  // A shutdown doesn't wait for a connection that is between requests.
  if @backlog.loaded().is_empty() { @wait_for_more(edit connection) }
  tasks.limit_waits(line_timeout, () => {
    loop {
      if @next_line() is some(line) { return line }
      if is_too_long(@backlog.loaded()) { fail listener.EndReason.too_long }
      @wait_for_more(edit connection)
    }
  })
}

// ## Reading the client
//
// There are two ways, since only one of them may end the connection. Both add to the backlog, and
// the listener's own buffer is always left empty, so the bytes stay in order.

// This is for when every whole line has been answered. It reads through the listener, which fails
// with the reason to end the connection: the client has closed it or timed out, or the server is
// shutting down.
fn Inbox.wait_for_more(edit self, edit connection: listener.Connection) {
  connection.fill_buffer()
  @take_buffered(edit connection)
}

fn Inbox.take_buffered(edit self, edit connection: listener.Connection) {
  @backlog.add(connection.buffered())
  connection.skip(connection.buffered_size())
}

// This is for when earlier lines still need their replies, so it reads the socket itself, and never
// fails. It returns false if it's canceled, or if the connection has ended. `wait_for_more` finds
// that again, after the lines that came first.
fn Inbox.read_more(edit self) -> Bool {
  var bytes = List<u8>()
  outcome = Net.read(@socket, edit bytes, read_size)
  @backlog.add(bytes)
  outcome is :ok(_)
}

// ## Replies

pub fn Inbox.reply(edit self, text: Str) {
  socket = @socket
  (_, outcome) = tasks.race(
    () => {
      @read_ahead() catch failure { Log.line("couldn't keep a client's backlog: {failure}") }
      _ = tasks.sleep(forever)
    },
    () => tasks.idle_write_timeout(reply_timeout, () => Net.write(socket, text)),
  )
  if outcome is not :sent { fail listener.EndReason.aborted }
}

fn Inbox.read_ahead(edit self) {
  while @backlog.make_room() and @read_more() {}
}
