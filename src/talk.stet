// Handles one connection: it signs the client in, and then answers each request in turn.
import error
import net
import tasks
import server/config
import server/listener
import ./apart
import ./cursor
import ./protocol { Command }
import ./refusal { Refusal }
import ./researcher { Researcher }
import ./session { Session }
import ./upload { max_line_size }

// A client gets this long to sign in, and then much longer to think between requests.
const sign_in_timeout = 30s
const idle_timeout = 1h

const short_line_size = 256

pub const options: listener.Options = listener.Options {
  idle_timeout: sign_in_timeout,
  read_timeout: 1m,
  request_read_timeout: 15m,
  shutdown_timeout: 8s,
  files_per_connection: 0,
  limits: tasks.Limits { cpu: :per_slice(30s), memory: 2 << 30 },
}

pub fn handle_connection(edit connection: listener.Connection, tokens: config.Tokens) {
  signed_in = sign_in(edit connection, tokens) catch Refusal(refusal) {
    return connection.send("ERR {refusal.describe()}\n")
  }

  connection.send("OK\n")
  connection.idle_timeout = idle_timeout

  // When memory is short, the runtime ends waiting work that it takes to be safe to repeat. That
  // would lose this connection's cursors, and any load that it's in the middle of.
  tasks.mark_side_effect()

  var session = Session(signed_in)
  while answer_request(edit connection, edit session) is :stay_open {}
}

fn sign_in(edit connection: listener.Connection, tokens: config.Tokens) -> Researcher {
  // **Strangers.** A full listener only makes room by ending clients that nothing has been read
  // from. So a client's first line has to sign it in or end its connection.
  claim listener.Connection.read_line.calls.size <= 1

  token = protocol.parse_sign_in(read_request_line(edit connection))
  researcher.sign_in(connection.socket, token, tokens)
}

type Next = stay_open | hang_up

fn answer_request(edit connection: listener.Connection, edit session: Session) -> Next {
  (reply, next) = {
    command = read_command(edit connection)
    (
      session.run(edit connection, command),
      if command is :quit { Next.hang_up } else { :stay_open },
    )
  } catch e {
    match e {
      // After an unknown command, there's no telling whether the next line is a command or a row.
      Refusal(refusal) => (
        "ERR {refusal.describe()}",
        if refusal is :unknown_command { Next.hang_up } else { :stay_open },
      )
      error.Error(failure) => (report_failed_save(failure), Next.stay_open)
      cursor.Canceled(_) => fail listener.EndReason.aborted
      listener.EndReason(reason) => fail reason
    }
  }

  connection.send("{reply}\n")
  connection.flush()  // The next request may take a long time, even if it has already arrived.
  next
}

fn read_command(edit connection: listener.Connection) -> Command {
  var line = read_request_line(edit connection)
  while line.is_blank() { line = read_request_line(edit connection) }
  parse(line) catch Refusal(refusal) {
    if protocol.has_rows(line) { upload.refuse(edit connection, refusal) }
    fail refusal
  }
}

// A POOL can list 2,000 names, which may be more than the connection has the memory for.
fn parse(line: Str) -> Command {
  if line.size <= short_line_size { return protocol.parse(line) }
  apart.run(() => protocol.parse(line)) catch apart.OutOfMemory(_) { fail Refusal.full }
}

fn read_request_line(edit connection: listener.Connection) -> Text {
  connection.mark_idle()  // A shutdown doesn't wait for a connection that is between requests.
  connection.read_line(max_line_size).utf8_lossy()
}

fn report_failed_save(failure: error.Error) -> Text {
  Log.line("can't save a change: {failure}")
  if failure.had_no_effect() {
    "ERR unsaved the server can't save now, and nothing was changed"
  } else {
    "ERR unsure the change may or may not have been saved"
  }
}

pub fn send_goodbye(socket: net.Conn, reason: listener.EndReason) {
  match reason {
    :full => _ = Net.write(socket, "ERR {Refusal.busy.describe()}\n")
    :too_long => _ = Net.write(socket, "ERR long a line is at most {max_line_size} bytes\n")
    :draining | :idle | :stopped(_) | :closed | :aborted => {}
  }
}
