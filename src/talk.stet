// Handles one connection: it reads each line, and sends what comes of it.
import net
import tasks
import server/listener
import ./catalog { Catalog }
import ./session { Mistake, Session }
import ./wire { Ending }

const batch_size = 32 << 10  // Pieces are joined into writes of about this size.
const max_outbox_size = 2 * batch_size
const report_interval = 60s                 // A player has to speak at least this often.
const idle_timeout = report_interval + 15s  // One line may take longer to arrive than the last did.

pub const options: listener.Options = listener.Options {
  idle_timeout,
  shutdown_timeout: 4s,
  files_per_connection: 0,
  memory_per_connection: 256 << 10,
  limits: tasks.Limits { cpu: :per_slice(10s), memory: 2 << 20 },
}

pub fn handle_connection(edit connection: listener.Connection, catalog: Catalog) {
  loop {
    connection.mark_idle()
    match wire.parse_request(connection.read_line(wire.max_line_size)) {
      :list => {
        for _, lesson in catalog.lessons { connection.send(wire.lesson_line(lesson)) }
        connection.send("listed\n")
      }
      :play(name, capacity, position, keep) => {
        lesson =
          catalog.lessons.get(name) else return connection.send(wire.end_line(:unknown_lesson))
        session = Session(lesson, capacity, position, keep) catch mistake {
          return connection.send(wire.end_line(:mistake(mistake)))
        }

        return run_session(edit connection, session)
      }
      none => return connection.send(wire.end_line(:bad_command))
    }
  }
}

fn run_session(edit connection: listener.Connection, take session: Session) {
  var stopwatch = Stopwatch { started: Clock.monotonic() }
  var outbox = List<u8>()  // what's been decided on, and the socket hasn't taken yet
  ending: Ending = stream(edit connection, edit session, edit stopwatch, edit outbox) catch e {
    match e {
      Mistake(mistake) => :mistake(mistake)
      listener.EndReason(reason) => ending_for(reason)
    }
  }

  // It's logged first, since the player may not be there to be told.
  session.elapse(stopwatch.lap_ms())
  account = session.account()
  Log.line(
    "session of {session.lesson.name} ended, {wire.ending_word(ending)}: {account.summary()}"
  )
  if ending is :lost { fail listener.EndReason.aborted }
  connection.send(concat([outbox, wire.account_line(account), wire.end_line(ending)]))
  connection.mark_idle()  // Otherwise a shutdown resets the connection, and the account is lost.
  wait_for_hang_up(edit connection, session.link.pieces_in_flight())
}

// The account is queued behind the pieces in flight, and the player acknowledges those as they
// arrive. If the socket were closed by then, that would reset the connection and lose the account.
// So the player gets as long for each piece, and for the account, as it has between reports.
fn wait_for_hang_up(edit connection: listener.Connection, pieces_in_flight: Size) {
  connection.flush()
  Net.shutdown(connection.socket)
  tasks.limit_waits(report_interval * (pieces_in_flight + 1), () => {
    loop {
      _ = connection.read_some(4096) catch _ { return }  // There's nothing more to tell the player.
      connection.mark_idle()
    }
  })
}

// Counts whole milliseconds, and carries the fractions over to the next lap.
type Stopwatch { started: MonotonicTime, counted_ms: Int = 0 }

fn Stopwatch.lap_ms(edit self) -> Size {
  total_ms = (Clock.monotonic() - @started).ms()
  total_ms - replace(edit @counted_ms, total_ms)
}

// There's no timer. The server has sent all that it can unless the window or the socket is full.
// Then a retreat would gain nothing, and an acknowledgment is due. So only a line from the player
// changes what to do.
fn stream(
  edit connection: listener.Connection,
  edit session: Session,
  edit stopwatch: Stopwatch,
  edit outbox: List<u8>,
) -> Ending {
  send_and_wait(edit connection, wire.playing_line(session.lesson))
  while not session.is_finished() {
    // Hear all that the player has said before deciding anything.
    if not connection.buffered().has('\n') {
      send_deliveries(connection.socket, edit session, edit outbox)
    }

    connection.mark_idle()
    line = connection.read_line(wire.max_line_size)
    session.elapse(stopwatch.lap_ms())
    match wire.parse_command(line) {
      :ack(number) => session.acknowledge(number)
      :buffer(left_ms) => session.report(left_ms)
      :stalled(total_ms) => session.report_stalled(total_ms)
      :skip(position) => session.skip(position)
      :quality(kbps) => session.pick_quality(kbps)
      :seek(position) => {
        session.seek(position)
        outbox.extend(wire.seeked_line(position))

        // It takes thousands of seeks, with no reply read, to be kept waiting here.
        if outbox.size > max_outbox_size {
          send_and_wait(edit connection, replace(edit outbox, []))
        }
      }
      :stop => return :stopped
      none => return :bad_command
    }
  }

  :finished
}

// Sends what the socket has room for, and never waits, so the player is heard however slow its link
// is. It decides on one batch at a time, so the rest of the window can still be abandoned.
fn send_deliveries(socket: net.ConnId, edit session: Session, edit outbox: List<u8>) {
  loop {
    if not outbox.is_empty() {
      :sent(size) = Net.write_some(socket, outbox) else fail listener.EndReason.aborted
      outbox.remove_range(0, size)
      if not outbox.is_empty() { return }
    }

    // A read only notices a shutdown if it has to wait, which it may never do for a busy player.
    if listener.is_draining() { return }
    while outbox.size < batch_size and session.next() is some(delivery) {
      wire.put_delivery(edit outbox, session.lesson, delivery)
    }

    if outbox.is_empty() { return }
  }
}

// Leaves nothing held back in the connection, which `send_deliveries` would overtake.
fn send_and_wait(edit connection: listener.Connection, bytes: [u8]) {
  connection.send(bytes)
  connection.flush()
}

table ending_for(reason: listener.EndReason) -> Ending {
  :full                   => :full
  :idle                   => :idle
  :draining               => :shutdown
  :too_long               => :bad_command
  :closed                 => :closed
  :aborted or :stopped(_) => :lost
}

// The listener calls this whenever a connection ends, unless handle_connection returned normally.
pub fn send_goodbye(socket: net.Conn, reason: listener.EndReason) {
  match reason {
    :full | :idle | :draining | :too_long =>
      _ = Net.write(socket, wire.end_line(ending_for(reason)))
    :stopped(_) | :closed | :aborted => {}
  }
}
