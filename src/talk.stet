// Handles one connection: it reads each line, and sends what comes of it.
import net
import tasks
import server/listener
import ./catalog { Catalog }
import ./wire

pub const options: listener.Options = listener.Options {
  shutdown_timeout: 4s,
  files_per_connection: 0,
  limits: tasks.Limits { cpu: :per_slice(10s), memory: 2 << 20 },
}

pub fn handle_connection(edit connection: listener.Connection, catalog: Catalog) {
  loop {
    connection.mark_idle()
    match wire.parse_command(connection.read_line(wire.max_line_size)) {
      :list => {
        for _, lesson in catalog.lessons { connection.send(wire.lesson_line(lesson)) }
        connection.send("listed\n")
      }
      none => return connection.send(wire.error_line(:bad_command))
    }
  }
}

// The listener calls this whenever a connection ends, unless handle_connection returned normally.
pub fn send_goodbye(socket: net.Conn, reason: listener.EndReason) {
  match reason {
    :full => _ = Net.write(socket, "error full\n")
    :too_long => _ = Net.write(socket, wire.error_line(:bad_command))
    :draining | :idle | :stopped(_) | :closed | :aborted => {}
  }
}
