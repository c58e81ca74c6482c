// playback --listen HOST:PORT --catalog FILE
//
// Streams lessons to players over TCP, and picks each segment's quality as it goes.

import cli
import net
import tasks
import server/listener
import ./catalog
import ./session { Session }
import ./talk

// Once a shutdown has begun, no more of a lesson is queued ahead of a player's account.
claim before Session.next(_) inside talk.send_deliveries {
  last listener.is_draining() returned false
}

data Options is cli.Cli {
  listen: net.Address,  // where players connect
  catalog: cli.File,    // a JSON list of the lessons
}

// The exit code is 2 for a bad option or catalog, and 1 for any other failure.
fn main() {
  Options { listen: address, catalog: file } = cli.read<Options>("playback")
  offered = catalog.load(file.path())
  has_listened = listener.serve(
    address.host,
    address.port,
    talk.options,
    port => Console.line("listening on {address.line_with_port(port)}"),
    connection => talk.handle_connection(edit connection, offered),
    talk.send_goodbye,
  )
  if not has_listened { tasks.quit(1) }
}
