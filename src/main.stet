// assay --listen HOST:PORT
//
// Scores laboratory plates against their controls. README.md describes the protocol.
// No input can make an index, a sum or a conversion panic.
must only panic explicitly

import cli
import cores
import net
import tasks
import server/listener
import ./talk

data Options is cli.Cli {
  listen: net.Address,  // where clients connect
}

// The exit code is 2 for a bad option, and 1 for any other failure.
fn main() {
  address = cli.read<Options>("assay").listen

  // Connections share nothing, so each core serves its own.
  cores.each(cores.count(), _ => serve(address))
}

fn serve(address: net.Address) {
  has_listened = listener.serve(
    address.host,
    address.port,
    talk.options,
    port => Console.line("listening on {address.line_with_port(port)}"),
    connection => talk.handle_connection(edit connection),
    talk.send_goodbye,
  )
  if not has_listened { tasks.quit(1) }
}
