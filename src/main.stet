import cli
import net
import tasks
import server/listener
import ./store { Store }
import ./talk

// Delivers container images, sending only the surviving bytes that a host lacks.
type Command =
  | serve(Serve)  // answer hosts

Command is cli.Cli

data Serve {
  store: cli.File,      // the folder of images
  listen: net.Address,  // where hosts connect
}

fn main() {
  match cli.read<Command>("layers") {
    :serve(options) => serve(Store { folder: options.store.path() }, options.listen)
  }
}

fn serve(images: Store, address: net.Address) {
  has_listened = listener.serve(
    address.host,
    address.port,
    talk.options,
    port => Console.line("listening on {address.line_with_port(port)}"),
    connection => talk.handle_connection(edit connection, images),
    talk.send_goodbye,
  )
  if not has_listened { tasks.quit(1) }
}
