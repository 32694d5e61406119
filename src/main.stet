import cli
import net
import system
import tasks
import server/listener
import ./adding
import ./store { ImageName, Store }
import ./talk

// Delivers container images, sending only the surviving bytes that a host lacks.
type Command =
  | add(image: ImageName, layers: Archives, Add)  // store an image, from tar files, lowest first
  | serve(Serve)                                  // answer hosts

Command is cli.Cli

type Archives = List<cli.File> where it.size > 0

data Add {
  store: cli.File,  // the folder of images
}

data Serve {
  store: cli.File,      // the folder of images
  listen: net.Address,  // where hosts connect
}

fn main() {
  system.private_file_modes()  // A store's layers hold whatever their images deleted.
  match cli.read<Command>("layers") {
    :add(name, archives, options) => {
      images = Store { folder: options.store.path() }
      layers = adding.add_image(images, name, archives.map(archive => archive.path()))
      for id in layers { Console.print("{id}") }
    }
    :serve(options) => serve(Store { folder: options.store.path() }, options.listen)
  }
}

fn serve(images: Store, address: net.Address) {
  has_listened = listener.serve(
    address.host,
    address.port,
    talk.options,
    port => Console.line("listening on {address.line_with_port(port)}"),
    connection => talk.handle_connection(edit connection, images),
    talk.send_goodbye,
  )
  if not has_listened { tasks.quit(1) }
}
