import cli
import net
import settings
import system
import tasks
import server/listener
import server/slots
import ./adding
import ./building { Leeway }
import ./catalog { Loaded }
import ./excluding { Excluded }
import ./pulling
import ./store { ImageName, Store }
import ./talk

// Delivers container images, sending only the surviving bytes that a host lacks.
type Command =
  | add(image: ImageName, layers: Archives, Add)  // store an image, from tar files, lowest first
  | serve(Serve)  // answer hosts
  | pull(image: ImageName, Pull)  // build an image's tree on this host, or resume that

Command is cli.Cli

type Archives = List<cli.File> where it.size > 0

data Add {
  store: cli.File,  // the folder of images
}

data Serve {
  store: cli.File,      // the folder of images
  listen: net.Address,  // where hosts connect
}

data Pull {
  server: settings.Peer,  // the server to ask
  into: cli.File,         // the folder in which to make rootfs
  held: List<cli.File>,   // a folder of layers that this host has, each named by its SHA-256
  // a folder whose files may have pieces of the image, such as an older tree
  reuse: List<cli.File>,
  replace: Bool,  // reuse the rootfs that's there, swap the new one in, and remove the old one
  exclude: List<Excluded>,  // a path from the top of the tree to leave out, with all below it
  unprivileged: Bool,  // leave out owners, set-ID bits and privileged extended attributes
  skip_unsupported: Bool,  // leave out devices and xattrs that can't be made, and round times
}

Pull is cli.Cli { exclude as "--exclude NAME" }

// An index may take hundreds of megabytes, so a request has to wait for its turn to read one.
claim before Store.offsets_of(_, _) inside slots.run_when_free { true }

fn main() {
  system.private_file_modes()  // A store's layers hold whatever their images deleted.
  match cli.read<Command>("layers") {
    :add(name, archives, options) => {
      images = Store { folder: options.store.path() }
      layers = adding.add_image(images, name, archives.map(archive => archive.path()))
      for id in layers { Console.print("{id}") }
    }
    :serve(options) => serve(Store { folder: options.store.path() }, options.listen)
    :pull(image, options) => {
      Pull { server, unprivileged, skip_unsupported, .. } = options
      summary = pulling.pull(pulling.Job {
        server,
        image,
        held: options.held.map(folder => folder.path()),
        reuse: options.reuse.map(folder => folder.path()),
        into: options.into.path(),
        replace: options.replace,
        exclude: excluding.names_of(options.exclude),
        leeway: Leeway { unprivileged, skip_unsupported },
      })

      Console.print("{summary}")
    }
  }
}

fn serve(images: Store, address: net.Address) {
  with Loaded = catalog.Cache.new() {
    has_listened = listener.serve(
      address.host,
      address.port,
      talk.options,
      port => Console.line("listening on {address.line_with_port(port)}"),
      connection => talk.handle_connection(edit connection, images),
      talk.send_goodbye,
    )
    if not has_listened { tasks.quit(1) }
  }
}
