// A mine's message broker, which keeps a qualified officer responsible for every safety channel.
// README.md describes the protocol.

import cli
import io
import net
import tasks
import server/config
import server/listener
import ./broker { Shared }
import ./channels { Channel }
import ./goodbye
import ./overdue
import ./release
import ./session

data Options {
  listen: net.Address,     // where clients connect
  channels: cli.File,      // the file that lists each channel and the qualification that it needs
  silence: Silence = 10s,  // how long a client may send nothing before it counts as gone
}

type Silence = Duration where it >= 1s, "has to be at least 1s"

Options is cli.Cli { channels as "--channels" }

fn load_channels(file: cli.File) -> List<Channel> {
  channels.parse(io.read_text(file.path())) catch e { fail config.exit_error(2, "{file}: {e}") }
}

// The exit code is 2 for a bad option or file of channels, and 1 for any other failure.
fn main() {
  Options { listen: address, channels: file, silence } = cli.read<Options>("broker")
  with Shared = broker.share(load_channels(file)) {
    has_listened = listener.serve(
      address.host,
      address.port,
      session.options,
      port => Console.line("listening on {address.line_with_port(port)}"),
      connection => session.serve(edit connection, silence),
      goodbye.send,
      background: () => { _ = tasks.all(release.run, overdue.run) },
    )
    if not has_listened { tasks.quit(1) }
  }
}
