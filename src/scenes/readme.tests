// The example in README.md runs as it's shown.
import server/scenarios
import ../clients { receive, send }
import ../main { with_broker }

with scenarios

const readme: [u8] = embed "../../README.md"
const mine: [u8] = embed "../../mine.channels"

// Has the client type these lines, and checks that a block of README.md is just what it sees.
fn expect_shown(client: Str, typed: [Str]) {
  var seen = receive(client)
  for line in typed { seen.add("> {line}\n{send(client, "{line}\n")}") }
  block = seen.lines().map(line => "    {line}\n").join("")
  expect readme.contains("\n\n{block}\n")
}

test "the README's example runs from the start to an acknowledged alarm and a break" {
  with_broker("10m", mine.utf8_lossy(), () => {
    expect_shown("ann", ["hello ann", "duty 1 fire"])
    expect_shown("bob", ["hello bob", "post fire smoke at belt 2"])
    expect_shown("ann", ["ack fire 1", "break"])
    expect_shown("bob", ["duty 1 fire"])
  })
}
