// Writes the lines that were taken from a client's outbox, a little at a time. It never waits.
import server/listener { Connection, EndReason }
import ./lines { Lines }

const chunk_size = 16 << 10  // Lines are joined into chunks of about this many bytes.

pub type Writer {
  items: List<Lines>,
  // The first part that hasn't been put in a chunk.
  next_item: Size = 0,
  next_part: Size = 0,
  chunk: Text = "",
  sent: Size = 0,                        // How much of the chunk the connection has taken.
  pub readonly has_reply: Bool = false,  // Whether the chunk has any part of a reply.
}

pub fn Writer.new(take items: List<Lines>) -> Writer { Writer { items } }

// Whether the connection had no room for the rest of the chunk.
pub fn Writer.is_stuck(self) -> Bool { @sent < @chunk.size }

pub fn Writer.is_done(self) -> Bool { @next_item == @items.size and not @is_stuck() }

// Writes what there's room for, of the chunk that's stuck or else of the next.
pub fn Writer.write_some(edit self, connection: Connection) {
  if not @is_stuck() { @start_chunk() }
  :sent(size) = Net.write_some(connection.socket, @chunk.bytes[@sent..]) else fail EndReason.aborted
  @sent += size
}

fn Writer.start_chunk(edit self) {
  @chunk.clear()
  @sent = 0
  @has_reply = false
  while @chunk.size < chunk_size and @items.get(@next_item) is some(item) {
    @chunk.add(item.part(@next_part))
    if item.kind is :reply { @has_reply = true }
    @next_part += 1
    if @next_part == item.part_count() {
      @next_item += 1
      @next_part = 0
    }
  }
}
