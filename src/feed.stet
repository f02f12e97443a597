// One channel's numbered messages.

pub type Feed {
  pub readonly position: Size,  // The channel's position in the roster.
  pub readonly next_number: Int = 1,
}

pub fn Feed.new(position: Size) -> Feed { Feed { position } }
