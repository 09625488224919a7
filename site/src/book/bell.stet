// Tells the other tabs that a race has been stored.
import browser

// How often another tab has rung.
pub var rings = 0

var channel: BroadcastChannel? = none

task listen {
  opened = BroadcastChannel("form-book") catch _ { return }
  @channel = opened
  loop {
    _ = await opened.next_message()
    @rings += 1
  }
}

pub fn ring() {
  if @channel is some(channel) { channel.post_message(none) }
}
