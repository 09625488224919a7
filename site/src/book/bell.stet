// All of this is a workaround. The shelf's records hear of another tab's by way of local storage,
// so they miss any that are stored while that's full. A tab therefore rings when it has stored a
// race, and the others look for what they missed.
import browser
import json
import ./entry { Entry }
import ./shelf

// How often another tab has rung.
var rings = 0

var channel: BroadcastChannel? = none

task listen {
  opened = BroadcastChannel("form-book") catch _ { return }
  @channel = opened
  loop {
    _ = await opened.next_message()
    @rings += 1
  }
}

pub fn ring() {
  if @channel is some(channel) { channel.post_message(none) }
}

task catch_up {
  run while @rings > 0
  restart on @rings

  // The records get a moment to hear of it by themselves.
  await sleep(250ms)
  await until not shelf.is_loading
  folder = "{shelf.records_name}/"
  files = await Storage.files(folder) else return
  for (path, file) in files {
    key = path[folder.size..]
    if shelf.has(key) { continue }
    missed = json.try_decode<Entry>(await Files.read_text(file) else "") else continue
    shelf.add(key, missed)
  }
}
