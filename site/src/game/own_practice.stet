// The tab's practice, if it has one. It's kept apart, so that the tab's own race waits as it was.
import storage
import ../practice { Practice }

live kept = storage.slot<Practice?>("practice", none, area: :tab)

pub live saved = @kept.value

pub fn save(latest: Practice?) { @kept.set(latest) }
