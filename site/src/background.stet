// Runs the searches without holding up the page. package.stet lets nothing else use a worker.
import worker

// If the browser won't start a worker, the page does the very same work itself.
pub fn run<R: Owned + Copy>(work: pure fn() -> R uses nothing) -> R {
  await worker.run(work) else work()
}
