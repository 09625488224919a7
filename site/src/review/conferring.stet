// Stands in for a review, until the stewards have been through every turn.
pub view Conferring(done: Int, turns: Int, children: view() = view() {}) {
  <div class="conferring" role="status">
    <h2 class="report-title">"The stewards are conferring…"</h2>
    <progress aria-label="Turns reviewed" max={turns} value={done}></progress>
    children()
  </div>
}
