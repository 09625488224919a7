// The form book: every race that you've finished or given up.
import ./clerk
import ./race_table { RaceTable }
import ./shelf
import ../review/stewards

pub view BookScreen(on.leave) {
  <div class="book">
    <header>
      <h2 tabindex="-1" autofocus>"Form book"</h2>
      <button class="primary" on.click={on.leave()}>
        if stewards.is_open { "Back to the review" } else { "Back to the race" }
      </button>
    </header>
    if shelf.is_loading {
      <p class="panel blank" role="status">"Opening the book…"</p>
    } else if shelf.lines.is_empty() {
      <p class="panel blank">
        "No races here yet. Each one is entered when you finish it or give it up."
      </p>
    } else {
      <section class="panel" aria-label="The races"><RaceTable races={shelf.lines}/></section>
    }
  </div>
}
