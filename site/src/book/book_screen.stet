// The form book: every race that you've finished or given up.
import widgets/dialog
import ./book
import ./clerk
import ./form_chart { FormChart }
import ./listing
import ./old_review { OldReview }
import ./race_table { RaceTable }
import ./shelf
import ./totals { Totals }
import ../review/stewards
import ../rules/rival { Rival }

pub view BookScreen(on.leave) {
  fn return_to_row(number: Int) {
    book.open()
    Window.focus("race-{number}")
  }

  if book.opened is some(opened) and shelf.race(opened.line.key) is some(race) {
    <OldReview
      key={opened.line.key}
      race={race}
      rival={opened.line.rival}
      on.back={return_to_row(opened.number)}
    />
  } else {
    <Races on.leave={on.leave()}/>
  }
}

view Races(on.leave) {
  var is_clear_refused = false

  action ask_to_clear() {
    skip if running

    @is_clear_refused = false
    is_agreed = await dialog.confirm(
      "Clear the form book?",
      detail: "This removes every race, against every rival and in every tab. It can’t be undone.",
      accept: "Clear it",
      is_destructive: true,
    )
    if is_agreed { @is_clear_refused = not shelf.clear() }
  }

  <div class="book report">
    <header class="bar">
      <h2 class="report-title" tabindex="-1" autofocus>"Form book"</h2>
      <button class="primary" on.click={on.leave()}>
        if stewards.is_open { "Back to the review" } else { "Back to the race" }
      </button>
    </header>
    <div class="tools bar">
      <RivalChoice/>
      <button class="ghost" on.click={ask_to_clear()}>"Clear the book"</button>
    </div>
    if @is_clear_refused {
      <p class="alert warning whole" role="alert">
        "The book couldn’t be cleared, because the browser wouldn’t store the change."
      </p>
    }
    if shelf.left_out > 0 {
      <p class="alert warning whole" role="status">
        "{shelf.left_out.with_noun("race couldn’t be read, and is", "races couldn’t be read, and are")} left out."
      </p>
    }
    if shelf.is_unavailable {
      <p class="alert warning whole" role="status">
        "The browser wouldn’t open the form book, so races may be missing."
      </p>
    }
    if shelf.is_loading {
      <p class="panel blank whole" role="status">"Opening the book…"</p>
    } else if book.races.is_empty() {
      <p class="panel blank whole">
        "No races here yet. Each one is entered when you finish it or give it up."
      </p>
    } else {
      <Form/>
    }
    <dialog.ConfirmDialog/>
  </div>
}

view RivalChoice() {
  <div class="segmented" role="group" aria-label="Rival">
    <button aria-pressed={book.rival is none} on.click={book.choose_rival(none)}>
      "All rivals"
    </button>
    for rival in Rival.all key rival.name {
      <button aria-pressed={book.rival == some(rival)} on.click={book.choose_rival(rival)}>
        {rival.label}
      </button>
    }
  </div>
}

view Form() {
  live tallies = listing.tallies(book.races)
  live awaited = book.races.size - @tallies.size

  <section class="panel" aria-label="The chart"><FormChart races={book.races}/></section>
  <section class="panel" aria-label="The totals"><Totals tallies={@tallies}/></section>
  <section class="panel whole" aria-label="The races">
    <RaceTable/>
  </section>
  if @awaited > 0 {
    <p class="aside whole">
      "The stewards are conferring on {@awaited.with_noun("race", "races")}, which the totals and the chart leave out for now."
    </p>
  }
  <p class="aside whole">
    "Press a race to see its review. Given away is what your own choices cost, in lengths a turn, so less is better."
  </p>
}
