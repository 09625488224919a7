// Whether the form book is open, and which of its races it shows.
import extra/data_table
import ./listing
import ./shelf
import ../rules/rival { Rival }

pub var is_open = false

// The rival whose races are shown, or none for all of them.
pub var rival: Rival? = none

pub live races = listing.against(shelf.lines, @rival)

// The page of rows, which is kept here so that an old race leads back to it.
pub var query = data_table.Query {}

var opened_key: Text? = none

// The race whose review is open. There's none once another tab has cleared the book.
pub live opened = shelf.lines.first_where(race => @opened_key == some(race.line.key))

pub fn open() {
  @is_open = true
  @opened_key = none
}

pub fn close() {
  @is_open = false
  choose_rival(none)
}

pub fn choose_rival(chosen: Rival?) {
  @rival = chosen
  @query = @query.with_page(1)
}

pub fn turn_to(wanted: data_table.Query) { @query = wanted }

pub fn open_race(key: Str) { @opened_key = key }
