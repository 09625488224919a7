// Whether the form book is open, and which of its races it shows.
import ./listing
import ./shelf
import ../rules/rival { Rival }

pub var is_open = false

// The rival whose races are shown, or none for all of them.
pub var rival: Rival? = none

pub live races = listing.against(shelf.lines, @rival)

pub fn open() { @is_open = true }

pub fn close() {
  @is_open = false
  @rival = none
}

pub fn choose_rival(chosen: Rival?) { @rival = chosen }
