// The form book's figures for one race, or for several added together. None has been rounded.
import json { Json }
import ../rules/review { Note, ledger }
import ../rules/rounding { divide_rounded }
import ../rules/search { Tenths }
import ../rules/verdict { form }

pub data Tally is Json {
  wins: Int,
  losses: Int,
  judgment: Tenths,
  luck: Tenths,
  margin: Tenths,
  // The rest are about your own turns.
  turns: Int,
  cost: Tenths,
  hiccups: Int,
  red_slots: Int,
}

pub fn Tally.of(notes: [Note]) -> Tally {
  (account, yours) = (ledger(notes), form(notes, :you))

  // A race that's given up is a loss, however far ahead you were.
  is_won = notes.last()?.turn.outcome().winner() == some(:you)
  Tally {
    wins: if is_won { 1 } else { 0 },
    losses: if is_won { 0 } else { 1 },
    judgment: account.judgment(),
    luck: account.luck(),
    margin: account.margin,
    turns: yours.turns,
    cost: -account.your_choices,
    hiccups: yours.hiccups,
    red_slots: notes.filter(note => note.side() == :you).sum(note => note.turn.decision.risk()),
  }
}

// In hundredths of a length a turn. You go first, so any race has a turn of yours.
pub fn Tally.given_away(self) -> Int {
  require @turns > 0

  divide_rounded(10 * @cost, @turns)
}
