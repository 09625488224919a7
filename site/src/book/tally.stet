// The form book's figures for one race, or for several added together. None has been rounded.
import json { Json }
import ../rules/horse { slot_count }
import ../rules/review { Gains, Note, ledger }
import ../rules/rounding { divide_rounded }
import ../rules/search { Tenths }
import ../rules/verdict { form }

pub data Tally is Json {
  wins: Int,
  losses: Int,
  judgment: Tenths,
  luck: Tenths,
  margin: Tenths,
  // The rest are about your own turns.
  turns: Int,
  cost: Tenths,
  hiccups: Int,
  red_slots: Int,
}

pub fn Tally.of(notes: [Note]) -> Tally {
  (account, yours) = (ledger(notes), form(notes, :you))

  // A race that's given up is a loss, however far ahead you were.
  is_won = notes.last()?.turn.outcome().winner() == some(:you)
  Tally {
    wins: if is_won { 1 } else { 0 },
    losses: if is_won { 0 } else { 1 },
    judgment: account.judgment(),
    luck: account.luck(),
    margin: account.margin,
    turns: yours.turns,
    cost: -account.your_choices,
    hiccups: yours.hiccups,
    red_slots: notes.filter(note => note.side() == :you).sum(note => note.turn.decision.risk()),
  }
}

// In hundredths of a length a turn. You go first, so any race has a turn of yours.
pub fn Tally.given_away(self) -> Int {
  require @turns > 0

  divide_rounded(10 * @cost, @turns)
}

pub fn Tally.tenths_of_hiccups_due(self) -> Int { divide_rounded(10 * @red_slots, slot_count) }

pub fn Tally.unforeseen(self) -> Tenths { @margin - @judgment - @luck }

pub fn total(tallies: [Tally]) -> Tally {
  Tally {
    wins: tallies.sum(tally => tally.wins),
    losses: tallies.sum(tally => tally.losses),
    judgment: tallies.sum(tally => tally.judgment),
    luck: tallies.sum(tally => tally.luck),
    margin: tallies.sum(tally => tally.margin),
    turns: tallies.sum(tally => tally.turns),
    cost: tallies.sum(tally => tally.cost),
    hiccups: tallies.sum(tally => tally.hiccups),
    red_slots: tallies.sum(tally => tally.red_slots),
  }
}

// The tallies are oldest first. With ten or fewer, this would only repeat their total.
pub fn latest_ten(tallies: [Tally]) -> Tally? {
  if tallies.size > 10 { total(tallies[tallies.size - 10..]) } else { none }
}

// The chart's points: zero, and then the totals after each race.
pub fn running_totals(tallies: [Tally]) -> List<Gains> {
  var so_far = Gains {}
  var points: List<Gains> = [so_far]
  for tally in tallies {
    so_far.judgment += tally.judgment
    so_far.luck += tally.luck
    points.push(so_far)
  }

  points
}
