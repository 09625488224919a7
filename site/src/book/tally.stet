// The form book's figures for one race, or for several added together. None has been rounded.
import json { Json }
import ../rules/gains { Gains, chart_points }
import ../rules/review { Note, ledger }
import ../rules/rounding { divide_rounded }
import ../rules/search { Tenths }
import ../rules/verdict { form }

pub data Tally is Json {
  wins: Int,
  losses: Int,
  judgment: Tenths,
  luck: Tenths,
  margin: Tenths,
  // The rest are about your own turns.
  turns: Int,
  cost: Tenths,
  hiccups: Int,
  red_slots: Int,
}

pub fn Tally.of(notes: [Note]) -> Tally {
  spec own = notes.filter(note => note.side() == :you)

  // These are the figures that the race's review shows.
  claim if ledger(notes) returns shown {
    result.judgment == shown.judgment()
      and result.luck == shown.luck()
      and result.margin == shown.margin
      and result.unforeseen() == shown.unforeseen()
      and result.cost == -shown.your_choices
  }

  claim if form(notes, :you) returns shown {
    result.hiccups == shown.hiccups
      and result.tenths_of_hiccups_due() == shown.tenths_of_hiccups_due()
  }

  claim result.turns == own.size and result.hiccups == own.count(note => note.turn.hiccuped())
  claim result.red_slots == own.sum(note => note.turn.decision.risk())

  // Every race counts once, and a lead is no win until both of your horses are home.
  claim (result.wins, result.losses)
    == if notes.last() is some(final) and final.turn.outcome().remaining(:you) == 0 {
      (1, 0)
    } else {
      (0, 1)
    }

  (account, yours) = (ledger(notes), form(notes, :you))

  // A race that's given up is a loss, however far ahead you were.
  is_won = notes.last()?.turn.outcome().winner() == some(:you)
  Tally {
    wins: if is_won { 1 } else { 0 },
    losses: if is_won { 0 } else { 1 },
    judgment: account.judgment(),
    luck: account.luck(),
    margin: account.margin,
    turns: yours.turns,
    cost: -account.your_choices,
    hiccups: yours.hiccups,
    red_slots: yours.red_slots,
  }
}

// Whether `rounded` is the nearest whole number to the fraction, with a half going up.
spec fn is_nearest(rounded: Int, above: Int, below: Int) -> Bool {
  (2 * rounded - 1) * below <= 2 * above < (2 * rounded + 1) * below
}

// In hundredths of a length a turn. You go first, so any race has a turn of yours.
pub fn Tally.given_away(self) -> Int {
  require @turns > 0
  claim if @cost >= 0 { is_nearest(result, 10 * @cost, @turns) }

  divide_rounded(10 * @cost, @turns)
}

pub fn Tally.tenths_of_hiccups_due(self) -> Int {
  claim if @red_slots >= 0 { is_nearest(result, 10 * @red_slots, 20) }

  gains.tenths_of_hiccups_due(@red_slots)
}

fn Tally.gains(self) -> Gains { Gains { judgment: @judgment, luck: @luck } }

pub fn Tally.unforeseen(self) -> Tenths { @gains().unforeseen_in(@margin) }

spec fn is_total(sum: Tally, tallies: [Tally]) -> Bool {
  sum.wins == tallies.sum(tally => tally.wins)
    and sum.losses == tallies.sum(tally => tally.losses)
    and sum.judgment == tallies.sum(tally => tally.judgment)
    and sum.luck == tallies.sum(tally => tally.luck)
    and sum.margin == tallies.sum(tally => tally.margin)
    and sum.turns == tallies.sum(tally => tally.turns)
    and sum.cost == tallies.sum(tally => tally.cost)
    and sum.hiccups == tallies.sum(tally => tally.hiccups)
    and sum.red_slots == tallies.sum(tally => tally.red_slots)
}

pub fn total(tallies: [Tally]) -> Tally {
  claim is_total(result, tallies)

  Tally {
    wins: tallies.sum(tally => tally.wins),
    losses: tallies.sum(tally => tally.losses),
    judgment: tallies.sum(tally => tally.judgment),
    luck: tallies.sum(tally => tally.luck),
    margin: tallies.sum(tally => tally.margin),
    turns: tallies.sum(tally => tally.turns),
    cost: tallies.sum(tally => tally.cost),
    hiccups: tallies.sum(tally => tally.hiccups),
    red_slots: tallies.sum(tally => tally.red_slots),
  }
}

// The tallies are oldest first. With ten or fewer, this would only repeat their total.
pub fn latest_ten(tallies: [Tally]) -> Tally? {
  claim (result is none) == (tallies.size <= 10)
  claim if result is some(sum) { is_total(sum, tallies[tallies.size - 10..]) }

  if tallies.size > 10 { total(tallies[tallies.size - 10..]) } else { none }
}

spec fn is_point_after(point: Gains, tallies: [Tally]) -> Bool {
  point.judgment == tallies.sum(tally => tally.judgment)
    and point.luck == tallies.sum(tally => tally.luck)
}

// The chart's points: zero, and then the totals after each race.
pub fn running_totals(tallies: [Tally]) -> List<Gains> {
  claim result.size == tallies.size + 1
  claim every count in 0..=tallies.size { is_point_after(result[count], tallies[..count]) }

  chart_points(tallies.map(tally => tally.gains()))
}
