// The form book's races, in order.
import ./entry { Entry, Volume }
import ./tally { Tally }
import ../rules/field { Field }
import ../rules/rival { Rival }

pub type Ending = won(lengths: Int) | lost(lengths: Int) | gave_up

fn ending_of(field: Field) -> Ending {
  match field.winner() {
    some(:you) => :won(field.lead(:you))
    some(:rival) => :lost(field.lead(:rival))
    none => :gave_up
  }
}

// It has no tally until the stewards have finished with the race.
pub data Line { key: Text, ended: Moment, rival: Rival, ending: Ending, tally: Tally? }

fn line_for(key: Str, stored: Entry) -> Line? {
  race = try stored.race()
  tally = stored.findings?.tally_for(race)
  Line { key, ended: stored.ended, rival: stored.rival, ending: ending_of(race.field), tally }
}

pub data Numbered { number: Int, line: Line }

// Oldest first. Keys settle a tie, so that every tab has the same order.
pub fn lines(entries: Map<Text, Entry>, volume: Volume) -> List<Numbered> {
  var found = List<Line>()
  for key, stored in entries {
    if stored.is_cleared(volume) { continue }
    if line_for(key, stored) is some(line) { found.push(line) }
  }

  found.sort_by(line => (line.ended, line.key[..]))
  List.filled_by(found.size, i => Numbered { number: i + 1, line: found[i] })
}

// With no rival, it's all of them.
pub fn against(races: [Numbered], rival: Rival?) -> List<Numbered> {
  races.filter(race => rival is none or rival == some(race.line.rival))
}

pub fn tallies(races: [Numbered]) -> List<Tally> { races.filter_map(race => race.line.tally) }
