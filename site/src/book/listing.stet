// The form book's races, in order.
import ./entry { Entry, Volume }
import ./tally { Tally }
import ../rules/field { Field }
import ../rules/rival { Rival }

pub type Ending = won(lengths: Int) | lost(lengths: Int) | gave_up

fn ending_of(field: Field) -> Ending {
  claim match result {
    :won(lengths) => field.remaining(:you) == 0 and lengths == field.remaining(:rival)
    :lost(lengths) => field.remaining(:rival) == 0 and lengths == field.remaining(:you)
    :gave_up => field.remaining(:you) > 0 and field.remaining(:rival) > 0
  }

  match field.winner() {
    some(:you) => :won(field.lead(:you))
    some(:rival) => :lost(field.lead(:rival))
    none => :gave_up
  }
}

// It has no tally until the stewards have finished with the race.
pub data Line { key: Text, ended: Moment, rival: Rival, ending: Ending, tally: Tally? }

fn line_for(key: Str, stored: Entry) -> Line? {
  claim if stored.race() returns read { (result is none) == (read is none) }
  claim if result is some(line) {
    line.key == key and line.rival == stored.rival and line.ended == stored.ended
  }

  // Its result and its figures are those of its own turns.
  claim if result is some(line) and stored.race() returns some(race) {
    line.ending == ending_of(race.field) and match stored.findings {
      some(findings) => if findings.tally_for(race) returns kept { line.tally == kept }
      none => line.tally is none
    }
  }

  race = try stored.race()
  tally = stored.findings?.tally_for(race)
  Line { key, ended: stored.ended, rival: stored.rival, ending: ending_of(race.field), tally }
}

pub data Numbered { number: Int, line: Line }

spec fn is_line_of(entries: Map<Text, Entry>, volume: Volume, line: Line) -> Bool {
  entries.get(line.key) is some(stored)
    and stored.volume >= volume
    and if line_for(line.key, stored) returns own { own == some(line) }
}

// Oldest first. Keys settle a tie, so that every tab has the same order.
pub fn lines(entries: Map<Text, Entry>, volume: Volume) -> List<Numbered> {
  // Each entry that can be read, and hasn't been cleared, has exactly one line, and that's its own.
  claim every key, stored in entries {
    if stored.volume >= volume and line_for(key, stored) returns some(line) {
      result.any(race => race.line == line)
    }
  }

  claim every race in result { is_line_of(entries, volume, race.line) }

  claim every later in 0..result.size {
    every earlier in 0..later {
      result[earlier].line.key != result[later].line.key
        and result[earlier].line.ended <= result[later].line.ended
    }
  }

  claim every i, race in result { race.number == i + 1 }

  var found = List<Line>()
  for key, stored in entries {
    invariant every done, earlier in entries {
      if not _rest.has(done)
          and earlier.volume >= volume
          and line_for(done, earlier) returns some(line) {
        found.has(line)
      }
    }

    invariant every line in found {
      not _rest.has(line.key) and is_line_of(entries, volume, line)
    }

    invariant every later in 0..found.size {
      every earlier in 0..later { found[earlier].key != found[later].key }
    }

    if stored.is_cleared(volume) { continue }
    if line_for(key, stored) is some(line) { found.push(line) }
  }

  found.sort_by(line => (line.ended, line.key[..]))
  List.filled_by(found.size, i => Numbered { number: i + 1, line: found[i] })
}

// With no rival, it's all of them.
pub fn against(races: [Numbered], rival: Rival?) -> List<Numbered> {
  claim match rival {
    some(chosen) => result == races.filter(race => race.line.rival == chosen)
    none => result == races
  }

  races.filter(race => rival is none or rival == some(race.line.rival))
}

pub fn tallies(races: [Numbered]) -> List<Tally> {
  claim result.map(tally => some(tally))
    == races.map(race => race.line.tally).filter(tally => tally is not none)

  races.filter_map(race => race.line.tally)
}
