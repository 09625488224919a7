// The race that's on the track: the practice if there is one, and otherwise the tab's own.
import ./own_practice
import ./own_race

pub live saved = own_practice.saved?.race else own_race.saved
pub live race = @saved.replay()
pub live rival = @saved.rival
