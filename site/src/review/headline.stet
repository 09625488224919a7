// The words at the top of the review.
import ../report/figures { plain }
import ../rules/move { Side }
import ../rules/review { Ledger }
import ../rules/search { Tenths }
import ../rules/verdict { Cause, verdict }

// Whether Unforeseen did more for the winner than judgment did, and more than luck did.
spec fn is_mostly_unforeseen(ledger: Ledger) -> Bool {
  (judgment, luck) = (ledger.judgment(), ledger.luck())
  rest = ledger.margin - judgment - luck
  if ledger.margin > 0 { rest > max(judgment, luck) } else { rest < min(judgment, luck) }
}

pub fn headline(ledger: Ledger) -> Str {
  // A race can't end in a tie, as `the_first_side_home_wins` proves.
  require ledger.margin != 0

  spec margin = ledger.margin
  spec judgment = ledger.judgment()
  spec luck = ledger.luck()

  // No headline says anything that the account below it contradicts.
  claim (result == "The stewards are baffled") == is_mostly_unforeseen(ledger)
  claim match result {
    "Won in spite of the wheel" => margin > 0 and luck < 0 < judgment
    "Won on merit" => margin > 0 and judgment > 0 and judgment >= luck >= 0
    "The wheel won it for you" => margin > 0 and judgment < 0 < luck
    "More lucky than clever" => margin > 0 and luck > judgment >= 0
    "Lucky, but outridden" => margin <= 0 and judgment < 0 < luck
    "Outridden" => margin <= 0 and judgment < 0 and judgment <= luck <= 0
    "Robbed by the wheel" => margin <= 0 and luck < 0 < judgment
    "Mostly bad luck" => margin <= 0 and luck < judgment <= 0
    "The stewards are baffled" =>
      (margin > 0) == (ledger.unforeseen() > 0) and ledger.unforeseen() != 0
    else => false
  }

  found = verdict(ledger)
  title(found.winner, found.cause, found.was_opposed)
}

table title(winner: Side, cause: Cause, was_opposed: Bool) -> Str {
  :you   | :judgment   | true  => "Won in spite of the wheel"
  :you   | :judgment   | false => "Won on merit"
  :you   | :luck       | true  => "The wheel won it for you"
  :you   | :luck       | false => "More lucky than clever"
  :rival | :judgment   | true  => "Lucky, but outridden"
  :rival | :judgment   | false => "Outridden"
  :rival | :luck       | true  => "Robbed by the wheel"
  :rival | :luck       | false => "Mostly bad luck"
  _      | :unforeseen | _     => "The stewards are baffled"
}

// Which way a figure went, and how far.
spec fn in_words(tenths: Int) -> [u8] {
  if tenths > 0 {
    "gained {tenths / 10}.{tenths % 10} lengths".bytes
  } else if tenths < 0 {
    "lost {-tenths / 10}.{-tenths % 10} lengths".bytes
  } else {
    "broke even".bytes
  }
}

spec fn both_in_words(ledger: Ledger) -> [u8] {
  "You ".bytes
    + in_words(ledger.judgment())
    + " through judgment, and ".bytes
    + in_words(ledger.luck())
    + " through luck.".bytes
}

// This is the whole summary of a race that was given up.
pub fn judgment_and_luck(ledger: Ledger) -> Text {
  claim result.bytes == both_in_words(ledger)

  "You {change(ledger.judgment())} through judgment, and {change(ledger.luck())} through luck."
}

pub fn summary(ledger: Ledger) -> Text {
  spec judgment = ledger.judgment()
  spec luck = ledger.luck()
  spec opening = both_in_words(ledger)
  claim result.bytes
    == if is_mostly_unforeseen(ledger) {
      opening
        + " You ".bytes
        + in_words(ledger.margin - judgment - luck)
        + " that they did not foresee.".bytes
    } else {
      opening
    }

  explained = judgment_and_luck(ledger)
  if verdict(ledger).cause != :unforeseen { return explained }
  "{explained} You {change(ledger.unforeseen())} that they did not foresee."
}

fn change(tenths: Tenths) -> Text {
  if tenths == 0 { return "broke even" }
  "{if tenths > 0 { "gained" } else { "lost" }} {plain(tenths)} lengths"
}
