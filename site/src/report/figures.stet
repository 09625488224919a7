// How the review and the form book write their numbers.
import ../rules/search { Tenths }

pub fn plain(tenths: Tenths) -> Text { "{tenths.abs() / 10}.{tenths.abs() % 10}" }

pub fn signed(tenths: Tenths) -> Text {
  "{if tenths > 0 { "+" } else if tenths < 0 { "−" } else { "" }}{plain(tenths)}"
}

pub fn two_places(hundredths: Int) -> Text {
  require hundredths >= 0

  "{hundredths / 100}.{(hundredths % 100).zero_pad(2)}"
}

expect [0, 7, 80, 1234].map(two_places) == ["0.00", "0.07", "0.80", "12.34"]
expect [123, 0, -4, -10].map(signed) == ["+12.3", "0.0", "−0.4", "−1.0"]
