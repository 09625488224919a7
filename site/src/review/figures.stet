// How the review writes its numbers.
import ../rules/search { Tenths }

pub fn plain(tenths: Tenths) -> Text { "{tenths.abs() / 10}.{tenths.abs() % 10}" }

pub fn signed(tenths: Tenths) -> Text {
  "{if tenths > 0 { "+" } else if tenths < 0 { "−" } else { "" }}{plain(tenths)}"
}

expect [123, 0, -4, -10].map(signed) == ["+12.3", "0.0", "−0.4", "−1.0"]
