import test_tabs { BrowserTab, css }

// Where the picture says that the horses are.
pub fn positions(tab: BrowserTab) -> Text { tab.name_of(css(".stage > svg")) }

pub fn pressure(horse: Str, level: Int) -> Text { css(".{horse} .order:nth-child({level})") }

pub fn vent(horse: Str) -> Text { css(".{horse} .order:last-child") }
