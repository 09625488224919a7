import test_tabs { css, open_tab, wait }
import ./helpers { positions, pressure, vent }

with test_tabs

test "the race starts with four horses in the gate, and the odds on the buttons" {
  tab = open_tab("/")
  expect positions(tab)
    == "Kettle is in the gate. Piston is in the gate. Cinder is in the gate. Rivet is in the gate."
  expect tab.texts(css(".kettle .order b")) == ["+3", "+4", "+5", "+6", "Vent"]
  expect tab.texts(css(".kettle .odds"))
    == ["0% hiccup", "5% hiccup", "15% hiccup", "25% hiccup", "no heat"]
  expect tab.is_disabled(vent("kettle")) and tab.is_enabled(pressure("kettle", 4))
}

test "you move, the rival answers, and heat raises the odds" {
  tab = open_tab("/")
  tab.click(pressure("kettle", 1))
  expect tab.is_disabled(pressure("piston", 1))
  wait(5s)
  [yours, theirs] = tab.texts(css("[role=log] p")) else panic("there should be two lines")
  expect yours == "Kettle trots to 3."
  expect [
    ("Cinder thunders to 6.", "Left to run: you 37, Mad Jack 34"),
    ("Hic! Cinder misfires at 25%, and kicks thin air.", "Left to run: you 37, Mad Jack 40"),
  ].has((theirs, tab.texts(css(".to-run"))[0]))
  expect tab.texts(css(".kettle .odds"))
    == ["5% hiccup", "10% hiccup", "20% hiccup", "30% hiccup", "heat to 0"]
  expect tab.texts(css(".rival-horse")) == ["Cinder Heat 4", "Rivet Heat 0"]
  expect tab.is_visible("Your turn") and tab.is_enabled(vent("kettle"))
}

test "the wheel shows the odds of the button, and nothing is told until it stops" {
  tab = open_tab("/")
  tab.click(pressure("piston", 4))
  wait(500ms)
  expect tab.count(css(".slot")) == 20 and tab.count(css(".slot.red")) == 5
  expect tab.texts(css(".dial .percent")) == ["25%"]
  expect tab.count(css(".slot.landed")) == 0 and not tab.has_text(css("[role=log]"), "Piston")
  expect positions(tab).contains("Piston is in the gate.")
  wait(500ms)
  expect tab.count(css(".slot.landed")) == 1 and tab.has_text(css("[role=log]"), "Piston")
  expect tab.has_text(css("[role=log]"), "Hic!") == (tab.count(css(".slot.red.landed")) == 1)
}

test "a double click takes one turn" {
  tab = open_tab("/")
  tab.double_click(pressure("kettle", 1))
  wait(10s)
  expect tab.texts(css(".kettle .heat")).last() == some("Heat 1")
}
