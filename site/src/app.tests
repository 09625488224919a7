import test_tabs { css, open_tab, wait }
import ./helpers { positions, pressure, vent }

with test_tabs

test "the race starts with four horses in the gate, and the odds on the buttons" {
  tab = open_tab("/")
  expect positions(tab)
    == "Kettle is in the gate. Piston is in the gate. Cinder is in the gate. Rivet is in the gate."
  expect tab.texts(css(".kettle .order b")) == ["+3", "+4", "+5", "+6", "Vent"]
  expect tab.texts(css(".kettle .odds"))
    == ["0% hiccup", "5% hiccup", "15% hiccup", "25% hiccup", "no heat"]
  expect tab.is_disabled(vent("kettle")) and tab.is_enabled(pressure("kettle", 4))
}

test "you move, the rival answers, and heat raises the odds" {
  tab = open_tab("/")
  tab.click(pressure("kettle", 1))
  expect tab.is_disabled(pressure("piston", 1))
  wait(5s)
  [yours, theirs] = tab.texts(css("[role=log] p")) else panic("there should be two lines")
  expect yours == "Kettle trots to 3."
  if theirs == "Cinder thunders to 6." {
    expect tab.texts(css(".to-run")) == ["Left to run: you 37, Mad Jack 34"]
  } else {
    expect theirs == "Hic! Cinder misfires at 25%, and kicks thin air."
    expect tab.texts(css(".to-run")) == ["Left to run: you 37, Mad Jack 40"]
  }

  expect tab.texts(css(".kettle .odds"))
    == ["5% hiccup", "10% hiccup", "20% hiccup", "30% hiccup", "heat to 0"]
  expect tab.texts(css(".rival-horse")) == ["Cinder Heat 4", "Rivet Heat 0"]
  expect tab.is_visible("Your turn") and tab.is_enabled(vent("kettle"))
}
