import test_tabs { css, open_tab }

with test_tabs

test "the race starts with four horses in the gate" {
  tab = open_tab("/")
  expect tab.count(css("[data-horse]")) == 4
  expect tab.name_of(css("main svg"))
    == "Kettle is in the gate. Piston is in the gate. Cinder is in the gate. Rivet is in the gate."
}
