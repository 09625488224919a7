import ../testing/fields { decide, stride }

test "at 25%, the first five slots are hiccups" {
  decision = decide(Field(), stride(:kettle, 4))
  expect Turn { decision, slot: 4 }.outcome().horse(:kettle).at == 0
  expect Turn { decision, slot: 5 }.outcome().horse(:kettle).at == 6
}
