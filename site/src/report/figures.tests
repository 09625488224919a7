import ../testing/readings { tenths }

// A margin can't pass 40 lengths, and this goes well beyond that.
test "every figure reads back with its own sign and size" {
  for figure in -1000..=1000 {
    expect tenths(signed(figure)) == figure and tenths(plain(figure)) == figure.abs()
    expect signed(figure).starts_with("+") == (figure > 0)
  }
}
