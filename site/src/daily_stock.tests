// A day's way to win in par could need any of them.
test "every word that the days are drawn from is still in its subject" {
  for stock in load_stocks() {
    wanted = stock.subject.words()
    expect stock.words.keys().filter(word => not wanted.has(word)) == []
  }
}
