fn batch(number: Size) -> Batch {
  Batch { arrived: Date { year: 2027, month: 1, day: 4 }, number, ticket: "T{number}" }
}

fn stock_of(lots: [(Size, Weight)]) -> Stock {
  var stock = Stock.empty()
  for (number, kg) in lots { stock.add(batch(number), kg) }
  stock
}

fn Stock.summary(self) -> Text { @lots().map(lot => "{lot.batch.ticket}={lot.kg}").join(" ") }

test "the oldest batches are drawn first, and the last is split" {
  var stock = stock_of([(10, 300), (2, 200), (1, 100)])
  expect stock.draw(150).summary() == "T1=100 T2=50"
  expect stock.summary() == "T2=150 T10=300"
  expect stock.kg == 450
}

test "drawing everything leaves nothing" {
  var stock = stock_of([(1, 100), (2, 200)])
  expect stock.draw(300).summary() == "T1=100 T2=200"
  expect stock.lots() == []
}

test "older material that's added goes ahead of newer, and a split batch joins up again" {
  var stock = stock_of([(2, 50), (3, 300)])
  stock.absorb(stock_of([(1, 100), (2, 150)]))
  expect stock.summary() == "T1=100 T2=200 T3=300"
  expect stock.kg == 600
}
