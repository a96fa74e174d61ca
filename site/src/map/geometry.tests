fn row() -> Map<Id, Point> {
  Map.of([0, 1, 2], i => (i, Point { x: F64(i) * 260.0, y: 0.0 }))
}

test "an arrow between neighbors runs straight from edge to edge" {
  curve = route(row(), [Link { from: 0, to: 1 }])[0]
  expect curve.path() == "M61 0 Q130 0 199 0"
  expect curve.head_path() == "M199 0 L188 -5 L188 5 Z"
}

test "an arrow goes round a card that's in its way" {
  curve = route(row(), [Link { from: 0, to: 2 }])[0]
  for i in 0..=100 { expect not curve.at(F64(i) / 100.0).is_on_card(row()[1]) }
}

test "arrows between the same screens keep their labels apart" {
  link = Link { from: 0, to: each(0, 1) }
  labels = route(row(), [link, link, link]).map(curve => curve.middle())
  for (a, b) in [(0, 1), (0, 2), (1, 2)] { expect not labels[a].is_near(labels[b], 100.0, 30.0) }
}

test "labels stay apart even where a wall of cards can't be avoided" {
  var cards = row()
  for i in 3..12 { cards[i] = Point { x: 130.0, y: F64(i - 7) * 130.0 } }
  curves = route(cards, [Link { from: 0, to: 2 }, Link { from: 2, to: 0 }])
  expect not curves[0].middle().is_near(curves[1].middle(), 100.0, 30.0)
}
