type Small = Int where 0 <= it < 12

test "an overlay finds just the blocks that have a number" (pairs: List<(Small, Small)>) {
  layers = List.filled_by(pairs.size, at => {
    (start, count) = pairs[at]
    (Block { start, end: start + count }, at)
  })

  overlay = Overlay.of(layers)
  for number in -1..25 {
    covering = layers.filter(((block, _)) => block.has(number)).map(((_, at)) => at)
    expect overlay.at(number) == covering

    edge = overlay.edge_after(number)
    expect edge > number
    for later in number..min(edge, 25) { expect overlay.at(later) == covering }
  }
}
