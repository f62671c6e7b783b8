fn burst(sender: RadioId, start: Int, end: Int) -> Transmission {
  Transmission { sender, kind: :data, start, end }
}

test "hidden rivals collide only at the neighbor that they share" {
  var air = Air.new([[1], [0, 2], [1, 3], [2]])
  air.begin(burst(0, 0, 10))
  air.begin(burst(2, 9, 20))
  expect air.finish(0) == [Reception { listener: 1, spoiled_by: burst(2, 9, 20) }]
  expect air.finish(2) == [
    Reception { listener: 1, spoiled_by: burst(0, 0, 10) },
    Reception { listener: 3, spoiled_by: none },
  ]
}

type Small = Int where 0 <= it < 5

test "a reception is spoiled just when a search of every pair finds an overlap" (
  links: List<(Small, Small)>,
  bursts: List<(Small, Small, Small)>,
) {
  var neighbors = List.filled(5, List<RadioId>())
  for (a, b) in links {
    if a == b { continue }
    neighbors[a].push_unique(b)
    neighbors[b].push_unique(a)
  }

  var all = List<Transmission>(), free_at = [0; 5]
  for (sender, wait, length) in bursts {
    start = free_at[sender] + wait
    free_at[sender] = start + 1 + length
    all.push(burst(sender, start, free_at[sender]))
  }

  var air = Air.new(neighbors)
  for now in 0..=10 * bursts.size {
    for sent in all.filter(each => each.end == now) {
      receptions = air.finish(sent.sender)
      expect receptions.map(reception => reception.listener) == neighbors[sent.sender]
      for Reception { listener, spoiled_by } in receptions {
        culprits = all.filter(
          other => other != sent
            and other.start < sent.end
            and sent.start < other.end
            and (other.sender == listener or neighbors[listener].has(other.sender))
        )
        expect if spoiled_by is some(culprit) { culprits.has(culprit) } else { culprits.is_empty() }
      }
    }

    for sent in all.filter(each => each.start == now) { air.begin(sent) }
  }
}
