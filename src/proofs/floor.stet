// The induction behind `tiles_add_up`, which takes off one tray at a time.
part of floor

proof fn adds_up_to(db: State, id: Text, shown: [Tile], stages: [Stage], top: Int) {
  require top >= 0
  require every i in 0..shown.size {
    every j in i + 1..shown.size { shown[i].number < shown[j].number }
  }

  require every tile in shown {
    1 <= tile.number <= top and parts_at(db, id, tile.number, stages) == tile.parts
  }

  require every number in 1..=top {
    parts_at(db, id, number, stages) == 0 or shown.any(tile => tile.number == number)
  }

  claim shown.sum(tile => Int(tile.parts))
    == range_list(1, top + 1).sum(number => parts_at(db, id, number, stages))

  if top > 0 {
    adds_up_to(
      db,
      id,
      if shown.last()?.number == top { shown[..shown.size - 1] } else { shown },
      stages,
      top - 1,
    )
  }
}
