import graph

test "a passage joins neighbors on the grid, and is the only one that way from either end" {
  for passage in passages {
    for near in [passage.from, passage.to] {
      direction = passage.direction_from(near)
      far = passage.far_end(near)
      expect (far.column, far.row)
        == (near.column + direction.east_by, near.row + direction.south_by)
      expect near.passage(direction) == passage
    }
  }
}

test "no two chambers share a place on the grid" {
  expect Set.of(Chamber.all.map(chamber => (chamber.column, chamber.row))).size == Chamber.all.size
}

test "every chamber can be reached from the Basin" {
  reached = graph.reachable([Chamber.basin], near => {
    Direction.all.filter_map(direction => near.passage(direction)).map(way => way.far_end(near))
  })

  expect reached.size == Chamber.all.size
}
