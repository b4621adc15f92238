fn wedge(first: Degrees, last: Degrees) -> Zone { Zone { near: 4, far: 9, first, last } }

test "an angle is added to the reference, and comes round at north" {
  expect compass_bearing(40, 50) == 90
  expect compass_bearing(350, 25.5) == 15.5
  expect compass_bearing(359.9, 0.1) == 0
  expect compass_bearing(360, 360) == 0
}

test "a zone covers its inside and its edges, and nothing beyond them" {
  zone = wedge(80, 120)
  expect zone.covers(each(4, 6, 9), each(80, 100, 120))
  expect not zone.covers(each(0, 3.99, 9.01), 100)
  expect not zone.covers(6, each(0, 79.99, 120.01, 280))
}

test "a zone can wrap past north" {
  zone = wedge(340, 20)
  expect zone.covers(6, each(340, 359.99, 0, 0.01, 20))
  expect not zone.covers(6, each(20.01, 180, 339.99))
}

test "north is an edge whether it's written as 0 or as 360" {
  zone = each(wedge(340, 360), wedge(340, 0), wedge(0, 20), wedge(360, 20))
  expect zone.covers(6, 0)
  expect not zone.covers(6, 180)
}

test "0 to 360 is a whole ring" { expect wedge(0, 360).covers(6, each(0, 180, 359.99)) }

test "the center marker touches a zone that reaches it, at any bearing" {
  expect Zone { near: 0, far: 3, first: 80, last: 120 }.covers(0, each(0, 100, 270))
}

expect [short(0), short(5.5), short(0.05), short(100)] == ["0", "5.5", "0.05", "100"]

test "every number of degrees is written exactly" {
  for units in 0..=36_000 {
    expect Number.read(short(Number.units(units))) == Number.units(units)
  }
}
