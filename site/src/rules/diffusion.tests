// One plane, with 4 m of still air to the outside at 600 Pa, and 1 m to the room at 1200 Pa.
fn middle(saturation: F64, water: F64) -> Settled {
  planes = [
    Plane { depth: 0.0, saturation: 600.0, water: 0.0 },
    Plane { depth: 4.0, saturation, water },
    Plane { depth: 5.0, saturation: 1200.0, water: 0.0 },
  ]
  settle(planes, 30)[1]
}

test "vapor passes straight through a warm plane" {
  expect middle(2000.0, 0.0) == Settled { vapor: 1080.0, water: 0.0 }
}

// Thirty days pass 0.5184 g for each pascal per meter.
test "a cold plane keeps the difference between what arrives and what leaves" {
  expect middle(800.0, 0.0).water.is_near((400.0 - 50.0) * 0.5184, 1e-9)
}

test "a wet plane dries both ways, and stops at nothing" {
  expect middle(1400.0, 500.0).water.is_near(500.0 - (200.0 + 200.0) * 0.5184, 1e-9)
  expect middle(1400.0, 100.0).water == 0.0
}

// Between them, these three laws have only one solution.
test "no water is lost or made, none lies in dry air, and no air is past saturation" (
  drawn: List<(u8, u8, u8)>,
) {
  var planes: List<Plane> = [Plane { depth: 0.0, saturation: 600.0, water: 0.0 }], depth = 0.0
  for (step, warmth, water) in drawn {
    depth += 0.01 + F64(step) / 20.0
    planes.push(Plane { depth, saturation: 500.0 + F64(warmth) * 6.0, water: F64(water) })
  }

  planes.push(Plane { depth: depth + 0.01, saturation: 1300.0, water: 0.0 })
  settled = settle(planes, 30)
  expect settled.size == planes.size
  expect settled[0].vapor == 600.0 and settled[planes.size - 1].vapor == 1300.0
  for i in 1..planes.size - 1 {
    here = settled[i]
    arrives = (settled[i + 1].vapor - here.vapor) / (planes[i + 1].depth - planes[i].depth)
    leaves = (here.vapor - settled[i - 1].vapor) / (planes[i].depth - planes[i - 1].depth)
    expect here.water.is_near(planes[i].water + (arrives - leaves) * 0.5184, 0.001)
    expect here.water >= 0.0 and here.vapor <= planes[i].saturation + 0.001
    expect here.water == 0.0 or here.vapor == planes[i].saturation
  }
}
