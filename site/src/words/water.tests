test "a place is named by the layers that meet there" {
  layers = [Layer { material: :granite, mm: 400 }, Layer { material: :cork, mm: 40 }]
  expect [0, 399, 400, 401, 440].map(mm => describe_place(layers, mm)) == [
    "on the outer face", "inside the granite", "between the granite and the cork",
    "inside the cork", "on the room's face",
  ]
}
