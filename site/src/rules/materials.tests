import ./model

test "every material's figures are the model's" {
  material = each(Material.all)
  expect (material.conductivity, material.vapor_factor, material.soak) == model.figures(material)
}
