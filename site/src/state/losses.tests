import ../rules/fixtures { block, hazard, strait }

test "a chart's name is made out of its damaged text, whatever the name is" (name: Text) {
  sea = Chart { ..strait(), name, hazards: [hazard("Rift", :fault, block(60, 0, 60, 0))] }
  text = json.encode(sea)
  expect chart_names(text.replace(`"depths":[-50,`, `"depths":[`)) == [name]
  expect chart_names(text[..text.size - 2000]) == [name]
}

test chart_names {
  ""                         => []
  `{"name":"Mi`              => []
  `{"name":7,"depths":[`     => []
  `{"name":"Mine"`           => ["Mine"]
  `{"name": "A \"B\"", "dep` => [`A "B"`]
}
