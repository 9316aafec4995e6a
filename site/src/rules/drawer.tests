import ./fixtures { strait }

fn named(number: Int) -> Chart { Chart { ..strait(), name: "{number}" } }

test "a full drawer drops the chart that has gone unused the longest" {
  var drawer = Drawer { opened: strait() }
  for number in 1..=10 { expect drawer.swap(named(number), strait()).is_empty() }
  expect drawer.swap(named(11), named(1)) == [named(2)]
  expect drawer.charts.map(it => it.name).join(" ") == "1 11 10 9 8 7 6 5 4 3"
}
