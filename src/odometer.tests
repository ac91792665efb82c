import ./pinning { Chamber }

fn combinations_of(chambers: [List<Depth>]) -> Text {
  var visited = List<Text>()
  pinning = Pinning { chambers: chambers.map(depths => Chamber { depths }) }
  each_combination(pinning, cuts => visited.push(cuts.map(cut => "{cut}").join("")))
  visited.join(" ")
}

test "every combination comes once, in order" {
  expect combinations_of([[4]]) == "4"
  expect combinations_of([[1], [2], [3]]) == "123"
  expect combinations_of([[1, 3], [5], [0, 2, 9]]) == "150 152 159 350 352 359"
}
