import ./helpers { span }

test "a series goes from a slot through each kind of placement" {
  var layout = Layout.new()
  expect layout.append(30, :start_run(span(64, 32)))
    == Transfer { source: [], target: [span(64, 30)] }
  expect layout.append(2, :fits) == Transfer { source: [], target: [span(94, 2)] }
  expect layout.append(1, :relocate(span(256, 256)))
    == Transfer { source: [span(64, 32)], target: [span(256, 33)] }
  expect layout.append(300, :extend(256)) == Transfer { source: [], target: [span(289, 300)] }
  expect layout.append(200, :start_run(span(1024, 256)))
    == Transfer { source: [], target: [span(589, 179), span(1024, 21)] }
  expect layout.count() == 533 and layout.room() == 235
  expect layout.append(300, :relocate(span(2048, 1024)))
    == Transfer { source: [span(256, 512), span(1024, 21)], target: [span(2048, 833)] }
  expect layout.runs == [Run { start: 2048, size: 1024, used: 833 }]
}

test "a full run gets no empty write when another is started" {
  var layout = Layout.new()
  _ = layout.append(256, :start_run(span(0, 256)))
  expect layout.append(1, :start_run(span(512, 256))).target == [span(512, 1)]
}
