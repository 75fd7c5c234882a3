const markers =
  List.filled_by(101, at => Marker { name: "m", position: F64(at), recorded_position: "{at}" })

test "the zoom stops at the whole chromosome, and a little past close" {
  var camera = Camera {}
  camera.step_zoom(markers, 51, -1)
  expect camera.zoom == 0
  camera.toggle_zoom(markers, 51)
  expect camera.zoom == 3 and camera.viewport(markers, 51).axis.is_close
  camera.step_zoom(markers, 51, 9)
  expect camera.zoom == 5 and camera.shown_zoom(markers, 500) == 2
  camera.toggle_zoom(markers, 51)
  expect camera.zoom == 0
}

test "a step goes to the next column that has a marker, and stops at the ends" {
  var camera = Camera {}
  camera.pan(markers, 11, -1)
  expect camera.marker == 0
  camera.pan(markers, 11, 1)
  expect camera.marker == 5
  camera.pan(markers, 11, 50)
  expect camera.marker == 100
  camera.pan(markers, 11, -1)
  expect camera.marker == 94
}

test "the view is centered on the cursor, but doesn't go past an end" {
  expect Camera { marker: 50, zoom: 2 }.viewport(markers, 40).column_of(50) == 20
  expect Camera { marker: 0, zoom: 2 }.viewport(markers, 40).column_of(0) == 0
  expect Camera { marker: 100, zoom: 2 }.viewport(markers, 40).column_of(100) == 39
}

test "+ and z both reach close zoom, for few or many markers, in a narrow or a wide window" {
  (count, columns) = (each(1, 2, 20, 21, 5000), each(1, 2, 80, 30_000))
  many = List.filled(count, markers[0])
  var stepped = Camera { marker: count - 1 }, toggled = Camera { marker: count - 1 }
  for _ in 0..15 { stepped.step_zoom(many, columns, 1) }
  toggled.toggle_zoom(many, columns)
  expect stepped.viewport(many, columns).axis.is_close
  expect toggled.viewport(many, columns).axis.is_close
}
