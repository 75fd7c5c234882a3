// Panning and zooming. The view is centered on a cursor, which is always at a marker, so it needs
// no adjusting when the window changes size.
//
// `columns` is how many the screen has for the bars.
import ./axis { Axis }
import ./cross { Marker }

// How many more times the zoom can double once it's close.
const steps_past_close = 2

// No window is wider than this, since a row of the screen is a list.
const max_columns = 1 << 48

// At zoom 0 the whole chromosome fits the screen, and each step doubles its width.
pub data Camera { marker: Size = 0, zoom: Size = 0 }

// The screen shows the columns of `axis` from `start` on.
pub data Viewport { axis: Axis, start: Size }

pub fn Viewport.column_of(self, marker: Size) -> Int { @axis.columns[marker] - @start }

// Returns where a window begins if it's centered on `focus`, as far as the ends allow.
pub fn window_start(focus: Int, window: Size, whole: Size) -> Size {
  require window <= whole
  claim result + window <= whole
  claim if 0 <= focus < whole and window > 0 { result <= focus < result + window }

  (focus - window / 2).clamp(0, whole - window)
}

// Whether a zoom gives four columns to each marker. This is the definition that the claims use.
pub spec fn is_close(zoom: Size, markers: [Marker], columns: Size) -> Bool {
  columns << zoom >= 4 * markers.size
}

// Returns the first zoom that's close. There always is one.
pub fn close_zoom(markers: [Marker], columns: Size) -> Size {
  require 0 < columns <= max_columns
  claim never panics
  claim terminates
  claim every zoom: Size { is_close(zoom, markers, columns) == (zoom >= result) }
  claim result <= 50 and columns << result <= 1 << 52

  var zoom = 0
  while not axis.is_roomy(markers.size, columns << zoom) {
    invariant zoom <= 50 and columns << zoom <= 1 << 52
    invariant zoom == 0 or not is_close(zoom - 1, markers, columns)
    decreases 50 - zoom

    zoom += 1
  }

  zoom
}

fn max_zoom(markers: [Marker], columns: Size) -> Size {
  close_zoom(markers, columns) + steps_past_close
}

// This is less than `zoom` if the window has grown so much that the limit is lower.
pub fn Camera.shown_zoom(self, markers: [Marker], columns: Size) -> Size {
  min(@zoom, max_zoom(markers, columns))
}

pub fn Camera.viewport(self, markers: [Marker], columns: Size) -> Viewport {
  require 0 < columns <= max_columns, @marker < markers.size
  claim never panics
  claim terminates
  claim result.axis.columns.size == markers.size

  // The cursor is always on the screen.
  claim 0 <= result.column_of(@marker) < columns

  // The limit on the zoom never keeps it from being close.
  claim result.axis.is_close == is_close(@zoom, markers, columns)

  laid_out = Axis.new(markers, columns << @shown_zoom(markers, columns))
  start = window_start(laid_out.columns[@marker], columns, laid_out.width)
  Viewport { axis: laid_out, start }
}

pub fn Camera.step_zoom(edit self, markers: [Marker], columns: Size, step: Int) {
  claim @marker == old @marker

  // Zooming in doesn't stop until the zoom is close, and then it stays close.
  claim if step > 0 {
    is_close(@zoom, markers, columns)
      or (@zoom == old @zoom + step and not is_close(old @zoom, markers, columns))
  }

  @zoom = (@shown_zoom(markers, columns) + step).clamp(0, max_zoom(markers, columns))
}

// Goes straight to close zoom, or from there back to the whole chromosome.
pub fn Camera.toggle_zoom(edit self, markers: [Marker], columns: Size) {
  claim @marker == old @marker
  claim if is_close(old @zoom, markers, columns) {
    @zoom == 0
  } else {
    is_close(@zoom, markers, columns)
  }

  close = close_zoom(markers, columns)
  @zoom = if @zoom < close { close } else { 0 }
}

// Moves to the nearest marker that's at least `distance` columns away, or else to the end. A
// negative distance is to the left.
pub fn Camera.pan(edit self, markers: [Marker], columns: Size, distance: Int) {
  claim @zoom == old @zoom and @marker < markers.size

  // At close zoom, the smallest step skips no marker.
  claim if is_close(@zoom, markers, columns) and distance is -1 | 1 {
    @marker == min(max(old @marker + distance, 0), markers.size - 1)
  }

  places = @viewport(markers, columns).axis.columns
  target = places[@marker] + distance
  @marker = if distance < 0 {
    places.find_last_where(column => column <= target) else 0
  } else {
    places.find_where(column => column >= target) else (places.size - 1)
  }
}
