// What the breeder is looking at, and the ways to change that. It knows nothing about keys.
import ./bar { Bar }
import ./camera { Camera, Viewport }
import ./cross { Chromosome, Cross }
import ./grouping { Group, Grouping }
import ./painting { Penalties }
import ./panes { Pane }

// The state is copied for each key, so the large parts are shared.
pub type App {
  pub readonly cross: Frozen<Cross>,
  pub readonly penalties: Penalties,
  bars: Frozen<List<List<Bar>>>,  // by chromosome, and then by seedling
  pub readonly grouping: Frozen<Grouping>,
  pub readonly panes: List<Pane> = [],
  pub readonly chromosome_index: Size = 0,
  pub readonly seedling: Size = 0,
  pub readonly camera: Camera = Camera {},
}

pub fn App.new(take cross: Cross, penalties: Penalties) -> App {
  bars = paint_all(cross, penalties)
  grouping = Frozen.of(Grouping.new(cross))
  var app = App { cross: Frozen.of(cross), penalties, bars: Frozen.of(bars), grouping }
  app.regroup(grouping.value)
  app
}

fn paint_all(cross: Cross, penalties: Penalties) -> List<List<Bar>> {
  cross.chromosomes.map(chromosome => chromosome.readings.map(row => bar.paint(row, penalties)))
}

pub fn App.chromosome(self) -> read Chromosome { @cross.chromosomes[@chromosome_index] }
pub fn App.bar_of(self, seedling: Size) -> read Bar { @bars.value[@chromosome_index][seedling] }

// `columns` is how many the screen has for the bars, here and below.
pub fn App.viewport(self, columns: Size) -> Viewport {
  @camera.viewport(@chromosome().markers, columns)
}

pub fn App.pan(edit self, columns: Size, distance: Int) {
  @camera.pan(@cross.chromosomes[@chromosome_index].markers, columns, distance)
}

pub fn App.step_zoom(edit self, columns: Size, step: Int) {
  @camera.step_zoom(@cross.chromosomes[@chromosome_index].markers, columns, step)
}

pub fn App.toggle_zoom(edit self, columns: Size) {
  @camera.toggle_zoom(@cross.chromosomes[@chromosome_index].markers, columns)
}

pub fn App.go_to_start(edit self) { @camera.marker = 0 }
pub fn App.go_to_end(edit self) { @camera.marker = @chromosome().markers.size - 1 }

pub fn App.step_chromosome(edit self, step: Int) {
  @chromosome_index = (@chromosome_index + step).floor_mod(@cross.chromosomes.size)
  @camera = Camera {}
}

pub fn App.next_trait(edit self) { @regroup(@grouping.next_trait(@cross.value)) }
pub fn App.next_value(edit self) { @regroup(@grouping.next_value(@cross.value)) }

fn App.regroup(edit self, take grouping: Grouping) {
  @grouping = Frozen.of(grouping)
  @arrange()
  @seedling = @panes[0].seedlings[0]
}

fn App.arrange(edit self) {
  @panes = Group.all
    .map(group => Pane { group, seedlings: @grouping.members(group) })
    .filter(pane => not pane.seedlings.is_empty())
}

// Every seedling, from the top of the first pane to the bottom of the last.
fn App.order(self) -> List<Size> { @panes.flat_map(pane => pane.seedlings) }

pub fn App.step_seedling(edit self, rows: Int) {
  order = @order()
  at = order.find(@seedling) else panic("every seedling is in a pane")
  @seedling = order[(at + rows).clamp(0, order.size - 1)]
}

// Selects the top of the next pane.
pub fn App.next_group(edit self) {
  at = @panes.find_where(pane => pane.seedlings.has(@seedling))
    else panic("every seedling is in a pane")
  @seedling = @panes[(at + 1) % @panes.size].seedlings[0]
}
