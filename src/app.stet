// What the breeder is looking at, and the ways to change that. It knows nothing about keys.
import ./axis { Axis }
import ./bar { Bar }
import ./cross { Chromosome, Cross }
import ./painting { Penalties }

// The state is copied for each key, so the large parts are shared.
pub type App {
  pub readonly cross: Frozen<Cross>,
  pub readonly penalties: Penalties,
  bars: Frozen<List<List<Bar>>>,  // by chromosome, and then by seedling
  pub readonly chromosome_index: Size = 0,
  pub readonly seedling: Size = 0,
}

pub fn App.new(take cross: Cross, penalties: Penalties) -> App {
  bars = paint_all(cross, penalties)
  App { cross: Frozen.of(cross), penalties, bars: Frozen.of(bars) }
}

fn paint_all(cross: Cross, penalties: Penalties) -> List<List<Bar>> {
  cross.chromosomes.map(chromosome => chromosome.readings.map(row => bar.paint(row, penalties)))
}

pub fn App.chromosome(self) -> read Chromosome { @cross.chromosomes[@chromosome_index] }
pub fn App.bar_of(self, seedling: Size) -> read Bar { @bars.value[@chromosome_index][seedling] }

// `columns` is how many the screen has for the bars, here and below.
pub fn App.axis(self, columns: Size) -> Axis { Axis.new(@chromosome().markers, columns) }

pub fn App.step_chromosome(edit self, step: Int) {
  @chromosome_index = (@chromosome_index + step).floor_mod(@cross.chromosomes.size)
}

pub fn App.step_seedling(edit self, rows: Int) {
  @seedling = (@seedling + rows).clamp(0, @cross.seedlings.size - 1)
}
