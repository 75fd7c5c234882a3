// What the breeder is looking at, and the ways to change that. It knows nothing about keys.
import ./analysis { Analysis }
import ./bar
import ./camera { Camera, Viewport }
import ./cross { Chromosome, Cross }
import ./grouping { Grouping }
import ./listing { Listing }
import ./outer { Slack }
import ./painting { Penalties, Penalty }
import ./region { Region, Role }

pub type App {
  pub readonly analysis: Analysis,
  pub readonly region_index: Size = 0,  // among those that tie on this chromosome
  picked: Region? = none,               // the one of those that the breeder last went to
  pub listing: Listing = Listing.new(),
  pub readonly camera: Camera = Camera {},
  pub shows_help: Bool = false,
  pub notice: Text? = none,  // what came of the last key, if the screen wouldn't show it otherwise
}

pub fn App.new(take cross: Cross, penalties: Penalties, slack: Slack = outer.usual_slack) -> App {
  claim result.analysis.penalties == penalties and result.analysis.slack == slack
  claim every markers in result.analysis.is_aside.value { not markers.has(true) }

  var app = App { analysis: Analysis.new(cross, penalties, slack) }
  app.open_leader()
  app
}

pub fn App.chromosome(self) -> read Chromosome { @analysis.chromosome() }

pub fn App.region(self) -> Region? {
  claim (result is not none)
    == (@analysis.finding().matches() is some(found) and not found.regions.is_empty())
  claim if result is some(best) {
    @analysis.finding().location() is some(found) and found.matches.regions.has(best)
  }

  (try @analysis.finding().location()).matches.regions[@region_index]
}

pub fn App.role_of(self, seedling: Size) -> Role {
  // A seedling is marked for its own readings on this chromosome, and its own group.
  spec own_bar = bar.paint(@analysis.readings_in_use(seedling), @analysis.penalties)
  claim if @region() is some(shown) {
    result == shown.role_of(own_bar, @analysis.grouping.groups[seedling])
  }

  best = @region() else return Role {}
  best.role_of(@analysis.bar_of(seedling), @analysis.grouping.groups[seedling])
}

pub fn App.seedlings_with(self, has_role: fn(Role) -> Bool) -> List<Size> {
  @listing.order().filter(seedling => has_role(@role_of(seedling)))
}

// `columns` is how many the screen has for the bars, here and below.
pub fn App.viewport(self, columns: Size) -> Viewport {
  @camera.viewport(@chromosome().markers, columns)
}

pub fn App.pan(edit self, columns: Size, distance: Int) {
  @camera.pan(@analysis.chromosome().markers, columns, distance)
}

pub fn App.step_zoom(edit self, columns: Size, step: Int) {
  @camera.step_zoom(@analysis.chromosome().markers, columns, step)
}

pub fn App.toggle_zoom(edit self, columns: Size) {
  @camera.toggle_zoom(@analysis.chromosome().markers, columns)
}

pub fn App.go_to_start(edit self) { @camera.marker = 0 }
pub fn App.go_to_end(edit self) { @camera.marker = @chromosome().markers.size - 1 }

pub fn App.step_chromosome(edit self, step: Int) {
  @open_chromosome((@analysis.chromosome_index + step).floor_mod(@analysis.cross.chromosomes.size))
}

fn App.open_chromosome(edit self, index: Size) {
  @analysis.apply(:chromosome(index))
  @camera = Camera {}
  @picked = none
  @choose_region(0)
}

fn App.choose_region(edit self, index: Size) {
  @region_index = index
  @arrange()
  if @region() is some(best) {
    @camera.marker = (best.left_marker() + best.right_marker()) / 2
  }
}

// Paints everything again, and leaves the view where it is so that the change can be seen. It does
// nothing if a penalty would go out of range.
pub fn App.step_penalties(edit self, switch: Int, error: Int) {
  penalties = Penalties {
    switch: Penalty.of(@analysis.penalties.switch + switch) else return,
    error: Penalty.of(@analysis.penalties.error + error) else return,
  }

  @analysis.apply(:penalties(penalties))
  @picked = none
  @region_index = 0
  @arrange()
}

// It does nothing if the slack would go out of range.
pub fn App.step_slack(edit self, step: Int) {
  // It changes no bar or region, and moves neither the view nor the selection.
  claim identical(self, App { ..old self, analysis: @analysis, listing: @listing })
  claim @analysis.differs_only_by_slack(old @analysis)
  claim @listing.selected == old @listing.selected and @listing.anchor == old @listing.anchor

  slack = Slack.of(@analysis.slack + step) else return
  @analysis.apply(:slack(slack))
  @arrange()
}

// Whether the table, the settings, the open chromosome, the view and the selection are as they
// were.
spec fn App.differs_only_by_aside(self, before: App) -> Bool {
  @analysis.differs_only_by_aside(before.analysis)
    and @camera == before.camera
    and @listing.selected == before.listing.selected
    and @listing.anchor == before.listing.anchor
}

// Sets aside the marker at the cursor, or takes it back.
pub fn App.toggle_aside(edit self) {
  claim @differs_only_by_aside(old self)

  // That marker changes, and no other on any chromosome.
  claim every at, markers in old @analysis.is_aside.value {
    every marker, was_aside in markers {
      (@analysis.is_aside.value[at][marker] != was_aside)
        == (at == @analysis.chromosome_index and marker == @camera.marker)
    }
  }

  var is_aside = copy @analysis.aside_here()
  is_aside[@camera.marker] = not is_aside[@camera.marker]
  @set_aside(@analysis.chromosome_index, is_aside)
}

// Takes back the markers that are aside, on every chromosome.
pub fn App.take_all_back(edit self) {
  claim @differs_only_by_aside(old self)
  claim every markers in @analysis.is_aside.value { not markers.has(true) }

  for at in 0..@analysis.is_aside.value.size {
    if @analysis.is_aside.value[at].has(true) {
      @set_aside(at, List.filled(@analysis.is_aside.value[at].size, false))
    }
  }
}

// Paints one chromosome again, and leaves the view where it is so that the change can be seen.
fn App.set_aside(edit self, chromosome: Size, take is_aside: List<Bool>) {
  @analysis.apply(:aside(chromosome, is_aside))
  @region_index = @find_picked() else 0
  @arrange()
}

// Finds what has become of the region that the breeder picked. One that's gone for now isn't
// forgotten, since it comes back with the marker that was set aside.
fn App.find_picked(self) -> Size? {
  picked = try @picked
  (try @analysis.finding().location()).matches.regions.find_where(
    tied => tied.ancestor == picked.ancestor
      and tied.first <= picked.last
      and picked.first <= tied.last
  )
}

pub fn App.next_trait(edit self) {
  @regroup(@analysis.grouping.next_trait(@analysis.cross.value))
}

pub fn App.next_value(edit self) {
  @regroup(@analysis.grouping.next_value(@analysis.cross.value))
}

fn App.regroup(edit self, take grouping: Grouping) {
  @analysis.apply(:grouping(Frozen.of(grouping)))
  @open_leader()
}

// Opens the chromosome that matches the grouping best.
fn App.open_leader(edit self) {
  claim if @analysis.has_convincing() { @analysis.is_convincing(@analysis.chromosome_index) }

  @open_chromosome(@analysis.leaders().first() else @analysis.chromosome_index)
  @listing.select_first()
}

fn App.arrange(edit self) {
  bars = @analysis.bars_here()
  @listing = @listing.arranged(
    @analysis.grouping.value,
    bars,
    @region(),
    seedling => @analysis.is_to_retest(seedling),
  )
}

// Selects the next seedling to retest, down the screen and round again to the top.
pub fn App.next_to_retest(edit self) {
  others = @listing.others()
  @listing.select(others.first_where(seedling => @analysis.is_to_retest(seedling)) else return)
}

// Returns the item that follows `current`, going around, or the first if `current` isn't there.
fn next_among(items: [Size], current: Size) -> Size? {
  at = items.find(current) else return items.first()
  items[(at + 1) % items.size]
}

pub fn App.go_to_best_chromosome(edit self) {
  claim if @analysis.has_convincing() { @analysis.is_convincing(@analysis.chromosome_index) }

  if next_among(@analysis.leaders(), @analysis.chromosome_index) is some(index) {
    @open_chromosome(index)
  }
}

// Goes to the middle of the region, or of the next one if several tie.
pub fn App.go_to_region(edit self) {
  found = @analysis.finding().location() else return
  @choose_region((@region_index + 1) % found.matches.regions.size)
  @picked = @region()
}

pub type Side = left | right

// Zooms in on a bracket, and selects the next of the seedlings that define it.
pub fn App.go_to_edge(edit self, columns: Size, side: Side) {
  best = @region() else return
  marker = if side is :left { best.left_marker() } else { best.right_marker() }
  defining =
    @seedlings_with(role => if side is :left { role.is_left_edge } else { role.is_right_edge })
  is_there = @camera.marker == marker and @viewport(columns).axis.is_close
  next = if is_there { next_among(defining, @listing.selected) } else { defining.first() }
  if next is some(seedling) { @listing.select(seedling) }
  @inspect(columns, marker)
}

// Zooms in on the next error on this chromosome, reading each bar in turn from the cursor.
pub fn App.go_to_error(edit self, columns: Size) {
  // The selected bar comes up twice, since it may have an error before the cursor.
  selected = @listing.selected
  for step, seedling in [selected] + @listing.others() + [selected] {
    from = if step == 0 { @camera.marker + 1 } else { 0 }
    marker =
      @analysis.bar_of(seedling).find_error(@analysis.readings_in_use(seedling), from) else continue
    @listing.select(seedling)
    return @inspect(columns, marker)
  }
}

fn App.inspect(edit self, columns: Size, marker: Size) {
  claim @camera.marker == marker and camera.is_close(@camera.zoom, @chromosome().markers, columns)

  zoom = max(@camera.zoom, camera.close_zoom(@chromosome().markers, columns))
  @camera = Camera { marker, zoom }
}
