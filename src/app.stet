// What the breeder is looking at, and the ways to change that. It knows nothing about keys.
import ./aside
import ./bar { Bar }
import ./camera { Camera, Viewport }
import ./cross { Chromosome, Cross, Reading }
import ./grouping { Group, Grouping }
import ./listing { Listing }
import ./outer { Slack }
import ./painting { Penalties, Penalty }
import ./region { Region, Role }
import ./retest { Plan }
import ./sheet
import ./survey { Finding }

// The state is copied for each key, so the large parts are shared.
pub type App {
  pub readonly cross: Frozen<Cross>,
  pub readonly penalties: Penalties,
  pub readonly slack: Slack,
  is_aside: Frozen<List<List<Bool>>>,  // by chromosome, and then by marker
  bars: Frozen<List<List<Bar>>>,       // by chromosome, and then by seedling
  pub readonly grouping: Frozen<Grouping>,
  findings: Frozen<List<Finding>>,  // by chromosome
  plan: Frozen<Plan?>,              // for the open chromosome
  pub readonly chromosome_index: Size = 0,
  pub readonly region_index: Size = 0,  // among those that tie on this chromosome
  picked: Region? = none,               // the one of those that the breeder last went to
  pub listing: Listing = Listing.new(),
  pub readonly camera: Camera = Camera {},
  pub shows_help: Bool = false,
  pub notice: Text? = none,  // what came of the last key, if the screen wouldn't show it otherwise
}
  // The bars and the regions are never left over from other penalties, other markers or
  // another trait.
  claim @is_aside.value.size == @cross.chromosomes.size
  claim @bars.value.size == @cross.chromosomes.size and every at, bars in @bars.value {
    bars == paint_one(@cross.chromosomes[at], @is_aside.value[at], @penalties)
  }

  claim @findings.value.size == @bars.value.size and every at, found in @findings.value {
    found == survey.finding(@bars.value[at], @grouping.groups)
  }

  // Nor are the outer brackets and the seedlings to retest, from those or another slack or
  // chromosome.
  claim @plan.value
    == plan_on(@chromosome_index, @bars.value, @grouping.groups, @findings.value, @slack)

pub fn App.new(take cross: Cross, penalties: Penalties, slack: Slack = outer.usual_slack) -> App {
  claim result.penalties == penalties and result.slack == slack
  claim every markers in result.is_aside.value { not markers.has(true) }

  is_aside = cross.chromosomes.map(chromosome => List.filled(chromosome.markers.size, false))
  bars = paint_all(cross, is_aside, penalties)
  grouping = Frozen.of(Grouping.new(cross))
  findings = Frozen.of(survey.survey(bars, grouping.groups))
  plan = Frozen.of(plan_on(0, bars, grouping.groups, findings.value, slack))
  var app = App {
    cross: Frozen.of(cross),
    penalties,
    slack,
    is_aside: Frozen.of(is_aside),
    bars: Frozen.of(bars),
    grouping,
    findings,
    plan,
  }

  app.open_leader()
  app
}

fn paint_all(cross: Cross, is_aside: [List<Bool>], penalties: Penalties) -> List<List<Bar>> {
  claim result.size == cross.chromosomes.size and every at, chromosome in cross.chromosomes {
    result[at] == paint_one(chromosome, is_aside[at], penalties)
  }

  List.filled_by(
    cross.chromosomes.size,
    at => paint_one(cross.chromosomes[at], is_aside[at], penalties),
  )
}

fn paint_one(chromosome: Chromosome, is_aside: [Bool], penalties: Penalties) -> List<Bar> {
  claim result.size == chromosome.readings.size and every seedling, row in chromosome.readings {
    result[seedling] == bar.paint(aside.readings_in_use(row, is_aside), penalties)
  }

  chromosome.readings.map(row => bar.paint(aside.readings_in_use(row, is_aside), penalties))
}

fn plan_on(
  chromosome: Size,
  bars: [List<Bar>],
  groups: [Group],
  findings: [Finding],
  slack: Slack,
) -> Plan? {
  found = try findings[chromosome].location()
  retest.plan(bars[chromosome], groups, found.matches, slack)
}

pub fn App.chromosome(self) -> read Chromosome { @cross.chromosomes[@chromosome_index] }

// Whether each of the open chromosome's markers is set aside.
pub fn App.aside_here(self) -> [Bool] { @is_aside.value[@chromosome_index] }

// How many markers are set aside, on all of the chromosomes.
pub fn App.count_aside(self) -> Int {
  @is_aside.value.sum(markers => markers.count(is_aside => is_aside))
}

// The readings that a seedling's bar is painted from, and judged by.
pub fn App.readings_in_use(self, seedling: Size) -> List<Reading> {
  // They're its own, less those at this chromosome's markers that are aside.
  spec recorded = @cross.chromosomes[@chromosome_index].readings[seedling]
  claim result.size == recorded.size and every marker, reading in result {
    if @is_aside.value[@chromosome_index][marker] {
      reading is none
    } else {
      reading == recorded[marker]
    }
  }

  aside.readings_in_use(@chromosome().readings[seedling], @aside_here())
}

pub fn App.bar_of(self, seedling: Size) -> read Bar {
  claim result == bar.paint(@readings_in_use(seedling), @penalties)

  @bars.value[@chromosome_index][seedling]
}

pub fn App.finding(self) -> read Finding {
  // The regions that are shown are this chromosome's.
  spec bars = paint_one(@chromosome(), @aside_here(), @penalties)
  claim if result.matches() is some(found) {
    found == region.best_matches(bars, @grouping.groups, bars[0].shades.size)
  }

  @findings.value[@chromosome_index]
}

spec fn App.is_convincing(self, chromosome: Int) -> Bool {
  @findings.value.get(chromosome) is some(found)
    and found.matches() is some(matches)
    and survey.convinces(@bars.value[chromosome], @grouping.groups, matches.regions)
}

spec fn App.has_convincing(self) -> Bool {
  any at in 0..@findings.value.size { @is_convincing(at) }
}

pub fn App.leaders(self) -> List<Size> {
  // A convincing chromosome is never passed over for one that isn't.
  claim if @has_convincing() {
    not result.is_empty() and every at in result { @is_convincing(at) }
  }

  // A chromosome with no region is never the best.
  claim every at in result {
    @findings.value[at].location() is some(found) and not found.matches.regions.is_empty()
  }

  survey.leaders(@findings.value.map(found => found.standing()))
}

pub fn App.region(self) -> Region? {
  claim (result is not none)
    == (@finding().matches() is some(found) and not found.regions.is_empty())
  claim if result is some(best) {
    @finding().location() is some(found) and found.matches.regions.has(best)
  }

  (try @finding().location()).matches.regions[@region_index]
}

pub fn App.retest_plan(self) -> read Plan? {
  // It's for this chromosome's bars and regions, and the current groups and slack.
  spec bars = paint_one(@chromosome(), @aside_here(), @penalties)
  claim if @finding().matches() is some(found) {
    result == retest.plan(bars, @grouping.groups, found, @slack)
  } else {
    result is none
  }

  @plan.value
}

pub fn App.is_to_retest(self, seedling: Size) -> Bool {
  @retest_plan() is some(plan) and plan.reasons[seedling] is not none
}

// Returns none if there's no seedling to retest.
pub fn App.sheet_rows(self) -> List<List<Text>>? {
  // It's made from what's on the screen: this chromosome, this trait and the plan that's counted.
  claim (result is not none) == (@retest_plan() is some(shown) and shown.count() > 0)
  claim if result is some(all) and @retest_plan() is some(shown) {
    all == sheet.rows(@cross.value, @chromosome(), @cross.traits[@grouping.trait_index], shown)
  }

  plan = try @retest_plan()
  if plan.count() == 0 { return none }
  sheet.rows(@cross.value, @chromosome(), @cross.traits[@grouping.trait_index], plan)
}

pub fn App.role_of(self, seedling: Size) -> Role {
  // A seedling is marked for its own readings on this chromosome, and its own group.
  spec own_bar = bar.paint(@readings_in_use(seedling), @penalties)
  claim if @region() is some(shown) { result == shown.role_of(own_bar, @grouping.groups[seedling]) }

  best = @region() else return Role {}
  best.role_of(@bar_of(seedling), @grouping.groups[seedling])
}

pub fn App.seedlings_with(self, has_role: fn(Role) -> Bool) -> List<Size> {
  @listing.order().filter(seedling => has_role(@role_of(seedling)))
}

// `columns` is how many the screen has for the bars, here and below.
pub fn App.viewport(self, columns: Size) -> Viewport {
  @camera.viewport(@chromosome().markers, columns)
}

pub fn App.pan(edit self, columns: Size, distance: Int) {
  @camera.pan(@cross.chromosomes[@chromosome_index].markers, columns, distance)
}

pub fn App.step_zoom(edit self, columns: Size, step: Int) {
  @camera.step_zoom(@cross.chromosomes[@chromosome_index].markers, columns, step)
}

pub fn App.toggle_zoom(edit self, columns: Size) {
  @camera.toggle_zoom(@cross.chromosomes[@chromosome_index].markers, columns)
}

pub fn App.go_to_start(edit self) { @camera.marker = 0 }
pub fn App.go_to_end(edit self) { @camera.marker = @chromosome().markers.size - 1 }

pub fn App.step_chromosome(edit self, step: Int) {
  @open_chromosome((@chromosome_index + step).floor_mod(@cross.chromosomes.size))
}

fn App.open_chromosome(edit self, index: Size) {
  @chromosome_index = index
  @plan = Frozen.of(plan_on(index, @bars.value, @grouping.groups, @findings.value, @slack))
  @camera = Camera {}
  @picked = none
  @choose_region(0)
}

fn App.choose_region(edit self, index: Size) {
  @region_index = index
  @arrange()
  if @region() is some(best) {
    @camera.marker = (best.left_marker() + best.right_marker()) / 2
  }
}

// Paints everything again, and leaves the view where it is so that the change can be seen. It does
// nothing if a penalty would go out of range.
pub fn App.step_penalties(edit self, switch: Int, error: Int) {
  @penalties = Penalties {
    switch: Penalty.of(@penalties.switch + switch) else return,
    error: Penalty.of(@penalties.error + error) else return,
  }

  @bars = Frozen.of(paint_all(@cross.value, @is_aside.value, @penalties))
  @findings = Frozen.of(survey.survey(@bars.value, @grouping.groups))
  @plan =
    Frozen.of(plan_on(@chromosome_index, @bars.value, @grouping.groups, @findings.value, @slack))
  @picked = none
  @region_index = 0
  @arrange()
}

// It does nothing if the slack would go out of range.
pub fn App.step_slack(edit self, step: Int) {
  // It changes no bar or region, and moves neither the view nor the selection.
  claim identical(self, App { ..old self, slack: @slack, plan: @plan, listing: @listing })
  claim @listing.selected == old @listing.selected and @listing.anchor == old @listing.anchor

  @slack = Slack.of(@slack + step) else return
  @plan =
    Frozen.of(plan_on(@chromosome_index, @bars.value, @grouping.groups, @findings.value, @slack))
  @arrange()
}

// Whether the table, the settings, the open chromosome, the view and the selection are as they
// were.
spec fn App.differs_only_by_aside(self, before: App) -> Bool {
  identical(@cross, before.cross)
    and identical(@grouping, before.grouping)
    and @penalties == before.penalties
    and @slack == before.slack
    and @chromosome_index == before.chromosome_index
    and @camera == before.camera
    and @listing.selected == before.listing.selected
    and @listing.anchor == before.listing.anchor
}

// Sets aside the marker at the cursor, or takes it back.
pub fn App.toggle_aside(edit self) {
  claim @differs_only_by_aside(old self)

  // That marker changes, and no other on any chromosome.
  claim every at, markers in old @is_aside.value {
    every marker, was_aside in markers {
      (@is_aside.value[at][marker] != was_aside)
        == (at == @chromosome_index and marker == @camera.marker)
    }
  }

  var is_aside = copy @aside_here()
  is_aside[@camera.marker] = not is_aside[@camera.marker]
  @set_aside(@chromosome_index, is_aside)
}

// Takes back the markers that are aside, on every chromosome.
pub fn App.take_all_back(edit self) {
  claim @differs_only_by_aside(old self)
  claim every markers in @is_aside.value { not markers.has(true) }

  for at in 0..@is_aside.value.size {
    if @is_aside.value[at].has(true) {
      @set_aside(at, List.filled(@is_aside.value[at].size, false))
    }
  }
}

// Paints one chromosome again, and leaves the view where it is so that the change can be seen.
fn App.set_aside(edit self, chromosome: Size, is_aside: [Bool]) {
  bars = paint_one(@cross.chromosomes[chromosome], is_aside, @penalties)
  found = survey.finding(bars, @grouping.groups)
  @is_aside.edit_value(all => { all[chromosome] = is_aside })
  @bars.edit_value(all => { all[chromosome] = bars })
  @findings.edit_value(all => { all[chromosome] = found })
  @plan =
    Frozen.of(plan_on(@chromosome_index, @bars.value, @grouping.groups, @findings.value, @slack))
  @region_index = @find_picked() else 0
  @arrange()
}

// Nothing is left over from a marker that was once aside. However two states were reached, they
// have the same bars, regions and seedlings to retest if the same markers are aside now.
pub proof fn taking_back_leaves_no_trace(one: App, another: App) {
  require identical(one.cross, another.cross), one.grouping.groups == another.grouping.groups
  require one.penalties == another.penalties, one.slack == another.slack
  require one.chromosome_index == another.chromosome_index
  require one.is_aside.value == another.is_aside.value

  claim one.bars.value == another.bars.value
  claim one.findings.value == another.findings.value and one.plan.value == another.plan.value
}

// Finds what has become of the region that the breeder picked. One that's gone for now isn't
// forgotten, since it comes back with the marker that was set aside.
fn App.find_picked(self) -> Size? {
  picked = try @picked
  (try @finding().location()).matches.regions.find_where(
    tied => tied.ancestor == picked.ancestor
      and tied.first <= picked.last
      and picked.first <= tied.last
  )
}

pub fn App.next_trait(edit self) { @regroup(@grouping.next_trait(@cross.value)) }
pub fn App.next_value(edit self) { @regroup(@grouping.next_value(@cross.value)) }

fn App.regroup(edit self, take grouping: Grouping) {
  @findings = Frozen.of(survey.survey(@bars.value, grouping.groups))
  @grouping = Frozen.of(grouping)
  @plan =
    Frozen.of(plan_on(@chromosome_index, @bars.value, @grouping.groups, @findings.value, @slack))
  @open_leader()
}

// Opens the chromosome that matches the grouping best.
fn App.open_leader(edit self) {
  claim if @has_convincing() { @is_convincing(@chromosome_index) }

  @open_chromosome(@leaders().first() else @chromosome_index)
  @listing.select_first()
}

fn App.arrange(edit self) {
  bars = @bars.value[@chromosome_index]
  @listing =
    @listing.arranged(@grouping.value, bars, @region(), seedling => @is_to_retest(seedling))
}

// Selects the next seedling to retest, down the screen and round again to the top.
pub fn App.next_to_retest(edit self) {
  others = @listing.others()
  @listing.select(others.first_where(seedling => @is_to_retest(seedling)) else return)
}

// Returns the item that follows `current`, going around, or the first if `current` isn't there.
fn next_among(items: [Size], current: Size) -> Size? {
  at = items.find(current) else return items.first()
  items[(at + 1) % items.size]
}

pub fn App.go_to_best_chromosome(edit self) {
  claim if @has_convincing() { @is_convincing(@chromosome_index) }

  if next_among(@leaders(), @chromosome_index) is some(index) { @open_chromosome(index) }
}

// Goes to the middle of the region, or of the next one if several tie.
pub fn App.go_to_region(edit self) {
  found = @finding().location() else return
  @choose_region((@region_index + 1) % found.matches.regions.size)
  @picked = @region()
}

pub type Side = left | right

// Zooms in on a bracket, and selects the next of the seedlings that define it.
pub fn App.go_to_edge(edit self, columns: Size, side: Side) {
  best = @region() else return
  marker = if side is :left { best.left_marker() } else { best.right_marker() }
  defining =
    @seedlings_with(role => if side is :left { role.is_left_edge } else { role.is_right_edge })
  is_there = @camera.marker == marker and @viewport(columns).axis.is_close
  next = if is_there { next_among(defining, @listing.selected) } else { defining.first() }
  if next is some(seedling) { @listing.select(seedling) }
  @inspect(columns, marker)
}

// Zooms in on the next error on this chromosome, reading each bar in turn from the cursor.
pub fn App.go_to_error(edit self, columns: Size) {
  // The selected bar comes up twice, since it may have an error before the cursor.
  selected = @listing.selected
  for step, seedling in [selected] + @listing.others() + [selected] {
    from = if step == 0 { @camera.marker + 1 } else { 0 }
    marker = @bar_of(seedling).find_error(@readings_in_use(seedling), from) else continue
    @listing.select(seedling)
    return @inspect(columns, marker)
  }
}

fn App.inspect(edit self, columns: Size, marker: Size) {
  claim @camera.marker == marker and camera.is_close(@camera.zoom, @chromosome().markers, columns)

  zoom = max(@camera.zoom, camera.close_zoom(@chromosome().markers, columns))
  @camera = Camera { marker, zoom }
}
