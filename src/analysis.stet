// A cross, the breeder's settings, and all that's worked out from them: the bars, then each
// chromosome's regions, and then the open one's seedlings to retest.
import ./aside
import ./bar { Bar }
import ./cross { Chromosome, Cross, Reading }
import ./grouping { Group, Grouping }
import ./outer { Slack }
import ./painting { Penalties }
import ./region
import ./retest { Plan }
import ./sheet
import ./survey { Finding }

// It's copied for each key, so the large parts are shared.
pub type Analysis {
  pub readonly cross: Frozen<Cross>,

  // The settings.
  pub readonly penalties: Penalties,
  pub readonly is_aside: Frozen<List<List<Bool>>>,  // by chromosome, and then by marker
  pub readonly grouping: Frozen<Grouping>,
  pub readonly slack: Slack,
  pub readonly chromosome_index: Size = 0,

  // What follows from them.
  bars: Frozen<List<List<Bar>>>,    // by chromosome, and then by seedling
  findings: Frozen<List<Finding>>,  // by chromosome
  plan: Frozen<Plan?>,              // for the open chromosome
}
  // The bars and the regions are never left over from other penalties, other markers or
  // another trait.
  claim @is_aside.value.size == @cross.chromosomes.size
  claim @bars.value.size == @cross.chromosomes.size and every at, bars in @bars.value {
    bars == paint_one(@cross.chromosomes[at], @is_aside.value[at], @penalties)
  }

  claim @findings.value.size == @bars.value.size and every at, found in @findings.value {
    found == survey.finding(@bars.value[at], @grouping.groups)
  }

  // Nor are the outer brackets and the seedlings to retest, from those or another slack or
  // chromosome.
  claim @plan.value
    == plan_on(@chromosome_index, @bars.value, @grouping.groups, @findings.value, @slack)

pub fn Analysis.new(take cross: Cross, penalties: Penalties, slack: Slack) -> Analysis {
  is_aside = cross.chromosomes.map(chromosome => List.filled(chromosome.markers.size, false))
  grouping = Grouping.new(cross)
  bars = paint_all(cross, is_aside, penalties)
  findings = survey.survey(bars, grouping.groups)
  plan = plan_on(0, bars, grouping.groups, findings, slack)
  Analysis {
    cross: Frozen.of(cross),
    penalties,
    is_aside: Frozen.of(is_aside),
    grouping: Frozen.of(grouping),
    slack,
    bars: Frozen.of(bars),
    findings: Frozen.of(findings),
    plan: Frozen.of(plan),
  }
}

// A new value for one of the settings.
pub type Change =
  | penalties(Penalties)
  | aside(chromosome: Size, is_aside: List<Bool>)
  | grouping(Frozen<Grouping>)
  | slack(Slack)
  | chromosome(Size)

// This is the only way to change a setting. Each step works from the one before it, and names
// every case, so that a new setting has to say whether it affects the bars and the regions.
pub fn Analysis.apply(edit self, change: Change) {
  match change {
    :penalties(penalties) => @penalties = penalties
    :aside(at, is_aside) => @is_aside.edit_value(all => { all[at] = is_aside })
    :grouping(grouping) => @grouping = grouping
    :slack(slack) => @slack = slack
    :chromosome(at) => @chromosome_index = at
  }

  match change {
    :penalties(_) => @bars = Frozen.of(paint_all(@cross.value, @is_aside.value, @penalties))
    :aside(at, is_aside) => {
      bars = paint_one(@cross.chromosomes[at], is_aside, @penalties)
      @bars.edit_value(all => { all[at] = bars })
    }
    :grouping(_) | :slack(_) | :chromosome(_) => {}
  }

  match change {
    :penalties(_) | :grouping(_) =>
      @findings = Frozen.of(survey.survey(@bars.value, @grouping.groups))
    :aside(at, _) => {
      found = survey.finding(@bars.value[at], @grouping.groups)
      @findings.edit_value(all => { all[at] = found })
    }
    :slack(_) | :chromosome(_) => {}
  }

  @plan =
    Frozen.of(plan_on(@chromosome_index, @bars.value, @grouping.groups, @findings.value, @slack))
}

fn paint_all(cross: Cross, is_aside: [List<Bool>], penalties: Penalties) -> List<List<Bar>> {
  claim result.size == cross.chromosomes.size and every at, chromosome in cross.chromosomes {
    result[at] == paint_one(chromosome, is_aside[at], penalties)
  }

  List.filled_by(
    cross.chromosomes.size,
    at => paint_one(cross.chromosomes[at], is_aside[at], penalties),
  )
}

fn paint_one(chromosome: Chromosome, is_aside: [Bool], penalties: Penalties) -> List<Bar> {
  claim result.size == chromosome.readings.size and every seedling, row in chromosome.readings {
    result[seedling] == bar.paint(aside.readings_in_use(row, is_aside), penalties)
  }

  chromosome.readings.map(row => bar.paint(aside.readings_in_use(row, is_aside), penalties))
}

fn plan_on(
  chromosome: Size,
  bars: [List<Bar>],
  groups: [Group],
  findings: [Finding],
  slack: Slack,
) -> Plan? {
  found = try findings[chromosome].location()
  retest.plan(bars[chromosome], groups, found.matches, slack)
}

pub fn Analysis.chromosome(self) -> read Chromosome { @cross.chromosomes[@chromosome_index] }

// Whether each of the open chromosome's markers is set aside.
pub fn Analysis.aside_here(self) -> [Bool] { @is_aside.value[@chromosome_index] }

// How many markers are set aside, on all of the chromosomes.
pub fn Analysis.count_aside(self) -> Int {
  @is_aside.value.sum(markers => markers.count(is_aside => is_aside))
}

// The readings that a seedling's bar is painted from, and judged by.
pub fn Analysis.readings_in_use(self, seedling: Size) -> List<Reading> {
  // They're its own, less those at this chromosome's markers that are aside.
  spec recorded = @cross.chromosomes[@chromosome_index].readings[seedling]
  claim result.size == recorded.size and every marker, reading in result {
    if @is_aside.value[@chromosome_index][marker] {
      reading is none
    } else {
      reading == recorded[marker]
    }
  }

  aside.readings_in_use(@chromosome().readings[seedling], @aside_here())
}

// The open chromosome's bars, by seedling.
pub fn Analysis.bars_here(self) -> [Bar] { @bars.value[@chromosome_index] }

pub fn Analysis.bar_of(self, seedling: Size) -> read Bar {
  claim result == bar.paint(@readings_in_use(seedling), @penalties)

  @bars.value[@chromosome_index][seedling]
}

pub fn Analysis.finding(self) -> read Finding {
  // The regions that are shown are this chromosome's.
  spec bars = paint_one(@chromosome(), @aside_here(), @penalties)
  claim if result.matches() is some(found) {
    found == region.best_matches(bars, @grouping.groups, bars[0].shades.size)
  }

  @findings.value[@chromosome_index]
}

pub spec fn Analysis.is_convincing(self, chromosome: Int) -> Bool {
  @findings.value.get(chromosome) is some(found)
    and found.matches() is some(matches)
    and survey.convinces(@bars.value[chromosome], @grouping.groups, matches.regions)
}

pub spec fn Analysis.has_convincing(self) -> Bool {
  any at in 0..@findings.value.size { @is_convincing(at) }
}

pub fn Analysis.leaders(self) -> List<Size> {
  // A convincing chromosome is never passed over for one that isn't.
  claim if @has_convincing() {
    not result.is_empty() and every at in result { @is_convincing(at) }
  }

  // A chromosome with no region is never the best.
  claim every at in result {
    @findings.value[at].location() is some(found) and not found.matches.regions.is_empty()
  }

  // Of the others, the best are exactly those that no other beats.
  claim every at, found in @findings.value {
    result.has(at)
      == (found is :located(own) and every rival in @findings.value {
        not (rival is :located(other) and survey.is_better(other.standing, own.standing))
      })
  }

  survey.leaders(@findings.value.map(found => found.standing()))
}

pub fn Analysis.retest_plan(self) -> read Plan? {
  // It's for this chromosome's bars and regions, and the current groups and slack.
  spec bars = paint_one(@chromosome(), @aside_here(), @penalties)
  claim if @finding().matches() is some(found) {
    result == retest.plan(bars, @grouping.groups, found, @slack)
  } else {
    result is none
  }

  @plan.value
}

pub fn Analysis.is_to_retest(self, seedling: Size) -> Bool {
  @retest_plan() is some(plan) and plan.reasons[seedling] is not none
}

// Returns none if there's no seedling to retest.
pub fn Analysis.sheet_rows(self) -> List<List<Text>>? {
  // It's made from what's on the screen: this chromosome, this trait and the plan that's counted.
  claim (result is not none) == (@retest_plan() is some(shown) and shown.count() > 0)
  claim if result is some(all) and @retest_plan() is some(shown) {
    all == sheet.rows(@cross.value, @chromosome(), @cross.traits[@grouping.trait_index], shown)
  }

  plan = try @retest_plan()
  if plan.count() == 0 { return none }
  sheet.rows(@cross.value, @chromosome(), @cross.traits[@grouping.trait_index], plan)
}

// Nothing is left over from a marker that was once aside. However two states were reached, they
// have the same bars, regions and seedlings to retest if the same markers are aside now.
pub proof fn taking_back_leaves_no_trace(one: Analysis, another: Analysis) {
  require identical(one.cross, another.cross), one.grouping.groups == another.grouping.groups
  require one.penalties == another.penalties, one.slack == another.slack
  require one.chromosome_index == another.chromosome_index
  require one.is_aside.value == another.is_aside.value

  claim one.bars.value == another.bars.value
  claim one.findings.value == another.findings.value and one.plan.value == another.plan.value
}

// Whether the table, the other settings, the bars and the regions are as they were.
pub spec fn Analysis.differs_only_by_slack(self, before: Analysis) -> Bool {
  identical(self, Analysis { ..before, slack: @slack, plan: @plan })
}

// Whether the table and the other settings are as they were.
pub spec fn Analysis.differs_only_by_aside(self, before: Analysis) -> Bool {
  identical(@cross, before.cross)
    and identical(@grouping, before.grouping)
    and @penalties == before.penalties
    and @slack == before.slack
    and @chromosome_index == before.chromosome_index
}
