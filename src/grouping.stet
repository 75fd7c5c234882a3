// Splits the seedlings by one value of one trait, such as white fruit.
import ./cross { Cross }

pub type Group = with_value | without_value | unscored

// `values` are the trait's, in the order that they first appear. `groups` has each seedling's
// group.
pub data Grouping {
  trait_index: Size,
  trait_name: Text,
  values: List<Text>,
  value_index: Size,
  groups: List<Group>,
}

// If the cross has no traits, or this one has no scores, every seedling is unscored.
pub fn Grouping.new(cross: Cross, trait_index: Size = 0, value_index: Size = 0) -> Grouping {
  // Each seedling is grouped by its own score.
  claim if not cross.traits.is_empty() {
    result.groups.size == cross.traits[trait_index].scores.size
      and every seedling, score in cross.traits[trait_index].scores {
        (result.groups[seedling] is :unscored) == (score is none)
          and (result.groups[seedling] is :with_value)
            == (score is some(known) and result.values.get(result.value_index) == known)
      }
  }

  // It's the trait and the value that were asked for, and any score can be that value.
  claim result.trait_index == trait_index and result.value_index == value_index
  claim if not cross.traits.is_empty() {
    result.trait_name == cross.traits[trait_index].name
      and every score in cross.traits[trait_index].scores {
        if score is some(known) { result.values.has(known) }
      }
  }

  if cross.traits.is_empty() {
    groups = List.filled(cross.seedlings.size, Group.unscored)
    return Grouping { trait_index, trait_name: "", values: [], value_index, groups }
  }

  chosen = cross.traits[trait_index]
  values = Set.of(chosen.scores.filter_map(score => score)).keys()
  groups = chosen.scores.map(score => group_of(score, values.get(value_index)))
  Grouping { trait_index, trait_name: chosen.name, values, value_index, groups }
}

fn group_of(score: Str?, value: Str?) -> Group {
  if score is none { :unscored } else if score == value { :with_value } else { :without_value }
}

pub fn Grouping.next_trait(self, cross: Cross) -> Grouping {
  Grouping.new(cross, if @trait_index + 1 < cross.traits.size { @trait_index + 1 } else { 0 })
}

pub fn Grouping.next_value(self, cross: Cross) -> Grouping {
  Grouping.new(
    cross,
    @trait_index,
    if @value_index + 1 < @values.size { @value_index + 1 } else { 0 },
  )
}

// What follows the trait's name in a group's heading.
pub fn Grouping.name_of(self, group: Group) -> Text {
  match group {
    :with_value => @values[@value_index]
    :without_value if @values.size == 2 => @values[1 - @value_index]
    :without_value => "not {@values[@value_index]}"
    :unscored if @trait_name.is_empty() => "all seedlings"
    :unscored => "not scored"
  }
}

pub fn Grouping.members(self, group: Group) -> List<Size> {
  var found = List<Size>()
  for seedling, its_group in @groups {
    if its_group == group { found.push(seedling) }
  }

  found
}
