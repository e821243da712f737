// Adds up coverage, counting each group of assets only up to its limit. All the figures are in
// hundredths of a cent.
import ./assets { Amount }

pub type Group = Text where not it.is_blank(), "can't be blank"

// The most that each group counts for, in the order that the analyst gave.
pub type Limits = Map<Group, Amount>

// How much coverage changes when a group's value goes from `before` to `after`.
pub spec fn gain(limits: Limits, group: Group?, before: Int, after: Int) -> Int {
  name = group else return after - before
  limit = limits.get(name) else return 0
  min(after, limit.units) - min(before, limit.units)
}

// A running total. Each group that it's given has to be in its limits.
pub type Tally {
  pub readonly limits: Limits,
  pub readonly coverage: i128 = 0,
  ungrouped: i128 = 0,
  values: Map<Group, i128> = Map(),
}

pub fn Tally.new(limits: Limits) -> Tally { Tally { limits } }

// Returns the whole value of a group, whatever its limit, or of the assets that are in none.
pub fn Tally.value(self, group: Group?) -> i128 {
  name = group else return @ungrouped
  @values.get(name) else 0
}

// Returns how much more of a group would count. It's negative if the group is over its limit.
pub fn Tally.room(self, group: Group) -> i128 { @limits[group].units - @value(group) }

// Returns how much value could leave a group, with coverage still at the aim or more. It's negative
// if coverage is under the aim already.
pub fn Tally.spare(self, group: Group?, aim: i128) -> i128 {
  excess = @coverage - aim
  if excess >= 0 and group is some(name) { excess + max(-@room(name), 0) } else { excess }
}

pub fn Tally.add(edit self, group: Group?, change: i128) {
  claim identical(@limits, old @limits)
  claim @coverage == old @coverage + gain(@limits, group, (old self).value(group), @value(group))
  claim every other: Group? {
    @value(other) == (old self).value(other) + if other == group { change } else { 0 }
  }

  name = group else {
    @ungrouped += change
    @coverage += change
    return
  }

  limit = i128(@limits[name].units)
  before = @value(name)
  @values[name] = before + change
  @coverage += min(before + change, limit) - min(before, limit)
}
