// The cells that a condition on one column lets through. Putting "x > 3 and x < 9" in this form
// makes it one range, and not two tests that might be taken for independent.
import ./conditions { Test }
import ./values { Value }

// The edges are in order. The set has the values from the first up to but not including the second,
// those from the third up to the fourth, and so on. An odd edge at the end starts an endless range.
pub type ValueSet {
  pub readonly has_missing: Bool = false,
  edges: List<Value> = [],
  // The values that the condition picks out or rules out one by one. The edges alone can't tell
  // "in (1, 2, 3)", whose values probably all occur, from a range, where few of them may.
  named: Set<Value> = Set(),
  // If the condition has a "!=" or a "not in", the set that it would be without them. The edges
  // alone can't tell a range that has lost a value from two ranges.
  uncut: Frozen<ValueSet>? = none,
}

// The values from `from` up to but not including `to`.
pub data Range { from: Value, to: Value }

pub fn Range.is_one_value(self) -> Bool { @to == @from.next() }

pub fn are_separate_values(ranges: [Range]) -> Bool { ranges.all(range => range.is_one_value()) }

// The cells for which the test is known to be true, or known to be false.
pub fn where_test_is(truth: Bool, test: Test) -> ValueSet {
  passing = match test {
    :compare(:equal, value) => only(value)
    :compare(:unequal, value) => only(value).other_values()
    :compare(:at_least, value) => starting_at(value)
    :compare(:less, value) => starting_at(value).other_values()
    :compare(:greater, value) => starting_at(value.next())
    :compare(:at_most, value) => starting_at(value.next()).other_values()
    :between(low, high) => intersection([starting_at(low), starting_at(high.next()).other_values()])
    :one_of(listed) => union(listed.map(value => only(value)))
    :is_missing => ValueSet { has_missing: true }
  }

  set = if truth { passing } else { passing.other_values() }
  if not rules_out_values(truth, test) { return set }
  ValueSet { ..set, uncut: Frozen.of(starting_at(values.first())) }
}

fn rules_out_values(truth: Bool, test: Test) -> Bool {
  match test {
    :compare(:unequal, _) => truth
    :compare(:equal, _) | :one_of(_) => not truth
    else => false
  }
}

fn only(value: Value) -> ValueSet {
  ValueSet { edges: [value, value.next()], named: Set.of([value]) }
}

fn starting_at(value: Value) -> ValueSet { ValueSet { edges: [value] } }

// The values that aren't in this set. A missing cell isn't one.
pub fn ValueSet.other_values(self) -> ValueSet {
  if @edges.first() == values.first() { return ValueSet { edges: @edges[1..], named: @named } }
  ValueSet { edges: [values.first()] + @edges, named: @named }
}

pub fn union(sets: [ValueSet]) -> ValueSet { in_at_least(1, sets) }

pub fn intersection(sets: [ValueSet]) -> ValueSet {
  require not sets.is_empty()

  in_at_least(sets.size, sets)
}

// The cells that are in at least `needed` of the sets.
fn in_at_least(needed: Size, sets: [ValueSet]) -> ValueSet {
  var crossings = List<(Value, Int)>(), named = Set<Value>()
  for set in sets {
    named.add_all(set.named)
    for index, edge in set.edges {
      crossings.push((edge, if index % 2 == 0 { 1 } else { -1 }))
    }
  }

  crossings.sort_with((a, b) => a.0.is_before(b.0))
  var edges = List<Value>(), depth = 0
  for together in crossings.chunks_by(crossing => copy crossing.0) {
    was_inside = depth >= needed
    depth += together.sum(crossing => crossing.1)
    if (depth >= needed) != was_inside { edges.push(together[0].0) }
  }

  uncut = if sets.any(set => set.uncut is not none) {
    some(Frozen.of(in_at_least(needed, sets.map(set => copy (set.uncut?.value else set)))))
  } else {
    none
  }

  ValueSet { has_missing: sets.count(set => set.has_missing) >= needed, edges, named, uncut }
}

// Whether "!=" or "not in" took any values out of a range. All values together aren't a range, so
// "x != 5" alone isn't cut.
pub fn ValueSet.is_cut(self) -> Bool {
  @uncut is some(uncut) and uncut.edges != @edges and uncut.edges != [values.first()]
}

// The set as it was before its ranges were cut.
pub fn ValueSet.uncut(self) -> read ValueSet {
  if @is_cut() and @uncut is some(uncut) { uncut.value } else { self }
}

// How many values were cut from its ranges.
pub fn ValueSet.values_cut(self) -> Size {
  uncut = @uncut()
  @named.count(value => uncut.has_value(value) and not @has_value(value))
}

fn ValueSet.edges_up_to(self, value: Value) -> Size {
  @edges.partition_point(edge => not value.is_before(edge))
}

pub fn ValueSet.has_value(self, value: Value) -> Bool { @edges_up_to(value) % 2 == 1 }

pub fn ValueSet.has(self, cell: Value?) -> Bool {
  if cell is some(value) { @has_value(value) } else { @has_missing }
}

// The parts of a range that are in a set, and those that aren't.
pub data Division { inside: List<Range>, outside: List<Range> }

pub fn ValueSet.divide(self, bounds: Range) -> Division {
  var inside = List<Range>(), outside = List<Range>()
  var from = copy bounds.from, passed = @edges_up_to(from)
  while from != bounds.to {
    to = if @edges.get(passed) is some(edge) and edge.is_before(bounds.to) {
      edge
    } else {
      bounds.to
    }

    edit side = if passed % 2 == 1 { inside } else { outside }
    side.append(@split_if_named(Range { from: replace(edit from, to), to }))
    passed += 1
  }

  Division { inside, outside }
}

// Returns a range for each of these values, or none unless they're all named.
fn ValueSet.as_named_values(self, range: Range) -> List<Range>? {
  var singles = List<Range>(), value = copy range.from
  while value != range.to {
    if not @named.has(value) { return none }
    singles.push(Range { from: value, to: value.next() })
    value = value.next()
  }

  singles
}

fn ValueSet.split_if_named(self, range: Range) -> List<Range> {
  @as_named_values(range) else [range]
}

// Returns the set's ranges that have an end, and the start of the endless one if it has that.
fn ValueSet.ranges(self) -> (List<Range>, Value?) {
  bounded =
    List.filled_by(@edges.size / 2, at => Range { from: @edges[2 * at], to: @edges[2 * at + 1] })
  (bounded, @edges.get(2 * bounded.size))
}

// How many values the set has, if they're all separate ones.
pub fn ValueSet.separate_values(self) -> Size? {
  (bounded, none) = @ranges() else return none
  pieces = bounded.flat_map(range => @split_if_named(range))
  if are_separate_values(pieces) { pieces.size } else { none }
}

// Whether the condition named each of the set's values, as "=" and "in" do.
pub fn ValueSet.is_all_named(self) -> Bool { @without_named_values().edges.is_empty() }

// The ranges that the condition gives. What "!=" or "not in" leaves isn't one.
pub fn ValueSet.given_ranges(self) -> ValueSet {
  if @other_values().is_all_named() { ValueSet {} } else { @without_named_values() }
}

// A named value that touches a range stays, as part of it.
fn ValueSet.without_named_values(self) -> ValueSet {
  (bounded, endless_from) = @ranges()
  var edges = List<Value>()
  for range in bounded {
    if @as_named_values(range) is none { edges.extend([range.from, range.to]) }
  }

  if endless_from is some(from) { edges.push(from) }
  ValueSet { edges }
}
