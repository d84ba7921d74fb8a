// Sets each step of an estimate beside its true count.
import printf
import ./corrections { Corrector, Correction, Tally }
import ./estimates { Estimate, Factor }
import ./evidence { Evidence }
import ./fractions { Fraction, Weighted }
import ./kept_edits { KeptEdit }
import ./reports { counted }
import ./schema { Column }
import ./terms { Joiner }
import ./values { Row }

type Step { estimate: read Estimate, depth: Size, actual: Size = 0, tally: Tally = Tally {} }

pub type Explanation {
  steps: List<Step>,         // Each comes before its parts.
  answers: List<Bool> = [],  // A stack that `test_steps` reuses for each row.
}

// Its true counts start at zero, so pass every row to `count`. Likewise, pass every kept edit to
// `count_edit`.
pub fn of_estimate(estimate: Estimate) -> Explanation {
  from estimate

  Explanation { steps: steps_of(estimate, 0) }
}

fn steps_of(estimate: Estimate, depth: Size) -> List<Step> {
  from estimate

  var steps: List<Step> = [Step { estimate, depth }]
  for part in estimate.parts { steps.append(steps_of(part, depth + 1)) }
  steps
}

pub fn Explanation.count(edit self, row: Row) {
  @test_steps(row, (edit step, is_match) => step.actual += Int(is_match))
}

pub fn Explanation.count_edit(edit self, kept: KeptEdit) {
  (before, after) = kept.rows()
  (matched, matches) = (@steps_matching(before), @steps_matching(after))
  for index, edit step in @steps { step.tally.add(matched[index], matches[index]) }
}

// A row that isn't there matches no step.
fn Explanation.steps_matching(edit self, row: read Row?) -> List<Bool> {
  present = row else return List.filled(@steps.size, false)
  var found = List<Bool>()
  @test_steps(present, (edit _step, is_match) => found.push(is_match))
  found.reversed()
}

// Passes on whether the row matches each step, with the last step first. A group's answer comes
// from its parts', so a deep condition isn't tested again at every level.
fn Explanation.test_steps(edit self, row: Row, handle: fn(edit Step, Bool)) {
  for edit step in reverse @steps {
    is_match = if step.estimate.reason is :combined(joiner, _) {
      first_part = @answers.size - step.estimate.parts.size
      passed = @answers[first_part..].count(answer => answer)
      @answers.truncate(first_part)
      if joiner is :all { passed == step.estimate.parts.size } else { passed > 0 }
    } else {
      step.estimate.condition.matches(row)
    }

    handle(edit step, is_match)
    @answers.push(is_match)
  }

  @answers.clear()
}

// Returns each step's correction. The parts are worked out first, since they limit their group.
fn Explanation.corrections(self, corrector: Corrector, table_rows: Size) -> List<Correction> {
  claim every correction in result { correction.rows <= table_rows }

  var corrected = List<Correction>(), part_rows = List<Size>()
  for step in reverse @steps {
    parts = part_rows.split_off(part_rows.size - step.estimate.parts.size)
    correction = corrector.correct(step.estimate, step.tally, parts, table_rows)
    part_rows.push(correction.rows)
    corrected.push(correction)
  }

  corrected.reversed()
}

// With no corrector, the estimates don't follow the edits.
pub fn Explanation.text(self, columns: [Column], table_rows: Size, corrector: Corrector?) -> Text {
  corrected = corrector.map(each => @corrections(each, table_rows)) else []
  width = max(table_rows.with_commas().size, "estimate".size)
  var text = line(width, "estimate", "actual", "condition")
  for index, step in @steps {
    indent = "  ".repeat(step.depth)
    condition = indent + step.estimate.condition.spelled(columns)
    var estimated = step.estimate.rows(table_rows)
    var reasons = reasoning(step.estimate, columns, table_rows)
    if corrector is some(used) {
      estimated = corrected[index].rows
      reasons.push(correction_text(corrected[index], used))
    }

    text += step_line(width, estimated, step.actual, condition)
    for reason in reasons { text += line(width, "", "", "{indent}| {reason}") }
  }

  text
}

// Every estimate is printed by one of these two, whose calls `commands.explain` has claims about.
fn step_line(width: Size, estimated: Int, actual: Size, condition: Str) -> Text {
  line(width, estimated.with_commas(), actual.with_commas(), condition)
}

fn independence_remark(estimated: Int) -> Text {
  "where independence would give {counted(estimated, "row")}"
}

fn line(width: Size, estimated: Str, actual: Str, remark: Str) -> Text {
  "{estimated.pad_start(width)}  {actual.pad_start(width)}  {printf.replace_control_chars(remark)}\n"
}

fn reasoning(estimate: Estimate, columns: [Column], table_rows: Size) -> List<Text> {
  total = percent(estimate.matching)
  match estimate.reason {
    :no_statistics => ["no rows have been sampled, so this is a fixed guess: {total}"]
    :sampled(found) => [evidence_text(found, "common value", "bucket")]
    :combined(joiner, factors) => {
      formula = "{product_text(joiner, factors)} = {total}"
      if factors.all(factor => factor.link is none) { return ["taken as independent: {formula}"] }

      independent = estimates.if_independent(joiner, estimate.parts).of_rows(table_rows)
      factors.flat_map(factor => link_reasoning(joiner, factor, columns))
        + ["{formula}, {independence_remark(independent)}"]
    }
  }
}

fn correction_text(correction: Correction, corrector: Corrector) -> Text {
  sum = "{correction.when_sampled.with_commas()} when sampled"
    + " + {correction.gained.with_commas()} gained - {correction.lost.with_commas()} lost"
  moved = if correction.was_moved() { ": moved to {correction.rows.with_commas()}" } else { "" }
  "{sum}, going by {corrector.kept.with_commas()} of {counted(corrector.edit_count, "edit")}{moved}"
}

fn product_text(joiner: Joiner, factors: [Factor]) -> Text {
  match joiner {
    :all => factors.map(factor => percent(factor.undecided)).join(" x ")
    :any =>
      "100% - {factors.map(factor => "(100% - {percent(factor.undecided.rest())})").join(" x ")}"
  }
}

fn link_reasoning(joiner: Joiner, factor: Factor, columns: [Column]) -> List<Text> {
  link = factor.link else return []
  var lines: List<Text> = [
    "{reports.relation_text(link.relation, columns)}, so they're looked up together:",
    "  {evidence_text(link.evidence, "common pair", "joint bucket")}",
  ]

  if percent(link.both) != percent(link.evidence.matching) {
    lines.push("  moved to {percent(link.both)}, to agree with each column's own estimate")
  }

  share = percent(estimates.undecided_or_matching(joiner, factor.undecided))
  outcome = if joiner is :all { "pass" } else { "fail" }
  (predictor, predicted) =
    (columns[link.relation.predictor].name, columns[link.relation.predicted].name)
  (earlier, next) = if link.adds_predictor {
    (predicted, predictor)
  } else {
    (predictor, predicted)
  }

  lines.push("  so of the rows that {outcome} on {earlier}, {share} pass on {next}")
  lines
}

// Says which of the sampled rows are thought to match, as in "12 in 1 common value + 30 in 2
// buckets, of 100 sampled rows: 42%".
fn evidence_text(found: Evidence, common_noun: Str, bucket_noun: Str) -> Text {
  var sources = List<Text>()
  if is_whole(found.missing) and found.missing.rows > 0 {
    sources.push("{found.missing.rows.with_commas()} missing")
  }

  common = found.common.filter(group => is_whole(group))
  whole = found.buckets.filter(group => is_whole(group))
  partial =
    found.buckets.filter(group => not is_whole(group) and group.matching != fractions.zero())
  if not common.is_empty() {
    sources.push("{rows_in(common).with_commas()} in {counted(common.size, common_noun)}")
  }

  if not whole.is_empty() {
    sources.push("{rows_in(whole).with_commas()} in {counted(whole.size, bucket_noun)}")
  }

  if not partial.is_empty() {
    matching = partial.sum(group => F64(group.rows) * group.matching.float())
    sources.push("about {rounded(matching)} in part of {counted(partial.size, bucket_noun)}")
  }

  sampled = found.missing.rows + rows_in(found.common) + rows_in(found.buckets)
  "{if sources.is_empty() { "none" } else { sources.join(" + ") }}, of {counted(sampled, "sampled row")}: {percent(found.matching)}"
}

fn is_whole(group: Weighted) -> Bool { group.matching == fractions.one() }

fn rows_in(groups: [Weighted]) -> Int { groups.sum(group => group.rows) }

fn percent(fraction: Fraction) -> Text { "{rounded(fraction.float() * 100.0)}%" }

// Shows two decimal places, or enough for three digits of a number below 1.
fn rounded(number: F64) -> Text {
  var places = 2
  while 0.0 < number * F64(10).powi(places) < 100.0 { places += 1 }
  number.to_fixed(places).without_trailing_zeros()
}

expect [0.0, 100.0, 12.345, 0.5, 0.00012345].map(number => rounded(number))
  == ["0", "100", "12.35", "0.5", "0.000123"]
