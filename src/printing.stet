// Lays out the numbered key as plain text, for paper.
import extra/tui { Run, Style }
import ./draft { Draft }
import ./key { Destination, label }
import ./messages
import ./review { has_ending, is_cut_off, is_sound }
import ./words

// This fits A4 and Letter paper at 10 characters to the inch.
const page_columns = 72

const instructions = "Start at 1. Read both descriptions, and follow the one that fits your plant to the next number or to its name. A label in brackets says where you came from."

pub fn page(written: Draft) -> Text {
  claim if draft_warning(written) is some(warning) { result.contains(paragraph(warning)) }

  var blocks = List<Text>()
  title = words.tidy(written.key.title)
  if not title.is_empty() {
    blocks.push("{paragraph(title)}\n{"=".repeat(min(tui.display_width(title), page_columns))}")
  }

  if draft_warning(written) is some(warning) { blocks.push(paragraph(warning)) }
  blocks.push(paragraph(instructions))

  labels = List.filled_by(written.key.choices.size, choice => margin_label(written, choice))
  margin = (labels.map(text => text.size).max() else panic("a key has a pair")) + 2
  for pair in 0..written.key.pair_count() {
    lines = [2 * pair, 2 * pair + 1].flat_map(
      choice => choice_lines(written, choice, labels[choice], margin)
    )
    blocks.push(lines.join("\n"))
  }

  blocks.join("\n\n") + "\n"
}

// Every choice is sound, every pair can be reached, and every plant has an ending.
pub spec fn is_fit_for_use(written: Draft) -> Bool {
  (every at in 0..written.key.choices.size {
    is_sound(written.key, at, written.review.readings, written.flora.plants)
  })
    and (every pair in 0..written.key.choices.size / 2 { not is_cut_off(written.key, pair) })
    and every plant in written.flora.plants { has_ending(written.key, plant) }
}

// A mere warning doesn't make a draft, since the author may tell plants apart by traits that aren't
// in her file.
pub fn draft_warning(written: Draft) -> Text? {
  claim (result is none) == is_fit_for_use(written)
  claim if result is some(warning) { warning.starts_with("DRAFT") }

  severities = messages.all_severities(written)
  mistakes = severities.count(severity => severity is :mistake)
  unfinished =
    severities.count(severity => severity is :unfinished) + written.review.without_ending.size

  var faults = List<Text>()
  if mistakes > 0 { faults.push(mistakes.with_noun("mistake", "mistakes")) }
  if unfinished > 0 { faults.push(unfinished.with_noun("loose end", "loose ends")) }
  if faults.is_empty() {
    none
  } else {
    "DRAFT, not for use in the field: it has {faults.join(" and ")}."
  }
}

pub fn destination_text(destination: Destination) -> Text {
  match destination {
    :nowhere => "?"
    :pair(next) => "{next + 1}"
    :plant(name) => words.tidy(name)
  }
}

// Ends the rows with dots that lead to `target` at the right edge, on a new row if need be.
pub fn add_leader(edit rows: List<List<Run>>, take target: Run, columns: Size) {
  // The shortest leader is " .. ".
  needed = tui.display_width(target.text) + 4
  if rows.is_empty() or tui.row_width(rows[rows.size - 1]) + needed > columns { rows.push([]) }

  edit row = rows[rows.size - 1]
  dots = ".".repeat(max(columns - tui.row_width(row) - needed, 0) + 2)
  row.push(Run { text: " {dots} ", style: Style { dim: true } })
  row.push(target)
}

fn margin_label(written: Draft, choice: Size) -> Text {
  if choice % 2 == 0 and written.key.choice_leading_to(choice / 2) is some(from) {
    return "{label(choice)} ({label(from)})"
  }

  label(choice)
}

fn choice_lines(written: Draft, at: Size, margin_text: Str, margin: Size) -> List<Text> {
  choice = written.key.choices[at]
  var rows = tui.wrap([Run { text: words.tidy(choice.text) }], page_columns - margin - 6)
  add_leader(edit rows, Run { text: destination_text(choice.leads_to) }, page_columns - margin)
  List.filled_by(
    rows.size,
    row => (if row == 0 { margin_text } else { "" }).pad_end(margin) + row_text(rows[row]),
  )
}

fn paragraph(text: Str) -> Text {
  tui.wrap([Run { text }], page_columns).map(row => row_text(row)).join("\n")
}

fn row_text(row: [Run]) -> Text { row.map(run => run.text).join("").trim_end() }
