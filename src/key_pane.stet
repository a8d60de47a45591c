// Draws the key's choices, with the one that's being edited in the middle.
import extra/tui { Frame, Run, Style, StyledRange }
import ./app { App }
import ./key
import ./messages { Severity }
import ./printing
import ./reading { Reading }

const recognized = Style { color: :cyan }
const prose = Style { italic: true }

// Narrower than this, there's no room for a word and a leader.
const min_text_columns = 8

// Descriptions stop this far short of the edge, so that a pair's number fits after them.
const leader_columns = 7

pub table severity_style(severity: Severity) -> Style {
  :mistake             => Style { color: :red, bold: true }
  :warning             => Style { color: :yellow }
  :unfinished or :hint => Style { dim: true }
}

pub fn draw(edit frame: Frame, state: App) {
  written = state.draft.key
  margin = key.label(written.choices.size - 1).size + 3
  columns = frame.columns - margin
  if columns < min_text_columns + leader_columns or frame.rows == 0 { return }

  // Each choice takes a row at least, so no others can be on the screen.
  var rows = List<List<Run>>(), caret = (0, 0)
  for choice in max(state.choice - frame.rows, 0)..min(
    state.choice + frame.rows + 1,
    written.choices.size,
  ) {
    if choice % 2 == 0 and not rows.is_empty() { rows.push([]) }

    (text_rows, (column, row)) = description(state, choice, columns - leader_columns, frame.rows)
    if choice == state.choice { caret = (margin + column, rows.size + row) }
    rows += with_margin_and_leader(state, choice, text_rows, margin, columns)
  }

  top = max(min(caret.1 - frame.rows / 2, rows.size - frame.rows), 0)
  for row, runs in rows[top..].first_items(frame.rows) { frame.put_row(0, row, runs) }
  frame.cursor = (caret.0, caret.1 - top)
}

// Returns the rows of the choice's text, and the caret's column and row if it has the caret.
fn description(
  state: App,
  choice: Size,
  columns: Size,
  height: Size,
) -> (List<List<Run>>, (Int, Int)) {
  styles = highlights(state.draft.review.readings[choice])
  if choice == state.choice { return state.editor.visible_rows(columns, height, styles) }

  (tui.wrap(tui.styled_runs(state.draft.key.choices[choice].text, styles), columns), (0, 0))
}

fn highlights(read: Reading) -> List<StyledRange> {
  read.stated.map(stated => StyledRange { start: stated.start, end: stated.end, style: recognized })
    + read.prose.map(words => StyledRange { start: words.start, end: words.end, style: prose })
}

fn with_margin_and_leader(
  state: App,
  choice: Size,
  take text_rows: List<List<Run>>,
  margin: Size,
  columns: Size,
) -> List<List<Run>> {
  var rows = text_rows
  target = printing.destination_text(state.draft.key.choices[choice].leads_to)
  printing.add_leader(
    edit rows,
    Run { text: tui.truncate(target, columns - 4), style: Style { bold: true } },
    columns,
  )

  mark = match messages.severities(state.draft.value, choice).min_by(severity => Int(severity)) {
    some(worst) => Run { text: "{worst.mark} ", style: severity_style(worst) }
    none => Run { text: "  " }
  }

  label = Run {
    text: key.label(choice).pad_start(margin - 3),
    style: Style { bold: true, reverse: choice == state.choice },
  }

  for at, edit row in rows {
    row.insert(0, Run { text: " ".repeat(if at == 0 { 1 } else { margin }) })
  }

  rows[0].insert(0, label)
  rows[0].insert(0, mark)
  rows
}
