// What the screen shows, and what each key does.
import extra/term_ui as ui
import extra/tui { Run, Style }
import ./app { App, Picker }
import ./dialogs
import ./key
import ./key_pane
import ./messages { Severity }
import ./unsaved { Unsaved }
import ./words

const muted = Style { dim: true }

// How many choices Page Up and Page Down move by.
const page_of_choices = 10

// `unsaved` is none unless the last save failed.
pub fn show(edit state: App, unsaved: Unsaved?) {
  ui.intercept_keys(event => {
    // A notice lasts until the next key.
    state.notice.clear()

    // This is here since a dialog shuts out the other shortcuts.
    if event is not :key(:char('q'), :ctrl) { return false }
    state.dialog = none
    ui.quit()
    true
  })

  heading(state)
  ui.row(height: :fill, () => {
    ui.panel("Key", width: :weighted(2), () => ui.control("key", height: :fill, _ => {
      ui.canvas((edit frame) => key_pane.draw(edit frame, state))
      handle_keys(edit state)
    }))

    ui.column(width: :weighted(1), () => at_the_caret(state))
  })

  checks(state)
  suggestion(state)
  status_line(state, unsaved)
  dialogs.show(edit state)
}

fn status_line(state: App, unsaved: Unsaved?) {
  if unsaved is some(failure) {
    ui.text(
      "Not saved: {failure.why}\n{failure.rescue.report()}",
      style: key_pane.severity_style(:mistake),
    )
  }

  ignored = state.draft.ignored_terms().map(((term, _)) => "“{words.tidy(term.words)}”")
  if not ignored.is_empty() {
    ui.label(
      " {Severity.warning.mark} Ignored terms (F4 says why): {ignored.join(", ")}",
      style: key_pane.severity_style(:warning),
    )
  }

  if not state.notice.is_empty() {
    return ui.label(" {state.notice}", style: Style { color: :green })
  }

  ui.label(
    " F1 help  F3 traits  Enter lead to  ^N new pair  Tab flags  ^Z undo  ^Q quit",
    style: muted,
  )
}

fn heading(state: App) {
  flags = messages.all_severities(state.draft.value)
    + messages.for_terms(state.draft.value).map(message => message.severity)
  plant_count = state.draft.flora.plants.size
  keyed_count = plant_count - state.draft.review.without_ending.size
  ui.row(gap: 2, padding: (1, 0), () => {
    title = state.draft.key.title
    ui.label(
      if title.is_empty() { "Untitled key" } else { title },
      style: Style { bold: true },
      width: :fill,
    )
    for severity in Severity.all {
      count = flags.count(flag => flag == severity)
      if count > 0 {
        ui.label("{severity.mark} {count}", style: key_pane.severity_style(severity))
      }
    }

    ui.label("{keyed_count} of {plant_count} plants keyed")
  })
}

fn at_the_caret(state: App) {
  flora = state.draft.flora
  seen = state.outlook()
  stated = seen.gathered.traits().keys()
  ui.panel("Possible: {seen.possible.size} of {flora.plants.size}", height: :fill, () => {
    ui.scroll_list("possible", seen.possible.size, takes_focus: false, row => {
      plant = flora.plants[seen.possible[row]]
      unknown = stated.filter(trait_id => not plant.record.has(trait_id))
      doubts = unknown.map(trait_id => " {flora.traits[trait_id].name}?").join("")
      ui.styled_text([Run { text: plant.name }, Run { text: doubts, style: muted }], wraps: false)
    })

    if ui.is_pressed(:up, mods: :shift) { ui.scroll_by("possible", -1) }
    if ui.is_pressed(:down, mods: :shift) { ui.scroll_by("possible", 1) }
  })

  if stated.is_empty() { return }
  ui.panel("The path says", height: :at_most(9), () => {
    for said in state.draft.describe(seen.gathered) { ui.text(said) }
  })
}

// Its height doesn't follow its content, so that the key doesn't jump about as flags come and go.
fn checks(state: App) {
  ui.panel("At {key.label(state.choice)}", height: :percent(27), () => {
    for message in messages.at_choice(state.draft.value, state.choice) {
      dialogs.show_message(message)
    }
  })
}

fn suggestion(state: App) {
  ui.row(height: :fixed(2), gap: 1, padding: (1, 0), () => {
    offered = state.offer else return ui.label(why_no_suggestion(state), style: muted)
    can_take = offered.can_be_taken(state.draft.value, state.choice)
    lead_in = match offered {
      :this_pair(_) => "^T writes this pair:"
      :opposite(_) => "^T writes the opposite:"
      :next_pair(_) => if can_take { "^T adds the next pair:" } else { "The most even split:" }
    }

    ui.label(lead_in, style: Style { color: :green, dim: not can_take })
    ui.column(width: :fill, () => match offered {
      :opposite(text) => ui.text(text)
      :this_pair(found) | :next_pair(found) => for side in [found.first, found.second] {
        count = Run { text: " ({side.plant_count.with_noun("plant", "plants")})", style: muted }
        ui.styled_text([Run { text: side.text }, count], wraps: false)
      }
    })
  })
}

fn why_no_suggestion(state: App) -> Str {
  is_written = not state.editor.text().is_blank()
  has_several = state.draft.review.findings[state.choice].possible.size > 1
  if is_written and has_several { "No trait in the species file divides these plants." } else { "" }
}

fn handle_keys(edit state: App) {
  if ui.is_pressed(:up) { state.move_by(-1) }
  if ui.is_pressed(:down) { state.move_by(1) }
  if ui.is_pressed(:page_up) { state.move_by(-page_of_choices) }
  if ui.is_pressed(:page_down) { state.move_by(page_of_choices) }
  if ui.is_pressed(:tab) { state.go_to_flag(1) }
  if ui.is_pressed(:tab, mods: :shift) { state.go_to_flag(-1) }
  if ui.is_pressed(:char('g'), mods: :ctrl) { state.follow() }
  if ui.is_pressed(:char('o'), mods: :ctrl) { state.go_back() }
  if ui.is_pressed(:enter) { state.dialog = :destination(Picker {}) }
  if ui.is_pressed(:char('t'), mods: :ctrl) { state.take_offer() }
  if ui.is_pressed(:char('n'), mods: :ctrl) { state.insert_pair() }
  if ui.is_pressed(:char('x'), mods: :ctrl) { state.remove_pair() }
  if ui.is_pressed(:char('z'), mods: :ctrl) { state.undo() }
  if ui.is_pressed(:char('y'), mods: :ctrl) { state.redo() }
  if ui.is_pressed(:function(1)) { state.dialog = :help }
  if ui.is_pressed(:function(2)) { state.dialog = :title(state.draft.key.title) }
  if ui.is_pressed(:function(3)) { state.dialog = :traits }
  if ui.is_pressed(:function(4)) { state.dialog = :flags }
  if ui.is_pressed(:function(5)) { state.dialog = :terms(0) }
  if ui.is_pressed(:char('p'), mods: :ctrl) { state.dialog = :preview }

  // This comes last, since the line editor has its own uses for some of the keys above.
  ui.on_event(event => state.edit_text(event))
}
