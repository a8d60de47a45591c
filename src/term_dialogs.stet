// The list of the author's own terms, and the form for one of them.
import extra/term_ui as ui
import extra/tui { Style }
import ./app { App, TermForm }
import ./key_pane
import ./words

const muted = Style { dim: true }

// The box leaves the top of the screen in view, so that the plants can be seen to change.
pub fn show_list(edit state: App, was_selected: Size) {
  count = state.draft.key.terms.size
  ui.dialog("terms", "My words (Esc closes)", width: :fill, height: :percent(60), () => {
    columns = [
      ui.TableColumn { title: "My words" },
      ui.TableColumn { title: "Meaning" },
      ui.TableColumn { title: "Used by", width: :fixed(11) },
    ]

    selected = ui.table_list("terms", columns, count, was_selected, (at, column) => {
      show_cell(state, at, column)
    })

    state.dialog = :terms(selected)
    ui.label("^N add  Enter change  ^X remove  ^Z undo  ^Y redo", style: muted)

    if ui.is_pressed(:char('n'), mods: :ctrl) { state.open_term(count) }
    if ui.is_pressed(:enter) { state.open_term(selected) }
    if selected < count and ui.is_pressed(:char('x'), mods: :ctrl) { state.remove_term(selected) }
    if ui.is_pressed(:char('z'), mods: :ctrl) { state.undo() }
    if ui.is_pressed(:char('y'), mods: :ctrl) { state.redo() }
    if ui.is_pressed(:escape) { state.dialog = none }
  })
}

fn show_cell(state: App, at: Size, column: Size) {
  (term, refusal) = (state.draft.key.terms[at], state.draft.review.glossary.refusals[at])
  match column {
    0 => ui.text(words.tidy(term.words))
    1 => ui.text(words.tidy(term.meaning))
    _ if refusal is not none => ui.label("ignored", style: key_pane.severity_style(:warning))
    else => ui.label(state.draft.use_count(term).with_noun("choice", "choices"))
  }
}

pub fn show_form(edit state: App, take opened: TermForm) {
  var form = opened
  title = if form.at < state.draft.key.terms.size { "Change a term" } else { "A new term" }
  ui.dialog("term", "{title} (Esc cancels)", width: :fixed(66), () => {
    ui.label("My words, such as Leaves in pairs", style: muted)
    if ui.text_input("words", edit form.term.words) { ui.focus("meaning") }

    ui.label("Their meaning, such as Leaves opposite", style: muted)
    is_entered = ui.text_input("meaning", edit form.term.meaning)
    if form.refusal is some(refusal) {
      ui.text("Refused, since {refusal.why}.", style: key_pane.severity_style(:mistake))
    }

    if is_entered {
      form.refusal = state.set_term(form.at, form.term)
      if form.refusal is some(refusal) and refusal.is_of_words() { ui.focus("words") }
    }

    is_done = (is_entered and form.refusal is none) or ui.is_pressed(:escape)
    state.dialog = if is_done { :terms(form.at) } else { :term(form) }
  })
}
