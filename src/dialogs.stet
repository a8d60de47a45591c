// The boxes that open over the editor.
import extra/term_ui as ui
import extra/tui { Run, Style }
import ./app { App, Picker, Target }
import ./key
import ./printing
import ./species

pub fn show(edit state: App) {
  match state.dialog else return {
    :destination(picker) => pick_destination(edit state, picker)
  }
}

fn pick_destination(edit state: App, take opened: Picker) {
  var picker = opened, chosen: Target? = none, is_open = true
  ui.dialog(
    "destination",
    "Where does {key.label(state.choice)} lead?",
    width: :fixed(60),
    height: :fixed(18),
    () => {
      is_entered =
        ui.text_input("filter", edit picker.filter, placeholder: "Type to search, and press Enter")
      if ui.has_changed("filter text", picker.filter) { picker.selected = 0 }

      wanted = species.name_key(picker.filter)
      targets = state.targets()
        .filter(target => species.name_key(target_name(state, target)).contains(wanted))
      ui.separator()
      picker.selected = ui.list(
        "targets",
        targets.size,
        picker.selected,
        takes_focus: false,
        row => {
          remark = Run { text: target_remark(state, targets[row]), style: Style { dim: true } }
          ui.styled_text([Run { text: target_name(state, targets[row]) }, remark], wraps: false)
        },
      )

      if is_entered { chosen = targets.get(picker.selected) }
      if ui.is_pressed(:escape) { is_open = false }
    },
  )

  state.dialog = if is_open and chosen is none { :destination(picker) } else { none }
  if chosen is some(target) { state.lead_to(target) }
}

fn target_name(state: App, target: Target) -> Text {
  match target {
    :new_pair => "A new pair"
    :pair(pair) => "Pair {pair + 1}"
    :plant(at) => state.draft.flora.plants[at].name
    :nowhere => "Nowhere yet"
  }
}

fn target_remark(state: App, target: Target) -> Text {
  leads_to = state.draft.key.choices[state.choice].leads_to
  match target {
    :new_pair if leads_to is not :nowhere => {
      ", whose first choice leads on to {printing.destination_text(leads_to)}"
    }
    :pair(0) => ", so that the key starts with this path"
    :pair(pair) => ": {state.draft.key.choices[2 * pair].text}"
    :plant(at) if not state.draft.review.findings[state.choice].possible.has(at) => " (ruled out)"
    else => ""
  }
}
