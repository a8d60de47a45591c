// The boxes that open over the editor.
import extra/term_ui as ui
import extra/tui { Run, Style }
import ./app { App, Picker, Target }
import ./key
import ./key_pane
import ./messages { Message }
import ./printing
import ./species { Species }
import ./term_dialogs
import ./values { Values }

const help = """
  Type a description in each choice, such as

    Leaves opposite, 5-10 cm long; stems hollow (snap one to see)

  Traits that are recognized turn cyan. Other words are in italics, and
  rule nothing out. Put a semicolon between parts of the plant.

  Up, Down         move to another choice, or further by Page Up and Down
  Enter            choose where this choice leads: a plant or a pair
  Ctrl-T           write in the suggestion
  Ctrl-N, Ctrl-X   insert a pair, or remove this one
  Ctrl-G, Ctrl-O   go where this choice leads, or back the way it came
  Tab, Shift-Tab   go to the next flag, or the one before
  Shift-Up, Down   scroll the possible plants
  Ctrl-Z, Ctrl-Y   undo, redo
  F2, F3, F4       set the title, list the traits, list all the flags
  F5               teach it my own words, such as "Leaves in pairs"
  Ctrl-P           see the key as it will be printed
  Ctrl-Q           quit. The key is saved as you type

  Flags:  ✗ a mistake   ! a warning   … a loose end
  """

pub fn show(edit state: App) {
  match state.dialog else return {
    :destination(picker) => pick_destination(edit state, picker)
    :title(typed) => edit_title(edit state, typed)
    :terms(selected) => term_dialogs.show_list(edit state, selected)
    :term(form) => term_dialogs.show_form(edit state, form)
    :help => show_lines(edit state, "Help", help)
    :preview => {
      show_lines(
        edit state,
        "To print this, run fieldkey with --print",
        printing.page(state.draft.value),
      )
    }
    :traits => {
      flora = state.draft.flora
      show_rows(edit state, "Traits", flora.traits.size, trait_id => ui.styled_text([
        Run { text: "{flora.traits[trait_id].name}: ", style: Style { bold: true } },
        Run { text: recorded_values(flora.value, trait_id) },
      ]))
    }
    :flags => {
      all = messages.for_key(state.draft.value)
      title = all.size.with_noun("flag", "flags")
      show_rows(edit state, title, all.size, row => show_message(all[row]))
    }
  }
}

fn show_lines(edit state: App, title: Str, text: Str) {
  lines = text.lines()
  show_rows(edit state, title, lines.size, row => ui.text(lines[row]))
}

fn show_rows(edit state: App, title: Str, count: Size, show_row: fn(Size)) {
  ui.dialog("rows", "{title} (Esc closes)", width: :fill, height: :fill, () => {
    ui.scroll_list("rows", count, row => show_row(row))
    if ui.is_pressed(:escape) or ui.is_pressed(:enter) { state.dialog = none }
  })
}

pub fn show_message(message: Message) {
  ui.row(gap: 1, () => {
    style = key_pane.severity_style(message.severity)
    ui.label(message.severity.mark, style: style)
    ui.text(message.text, style: style, width: :fill)
  })
}

// Says what the species file has for the trait, over all of its plants.
fn recorded_values(flora: Species, trait_id: Size) -> Text {
  if flora.traits[trait_id].kind is :presence { return "present or absent" }
  if flora.traits[trait_id].kind is :states(states) and not states.is_empty() {
    return states.map(state => state.name).join(" or ")
  }

  var all = Values {}
  for plant in flora.plants {
    if plant.record.get(trait_id) is some(recorded) { all = all.union(recorded) }
  }

  if all.is_empty() { "unknown for every plant" } else { flora.traits[trait_id].show(all) }
}

fn edit_title(edit state: App, take typed: Text) {
  var title = typed
  ui.dialog("title", "The key's title", () => {
    is_entered = ui.text_input("title", edit title)
    if is_entered { state.set_title(title) }
    state.dialog = if is_entered or ui.is_pressed(:escape) { none } else { :title(title) }
  })
}

fn pick_destination(edit state: App, take opened: Picker) {
  var picker = opened, chosen: Target? = none, is_open = true
  ui.dialog(
    "destination",
    "Where does {key.label(state.choice)} lead?",
    width: :fixed(60),
    height: :fixed(18),
    () => {
      is_entered =
        ui.text_input("filter", edit picker.filter, placeholder: "Type to search, and press Enter")
      if ui.has_changed("filter text", picker.filter) { picker.selected = 0 }

      targets = search(state, picker.filter)
      ui.separator()
      picker.selected = ui.list(
        "targets",
        targets.size,
        picker.selected,
        takes_focus: false,
        row => {
          remark = Run { text: target_remark(state, targets[row]), style: Style { dim: true } }
          ui.styled_text([Run { text: target_name(state, targets[row]) }, remark], wraps: false)
        },
      )

      if is_entered { chosen = targets.get(picker.selected) }
      if ui.is_pressed(:escape) { is_open = false }
    },
  )

  state.dialog = if is_open and chosen is none { :destination(picker) } else { none }
  if chosen is some(target) { state.lead_to(target) }
}

// Returns the targets with this in their names. A plant whose whole name it is comes first.
fn search(state: App, typed: Str) -> List<Target> {
  wanted = species.name_key(typed)
  var found = List<Target>()
  for target in state.targets() {
    name = species.name_key(target_name(state, target))
    if target is :plant(_) and name == wanted {
      found.insert(0, target)
    } else if name.contains(wanted) {
      found.push(target)
    }
  }

  found
}

fn target_name(state: App, target: Target) -> Text {
  match target {
    :new_pair => "A new pair"
    :pair(pair) => "Pair {pair + 1}"
    :plant(at) => state.draft.flora.plants[at].name
    :nowhere => "Nowhere yet"
  }
}

fn target_remark(state: App, target: Target) -> Text {
  leads_to = state.draft.key.choices[state.choice].leads_to
  match target {
    :new_pair if leads_to is not :nowhere => {
      ", whose first choice leads on to {printing.destination_text(leads_to)}"
    }
    :pair(0) => ", so that the key starts with this path"
    :pair(pair) => ": {state.draft.key.choices[2 * pair].text}"
    :plant(at) if not state.draft.review.findings[state.choice].possible.has(at) => " (ruled out)"
    else => ""
  }
}
