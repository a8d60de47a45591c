// The editor's state, and what the user can do to it. There are no ports here.
import extra/tui { Editor, Event }
import ./draft { Draft }
import ./key { Key }
import ./messages
import ./outlook { Outlook }
import ./species { Species }

// The state is copied for each event, so whatever is large is Frozen.
pub type App {
  pub readonly draft: Frozen<Draft>,
  // The choice that has the caret. `editor` holds its text.
  pub readonly choice: Size = 0,
  pub readonly editor: Editor,
}

pub fn App.new(take written: Key, take flora: Species) -> App {
  App { editor: editor_for(written, 0), draft: Frozen.of(Draft.new(written, Frozen.of(flora))) }
}

fn editor_for(written: Key, choice: Size) -> Editor {
  Editor.with_text(written.choices[choice].text, [])
}

pub fn App.outlook(self) -> Outlook {
  Outlook.new(@draft.value, @choice, @editor.before_cursor.size)
}

// Puts the caret at the end of the choice.
pub fn App.go_to(edit self, choice: Size) {
  @choice = choice
  @editor = editor_for(@draft.key, choice)
}

// Stops at the first choice or the last.
pub fn App.move_by(edit self, choices: Int) {
  @go_to((@choice + choices).clamp(0, @draft.key.choices.size - 1))
}

// Goes to the next choice that's flagged, round the end of the key. `step` is 1 or -1.
pub fn App.go_to_flag(edit self, step: Int) {
  count = @draft.key.choices.size
  for distance in 1..=count {
    choice = (@choice + step * distance).floor_mod(count)
    if not messages.severities(@draft.value, choice).is_empty() { return @go_to(choice) }
  }
}

// Applies a key or a paste to the choice's text. Returns false if it isn't one that edits text.
pub fn App.edit_text(edit self, event: Event) -> Bool {
  is_handled = match event {
    // A description is one paragraph, so nothing may put a line break in it.
    :key(:enter, _) | :key(:char('j'), :ctrl) => false
    :paste(text) => @editor.handle_event(:paste(one_line(text)))
    else => @editor.handle_event(event)
  }

  text = @editor.text()
  if text != @draft.key.choices[@choice].text {
    var edited = @draft.key
    edited.set_text(@choice, text)
    @draft = Frozen.of(Draft.new(edited, @draft.flora))
  }

  is_handled
}

fn one_line(text: Str) -> Text {
  var line = ""
  for char in text.replace("\r\n", "\n").chars {
    line.push_char(if char.is_space() { ' ' } else { char })
  }

  line
}
