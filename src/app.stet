// The editor's state, and what the user can do to it. There are no ports here.
import extra/tui { Editor, Event }
import ./draft { Draft }
import ./key { Key, Term, is_renumbered, moved }
import ./messages
import ./offer { Offer }
import ./outlook { Outlook }
import ./review { own_fork }
import ./species { Species }
import ./terms { Refusal }
import ./words

// The state is copied for each event, so whatever is large is Frozen.
pub type App {
  pub readonly draft: Frozen<Draft>,
  // The choice that has the caret. `editor` holds its text.
  pub readonly choice: Size = 0,
  pub readonly editor: Editor,
  // This is for the caret's choice. It's kept because it's slow to work out for every frame.
  pub readonly offer: Offer?,
  pub dialog: Dialog? = none,
  // What the last command did, or why it did nothing.
  pub notice: Text = "",
  earlier: List<Frozen<Version>> = [],
  later: List<Frozen<Version>> = [],
  // What's typed in one choice, without leaving it, is undone as one step.
  is_typing: Bool = false,
}
  // What Ctrl-T writes was worked out for the key as it is now.
  claim @choice < @draft.key.choices.size and @offer == offer.at_choice(@draft.value, @choice)

data Version { key: Key, choice: Size }

pub type Dialog =
  | destination(Picker)
  | title(Text)
  | help
  | traits
  | flags
  | preview
  | terms(selected: Size)
  | term(TermForm)

// `at` is a position among the terms, or their number for a new one.
pub data TermForm { at: Size, term: Term, refusal: Refusal? = none }

pub data Picker { filter: Text = "", selected: Size = 0 }

// Where the user can have a choice lead. A plant is a position among the plants.
pub type Target = new_pair | pair(Size) | plant(Size) | nowhere

pub fn App.new(take written: Key, take flora: Species) -> App {
  reviewed = Draft.new(written, Frozen.of(flora))
  App {
    editor: editor_for(written, 0),
    offer: offer.at_choice(reviewed, 0),
    draft: Frozen.of(reviewed),
  }
}

fn editor_for(written: Key, choice: Size) -> Editor {
  Editor.with_text(written.choices[choice].text, [])
}

pub fn App.outlook(self) -> Outlook {
  Outlook.new(@draft.value, @choice, @editor.before_cursor.size)
}

// Puts the caret at the end of the choice.
pub fn App.go_to(edit self, choice: Size) { @show(@draft, choice) }

fn App.show(edit self, take shown: Frozen<Draft>, choice: Size) {
  @editor = editor_for(shown.key, choice)
  @offer = offer.at_choice(shown.value, choice)
  @draft = shown
  @choice = choice
  @is_typing = false
}

// Stops at the first choice or the last.
pub fn App.move_by(edit self, choices: Int) {
  @go_to((@choice + choices).clamp(0, @draft.key.choices.size - 1))
}

// Goes to the next choice that's flagged, round the end of the key. `step` is 1 or -1.
pub fn App.go_to_flag(edit self, step: Int) {
  count = @draft.key.choices.size
  for distance in 1..=count {
    choice = (@choice + step * distance).floor_mod(count)
    if not messages.severities(@draft.value, choice).is_empty() { return @go_to(choice) }
  }
}

// Goes to the pair that the choice leads to.
pub fn App.follow(edit self) {
  if @draft.key.choices[@choice].leads_to is :pair(next) { @go_to(2 * next) }
}

// Goes to the choice that leads to this pair.
pub fn App.go_back(edit self) {
  if @draft.key.choice_leading_to(@choice / 2) is some(from) { @go_to(from) }
}

fn App.version(self) -> Frozen<Version> { Frozen.of(Version { key: @draft.key, choice: @choice }) }

fn App.reviewed(self, take edited: Key) -> Frozen<Draft> {
  Frozen.of(Draft.new(edited, @draft.flora))
}

// Changes the key as one step that can be undone, and puts the caret at the end of a choice.
fn App.change(edit self, take edited: Key, caret: Size) { @change_to(@reviewed(edited), caret) }

fn App.change_to(edit self, take edited: Frozen<Draft>, caret: Size) {
  claim identical(@draft, old edited) and @choice == caret

  if edited.key != @draft.key { @begin_step() }
  @show(edited, caret)
}

fn App.begin_step(edit self) {
  @earlier.push(@version())
  @later.clear()
}

// Has the key been edited since it was opened, even by a step that was then undone?
pub fn App.was_edited(self) -> Bool { not @earlier.is_empty() or not @later.is_empty() }

pub fn App.undo(edit self) {
  restored = @earlier.pop() else return @notice.add("There's nothing to undo.")
  @later.push(@version())
  @show(@reviewed(restored.key), restored.choice)
}

pub fn App.redo(edit self) {
  restored = @later.pop() else return @notice.add("There's nothing to redo.")
  @earlier.push(@version())
  @show(@reviewed(restored.key), restored.choice)
}

// Applies a key or a paste to the choice's text. Returns false if it isn't one that edits text.
pub fn App.edit_text(edit self, event: Event) -> Bool {
  is_handled = match event {
    // A description is one paragraph, so nothing may put a line break in it.
    :key(:enter, _) | :key(:char('j'), :ctrl) => false
    :paste(text) => @editor.handle_event(:paste(one_line(text)))
    else => @editor.handle_event(event)
  }

  text = @editor.text()
  if text != @draft.key.choices[@choice].text {
    if not replace(edit @is_typing, true) { @begin_step() }
    var edited = @draft.key
    edited.set_text(@choice, text)
    @draft = @reviewed(edited)
    @offer = offer.at_choice(@draft.value, @choice)
  }

  is_handled
}

fn one_line(text: Str) -> Text {
  var line = ""
  for char in text.replace("\r\n", "\n").chars {
    line.push_char(if char.is_space() { ' ' } else { char })
  }

  line
}

// Returns where the choice could lead, with the likeliest first.
pub fn App.targets(self) -> List<Target> {
  possible = @draft.review.findings[@choice].possible
  endings: List<Target> = possible.map(at => Target.plant(at))
  var found: List<Target> = if endings.size == 1 {
    endings + [:new_pair]
  } else {
    [Target.new_pair] + endings
  }

  for pair in @draft.key.attachable_pairs(@choice) { found.push(:pair(pair)) }
  for at in 0..@draft.flora.plants.size {
    if not possible.has(at) { found.push(:plant(at)) }
  }

  found + [:nowhere]
}

pub fn App.lead_to(edit self, target: Target) {
  var edited = @draft.key, caret = @choice
  match target {
    :new_pair => caret = 2 * edited.branch(@choice)
    :pair(pair) => caret = edited.attach(@choice, pair)
    :plant(at) => edited.set_ending(@choice, @draft.flora.plants[at].name)
    :nowhere => edited.set_ending(@choice, none)
  }

  @change(edited, caret)
}

// The new pair follows the caret's choice if that leads nowhere. Otherwise it's left unattached.
pub fn App.insert_pair(edit self) {
  claim @draft.key.choices.size == (old @draft).key.choices.size + 2
  claim every at, before in (old @draft).key.choices {
    after = @draft.key.choices[moved(at, @choice / 2)]
    after.text == before.text
      and (before.leads_to is :nowhere
        or is_renumbered(before.leads_to, after.leads_to, @choice / 2))
  }

  if @draft.key.choices[@choice].leads_to is :nowhere { return @lead_to(:new_pair) }

  var edited = @draft.key
  position = @choice / 2 + 1
  edited.insert_pair(position)
  @change(edited, 2 * position)
  @notice = "Inserted pair {position + 1}. Press Enter on the choice that should lead to it."
}

// Removing the only pair leaves a blank one.
pub fn App.remove_pair(edit self) {
  var edited = @draft.key
  pair = @choice / 2
  caret = edited.choice_leading_to(pair) else max(2 * pair - 1, 0)
  if edited.pair_count() == 1 { edited.insert_pair(1) }
  edited.remove_pair(pair)
  @change(edited, caret)
  @notice = "Removed pair {pair + 1}. Ctrl-Z brings it back."
}

pub fn App.take_offer(edit self) {
  // The pair that's written has the caret. It has no overlap, leaves no plant out and has no gap,
  // and so it gets none of those flags.
  claim if old @offer is some(offered) and offered.can_be_taken((old @draft).value, old @choice) {
    own_fork(@draft.key, @choice / 2, @draft.review.readings).is_clean(@draft.flora.plants)
      and every flag in @draft.review.pair_flags[@choice / 2] { flag is :unattached }
  }

  offered = @offer else return @notice.add("There's nothing to suggest here.")
  if not offered.can_be_taken(@draft.value, @choice) {
    return @notice.add(
      "This choice already leads somewhere. Press Enter to give it a new pair first."
    )
  }

  (edited, caret) = offered.taken(@draft.value, @choice)
  proof review.a_clean_pair_has_no_warning(
    edited.review.pair_flags[caret / 2],
    own_fork(edited.key, caret / 2, edited.review.readings),
    edited.flora.plants,
  )
  @change_to(Frozen.of(edited), caret)
}

pub fn App.set_title(edit self, title: Str) {
  var edited = @draft.key
  edited.title = words.tidy(title)
  @change(edited, @choice)
}

// Opens the form for the term at this position, or for a new one after the last.
pub fn App.open_term(edit self, at: Size) {
  @dialog = :term(
    if at < @draft.key.terms.size {
      TermForm { at, term: @draft.key.terms[at], refusal: @draft.review.glossary.refusals[at] }
    } else {
      unrecognized =
        @draft.review.readings[@choice].first_unrecognized(@draft.key.choices[@choice].text)
      TermForm { at, term: Term { words: unrecognized else "", meaning: "" } }
    }
  )
}

// Changes the term at this position, or adds one after the last, unless it's refused.
pub fn App.set_term(edit self, at: Size, term: Term) -> Refusal? {
  require at <= @draft.key.terms.size
  claim @draft.key.choices == (old @draft).key.choices
  claim if result is not none { identical(self, old self) }

  var edited = @draft.key
  tidied = Term { words: words.tidy(term.words), meaning: words.tidy(term.meaning) }
  if at < edited.terms.size { edited.terms[at] = tidied } else { edited.terms.push(tidied) }

  changed = @reviewed(edited)
  if changed.review.glossary.refusals[at] is some(refusal) { return refusal }
  @change_to(changed, @choice)
  none
}

pub fn App.remove_term(edit self, at: Size) {
  claim @draft.key.choices == (old @draft).key.choices

  var edited = @draft.key
  removed = edited.terms.remove(at)
  @change(edited, @choice)
  @notice = "Removed “{words.tidy(removed.words)}”. Ctrl-Z brings it back."
}
