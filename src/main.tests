// These tests run the real main on a simulated machine.
import extra/tui
import server/scenarios {
  CommandResult, HostProcess, becomes_true, main_host, read_file, run_command, start_command,
  write_file,
}
import ./key
import ./keyboard {
  ctrl_c, ctrl_n, ctrl_p, ctrl_q, ctrl_t, ctrl_u, ctrl_z, down, escape, f1, f2, f3, f4, f5,
  page_down, page_up, up,
}
import ./samples { example_key, hedgerow_csv, key_of, plants_csv, riverside_csv, volunteer_terms }

const plants = "name,habit\nIvy,vine\nGorse,shrub\n"

fn with_files(scene: fn()) {
  scenarios.run(main, autostart: false, files: [("plants.csv", plants)], scene)
}

fn start_editor() -> HostProcess {
  editor = start_command("plants.csv key.json", has_terminal: true)
  press(editor, "", "1b")
  editor
}

// Types the keys, and waits for the screen to show the text.
fn press(editor: HostProcess, keys: Str, expected: Str) {
  editor.type_text(keys)
  expect becomes_true(5s, () => {
    var pane = tui.Pane.new(80, 24, 0)
    _ = pane.push(editor.terminal_output().bytes)
    pane.frame(0).text().contains(expected)
  })
}

fn is_on_disk(text: Str) -> Bool {
  read_file("key.json") is some(saved) and saved.contains(text)
}

test "the key is saved as it's typed, and is there next time" with scenarios {
  with_files(() => {
    editor = start_editor()
    press(editor, "Vine", "1a Vine")
    expect becomes_true(1s, () => is_on_disk("Vine"))
    editor.signal(:kill)
    press(start_editor(), " or tree", "1a Vine or tree")
  })
}

test "the last keys are saved, however the editor is stopped" with scenarios {
  with_files(() => {
    editor = start_editor()
    press(editor, "Vine", "1a Vine")
    match each("Ctrl-Q", "Ctrl-C", "hangup") {
      "Ctrl-Q" => {
        editor.type_text(ctrl_q)
        expect editor.wait_for_exit(5s) == 0
      }
      "Ctrl-C" => {
        editor.type_text(ctrl_c)
        expect editor.wait_for_exit(5s) == 130
      }
      else => {
        editor.signal(:hup)
        _ = editor.wait_for_exit(5s)
      }
    }

    expect is_on_disk("Vine")
  })
}

test "a second editor doesn't overwrite the first, or lose its own work" with scenarios {
  with_files(() => {
    (first, second) = (start_editor(), start_editor())
    first.type_text("Vine{ctrl_q}")
    expect first.wait_for_exit(5s) == 0

    press(second, "Shrub", "Not saved: another program")
    press(second, "", "The key is rescued in fieldkey-rescue-1.json")
    second.type_text(ctrl_q)
    expect second.wait_for_exit(5s) == 2
    expect second.terminal_output()
      .contains("the key's file. The key is rescued in fieldkey-rescue-1.json")
    expect is_on_disk("Vine") and second.terminal_output().contains(`"text": "Shrub"`)
  })
}

test "Ctrl-Q cancels a dialog, and quits" with scenarios {
  with_files(() => {
    write_file("plants.csv", hedgerow_csv)
    editor = start_editor()
    editor.type_text("Evergreen\rivy\r")
    press(editor, "\rBram", "Where does 1a lead?")
    editor.type_text(ctrl_q)
    expect editor.wait_for_exit(5s) == 0 and is_on_disk(`"plant": "Ivy"`)
  })
}

const dialog_keys: List<Text> = ["\r", f1, f2, f3, f4, f5, "{f5}{ctrl_n}", ctrl_p]

test "Ctrl-Q quits from any dialog, and keeps nothing that was typed there" with scenarios {
  with_files(() => {
    editor = start_editor()
    editor.type_text("Vine{dialog_keys[each(0..dialog_keys.size)]}Ivy{ctrl_q}")
    expect editor.wait_for_exit(5s) == 0
    expect is_on_disk(`"text": "Vine"`) and not is_on_disk("Ivy")
  })
}

test "a file that can't be used is reported, and left alone" with scenarios {
  with_files(() => {
    swapped = run_command("plants.csv plants.csv")
    expect swapped.exit_code == 2 and swapped.stderr.contains("doesn't hold a key")
    expect read_file("plants.csv") == plants

    write_file("bad.csv", "name,habit\nIvy,vine\nIvy,tree\n")
    expect run_command("bad.csv key.json") == CommandResult {
      exit_code: 2,
      stderr: "fieldkey: line 3 of the species file: Ivy is listed twice\n",
    }

    expect run_command("none.csv key.json").stderr.contains("can't read the species file")
    expect run_command("plants.csv key.json").stderr.contains("can't use the terminal")
  })
}

test "a cell that mixes a denial with other states is refused" with scenarios {
  with_files(() => {
    write_file("bad.csv", riverside_csv.replace("solid", "solid/not hollow"))
    refused = run_command("bad.csv key.json --check")
    expect refused.exit_code == 2 and refused.stderr.contains("line 6 of the species file")
  })
}

fn refusal(file: Str) -> Text {
  write_file("bad.csv", file)
  refused = run_command("bad.csv key.json")
  expect refused.exit_code == 2
  refused.stderr
}

test "an odd cell among months is refused" with scenarios {
  with_files(() => {
    expect refusal(hedgerow_csv.replace("March to May", "late March")).contains(
      "line 2 of the species file: flowering is “late March”, but expected months such as"
    )
  })
}

test "an odd cell in a yes-or-no column is refused" with scenarios {
  with_files(() => {
    file = hedgerow_csv.replace("yes", each("yes", "present")).replace("shrub,no", "shrub,few")
    expect refusal(file)
      .contains("line 6 of the species file: thorns is “few”, but expected yes or no")
  })
}

test "a finished key prints, until the species file contradicts it" with scenarios {
  with_files(() => {
    expect run_command("plants.csv key.json --print").stderr.contains("there's no key at")
    editor = start_editor()
    editor.type_text("{ctrl_t}{ctrl_q}")
    expect editor.wait_for_exit(5s) == 0
    expect run_command("plants.csv key.json --check") == CommandResult {}
    printed = run_command("plants.csv key.json --print")
    expect printed.stdout.contains("1b  Habit shrub ...") and not printed.stdout.contains("DRAFT")

    write_file("plants.csv", "name,habit\nGorse,shrub/vine\nIvy,shrub\n")
    checked = run_command("plants.csv key.json --check")
    expect checked.exit_code == 1
    expect checked.stdout.starts_with(
      "✗ 1a contradicts the record: Ivy has habit shrub, but 1a says vine.\n"
    )
    expect run_command("plants.csv key.json --print").stdout.starts_with("DRAFT")
  })
}

test "the check lists a choice that no plant fits, and a pair that can't be reached"
    with scenarios {
  with_files(() => {
    write_file("plants.csv", plants_csv)
    written = key_of(["Tree with thorns", "Not a tree", "Herb", "Vine"])
    write_file("key.json", key_file.encode(written))
    checked = run_command("plants.csv key.json --check")
    lines = checked.stdout.lines()
    expect checked.exit_code == 1 and lines.has("! 1a fits none of the plants that reach it.")
    expect lines.has("… Pair 2 can't be reached, since no choice leads to it.")
  })
}

test "printing and checking at once is refused" with scenarios {
  with_files(() => {
    refused = run_command("plants.csv key.json --print --check")
    expect refused.exit_code == 2 and refused.stdout == ""
    expect refused.stderr.contains("choose either --print or --check")
  })
}

test "Page Down and Page Up move by five pairs, and stop at the key's ends" with scenarios {
  with_files(() => {
    write_file("plants.csv", plants_csv)
    write_file("key.json", example_key)
    editor = start_editor()
    for label in ["6a", "11a", "11b"] { press(editor, page_down, "At {label}") }
    for label in ["6b", "1b", "1a"] { press(editor, page_up, "At {label}") }
  })
}

test "a crash or a failing disk leaves the old key or the new one" with scenarios {
  with_files(() => {
    first = start_editor()
    first.type_text("Vine{ctrl_q}")
    expect first.wait_for_exit(5s) == 0

    simulate(() => {
      second = start_command("plants.csv key.json", has_terminal: true)
      second.type_text(" or shrub{ctrl_q}")
      _ = second.wait_for_exit(1m)
    })

    expect is_on_disk(`"text": "Vine"`) or is_on_disk(`"text": "Vine or shrub"`)
  })
}

// Returns the text of 1a, if the file opens as a key.
fn first_choice(name: Str) -> Text? {
  printed = run_command("plants.csv {name} --print")
  if printed.exit_code != 0 { return none }

  (_, rest) = printed.stdout.cut_text("\n1a ")
  (try rest).cut_text(" ..").0.trim()
}

test "what's typed after another program changes the key's file is rescued" with scenarios {
  with_files(() => {
    write_file("fieldkey-rescue-1.json", "an earlier rescue")
    editor = start_editor()
    editor.type_text("Shrub")
    expect becomes_true(1s, () => is_on_disk("Shrub"))

    write_file("key.json", "theirs")
    editor.type_text(" with thorns")
    scenarios.wait(2s)
    editor.signal(each(:hup, :kill))
    _ = editor.wait_for_exit(5s)

    expect first_choice("fieldkey-rescue-2.json") == "Shrub with thorns"
    expect read_file("key.json") == "theirs"
    expect read_file("fieldkey-rescue-1.json") == "an earlier rescue"
  })
}

fn files_on_disk() -> Map<Text, List<u8>> { main_host().edit_disk(disk => disk.files) }

// Why the key can't be saved to its own file.
type Trouble = replaced | emptied | denied

fn Trouble.begin(self) {
  main_host().edit_disk(disk => match self {
    :replaced => disk.write_file("key.json", "theirs")
    :emptied => disk.write_file("key.json", "")
    :denied => disk.denied = ["key.json"]
  })
}

type Stop = ctrl_q | ctrl_c | hangup | terminate | kill

fn Stop.apply(self, editor: HostProcess) {
  match self {
    :ctrl_q => editor.type_text(ctrl_q)
    :ctrl_c => editor.type_text(ctrl_c)
    :hangup => editor.signal(:hup)
    :terminate => editor.signal(:term)
    :kill => {
      // A kill gives no time to save.
      scenarios.wait(1s)
      editor.signal(:kill)
    }
  }

  expect becomes_true(5s, () => editor.exit_code() is not none)
}

test "whatever stops the saving and the editor, the key is in one new file and no other changes"
    with scenarios {
  with_files(() => {
    (taken, free): (List<Int>, Int) = each(([], 1), ([1, 2], 3), ([1, 3], 2))
    editor = start_editor()
    editor.type_text("Shrub")
    expect becomes_true(1s, () => is_on_disk("Shrub"))

    for number in taken {
      write_file("fieldkey-rescue-{number}.json", "an earlier rescue")
    }

    each(Trouble.all).begin()
    before = files_on_disk()
    editor.type_text(" with")
    scenarios.wait(1s)
    press(editor, " thorns", "1a Shrub with thorns")
    each(Stop.all).apply(editor)

    var after = files_on_disk()
    expect first_choice("fieldkey-rescue-{free}.json") == "Shrub with thorns"
    _ = after.swap_remove("fieldkey-rescue-{free}.json")
    expect after == before
  })
}

test "a run in which every save works writes only the key" with scenarios {
  with_files(() => {
    editor = start_editor()
    press(editor, "Shrub", "1a Shrub")
    each(Stop.all).apply(editor)
    expect files_on_disk().keys().sorted() == ["key.json", "plants.csv"]
  })
}

test "editors that rescue the same words at once each get a file of their own" with scenarios {
  with_files(() => {
    editors = [start_editor(), start_editor(), start_editor()]
    Trouble.replaced.begin()
    for editor in editors { editor.type_text("Shrub") }
    scenarios.wait(2s)
    for at, editor in editors { editor.type_text(" {at}{ctrl_q}") }
    expect editors.all(editor => editor.wait_for_exit(5s) == 2)

    rescued = [1, 2, 3].filter_map(number => first_choice("fieldkey-rescue-{number}.json"))
    expect rescued.sorted() == ["Shrub 0", "Shrub 1", "Shrub 2"]
  })
}

test "a rescue that fails is reported, and tried again" with scenarios {
  with_files(() => {
    editor = start_editor()
    main_host().edit_disk(disk => disk.denied = ["key.json", "fieldkey-rescue-1.json"])
    press(editor, "Shrub", "The rescue failed too")
    Trouble.denied.begin()
    press(editor, "", "The key is rescued in fieldkey-rescue-1.json")

    write_file("fieldkey-rescue-1.json", "theirs")
    press(editor, "", "The rescue failed too: another program has changed fieldkey-rescue-1.json")
    editor.type_text(" or vine{ctrl_q}")
    expect editor.wait_for_exit(5s) == 2
    expect editor.terminal_output().contains(`"text": "Shrub or vine"`)
    expect files_on_disk().keys().sorted() == ["fieldkey-rescue-1.json", "plants.csv"]
    expect read_file("fieldkey-rescue-1.json") == "theirs"
  })
}

test "saving goes back to the key's own file when it can" with scenarios {
  with_files(() => {
    editor = start_editor()
    Trouble.denied.begin()
    press(editor, "Shrub", "The key is rescued in")
    main_host().edit_disk(disk => disk.denied = [])
    editor.type_text(" or vine{ctrl_q}")
    expect editor.wait_for_exit(5s) == 0 and first_choice("key.json") == "Shrub or vine"
  })
}

test "the rescue follows a new key back to being blank" with scenarios {
  with_files(() => {
    editor = start_editor()
    Trouble.replaced.begin()
    press(editor, "Shrub", "The key is rescued in")
    editor.type_text(ctrl_z)
    Stop.kill.apply(editor)
    expect read_file("fieldkey-rescue-1.json") == key_file.encode(KeyFile.missing().key)
  })
}

test "an edited key is rescued on quitting, if its file was changed after the last edit"
    with scenarios {
  with_files(() => {
    editor = start_editor()
    editor.type_text("Shrub")
    expect becomes_true(1s, () => is_on_disk("Shrub"))

    each(Trouble.all).begin()
    before = files_on_disk()
    stop = each(Stop.ctrl_q, :ctrl_c, :hangup, :terminate)
    stop.apply(editor)
    if stop is :ctrl_q | :ctrl_c {
      expect editor.exit_code() == 2
      expect editor.terminal_output().contains("The key is rescued in fieldkey-rescue-1.json")
    }

    var after = files_on_disk()
    expect first_choice("fieldkey-rescue-1.json") == "Shrub"
    _ = after.swap_remove("fieldkey-rescue-1.json")
    expect after == before
  })
}

test "a key that wasn't edited isn't rescued, whatever became of its file" with scenarios {
  with_files(() => {
    if each(true, false) {
      write_file("key.json", key_file.encode(key_of(["Vine", ""])))
    }

    editor = start_editor()
    press(editor, down, "At 1b")
    each(Trouble.all).begin()
    before = files_on_disk()
    Stop.ctrl_q.apply(editor)
    expect editor.exit_code() == 0 and files_on_disk() == before
  })
}

test "an edited key whose file was removed is saved again on quitting" with scenarios {
  with_files(() => {
    editor = start_editor()
    editor.type_text("Shrub")
    expect becomes_true(1s, () => is_on_disk("Shrub"))

    main_host().edit_disk(disk => disk.files.retain((name, _) => name != "key.json"))
    Stop.ctrl_q.apply(editor)
    expect editor.exit_code() == 0 and first_choice("key.json") == "Shrub"
  })
}

// The files are the example's plants, and a key with the volunteers' terms.
fn with_terms(lines: [Str], scene: fn()) {
  with_files(() => {
    write_file("plants.csv", plants_csv)
    write_file("key.json", key_file.encode(key_of(lines, volunteer_terms)))
    scene()
  })
}

test "a term whose column is gone is kept, but ignored with a warning" with scenarios {
  with_terms(["Stems prickly", ""], () => {
    file = plants_csv.utf8_lossy()
    write_file("plants.csv", file.replace(",Thorns", "").replace(",yes,", ",").replace(",no,", ","))
    checked = run_command("plants.csv key.json --check")
    expect checked.exit_code == 1
      and checked.stdout.starts_with(
        "! The term “Stems prickly” is ignored, since its meaning isn't wholly recognized without terms.\n"
      )

    editor = start_editor()
    press(editor, "", "Possible: 12 of 12")
    press(editor, "{down}Herb", "! Ignored terms (F4 says why): “Stems prickly”")
    Stop.ctrl_q.apply(editor)
    expect editor.exit_code() == 0 and is_on_disk(`"text": "Herb"`)

    write_file("plants.csv", file)
    expect_listed(start_editor(), ["Japanese barberry", "Multiflora rose"])
  })
}

fn expect_listed(editor: HostProcess, names: [Str]) {
  press(editor, "", "Possible: {names.size} of 12")
  for name in names { press(editor, "", "│{name}") }
}

test "an ignored term doesn't make a finished key a draft" with scenarios {
  with_files(() => {
    write_file(
      "key.json",
      key_file.encode(key_of(["Climber > Ivy", "Shrub > Gorse"], volunteer_terms)),
    )
    printed = run_command("plants.csv key.json --print")
    expect printed.stdout.contains("1a  Climber ...") and not printed.stdout.contains("DRAFT")
    expect run_command("plants.csv key.json --check").exit_code == 1
  })
}

test "the terms are rescued with the key" with scenarios {
  with_terms(["", ""], () => {
    editor = start_editor()
    editor.type_text("Climber")
    expect becomes_true(1s, () => is_on_disk(`"text": "Climber"`))

    write_file("key.json", "theirs")
    Stop.ctrl_q.apply(editor)
    expect editor.exit_code() == 2 and read_file("key.json") == "theirs"
    expect read_file("fieldkey-rescue-1.json")
      == key_file.encode(key_of(["Climber", ""], volunteer_terms))

    rescued = start_command("plants.csv fieldkey-rescue-1.json", has_terminal: true)
    expect_listed(rescued, ["Kudzu", "Oriental bittersweet"])
  })
}

test "a term is there next time, and the page has my words and not their meaning" with scenarios {
  with_files(() => {
    write_file("plants.csv", plants_csv)
    editor = start_editor()
    press(editor, "Leaves in pairs (look at the stem){f5}{ctrl_n}\rLeaves opposite\r", "1 choice")
    Stop.ctrl_q.apply(editor)
    expect_listed(start_editor(), ["Himalayan balsam", "Purple loosestrife", "Amur honeysuckle"])

    page = run_command("plants.csv key.json --print").stdout
    expect page.contains("Leaves in pairs (look at the stem)") and not page.contains("opposite")
  })
}

test "the check uses the terms" with scenarios {
  with_terms(["Climber > Tree of heaven", "Woody plant"], () => {
    expect run_command("plants.csv key.json --check").stdout.contains("✗ 1a contradicts the record")
  })
}

test "the check goes by Not as above, and the page has it as it was typed" with scenarios {
  with_terms(["Herb", "Otherwise > 2", "Thorns present", "Not as above > Multiflora rose"], () => {
    expect run_command("plants.csv key.json --check").stdout.contains(
      "✗ 2b contradicts the record: Multiflora rose has thorns present, but 2b says absent."
    )

    page = run_command("plants.csv key.json --print").stdout
    expect page.contains("1b       Otherwise ...") and page.contains("2b       Not as above ...")
  })
}

test "Not as above follows a term, an undo, and a first choice that's retyped" with scenarios {
  with_files(() => {
    write_file("plants.csv", plants_csv)
    editor = start_editor()
    editor.type_text("Climber{f5}{ctrl_n}\rVine\r")
    press(editor, "", "1 choice")
    press(editor, escape, "At 1a")
    press(editor, "{down}Not as above", "Possible: 10 of 12")
    press(editor, "{f5}\r\r or tree\r", "Possible: 9 of 12")
    press(editor, ctrl_z, "Possible: 10 of 12")
    Stop.ctrl_q.apply(editor)

    reopened = start_editor()
    press(reopened, down, "Possible: 10 of 12")
    press(reopened, "{up}{ctrl_u}Herb{down}", "At 1b")
    expect_listed(reopened, [
      "Japanese barberry",
      "Multiflora rose",
      "Amur honeysuckle",
      "Tree of heaven",
      "Kudzu",
      "Oriental bittersweet",
    ])
  })
}

test "a saved term called Otherwise is kept, but ignored with a warning" with scenarios {
  with_files(() => {
    terms = [key.Term { words: "Otherwise", meaning: "Vine" }]
    write_file("key.json", key_file.encode(key_of(["Vine > Ivy", "Otherwise > Gorse"], terms)))
    expect run_command("plants.csv key.json --check").stdout
      == "! The term “Otherwise” is ignored, since its words are kept for a pair's second choice.\n"
  })
}

const readme: [u8] = embed "../README.md"
const hedge_csv: [u8] = embed "../example/hedge.csv"

// Does README.md have this text, as an indented block?
fn is_in_readme(text: Str) -> Bool {
  readme.contains(
    text.lines().map(line => if line.is_empty() { "" } else { "    {line}" }).join("\n")
  )
}

test "the example in README.md runs as it's shown" with scenarios {
  with_files(() => {
    write_file("plants.csv", hedge_csv)
    editor = start_editor()
    press(editor, "{f2}Hedge plants\rVine", "Possible: 1 of 3")
    press(editor, "\r\r{down}Shrub", "Thorns present")
    press(editor, ctrl_t, "3 of 3 plants keyed")
    Stop.ctrl_q.apply(editor)

    page = run_command("plants.csv key.json --print").stdout
    expect page.starts_with("Hedge plants") and is_in_readme(page)
    expect is_in_readme(hedge_csv.utf8_lossy())

    write_file("key.json", key_file.encode(key_of(["Vine > Gorse", ""])))
    flag = run_command("plants.csv key.json --check").stdout.lines()[0]
    expect flag.starts_with("✗ ") and readme.contains(flag.trim_prefix("✗ "))
  })
}
