// Puts a review's flags into words.
import ./draft { Draft }
import ./key { label }
import ./profile { Profile, Statement }
import ./reading { Prose }
import ./review { Flag, PairFlag }
import ./words

// These are in the order that they're shown. A hint isn't a flag, and needs nothing done.
pub table Severity | mark: Str {
  mistake          | "✗"
  warning          | "!"
  hint             | "·"
  unfinished       | "…"
}

pub data Message { severity: Severity, text: Text }

// A longer list of plants ends in "and 5 more".
const max_names = 3

pub fn severity(flag: Flag) -> Severity {
  match flag {
    :contradicts_record(_) | :unknown_plant | :contradicts_path(_) => :mistake
    :also_possible(_) | :fits_no_plant => :warning
    :no_description | :leads_nowhere => :unfinished
  }
}

pub fn pair_severity(flag: PairFlag) -> Severity {
  match flag {
    :overlap | :left_out(_) | :gap(_) => :warning
    :unattached => :unfinished
  }
}

// Returns the severity of each of the choice's flags, and of its pair's.
pub fn severities(written: Draft, choice: Size) -> List<Severity> {
  written.review.findings[choice].flags.map(severity)
    + written.review.pair_flags[choice / 2].map(pair_severity)
}

// Returns the severity of every flag in the key.
pub fn all_severities(written: Draft) -> List<Severity> {
  claim (result.has(:mistake) or result.has(:unfinished))
    == ((any finding in written.review.findings { finding.flags.any(flag => flag.is_fault()) })
      or any flags in written.review.pair_flags { flags.has(:unattached) })

  written.review.findings.flat_map(finding => finding.flags.map(severity))
    + written.review.pair_flags.flat_map(flags => flags.map(pair_severity))
}

// Returns all that there is to say at the choice, in order of severity.
pub fn at_choice(written: Draft, choice: Size) -> List<Message> {
  flagged = for_choice(written, choice) + for_pair(written, choice / 2)
  hints = written.review.readings[choice].prose.filter_map(prose => hint(written, choice, prose))
  (flagged + hints).sorted_by(message => Int(message.severity))
}

// Returns a message for each term that's ignored, for every flag, in the key's order, and for each
// plant that has no ending.
pub fn for_key(written: Draft) -> List<Message> {
  claim if result.is_empty() {
    written.review.without_ending.is_empty()
      and (every finding in written.review.findings { finding.flags.is_empty() })
      and every flags in written.review.pair_flags { flags.is_empty() }
  }

  var all = for_terms(written)
  for pair in 0..written.key.pair_count() {
    all += for_pair(written, pair)
      + for_choice(written, 2 * pair)
      + for_choice(written, 2 * pair + 1)
  }

  for at in written.review.without_ending {
    all.push(Message {
      severity: :unfinished,
      text: "{written.flora.plants[at].name} has no ending.",
    })
  }

  all
}

pub fn for_terms(written: Draft) -> List<Message> {
  written.ignored_terms().map(((term, refusal)) => Message {
    severity: :warning,
    text: "The term “{words.tidy(term.words)}” is ignored, since {refusal.why}.",
  })
}

fn for_choice(written: Draft, choice: Size) -> List<Message> {
  written.review.findings[choice].flags.map(flag => {
    Message { severity: severity(flag), text: "{label(choice)} {explain(written, choice, flag)}." }
  })
}

fn for_pair(written: Draft, pair: Size) -> List<Message> {
  written.review.pair_flags[pair].map(flag => {
    Message {
      severity: pair_severity(flag),
      text: "Pair {pair + 1} {explain_pair(written, pair, flag)}.",
    }
  })
}

fn explain(written: Draft, choice: Size, flag: Flag) -> Text {
  ending = if written.key.choices[choice].leads_to is :plant(name) { name } else { "" }
  match flag {
    :contradicts_record(at) => "contradicts the record: {contradiction(written, choice, at)}"
    :unknown_plant => "ends at {ending}, which isn't in the species file"
    :also_possible(others) => "ends at {ending}, but doesn't rule out {names(written, others)}"
    :contradicts_path(some(trait_id)) => "can never be true: {who_says(written, choice, trait_id)}"
    :contradicts_path(none) => {
      quoted = culprits(written, choice, gathered => not gathered.can_hold())
      "can never be true: {quote(written, quoted)}"
    }
    :fits_no_plant => "fits none of the plants that reach it"
    :no_description => "has no description"
    :leads_nowhere => "leads nowhere yet"
  }
}

fn contradiction(written: Draft, choice: Size, at: Size) -> Text {
  plant = written.flora.plants[at]
  statements = review.stated_along(written.key.path_to(choice), written.review.readings)
  if profile.gather(statements).conflict(plant) is some(trait_id) {
    recorded = written.flora.traits[trait_id].describe(plant.record[trait_id])
    return "{plant.name} has {recorded}, but {who_says(written, choice, trait_id)}"
  }

  quoted = culprits(written, choice, gathered => not gathered.admits(plant))
  recorded = gather_quoted(quoted)
    .traits()
    .map(trait_id => written.flora.traits[trait_id].describe(plant.record[trait_id]))
  "{plant.name} has {recorded.join(" and ")}, but {quote(written, quoted)}"
}

// A statement, and the choice that makes it.
data Quoted { choice: Size, statement: Statement }

fn gather_quoted(quoted: [Quoted]) -> Profile { profile.gather(quoted.map(one => one.statement)) }

// Where no one trait is to blame, returns some of the path's statements that are enough for the
// mistake, with none to spare. It drops long runs of them first, since a path may have hundreds.
fn culprits(written: Draft, choice: Size, is_mistake: fn(Profile) -> Bool) -> List<Quoted> {
  var kept = written.key.path_to(choice).flat_map(step => {
    written.review.readings[step].statements().map(statement => Quoted { choice: step, statement })
  })

  var run = kept.size
  while run > 1 {
    run = run.ceil_div(2)
    var at = 0
    while at < kept.size {
      rest = copy kept[..at] + kept[min(at + run, kept.size)..]
      if is_mistake(gather_quoted(rest)) { kept = rest } else { at += run }
    }
  }

  kept
}

fn quote(written: Draft, quoted: [Quoted]) -> Text {
  quoted.map(one => "{label(one.choice)} says {written.summary([one.statement])[0]}").join(", and ")
}

// Quotes what the path says about the trait, as in "1a says white or pink and 4b says not pink".
fn who_says(written: Draft, choice: Size, trait_id: Size) -> Text {
  var quotes = List<Text>()
  for step in written.key.path_to(choice) {
    for statement in written.review.readings[step].statements() {
      if statement.trait_id != trait_id or not statement.or_else.is_empty() { continue }
      quotes.push("{label(step)} says {written.flora.traits[trait_id].show(statement.allowed)}")
    }
  }

  quotes.join(" and ")
}

fn explain_pair(written: Draft, pair: Size, flag: PairFlag) -> Text {
  match flag {
    :overlap => {
      fork = review.fork_at(written.key, pair, written.review.readings)
      "overlaps: both choices fit {written.summary(fork.first + fork.second).join(" with ")}"
    }
    :left_out(plants) => "leaves out {names(written, plants)}"
    :gap(gap) => {
      "leaves out {names(written, gap.plants)} with {written.summary(gap.between).join(" and ")}"
    }
    :unattached => "can't be reached, since no choice leads to it"
  }
}

fn hint(written: Draft, choice: Size, prose: Prose) -> Message? {
  why: Text = match prose.reason {
    :remark => return none
    :unrecognized => "isn't recognized"
    :ambiguous(trait_ids) =>
      "could be {trait_ids.map(at => written.flora.traits[at].name).join(" or ")}"
    :qualified => "may be qualified by other words"
    :in_unclear_list => "may be in a list with an item that isn't recognized"
    :height_of_a_part => "may be the height of a part and not of the plant"
    :unclear_first_choice => "goes by {label(choice - 1)}, which isn't wholly recognized"
    :joined_first_choice => "goes by {label(choice - 1)}, which joins states without an “or” and may mean them all at once"
  }

  quoted = written.key.choices[choice].text[prose.start..prose.end]
  Message { severity: :hint, text: "“{quoted}” {why}, so it rules nothing out." }
}

fn names(written: Draft, plants: [Size]) -> Text {
  var shown = plants.first_items(max_names).map(at => written.flora.plants[at].name)
  if plants.size > max_names { shown.push("{plants.size - max_names} more") }
  last = shown.pop() else panic("a flag names at least one plant")
  if shown.is_empty() { last } else { "{shown.join(", ")} and {last}" }
}
