// Finds the lists of alternatives that have an unrecognized item, as "Shrub, climber or creeper"
// does. A plant may fit just that item, so none of the list rules anything out.
//
// Only its words could show that "Leaves opposite, hairy or downy" isn't such a list. So a list
// goes back from its "or" to the start of its clause, or to where another part is named.
part of reading

// A view of one phrase, recognized or not. `start` is a byte offset in the description.
data Item {
  texts: List<Text>,
  start: Size,
  clause: Int,
  is_attached: Bool,
  // These are for one that's recognized. `found` is its statement's position among the reader's.
  found: Size? = none,
  subject: Subject = :unstated,
  link: Link = :apart,
} where texts.size > 0

fn Piece.item(self) -> Item {
  Item { texts: @texts(), start: @start(), clause: @clause, is_attached: @is_attached }
}

// Returns every phrase but the remarks, in the order that they were written.
fn Reader.items(self) -> List<Item> {
  var items = @unread.filter_map(((piece, _)) => if piece.is_remark { none } else { piece.item() })
  for at, found in @found {
    for one in found.phrases {
      items.push(Item { ..one.piece.item(), found: at, subject: one.subject, link: one.link })
    }
  }

  items.sort_by(item => item.start)
  items
}

// The items so far that are about one part of the plant.
data Run {
  // Naming any of these again doesn't end it.
  words: List<Text>,
  // The positions of its statements, apart from those already known to be in an unclear list.
  found: List<Size> = [],
  has_unrecognized: Bool = false,
  has_comma: Bool = false,
  // It has alternatives with just a comma between them, as in "white, pink", so more may follow.
  is_open: Bool = false,
}

// Returns the positions of the statements that may be in a list with an unrecognized item.
fn Reader.in_unclear_lists(self, traits: [Trait]) -> List<Size> {
  if @found.is_empty() or @unread.all(((piece, _)) => piece.is_remark) { return [] }

  items = @items()
  if not items.any(item => item.link is :joined or item.has_listing_or()) { return [] }

  var unclear = List<Size>(), run = Run { words: [] }
  for at, item in items {
    parts = item.parts(traits)
    if at == 0 or items[at - 1].clause != item.clause {
      run = Run { words: if parts.is_empty() { ["plant"] } else { parts } }
    } else if parts.any(part => not run.words.has(part)) {
      is_shared = item.may_share_part(parts, items[at - 1], traits)
      run = Run { words: parts, has_unrecognized: is_shared, has_comma: is_shared }
    } else if not item.hangs_on() {
      run.has_comma = true
    }

    run.add(item, @found, traits)
    is_in_list = run.is_open or (run.has_comma and item.has_listing_or())
    if is_in_list and run.has_unrecognized { unclear += replace(edit run.found, []) }
  }

  unclear
}

fn Run.add(edit self, item: Item, statements: [Found], traits: [Trait]) {
  @words += item.texts
  at = item.found else {
    @has_unrecognized = true
    return
  }

  @words += traits[statements[at].statement.trait_id].words
  @found.push(at)
  if item.link is :joined { @is_open = not item.hangs_on() and not item.texts.has("or") }
}

// Does it go on from the phrase before, and so not look like the next item of a list?
fn Item.hangs_on(self) -> Bool { @is_attached or @texts[0] is "and" | "either" }

// Has it an "or", other than the one in "5 cm or more" or "more or less hairy"? Unlike
// `makes_list`, this can't go by the kind of trait, since the item may not be recognized.
fn Item.has_listing_or(self) -> Bool {
  for at, word in @texts {
    if word != "or" { continue }

    (before, after) = (@texts[..at], @texts[at + 1..])
    is_in_amount = after.first() is some(next)
      and amounts.is_comparison(next)
      and before.any(earlier => words.is_number(earlier) or earlier == "more")
      and not after.any(later => words.is_number(later))
    if not is_in_amount { return true }
  }

  false
}

// Returns the parts of the plant that the item says something of.
fn Item.parts(self, traits: [Trait]) -> List<Text> {
  // A part by itself may be an item, as in "Fruit capsule, pod or nut", or belong to one, as in
  // "Shrub with thorns, climber or creeper".
  own = @texts[if @hangs_on() { 1 } else { 0 }..].filter(word => not vocabulary.is_article(word))
  if own.size < 2 { return [] }
  if own[0] == "plant" { return ["plant"] }
  if @found is not none {
    return if @subject is :part(part) { part } else { [] }
  }

  // "Divided into leaflets" is still about the leaves.
  rest = own[if vocabulary.is_joint(own[0]) { 1 } else { 0 }..]
  named = rest[..rest.find_where(word => vocabulary.is_preposition(word)) else rest.size]

  // So are "trifoliate or leaflets 5" and "three leaflets or pinnate", where a part is next to the
  // "or", and is in just one alternative. "Red or green stalks" isn't.
  var parts = List<Text>()
  for at, word in named {
    if named.get(at - 1) is some("or") or named.get(at + 1) is some("or") { continue }

    begins_trait =
      at == 0 and traits.any(known => known.kind is not :presence and known.words[0] == word)
    if begins_trait or vocabulary.is_any_part(word, traits) { parts.push(word) }
  }

  parts
}

// In "whitish, pink or purple flowers", the part comes last, and is the item before's too.
fn Item.may_share_part(self, parts: [Text], before: Item, traits: [Trait]) -> Bool {
  parts.has(@texts[@texts.size - 1])
    and not parts.has(@texts[0])
    and not vocabulary.is_joint(@texts[0])
    and before.found is none
    and before.parts(traits).is_empty()
}
