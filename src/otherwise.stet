// Reads "Not as above" and "Otherwise", which say that a plant doesn't fit its pair's first choice.
part of reading

// Is either wording the whole first clause, apart from remarks?
pub fn refers_above(text: Str) -> Bool {
  find_reference(split_pieces(words.split(text))) is not none
}

// Returns the position of the piece that has the wording.
fn find_reference(pieces: [Piece]) -> Size? {
  at = try pieces.find_where(piece => not piece.is_remark)
  is_whole_clause = pieces[at].clause == 0
    and not pieces[at + 1..].any(piece => piece.clause == 0 and not piece.is_remark)
  if is_whole_clause and pieces[at].texts() is ["not", "as", "above"] | ["otherwise"] {
    at
  } else {
    none
  }
}
