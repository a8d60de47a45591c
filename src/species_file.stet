// Reads a species file: a CSV table with a row for each plant, and a column for each trait.
import csv
import ./cells { Cell }
import ./headings
import ./species { Plant, Species, Trait, is_record_of }
import ./stating
import ./unknowns
import ./words

pub data Mistake { line: Int, message: Text }

data Row { line: Int, cells: List<Text> }

pub fn parse(text: Str) -> Species {
  rows = read_rows(text)
  if rows.size < 2 {
    fail Mistake { line: 1, message: "expected a row of headings, and then a row for each plant" }
  }

  (top, body) = (rows[0], rows[1..])
  var traits = List<Trait>(), plants = name_plants(body, top.cells.size)
  var trait_headings = List<Text>()
  for column in 1..top.cells.size {
    invariant every plant in plants { is_record_of(plant, traits) }

    heading = top.cells[column]
    if headings.is_remarks(heading) { continue }

    known = known_cells(body, column)
    if heading.is_empty() and known.is_empty() { continue }

    column_trait = headings.read(heading, known)
    if column_trait.words.is_empty() or column_trait.words.any(word => words.is_mark(word)) {
      fail Mistake { line: top.line, message: "column {column + 1} needs a heading in plain words" }
    }

    if traits.any(other => other.words == column_trait.words) {
      fail Mistake { line: top.line, message: "there are two columns for {column_trait.name}" }
    }

    traits.push(column_trait)
    trait_headings.push(heading)
    for cell in known {
      plants[cell.plant].record[traits.size - 1] = cell.read(column_trait) catch refusal {
        fail Mistake {
          line: cell.line,
          message: "{column_trait.name} is “{cell.text}”, but {refusal.why()}",
        }
      }
    }
  }

  // This waits for every column, since one may take the words that would state another. A column of
  // states has none while all its cells are unknown, and then there's nothing to contradict.
  for trait_id, heading in trait_headings {
    if traits[trait_id].kind != :states([]) and not stating.can_be_stated(trait_id, traits) {
      fail Mistake {
        line: top.line,
        message: "no description could state “{heading}”, so it needs a plainer heading, such as “Thorns” or “Height (m)”",
      }
    }
  }

  Species.new(traits, plants)
}

fn read_rows(text: Str) -> List<Row> {
  var reader = csv.reader(text, csv.guess_separator(text)), rows = List<Row>()
  loop {
    has_row = reader.next() catch e { fail Mistake { line: e.line, message: "{e.kind.message()}" } }
    if not has_row { return rows }

    texts = reader.row.map(cell => words.tidy(cell))
    if texts.any(cell => not cell.is_empty()) { rows.push(Row { line: reader.line, cells: texts }) }
  }
}

fn name_plants(rows: [Row], column_count: Size) -> List<Plant> {
  claim if succeeds {
    every plant in result { plant.record.size == 0 }
  }

  var plants = List<Plant>(), seen = Set<Text>()
  for row in rows {
    (line, name) = (row.line, row.cells[0])
    if row.cells.size != column_count {
      fail Mistake { line, message: "expected {column_count} cells, but found {row.cells.size}" }
    }

    if name.is_empty() { fail Mistake { line, message: "this plant has no name" } }
    if seen.has(species.name_key(name)) { fail Mistake { line, message: "{name} is listed twice" } }

    seen.add(species.name_key(name))
    plants.push(Plant { name, record: Map() })
  }

  plants
}

fn known_cells(rows: [Row], column: Size) -> List<Cell> {
  var known = List<Cell>()
  for plant, row in rows {
    cell = Cell(plant, row.line, row.cells[column])
    if not unknowns.is_unknown(cell) { known.push(cell) }
  }

  known
}
