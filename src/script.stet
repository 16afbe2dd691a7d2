// A database script: its statements, and which earlier ones each of them needs.
import json { Json }
import server/store

pub const max_statements = 20_000
pub const max_needs = 200_000  // in a whole script

// A statement's place in the script as it was submitted, counted from 0.
pub type Position = u16 where it < max_statements

pub type Sql = Text where not it.is_empty(), "can't be empty"

pub data Statement is Json { sql: Sql, needs: List<Position> = [] }

pub type Script { pub readonly statements: List<Statement> }
  claim 1 <= @statements.size <= max_statements
  claim every position, statement in @statements {
    every need in statement.needs { need < position }
  }

pub Script is store.Row
pub Script is Equal

// A list that the store reads back may have twice the room that it needs, and then what fitted in
// memory before a restart wouldn't fit after it. So this stand-in keeps a `copy`, which has none to
// spare. It tests the type's claims and nothing else, so that all that was saved can be read.
data SavedScript { statements: List<Statement> }

pub Script is StandIn {
  fn stand_in(self) -> SavedScript { SavedScript { statements: copy @statements } }

  fn from_stand_in(take saved: SavedScript) -> Script? {
    claim every script: Script {
      if script.stand_in() == old saved { result == some(script) }
    }

    statements = copy saved.statements
    if not (1 <= statements.size <= max_statements) { return none }
    for position, statement in statements {
      if statement.needs.any(need => need >= position) { return none }
    }

    Script { statements }
  }
}

pub type Invalid = empty | too_many_statements | too_many_needs | need_not_earlier(position: Int)

pub fn Script.new(take statements: List<Statement>) -> Script {
  claim if succeeds { result.statements == old statements }

  if statements.is_empty() { fail Invalid.empty }
  if statements.size > max_statements { fail Invalid.too_many_statements }
  if statements.sum(statement => statement.needs.size) > max_needs { fail Invalid.too_many_needs }
  for position, statement in statements {
    if statement.needs.any(need => need >= position) { fail Invalid.need_not_earlier(position) }
  }

  Script { statements }
}

pub fn Script.size(self) -> Int { @statements.size }

// Some of a script's statements: a candidate, or the best script so far.
pub type Selection { pub readonly positions: List<Position> }
  // The statements are in their original order, and none comes twice.
  claim @positions.is_sorted()
  claim every at in 1..@positions.size { @positions[at - 1] != @positions[at] }

pub Selection is store.Row
pub Selection is Equal

// As for `SavedScript`, this is so that a loaded selection has no room to spare.
data SavedSelection { positions: List<Position> }

pub Selection is StandIn {
  fn stand_in(self) -> SavedSelection { SavedSelection { positions: copy @positions } }

  fn from_stand_in(take saved: SavedSelection) -> Selection? {
    claim every selection: Selection {
      if selection.stand_in() == old saved { result == some(selection) }
    }

    positions = copy saved.positions
    for at in 1..positions.size {
      if positions[at - 1] >= positions[at] { return none }
    }

    Selection { positions }
  }
}

pub fn Selection.size(self) -> Int { @positions.size }

pub proof fn selections_are_bounded(selection: Selection) {
  claim selection.size() <= max_statements

  prove every at, position in selection.positions { at <= position }
}

// Whether each selected statement is in this script, and comes with all that it needs.
pub spec fn Script.is_runnable(self, selection: Selection) -> Bool {
  every position in selection.positions {
    position < @statements.size
      and every need in @statements[position].needs { selection.positions.has(need) }
  }
}

// The same test, for code that runs.
pub fn Script.can_run(self, selection: Selection) -> Bool {
  claim result == @is_runnable(selection)

  var is_selected = List.filled(@size(), false)
  for at, position in selection.positions {
    invariant every earlier in selection.positions[..at] { earlier < @size() }
    invariant every other in 0..@size() {
      is_selected[other] == selection.positions[..at].has(Position(other))
    }

    if position >= @size() { return false }
    is_selected[position] = true
  }

  selection.positions.all(position => @statements[position].needs.all(need => is_selected[need]))
}

pub fn Script.whole(self) -> Selection {
  claim never panics
  claim result.size() == @size()
  claim every at, position in result.positions { position == at }
  claim @is_runnable(result)

  positions = List.filled_by(@size(), position => Position(position))
  prove every position in positions {
    every need in @statements[position].needs { positions[need] == need }
  }

  Selection { positions }
}

// Removes the chunk `from.positions[start..end]`, and every statement that can't run without it.
pub fn Script.without(self, from: Selection, start: Int, end: Int) -> Selection {
  require 0 <= start < end <= from.size()
  require every position in from.positions { position < @size() }
  claim never panics
  claim @is_runnable(result)
  claim result.size() < from.size()
  claim every position in result.positions { from.positions.has(position) }

  // A statement stays exactly if it's outside the chunk, and all that it needs stays too.
  claim every at, position in from.positions {
    result.positions.has(position)
      == (not (start <= at < end)
        and every need in @statements[position].needs { result.positions.has(need) })
  }

  // A statement only needs earlier ones, so one pass follows chains of any length.
  var kept = List<Position>(), is_kept = List.filled(@size(), false)
  for at, position in from.positions {
    invariant every i in at..from.size() {
      every earlier in kept { earlier < from.positions[i] }
    }

    invariant every other in 0..@size() { is_kept[other] == kept.has(Position(other)) }
    invariant every i in 0..at {
      kept.has(from.positions[i])
        == (not (start <= i < end)
          and every need in @statements[from.positions[i]].needs { kept.has(need) })
    }

    if start <= at < end { continue }
    if @statements[position].needs.all(need => is_kept[need]) {
      kept.push(position)
      is_kept[position] = true
    }
  }

  Selection { positions: kept }
}

// The text of the selected statements, each with its position.
pub data Line is Json { position: Position, sql: Text }

pub spec fn Script.is_shown_by(self, selection: Selection, lines: [Line]) -> Bool {
  lines.size == selection.size() and every at, line in lines {
    line.position == selection.positions[at] and line.sql == @statements[line.position].sql
  }
}

pub fn Script.lines(self, selection: Selection) -> List<Line> {
  claim @is_shown_by(selection, result)

  selection.positions.map(position => Line { position, sql: @statements[position].sql })
}
