// A database script: its statements, and which earlier ones each of them needs.
import json { Json }
import server/store

pub const max_statements = 20_000
pub const max_needs = 200_000  // in a whole script

// A statement's place in the script as it was submitted, counted from 0.
pub type Position = u16 where it < max_statements

pub type Sql = Text where not it.is_empty(), "can't be empty"

pub data Statement is Json { sql: Sql, needs: List<Position> = [] }

pub type Script { pub readonly statements: List<Statement> }
  claim 1 <= @statements.size <= max_statements
  claim every position, statement in @statements {
    every need in statement.needs { need < position }
  }

pub Script is store.Row
pub Script is Equal

pub type Invalid = empty | too_many_statements | too_many_needs | need_not_earlier(position: Int)

pub fn Script.new(take statements: List<Statement>) -> Script {
  claim if succeeds { result.statements == old statements }

  if statements.is_empty() { fail Invalid.empty }
  if statements.size > max_statements { fail Invalid.too_many_statements }
  if statements.sum(statement => statement.needs.size) > max_needs { fail Invalid.too_many_needs }
  for position, statement in statements {
    if statement.needs.any(need => need >= position) { fail Invalid.need_not_earlier(position) }
  }

  Script { statements }
}

pub fn Script.size(self) -> Int { @statements.size }
