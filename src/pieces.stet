// What a report is made of: rows, which are sent in numbered pieces.
import json { Json }
import time { Date }
import ./history { Level }
import ./translate { Count }

pub type PieceNumber = Int where 1 <= it <= 1000

pub data ReportRow is Json { code: Text, date: Date, count: Count }

pub data Piece { level: Level, number: PieceNumber, pieces: PieceNumber, rows: List<ReportRow> }
  where number <= pieces

// The rows of each piece of a report, in the order of their numbers.
pub data Whole { level: Level, pieces: List<List<ReportRow>> }
