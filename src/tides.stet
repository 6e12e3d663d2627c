// The state of the tide at any time, from the highs and lows in tides.csv.
import time { Date }
import ./clock { Minutes }
import ./sheet { Sheet }

// A phase is a place in the tide's cycle, from 0 at low water round to 1 at the next low water.
pub table Stage | phase: F64 {
  low           | 0.0
  rising        | 0.25
  high          | 0.5
  falling       | 0.75
}

pub data Turn { time: Minutes, stage: Stage }

// Each date's turns are in order of time, and are high and low by turns.
pub type TideTable { by_date: Map<Date, List<Turn>> = Map() }

const mean_cycle_minutes = 745.0

pub fn TideTable.empty() -> TideTable { TideTable {} }

pub fn parse(text: Str) -> TideTable {
  var rows = Sheet(text), by_date = Map<Date, List<Turn>>()
  date_column = rows.column(["date"])
  time_column = rows.column(["time"])
  tide_column = rows.column(["tide"])
  while rows.next() {
    stage: Stage = match rows.cell(tide_column).lower_ascii() {
      "high" | "h" => :high
      "low" | "l" => :low
      else => fail rows.bad_cell(tide_column, "high or low")
    }

    turn = Turn { time: rows.time(time_column), stage }
    edit turns = by_date.get_or_insert(rows.date(date_column), [])
    if turns.last() is some(last) and (last.time >= turn.time or last.stage == stage) {
      fail rows.mistake("a day's tides have to be in order of time, high and low by turns")
    }

    turns.push(turn)
  }

  TideTable { by_date }
}

pub fn TideTable.on(self, date: Date) -> List<Turn> { @by_date.get(date) else [] }

// `time` is in minutes from that date's start, and may run past its end. Returns none for a date
// that has no tides listed.
pub fn TideTable.phase(self, date: Date, time: Int) -> F64? {
  turns = try @by_date.get(date)
  passed = turns.partition_point(turn => turn.time <= time)
  from = turns[max(passed - 1, 0)]

  // Before the day's first turn and after its last, the tide is taken to keep its mean pace.
  is_between_turns = 0 < passed < turns.size
  cycle = if is_between_turns {
    2.0 * F64(turns[passed].time - from.time)
  } else {
    mean_cycle_minutes
  }

  phase = from.stage.phase + F64(time - from.time) / cycle
  phase - phase.floor()
}

// From 0 for the same state of the tide, to 0.5 for opposite ones.
pub fn phases_apart(first: F64, second: F64) -> F64 {
  apart = (first - second).abs()
  min(apart, 1.0 - apart)
}

pub fn nearest_stage(phase: F64) -> Stage {
  Stage.all.min_by(stage => phases_apart(stage.phase, phase)) else panic("there are four stages")
}
