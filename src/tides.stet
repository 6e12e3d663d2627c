// The state of the tide at any time, from the highs and lows in tides.csv.
import time { Date }
import ./clock { Minutes, minutes_per_day }
import ./sheet { Sheet }

// A phase is a place in the tide's cycle, from 0 at low water round to 1 at the next low water.
pub table Stage | phase: F64 {
  low           | 0.0
  rising        | 0.25
  high          | 0.5
  falling       | 0.75
}

pub data Turn { time: Minutes, stage: Stage }

// Each date's turns are in order of time, and are high and low by turns.
pub type TideTable { by_date: Map<Date, List<Turn>> = Map() }

const mean_minutes_between_turns = 372.5

pub fn TideTable.empty() -> TideTable { TideTable {} }

pub fn parse(text: Str) -> TideTable {
  var rows = Sheet(text), by_date = Map<Date, List<Turn>>()
  date_column = rows.column(["date"])
  time_column = rows.column(["time"])
  tide_column = rows.column(["tide"])
  while rows.next() {
    stage: Stage = match rows.cell(tide_column).lower_ascii() {
      "high" | "h" => :high
      "low" | "l" => :low
      else => fail rows.bad_cell(tide_column, "high or low")
    }

    turn = Turn { time: rows.time(time_column), stage }
    edit turns = by_date.get_or_insert(rows.date(date_column), [])
    if turns.last() is some(last) and (last.time >= turn.time or last.stage == stage) {
      fail rows.mistake("a day's tides have to be in order of time, high and low by turns")
    }

    turns.push(turn)
  }

  TideTable { by_date }
}

pub fn TideTable.on(self, date: Date) -> List<Turn> { @by_date.get(date) else [] }

// `time` is in minutes from that date's start, and may run past its end. Returns none for a date
// that has no tides listed.
pub fn TideTable.phase(self, date: Date, time: Int) -> F64? {
  turns = try @by_date.get(date)
  if time >= minutes_per_day and date.plus_days(1) is some(next) and @by_date.has(next) {
    return @phase(next, time - minutes_per_day)
  }

  passed = turns.partition_point(turn => turn.time <= time)
  (start, start_phase) = if turns.get(passed - 1) is some(turn) {
    (F64(turn.time), turn.stage.phase)
  } else {
    (@time_of_turn_before(date, turns[0]), 0.5 - turns[0].stage.phase)
  }

  end = if turns.get(passed) is some(turn) {
    F64(turn.time)
  } else {
    @time_of_turn_after(date, turns[passed - 1])
  }

  phase = start_phase + (F64(time) - start) / (2.0 * (end - start))
  phase - phase.floor()
}

// When the tide turned before a date's first turn, in minutes from that date's start. If the table
// doesn't say, it's a guess, which is never within the date.
fn TideTable.time_of_turn_before(self, date: Date, first: Turn) -> F64 {
  if date.plus_days(-1) is some(previous)
      and @by_date.get(previous) is some(turns)
      and turns.last() is some(last)
      and last.stage != first.stage {
    return F64(last.time - minutes_per_day)
  }

  min(F64(first.time) - mean_minutes_between_turns, 0.0)
}

// Likewise, when it turns after a date's last turn.
fn TideTable.time_of_turn_after(self, date: Date, last: Turn) -> F64 {
  if date.plus_days(1) is some(next)
      and @by_date.get(next) is some(turns)
      and turns.first() is some(first)
      and first.stage != last.stage {
    return F64(first.time + minutes_per_day)
  }

  max(F64(last.time) + mean_minutes_between_turns, F64(minutes_per_day))
}

// From 0 for the same state of the tide, to 0.5 for opposite ones.
pub fn phases_apart(first: F64, second: F64) -> F64 {
  apart = (first - second).abs()
  min(apart, 1.0 - apart)
}

pub fn nearest_stage(phase: F64) -> Stage {
  Stage.all.min_by(stage => phases_apart(stage.phase, phase)) else panic("there are four stages")
}
