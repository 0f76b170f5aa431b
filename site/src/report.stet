// The page's output: the move list, and each chamber's working and blocked time.
import csv
import fields
import ./names { drawn, typed_place_name }
import ./rules/outlook { outlook_at }
import ./rules/run { Move, Run, full_means_stayed, recipe_seconds, stays_until }
import ./rules/usage
import ./words { wafer_name }

// `working` and `blocked` are the times of the stay that this move begins. There's no stay at the
// unload port. A row is cut short if its blocked time includes a stay that the run never ends.
pub data MoveRow {
  number: Int,
  start: Int,
  wafer: Size,
  from: Text,
  to: Text,
  working: Int?,
  blocked: Int?,
  is_cut_short: Bool,
  basis: Text,
}

pub data ChamberRow {
  chamber: Size,
  name: Text,
  visits: Int,
  working: Int,
  blocked: Int,
  is_cut_short: Bool,
  empty: Int,
}

pub MoveRow is fields.Fields
pub ChamberRow is fields.Fields

// A row has its names as they were typed, since the tables sort by them and the CSV lists them.
pub fn MoveRow.drawn_from(self) -> Text { drawn(@from) }

pub fn MoveRow.drawn_to(self) -> Text { drawn(@to) }

pub fn ChamberRow.drawn_name(self) -> Text { drawn(@name) }

// Whether this move begins a stay, and no later one ends it.
spec fn never_ends(run: Run, turn: Int) -> Bool {
  run.moves[turn].to is :chamber(_) and stays_until(run, turn, run.moves.size)
}

spec fn is_row_for(run: Run, turn: Size, row: MoveRow) -> Bool {
  move = run.moves[turn]
  row.number == turn + 1
    and row.start == move.start
    and row.wafer == move.wafer
    and row.is_cut_short == never_ends(run, turn)
    and if move.to is :chamber(_) {
      row.working is some(working)
        and working == recipe_seconds(run, turn)
        and row.blocked is some(blocked)
        and usage.is_departure(run, turn, move.done + blocked)
    } else {
      row.working is none and row.blocked is none
    }
}

pub fn move_rows(run: Run) -> List<MoveRow> {
  claim result.size == run.moves.size
  claim every turn, row in result { is_row_for(run, turn, row) }

  stays = usage.stays(run)
  List.filled_by(run.moves.size, turn => {
    move = run.moves[turn]
    stay = stays.first_where(it => it.turn == turn)
    MoveRow {
      number: turn + 1,
      start: move.start,
      wafer: move.wafer,
      from: typed_place_name(run.tool, move.from),
      to: typed_place_name(run.tool, move.to),
      working: stay.map(it => it.working()),
      blocked: stay.map(it => it.blocked()),
      is_cut_short: stay?.is_cut_short else false,
      basis: basis(move),
    }
  })
}

fn basis(move: Move) -> Text {
  :cleared(order) = move.permit else return "None: forced"
  leavers = if order.is_empty() { "Tool empty" } else { words.leavers(order) }
  if move.is_by_hand { "{leavers} (by hand)" } else { leavers }
}

pub fn chamber_rows(run: Run) -> List<ChamberRow> {
  claim result.size == run.tool.chambers.size
  claim every chamber, row in result {
    row.name == run.tool.chambers[chamber]
      and usage.usage_of(run, chamber) == usage.Usage {
        visits: row.visits,
        working: row.working,
        blocked: row.blocked,
        empty: row.empty,
      }
  }

  claim every chamber, row in result {
    row.is_cut_short == any turn in 0..run.moves.size {
      run.moves[turn].to == :chamber(chamber) and never_ends(run, turn)
    }
  }

  List.filled_by(run.tool.chambers.size, chamber => {
    usage.Usage { visits, working, blocked, empty } = usage.usage_of(run, chamber)
    name = run.tool.chambers[chamber]
    proof full_means_stayed(run, chamber, run.moves.size)
    is_cut_short = run.last_layout().occupant(:chamber(chamber)) is not none
    ChamberRow { chamber, name, visits, working, blocked, is_cut_short, empty }
  })
}

// `waited` is the time for which the wafer kept chambers blocked.
pub data Journey { entered: Int, left: Int, waited: Int }

pub fn journey(run: Run, wafer: Size) -> Journey {
  require run.last_layout().place(wafer) == :unload_port

  moves = run.moves.filter(move => move.wafer == wafer)
  waited = usage.stays(run).filter(stay => stay.wafer == wafer).sum(stay => stay.blocked())
  Journey { entered: moves[0].start, left: moves[moves.size - 1].arrival, waited }
}

pub fn ending(run: Run) -> Text {
  match outlook_at(run, run.moves.size) {
    :finished => "Every wafer finishes."
    :deadlock(circles) => "The run ends in deadlock: {circles.map(words.chain).join("; ")}."
    :doomed => "The run stops after a forced move, with no way to finish."
    :running => panic("the robot stopped though it had a finishing order")
  }
}

// When the times stop in a run that doesn't finish, and the chambers that still hold a wafer then.
pub type CutOff { time: Int, holding: List<Text> }

pub fn cut_off(run: Run) -> CutOff? {
  claim (result is none) == run.last_layout().is_finished()

  if outlook_at(run, run.moves.size) == :finished { return none }
  holding = chamber_rows(run).filter(row => row.is_cut_short).map(row => row.name)
  CutOff { time: usage.end_time(run), holding }
}

fn CutOff.typed_sentence(self) -> Text { cut_off_sentence(@time, @holding) }

pub fn CutOff.drawn_sentence(self) -> Text {
  cut_off_sentence(@time, @holding.map(name => drawn(name)))
}

fn cut_off_sentence(time: Int, holding: [Text]) -> Text {
  "Times stop at {words.seconds(time)}. Still holding a wafer: {holding.join(", ")}."
}

// Both tables go in one sheet, with a row of empty cells between them.
pub fn spreadsheet(run: Run) -> Text {
  var out = csv.Writer.for_people(',')
  out.write_row([
    "Move", "Start (s)", "Wafer", "From", "To", "Working (s)", "Blocked (s)", "Finishing order",
  ])
  for row in move_rows(run) {
    out.write_row([
      cell(row.number),
      cell(row.start),
      wafer_name(row.wafer),
      row.from,
      row.to,
      cell(row.working),
      cell(row.blocked),
      row.basis,
    ])
  }

  out.write_row(["", ""])
  out.write_row(["Chamber", "Visits", "Working (s)", "Blocked (s)", "Empty (s)"])
  for row in chamber_rows(run) {
    out.write_row([
      row.name,
      cell(row.visits),
      cell(row.working),
      cell(row.blocked),
      cell(row.empty),
    ])
  }

  out.write_row(["", ""])
  out.write_row([ending(run)])
  if cut_off(run) is some(stop) { out.write_row([stop.typed_sentence()]) }

  // Without this byte-order mark, Excel garbles any name that isn't ASCII.
  "\u{feff}{out.take_text()}"
}

fn cell(number: Int?) -> Text { number.map(it => "{it}") else "" }
