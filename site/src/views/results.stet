// The figures for the whole run, whichever turn is being looked at.
import browser
import icons { Icon }
import extra/data_table { column }
import ../report { ChamberRow, MoveRow }
import ../rules/tool { max_steps, max_wafers }
import ../session
import ../words { seconds, seconds_or_more }
import ./chips { WaferChip }
import ./tool_panel { reveal_tool }

pub view Results() {
  <div class="results">
    <section class="panel" aria-label="Chamber time">
      <h2>"The whole run"</h2>
      <Summary/>
      <ChamberTable/>
      <small class="muted">
        "A chamber is blocked from when it finishes a wafer until the arm sets out to fetch it. "
        "Transfers count as empty time."
      </small>
    </section>
    <section class="panel" aria-label="Move list">
      <header class="row">
        <h2>"Move list"</h2>
        <button
          class="small end"
          on.click={Files.download(File([report.spreadsheet(session.run)], "wafer-moves.csv"))}
        >
          <Icon name={icons.download}/>"Download CSV"
        </button>
      </header>
      <MoveTable/>
    </section>
  </div>
}

view Summary() {
  finished = session.run.last_layout().count_at(:unload_port)
  cut_off = report.cut_off(session.run)

  <p class="ending" class.danger={session.first_forced is not none}>{report.ending(session.run)}</p>
  if cut_off is some(stop) { <p>{stop.drawn_sentence()}</p> }
  <dl class="figures">
    <div>
      <dt>
        if cut_off is none { "Run time" } else { "Stopped at" }
      </dt>
      <dd>{seconds(session.end_time)}</dd>
    </div>
    <div><dt>"Finished"</dt><dd>"{finished} of {session.tool.lot.size}"</dd></div>
    <div>
      <dt>"Arm busy"</dt><dd>{seconds(session.run.moves.size * session.tool.transfer_seconds)}</dd>
    </div>
    <div><dt>"Refusals"</dt><dd>{session.refusals.sum(refused => refused.size)}</dd></div>
  </dl>
  if session.first_by_hand is not none {
    <div class="row">
      <span class="muted">"Left alone, the robot takes {seconds(session.robot_end_time)}."</span>
      <button class="small end" on.click={session.restore_plan()}>
        "Restore the robot’s plan"
      </button>
    </div>
  }
}

view ChamberTable() {
  live columns = [
    column("name", "Chamber"),
    column("working", "Working"),
    column("blocked", "Blocked"),
    column("empty", "Empty"),
    column("share", "Share", has_data: false),
  ]
  live rows = report.chamber_rows(session.run)
  live table = data_table.table(@rows, row => "{row.chamber}", @columns)

  <data_table.Table table={@table} label="Chambers" class="chamber-times" cards={false}>
    view cell(row, field) {
      match field {
        "name" => "{row.drawn_name()}"
        "working" => "{seconds(row.working)}"
        "blocked" => <span class.cut-short={row.is_cut_short}>
          {seconds_or_more(row.blocked, row.is_cut_short)}
        </span>
        "empty" => "{seconds(row.empty)}"
        else => <Share row={row}/>
      }
    }
  </data_table.Table>
}

view Share(row: ChamberRow) {
  whole = F64(row.working + row.blocked + row.empty)

  <div class="share" aria-hidden="true">
    <div class="worked" style.width="{100.0 * F64(row.working) / whole}%"></div>
    <div class="hatched" style.width="{100.0 * F64(row.blocked) / whole}%"></div>
  </div>
}

view MoveTable() {
  // Even the longest run fits on one page, which scrolls.
  var query = data_table.Query { page_size: max_wafers * (max_steps + 1) }
  live columns = [
    column("number", "Move"),
    column("start", "Start", sortable: false),
    column("wafer", "Wafer"),
    column("from", "From"),
    column("to", "To"),
    column("working", "Working"),
    column("blocked", "Blocked"),
    column("basis", "Finishing order", sortable: false),
  ]
  live rows = report.move_rows(session.run)
  live table =
    data_table.table(@rows, row => "{row.number}", @columns, @query, on.query: @query = value)

  <data_table.Table table={@table} label="Moves" class="move-list" cards={false}>
    view row(index, row) {
      <data_table.TableRow
        table={@table}
        index={index}
        row={row}
        cell={MoveCell}
        data-move={row.record.number}
      />
    }
  </data_table.Table>
}

view MoveCell(row: MoveRow, field: Text) {
  turn = row.number - 1

  match field {
    "number" => <button
      class="link row-link"
      aria-label="Go to move {row.number}"
      aria-current={if turn == session.turn { "step" } else { none }}
      on.click={
        session.go_to(turn)
        reveal_tool()
      }
    >
      {row.number}
    </button>
    "start" => "{seconds(row.start)}"
    "wafer" => <WaferChip wafer={row.wafer}/>
    "from" => "{row.drawn_from()}"
    "to" => "{row.drawn_to()}"
    "working" => "{row.working.map(seconds) else "–"}"
    "blocked" => <span class.held={(row.blocked else 0) > 0}>
      {row.blocked.map(time => seconds_or_more(time, row.is_cut_short)) else "–"}
    </span>
    else => <span class.danger={session.run.moves.get(turn)?.permit == :forced}>{row.basis}</span>
  }
}
