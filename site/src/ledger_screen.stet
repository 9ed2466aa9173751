// The manager's table of every hold and firm booking.
import csv
import icons { Icon }
import extra/data_table { DataTable }
import ../../share/wording
import ../../src/ledger { LedgerRow }
import ./marks { FootingIcon }
import ./shell { Shell }

view LedgerScreen(edit with_past: Bool = false) at "/ledger" in Shell {
  live rows = await Server.ledger.rows(@with_past)

  <title>"Holds and bookings"</title>
  <header>
    <hgroup>
      <h1>"Holds and bookings"</h1>
      <p>
        if @with_past { "Every stage, since the beginning." } else { "Every stage, from today on." }
      </p>
    </hgroup>
    <label>
      <input type="checkbox" role="switch" checked={edit @with_past}/> "Include the past"
    </label>
  </header>
  <Totals rows={@rows}/>
  <LedgerTable rows={@rows}/>
}

// A day has one hold of each rank, so counting one rank's days counts each stage's day once.
view Totals(rows: List<LedgerRow>) {
  live booked = rows.filter(row => row.footing is :booked)
  live held = rows.filter(row => row.footing is not :booked)

  <dl class="stats">
    <div><dt>"Stage days booked"</dt><dd>{total_days(@booked)}</dd></div>
    <div>
      <dt>"Stage days on hold"</dt><dd>{total_days(@held.filter(row => row.rank == 1))}</dd>
    </div>
    <div>
      <dt>"With a second hold"</dt><dd>{total_days(@held.filter(row => row.rank == 2))}</dd>
    </div>
    <div><dt>"Productions"</dt><dd>"{Set.of(rows.map(row => row.production_id)).size}"</dd></div>
  </dl>
}

fn total_days(rows: [LedgerRow]) -> Text { rows.sum(row => row.days).with_commas() }

view LedgerTable(rows: List<LedgerRow>) {
  live columns = [
    data_table.column("title", "Production"),
    data_table.column("producer", "Producer"),
    data_table.column("stage", "Stage", filter: true),
    data_table.column("status", "Status", filter: true),
    data_table.column("first", "From"),
    data_table.column("last", "Through"),
    data_table.column("days", "Days", numeric: true),
  ]
  live table = data_table.table(
    rows,
    row => "{row.stage_id} {row.first} {row.rank}",
    @columns,
    default_sort: "first",
  )

  <DataTable table={@table} label="Holds and bookings" empty="No holds or bookings to show.">
    view cell(row, field) {
      match field {
        "title" => <a class="row-link" href="/holds/{row.production_id}/{row.stage_id}">
          {row.title}
        </a>
        "status" => <span class="mark label rank-{row.rank} is-{row.footing.name}">
          <FootingIcon footing={row.footing}/>{row.status}
        </span>
        "first" => "{wording.full_date(row.first)}"
        "last" => "{wording.full_date(row.last)}"
        else => "{@table.cell_text(row, field)}"
      }
    }
    view buttons() {
      <button on.click={download(@table.matching_rows())}>
        <Icon name={icons.download}/>"Download CSV"
      </button>
    }
  </DataTable>
}

fn download(rows: [LedgerRow]) {
  var sheet = csv.Writer.for_people(',', [:words, :words, :words])
  sheet.write_row(["Production", "Producer", "Stage", "Status", "From", "Through", "Days"])
  for row in rows {
    sheet.write_row([
      row.title,
      row.producer,
      row.stage,
      row.status,
      "{row.first}",
      "{row.last}",
      "{row.days}",
    ])
  }

  // Excel needs the mark at the start to read the file as UTF-8.
  text: Text = "\u{feff}{sheet.take_text()}"
  Files.download(Files.from_bytes("holds-and-bookings.csv", "text/csv", text))
}
