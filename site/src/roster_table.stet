// A trial's clients, as a table that staff can search and sort.
import fields
import locale
import time
import extra/data_table
import ../../share/direction { isolate }
import ../../share/plan { Plan }
import ../../share/wear { Hand }
import ../../src/enrollment { Stage }
import ../../src/roster { Participant, Roster }
import ./labels { CoatLabel, StageBadge, wear_text }

// What the table sorts, filters and searches by.
data Line { turn: Int, name: Text, painted_on: time.Date, technician: Text, stage: Stage }

Line is fields.Fields

fn line_for(participant: Participant) -> Line {
  Participant { turn, name, painted_on, technician, stage, .. } = participant
  Line { turn, name, painted_on, technician, stage }
}

pub view RosterTable(trial_id: Text, roster: Roster) {
  live lines = roster.participants.map(line_for)
  live columns = [
    data_table.column("name", "Client", cell_class: "wrap"),
    data_table.column("turn", "No."),
    data_table.column("left", "Left hand", cell_class: "wrap", has_data: false),
    data_table.column("right", "Right hand", cell_class: "wrap", has_data: false),
    data_table.column("painted_on", "Painted"),
    data_table.column("technician", "Technician"),
    data_table.column("stage", "Report", options: [
      data_table.FilterOption { value: "open", label: "Open" },
      data_table.FilterOption { value: "final", label: "Final" },
      data_table.FilterOption { value: "withdrawn", label: "Withdrawn" },
    ]),
  ]
  live table = data_table.table(@lines, line => "{line.turn}", @columns, default_sort: "-turn")

  <data_table.DataTable table={@table} label="Clients" empty="Nobody has been enrolled yet.">
    view cell(line, field) {
      client = roster.participants.first_where(it => it.turn == line.turn) else return
      match field {
        "name" => <a class="row-link" href="/trials/{trial_id}/clients/{line.turn}">
          {isolate(line.name)}
        </a>
        "painted_on" => "{locale.date(line.painted_on)}"
        "left" => <HandCell client={client} hand={:left} plan={roster.plan}/>
        "right" => <HandCell client={client} hand={:right} plan={roster.plan}/>
        "technician" => "{isolate(line.technician)}"
        "stage" => <StageBadge
          stage={client.stage}
          days_worn={client.days_worn}
          plan={roster.plan}
        />
        else => "{@table.cell_text(line, field)}"
      }
    }
  </data_table.DataTable>
}

view HandCell(client: Participant, hand: Hand, plan: Plan) {
  <div class="hand-cell">
    <CoatLabel coat={client.coats.on(hand)} plan={plan}/>
    <small class="muted">
      {wear_text(client.report.of(hand))}
      if hand == client.dominant { " · dominant" }
    </small>
  </div>
}
