// Every trainee against every kind, so that an auctioneer can see who needs help with what.
import icons { Icon }
import extra/data_table { Column }
import ../../src/standings { Slip, Standing }
import ../../src/roster { Trainee }
import ./layout { Shell }
import ./page_buttons { PageButtons }
import ./wording

view RosterScreen() at "/trainees" in Shell {
  live trainees = await Server.roster.list()
  live columns = columns_for(@trainees)
  live table = data_table.table(@trainees, trainee => trainee.id, @columns, default_sort: "name")

  <title>"Trainees"</title>
  <hgroup>
    <h1>"Trainees"</h1>
    <p>"How many of each trainee's latest estimates were close, and which way they lean."</p>
  </hgroup>
  if @trainees.is_empty() {
    <div class="empty">
      <p>"There are no trainees yet. Give them this site's address to join, or invite them."</p>
      <a class="button" href="/people">"Invite someone"</a>
    </div>
  } else {
    <data_table.Table table={@table} label="Trainees" class="roster">
      view cell(trainee, field) {
        match field {
          "name" => <TraineeName trainee={trainee}/>
          "sign_off_count" => "{trainee.sign_off_count} of {trainee.standings.size}"
          else => if trainee.standings.first_where(it => it.kind_id == field) is some(standing) {
            <StandingCell trainee_id={trainee.id} standing={standing}/>
          }
        }
      }
    </data_table.Table>
    <PageButtons table={@table}/>
  }
}

// A kind's column goes by the kind's id.
fn columns_for(trainees: [Trainee]) -> List<Column> {
  var columns: List<Column> = [
    data_table.column("name", "Trainee"),
    data_table.column("sign_off_count", "Sign-offs"),
  ]

  for standing in trainees.first()?.standings else [] {
    columns.push(data_table.column(standing.kind_id, standing.kind, has_data: false))
  }

  columns
}

view TraineeName(trainee: Trainee) {
  <a href="/trainees/{trainee.id}">{trainee.name}</a>
  if trainee.email is some(email) { <small class="email muted">{email}</small> }
}

table in_brief(slip: Slip) -> Str {
  :form             => "slipping"
  :tighter_standard => "below today's standard"
}

view StandingCell(trainee_id: Str, standing: Standing) {
  if standing.latest.is_empty() {
    <span class="muted">"–"</span>
    return
  }

  <a class="standing-cell" href="/trainees/{trainee_id}/{standing.kind_id}">
    if standing.sign_off is none {
      <span>{wording.score(standing)}</span>
    } else if standing.slip is some(slip) {
      <span class="badge warning"><Icon name={icons.award}/>"Signed off, {in_brief(slip)}"</span>
    } else {
      <span class="badge success"><Icon name={icons.award}/>"Signed off"</span>
    }
    if standing.lean is some(lean) and lean.side is :heavy | :light {
      <small class="too-{lean.side.name}">{wording.error(lean.typical)}</small>
    }
  </a>
}
