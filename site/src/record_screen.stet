// Every estimate that one trainee has made for one kind.
import calls
import fields
import locale
import extra/data_table
import widgets/dialog
import ../../share/measures { micrograms }
import ../../src/account
import ../../src/history { Trial }
import ../../src/progress
import ../../src/sign_off
import ./layout { BackLink, Shell }
import ./lot_parts { MarkBadge }
import ./page_buttons { PageButtons }
import ./standing_parts { Pips, Score, SignOffBadge }
import ./trend_chart { TrendChart, most_charted }
import ./wording

view RecordScreen(id: Text, kind_id: Text) at "/trainees/{id}/{kind_id}" in Shell {
  live record = await Server.progress.record(id, kind_id)
  live is_auctioneer = await Server.account.is_auctioneer()
  live standing = @record.standing

  <title>"{@record.name}: {@standing.kind}"</title>
  <BackLink href="/trainees/{id}" label="All kinds"/>
  <header>
    <hgroup>
      <h1>{@standing.kind}</h1>
      <p>"{@record.name} · Close means within {wording.percent(@standing.margin)}"</p>
    </hgroup>
    <SignOffBadge standing={@standing}/>
    if @is_auctioneer and @standing.sign_off is some(held) {
      <RevokeButton id={held.id} name={@record.name} kind={@standing.kind}/>
    }
  </header>
  <div class="stack">
    <Pips latest={@standing.latest}/>
    <Score standing={@standing}/>
  </div>
  if not @record.trials.is_empty() {
    <section>
      <h2>
        if @record.trials.size > most_charted {
          "The latest {most_charted} errors"
        } else {
          "Errors over time"
        }
      </h2>
      <TrendChart
        trials={@record.trials}
        margin={@standing.margin}
        earning_lot_ids={@standing.sign_off?.lot_ids else []}
      />
    </section>
    <section>
      <h2>"Every estimate"</h2>
      <TrialTable newest_first={@record.trials.reversed()}/>
    </section>
  }
}

view RevokeButton(id: sign_off.Id, name: Str, kind: Str) {
  live decision = calls.deciding_on(id)

  fn revoke() {
    if await dialog.confirm(
      "Revoke {name}'s sign-off on {kind}?",
      detail: "This can't be undone, though they can earn another.",
      accept: "Revoke",
      is_destructive: true,
    ) {
      await Server.sign_off.revoke(@decision.seen)
    }
  }

  <button on.click={await revoke()}>"Revoke sign-off"</button>
}

// A column sorts by its field, and a record may mix units, so these weights are in micrograms
// per head.
data Row { trial: Trial, estimate: Int?, reading: Int? }

Row is fields.Fields

fn Row.new(trial: Trial) -> Row {
  Row {
    trial,
    estimate: trial.estimate.map(weight => micrograms(weight, trial.unit)),
    reading: trial.mark.map(mark => micrograms(mark.reading, trial.unit) / trial.head),
  }
}

view TrialTable(newest_first: List<Trial>) {
  live columns = [
    data_table.column("trial.day", "Day"),
    data_table.column("trial.number", "Lot"),
    data_table.column("estimate", "Estimate"),
    data_table.column("reading", "Scale"),
    data_table.column("trial.mark.error", "Error"),
  ]
  live rows = newest_first.map(trial => Row(trial))
  live table = data_table.table(@rows, row => row.trial.lot_id, @columns)

  <data_table.Table table={@table} label="Every estimate">
    view cell(row, field) {
      trial = row.trial
      match field {
        "trial.number" => {
          <a href="/sales/{trial.sale_id}">{wording.with_head("Lot {trial.number}", trial.head)}</a>
        }
        "trial.day" => "{locale.date(trial.day)}"
        "estimate" => "{wording.estimate(trial.estimate, trial.head, trial.unit)}"
        "reading" => <ScaleCell trial={trial}/>
        else => if trial.mark is some(mark) { <MarkBadge mark={mark}/> }
      }
    }
  </data_table.Table>
  <PageButtons table={@table}/>
}

view ScaleCell(trial: Trial) {
  <span class="scale-cell">
    if trial.mark is some(mark) {
      {wording.per_head(wording.average(mark.reading, trial.head, trial.unit), trial.head)}
      if trial.head > 1 {
        <small>{wording.total(mark.reading, trial.head, trial.unit)}</small>
      }
      if trial.first_head is some(first) {
        <small class="recount">{wording.recount(first, trial.head)}</small>
      }
    } else {
      "Waiting"
    }
  </span>
}
