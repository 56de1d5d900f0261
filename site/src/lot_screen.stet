// One lot as an auctioneer sees it, with everyone's estimates once it has been weighed.
import extra/data_table
import ../../share/measures { Head, Unit }
import ../../src/board { Attempt }
import ./layout { BackLink, Shell }
import ./lot_forms { LotTools }
import ./lot_parts { LotTag, MarkBadge, ReadingFigure, StageBadge }
import ./page_buttons { PageButtons }
import ./wording

view LotScreen(id: Text) at "/lots/{id}" in Shell {
  live sheet = await Server.board.sheet(id)
  live listing = @sheet.entry.listing
  live stage = @sheet.entry.stage

  <title>"Lot {@listing.number}"</title>
  <BackLink href="/sales/{@sheet.sale.id}" label={@sheet.sale.details.title}/>
  <header>
    <LotTag number={@listing.number}/>
    <hgroup>
      <h1>{wording.with_head(@listing.kind, @listing.head)}</h1>
      <p>{@listing.note}</p>
    </hgroup>
    <StageBadge stage={@stage}/>
    if @stage is :weighed(reading) {
      <ReadingFigure reading={reading} head={@listing.head} unit={@sheet.sale.unit}/>
    }
  </header>
  <LotTools sheet={@sheet}/>
  <section>
    <h2>"Estimates"</h2>
    <p class="muted">
      if @stage is :weighed(_) {
        "The nearest is first. Close means within {wording.percent(@sheet.margin)}."
      } else {
        "Estimates stay sealed unless the lot has been weighed."
      }
    </p>
    <AttemptTable attempts={@sheet.attempts} head={@listing.head} unit={@sheet.sale.unit}/>
  </section>
}

view AttemptTable(attempts: List<Attempt>, head: Head, unit: Unit) {
  live columns = [
    data_table.column("name", "Trainee"),
    data_table.column("estimate", "Estimate"),
    data_table.column("mark.error", "Error"),
  ]
  live table = data_table.table(attempts, attempt => attempt.trainee_id, @columns)

  <data_table.Table
    table={@table}
    label="Estimates"
    cards={false}
    empty="Nobody has estimated this lot."
  >
    view cell(attempt, field) {
      match field {
        "name" => <a href="/trainees/{attempt.trainee_id}">{attempt.name}</a>
        "estimate" => "{wording.estimate(attempt.estimate, head, unit)}"
        else => if attempt.mark is some(mark) { <MarkBadge mark={mark}/> }
      }
    }
  </data_table.Table>
  <PageButtons table={@table}/>
}
