// A lot as a trainee sees it: a field for their estimate, and then how it turned out.
import calls
import editing { Draft }
import icons { Icon }
import locale
import ../../share/figures
import ../../share/measures { Unit }
import ../../src/board { Line }
import ../../src/estimates
import ./figure_input { EstimateInput }
import ./lot_list { form_id }
import ./lot_parts { LotName, MarkBadge, PerHead, ReadingFigure, StageBadge, WeightBox }
import ./wording

// How the trainee's day is going. The latest result is here as well as in its row, which may be
// hidden or far down the list.
pub view Tally(lines: [Line], signed_off_on: [Text]) {
  to_do = lines.count(line => line.entry.stage is :open and line.my_estimate is none)
  marked = lines.filter(line => line.my_mark is not none)
  close_count = marked.count(line => line.my_mark?.is_close == true)

  if not signed_off_on.is_empty() {
    <p class="alert success" role="status">
      <Icon name={icons.award}/>
      <span>"Well judged! This sale signed you off on {locale.list(signed_off_on)}."</span>
    </p>
  }
  <dl class="stats tally">
    <div><dt>"To estimate"</dt><dd>"{to_do}"</dd></div>
    <div><dt>"Close so far"</dt><dd>"{close_count} of {marked.size}"</dd></div>
    if marked.max_by(line => line.turn) is some(latest) and latest.my_mark is some(mark) {
      <div>
        <dt>"Latest: lot {latest.entry.listing.number}"</dt>
        <dd class={if mark.is_close { "success" } else { "danger" }}>
          {wording.error(mark.error)}
        </dd>
      </div>
    }
  </dl>
}

pub view RingsideRow(line: Line, unit: Unit) {
  <li tabindex="-1">
    <LotName listing={line.entry.listing}/>
    <StageBadge stage={line.entry.stage}/>
    <div class="lot-action" class.outcome={line.entry.stage is not :open}>
      if line.entry.stage is :open {
        <EstimateForm line={line} unit={unit}/>
      } else {
        <Outcome line={line} unit={unit}/>
      }
    </div>
  </li>
}

view EstimateForm(line: Line, unit: Unit) {
  live listing = line.entry.listing
  live is_pen = @listing.head > 1
  live decision = calls.deciding_on(@listing)
  live saved = line.my_estimate.map(figures.of_weight)
  var draft = Draft.of(@saved)
  live is_saved = @saved is not none and @draft.value() == @saved

  <form
    id={form_id(@listing.number)}
    class="weight-form"
    edits={edit @draft}
    key={@listing.id}
    on.submit={
      await Server.estimates.save(@decision.seen, form)
      form.reset()  // so that "1,240" or "70.0" is then shown as it was saved
    }
  >
    <WeightBox unit={wording.per_head(unit.name, @listing.head)}>
      <EstimateInput
        figure={edit @draft}
        aria-label="{if @is_pen { "Average per head" } else { "Estimate" }} for lot {@listing.number}"
        placeholder={if @is_pen { "Average" } else { "Estimate" }}
        autocomplete="off"
      />
    </WeightBox>
    <button
      class={if @is_saved { "ghost saved" } else { "primary" }}
      aria-label="Save lot {@listing.number}"
    >
      if @is_saved {
        <Icon name={icons.check}/>
        "Saved"
      } else {
        "Save"
      }
    </button>
    <span class="sr-only" role="status">
      if @is_saved { "Lot {@listing.number} is saved." }
    </span>
  </form>
}

view Outcome(line: Line, unit: Unit) {
  head = line.entry.listing.head

  <p class="figure estimate">
    <small>"You said"</small>
    if line.my_estimate is some(weight) {
      <PerHead weight={wording.weight(weight, unit)} head={head}/>
    } else {
      <span class="muted">"nothing"</span>
    }
  </p>
  if line.entry.stage is :weighed(reading) {
    <ReadingFigure reading={reading} head={head} unit={unit}/>
  }
  if line.my_mark is some(mark) { <MarkBadge mark={mark}/> }
}
