// One trainee's progress on every kind.
import locale
import ../../share/standard { pass_mark, run_length }
import ../../src/lean { Side }
import ../../src/progress
import ../../src/standings { Standing }
import ./layout { Shell }
import ./lean_chart { LeanChart }
import ./standing_parts { Pips, Score, SignOffBadge }
import ./wording

view ProgressScreen(id: Text) at "/trainees/{id}" in Shell {
  live report = await Server.progress.report(id)
  live signed_off = @report.standings.count(standing => standing.sign_off is not none)
  live charted = @report.standings.filter(standing => standing.lean is not none)
  live tried_first = @report.standings.sorted_by(standing => standing.latest.is_empty())
  live title = if @report.is_mine { "Your progress" } else { @report.name }

  <title>{@title}</title>
  <hgroup>
    <h1>{@title}</h1>
    <p>"Signed off on {@signed_off} of {@report.standings.size.with_noun("kind", "kinds")}"</p>
  </hgroup>
  <section>
    <hgroup>
      <h2>"Heavy or light?"</h2>
      <p>"Each dot is one of the latest {run_length} estimates for its kind."</p>
    </hgroup>
    if @charted.is_empty() {
      <p class="empty">"Errors will be charted here once an estimated lot has been weighed."</p>
    } else {
      <div class="row">
        <Leans standings={@charted} side={:heavy}/>
        <Leans standings={@charted} side={:light}/>
      </div>
      <LeanChart standings={@charted}/>
    }
  </section>
  <section>
    <hgroup>
      <h2>"Sign-offs"</h2>
      <p>"It takes {pass_mark} close estimates out of the latest {run_length} for a kind."</p>
    </hgroup>
    if @report.standings.is_empty() { <p class="empty">"The yard has no kinds of animal yet."</p> }
    <div class="cards">
      for standing in @tried_first { <StandingCard trainee_id={id} standing={standing}/> }
    </div>
  </section>
}

// Names the kinds that are steadily misjudged to one side.
view Leans(standings: [Standing], side: Side) {
  kinds = standings.filter(it => it.lean?.side == side).map(it => it.kind)

  if not kinds.is_empty() {
    <p class="leans too-{side.name}">"Steadily " <b>{side.name}</b> " on {locale.list(kinds)}"</p>
  }
}

view StandingCard(trainee_id: Str, standing: Standing) {
  <article class="card stack standing" class.is-signed-off={standing.sign_off is not none}>
    <div class="standing-title">
      <hgroup>
        <h3>
          <a class="covers-card" href="/trainees/{trainee_id}/{standing.kind_id}">
            {standing.kind}
          </a>
        </h3>
        <p>"Within {wording.percent(standing.margin)}"</p>
      </hgroup>
      <SignOffBadge standing={standing}/>
    </div>
    <Pips latest={standing.latest}/>
    <Score standing={standing}/>
  </article>
}
