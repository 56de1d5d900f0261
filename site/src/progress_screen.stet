// One trainee's progress on every kind.
import ../../share/standard { pass_mark, run_length }
import ../../src/progress { Standing }
import ./layout { Shell }
import ./standing_parts { Pips, Score, SignOffBadge }
import ./wording

view ProgressScreen(id: Text) at "/trainees/{id}" in Shell {
  live report = await Server.progress.report(id)
  live signed_off = @report.standings.count(standing => standing.sign_off is not none)
  live title = if @report.is_mine { "Your progress" } else { @report.name }

  <title>{@title}</title>
  <hgroup>
    <h1>{@title}</h1>
    <p>"Signed off on {@signed_off} of {@report.standings.size.with_noun("kind", "kinds")}"</p>
  </hgroup>
  <section>
    <hgroup>
      <h2>"Sign-offs"</h2>
      <p>"It takes {pass_mark} close estimates out of the latest {run_length} for a kind."</p>
    </hgroup>
    if @report.standings.is_empty() { <p class="empty">"The yard has no kinds of animal yet."</p> }
    <div class="cards">
      for standing in @report.standings { <StandingCard standing={standing}/> }
    </div>
  </section>
}

view StandingCard(standing: Standing) {
  <article class="card stack standing" class.is-signed-off={standing.sign_off is not none}>
    <div class="standing-title">
      <hgroup>
        <h3>{standing.kind}</h3>
        <p>"Within {wording.percent(standing.margin)}"</p>
      </hgroup>
      <SignOffBadge standing={standing}/>
    </div>
    <Pips latest={standing.latest}/>
    <Score standing={standing}/>
  </article>
}
