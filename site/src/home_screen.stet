// The first screen: the user's team, and their own year.
import time { Year }
import ../../src/managing
import ../../src/news
import ../../src/team { Overview }
import ./figure_views { QuarterStrip, note_count, score_or_dash }
import ./layout { Shell }
import ./news_views { Errands, News }
import ./requests { AskButton, ReceivedRequest, SentRequests }
import ./team_table { TeamTable }

view HomeScreen(year: Year? = none) at "/" in Shell {
  live overview = await Server.team.overview(year)
  live waiting = await Server.managing.requests()
  live errands = await Server.news.errands()
  live latest = await Server.news.latest()

  <header>
    <hgroup>
      <h1>"{@overview.year} at a glance"</h1>
      <p>"A few notes in every quarter make for a fair review."</p>
    </hgroup>
    <nav class="years" aria-label="Year">
      for other in [@overview.today.year - 1, @overview.today.year] {
        <a href="/?year={other}" aria-current={if other == @overview.year { "page" }}>
          "{other}"
        </a>
      }
    </nav>
  </header>
  for asker in @waiting.received {
    <ReceivedRequest asker={asker} manager={@overview.manager}/>
  }
  <Errands user_id={@overview.own.id} errands={@errands}/>
  <OwnYear overview={@overview}/>
  <section>
    <header><h2>"Your team"</h2><AskButton/></header>
    if @overview.reports.is_empty() {
      <div class="empty">
        <strong>"You don't manage anyone yet."</strong>
        <p>
          "If people report to you, add each of them to start a notebook that just the two of you can read."
        </p>
      </div>
    } else {
      <TeamTable overview={@overview}/>
    }
    <SentRequests addresses={@waiting.sent}/>
  </section>
  <News items={@latest}/>
}

view OwnYear(overview: Overview) {
  live assessed = overview.own.assessed

  <div class="card own-year">
    <hgroup>
      <h2>"Your own year"</h2>
      if overview.manager is some(manager) {
        <p>"Your manager is {manager}."</p>
      } else {
        <p>"You have no manager here. Ask yours to add you by your email address."</p>
      }
    </hgroup>
    if overview.manager is not none or @assessed.count > 0 {
      <QuarterStrip assessed={@assessed}/>
      <p class="own-result">
        <b>{score_or_dash(@assessed.result)}</b> <small class="muted">
          {note_count(@assessed.count)}
        </small>
      </p>
    }
    <a class="button" href="/notebooks/{overview.own.id}/{overview.year}">"Open your notebook"</a>
  </div>
}
