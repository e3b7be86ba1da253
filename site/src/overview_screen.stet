// The staff's first screen.
import ../../src/numbering { Span }
import ../../src/overview { Outcome, Overview, Waiting }
import ./drawings { BarKey, MoneyBar, ResultStrip, Stretch }
import ./layout { Shell }
import ./wording { cash, counted, restricted_to }

view OverviewScreen() at "/overview" in Shell {
  live summary = await Server.overview.summary()

  <title>"Overview"</title>
  <header>
    <hgroup><h1>"Overview"</h1> <p>"Where the money stands, and who can be told what."</p></hgroup>
  </header>
  if @summary.given == 0 or @summary.outcomes.is_empty() { <FirstSteps/> }
  if @summary.given > 0 or not @summary.outcomes.is_empty() { <Position summary={@summary}/> }
}

view FirstSteps() {
  <ol class="steps">
    <li class="card stack">
      <h2>"Enter your projects"</h2>
      <p>
        "Give each one's place, purpose and cost, and how many wells, desks or meals came of it."
      </p>
      <a href="/projects">"Go to projects"</a>
    </li>
    <li class="card stack">
      <h2>"Record the gifts"</h2>
      <p>"Each is matched to the oldest project that its restrictions allow."</p>
      <a href="/gifts">"Go to gifts"</a>
    </li>
    <li class="card stack">
      <h2>"Release the reports"</h2>
      <p>"A director checks the drafts, and each donor then sees what their own money did."</p>
      <a href="/releases">"Go to releases"</a>
    </li>
  </ol>
}

view Position(summary: Overview) {
  if summary.draft_count > 0 {
    <div class="card row next-release">
      <p>"{summary.draft_count.with_noun("report is", "reports are")} waiting to be released."</p>
      <a class="button primary end" href="/releases">"Check the drafts"</a>
    </div>
  }
  <dl class="stats">
    <div><dt>"Given"</dt><dd>{cash(summary.given)}</dd></div>
    <div><dt>"Spent"</dt><dd>{cash(summary.spent)}</dd></div>
    <div><dt>"Unspent"</dt><dd>{cash(summary.given - summary.spent)}</dd></div>
    <div><dt>"Costs that no gift covers"</dt><dd>{cash(summary.unpaid)}</dd></div>
  </dl>
  <MoneyBar used={summary.spent} draft={summary.draft} whole={summary.given}/>
  <BarKey/>
  <div class="columns">
    <section class="wide"><h2>"Results"</h2> <Outcomes outcomes={summary.outcomes}/></section>
    <section><h2>"Waiting for a project"</h2> <WaitingMoney groups={summary.waiting}/></section>
  </div>
}

view Outcomes(outcomes: [Outcome]) {
  if outcomes.is_empty() { <p class="empty">"No projects yet."</p> }
  <ul class="outcomes">
    for outcome in outcomes key outcome.work.plural {
      split = "{outcome.credited.with_commas()} credited · {(outcome.total - outcome.credited).with_commas()} uncredited"
      <li>
        <p class="claim"><strong>{counted(outcome.total, outcome.work)}</strong></p>
        <p class="muted">{split}</p>
        <ResultStrip total={outcome.total} stretches={stretches_for(outcome)} label={split}/>
      </li>
    }
  </ul>
}

fn stretches_for(outcome: Outcome) -> List<Stretch> {
  released = outcome.credited - outcome.draft
  [
    Stretch { span: Span { first: 1, last: released } },
    Stretch { span: Span { first: released + 1, last: outcome.credited }, is_draft: true },
  ].filter(it => it.span.first <= it.span.last)
}

view WaitingMoney(groups: [Waiting]) {
  if groups.is_empty() { <p class="empty">"No money is waiting."</p> }
  <ul class="list">
    for i, group in groups key i {
      <li>
        <div>
          {restricted_to(group.restriction)}
          <small>{group.gift_count.with_noun("gift", "gifts")}</small>
        </div>
        <span class="number">{cash(group.amount)}</span>
      </li>
    }
  </ul>
}
