// A donor's own reports.
import icons { Icon }
import locale
import ../../src/reports { ReportPage }
import ./layout { Shell }
import ./statement_view { StatementView }

view ReportsScreen(edit release: Int? = none) at "/reports" in Shell {
  live page = await Server.reports.mine(@release)

  <title>"Your reports"</title>
  <h1 class="sr-only">"Your reports"</h1>
  if @page.shown is none {
    <div class="empty">
      <Icon name={icons.mail_open}/>
      <h2>"You have no reports yet"</h2>
      <p>
        "We'll email you when one is released. If you've been told that one is ready, sign in with the address that the email came to."
      </p>
    </div>
  }
  <ReportReader page={@page} on.choose={@release = value}/>
}

// Shows one released report, with a way to reach the others. `on.choose` is given a release.
pub view ReportReader(page: ReportPage, on.choose: Int) {
  shown = page.shown else return

  <div class="row report-tools">
    <select aria-label="Report" value={shown.issue.number} on.change={on.choose(value)}>
      for i, issue in page.issues {
        <option value={issue.number}>
          "Report {page.issues.size - i} · {locale.moment_date(issue.at)}"
        </option>
      }
    </select>
    if page.issues.first()?.number != shown.issue.number {
      <span class="badge warning">"There's a newer report"</span>
    }
    <button class="ghost end" on.click={Window.print()}><Icon name={icons.printer}/>"Print"</button>
  </div>
  <StatementView
    statement={shown.statement}
    dateline={locale.moment_date(shown.issue.at, :long)}
    letter={shown.letter}
  />
}
