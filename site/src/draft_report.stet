// What one donor's next report would say, for staff to read before it's released.
import ../../src/reports
import ./statement_view { StatementView }

pub view DraftReport(donor_id: Text, letter: Str = "") {
  live draft = Server.reports.draft(donor_id)

  page = @draft else return

  if page.statement is some(statement) {
    <StatementView statement={statement} dateline="Draft, not yet released" letter={letter}/>
  } else {
    <p class="empty">"There's nothing new to tell this donor."</p>
  }
}
