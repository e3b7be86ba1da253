// A report as its donor reads it. Staff see the same thing, and drafts look the same too.
import fields
import locale
import time
import extra/data_table { column }
import ../../share/money { Money }
import ../../src/statements { GiftLine, ProjectLine, Statement }
import ./drawings { MoneyBar, ResultMap, Stretch }
import ./wording { cash, count_in, counted, listed, numbered, restricted_to }

// `dateline` says when it was released, or that it's a draft.
pub view StatementView(statement: Statement, dateline: Str, letter: Str = "") {
  live given = statement.gifts.sum(line => line.details.amount)
  live spent = statement.gifts.sum(line => line.spent)

  <article class="report">
    <div class="cover">
      <p class="dateline">"For {statement.donor_name} · {dateline}"</p>
      <h2>{headline(statement)}</h2>
      if not letter.is_blank() {
        <blockquote class="prose">{letter}<footer>"The director"</footer></blockquote>
      }
    </div>
    <div class="stack">
      <dl class="stats">
        <div><dt>"You've given"</dt><dd>{cash(@given)}</dd></div>
        <div><dt>"Spent so far"</dt><dd>{cash(@spent)}</dd></div>
        <div><dt>"Still to be spent"</dt><dd>{cash(@given - @spent)}</dd></div>
      </dl>
      <MoneyBar used={@spent} whole={@given}/>
    </div>
    if not statement.projects.is_empty() {
      <div class="stack">
        <h3>"What your money did"</h3>
        for i, line in statement.projects key i { <ProjectCard line={line}/> }
      </div>
    }
    <div class="stack">
      <h3>"Your gifts"</h3>
      <GiftLines lines={statement.gifts}/>
      if @spent < @given {
        <p class="muted">"What's unspent is kept for the next work that your gift may pay for."</p>
      }
    </div>
  </article>
}

fn headline(statement: Statement) -> Text {
  results = statement.projects.map(line => (count_in(line.numbers), copy line.project.work))
  if results.any(((count, _)) => count > 0) { return "You paid for {listed(results)}." }
  if not statement.projects.is_empty() {
    return "You helped to pay for {statement.projects.size.with_noun("project", "projects")}."
  }

  if statement.gifts.is_empty() {
    return "We've corrected our records, which now show no gifts from you."
  }

  "Your money is waiting for the right project."
}

view ProjectCard(line: ProjectLine) {
  live work = line.project.work
  live count = count_in(line.numbers)

  <div class="card project-card">
    <div class="stack">
      <hgroup>
        <h4>{line.project.title}</h4>
        <p>"{@work.purpose} in {@work.place} · finished {locale.date(line.project.finished)}"</p>
      </hgroup>
      if not line.project.story.is_blank() { <p class="prose">{line.project.story}</p> }
      <p class="paid">
        "You paid {cash(line.paid)} of the {cash(@work.cost)} that it cost"
        if 0 < line.newly_paid < line.paid {
          ", including {cash(line.newly_paid)} since your last report"
        }
        "."
      </p>
    </div>
    <div class="stack">
      <p class="claim">
        if @count > 0 {
          <strong>{counted(@count, @work)}</strong> " of {@work.results.with_commas()}"
        } else {
          <strong>"A share"</strong> " of {counted(@work.results, @work)}"
        }
      </p>
      <ResultMap
        total={@work.results}
        stretches={line.numbers.map(span => Stretch { span })}
        label="{@count} of {counted(@work.results, @work)} credited to you"
      />
      <p class="muted">{explanation(line)}</p>
    </div>
  </div>
}

fn explanation(line: ProjectLine) -> Text {
  (one, rest) = (copy line.project.work.singular, cash(line.left_over))
  if line.numbers.is_empty() {
    return "Your {rest} paid for part of one {one}. We only call one yours when you've paid for all of it."
  }

  yours = "Credited to you and to nobody else: {numbered(line.numbers)}."
  if line.left_over == 0 { yours } else { "{yours} Another {rest} went toward one more." }
}

data GiftRow {
  position: Int,
  received: time.Date,
  restriction: Text,
  amount: Money,
  spent: Money,
  unspent: Money,
}

GiftRow is fields.Fields

view GiftLines(lines: [GiftLine]) {
  live rows = List.filled_by(lines.size, position => GiftRow {
    position,
    received: lines[position].details.received,
    restriction: restricted_to(lines[position].details.restriction),
    amount: lines[position].details.amount,
    spent: lines[position].spent,
    unspent: lines[position].details.amount - lines[position].spent,
  })

  live columns = [
    column("received", "Received"),
    column("restriction", "For", cell_class: "wrap"),
    column("amount", "Gift"),
    column("spent", "Spent"),
    column("unspent", "Unspent"),
  ]
  live table = data_table.table(@rows, row => "{row.position}", @columns, is_paged: false)

  <data_table.Table table={@table} label="Your gifts" empty="No gifts.">
    view cell(row, field) {
      match field {
        "received" => "{locale.date(row.received)}"
        "amount" => "{cash(row.amount)}"
        "spent" => "{cash(row.spent)}"
        "unspent" => "{cash(row.unspent)}"
        else => "{row.restriction}"
      }
    }
  </data_table.Table>
}
