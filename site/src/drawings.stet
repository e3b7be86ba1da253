// Pictures of money and of results.
import ../../share/money { Money }
import ../../src/numbering { Span }
import ./wording { cash }

fn percent(part: Int, whole: Int) -> F64 {
  if whole == 0 { 0.0 } else { F64(part) * 100.0 / F64(whole) }
}

// How much of `whole` has been used. `draft` is the part of that which hasn't been released.
pub view MoneyBar(used: Money, draft: Money = 0, whole: Money) {
  <span class="bar" role="img" aria-label="{cash(used)} of {cash(whole)}">
    <span class="released" style.width="{percent((used - draft).units, whole.units)}%"></span>
    <span class="draft" style.width="{percent(draft.units, whole.units)}%"></span>
  </span>
}

// An amount with its bar under it, for a table.
pub view MoneyCell(used: Money, draft: Money, whole: Money) {
  <span class="money-cell">{cash(used)} <MoneyBar used={used} draft={draft} whole={whole}/></span>
}

pub view BarKey() {
  <p class="row muted bar-key">
    <span class="bar"><span class="released"></span></span> "Released"
    <span class="bar"><span class="draft"></span></span> "In the next release"
  </p>
}

// Some of a project's results, in one of the six colors, or in the page's own if `hue` is 0.
pub data Stretch { span: Span, hue: Int = 0, is_draft: Bool = false }

const max_tiles = 200
const max_numbered_tiles = 40

// Draws a tile for each result, or a bar if there are too many, and colors those in `stretches`.
pub view ResultMap(total: Int, stretches: [Stretch], label: Str) {
  if total <= max_tiles {
    <div class="tiles" class.numbered={total <= max_numbered_tiles} role="img" aria-label={label}>
      for number in 1..=total {
        stretch = stretches.first_where(it => it.span.first <= number <= it.span.last)
        <span
          class="paint-{stretch?.hue else 0}"
          class.filled={stretch is not none}
          class.draft={stretch?.is_draft == true}
        >
          if total <= max_numbered_tiles { "{number}" }
        </span>
      }
    </div>
  } else {
    <ResultStrip total={total} stretches={stretches} label={label}/>
  }
}

pub view ResultStrip(total: Int, stretches: [Stretch], label: Str) {
  <div class="strip" role="img" aria-label={label}>
    for stretch in stretches key stretch.span.first {
      <span
        class="filled paint-{stretch.hue}"
        class.draft={stretch.is_draft}
        style.left="{percent(stretch.span.first - 1, total)}%"
        style.width="{percent(stretch.span.last - stretch.span.first + 1, total)}%"
      ></span>
    }
  </div>
}
