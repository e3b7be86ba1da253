// The pieces that the forms for projects, donors and gifts share.
import locale
import text_search
import time
import widgets/combobox { Combobox }
import widgets/dialog
import ../../share/text_keys { label_key }

pub fn today() -> time.Date { locale.local_date(Clock.now()) else time.date(Clock.now()) }

// A click outside doesn't close it, since that would lose what was typed.
pub view FormDialog(title: Str, on.close, children: view()) {
  <dialog.AlertDialog aria-label={title} class="form-dialog" on.close={on.close()}>
    <h2>{title}</h2>
    children()
  </dialog.AlertDialog>
}

pub view SaveOrCancel(on.cancel) {
  <footer>
    <button class="primary">"Save"</button>
    <button type="button" on.click={on.cancel()}>"Cancel"</button>
  </footer>
}

// A field for a place or a purpose, which suggests those in `known` and accepts any other.
pub view LabelField(label: Str, text: Str, known: [Text], on.enter: Text, ...Combobox) {
  <div>
    <label>
      {label}
      <Combobox
        text={text}
        options={known.filter(option => text_search.contains(label_key(option), label_key(text)))}
        no_options=""
        on.input={on.enter(value)}
        on.pick={on.enter(value)}
        ...
      >
        view row(option) { {option} }
      </Combobox>
    </label>
  </div>
}
