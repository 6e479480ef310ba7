// The controls for a quiz's text fields. Each keeps a draft as it's typed in, and saves that when
// it's left. The two that have one line also save on Enter, which they hear as a change.
import text_search
import widgets/combobox
import ./drafts
import ./store
import ./text_field { TextField }

pub view TextLine(field: TextField, ...input) {
  <input
    ...
    value={drafts.shown_in(field)}
    on.input={drafts.set(field, value)}
    on.change={drafts.save_on_leaving()}
    on.blur={drafts.save_on_leaving()}
  />
}

// Here Enter begins a new line.
pub view TextBox(field: TextField, ...textarea) {
  <textarea
    ...
    value={drafts.shown_in(field)}
    on.input={drafts.set(field, value)}
    on.blur={drafts.save_on_leaving()}
  ></textarea>
}

// A field for a skill or a mistake, which offers the names that are already in use.
pub view LabelField(field: TextField, label: Str, hint: Str, known: [Text]) {
  live saved = field.text_in(store.quiz)
  live typed = drafts.typed_in(field) else ""
  live offered = known.filter(name => name != @saved and text_search.contains(name, @typed))

  fn pick(name: Text) {
    drafts.set(field, name)
    drafts.save()
  }

  <div>
    <combobox.Combobox
      aria-label={label}
      placeholder={hint}
      text={drafts.shown_in(field)}
      options={@offered}
      no_options=""
      on.input={drafts.set(field, value)}
      on.pick={pick(value)}
      on.change={drafts.save_on_leaving()}
      on.blur={drafts.save_on_leaving()}
    >
      view row(name) { {name} }
    </combobox.Combobox>
  </div>
}
