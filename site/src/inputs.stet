// The controls for a quiz's text fields. What's typed is a draft until it's finished, so that half
// a name is never offered or counted.
import text_search
import widgets/combobox
import ./store
import ./text_field { TextField }

pub view TextLine(field: TextField, ...input) {
  <input
    ...
    value={store.text_of(field)}
    on.focus={store.enter_field(field)}
    on.input={store.set_draft(field, value)}
    on.change={store.leave_field()}
    on.blur={store.leave_field()}
  />
}

pub view TextBox(field: TextField, ...textarea) {
  <textarea
    ...
    value={store.text_of(field)}
    on.focus={store.enter_field(field)}
    on.input={store.set_draft(field, value)}
    on.blur={store.leave_field()}
  ></textarea>
}

// A field for a skill or a mistake, which offers the names that are already in use.
pub view LabelField(field: TextField, label: Str, hint: Str, known: [Text]) {
  live saved = field.text_in(store.quiz)
  live typed = store.draft_of(field) else ""
  live offered = known.filter(name => name != @saved and text_search.contains(name, @typed))

  fn pick(name: Text) {
    store.set_draft(field, name)
    store.finish_draft()
  }

  <div>
    <combobox.Combobox
      aria-label={label}
      placeholder={hint}
      text={store.text_of(field)}
      options={@offered}
      no_options=""
      on.input={store.set_draft(field, value)}
      on.pick={pick(value)}
      on.change={store.leave_field()}
      on.blur={store.leave_field()}
    >
      view row(name) { {name} }
    </combobox.Combobox>
  </div>
}
