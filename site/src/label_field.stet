import text_search
import widgets/combobox

// A field for a skill or a mistake, which offers the names that are already in use. What's typed is
// handed over when it's finished, so that half a name is never offered or counted.
pub view LabelField(label: Str, hint: Str, saved: Str, known: [Text], on.finish: Text) {
  var draft: Text? = none
  live offered = known.filter(name => name != saved and text_search.contains(name, @draft else ""))

  fn finish(name: Text) {
    @draft = none
    on.finish(name)
  }

  <div>
    <combobox.Combobox
      aria-label={label}
      placeholder={hint}
      text={@draft else saved}
      options={@offered}
      no_options=""
      on.input={@draft = value}
      on.pick={finish(value)}
      on.change={if @draft is some(draft) { finish(draft) }}
    >
      view row(name) { {name} }
    </combobox.Combobox>
  </div>
}
