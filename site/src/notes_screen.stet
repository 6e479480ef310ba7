import icons { Icon }
import widgets/toasts
import ./doubt_list { DoubtWarning }
import ./drafts
import ./inputs { TextBox, TextLine }
import ./lists { positions }
import ./note { example_lead, note_for }
import ./report { HeldBack, held_back, shared_names }
import ./store
import ./stray_presses
import ./words { listed, title_of }

live notes =
  List.filled_by(store.quiz.children.size, child => note_for(store.quiz, child, store.first))

live everyone = positions(@notes.size)

action copy_note(name: Text, paragraphs: List<Text>) {
  queue if running

  if await Clipboard.write(paragraphs.join("\n\n")) {
    toasts.show("Copied the note for {name}.")
  } else {
    toasts.show("This browser wouldn't copy it. Select the note and copy it by hand.", kind: :error)
  }
}

pub view NotesScreen() {
  var chosen: Int? = none
  live ready = @everyone.filter(child => @notes[child] is not none)
  live shown = if @chosen is some(child) and @ready.has(child) { [child] } else { @ready }

  <DoubtWarning/>
  for name in shared_names(store.quiz, store.first) {
    <p class="alert warning namesakes no-print">
      "More than one child goes by {name}, so a note could go to the wrong home. Add an initial under Answers."
    </p>
  }
  <div class="row toolbar no-print">
    <h2>"Notes for home"</h2>
    <div class="row end">
      <label class="signed">
        "Signed by"
        <TextLine field={:signature}/>
      </label>
      <select aria-label="Whose note" value={edit @chosen}>
        <option value="">"Everyone"</option>
        for child in @ready {
          <option value={child}>{store.quiz.children[child].name}</option>
        }
      </select>
      <button disabled={@shown.is_empty()} on.click={Window.print()}>
        <Icon name={icons.printer}/>
        "Print {@shown.size.with_noun("note", "notes")}"
      </button>
    </div>
  </div>
  if @ready.is_empty() {
    <p class="card empty no-print">
      "A child's note appears here once the key and their whole paper are typed."
    </p>
  } else {
    <Waiting/>
  }
  <div class="notes">
    for child in @shown {
      paragraphs = @notes[child] else continue
      <NoteCard child={child} paragraphs={paragraphs}/>
    }
  </div>
}

view Waiting() {
  live names =
    @everyone.filter(child => @notes[child] is none).map(child => store.quiz.children[child].name)

  <p class="muted waiting no-print">
    "Each note starts a new page. Print on one side only, or two families will share a sheet."
    if not @names.is_empty() {
      " There's none for {listed(@names)}, whose answers aren't all typed."
    }
  </p>
}

// Only the note itself is printed. What's round it is for the teacher, and may name another child.
view NoteCard(child: Size, paragraphs: List<Text>) {
  live pupil = store.quiz.children[child]
  live withheld = held_back(store.quiz, child, store.first)

  // Not every click leaves the box that's being typed in. Saving that takes in another tab's work
  // too, which may put another child in this place.
  fn save_and_copy() {
    name = copy @pupil.name
    drafts.save()
    if store.quiz.children.get(child)?.name == name and @notes[child] is some(note) {
      copy_note(name, note)
    }
  }

  <article class="card sheet" aria-label="Note for {@pupil.name}">
    <button
      class="ghost icon copy no-print"
      aria-label="Copy the note for {@pupil.name}"
      data-tip="Copy"
      on.click={save_and_copy()}
    >
      <Icon name={icons.copy_icon}/>
    </button>
    <div class="note">
      for at, paragraph in paragraphs key at { <NoteParagraph text={paragraph}/> }
    </div>
    <div class="stack no-print">
      // A button never passes from one name to another, so a press that was meant for it can't
      // either.
      for at, held in @withheld key (held.name, @withheld[..at].count(it => it.name == held.name)) {
        <HeldPhrase held={held}/>
      }
      <TextBox
        field={:comment(child)}
        aria-label="Your own line for {@pupil.name}"
        placeholder="Add a line of your own"
      />
    </div>
  </article>
}

// An example keeps its spaces, since a gap may be part of the question, as in "7 +    = 12".
view NoteParagraph(text: Str) {
  <p>
    for at, line in text.split('\n').list() key at {
      if at > 0 { "\n" }
      <span class.example={line.starts_with(example_lead)}>{line}</span>
    }
  </p>
}

fn forget(name: Text, click: PointerEvent) {
  if not stray_presses.has_strayed(click) { store.change(quiz => quiz.forget_name(name)) }
}

view HeldPhrase(held: HeldBack) {
  <p class="alert warning held" role="status">
    "“{held.phrase}” is left out of this note, since it may mention {held.name}. Reword it to put it back."
  </p>
  match held.source {
    :classmate => {}
    :first_quiz => if store.first is some(first) {
      <small class="muted source">"The name {held.name} comes from “{title_of(first)}”."</small>
    }
    :former => <button class="small" on.click={forget(held.name, event)}>
      "“{held.name}” isn't a child"
    </button>
  }
}
