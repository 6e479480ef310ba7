// The list of saved quizzes, and the backup that takes them to another computer.
import browser
import icons { Icon }
import json
import uploads
import widgets/dialog
import widgets/toasts
import ./library { Filed, Library }
import ./store
import ./words { listed, title_of }

fn follow_up_warning(id: Int) -> Text {
  titles = store.library.follow_ups_of(id).map(filed => "“{title_of(filed.quiz)}”")
  match titles.size {
    0 => ""
    1 => " Its follow-up, {titles[0]}, will keep its own answers, but will no longer show progress."
    else => " Its follow-ups, {listed(titles)}, will keep their own answers, but will no longer show progress."
  }
}

action delete(filed: Filed) {
  skip if running

  question = "Delete “{title_of(filed.quiz)}”?"
  detail = "All its answers go with it, and this can't be undone.{follow_up_warning(filed.id)}"
  if await dialog.confirm(question, detail, accept: "Delete", is_destructive: true) {
    store.delete_quiz(filed.id)
  }
}

fn save_backup() {
  Files.download(File([json.encode(store.library)], "answer-grid-backup.json"))
}

action open_backup(file: File) {
  queue if running

  text = await Files.read_text(file)
  if json.try_decode<Library>(text else "") is some(backup) {
    added = store.merge(backup)
    toasts.show(
      if added == 0 {
        "Every quiz in that backup is already here."
      } else {
        "Added {added.with_noun("quiz", "quizzes")} from the backup."
      }
    )
  } else {
    toasts.show("That file isn't a backup from this page. Nothing has changed.", kind: :error)
  }
}

pub view ShelfDialog(on.close) {
  <dialog.Dialog aria-label="My quizzes" on.close={on.close()}>
    <h2>"My quizzes"</h2>
    <ul class="list shelf" tabindex="-1">
      for filed in store.library.quizzes.reversed() {
        <ShelfRow filed={filed} on.open={on.close()}/>
      }
    </ul>
    <p class="muted">
      "Quizzes are kept in this browser and sent nowhere. Save a backup to keep them safe, or to take them to another computer."
    </p>
    <footer>
      <button on.click={save_backup()}>"Save a backup"</button>
      <uploads.FileButton accept=".json" on.files={for file in value { open_backup(file) }}>
        "Open a backup"
      </uploads.FileButton>
      <button class="primary" on.click={on.close()}>"Done"</button>
    </footer>
  </dialog.Dialog>
}

view ShelfRow(filed: Filed, on.open) {
  live title = title_of(filed.quiz)
  live children = filed.quiz.children.size.with_noun("child", "children")
  live questions = filed.quiz.questions.size.with_noun("question", "questions")

  fn open() {
    store.open(filed.id)
    on.open()
  }

  <li>
    <div>
      <button class="link" on.click={open()}>{@title}</button>
      <small>"{@children}, {@questions}"</small>
      if store.library.first_of(filed.id) is some(first) {
        <small class="follows">"Follows “{title_of(first)}”"</small>
      }
    </div>
    if filed.id == store.opened.id { <span class="badge primary">"Showing"</span> }
    <button class="ghost icon" aria-label="Delete {@title}" on.click={delete(filed)}>
      <Icon name={icons.trash_2}/>
    </button>
  </li>
}
