// Finds, adds, renames and removes children while their papers are being typed.
import icons { Icon }
import unicode
import widgets/combobox
import widgets/menus
import widgets/toasts
import ./answer_grid { finder_id, grid_id }
import ./finder { Offer, offers_for }
import ./store

fn go_to_paper(child: Size) {
  store.pick_paper(child)
  Window.focus(grid_id)
}

// A pile of papers is seldom in the order of the register.
pub view ChildFinder() {
  var typed = ""

  fn pick(offer: Offer) {
    @typed = ""
    match offer {
      :child(child) => go_to_paper(child)
      :add(name) => {
        store.change(quiz => quiz.add_child(name))
        go_to_paper(store.quiz.children.size - 1)
      }
    }
  }

  <combobox.Combobox
    id={finder_id}
    aria-label="Find or add a child"
    placeholder="Find or add a child"
    text={@typed}
    options={offers_for(store.quiz, unicode.trim(@typed))}
    mode={:auto_highlight}
    on.input={@typed = value}
    on.pick={pick(value)}
  >
    view row(offer) {
      match offer {
        :child(child) => if store.quiz.children.get(child) is some(found) { "{found.name}" }
        :add(name) => "Add “{name}”"
      }
    }
  </combobox.Combobox>
}

pub view ChildEditor(child: Size) {
  <menus.Popover class="ghost icon" aria-label="Edit this child" popup_label="Edit this child">
    view label() { <Icon name={icons.pencil}/> }
    <ChildForm child={child}/>
  </menus.Popover>
}

fn back_to_typing() {
  menus.close_popover()
  Window.focus(grid_id)
}

fn rename(child: Size, name: Str) {
  store.change(quiz => quiz.rename_child(child, unicode.trim(name)))
  back_to_typing()
}

fn clear(child: Size) {
  store.change(quiz => quiz.clear_paper(child))
  go_to_paper(child)
  back_to_typing()
}

fn remove(child: Size) {
  toasts.show("{store.quiz.children[child].name} has been removed. Undo brings them back.")
  store.change(quiz => quiz.remove_child(child))
  store.restart_cursor()
  back_to_typing()
}

view ChildForm(child: Size) {
  var name = store.quiz.children[child].name
  var was_refused = false
  live namesake = store.quiz.namesake(@name, apart_from: child)

  fn submit() {
    @was_refused = @namesake is not none
    if not @was_refused { rename(child, @name) }
  }

  <form class="stack" on.submit={submit()}>
    <label>"Name" <input autofocus value={edit @name}/></label>
    if @was_refused and @namesake is some(other) {
      <p class="alert danger" role="alert">
        "Another child is called {store.quiz.children[other].name}. Add an initial to tell them apart."
      </p>
    }
    <div class="row">
      <button class="primary small" disabled={unicode.trim(@name).is_empty()}>"Rename"</button>
      <button type="button" class="small" on.click={clear(child)}>"Clear answers"</button>
      <button type="button" class="small ghost danger" on.click={remove(child)}>"Remove"</button>
    </div>
  </form>
}
