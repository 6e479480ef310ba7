// What the New quiz and Follow up forms share.
import router
import ./screens

// This only catches a slip such as 200 for 20. More can be added later.
pub type QuestionCount = Size where 1 <= it <= 100, "Enter a number from 1 to 100."

pub view QuestionCountField(edit count: QuestionCount?) {
  <label>"Number of questions" <input required inputmode="numeric" value={edit @count}/></label>
}

pub view FormButtons(can_start: Bool = true, on.cancel) {
  <footer>
    <button type="button" on.click={on.cancel()}>"Cancel"</button>
    <button class="primary" disabled={not can_start}>"Start typing"</button>
  </footer>
}

pub fn go_to_answers() { router.push(screens.address_of(:answers)) }
