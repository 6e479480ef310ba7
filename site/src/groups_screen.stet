import icons { Icon }
import ./doubt_list { DoubtWarning }
import ./findings
import ./groups { Group, evidence_for }
import ./lists { positions }
import ./markbook { Markbook }
import ./quiz { GroupSize }
import ./store
import ./words { listed, need_heading, question_label }

live formed = groups.groups(store.quiz)

fn set_group_size(size: GroupSize) { store.change(quiz => quiz.group_size = size) }

pub view GroupsScreen() {
  <DoubtWarning/>
  <div class="row">
    <h2>"Groups for reteaching"</h2>
    <div class="row end no-print">
      <select
        aria-label="Largest group"
        value={store.quiz.group_size}
        on.change={set_group_size(value)}
      >
        for size in 2..=8 { <option value={size}>"Up to {size} in a group"</option> }
      </select>
      <button on.click={Window.print()}><Icon name={icons.printer}/>"Print"</button>
    </div>
  </div>
  if @formed.is_empty() {
    <p class="card empty">
      "There are no groups yet. One forms when a child shows a mistake in more than one question, or misses half of a skill's questions. Tag both under Questions."
    </p>
  } else {
    <div class="groups">
      for at, group in @formed key at { <GroupCard number={at + 1} group={group}/> }
    </div>
    <Ungrouped/>
  }
  <Markbook/>
}

view GroupCard(number: Int, group: Group) {
  live ink = if group.need is :misunderstanding(name) { findings.ink_of(name) } else { 0 }
  live questions = positions(store.quiz.questions.size)
    .filter(at => group.children.any(child => evidence_for(store.quiz, child, group.need).has(at)))

  <article class="card group ink-{@ink}" aria-label="Group {number}">
    <div class="band">
      <small>
        "Group {number}" if group.children.size == 1 { " · one to one" }
      </small>
      <h3>{need_heading(group.need)}</h3>
    </div>
    <ul class="members">
      for child in group.children { <Member child={child} group={group}/> }
    </ul>
    <ul class="go-over" aria-label="Questions to go over">
      for at in @questions {
        <li><b>{question_label(at)}</b> " {store.quiz.questions[at].wording}"</li>
      }
    </ul>
  </article>
}

view Member(child: Int, group: Group) {
  live elsewhere = positions(@formed.size)
    .filter(at => @formed[at] != group and @formed[at].children.has(child))
    .map(at => "{at + 1}")

  <li>
    <span>
      <b>{store.quiz.children[child].name}</b>
      if not @elsewhere.is_empty() { <small>" also in {listed(@elsewhere)}"</small> }
    </span>
    <small>{evidence_for(store.quiz, child, group.need).map(question_label).join(" ")}</small>
  </li>
}

view Ungrouped() {
  live outside = positions(store.quiz.children.size)
    .filter(child => not @formed.any(group => group.children.has(child)))

  fn names(has_marks: Bool) -> List<Text> {
    @outside
      .filter(child => (findings.stairs.child_scores[child].tried > 0) == has_marks)
      .map(child => store.quiz.children[child].name)
  }

  <p class="ungrouped">
    if not names(true).is_empty() { <b>"Not in a group: "</b> "{listed(names(true))}. " }
    if not names(false).is_empty() { <b>"No answers to go on: "</b> "{listed(names(false))}." }
  </p>
}
