import icons { Icon }
import ./doubt_list { DoubtWarning }
import ./follow_up { FollowUpButton }
import ./outcome { Gap, Outcome }
import ./progress { Checked, Review, reviews }
import ./quiz { Quiz }
import ./store
import ./words { need_heading, title_of }

table Verdict | label: Str    | tone: Literal {
  cleared     | "Cleared"     | "success"
  still_there | "Still there" | "danger"
  not_sure    | "Not sure"    | "warning"
  not_checked | "Not checked" | "unchecked"
}

table verdict_of(outcome: Outcome) -> Verdict {
  :cleared(_)     => :cleared
  :still_there(_) => :still_there
  :not_sure(_)    => :not_sure
  :not_checked(_) => :not_checked
}

table reason_for(gap: Gap) -> Str {
  :not_in_follow_up => "Not in the follow-up"
  :paper_not_whole  => "Their paper isn't whole"
  :too_few_chances  => "Fewer than two chances"
}

pub view ProgressScreen() {
  if store.first is some(first) { <Comparison first={first}/> } else { <Explanation/> }
}

view Explanation() {
  <section class="card empty">
    <h2>"Did the reteaching work?"</h2>
    <p>
      "This quiz doesn't follow another, so there's nothing to compare it with. After reteaching, follow it up with the same questions or new ones. The follow-up's Progress then shows whose needs have cleared, and whose are still there."
    </p>
    <FollowUpButton class="primary no-print">"Follow up"</FollowUpButton>
  </section>
}

view Comparison(first: Quiz) {
  live found = reviews(first, store.quiz)

  <DoubtWarning/>
  <div class="row">
    <h2 class="since">"Progress since “{title_of(first)}”"</h2>
    <button class="end no-print" on.click={Window.print()}>
      <Icon name={icons.printer}/>"Print"
    </button>
  </div>
  if @found.is_empty() {
    <p class="card empty">"Neither quiz puts a child in a group, so there's nothing to compare."</p>
  } else {
    <div class="reviews">
      for at, review in @found key at { <ReviewCard first={first} review={review}/> }
    </div>
    <p class="muted">
      "A chance is a scored question that the child reached, and that has the skill or a wrong choice that suggests the mistake."
    </p>
  }
}

view ReviewCard(first: Quiz, review: Review) {
  <article class="card stack review" aria-label={need_heading(review.need)}>
    <h3>{need_heading(review.need)}</h3>
    <ul class="counts" aria-label="Counts">
      if not review.checked.is_empty() {
        for verdict in Verdict.all {
          <li>
            <b>{review.checked.count(it => verdict_of(it.outcome) == verdict)}</b>
            " {verdict.label}"
          </li>
        }
      }
      if not review.newcomers.is_empty() { <li><b>{review.newcomers.size}</b> " New"</li> }
    </ul>
    <ul class="results" aria-label="Children">
      for checked in review.checked key checked.row {
        <CheckedChild first={first} checked={checked}/>
      }
      for child in review.newcomers {
        <li><b>{store.quiz.children[child].name}</b><span class="badge primary">"New"</span></li>
      }
    </ul>
  </article>
}

// A child goes by the name that they have in the follow-up, if they're in it.
view CheckedChild(first: Quiz, checked: Checked) {
  live verdict = verdict_of(checked.outcome)
  live name = if store.quiz.match_of(first, checked.row) is some(child) {
    store.quiz.children[child].name
  } else {
    first.children[checked.row].name
  }

  <li>
    <b>{@name}</b>
    <span class="badge {@verdict.tone}">{@verdict.label}</span>
    <small>
      match checked.outcome {
        :not_checked(gap) => "{reason_for(gap)}"
        :cleared(chances)
          | :still_there(chances)
          | :not_sure(chances) => "{chances.right} of {chances.tried} right"
      }
    </small>
  </li>
}
