// The grid of marked answers, which slides into its new order whenever that changes.
import ./findings
import ./lists { positions }
import ./mark_cell { MarkCell }
import ./store
import ./words { fraction, key_letters, percent, question_label }

const slide_time = 1100ms

data Order { children: List<Int>, questions: List<Int> }

live register_order = Order {
  children: positions(store.quiz.children.size),
  questions: positions(store.quiz.questions.size),
}

pub view StaircaseGrid(is_sorted: Bool, spotlight: Text?, on.open: Size) {
  live order = if is_sorted {
    Order { children: findings.stairs.children, questions: findings.stairs.questions }
  } else {
    @register_order
  }

  // Each cell slides from where it was in this order.
  var settled = @register_order
  live is_sliding = @settled != @order

  task settle {
    restart on @order

    await sleep(slide_time)
    @settled = @order
  }

  <div class="scroller" tabindex="0" role="region" aria-label="Marked answers">
    <div class="board" style.--columns={@order.questions.size}>
      <table class="marks" class.sliding={@is_sliding}>
        <Headings order={@order} settled={@settled} on.open={on.open(value)}/>
        <tbody>
          for place, child in @order.children key child {
            <ChildRow
              child={child}
              order={@order}
              settled={@settled}
              spotlight={spotlight}
              style.--down={offset(@settled.children, child, place)}
            />
          }
        </tbody>
        <Shares order={@order} settled={@settled}/>
      </table>
      if is_sorted and not @is_sliding { <StairLine/> }
    </div>
  </div>
}

// How many places from `now` an item used to be.
fn offset(earlier: [Int], item: Int, now: Int) -> Int { (earlier.find(item) else now) - now }

fn reminder_of(at: Int) -> Text {
  question = store.quiz.questions[at]
  [question_label(at), question.skill, question.wording].filter(it => not it.is_empty()).join(" · ")
}

view Headings(order: Order, settled: Order, on.open: Size) {
  <thead>
    <tr>
      <th scope="col" class="name">"Question"</th>
      for place, at in order.questions key at {
        <th
          scope="col"
          class="question"
          class.doubtful={findings.open_doubts.any(doubt => doubt.question == at)}
          style.--across={offset(settled.questions, at, place)}
        >
          <button
            class="plain"
            aria-label="Open {question_label(at)}"
            data-tip={reminder_of(at)}
            on.click={on.open(at)}
          >
            "{at + 1}"
          </button>
        </th>
      }
      <th scope="col" class="score">"Score"</th>
    </tr>
    <tr class="key">
      <th scope="row" class="name">"Key"</th>
      for place, at in order.questions key at {
        <td style.--across={offset(settled.questions, at, place)}>
          {key_letters(store.quiz.questions[at])}
        </td>
      }
      <td></td>
    </tr>
  </thead>
}

view ChildRow(child: Int, order: Order, settled: Order, spotlight: Text?, ...tr) {
  <tr ...>
    <th scope="row" class="name">{store.quiz.children[child].name}</th>
    for place, at in order.questions key at {
      <MarkCell
        class="cell"
        spotlight={spotlight}
        child={child}
        question={at}
        style.--across={offset(settled.questions, at, place)}
      />
    }
    <td class="score">{fraction(findings.stairs.child_scores[child])}</td>
  </tr>
}

view Shares(order: Order, settled: Order) {
  <tfoot>
    <tr>
      <th scope="row" class="name">"Got it right"</th>
      for place, at in order.questions key at {
        <td style.--across={offset(settled.questions, at, place)}>
          {percent(findings.stairs.question_scores[at])}
        </td>
      }
      <td></td>
    </tr>
  </tfoot>
}

// One unit of this drawing is one cell of the table under it.
view StairLine() {
  live marked =
    findings.stairs.children.filter(child => findings.stairs.child_scores[child].tried > 0)
  live corners = List.filled_by(@marked.size, row => {
    step = findings.stairs.step(@marked[row])
    "{step},{row} {step},{row + 1}"
  })

  if not @marked.is_empty() {
    <svg
      class="stair-line"
      viewBox="0 0 {findings.stairs.questions.size} {@marked.size}"
      preserveAspectRatio="none"
      style.--rows={@marked.size}
      aria-hidden="true"
    >
      <polyline points={@corners.join(" ")}/>
    </svg>
  }
}
