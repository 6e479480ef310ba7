// Each child's score at each skill, to sort on the page or take away to a spreadsheet.
import browser
import csv
import fields
import icons { Icon }
import extra/data_table
import ./findings
import ./marking { Tally }
import ./skills { SkillScore, skill_names, skill_scores }
import ./store
import ./words { fraction, percent }

data Entry { child: Size, name: Text, share: Int?, unreached: Size }
pub Entry is fields.Fields

live skills = skill_names(store.quiz.questions)
live by_skill = store.quiz.children.map(child => skill_scores(store.quiz.questions, child))

live entries = List.filled_by(store.quiz.children.size, child => Entry {
  child,
  name: store.quiz.children[child].name,
  share: score_of(child).out_of(100),
  unreached: store.sheet.rows[child].count(mark => mark is :unreached),
})

fn score_of(child: Size) -> Tally { findings.stairs.child_scores[child] }

// A spreadsheet would read 3/4 as a date, so each number has a column of its own.
fn download() {
  var file = csv.Writer.for_people(',')
  file.write_row(
    ["Child", "Right", "Out of", "Not reached"]
      + @skills.flat_map(skill => ["{skill}: right", "{skill}: out of"])
  )
  for entry in @entries {
    score = score_of(entry.child)
    file.write_row(
      [entry.name, "{score.right}", "{score.tried}", "{entry.unreached}"]
        + @by_skill[entry.child].flat_map(it => ["{it.score.right}", "{it.score.tried}"])
    )
  }

  Files.download(File(["\u{feff}{file.take_text()}"], "marks.csv"))
}

pub view Markbook() {
  live columns = [
    data_table.column("name", "Child"),
    data_table.column("share", "Score"),
    data_table.column("unreached", "Not reached"),
  ] + List.filled_by(@skills.size, at => data_table.column("{at}", @skills[at], has_data: false))
  live table = data_table.table(@entries, entry => "{entry.child}", @columns, is_paged: false)

  <section class="card stack markbook no-print">
    <div class="row">
      <h2>"Marks by skill"</h2>
      <button class="end" on.click={download()}>
        <Icon name={icons.download}/>"Download for a spreadsheet"
      </button>
    </div>
    <data_table.Table
      table={@table}
      label="Marks by skill"
      empty="There are no children in this quiz yet."
      cards={false}
      class="pin-first"
      style.max-height="80vh"
    >
      view cell(entry, field) {
        match field {
          "name" => "{entry.name}"
          "share" => if entry.share is some(share) {
            "{fraction(score_of(entry.child))} · {share}%"
          }
          "unreached" => if entry.unreached > 0 { "{entry.unreached}" }
          else => <SkillBar
            skill={
              @by_skill[entry.child][field.to_int() else panic("a skill's column is its number")]
            }
          />
        }
      }
    </data_table.Table>
  </section>
}

view SkillBar(skill: SkillScore) {
  if skill.score.out_of(100) is some(share) {
    <span class="skill-bar" style.--share="{share}%">{fraction(skill.score)}</span>
  }
}
