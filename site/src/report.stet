// How each bolt of a practice went.
import fields
import extra/data_table
import ./practice { Practice }
import ./rehearsal

data Line { bolt: Text, tries: Int, outcome: Text }
Line is fields.Fields

// The focus goes to the heading and not to a button, since the drummer may still be pressing Space.
pub view Report(practice: Practice) {
  live learned = practice.lessons.count(lesson => lesson.outcome == :learned)
  live lines = practice.lessons.map(lesson => Line {
    bolt: "Bolt {lesson.index + 1}",
    tries: lesson.tries,
    outcome: lesson.outcome.title,
  })

  live columns = [
    data_table.column("bolt", "Bolt", sortable: false),
    data_table.column("tries", "Tries", sortable: false, numeric: true),
    data_table.column("outcome", "Outcome", sortable: false),
  ]
  live table = data_table.table(@lines, line => line.bolt, @columns)

  <section class="report">
    <header>
      <p class="label">"Practice · {practice.weather.title}"</p>
      <h1 tabindex="-1" autofocus>
        "{@learned} of {practice.lessons.size.with_noun("bolt", "bolts")} learned"
      </h1>
    </header>
    <button class="primary" on.click={rehearsal.leave()}>"Back"</button>
    <div class="lines">
      <data_table.Table table={@table} label="Bolts practiced" cards={false}/>
    </div>
  </section>
}
