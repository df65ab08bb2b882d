// The panel of judges on the line-up screen.
import avatar { Avatar }
import widgets/combobox
import ../../share/contest { panel_size }
import ../../src/panel { Seating }
import ../../src/people { Person }
import ./account_label { AccountLabel }
import ./candidates

pub view JudgeList(id: Text, seating: Seating, everyone: List<Person>) {
  <section class="card stack" aria-label="Judges">
    <h2>"Judges " <span class="badge">"{seating.judges.size} of {panel_size}"</span></h2>
    if not seating.judges.is_empty() {
      <ul class="list" tabindex="-1">
        for judge in seating.judges {
          <li>
            <Avatar name={judge.name}/>
            <AccountLabel
              name={judge.name}
              email={everyone.first_where(it => it.id == judge.id)?.email}
            />
            if judge.has_voted {
              <span class="badge success">"Has voted"</span>
            } else {
              <button
                class="ghost small"
                aria-label="Take {judge.name} off the panel"
                on.click={await Server.panel.unseat(id, judge.id)}
              >
                "Take off"
              </button>
            }
          </li>
        }
      </ul>
    }
    if seating.judges.size < panel_size {
      <JudgePicker id={id} seating={seating} everyone={everyone}/>
      <p class="muted">
        "Each judge votes on their own phone, so needs an account. They can create one, or you can "
        <a href="/people">"invite them"</a>
        "."
      </p>
    }
  </section>
}

view JudgePicker(id: Text, seating: Seating, everyone: List<Person>) {
  var typed = ""
  live matches = candidates.offered(everyone, seating, @typed)

  <combobox.Combobox
    aria-label="Add a judge"
    placeholder="Add a judge by name or email"
    text={@typed}
    options={@matches}
    mode={:auto_highlight}
    no_options="Nobody who can judge matches that."
    on.input={@typed = value}
    on.pick={
      @typed = ""
      await Server.panel.seat(id, value.id)
    }
  >
    view row(person) { <AccountLabel name={person.name} email={person.email}/> }
  </combobox.Combobox>
}
