// A throwdown's name and date on the line-up screen, and the button that deletes it.
import calls
import editing { Draft }
import router
import widgets/dialog
import widgets/toasts
import ../../src/throwdowns { Summary }
import ./layout { Field }

pub view DetailsCard(summary: Summary, may_delete: Bool) {
  var draft = Draft.of(summary.details)
  live decision = calls.deciding_on(summary)

  <section class="card stack" aria-label="Details">
    <h2>"Details"</h2>
    <form
      edits={edit @draft}
      key={summary.id}
      on.submit={
        await Server.throwdowns.update(summary.id, form)
        toasts.show("The details have been saved.", kind: :success)
      }
    >
      <Field label="Throwdown's name" value={edit @draft.title} required/>
      <Field label="Date" type="date" value={edit @draft.date} required/>
      <div class="row">
        <button>"Save details"</button>
        if may_delete {
          <button
            type="button"
            class="ghost danger end"
            on.click={
              title = "Delete {summary.details.title}?"
              detail =
                "Its line-up and {summary.duels_drawn.with_noun("duel", "duels")} will be lost."
              if await dialog.confirm(
                title,
                detail: detail,
                accept: "Delete for good",
                is_destructive: true,
              ) {
                await Server.throwdowns.delete(@decision.seen)
                router.push("/")
              }
            }
          >
            "Delete…"
          </button>
        }
      </div>
    </form>
  </section>
}
