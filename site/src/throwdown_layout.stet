// Goes around each of a throwdown's screens, with links to those that this person may use.
import locale
import router
import widgets/dialog
import ../../src/throwdowns
import ./layout { Shell }

pub view ThrowdownLayout(id: Text, children: view()) at "/throwdowns/{id}" in Shell {
  live heading = await Server.throwdowns.heading(id)

  action join_hosts() {
    skip if running

    detail = "Hosts see whose cup is which, so you'll never be able to judge it."
    if await dialog.confirm("Help host this throwdown?", detail: detail, accept: "Join the hosts") {
      await Server.throwdowns.join_hosts(id)
    }
  }

  <title>{@heading.details.title}</title>
  <header>
    <hgroup>
      <h1>{@heading.details.title}</h1>
      <p>{locale.date(@heading.details.date, :full)}</p>
    </hgroup>
    <nav aria-label="This throwdown">
      if @heading.part is :host { <ScreenLink id={id} screen="desk">"Run"</ScreenLink> }
      if @heading.part is :judge {
        <ScreenLink id={id} screen="ballot">"Your ballot"</ScreenLink>
      }
      <ScreenLink id={id} screen="board">"Board"</ScreenLink>
      <ScreenLink id={id} screen="results">"Results"</ScreenLink>
      if @heading.part is :host { <ScreenLink id={id} screen="lineup">"Line-up"</ScreenLink> }
    </nav>
    if @heading.part is :idle_host { <button on.click={join_hosts()}>"Help host"</button> }
  </header>
  children()
}

view ScreenLink(id: Str, screen: Str, children: view()) {
  live is_current = router.segments().get(2) == screen

  <a href="/throwdowns/{id}/{screen}" aria-current={if @is_current { "page" }}>
    children()
  </a>
}
