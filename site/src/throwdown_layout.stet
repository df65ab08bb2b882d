// Goes around each of a throwdown's screens, with links to those that this person may use.
import locale
import router
import ../../src/throwdowns
import ./layout { Shell }

pub view ThrowdownLayout(id: Text, children: view()) at "/throwdowns/{id}" in Shell {
  live heading = await Server.throwdowns.heading(id)

  <title>{@heading.details.title}</title>
  <main class="flow">
    <header>
      <hgroup>
        <h1>{@heading.details.title}</h1>
        <p>{locale.date(@heading.details.date, :full)}</p>
      </hgroup>
      <nav aria-label="This throwdown">
        if @heading.part is :host { <ScreenLink id={id} screen="lineup">"Line-up"</ScreenLink> }
      </nav>
    </header>
    children()
  </main>
}

view ScreenLink(id: Str, screen: Str, children: view()) {
  live is_current = router.segments().get(2) == screen

  <a href="/throwdowns/{id}/{screen}" aria-current={if @is_current { "page" }}>
    children()
  </a>
}
