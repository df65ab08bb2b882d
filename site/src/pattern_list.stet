// The patterns on the line-up screen.
import icons { Icon }
import ../../share/names
import ../../src/patterns
import ../../src/throwdown { Pattern }
import ./latte { Art, Latte }

pub view PatternList(id: Text, listed: List<Pattern>) {
  live suggestions =
    Art.all.filter(art => art != :swirl and not listed.any(it => names.are_same(it, art.title)))

  <section class="card stack" aria-label="Patterns">
    <h2>"Patterns"</h2>
    if listed.is_empty() {
      <p class="empty">"Add at least one pattern for the baristas to pour."</p>
    }
    <ul class="patterns" tabindex="-1">
      for pattern in listed {
        <li class="pattern">
          <Latte pattern={pattern}/>
          <span>{pattern}</span>
          <button
            class="ghost icon small"
            aria-label="Remove {pattern}"
            on.click={await Server.patterns.remove(id, pattern)}
          >
            <Icon name={icons.x}/>
          </button>
        </li>
      }
    </ul>
    <form
      class="row"
      on.submit={
        await Server.patterns.add(id, form)
        form.reset()
      }
    >
      <div>
        <input
          name="pattern"
          aria-label="New pattern"
          placeholder="Another pattern"
          autocomplete="off"
          required
        />
      </div>
      <button>"Add"</button>
    </form>
    if not @suggestions.is_empty() {
      <div class="row">
        for art in @suggestions {
          <button
            class="ghost small"
            aria-label="Add {art.title}"
            on.click={await Server.patterns.add(id, art.title)}
          >
            <Icon name={icons.plus}/>{art.title}
          </button>
        }
      </div>
    }
  </section>
}
