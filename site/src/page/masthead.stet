// The title, and the figures for the whole reef.
import icons { Icon }
import ./census { Census }

pub view Masthead(census: Census, on.help) {
  <header class="panel masthead">
    <div class="row">
      <h1>"The Octopus's Hunting Party"</h1>
      <button
        class="ghost icon"
        aria-label="Field guide"
        data-tip="Field guide"
        on.click={on.help()}
      >
        <Icon name={icons.book_open}/>
      </button>
    </div>
    <p class="population">
      "{census.parties} octopuses · {census.fish.with_commas()} fish · {census.punches.with_noun("punch", "punches")}"
    </p>
    <h2>"Shrimp"</h2>
    <dl class="fates">
      <div><dt>"hiding"</dt><dd>{census.hidden.with_commas()}</dd></div>
      <div><dt>"fleeing"</dt><dd>{census.fleeing.with_commas()}</dd></div>
      <div><dt>"eaten"</dt><dd>{census.eaten.with_commas()}</dd></div>
      <div><dt>"got away"</dt><dd>{census.escaped.with_commas()}</dd></div>
    </dl>
  </header>
}
