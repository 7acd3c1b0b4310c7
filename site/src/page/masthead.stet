// The title, and the figures for the whole reef.
import ./census { Census }

pub view Masthead(census: Census) {
  <header class="panel masthead">
    <h1>"The Octopus's Hunting Party"</h1>
    <p class="population">
      "{census.parties} octopuses · {census.fish.with_commas()} fish · {census.punches.with_noun("punch", "punches")}"
    </p>
    <h2>"Shrimp"</h2>
    <dl class="fates">
      <div><dt>"hiding"</dt><dd>{census.hidden.with_commas()}</dd></div>
      <div><dt>"fleeing"</dt><dd>{census.fleeing.with_commas()}</dd></div>
      <div><dt>"eaten"</dt><dd>{census.eaten.with_commas()}</dd></div>
      <div><dt>"got away"</dt><dd>{census.escaped.with_commas()}</dd></div>
    </dl>
  </header>
}
