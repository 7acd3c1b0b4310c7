// The dialog that explains the reef, and offers a fresh start.
import icons { Icon }
import widgets/dialog
import widgets/shortcuts
import ./commands
import ./session

pub view FieldGuide(on.close) {
  fn start_again(has_fish: Bool) {
    session.order(:start_again(has_fish))
    on.close()
  }

  <dialog.Dialog class="guide" aria-label="Field guide" on.close={on.close()}>
    <header>
      <h2>"Field guide"</h2>
      <button class="ghost icon" aria-label="Close" on.click={on.close()}>
        <Icon name={icons.x}/>
      </button>
    </header>
    <p>
      "An octopus can reach into a crevice, but fish are better at finding the ones that have shrimp."
    </p>
    <SpeciesList/>
    <h3>"What to look for"</h3>
    <p>
      "Ripples mark a fish that's signaling. The octopus goes to the one with the best record in its own memory, "
      "and its track takes that fish's color: "
      <b class="ink-goatfish">"gold"</b>" or "<b class="ink-wrasse">"violet"</b>", or "
      <b class="ink-octopus">"red"</b>" where it chose for itself. It flushes scarlet to pounce. "
      "When it turns dark, a fish that has taken more than it helped find is about to be punched."
    </p>
    <Experiments/>
    <Scooping/>
    <h3>"Keys"</h3>
    <p>"The arrows roam, and + and − zoom."</p>
    <shortcuts.Sheet commands={commands.all}/>
    <footer>
      <button on.click={start_again(false)}>"Start again with no fish"</button>
      <button on.click={start_again(true)}>"Start again"</button>
    </footer>
  </dialog.Dialog>
}

view SpeciesList() {
  <ul class="species-list">
    <li class="ink-goatfish">
      <Icon name={icons.fish}/>
      <span><b>"Goatfish"</b>" smell shrimp from afar, and are seldom wrong."</span>
    </li>
    <li class="ink-wrasse">
      <Icon name={icons.fish}/>
      <span><b>"Wrasses"</b>" are quicker, but signal at almost anything."</span>
    </li>
    <li class="ink-grouper">
      <Icon name={icons.fish}/>
      <span><b>"Groupers"</b>" block exits. Each shrimp turned back counts as help."</span>
    </li>
    <li class="ink-sergeant">
      <Icon name={icons.fish}/><span><b>"Sergeant majors"</b>" only wait for scraps."</span>
    </li>
  </ul>
}

view Experiments() {
  <h3>"The net and the logbook"</h3>
  <p>
    "The "<b class="ink-net">"net"</b>" lifts every fish within three meters into a bucket. "
    "In the logbook you can take a whole species out, or put it back where it was. "
    "The octopuses won't have forgotten it."
  </p>
  <p>
    "The logbook charts what became of the shrimp in each ten seconds. Its table is per minute: "
    "Ate is shrimp eaten, Led is pounces that followed that species, or nobody for the octopuses, "
    "Helped is shrimp found or turned back, and Punched is blows taken. "
    "Each change that you make leaves a mark, and every figure shows what it was before the newest. "
    "Pick an older mark to compare with that."
  </p>
  <p>
    <b>"Try this."</b>" Do octopuses eat better without "<b class="ink-sergeant">"sergeants"</b>"? "
    "Open the logbook, let the reef run for a minute, and take all the sergeants out. "
    "Press Faster, wait until the chart has another minute, and compare the octopuses' Ate with what it was. "
    "Then put them back."
  </p>
}

view Scooping() {
  <h3>"The scoop"</h3>
  <p>
    "The "
    <b class="ink-scoop">"scoop"</b>
    " empties every crevice within three meters, and those shrimp are gone for good. "
    "It takes no fish, and leaves a fleeing shrimp to be eaten or get away. No animal is told. "
    "So pause while an octopus is following a scout, scoop where the ripples are, and see what becomes of that scout's record."
  </p>
}
