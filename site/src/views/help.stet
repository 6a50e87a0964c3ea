// The instructions.
import widgets/dialog
import widgets/shortcuts
import ../rules/flight { meters_per_stone }
import ../rules/lever { most_leverage }
import ../state/commands

pub view Help(on.close) {
  <dialog.Dialog aria-label="How it works" on.close={on.close()}>
    // The focus would otherwise start on the button, and scroll the first words out of sight.
    <h2 tabindex="-1" autofocus>"How it works"</h2>
    <div class="stack">
      <p>
        <b>"Snip. "</b>
        "Click a sandbag to cut it loose. Each stone that you drop is worth {meters_per_stone} m."
      </p>
      <p>
        <b>"Halve. "</b>"Choose a sandbag in the Rigging list, and press “Halve” on its card to "
        "pour it into two, on a new arm. No sand is spilled, so an odd stone stays in the left half."
      </p>
      <p><b>"Blow. "</b>"Click a tower, or drag through the sky."</p>
      <p>
        <b>"Move. "</b>"Drag any piece to a ring, and all that hangs below it comes too. "
        "If the ring is in use, the two branches share a new arm. The arm that it leaves goes, "
        "and whatever hung from its other end takes its hook."
      </p>
      <p>
        <b>"Swap. "</b>"Let it go on another piece instead, or use “Swap with” on its card, and "
        "the two exchange hooks, each with all that’s below it."
      </p>
      <p>
        <b>"Slide. "</b>"Choose an arm, and drag the grip under its load, or use “Slide left” and "
        "“Slide right” on its card. The pivot goes from notch to notch, and an arm that Balance "
        "can level has a level notch. Escape calls off any drag."
      </p>
      <p>
        <b>"Balance. "</b>"The number on an arm is its load. It’s level when load × length is "
        "the same on both sides. A pivot can’t pass the beads, so an arm is marked if one end "
        "carries over {most_leverage} times the other."
      </p>
      <p>
        <b>"Find. "</b>"Type a piece’s name in the Rigging list. B and G are shortcuts there too, "
        "so the Belfry, the Gatehouse and the Great hall are found with a capital: hold Shift."
      </p>
    </div>
    <shortcuts.Sheet commands={commands.list}/>
    <footer><button class="primary" on.click={on.close()}>"Back to the sky"</button></footer>
  </dialog.Dialog>
}
