// How to play.
import widgets/dialog
import widgets/shortcuts
import ../keys

pub view Help(on.close) {
  <dialog.Dialog class="help" aria-label="How to play" on.close={on.close()}>
    <h2>"How to play"</h2>
    <p>
      "The cake is baked, but its ears and fins catch in the wood. Get it out whole, with as few sections as you can."
    </p>
    <ol>
      <li>
        <strong>"Saw. "</strong>
        "Tap a corner of the cake to cut a seam from there to the rim. Drag either end to move it, or tap its corner again to take it away."
      </li>
      <li>
        <strong>"Aim. "</strong>
        "Each section's fan shows the directions that its carved surface permits. Drag the arrow into the fan. If there's no fan, the section wraps too far round the cake, and the edges that catch are marked when you choose it."
      </li>
      <li>
        <strong>"Order. "</strong>
        "A section can't pass through one that's still in place. Drag the list to choose which goes first."
      </li>
      <li>
        <strong>"Open. "</strong>
        "Any pastry in a section's path is torn off, and the edge that did it turns red. A section that jams slides back, leaves a red mark, and can still block others. The opening goes on until each has had its turn."
      </li>
      <li>
        <strong>"Ask. "</strong>
        "“What next?” offers one step for your own mold, and marks it in violet. A section with a mesh over it is stuck: no order or arrows can release it. “Do it” takes the step, and Undo takes it back. Steps are free, like hints."
      </li>
    </ol>
    <shortcuts.Sheet class="wide-only" commands={keys.commands}/>
    <button class="primary" on.click={on.close()}>"Got it"</button>
  </dialog.Dialog>
}
