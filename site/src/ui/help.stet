// How to play.
import widgets/dialog
import widgets/shortcuts
import ../commands

pub view Help() {
  <dialog.Dialog class="help" aria-label="How to play" on.close={commands.show_help(false)}>
    <h2 tabindex="-1" autofocus>"No second trips"</h2>
    <ol>
      <li>
        <b>"Pack. "</b>
        "Click a grocery to drop it in the open bag, or drag it wherever you like."
      </li>
      <li>
        <b>"Hook. "</b>
        "Click a finger's button, or drag the bag up by its handles. Each finger takes two. The "
        "little bars show how thick a bag's handles are, and clicking them drops it."
      </li>
      <li>
        <b>"Go. "</b>
        "Drag the hand, or hold the arrow keys, to swing it. Then walk to the door with as much as "
        "you can, and nothing left behind. Walk and Run hook the last bag for you, on the finger "
        "with the most strength to spare."
      </li>
      <li>
        <b>"Pass. "</b>
        "On the way, a finger that carries more than its strength tires, and one with less recovers. "
        "At a grip of 0 it drops its bags, and is numb for a few seconds. Press one finger's button "
        "and then another's to pass its heavier bag. If that one has two, its lighter bag comes back."
      </li>
    </ol>
    <p>
      "Plastic springs back from a small pull. When it turns " <b class="amber">"amber"</b>
      ", it's getting longer and thinner for good, and when it's " <b class="red">"red"</b>
      ", it's about to go. Boxes have corners."
    </p>
    <shortcuts.Sheet class="keys" commands={commands.all}/>
    <button class="primary" on.click={commands.show_help(false)}>"Got it"</button>
  </dialog.Dialog>
}
