import widgets/dialog
import widgets/shortcuts
import ../commands

pub view Help(on.close) {
  <dialog.Dialog class="help" aria-label="How it works" on.close={on.close()}>
    <div class="stack">
      <header class="row">
        <h2>"How it works"</h2>
        <button class="small end" on.click={on.close()}>"Close"</button>
      </header>
      <p>
        "The arm carries one wafer at a time, and a chamber holds only one. So if two wafers each "
        "need the other’s chamber and no other will do, neither can ever move. "
        "The same goes for a longer circle."
      </p>
      <p>
        <strong>"The look-ahead"</strong>
        " keeps that from happening. It supposes that a move has been made and that no more wafers "
        "enter, and then searches for an order that gets every wafer out:"
      </p>
      <ol>
        <li>"A wafer whose road is clear runs all the way out."</li>
        <li>"If none can, one wafer is tried in another chamber, after any steps in its own."</li>
        <li>"If that leads to a dead end, it’s put back and another is tried."</li>
        <li>
          "If some wafers turn out to be trapped wherever the others go, the rest is skipped."
        </li>
      </ol>
      <p>
        "A move is refused when no try can succeed. The order that’s found is a way out, and not a "
        "schedule: the robot looks ahead afresh before each transfer."
      </p>
      <p>
        <strong>"A step may have a choice"</strong>
        " of two or three chambers, as in Twin etch. Each is a separate move, with its own verdict. "
        "The robot takes the first one listed that’s allowed, and never waits for a preferred one. "
        "The look-ahead may use any of them at each later step, though the robot needn’t choose the "
        "same when it gets there. Wafers are in a circle only if every chamber that any of them "
        "could use next holds another of them."
      </p>
      <p>
        <strong>"You can overrule the robot."</strong>
        " Force a refused move to see where it leads, or choose another allowed one. The robot is "
        "safe but greedy, so you may well beat its time. Saving an edit keeps your moves for as "
        "long as they fit the edited tool, but they’re gone when you reload or open a tool."
      </p>
      <shortcuts.Sheet commands={commands.all()}/>
    </div>
  </dialog.Dialog>
}
