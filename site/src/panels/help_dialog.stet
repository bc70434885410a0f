// How to use the page, and how it reckons.
import widgets/dialog { Dialog }
import widgets/shortcuts
import ../state/commands

pub view HelpDialog(on.close) {
  <Dialog class="help" aria-label="How it works" on.close={on.close()}>
    <h2 tabindex="-1" autofocus>"How it works"</h2>
    <div class="columns">
      <div>
        <h3>"Give everyone a day"</h3>
        <p>
          "Click a person to unfold their lanes. Drag a block to move it, an edge to resize it, or empty space to draw a new one. A block that's dragged past midnight comes round the other side. With a finger, rest on it first."
        </p>
        <p>
          "The arrow keys move a block, and with Shift they move its end. They move a place too, and with Shift by less."
        </p>
        <h3>"Override it"</h3>
        <p>
          "While a condition holds, the blocks in its lane replace the time that they cover. A lower lane wins over a higher one."
        </p>
        <h3>"Mind the walks"</h3>
        <p>
          "People set off for the next place when a block ends, and are at neither end until they arrive. Leave a gap to have them there on time, or drag the places closer on the map."
        </p>
      </div>
      <div>
        <h3>"Read the waits"</h3>
        <p>
          "An encounter needs its whole length without a break. The longest wait is that of a player who comes one minute too late to start it."
        </p>
        <h3>"Keys"</h3>
        <shortcuts.Sheet commands={commands.all}/>
      </div>
    </div>
    <footer><button class="primary" on.click={on.close()}>"Done"</button></footer>
  </Dialog>
}
