// How to use the page, and how it reckons.
import widgets/dialog { Dialog }
import widgets/shortcuts
import ../state/commands
import ../views/words

pub view HelpDialog(on.close) {
  <Dialog class="help" aria-label="How it works" on.close={on.close()}>
    <h2 tabindex="-1" autofocus>"How it works"</h2>
    <div class="columns">
      <div>
        <h3>"Give everyone a day"</h3>
        <p>
          "Click a person to unfold their lanes. Drag a block to move it, an edge to resize it, or empty space to draw a new one. A block that's dragged past midnight comes round the other side. With a finger, rest on it first."
        </p>
        <p>
          "“+ Block” adds one in free time. In a full lane it opens the new block's panel, and adds nothing until you press Set times."
        </p>
        <p>
          "The arrow keys move a block, and with Shift they move its end. They move a place too, and with Shift by less."
        </p>
        <p>
          "In a large town, choose one person in the list at the timeline's top left, to have the shops and encounters right below them."
        </p>
        <h3>"Override it"</h3>
        <p>
          "While a condition holds, the blocks in its lane replace the time that they cover. A lower lane wins over a higher one."
        </p>
        <h3>"Mind the walks"</h3>
        <p>
          "People set off for the next place when a block ends, and are at neither end until they arrive. Leave a gap to have them there on time, or drag the places closer on the map."
        </p>
      </div>
      <div>
        <h3>"Send someone away"</h3>
        <p>
          "An Away block has no place. Its person is off the map, and can't staff a shop, be in an encounter or spoil “alone”."
        </p>
        <p>
          "It holds only as much travelling as fits in it. The walk to their next place starts as they go away, or once an earlier walk is over. What's left when they're back is drawn, and counts as on the road."
        </p>
        <p>
          "A gap before an Away block is spent away too. Someone who's away for a whole day is out of town on it."
        </p>
        <h3>"Read the waits"</h3>
        <p>
          "An encounter needs its whole length without a break. The longest wait is that of a player who comes one minute too late to start it."
        </p>
        <p>{words.wait_proviso}</p>
        <h3>"Keys"</h3>
        <shortcuts.Sheet commands={commands.all}/>
      </div>
      <Settings/>
    </div>
    <footer><button class="primary" on.click={on.close()}>"Done"</button></footer>
  </Dialog>
}

view Settings() {
  <div>
    <h3>"Say what's intended"</h3>
    <p>
      <b>"Which days can happen. "</b>
      "Under the pencil beside the conditions, say that one comes “never with” another, which works both ways, or “only with” it, which works one way. A day that breaks a rule can't happen."
    </p>
    <p>
      <b>"When a quest is on offer. "</b>
      "In its panel, make a condition needed or ruled out. It's on offer when all that it needs hold, and none that it rules out."
    </p>
    <p>
      <b>"When a shop is closed. "</b>
      "In its panel, tick the conditions that close it all day. People and encounters there carry on."
    </p>
    <p>
      <b>"The longest acceptable wait. "</b>
      "In a quest's panel, give a limit such as 2 h 30 min. A longer wait is a flaw, and an equal one isn't."
    </p>
    <h3>"See what's set aside"</h3>
    <p>
      "A flaw is set aside on a day that can't happen, or else where its quest isn't on offer or its shop is closed. It's then listed under Set aside, and isn't red. No setting changes anyone's day, or any figure."
    </p>
    <p>
      "A condition that can never happen is always a problem, and so is a quest that's never on offer. A condition can't be deleted while a setting names it."
    </p>
  </div>
}
