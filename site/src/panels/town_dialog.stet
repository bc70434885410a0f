// The dialog for the town's name and its scale.
import widgets/dialog { Dialog }
import ../state/document
import ../state/typing
import ./controls { NameField }

pub view TownDialog(on.close) {
  <Dialog
    aria-label="Name and scale"
    on.close={
      await typing.finish()
      await on.close()
    }
  >
    <h2>"Name and scale"</h2>
    <label>
      "The town's name"
      <NameField text={document.town.name} on.rename={document.change(town => town.rename(value))}/>
    </label>
    <label>
      "Minutes to walk across the map"
      <input
        inputmode="numeric"
        value={document.town.crossing}
        on.change={document.change(town => town.set_crossing(value))}
      />
    </label>
    <footer><button class="primary" on.click={on.close()}>"Done"</button></footer>
  </Dialog>
}
