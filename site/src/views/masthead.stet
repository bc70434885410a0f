// The bar along the top of the page.
import icons { Icon }
import ../state/document

pub view Masthead() {
  <header class="masthead">
    <h1><Icon name={icons.sun_moon}/><span>"Townsfolk"</span></h1>
    <span>{document.town.name}</span>
    <button
      class="ghost icon end"
      aria-label="Undo"
      data-tip="Undo"
      disabled={not document.can_undo}
      on.click={document.undo()}
    >
      <Icon name={icons.undo_2}/>
    </button>
    <button
      class="ghost icon"
      aria-label="Redo"
      data-tip="Redo"
      disabled={not document.can_redo}
      on.click={document.redo()}
    >
      <Icon name={icons.redo_2}/>
    </button>
  </header>
}
