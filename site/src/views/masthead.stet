// The bar along the top of the page.
import icons { Icon }
import uploads
import widgets/menus { Menu, MenuItem }
import ../panels/town_dialog { TownDialog }
import ../rules/sample
import ../rules/town { Town }
import ../state/commands
import ../state/document
import ../state/saving
import ../state/town_file

pub view Masthead() {
  <header class="masthead">
    <h1><Icon name={icons.sun_moon}/><span>"Townsfolk"</span></h1>
    <TownMenu/>
    <p>"Drag someone's day around, and see what it does to the shops and the quests."</p>
    <uploads.FileButton
      class="ghost end"
      aria-label="Open a file"
      accept=".json"
      multiple={false}
      on.files={for file in value { town_file.open(file) }}
    >
      <Icon name={icons.folder_open}/><span class="wide-only">"Open"</span>
    </uploads.FileButton>
    <button class="ghost" aria-label="Download" on.click={town_file.download()}>
      <Icon name={icons.download}/><span class="wide-only">"Download"</span>
    </button>
    <button
      class="ghost icon"
      aria-label="Undo"
      data-tip="Undo"
      disabled={not document.can_undo}
      on.click={document.undo()}
    >
      <Icon name={icons.undo_2}/>
    </button>
    <button
      class="ghost icon"
      aria-label="Redo"
      data-tip="Redo"
      disabled={not document.can_redo}
      on.click={document.redo()}
    >
      <Icon name={icons.redo_2}/>
    </button>
    <button class="ghost" aria-label="How it works" on.click={commands.show_help(true)}>
      <Icon name={icons.book_open}/><span class="wide-only">"How it works"</span>
    </button>
  </header>
}

view TownMenu() {
  var is_editing = false

  <Menu class="ghost town" aria-label="Town: {document.town.name}">
    view label() {
      <span>{document.town.name}</span><Icon name={icons.chevron_down}/>
    }
    <MenuItem on.click={@is_editing = true}>"Name and scale…"</MenuItem>
    <MenuItem on.click={town_file.switch_to(Town("New town"))}>"Start an empty town"</MenuItem>
    <MenuItem on.click={town_file.switch_to(sample.wickerford())}>"Open the sample town"</MenuItem>
    if saving.has_unread {
      <MenuItem on.click={town_file.download_unread()}>
        "Download the town that couldn't be read"
      </MenuItem>
    }
  </Menu>
  if @is_editing { <TownDialog on.close={@is_editing = false}/> }
}
