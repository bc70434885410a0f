// An editor for the daily routines of a game's townsfolk. The rules are in rules/, what the page
// remembers is in state/, and what it draws is in views/.
import icons { Icon }
import widgets/tooltips
import ./state/document
import ./views/conditions { ConditionBar }
import ./views/problems { Problems }
import ./views/timeline { Timeline }

view Page() {
  <div class="app">
    <header class="masthead">
      <h1><Icon name={icons.sun_moon}/>"Townsfolk"</h1>
      <span>{document.town.name}</span>
    </header>
    <main>
      <div class="toolbar"><ConditionBar/></div>
      <div class="board"><Timeline/></div>
    </main>
    <aside><Problems/></aside>
    <tooltips.Tooltips/>
  </div>
}
