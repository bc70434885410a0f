// An editor for the daily routines of a game's townsfolk. The rules are in rules/, what the page
// remembers is in state/, and what it draws is in views/, panels/ and map/.
import widgets/dialog
import widgets/tabs
import widgets/toasts
import widgets/tooltips
import ./map/town_map { MapPanel }
import ./panels/editor { Editor }
import ./panels/help_dialog { HelpDialog }
import ./state/commands
import ./state/preview
import ./state/saving
import ./views/conditions { BrokenRule, ConditionBar }
import ./views/masthead { Masthead }
import ./views/problems { Problems }
import ./views/report { Report }
import ./views/timeline { Timeline }

view Page() {
  <div class="app" on.keydown={commands.press(event)}>
    <Masthead/>
    <main>
      if saving.is_unreadable {
        <p class="alert warning" role="alert">
          "The town that this browser had saved couldn't be read, so this is the sample. You can download the other from the town's menu."
        </p>
      }
      <div class="toolbar">
        <tabs.Tabs
          id="boards"
          aria-label="Views"
          items={preview.Board.all}
          selected={preview.board}
          on.select={preview.open(value)}
        >
          view label(board) { {board.label} }
        </tabs.Tabs>
        <ConditionBar/>
      </div>
      <BrokenRule/>
      <tabs.Panel id="boards" class="board" key={preview.board}>
        match preview.board {
          :timeline => <Timeline/>
          :report => <Report/>
        }
      </tabs.Panel>
    </main>
    <aside><MapPanel/><Editor/><Problems/></aside>
    if commands.shows_help { <HelpDialog on.close={commands.show_help(false)}/> }
    <dialog.ConfirmDialog/>
    <toasts.ToastList/>
    <tooltips.Tooltips/>
  </div>
}
