// The panel for whatever is picked.
import ../state/document
import ../state/selection
import ./block_panel { BlockPanel }
import ./person_panel { PersonPanel }
import ./quest_panel { QuestPanel }

pub view Editor() {
  match selection.subject {
    :nothing => {}
    :block(block) => <BlockPanel block={block}/>
    :person(id) => if document.town.person(id) is some(person) {
      <PersonPanel key={id} person={person}/>
    }
    :quest(id) => if document.town.quest(id) is some(quest) { <QuestPanel key={id} quest={quest}/> }
  }
}
