// The panel for whatever is picked.
import ../state/document
import ../state/selection
import ./block_panel { BlockPanel }
import ./person_panel { PersonPanel }
import ./place_panel { PlacePanel }
import ./quest_panel { QuestPanel }

pub view Editor() {
  match selection.subject {
    :nothing => {}
    :block(block) => <BlockPanel block={block}/>
    :new_block(block) => <BlockPanel key={block.lane} block={block} is_new/>
    :person(id) => if document.town.person(id) is some(person) {
      <PersonPanel key={id} person={person}/>
    }
    :place(id) => if document.town.place(id) is some(place) { <PlacePanel key={id} place={place}/> }
    :quest(id) => if document.town.quest(id) is some(quest) { <QuestPanel key={id} quest={quest}/> }
  }
}
