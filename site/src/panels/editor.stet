// The panel for whatever is picked.
import ../state/selection
import ./block_panel { BlockPanel }

pub view Editor() {
  match selection.subject {
    :nothing => {}
    :block(block) => <BlockPanel block={block}/>
  }
}
