// The dialog in which conditions are added, named and put in order.
import icons { Icon }
import extra/sortable { Sortable }
import widgets/dialog { Dialog }
import ../rules/defaults
import ../rules/parts { Condition, ConditionKind }
import ../rules/town { max_conditions }
import ../state/document
import ../state/preview
import ../state/typing
import ./controls { NameField }
import ./day_rules { DayRules }

pub view ConditionsDialog(on.close) {
  live is_full = document.town.conditions.size == max_conditions

  <Dialog
    class="conditions-dialog"
    aria-label="Conditions"
    on.close={
      await typing.finish()
      await on.close()
    }
  >
    <h2>"Conditions"</h2>
    <p>
      "Everyone has a lane for each condition, and every combination of them is checked. Where two overrides overlap, the one that's lower in this list wins."
    </p>
    <Sortable
      items={document.town.conditions}
      id={it => it.id}
      name={it => it.name}
      label="Conditions in order"
      on.move={document.change(it => it.move_condition(value.id, value.to.index))}
    >
      view row(condition) { <ConditionRow condition={condition}/> }
    </Sortable>
    if @is_full {
      <p class="muted">"A town can have {max_conditions} conditions at most."</p>
    }
    <button class="add-condition" disabled={@is_full} on.click={add()}>
      <Icon name={icons.plus}/>"Add a condition"
    </button>
    <DayRules/>
    <footer><button class="primary" on.click={on.close()}>"Done"</button></footer>
  </Dialog>
}

view ConditionRow(condition: Condition) {
  <div class="condition">
    <NameField
      id="condition-{condition.id}"
      aria-label="Name of {condition.name}"
      text={condition.name}
      on.rename={save(Condition { ..condition, name: value })}
    />
    <select
      aria-label="Kind of {condition.name}"
      value={condition.kind}
      on.change={save(Condition { ..condition, kind: value })}
    >
      for kind in ConditionKind.all { <option value={kind.name}>{kind.label}</option> }
    </select>
    <button
      class="ghost icon danger"
      aria-label="Delete {condition.name}"
      on.click={document.remove(it => it.remove_condition(condition.id))}
    >
      <Icon name={icons.trash}/>
    </button>
  </div>
}

fn add() {
  added = defaults.condition(document.town)
  if not save(added) { return }

  // It may have the id of one that was deleted while it was on.
  preview.switch_off(added.id)
  Window.focus("condition-{added.id}")
}

fn save(condition: Condition) -> ignorable Bool {
  document.change(it => it.put_condition(condition))
}
