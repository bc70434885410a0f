// The switches that choose which kind of day is shown.
import icons { Icon }
import ../panels/conditions_dialog { ConditionsDialog }
import ../rules/intent
import ../state/document
import ../state/preview
import ./symbols { ConditionIcon }
import ./words

pub view ConditionBar() {
  var is_editing = false

  <div class="conditions" role="group" aria-label="Conditions to show">
    <span class="muted">
      if document.town.conditions.is_empty() { "No conditions yet" } else { "Show a day with" }
    </span>
    for condition in document.town.conditions {
      <button
        class="toggle"
        aria-pressed={preview.holding.has(condition.id)}
        on.click={preview.toggle(condition.id)}
      >
        <ConditionIcon kind={condition.kind}/>{condition.name}
      </button>
    }
    <button
      class="ghost icon"
      aria-label="Edit the conditions"
      data-tip="Edit the conditions"
      on.click={@is_editing = true}
    >
      <Icon name={icons.pencil}/>
    </button>
  </div>
  if @is_editing { <ConditionsDialog on.close={@is_editing = false}/> }
}

// Any day can be switched on, even one that breaks a rule.
pub view BrokenRule() {
  if intent.broken_rule(document.town, preview.holding) is some(rule) {
    <p class="alert broken-rule" role="status">
      <Icon name={icons.calendar_off}/>{words.breach(document.town, rule)}
    </p>
  }
}
