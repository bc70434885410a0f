// The switches that choose which kind of day is shown.
import ../state/document
import ../state/preview
import ./symbols { ConditionIcon }

pub view ConditionBar() {
  <div class="conditions" role="group" aria-label="Conditions to show">
    <span class="muted">"Show a day with"</span>
    for condition in document.town.conditions {
      <button
        class="toggle"
        aria-pressed={preview.holding.has(condition.id)}
        on.click={preview.toggle(condition.id)}
      >
        <ConditionIcon kind={condition.kind}/>{condition.name}
      </button>
    }
  </div>
}
