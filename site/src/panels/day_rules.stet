// The part of the conditions' dialog that says which days can happen.
import icons { Icon }
import ../rules/parts { Bond, Id, Rule }
import ../state/document
import ../views/words

pub view DayRules() {
  <section class="day-rules" aria-label="Which days can happen">
    <h3>"Which days can happen"</h3>
    <p class="muted">"A day that breaks a rule can't happen, so its flaws are set aside."</p>
    <ul tabindex="-1">
      for rule in document.town.rules key rule {
        text = words.rule(document.town, rule)
        <li>
          <span>{text}</span>
          <button
            class="ghost icon danger"
            aria-label="Delete the rule {text}"
            on.click={document.change(town => town.remove_rule(rule))}
          >
            <Icon name={icons.trash}/>
          </button>
        </li>
      }
    </ul>
    if document.town.conditions is [first, second, ..] {
      // The form starts over with the conditions, so that it never holds one that has gone.
      <RuleForm
        key={document.town.conditions.map(it => it.id)}
        initial={Rule { condition: first.id, bond: :never_with, other: second.id }}
      />
    } else {
      <p class="muted">"A rule needs two conditions."</p>
    }
  </section>
}

view RuleForm(initial: Rule) {
  var rule = initial

  fn add() {
    added = copy @rule
    document.change(town => town.add_rule(added))
  }

  <form on.submit={add()}>
    <ConditionSelect label="The rule's condition" id={edit @rule.condition}/>
    <select aria-label="How it comes" value={edit @rule.bond}>
      for bond in Bond.all { <option value={bond.name}>{bond.label}</option> }
    </select>
    <ConditionSelect label="The other condition" id={edit @rule.other}/>
    <button>"Add the rule"</button>
  </form>
}

view ConditionSelect(label: Str, edit id: Id) {
  <select aria-label={label} value={edit @id}>
    for condition in document.town.conditions {
      <option value={condition.id}>{condition.name}</option>
    }
  </select>
}
