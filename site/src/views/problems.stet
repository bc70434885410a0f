// The list of what's wrong, each with the combinations of conditions under which it goes wrong.
import icons { Icon }
import ../rules/causes
import ../rules/clock
import ../rules/findings { Finding }
import ../rules/intent { Contradiction, Excuse }
import ../rules/parts { Id, Quest }
import ../rules/plan { Combination }
import ../rules/survey
import ../rules/town { Town }
import ../rules/triage
import ../state/document
import ../state/preview
import ./words

pub view Problems() {
  live contradictions = intent.contradictions(document.town)
  live set_aside = Excuse.all.flat_map(
    excuse => triage.set_aside(document.town, document.flaws, excuse)
      .map(finding => (excuse, finding))
  )

  <section class="panel problems" aria-label="Problems">
    <header>
      <h2>"Problems"</h2>
      <small class="muted">
        <span>"{document.forecasts.size.with_noun("combination", "combinations")} checked"</span>
        <span>"{document.possible_days.size} can happen"</span>
      </small>
    </header>
    <ul>
      for found in @contradictions key found { <Contradicted found={found}/> }
      for finding in document.problems key finding.flaw { <Problem finding={finding}/> }
    </ul>
    if @contradictions.is_empty() and document.problems.is_empty() {
      <p class="success">
        if @set_aside.is_empty() {
          "None. Every encounter is possible, and every shop is staffed while it's open."
        } else {
          "None. Every flaw is set aside."
        }
      </p>
    }
    if not @set_aside.is_empty() {
      <details class="set-aside">
        <summary>"Set aside"</summary>
        <ul>
          for entry in @set_aside key (entry.0, entry.1.flaw) {
            <Excused excuse={entry.0} finding={entry.1}/>
          }
        </ul>
      </details>
    }
  </section>
}

view Contradicted(found: Contradiction) {
  (title, detail) = match found {
    :never_holds(id) => (
      "{words.condition_name(document.town, id)} can never happen",
      "Every day with it breaks a rule",
    )
    :never_offered(id) => (
      "“{quest_of(document.town, id).name}” is never on offer",
      "Every day that would offer it breaks a rule",
    )
  }

  <li class="grave">
    <Icon name={icons.octagon_x}/>
    <div><h3>{title}</h3><p>{detail}</p></div>
  </li>
}

view Problem(finding: Finding) {
  (title, detail) = describe(document.town, finding)
  conditions = document.town.conditions.map(condition => condition.id)
  is_grave = finding.flaw is :impossible(_, _)

  <li class.grave={is_grave}>
    if is_grave { <Icon name={icons.octagon_x}/> } else { <Icon name={icons.triangle_alert}/> }
    <div>
      <h3>{title}</h3>
      <p>{detail}</p>
      if causes.cause_of(finding.combinations, document.possible_days, conditions) is some(cause) {
        <small>{words.cause(document.town, cause)}</small>
      }
      if finding.combinations.size < document.possible_days.size {
        <Combinations all={finding.combinations}/>
      }
    </div>
  </li>
}

view Excused(excuse: Excuse, finding: Finding) {
  (title, detail) = describe(document.town, finding)

  <li>
    <Icon name={icons.circle_minus}/>
    <div>
      <h3>{title}</h3>
      <p>{detail}</p>
      <small>{words.excuse(excuse)}</small>
      <Combinations all={finding.combinations}/>
    </div>
  </li>
}

view Combinations(all: [Combination]) {
  var limit = 4

  <div class="when" tabindex="-1">
    for holding in all[..min(@limit, all.size)] key holding {
      <button
        class="small"
        aria-current={holding == preview.holding}
        on.click={preview.show(holding)}
      >
        {words.combination(document.town, holding)}
      </button>
    }
    if all.size > @limit {
      <button class="small more" on.click={@limit = all.size}>
        "and {all.size - @limit} more"
      </button>
    }
  </div>
}

fn describe(town: Town, finding: Finding) -> (Text, Text) {
  match finding.flaw {
    :impossible(id, obstacle) => {
      quest = quest_of(town, id)
      ("“{quest.name}” is impossible", words.obstacle(town, quest, obstacle))
    }
    :long_wait(id, limit) => {
      quest = quest_of(town, id)
      index = town.quests.find(quest) else panic("a quest isn't in its own town")
      worst = survey.worst_wait(document.forecasts, index, finding.combinations)
        else panic("a long wait has no wait")
      (
        "“{quest.name}” has too long a wait",
        "The worst is {clock.length_text(worst)}, and the limit is {clock.length_text(limit)}",
      )
    }
    :unstaffed(shop, gaps) => ("{words.place_name(town, shop)} is unstaffed", words.spans(gaps))
    :missed(person, span) => (
      "{words.person_name(town, person)} misses a block",
      "They're on the road for all of {span.text()}",
    )
  }
}

fn quest_of(town: Town, id: Id) -> read Quest {
  town.quest(id) else panic("a problem is about a quest that has gone")
}
