// The list of what's wrong, each with the combinations of conditions under which it goes wrong.
import icons { Icon }
import ../rules/causes
import ../rules/clock
import ../rules/findings { Finding }
import ../rules/intent { Contradiction, Excuse }
import ../rules/parts { Id, Quest }
import ../rules/plan { Combination }
import ../rules/survey
import ../rules/town { Town }
import ../rules/triage
import ../state/document
import ../state/preview
import ./words

type Gravity = grave | mild | excused

data Wording { title: Text, detail: Text }

pub view Problems() {
  live contradictions = intent.contradictions(document.town)
  live set_aside = Excuse.all.flat_map(
    excuse => triage.set_aside(document.town, document.flaws, excuse)
      .map(finding => (excuse, finding))
  )

  <section class="panel problems" aria-label="Problems">
    <header>
      <h2>"Problems"</h2>
      <small class="muted">
        <span>"{document.forecasts.size.with_noun("combination", "combinations")} checked"</span>
        <span>"{document.possible_days.size} can happen"</span>
      </small>
    </header>
    <ul>
      for found in @contradictions key found {
        <Entry gravity={:grave} wording={describe_contradiction(document.town, found)}/>
      }
      for finding in document.problems key finding.flaw { <Problem finding={finding}/> }
    </ul>
    if @contradictions.is_empty() and document.problems.is_empty() {
      <p class="success">
        if @set_aside.is_empty() {
          "None. Every encounter is possible, and every shop is staffed while it's open."
        } else {
          "None. Every flaw is set aside."
        }
      </p>
    }
    if not @set_aside.is_empty() {
      <details class="set-aside">
        <summary>"Set aside"</summary>
        <ul>
          for entry in @set_aside key (entry.0, entry.1.flaw) {
            (excuse, finding) = entry
            <Entry gravity={:excused} wording={describe(document.town, finding)}>
              <small>{words.excuse(excuse)}</small>
              <CombinationButtons all={finding.combinations}/>
            </Entry>
          }
        </ul>
      </details>
    }
  </section>
}

view Problem(finding: Finding) {
  conditions = document.town.conditions.map(condition => condition.id)

  <Entry
    gravity={if finding.flaw is :impossible(_, _) { :grave } else { :mild }}
    wording={describe(document.town, finding)}
  >
    if causes.cause_of(finding.combinations, document.possible_days, conditions) is some(cause) {
      <small>{words.cause(document.town, cause)}</small>
    }
    if finding.combinations.size < document.possible_days.size {
      <CombinationButtons all={finding.combinations}/>
    }
  </Entry>
}

// One item of either list. Its children say on which days.
view Entry(gravity: Gravity, wording: Wording, children: view()) {
  <li class.grave={gravity == :grave}>
    match gravity {
      :grave => <Icon name={icons.octagon_x}/>
      :mild => <Icon name={icons.triangle_alert}/>
      :excused => <Icon name={icons.circle_minus}/>
    }
    <div><h3>{wording.title}</h3><p>{wording.detail}</p>children()</div>
  </li>
}

view CombinationButtons(all: [Combination]) {
  var limit = 4

  <div class="when" tabindex="-1">
    for holding in all[..min(@limit, all.size)] key holding {
      <button
        class="small"
        aria-current={holding == preview.holding}
        on.click={preview.show(holding)}
      >
        {words.combination(document.town, holding)}
      </button>
    }
    if all.size > @limit {
      <button class="small more" on.click={@limit = all.size}>
        "and {all.size - @limit} more"
      </button>
    }
  </div>
}

fn describe(town: Town, finding: Finding) -> Wording {
  match finding.flaw {
    :impossible(id, obstacle) => {
      quest = quest_of(town, id)
      Wording {
        title: "“{quest.name}” is impossible",
        detail: words.obstacle(town, quest, obstacle),
      }
    }
    :long_wait(id, limit) => {
      quest = quest_of(town, id)
      index = town.quests.find(quest) else panic("a quest isn't in its own town")
      worst = survey.worst_wait(document.forecasts, index, finding.combinations)
        else panic("a long wait has no wait")
      Wording {
        title: "“{quest.name}” has too long a wait",
        detail: "The worst is {clock.length_text(worst)}, and the limit is {clock.length_text(limit)}",
      }
    }
    :unstaffed(shop, gaps) => Wording {
      title: "{words.place_name(town, shop)} is unstaffed",
      detail: words.spans(gaps),
    }
    :missed(person, span) => Wording {
      title: "{words.person_name(town, person)} misses a block",
      detail: "They're on the road for all of {span.text()}",
    }
  }
}

fn describe_contradiction(town: Town, found: Contradiction) -> Wording {
  match found {
    :never_holds(id) => Wording {
      title: "{words.condition_name(town, id)} can never happen",
      detail: "Every day with it breaks a rule",
    }
    :never_offered(id) => Wording {
      title: "“{quest_of(town, id).name}” is never on offer",
      detail: "Every day that would offer it breaks a rule",
    }
  }
}

fn quest_of(town: Town, id: Id) -> read Quest {
  town.quest(id) else panic("a problem is about a quest that has gone")
}
