// The list of what's wrong, each with the combinations of conditions under which it goes wrong.
import icons { Icon }
import ../rules/findings { Finding, Flaw }
import ../rules/plan { Combination }
import ../rules/town { Town }
import ../state/document
import ../state/preview
import ./words

pub view Problems() {
  <section class="panel problems" aria-label="Problems">
    <header>
      <h2>"Problems"</h2>
      <small class="muted">
        "{document.forecasts.size.with_noun("combination", "combinations")} checked"
      </small>
    </header>
    <ul>
      for finding in document.problems key finding.flaw { <Problem finding={finding}/> }
    </ul>
    if document.problems.is_empty() {
      <p class="success">
        "None. Every encounter is possible, and every shop is staffed while it's open."
      </p>
    }
  </section>
}

view Problem(finding: Finding) {
  (title, detail) = describe(document.town, finding.flaw)
  is_grave = finding.flaw is :impossible(_, _)

  <li class.grave={is_grave}>
    if is_grave { <Icon name={icons.octagon_x}/> } else { <Icon name={icons.triangle_alert}/> }
    <div>
      <h3>{title}</h3>
      <p>{detail}</p>
      if finding.cause(document.town) is some(cause) {
        <small>{words.cause(document.town, cause)}</small>
      }
      if finding.combinations.size < document.forecasts.size {
        <Combinations all={finding.combinations}/>
      }
    </div>
  </li>
}

view Combinations(all: [Combination]) {
  var limit = 4

  <div class="when" tabindex="-1">
    for holding in all[..min(@limit, all.size)] key holding {
      <button
        class="small"
        aria-current={holding == preview.holding}
        on.click={preview.show(holding)}
      >
        {words.combination(document.town, holding)}
      </button>
    }
    if all.size > @limit {
      <button class="small more" on.click={@limit = all.size}>
        "and {all.size - @limit} more"
      </button>
    }
  </div>
}

fn describe(town: Town, flaw: Flaw) -> (Text, Text) {
  match flaw {
    :impossible(id, obstacle) => {
      quest = town.quest(id) else panic("a problem is about a quest that has gone")
      ("“{quest.name}” is impossible", words.obstacle(town, quest, obstacle))
    }
    :unstaffed(shop, gaps) => ("{words.place_name(town, shop)} is unstaffed", words.spans(gaps))
    :missed(person, span) => (
      "{words.person_name(town, person)} misses a block",
      "They're on the road for all of {span.text()}",
    )
  }
}
