// The timeline's rows for the quests' encounters.
import ../rules/clock { Span }
import ../rules/encounter { Outcome }
import ../rules/parts { Quest }
import ../rules/survey
import ../state/document
import ../state/preview
import ../state/selection
import ./heading { Heading }
import ./strip { Bar }
import ./words

pub view Encounters() {
  <section aria-label="Encounters">
    <Heading title="Encounters" adds="a quest" figure="Longest wait" on.add={selection.add_quest()}>
      <li><i class="window"></i>"Possible"</li>
      <li><i class="wait"></i>"The longest wait, from just too late to start"</li>
    </Heading>
    for index, quest in document.town.quests {
      <EncounterRow
        quest={quest}
        outcome={preview.forecast.outcomes[index]}
        dead_ends={survey.dead_ends(document.forecasts, index).size}
      />
    }
    if document.town.quests.is_empty() {
      <p class="remark">"Add a quest, to say who has to be together and for how long."</p>
    }
  </section>
}

view EncounterRow(quest: Quest, outcome: Outcome, dead_ends: Int) {
  <div class="line quest" id="quest-{quest.id}">
    <div class="name">
      <button
        class="plain"
        aria-current={selection.subject == :quest(quest.id)}
        data-tip={words.demand(document.town, quest)}
        on.click={selection.pick(:quest(quest.id))}
        on.keydown={selection.pick_at_delete(:quest(quest.id), event)}
      >
        <span>{quest.name}</span>
      </button>
      if dead_ends > 0 {
        warning = "Impossible in {dead_ends.with_noun("combination", "combinations")}"
        <b class="badge danger" role="img" aria-label={warning} data-tip={warning}>"{dead_ends}"</b>
      }
    </div>
    <Chances quest={quest} outcome={outcome}/>
    <div class="figure"><LongestWait outcome={outcome}/></div>
  </div>
}

pub view Chances(quest: Quest, outcome: Outcome) {
  <div class="strip" class.impossible={outcome is :impossible(_)}>
    match outcome {
      :possible(windows, wait) => {
        if clock.Length.of(wait.minutes) is some(length) {
          <Bar span={Span { start: wait.from, length }} kind="wait" label={words.wait(wait)}/>
        }
        for span in windows key span.start {
          <Bar span={span} kind="window" label={words.window(span)}>{span.text()}</Bar>
        }
      }
      :impossible(obstacle) => <p class="remark">
        {words.obstacle(document.town, quest, obstacle)}
      </p>
    }
  </div>
}

pub view LongestWait(outcome: Outcome) {
  match outcome {
    :possible(_, wait) => "{words.wait_length(wait.minutes)}"
    :impossible(_) => <strong class="danger">"Impossible"</strong>
  }
}
