// The timeline's rows for the quests' encounters.
import ../rules/clock { Span }
import ../rules/encounter { Outcome }
import ../rules/findings
import ../rules/intent
import ../rules/parts { Quest }
import ../rules/triage { Tally }
import ../state/document
import ../state/editing
import ../state/preview
import ../state/selection
import ./excuses { TimelineExcuseLabels }
import ./heading { Heading }
import ./strip { Bar }
import ./words

pub view Encounters() {
  <section aria-label="Encounters">
    <Heading title="Encounters" adds="a quest" figure="Longest wait" on.add={editing.add_quest()}>
      <li><i class="window"></i>"Possible"</li>
      <li><i class="wait"></i>"The longest wait, from just too late to start"</li>
    </Heading>
    for index, quest in document.town.quests {
      <EncounterRow
        quest={quest}
        outcome={preview.forecast.outcomes[index]}
        tally={triage.tally(document.town, document.forecasts, index)}
      />
    }
    if document.town.quests.is_empty() {
      <p class="remark">"Add a quest, to say who has to be together and for how long."</p>
    }
  </section>
}

view EncounterRow(quest: Quest, outcome: Outcome, tally: Tally) {
  live excuses = intent.quest_excuses(document.town, quest, preview.holding)

  <div class="line quest" id="quest-{quest.id}">
    <div class="name">
      <button
        class="plain"
        aria-current={selection.subject == :quest(quest.id)}
        data-tip={words.demand(document.town, quest)}
        on.click={selection.pick(:quest(quest.id))}
        on.keydown={selection.pick_at_delete(:quest(quest.id), event)}
      >
        <span>{quest.name}</span>
      </button>
      <Badge tone="danger" flaw="Impossible" count={tally.dead_ends}/>
      <Badge tone="warning" flaw="Too long a wait" count={tally.long_waits}/>
    </div>
    <Chances quest={quest} outcome={outcome} is_excused={not @excuses.is_empty()}/>
    <div class="figure">
      <LongestWait quest={quest} outcome={outcome} is_excused={not @excuses.is_empty()}/>
      <TimelineExcuseLabels excuses={@excuses}/>
    </div>
  </div>
}

view Badge(tone: HtmlName, flaw: Str, count: Int) {
  if count > 0 {
    warning = "{flaw} in {count.with_noun("combination", "combinations")}"
    <b class="badge {tone}" role="img" aria-label={warning} data-tip={warning}>"{count}"</b>
  }
}

pub view Chances(quest: Quest, outcome: Outcome, is_excused: Bool) {
  <div class="strip" class.impossible={outcome is :impossible(_) and not is_excused}>
    match outcome {
      :possible(windows, wait) => {
        if clock.Length.of(wait.minutes) is some(length) {
          <Bar span={Span { start: wait.from, length }} kind="wait" label={words.wait(wait)}/>
        }
        for span in windows key span.start {
          <Bar span={span} kind="window" label={words.window(span)}>{span.text()}</Bar>
        }
      }
      :impossible(obstacle) => <p class="remark">
        {words.obstacle(document.town, quest, obstacle)}
      </p>
    }
  </div>
}

pub view LongestWait(quest: Quest, outcome: Outcome, is_excused: Bool) {
  match outcome {
    :possible(_, wait) => {
      is_too_long = findings.exceeded_limit(quest, outcome) is not none
      <span class.danger={is_too_long and not is_excused}>{words.wait_length(wait.minutes)}</span>
    }
    :impossible(_) => <strong class.danger={not is_excused}>"Impossible"</strong>
  }
}
