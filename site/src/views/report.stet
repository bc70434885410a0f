// A table for each encounter and each shop, with a row for every combination of conditions.
import fields { Fields }
import extra/data_table { Column, column }
import ../rules/clock
import ../rules/intent { Excuse }
import ../rules/parts { Place, Quest }
import ../rules/survey { Forecast }
import ../rules/triage { Tally }
import ../state/document
import ../state/preview
import ./encounters { Chances, LongestWait }
import ./excuses { ExcuseLabels }
import ./shops { Shifts, Unstaffed }
import ./strip { Hours }
import ./words

// `forecast` is a position in the survey, and `minutes` is what the last column sorts by.
data Row is Fields { forecast: Int, conditions: Text, times: Text, minutes: Int }

pub view Report() {
  <div class="report">
    if not document.town.conditions.is_empty() { <p class="proviso">{words.wait_proviso}</p> }
    for index, quest in document.town.quests { <QuestReport quest={quest} index={index}/> }
    for index, shop in preview.forecast.shops {
      place = document.town.place(shop.place) else continue
      <ShopReport place={place} index={index}/>
    }
    if document.town.quests.is_empty() and preview.forecast.shops.is_empty() {
      <p class="empty">
        "Once there's a quest or a shop, this shows how it fares under every combination of conditions."
      </p>
    }
  </div>
}

view QuestReport(quest: Quest, index: Size) {
  live rows = rows_of(found => match found.outcomes[index] {
    :possible(windows, wait) => (words.spans(windows), wait.minutes)
    :impossible(_) => ("Never", clock.day_length)  // That sorts after any wait.
  })

  live excuses =
    document.forecasts.map(found => intent.quest_excuses(document.town, quest, found.holding))

  <section id="report-{quest.id}">
    <header>
      <hgroup><h2>{quest.name}</h2><p>{words.demand(document.town, quest)}</p></hgroup>
      <Badges quest={quest} tally={triage.tally(document.town, document.forecasts, index)}/>
    </header>
    <CombinationTable
      label={quest.name}
      rows={@rows}
      excuses={@excuses}
      times="Possible"
      figure="Longest wait"
    >
      view chart(found, is_excused) {
        <Chances quest={quest} outcome={found.outcomes[index]} is_excused={is_excused}/>
      }
      view amount(found, is_excused) {
        <LongestWait quest={quest} outcome={found.outcomes[index]} is_excused={is_excused}/>
      }
    </CombinationTable>
  </section>
}

view Badges(quest: Quest, tally: Tally) {
  if tally.days == 0 { <span class="badge danger">"Never on offer"</span> }
  if tally.dead_ends > 0 {
    <span class="badge danger">"Impossible in {tally.dead_ends} of {tally.days}"</span>
  }
  if tally.long_waits > 0 {
    <span class="badge warning">"Too long a wait in {tally.long_waits} of {tally.days}"</span>
  }
  if tally.dead_ends == 0 and tally.long_waits == 0 and tally.worst_wait is some(worst) {
    when = if quest.needs.is_empty() and quest.rules_out.is_empty() { "" } else { " when on offer" }
    wait = if worst == 0 { "with no wait" } else { "within {clock.length_text(worst)}" }
    <span class="badge success">"Always possible{when}, {wait}"</span>
  }
}

view ShopReport(place: Place, index: Size) {
  live rows = rows_of(found => {
    staffing = found.shops[index].staffing
    (
      if staffing.staffed.is_empty() { "Never" } else { words.spans(staffing.staffed) },
      staffing.unstaffed_minutes(),
    )
  })

  live excuses =
    document.forecasts.map(found => intent.shop_excuses(document.town, place, found.holding))

  <section id="report-{place.id}" class="shop">
    <header>
      <hgroup><h2>{place.name}</h2><p>"Open {place.hours?.text() else ""}"</p></hgroup>
    </header>
    <CombinationTable
      label={place.name}
      rows={@rows}
      excuses={@excuses}
      times="Staffed"
      figure="Unstaffed"
    >
      view chart(found, is_excused) {
        <Shifts place={place} staffing={found.shops[index].staffing} is_excused={is_excused}/>
      }
      view amount(found, is_excused) {
        <Unstaffed staffing={found.shops[index].staffing} is_excused={is_excused}/>
      }
    </CombinationTable>
  </section>
}

fn rows_of(sum_up: fn(Forecast) -> (Text, Int)) -> List<Row> {
  List.filled_by(document.forecasts.size, forecast => {
    found = document.forecasts[forecast]
    (times, minutes) = sum_up(found)
    Row { forecast, conditions: words.combination(document.town, found.holding), times, minutes }
  })
}

// `excuses` has a list for each position in the survey.
view CombinationTable(
  label: Str,
  rows: List<Row>,
  excuses: [List<Excuse>],
  times: Str,
  figure: Str,
  chart: view(Forecast, Bool),
  amount: view(Forecast, Bool),
) {
  live columns: List<Column> = [
    column("conditions", "Conditions"),
    column("chart", "The day", sortable: false, has_data: false),
    column("times", times, sortable: false),
    column("minutes", figure, numeric: true),
  ]
  live table = data_table.table(rows, row => "{row.forecast}", @columns, is_paged: false)

  <data_table.Table table={@table} label={label}>
    view header(index, heading) {
      if heading.field == "chart" {
        <th scope="col" aria-label={heading.label}><div class="scale"><Hours step={4}/></div></th>
      } else {
        <data_table.Header table={@table} index={index} column={heading}/>
      }
    }
    view cell(row, field) {
      found = document.forecasts.get(row.forecast) else return
      own_excuses = excuses.get(row.forecast) else return
      match field {
        "conditions" => <div class="day">
          <button class="link" on.click={preview.show(found.holding)}>{row.conditions}</button>
          <ExcuseLabels excuses={own_excuses}/>
        </div>
        "chart" => chart(found, not own_excuses.is_empty())
        "times" => "{row.times}"
        else => amount(found, not own_excuses.is_empty())
      }
    }
  </data_table.Table>
}
