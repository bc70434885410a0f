// The timeline's rows for the shops.
import ../rules/clock
import ../rules/defaults
import ../rules/intent
import ../rules/parts { Place }
import ../rules/staffing { Staffing }
import ../state/document
import ../state/editing
import ../state/preview
import ../state/selection
import ./excuses { TimelineExcuseLabels }
import ./heading { Heading }
import ./strip { Bar }

pub view Shops() {
  <section aria-label="Shops">
    <Heading
      title="Shops"
      adds="a shop"
      figure="Unstaffed"
      on.add={editing.add_place(defaults.shop(document.town))}
    >
      <li><i class="hours"></i>"Opening hours"</li>
      <li><i class="work"></i>"Really staffed"</li>
      <li><i class="gap"></i>"Open, with nobody working"</li>
    </Heading>
    for shop in preview.forecast.shops {
      place = document.town.place(shop.place) else continue
      <ShopRow place={place} staffing={shop.staffing}/>
    }
    if preview.forecast.shops.is_empty() {
      <p class="remark">"Give a place opening hours, to see when it's really staffed."</p>
    }
  </section>
}

view ShopRow(place: Place, staffing: Staffing) {
  live excuses = intent.shop_excuses(document.town, place, preview.holding)

  <div class="line shop" id="shop-{place.id}">
    <div class="name">
      <button
        class="plain"
        aria-current={selection.subject == :place(place.id)}
        on.click={selection.pick(:place(place.id))}
        on.keydown={selection.pick_at_delete(:place(place.id), event)}
      >
        <span>{place.name}</span>
      </button>
    </div>
    <Shifts place={place} staffing={staffing} is_excused={not @excuses.is_empty()}/>
    <div class="figure">
      <Unstaffed staffing={staffing} is_excused={not @excuses.is_empty()}/>
      <TimelineExcuseLabels excuses={@excuses}/>
    </div>
  </div>
}

pub view Shifts(place: Place, staffing: Staffing, is_excused: Bool) {
  <div class="strip" class.excused={is_excused}>
    if place.hours is some(hours) {
      <Bar span={hours} kind="hours" label="Open {hours.text()}"/>
    }
    for span in staffing.staffed key span.start {
      <Bar span={span} kind="work" label="Staffed {span.text()}">{span.text()}</Bar>
    }
    for span in staffing.gaps key span.start {
      <Bar span={span} kind="gap" label="Unstaffed {span.text()}"/>
    }
  </div>
}

pub view Unstaffed(staffing: Staffing, is_excused: Bool) {
  if staffing.gaps.is_empty() {
    "No gaps"
  } else {
    <span class.danger={not is_excused}>{clock.length_text(staffing.unstaffed_minutes())}</span>
  }
}
