// One day in the town, with every row on the same scale of hours.
import ./encounters { Encounters }
import ./people { People }
import ./shops { Shops }
import ./strip { Hours }

pub view Timeline() {
  <div class="timeline">
    <div class="line ruler">
      <div class="name"></div>
      <div class="sky"><Hours step={2}/></div>
    </div>
    <People/>
    <Shops/>
    <Encounters/>
  </div>
}
