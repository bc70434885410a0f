// The small pictures that stand for a town's parts.
import icons { Icon }
import ../rules/parts { Activity, ConditionKind, Person }
import ./words

pub view Token(person: Person) {
  <span class="token" style.background-color="hsl({person.hue} 55% 38%)" aria-hidden="true">
    {words.initial(person.name)}
  </span>
}

pub view ActivityIcon(activity: Activity) {
  match activity {
    :sleep => <Icon name={icons.moon}/>
    :work => <Icon name={icons.hammer}/>
    :wander => <Icon name={icons.leaf}/>
    :away => <Icon name={icons.signpost}/>
  }
}

pub view ConditionIcon(kind: ConditionKind) {
  match kind {
    :weather => <Icon name={icons.cloud_rain}/>
    :story => <Icon name={icons.flag}/>
  }
}

pub table class_of(activity: Activity) -> HtmlName {
  :sleep  => "sleep"
  :work   => "work"
  :wander => "wander"
  :away   => "away"
}
