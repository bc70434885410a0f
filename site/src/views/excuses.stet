// The marks on a row whose flaws, if it has any, are set aside.
import ../rules/intent { Excuse }

pub view ExcuseLabels(excuses: [Excuse]) {
  for excuse in excuses { <small class="mark">{excuse.label}</small> }
}

// The timeline says just once, above all its rows, that its day can't happen.
pub view TimelineExcuseLabels(excuses: [Excuse]) {
  <ExcuseLabels excuses={excuses.filter(excuse => excuse != :cannot_happen)}/>
}
