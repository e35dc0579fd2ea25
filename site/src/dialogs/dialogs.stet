// Which form is open. There's never more than one, and each starts afresh when it opens.
import ../calendar
import ../rules/logbook { GroupId, Line, TankId }
import ./correction { Correction }
import ./entry_forms
import ./group_form { GroupForm }
import ./tank_chooser { TankChooser }

pub type Form =
  | group(GroupId?)
  | net
  | illness(GroupId?)
  | recovery(GroupId)
  | loss(GroupId)
  | choose_tank(GroupId, TankId?)
  | correct(position: Size, line: Line)

var shown: Form? = none

pub fn open(form: Form) {
  calendar.refresh()
  @shown = form
}

pub fn close() { @shown = none }

pub view Dialogs() {
  if @shown is some(form) {
    match form {
      :group(id) => <GroupForm id={id}/>
      :net => <entry_forms.NetForm/>
      :illness(group) => <entry_forms.IllnessForm suggested={group}/>
      :recovery(group) => <entry_forms.RecoveryForm group={group}/>
      :loss(group) => <entry_forms.LossForm group={group}/>
      :choose_tank(group, tank) => <TankChooser group={group} suggested={tank}/>
      :correct(position, line) => <Correction position={position} line={line}/>
    }
  }
}
