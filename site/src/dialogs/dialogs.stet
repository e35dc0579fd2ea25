// Which form is open. There's never more than one, and each starts afresh when it opens.
import ../calendar
import ../rules/logbook { GroupId, Line, TankId, Water }
import ../rules/room { Days, Group, Tank }
import ./backups
import ./correction { Correction }
import ./entry_forms
import ./group_form { GroupForm }
import ./help { Help }
import ./suspect_days_form { SuspectDaysForm }
import ./suspicion { Suspicion }
import ./tank_chooser { TankChooser }
import ./tank_form { TankForm }

pub type Form =
  | group(Group?)
  | tank(Tank?)
  | suspect_days(Days)
  | plumbing(TankId?)
  | net(from: TankId?)
  | disinfection(Water?)
  | illness(GroupId?)
  | recovery(GroupId)
  | clearance(GroupId)
  | loss(GroupId)
  | suspicion(TankId)
  | choose_tank(GroupId, TankId?)
  | correct(position: Size, line: Line)
  | open_file
  | help

var shown: Form? = none

pub fn open(form: Form) {
  calendar.refresh()
  @shown = form
}

pub fn close() { @shown = none }

pub view Dialogs() {
  if @shown is some(form) {
    match form {
      :group(seen) => <GroupForm key={seen?.id} seen={seen}/>
      :tank(seen) => <TankForm key={seen?.id} seen={seen}/>
      :suspect_days(seen) => <SuspectDaysForm seen={seen}/>
      :plumbing(tank) => <entry_forms.PlumbingForm suggested={tank}/>
      :net(from) => <entry_forms.NetForm suggested={from}/>
      :disinfection(water) => <entry_forms.DisinfectionForm suggested={water}/>
      :illness(group) => <entry_forms.IllnessForm suggested={group}/>
      :recovery(group) => <entry_forms.RecoveryForm group={group}/>
      :clearance(group) => <entry_forms.ClearanceForm group={group}/>
      :loss(group) => <entry_forms.LossForm group={group}/>
      :suspicion(tank) => <Suspicion tank={tank}/>
      :choose_tank(group, tank) => <TankChooser group={group} suggested={tank}/>
      :correct(position, line) => <Correction position={position} line={line}/>
      :open_file => <backups.OpenForm/>
      :help => <Help/>
    }
  }
}
