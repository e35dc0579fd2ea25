// Which form is open. There's never more than one, and each starts afresh when it opens.
import ../rules/logbook { GroupId }
import ./entry_forms

pub type Form = net | illness(GroupId?)

var shown: Form? = none

pub fn open(form: Form) { @shown = form }

pub fn close() { @shown = none }

pub view Dialogs() {
  if @shown is some(form) {
    match form {
      :net => <entry_forms.NetForm/>
      :illness(group) => <entry_forms.IllnessForm suggested={group}/>
    }
  }
}
