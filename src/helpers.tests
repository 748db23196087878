import ./plan { Plan }
import ./resolve
import ./syntax { Statements }

pub fn read_plan(text: Str) -> Plan {
  var statements = Statements {}
  statements.add_file("plan", text)
  resolve.plan_of(statements)
}
