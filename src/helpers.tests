import ./groups { Group }
import ./plan { Cell, Plan }
import ./resolve
import ./syntax { Statements }
import ./values

pub fn read_plan(text: Str) -> Plan {
  var statements = Statements {}
  statements.add_file("plan", text)
  resolve.plan_of(statements)
}

pub fn ages(first: Size, end: Size?) -> Group { Group { sides: [values.range(first, end)] } }

pub fn cell(group: Group, is_withheld: Bool = false) -> Cell {
  Cell { name: "", table_index: 0, group, total_rank: 0, is_withheld }
}
