import ./groups { Group }
import ./plan { Cell, Plan }
import ./resolve
import ./syntax { Statements }
import ./values

pub fn parse(text: Str) -> Statements {
  var statements = Statements {}
  statements.add_file("plan", text)
  statements
}

pub fn read_plan(text: Str) -> Plan { resolve.plan_of(parse(text)) }

pub fn ages(first: Size, end: Size?) -> Group { Group { sides: [values.range(first, end)] } }

pub fn cell(group: Group, is_withheld: Bool = false) -> Cell {
  Cell { name: "", table_index: 0, group, total_rank: 0, is_withheld }
}
