// Makes the whole plan for a ceremony.
import ./blocks
import ./ceremony { Ceremony }
import ./precedence

pub data Plan { order: List<Size> }

pub fn make(ceremony: Ceremony) -> Plan {
  claim if succeeds { precedence.keeps_precedence(ceremony, result.order) }

  order = blocks.build(ceremony).members.join([])
  if not precedence.is_valid(ceremony, order) { panic("the chosen order keeps the precedence") }
  Plan { order }
}
