// Writes a DNS reply (RFC 1035, section 4.1).
import ./query { Header, Question, opcode_mask, response_flag }

// A reply repeats the query's opcode, and its flags "recursion desired" and "checking disabled".
const repeated_flags: u16 = opcode_mask | 0x0100 | 0x0010

pub table Outcome | code: u16 {
  format_error    | 1
  not_implemented | 4
  refused         | 5
}

pub data Reply { header: Header, outcome: Outcome, question: Question? = none }

pub fn Reply.encode(self) -> List<u8> {
  var out = List<u8>()
  out.put_be16(@header.id)
  out.put_be16(response_flag | (@header.flags & repeated_flags) | @outcome.code)
  out.put_be16(if @question is none { 0 } else { 1 })
  out.grow_by(6, 0)
  if @question is some(question) {
    out.extend(question.spelling)
    out.put_be16(question.record_type)
    out.put_be16(question.class)
  }

  out
}
