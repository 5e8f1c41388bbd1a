// Decides what to reply to each request.
import ./query { Request }
import ./reply { Reply }

pub fn respond(request: Request) -> Reply {
  match request {
    :malformed(header) => Reply { header, outcome: :format_error }
    :unsupported(header) => Reply { header, outcome: :not_implemented }
    :ask(query) => Reply { header: query.header, outcome: :refused, question: query.question }
  }
}
