// What a planning route takes in its query. Anything that's wrong is refused, since skipping it
// would quietly plan for some other class.
import error
import format
import url
import server/http
import ./access { Asker }
import ./dance { MoveId }
import ./lessons { Choices, MarkedMove }
import ./practices { MaxPhrases }

// Every planning route reads this, as in ?attendee=2&attendee=3&include=7&exclude=4.
pub data ClassQuery is http.Query {
  attendee: List<Int> = [],
  include: List<MoveId> = [],
  exclude: List<MoveId> = [],
}

// /practice reads this too. The library reads a record all at once, so it has to be one of its own
// for a bad limit to be refused after a bad class.
pub data LimitQuery is http.Query { max_phrases: MaxPhrases = 8 }

pub const class_names: List<Str> = format.names_of<ClassQuery, http.InQuery>()
pub const practice_names: List<Str> = class_names + format.names_of<LimitQuery, http.InQuery>()

// The library skips a name that a route doesn't read. Call this before reading any values, so that
// a bad one doesn't hide a misspelt name.
pub fn check_names(request: http.Request, taken: [Str]) {
  (_, query_string) = request.target().cut('?')
  for param in url.parse_query(query_string else "") {
    if not taken.has(param.name) {
      refusal = error.bad_request(
        "A query can only have attendee, include and exclude, and on /practice max_phrases.",
        code: "no_such_name",
      )
      fail error.with_field(refusal, param.name)
    }
  }
}

const max_attendees = 200

// Returns whom to plan for, each once and in order of id.
pub fn ClassQuery.attendees(self, asker: Asker) -> List<Int> {
  attendees = Set.of(asker.attendees(@attendee)).keys().sorted()
  error.check(1 <= attendees.size <= max_attendees, "Name 1 to {max_attendees} attendees.")
  attendees
}

// Each id has to be that of one of these moves, and none can be both included and excluded.
pub fn ClassQuery.choices(self, repertoire: [MarkedMove]) -> Choices {
  for id in @include + @exclude {
    if not repertoire.any(marked => marked.move.id == id) {
      fail error.bad_request("There's no move {id.value}.", code: "no_such_move")
    }
  }

  excluded = Set.of(@exclude)
  if @include.first_where(id => excluded.has(id)) is some(id) {
    fail error.bad_request(
      "Move {id.value} can't be both included and excluded.",
      code: "included_and_excluded",
    )
  }

  Choices { included: @include, excluded: @exclude }
}
