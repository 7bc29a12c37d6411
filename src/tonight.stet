// The routes that plan a class for tonight's attendees. They save nothing. Their answers tell of
// the attendees' marks, so they're for teachers, except that a student may ask for their own
// practice.
import error
import format
import json { Json }
import url
import server/db { Tx }
import server/http { MaybeStaff }
import server/verbs { Verbs }
import ./access { Asker, Teacher }
import ./coverage { LeftOut }
import ./dance { Move, MoveId, Position }
import ./dead_ends
import ./drills { Drill, Plan }
import ./lessons { Choices, Lesson, MarkedMove }
import ./marks
import ./moves
import ./practices { MaxPhrases, Practice }
import ./suggestions { Suggestion }

pub fn add_routes(edit router: http.Router<Text>) {
  // At the largest sizes a plan takes more CPU time than a request usually gets. With a time limit,
  // `cpu` only bounds each stretch outside `request.compute`, such as copying the longest drill.
  router.with(http.Options { time_limit: 30s, cpu: 2s }, plans => {
    plans.read("GET /dead-ends", list_dead_ends)
    plans.read("GET /drill", show_drill)
    plans.read("GET /next-move", suggest_move)

    // The longest practice has 220,000 steps, and they're all held both as values and as JSON.
    plans.with(
      http.Options { memory: 1 << 30 },
      large => large.read("GET /practice", show_practice),
    )
  })
}

const max_attendees = 200

// This reads ?attendee=2&attendee=3&include=7&exclude=4.
data ClassQuery is http.Query {
  attendee: List<Int> = [],
  include: List<MoveId> = [],
  exclude: List<MoveId> = [],
}

const class_names: List<Text> = ["attendee", "include", "exclude"]

// The library skips a name that a route doesn't read, so a misspelt one would quietly plan for
// some other class. The names are checked first, so that a bad value doesn't hide one.
fn check_names(request: http.Request, taken: [Text]) {
  (_, query_string) = request.target().cut('?')
  for param in url.parse_query(query_string else "") {
    if not taken.has(param.name) {
      refusal = error.bad_request(
        "A query can only have attendee, include and exclude, and on /practice max_phrases.",
        code: "no_such_name",
      )
      fail error.with_field(refusal, param.name)
    }
  }
}

data Class { attendees: List<Int>, repertoire: List<MarkedMove>, choices: Choices }

fn Class.lesson(self) -> Lesson { Lesson.of(@repertoire, @attendees, @choices) }

fn Class.marks_on(self, move: Move) -> read MarkedMove {
  @repertoire.first_where(marked => marked.move.id == move.id) else panic("it's the class's move")
}

// Reads the accounts, moves and marks as they were at one moment. An id that names nothing is
// refused, since skipping it would quietly plan for some other class.
fn load_class(
  asker: Asker,
  request: http.Request,
  sent: http.Later<ClassQuery>,
  other_names: [Text] = [],
) -> Class {
  check_names(request, class_names + other_names)
  query = sent.read()
  attendees = Set.of(asker.attendees(query.attendee)).keys().sorted()
  error.check(1 <= attendees.size <= max_attendees, "Name 1 to {max_attendees} attendees.")

  repertoire = db.snapshot(tx => {
    accounts = access.accounts_seen_by(asker)
    found = tx.all<Int>("select id from {accounts} where id = any({attendees})")
    if attendees.first_where(who => not found.has(who)) is some(missing) {
      fail error.bad_request("There's no account {missing}.", code: "no_such_attendee")
    }

    marks.with_marks(asker, edit tx, moves.all(edit tx), attendees)
  })

  for id in query.include + query.exclude {
    if not repertoire.any(marked => marked.move.id == id) {
      fail error.bad_request("There's no move {id.value}.", code: "no_such_move")
    }
  }

  excluded = Set.of(query.exclude)
  if query.include.first_where(id => excluded.has(id)) is some(id) {
    fail error.bad_request(
      "Move {id.value} can't be both included and excluded.",
      code: "included_and_excluded",
    )
  }

  Class {
    attendees,
    repertoire,
    choices: Choices { included: query.include, excluded: query.exclude },
  }
}

// Tells whom to watch during a requested move.
data Request is Json { move_id: MoveId, shaky_for: List<Int>, new_to: List<Int> }

fn Class.requests(self, lesson: Lesson) -> List<Request> {
  lesson.requested().map(move => {
    marked = @marks_on(move)
    Request { move_id: move.id, shaky_for: marked.shaky_for, new_to: marked.new_to(@attendees) }
  })
}

data DrillReply is Json {
  drill: format.Flat<Drill>,
  left_out: List<LeftOut>,
  requested: List<Request>,
}

fn show_drill(
  teacher: Teacher,
  request: http.Request,
  query: http.Later<ClassQuery>,
) -> http.Response {
  class = load_class(:teacher(teacher), request, query)

  // The longest drills have tens of thousands of steps, so writing one is long work too.
  body = request.compute(() => {
    lesson = class.lesson()
    requested = class.requests(lesson)
    Plan { drill, left_out } = drills.plan(lesson)
    json.encode(DrillReply { drill: format.Flat(drill), left_out, requested })
  })

  http.json(200, body)
}

data PracticeQuery is http.Query { max_phrases: MaxPhrases = 8 }

// A drill, with the attendees to watch during any of its moves.
data WatchedDrill is Json { drill: format.Flat<Drill>, shaky_for: List<Int>, new_to: List<Int> }

data PracticeReply is Json {
  drills: List<WatchedDrill>,
  left_out: List<LeftOut>,
  requested: List<Request>,
}

// Everyone knows the familiar moves, so only the requested ones have anyone to watch.
fn watched(take drill: Drill, requested: [Request]) -> WatchedDrill {
  danced = Set.of(drill.steps.map(step => step.move.id))
  var shaky_for = Set<Int>(), new_to = Set<Int>()
  for request in requested {
    if not danced.has(request.move_id) { continue }
    shaky_for.extend(request.shaky_for)
    new_to.extend(request.new_to)
  }

  WatchedDrill {
    drill: format.Flat(drill),
    shaky_for: shaky_for.keys().sorted(),
    new_to: new_to.keys().sorted(),
  }
}

fn show_practice(
  caller: MaybeStaff<Text>,
  request: http.Request,
  query: http.Later<ClassQuery>,
  limit: http.Later<PracticeQuery>,
) -> http.Response {
  class = load_class(Asker.of(caller), request, query, other_names: ["max_phrases"])
  max_phrases = limit.read().max_phrases

  body = request.compute(() => {
    lesson = class.lesson()
    requested = class.requests(lesson)
    Practice { drills: planned, left_out } =
      practices.plan(lesson, max_phrases, move => class.marks_on(move).shaky_for.size)
    var shown = List<WatchedDrill>()
    for drill in take planned { shown.push(watched(drill, requested)) }
    json.encode(PracticeReply { drills: shown, left_out, requested })
  })

  http.json(200, body)
}

data DeadEnd is Json { position: Position, entered_by: List<Move> }
data DeadEndList is Json { items: List<DeadEnd> }

fn list_dead_ends(
  teacher: Teacher,
  request: http.Request,
  query: http.Later<ClassQuery>,
) -> DeadEndList {
  danceable = load_class(:teacher(teacher), request, query).lesson().danceable()
  items = dead_ends.find(danceable).map(position => DeadEnd {
    position,
    entered_by: danceable.filter(move => move.end == position and move.start != position),
  })

  DeadEndList { items }
}

// It's null when the class has nothing left to learn, apart from the requested and excluded moves.
data NextMove { suggestion: Suggestion? }
NextMove is Json { writes_null = true }

fn suggest_move(
  teacher: Teacher,
  request: http.Request,
  query: http.Later<ClassQuery>,
) -> NextMove {
  class = load_class(:teacher(teacher), request, query)
  request.compute(() => NextMove {
    suggestion: suggestions.suggest(
      class.lesson(),
      move => class.marks_on(move).new_to(class.attendees),
    ),
  })
}
