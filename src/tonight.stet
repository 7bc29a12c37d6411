// The routes that plan a class for tonight's attendees. They save nothing. Their answers tell of
// the attendees' marks, so they're for teachers, except that a student may ask for their own
// practice.
import format
import json { Json }
import server/http { MaybeStaff }
import server/verbs { Verbs }
import ./access { Asker, Teacher }
import ./classes { Class }
import ./coverage { LeftOut }
import ./dance { Move, MoveId, Position }
import ./dead_ends
import ./drills { Drill, Plan }
import ./lessons { Lesson }
import ./practices { Practice }
import ./queries { ClassQuery, LimitQuery }
import ./suggestions { Suggestion }

pub fn add_routes(edit router: http.Router<Text>) {
  // At the largest sizes a plan takes more CPU time than a request usually gets. With a time limit,
  // `cpu` only bounds each stretch outside `request.compute`, such as copying the longest drill.
  router.with(http.Options { time_limit: 30s, cpu: 2s }, plans => {
    plans.read("GET /dead-ends", list_dead_ends)
    plans.read("GET /drill", show_drill)
    plans.read("GET /next-move", suggest_move)

    // The longest practice has 220,000 steps, and they're all held both as values and as JSON.
    plans.with(
      http.Options { memory: 1 << 30 },
      large => large.read("GET /practice", show_practice),
    )
  })
}

// The routes that are only for teachers take nothing but the class.
fn teachers_class(teacher: Teacher, request: http.Request, query: http.Later<ClassQuery>) -> Class {
  queries.check_names(request, queries.class_names)
  Class.load(:teacher(teacher), query.read())
}

// Tells whom to watch during a requested move.
data RequestedMove is Json { move_id: MoveId, shaky_for: List<Int>, new_to: List<Int> }

fn requested_moves(class: Class, lesson: Lesson) -> List<RequestedMove> {
  lesson.requested().map(move => {
    marked = class.marks_on(move)
    RequestedMove {
      move_id: move.id,
      shaky_for: marked.shaky_for,
      new_to: marked.new_to(class.attendees),
    }
  })
}

data DrillReply is Json {
  drill: format.Flat<Drill>,
  left_out: List<LeftOut>,
  requested: List<RequestedMove>,
}

fn show_drill(
  teacher: Teacher,
  request: http.Request,
  query: http.Later<ClassQuery>,
) -> http.Response {
  class = teachers_class(teacher, request, query)

  // The longest drills have tens of thousands of steps, so writing one is long work too.
  body = request.compute(() => {
    lesson = class.lesson()
    requested = requested_moves(class, lesson)
    Plan { drill, left_out } = drills.plan(lesson)
    json.encode(DrillReply { drill: format.Flat(drill), left_out, requested })
  })

  http.json(200, body)
}

// A drill, with the attendees to watch during any of its moves.
data WatchedDrill is Json { drill: format.Flat<Drill>, shaky_for: List<Int>, new_to: List<Int> }

data PracticeReply is Json {
  drills: List<WatchedDrill>,
  left_out: List<LeftOut>,
  requested: List<RequestedMove>,
}

// Everyone knows the familiar moves, so only the requested ones have anyone to watch.
fn watched(take drill: Drill, requested: [RequestedMove]) -> WatchedDrill {
  danced = Set.of(drill.steps.map(step => step.move.id))
  var shaky_for = Set<Int>(), new_to = Set<Int>()
  for move in requested {
    if not danced.has(move.move_id) { continue }
    shaky_for.extend(move.shaky_for)
    new_to.extend(move.new_to)
  }

  WatchedDrill {
    drill: format.Flat(drill),
    shaky_for: shaky_for.keys().sorted(),
    new_to: new_to.keys().sorted(),
  }
}

fn show_practice(
  caller: MaybeStaff<Text>,
  request: http.Request,
  query: http.Later<ClassQuery>,
  limit: http.Later<LimitQuery>,
) -> http.Response {
  queries.check_names(request, queries.practice_names)
  class = Class.load(Asker.of(caller), query.read())
  max_phrases = limit.read().max_phrases

  body = request.compute(() => {
    lesson = class.lesson()
    requested = requested_moves(class, lesson)
    Practice { drills: planned, left_out } =
      practices.plan(lesson, max_phrases, move => class.marks_on(move).shaky_for.size)
    var shown = List<WatchedDrill>()
    for drill in take planned { shown.push(watched(drill, requested)) }
    json.encode(PracticeReply { drills: shown, left_out, requested })
  })

  http.json(200, body)
}

data DeadEnd is Json { position: Position, entered_by: List<Move> }
data DeadEndList is Json { items: List<DeadEnd> }

fn list_dead_ends(
  teacher: Teacher,
  request: http.Request,
  query: http.Later<ClassQuery>,
) -> DeadEndList {
  danceable = teachers_class(teacher, request, query).lesson().danceable()
  items = dead_ends.find(danceable).map(position => DeadEnd {
    position,
    entered_by: danceable.filter(move => move.end == position and move.start != position),
  })

  DeadEndList { items }
}

// It's null when the class has nothing left to learn, apart from the requested and excluded moves.
data NextMove { suggestion: Suggestion? }
NextMove is Json { writes_null = true }

fn suggest_move(
  teacher: Teacher,
  request: http.Request,
  query: http.Later<ClassQuery>,
) -> NextMove {
  class = teachers_class(teacher, request, query)
  request.compute(() => NextMove {
    suggestion: suggestions.suggest(
      class.lesson(),
      move => class.marks_on(move).new_to(class.attendees),
    ),
  })
}
