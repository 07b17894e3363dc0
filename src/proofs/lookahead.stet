// What the search's state means, and the lemmas that tie it to those in runs.stet.

part of lookahead

spec fn Change.goal(self) -> Goal { Goal { advice: @advice, is_confident: @is_gain } }

// Each field is what the point's replies say that it should be.
spec fn Point.is_right(self, guide: Guide, moves: [Move]) -> Bool {
  @belief.follows(guide, counted(guide.known, @replies))
    and @probabilities.size == guide.causes.size
    and 0 < @questions_left
    and @questions_left == guide.policy.question_limit - @replies.size
    and (every at in @open {
      at < moves.size and may_ask(guide.to_ask(), @replies, moves[at].question.id)
    })
    and every at in @unopened {
      at < moves.size and is_unopened(guide, @replies, moves[at].question)
    }
}

// The moves of the first `count` questions are open, and all of the others are unopened.
spec fn Point.splits(self, moves: [Move], count: Int) -> Bool {
  (every at in @open { at < moves.size and moves[at].place < count })
    and (every at in @unopened { at < moves.size and moves[at].place >= count })
    and every at in 0..moves.size { (@open + @unopened).any(listed => listed == at) }
}

spec fn Point.untried(self, moves: [Move]) -> [Reply] {
  claim every at in @open + @unopened {
    if at < moves.size { result.has(moves[at].reply) }
  }

  claim every reply in result {
    any at in @open + @unopened { at < moves.size and moves[at].reply == reply }
  }

  (@open + @unopened).filter_map(at => moves.get(at)?.reply)
}

spec fn Point.has_moved_on(self, before: Point) -> Bool {
  @replies == before.replies
    and @unopened == before.unopened
    and before.open.size > 0
    and @open == before.open[..before.open.size - 1]
}

// The search may come to this point, and the change hasn't been made there.
spec fn Search.is_at(self, point: Point) -> Bool {
  (every move in @moves { move.is_right(@guide) })
    and @change.rising.size == @guide.causes.size
    and @ceiling.fits(@guide.causes.size)
    and point.is_right(@guide, @moves)
    and not meets(@guide, counted(@guide.known, point.replies), @change.goal())
}

// Some run of the point's untried moves makes the change.
spec fn Search.has_run(self, point: Point) -> Bool {
  could_meet_with(@guide, point.replies, @change.goal(), point.untried(@moves))
}

// The change could be made after the point's open move that has this turn. The next has turn 0.
spec fn Search.move_begins_a_run(self, point: Point, turn: Int) -> Bool {
  point.open.get(point.open.size - 1 - turn) is some(at)
    and @moves.get(at) is some(move)
    and could_meet(@guide, point.replies + [move.reply], @change.goal())
}

spec fn Search.question_begins_a_run(self, point: Point, place: Int) -> Bool {
  any move in @moves {
    move.place == place and could_meet(@guide, point.replies + [move.reply], @change.goal())
  }
}

proof fn start_has_every_run(
  guide: Guide,
  open: [Question],
  askable: [Question],
  moves: [Move],
  start: Point,
) {
  require keeps_the_rules(guide.to_ask(), guide.policy.question_limit, start.replies)
  require are_the_open(guide.to_ask(), start.replies, open)
  require conversation.begins_with_open(guide.to_ask(), open, askable)
  require every steps in 0..guide.policy.question_limit - start.replies.size {
    every one in conversation.follow_ups_at(guide.to_ask(), open, steps) { askable.has(one) }
  }

  require are_moves_for(guide, askable, moves), has_every_move(guide, askable, moves)
  require start.splits(moves, open.size)

  claim every at in start.unopened { is_unopened(guide, start.replies, moves[at].question) }
  claim every goal: Goal {
    if could_meet(guide, start.replies, goal) {
      could_meet_with(guide, start.replies, goal, start.untried(moves))
    }
  }

  runs.follow_ups_are_unopened(guide, start.replies, open, askable, askable.size)

  untried = start.untried(moves)
  prove every at in 0..moves.size { untried.has(moves[at].reply) }

  prove every goal: Goal {
    if could_meet(guide, start.replies, goal) {
      could_meet_with(guide, start.replies, goal, untried)
    }
  } by {
    runs.those_in_reach_will_do(guide, start.replies, goal, untried, open, 0)
  }
}

proof fn Search.run_needs_an_open_move(self, point: Point) {
  require @is_at(point)

  claim if point.open.is_empty() { not @has_run(point) }

  prove every at in point.unopened {
    not may_ask(@guide.to_ask(), point.replies, @moves[at].reply.question)
  }
}

proof fn Search.run_begins_with_it_or_skips_it(self, before: Point, after: Point, reply: Reply) {
  require @is_at(before), after.has_moved_on(before)
  require reply == @moves[before.open[before.open.size - 1]].reply

  spec longer = before.replies + [reply]
  spec goal = @change.goal()
  spec rest = after.untried(@moves)

  claim if @has_run(before) and not @has_run(after) {
    could_meet_with(@guide, longer, goal, rest)
      and could_meet(@guide, longer, goal)
      and exact_total(@guide, counted(@guide.known, longer)) != 0
  }

  runs.first_or_never(@guide, before.replies, reply, goal, before.untried(@moves), rest)
  runs.allow_all(@guide, longer, goal, rest)
  runs.ruled_out_for_good(@guide, longer, goal)
}

proof fn Search.its_question_matters(self, start: Point, place: Int, question: Str) {
  require @is_at(start), exact_total(@guide, counted(@guide.known, start.replies)) != 0
  require @guide.causes.any(cause => cause.advice == @change.advice)
  require every move in @moves {
    if move.place == place { move.question.id == question }
  }

  claim if @question_begins_a_run(start, place) { could_matter(@guide, start.replies, question) }
}
