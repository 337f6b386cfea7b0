// Unfolds a `race`. Its bodies run side by side, and `Ends.against` says whether one has won. Once
// they've all ended the instant, a tie is checked, and the winners' follow-ups start.
part of instant

// A visit to a body of a race, and how that body ends the instant by itself.
type Runner { visit: Size, finished: Wire, paused: Wire }

fn Instant.run_race(edit self, node: NodeId, race: RaceNode, entry: Entry, go: Wire) -> Ends {
  if entry == :resume and race.is_follow_up(@paused_child(node)) {
    return @run_parallel(@memory.paused_children[node], :resume, go)
  }

  var ends = Ends { paused: go }, runners = List<Runner>()
  for body in race.bodies {
    visit = @visits.size
    own = @run(body, entry, go)
    runners.push(Runner { visit, finished: own.finished, paused: own.paused })
    ends = ends.against(own, edit @circuit)
  }

  // If a follow-up pauses, this node is kept, and the bodies that lost mustn't be kept with it.
  for runner in runners { @visits[runner.visit].paused = ends.paused }

  won = @schedule(ends.take_finished(), :check_tie(node, runners.map(runner => runner.finished)))
  ends.include(@start_follow_ups(race, runners, won), edit @circuit)
  ends
}

// Lets the winners' follow-ups start, unless their order would matter. Every body has ended the
// instant by now, so it's known which have finished.
fn Instant.check_tie(edit self, node: NodeId, finished: [Wire]) -> Reply {
  claim if result is :refused { @has_refused_job() }

  :race(race) = @code.nodes[node] else panic("only a race can be tied")
  winners = List.filled_by(finished.size, at => at).filter(at => @circuit.is_on(finished[at]))
  contested = @code.contested_variables(race, winners)
  for variable in contested { @add_fault(on, :tie_on_variable(@code.variables[variable])) }
  if contested.is_empty() { :yes } else { :refused }
}

// The winners' follow-ups are parallel branches, in which a loser's counts as finished.
fn Instant.start_follow_ups(edit self, race: RaceNode, runners: [Runner], won: Wire) -> Ends {
  var ends = Ends { finished: won }, any_finished = off
  for at, runner in runners {
    var own = @run(race.follow_ups[at], :start, @circuit.both(won, runner.finished))
    any_finished = @circuit.either(any_finished, own.finished)
    own.finished = @circuit.either(own.finished, @circuit.both(won, runner.paused))
    ends = ends.alongside(own, edit @circuit)
  }

  // They can't all be losers. Without this, what comes after the race couldn't be ruled out until
  // the winner was known, even if every follow-up pauses.
  ends.finished = @circuit.both(ends.finished, any_finished)
  ends
}
