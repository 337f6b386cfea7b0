// Does the work that a gate can't. A job waits for a wire, which is its trigger. It's done once if
// that goes on, and never otherwise, and its answer decides a wire of its own.
part of instant

type Job<A> =
  // These call the user's functions, which may refuse them.
  | compute(A, arguments: List<Source>, into: Slot)
  | decide(A, arguments: List<Source>)
  | check_type(SignalId, Source)
  | merge(NetId)
  // These use a variable, at the point when control reaches them.
  | read_variable(VariableId, into: Slot)
  | assign(VariableId, Source)
  // These say whether control may go on, into a race's follow-ups or a repeat's next pass.
  | check_tie(race: NodeId, finished: List<Wire>)
  | start_pass(repeat: NodeId)
  // This adds a chore to those that are due.
  | remind(Chore)
  // This panics, since its trigger should never go on.
  | forbidden

// What came of trying to do a job.
type Reply =
  | yes
  | no
  // Its cause has been noted as a fault, and it will never have an answer.
  | refused
  // It's a pass that can't start now. It's tried again if its repeat gets another turn.
  | held(repeat: NodeId)

// Arranges to do a job if the trigger goes on, and returns a wire for its answer. The wire is off
// if the trigger is. If the job has no answer, the wire stays unknown, and so does all that depends
// on it.
fn Instant.schedule(edit self, trigger: Wire, take job: Job<A>) -> Wire {
  proved require @may_follow(job, trigger)
  claim if job is :forbidden { @forbids(trigger) }

  match @circuit.level(trigger) {
    :low => return off
    :high => match @perform(job) {
      :yes => return on
      :no => return off
      :refused => return @circuit.loose()
      :held(_) => {}  // It's tried again as the circuit settles, and then waits for its turn.
    }
    :unknown => {}
  }

  question = @circuit.question(trigger)
  @jobs[question] = job
  question
}

fn Instant.remind(edit self, trigger: Wire, chore: Chore) { _ = @schedule(trigger, :remind(chore)) }

fn Instant.forbid(edit self, go: Wire) {
  claim @forbids(go)

  _ = @schedule(go, :forbidden)
}

fn Instant.answer_questions(edit self) {
  proved require @has_dealt_with_all()
  claim @has_dealt_with_all() and @circuit.is_settled()

  while @circuit.next_question() is some(question) {
    invariant @has_dealt_with_all()

    job = @jobs.swap_remove(question) else panic("each question is asked once, for a job")
    @answer(question, job)
  }
}

fn Instant.answer(edit self, question: Wire, job: Job<A>) {
  proved require @may_do(job, @circuit.levels)
  claim @has_dealt_with(question)

  match @perform(job) {
    :yes => @circuit.answer(question, true)
    :no => @circuit.answer(question, false)
    :refused => {}
    :held(repeat) => @passes.hold(repeat, question)
  }
}

fn Instant.perform(edit self, job: Job<A>) -> Reply {
  proved require @may_do(job, @circuit.levels)
  claim if result is :refused { @has_refused_job() }

  // A repeat's turn only starts its pass, so any other job that was held would never be done.
  claim if result is :held(_) { job is :start_pass(_) }

  // It never returns from this one.
  claim job is not :forbidden

  match job {
    :compute(action, sources, into) => @compute(action, sources, into)
    :decide(action, sources) => @decide(action, sources)
    :check_type(signal, source) => @check_type(signal, source)
    :merge(net) => @merge(net)
    :read_variable(variable, into) => {
      @read_variable(variable, into)
      :yes
    }
    :assign(variable, source) => {
      @assigned[variable] = @use_up(source)
      :yes
    }
    :check_tie(race, finished) => @check_tie(race, finished)
    :start_pass(repeat) => if @passes.start(repeat) { :yes } else { :held(repeat) }
    :remind(chore) => {
      @chores.push(chore)
      :yes
    }
    :forbidden => panic("no emitter is reached after its net has been closed")
  }
}

fn Instant.refuse_job(edit self, take cause: Cause<S, A>) -> Reply {
  claim @has_refused_job()

  @add_fault(on, cause)
  :refused
}
