// A lesson at night school: ten exercises, each of which is read, handed in and reviewed.
import json { Json }
import random { Rng }
import ./article
import ./dossier { Dossier }
import ./drafting
import ./exercise { Aim, Exercise, Halves }
import ./incidents { Incident }
import ./marking { Mark }
import ./subject { Subject }
import ./typeset { Paper }

pub const exercise_count = 10
const least_straddlers = 3

// What's planned for one exercise.
pub data Task { aim: Aim, is_clean: Bool }

pub type Stage = reading(Exercise) | reviewing | over

pub type Lesson {
  // The report card tells lessons apart by their seeds.
  pub readonly seed: Int,
  pub readonly subject: Subject,
  pub readonly stage: Stage,
  pub readonly handed_in: List<Exercise>,
  plan: List<Task>,
  rng: Rng,
}
  claim is_fair_plan(@plan, @subject)
  claim every i, it in @handed_in { follows_plan(it, i, @plan) }
  claim every i, it in @handed_in { has_new_clause(it, @handed_in[..i]) }
  claim match @stage {
    :reading(current) =>
      follows_plan(current, @handed_in.size, @plan) and has_new_clause(current, @handed_in)
    :reviewing => @handed_in.size <= 10
    :over => @handed_in.size == 10
  }

pub data SavedLesson {
  seed: Int,
  subject: Subject,
  stage: Stage,
  handed_in: List<Exercise>,
  plan: List<Task>,
  rng: Rng,
}

pub SavedLesson is Json

// A reader can only test claims that are proved never to panic, and these measure lines, which may.
// So a saved lesson is tested here instead.
pub Lesson is StandIn {
  fn stand_in(self) -> SavedLesson {
    SavedLesson {
      seed: @seed,
      subject: @subject,
      stage: @stage,
      handed_in: @handed_in,
      plan: @plan,
      rng: @rng,
    }
  }

  fn from_stand_in(take saved: SavedLesson) -> Lesson? {
    SavedLesson { seed, subject, stage, handed_in, plan, rng } = take saved
    if not is_fair_plan(plan, subject) { return none }
    for i, it in handed_in {
      if not follows_plan(it, i, plan) or not has_new_clause(it, handed_in[..i]) { return none }
    }

    is_in_step = match stage {
      :reading(current) =>
        follows_plan(current, handed_in.size, plan) and has_new_clause(current, handed_in)
      :reviewing => true
      :over => handed_in.size == exercise_count
    }

    if is_in_step { Lesson { seed, subject, stage, handed_in, plan, rng } } else { none }
  }
}

fn is_fair_plan(plan: [Task], subject: Subject) -> Bool {
  plan.size == 10
    and 2 <= plan.count(it => it.is_clean) <= 4
    and plan.all(it => subject.covers(it.aim.kind, it.aim.zone))
    and (subject != Subject { kind: :doubled_word, zone: :end }
      or plan.count(it => it.aim.must_straddle and not it.is_clean) >= 3)
}

fn follows_plan(set: Exercise, index: Int, plan: [Task]) -> Bool {
  0 <= index < plan.size and set.follows(plan[index].aim, plan[index].is_clean)
}

fn has_new_clause(set: Exercise, earlier: [Exercise]) -> Bool {
  earlier.all(it => it.passage().clause != set.passage().clause)
}

// Every exercise that the pupil has seen, whether it's being read or has been handed in.
spec fn Lesson.has_set(self, set: Exercise) -> Bool {
  @handed_in.has(set) or (@stage is :reading(current) and current == set)
}

// An exercise's copies either agree, or differ by one recorded alteration, which fits the subject.
pub proof fn an_exercise_fits_its_subject(lesson: Lesson, set: Exercise) {
  require lesson.has_set(set)

  spec text = set.passage().article
  claim text.alterations.size <= 1
  claim (text.text_from(:left, 0) == text.text_from(:right, 0)) == text.alterations.is_empty()
  claim every it in text.alterations {
    lesson.subject.covers(it.slip.kind(), set.paper().zone(text, it.side, it.place))
  }

  article.copies_agree_just_if_unaltered(text, 0)
}

// These count the exercises that were really set, and not the plan.
pub proof fn a_finished_lesson_was_fair(lesson: Lesson) {
  require lesson.is_complete()
  claim 2 <= lesson.handed_in.count(it => it.passage().article.alterations.is_empty()) <= 4
  claim if lesson.subject == Subject { kind: :doubled_word, zone: :end } {
    lesson.handed_in.count(it => it.has_straddler()) >= 3
  }

  counts_are_as_planned(lesson.handed_in, lesson.plan, 10)
}

// By induction on how many exercises are counted.
proof fn counts_are_as_planned(sets: [Exercise], plan: [Task], count: Size) {
  require count <= sets.size == plan.size
  require every i, it in sets { follows_plan(it, i, plan) }
  claim sets[..count].count(it => it.passage().article.alterations.is_empty())
    == plan[..count].count(it => it.is_clean)
  claim sets[..count].count(it => it.has_straddler())
    >= plan[..count].count(it => it.aim.must_straddle and not it.is_clean)
  decreases count

  if count > 0 { counts_are_as_planned(sets, plan, count - 1) }
}

pub fn Lesson.new(seed: Int, subject: Subject, paper: Paper, dossier: Dossier) -> Lesson {
  claim terminates
  claim result.seed == seed and result.subject == subject
  claim result.stage is :reading(_) and result.handed_in.is_empty()

  var rng = random.new(seed)
  plan = plan_tasks(subject, dossier, edit rng)
  var lesson = Lesson { seed, subject, stage: :reviewing, handed_in: [], plan, rng }
  lesson.advance(paper)
  lesson
}

fn plan_tasks(subject: Subject, dossier: Dossier, edit rng: Rng) -> List<Task> {
  claim is_fair_plan(result, subject)

  altered_count = exercise_count - rng.between(2, 4)
  has_straddlers = subject == Subject { kind: :doubled_word, zone: :end }
  var plan = List<Task>()
  for i in 0..exercise_count {
    invariant plan.size == i and plan.all(it => subject.covers(it.aim.kind, it.aim.zone))
    invariant plan.count(it => it.is_clean) == max(i - altered_count, 0)
    invariant if has_straddlers {
      plan.count(it => it.aim.must_straddle and not it.is_clean) == min(i, least_straddlers)
    }

    kind = subject.kind else dossier.draw_kind(edit rng)
    zone = subject.zone else dossier.draw_zone(edit rng)
    is_clean = i >= altered_count

    // A clean pair copies an altered one, so that its run is no less likely to cross a line break.
    model = if is_clean { rng.below(altered_count) } else { i }
    must_straddle = has_straddlers and model < least_straddlers
    plan.push(Task { aim: Aim { kind, zone, must_straddle }, is_clean })
  }

  rng.shuffle(edit plan)
  plan
}

// Goes on from a review to the next exercise, or to the end.
pub fn Lesson.advance(edit self, paper: Paper) {
  claim terminates
  claim @is_same_course_as(old self) and @handed_in == old @handed_in
  claim if old @stage is not :reviewing {
    identical(self, old self)
  } else if @handed_in.size == 10 {
    @stage is :over
  } else {
    @stage is :reading(next) and next.is_untouched() and next.paper() == paper
  }

  if @stage is not :reviewing { return }
  if @is_complete() {
    @stage = :over
    return
  }

  task = @plan[@handed_in.size]
  unused = drafting.shuffled_clauses(edit @rng)
    .filter(clause => @handed_in.all(it => it.passage().clause != clause))
  @stage = :reading(Exercise(task.aim, task.is_clean, unused, paper, edit @rng))
}

spec fn Lesson.is_same_course_as(self, other: Lesson) -> Bool {
  @seed == other.seed and @subject == other.subject and @plan == other.plan
}

pub fn Lesson.toggle(edit self, mark: Mark) {
  claim @is_same_course_as(old self) and @handed_in == old @handed_in

  // Marking never takes back a hint, or changes the words.
  claim if old @stage is :reading(before) {
    @stage is :reading(after) and after.hint() == before.hint() and after.has_copies_of(before)
  } else {
    @stage == old @stage
  }

  if edit @stage is :reading(current) { current.toggle(mark) }
}

pub fn Lesson.ask_tutor(edit self) {
  claim @is_same_course_as(old self) and @handed_in == old @handed_in

  // The marks stay, and asking again gives the same run.
  claim if old @stage is :reading(before) {
    @stage is :reading(after)
      and after.was_tutor_asked
      and after.run_start == before.run_start
      and after.has_copies_and_marks_of(before)
  } else {
    @stage == old @stage
  }

  if edit @stage is :reading(current) { current.ask_tutor() }
}

// Returns true just once in a lesson, when its last exercise is handed in.
pub fn Lesson.hand_in(edit self) -> Bool {
  claim result == (@is_complete() and not (old self).is_complete())

  // An exercise is handed in just as it stood, and can't be handed in twice.
  claim @is_same_course_as(old self)
  claim if old @stage is :reading(current) {
    @handed_in == old @handed_in + [current] and @stage is :reviewing
  } else {
    identical(self, old self)
  }

  :reading(current) = @stage else return false
  @handed_in.push(current)
  @stage = :reviewing
  @is_complete()
}

// The exercise that's being read or reviewed, counting from one.
pub fn Lesson.exercise_number(self) -> Int {
  if @stage is :reading(_) { @handed_in.size + 1 } else { @handed_in.size }
}

pub fn Lesson.latest_exercise(self) -> read Exercise? {
  if @stage is :reading(current) { current } else { @handed_in.last() }
}

pub fn Lesson.is_complete(self) -> Bool { @handed_in.size == exercise_count }

pub fn Lesson.grade(self) -> Halves { @handed_in.sum(it => it.earned()) }

pub fn Lesson.incidents(self) -> List<Incident> {
  @handed_in.flat_map(it => incidents.caused_by(it.verdict()))
}
