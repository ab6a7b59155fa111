// The match or rehearsal that's on the stage: whose turn it is, how far the picture has got, and
// every change to it, which is saved at once. A cast match begins with entrances, and moves follow.
// What a person has chosen so far toward either is in entrances.stet and selection.stet.
import widgets/toasts
import ./casting { Entrance }
import ./entrances
import ./lessons { Lesson }
import ./matches { Match }
import ./narration
import ./performance { Opening, Performance }
import ./playhead { advance, keep_time, turn_at }
import ./position { Move }
import ./saved
import ./score { Outcome }
import ./search { Opponent }
import ./selection
import ./settings

const seconds_per_bar = 0.75

// During a rehearsal, this is the rehearsal, and the current match waits where it's saved.
var on_stage = saved.current_match
pub var lesson: Lesson? = none

// A move counts at once, and the picture catches up with it.
pub var playhead = F64(@on_stage.performance.moves.size)

pub live opponent = @on_stage.opponent
pub live performance = @on_stage.performance
pub live position = @performance.now()
pub live shown_turn = turn_at(@performance, @playhead)
pub live is_settled = @shown_turn == @performance.moves.size
pub live verdict = @lesson?.verdict(@position)
pub live turns_left = @lesson?.turns_left(@position) else @position.turns_left()

// This is none unless dancers are still entering.
pub live entering = @performance.next_to_enter()

pub live outcome: Outcome? = match @verdict {
  none if @entering is not none => none
  none => @position.outcome()
  some(:passed) => :won(:sun)
  some(:missed) => :won(:moon)
  some(:under_way) => none
}

pub live is_over = @outcome is not none
live due_troupe = @entering?.troupe else @position.to_move()
pub live is_opponents_turn = not @is_over and @opponent?.troupe == @due_troupe

// A person is to move a dancer, or to bring one on.
pub live is_players_turn = not @is_over and not @is_opponents_turn and @entering is none
pub live is_players_entrance = not @is_opponents_turn and @entering is not none

live before_players_move = @on_stage.before_players_move()
pub live can_undo = @before_players_move is not none

pub fn start(against: Opponent?, opening: Opening) {
  saved.start_match(Match(against, opening))
  return_to_match()
}

pub fn change_places() {
  finished = copy @on_stage
  saved.start_match(finished.return_match())
  return_to_match()

  // The prompter wouldn't do, since the opponent's first move would replace its words at once.
  if narration.explain_moved_entrances(finished.performance, @performance) is some(reason) {
    toasts.show(reason, duration: 10s)
  }
}

pub fn go_back_to_previous() {
  saved.swap_matches()
  return_to_match()
}

pub fn rehearse(chosen: Lesson) {
  prima = Opponent { level: :prima, troupe: :moon }
  take_up(Match { opponent: prima, performance: Performance(chosen.start()) }, chosen)
}

pub fn return_to_match() { take_up(saved.current_match, none) }

// Every tab plays the one saved match. A tab with an old copy would save it over newer moves.
pub fn follow_other_tab() {
  if @lesson is none { return_to_match() }
}

fn take_up(take played: Match, lesson: Lesson?) {
  @on_stage = played
  @lesson = lesson
  settle()
}

pub fn enter(entrance: Entrance) {
  if not @on_stage.performance.enter(entrance) {
    panic("only an allowed entrance is offered or answered")
  }

  forget_choices()
  save()
}

pub fn play(move: Move) {
  if not @on_stage.performance.play(move) { panic("only an allowed move is offered or answered") }
  forget_choices()
  save()
}

// Takes back a person's last move or entrance, along with the page's answer to it.
pub fn undo() {
  @on_stage.performance = @before_players_move else return
  settle()
  save()
}

fn settle() {
  skip_to_end()
  forget_choices()
}

pub fn forget_choices() {
  entrances.forget()
  selection.forget()
}

fn save() {
  match @lesson {
    none => saved.keep_match(@on_stage)
    some(rehearsed) => if @verdict == :passed { settings.keep_pass(rehearsed) }
  }
}

pub fn skip_to_end() { @playhead = F64(@performance.moves.size) }

task animate {
  run while not @is_settled

  await keep_time(seconds => {
    @playhead = advance(@performance, @playhead, seconds / seconds_per_bar)
  })
}
