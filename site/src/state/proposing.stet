// The proposal that's open, and the drag that's adding to it.
import widgets/toasts
import ../rules/agreement { Child, Moves }
import ../rules/choice { Choice, are_same_child }
import ../rules/days { Night }
import ../rules/impact
import ../rules/review
import ../rules/stepping { Direction, Stepped, Steps }
import ../rules/stroke { Stroke }
import ../rules/suggestions { Aim }
import ../rules/timeline { Timeline }
import ../words/phrases
import ./saved
import ./showing
import ./today

// This is kept when its proposal is agreed or discarded, so that Undo opens it again.
var open_id: Int? = saved.family.proposals.last()?.id

// Whose nights a drag or a day's form moves.
pub var choice = Choice.all

// The nights on which a drag began and has now reached.
var dragged: (Night, Night)? = none

// The make-up nights that the pointer or the focus is on.
pub var previewed: Aim? = none

var steps = Steps()

pub live open = saved.family.proposals.first_where(it => it.id == @open_id)
pub live moves: Moves = @open?.moves else Moves()
pub live reviewed = review.of(saved.agreement, @moves)
pub live advice = suggestions.advise(saved.agreement, @moves, today.night)
pub live options = stepping.options(@advice, @moves, today.night, @steps)

// Nothing is proposed while this is true.
pub live has_gone = saved.has_gone(@choice)

pub live stroke = @dragged.map(((from, until)) => shown_between(from, until))

// How the year would be if the open proposal were agreed, with any drag that's going on.
pub live if_agreed = year_after(@stroke?.apply(saved.agreement, @moves) else @moves)

// What the calendar draws. It may have a suggestion that's only previewed, so nothing counts it.
pub live drawn = if @stroke is none and suggested(@previewed) is some(all) {
  year_after(all)
} else {
  @if_agreed
}

fn year_after(changes: Moves) -> List<Timeline> { showing.timelines.map(it => it.after(changes)) }

pub fn option(aim: Aim) -> Stepped? { @options.first_where(it => it.shown.aim == aim) }

fn suggested(aim: Aim?) -> Moves? { option(try aim)?.shown.moves }

fn stroke_between(from: Night, until: Night) -> Stroke? {
  if @has_gone { return none }
  Stroke.of_drag(saved.agreement, @moves, @choice.only(), from, until)
}

// A day's form, or a drag that's under way, still has to name a home once its child has gone, so it
// goes by all the children. That's only for show, since `add` takes no stroke from a view.
pub fn shown_between(from: Night, until: Night) -> Stroke {
  stroke_between(from, until) else Stroke.of_drag(saved.agreement, @moves, none, from, until)
}

pub fn choose(only: Int?) { @choice = saved.choice(only) }

// This child has just been renamed or removed here, so their id can be trusted. If they were
// chosen, the choice takes their new name, or goes back to all the children.
pub fn follow_child(was: Child) {
  if @choice is :one(child) and are_same_child(child, was) {
    choose(was.id)
    if @has_gone { choose(none) }
  }
}

fn ask_to_choose_again() { toasts.show(phrases.gone_from_drag(@choice), kind: :warning) }

pub fn start_drag(night: Night) {
  if @has_gone { return ask_to_choose_again() }
  @dragged = (night, night)
}

pub fn drag_to(night: Night) { @dragged = (@dragged?.0 else return, night) }
pub fn cancel_drag() { @dragged = none }

// A calendar that goes from the screen can't report the end of its drag.
task end_drag_with_its_screen {
  restart on showing.screen

  cancel_drag()
}

pub fn finish_drag() {
  (from, until) = @dragged.take() else return
  add(from, until)
}

// Adds the stroke that was on the screen. Returns false if its child had gone then, or has now.
pub fn add(from: Night, until: Night) -> ignorable Bool {
  seen = stroke_between(from, until)
  saved.catch_up()
  if seen is some(addition) and not @has_gone {
    id = @open_id
    @open_id = saved.change_proposals(family => addition.propose(edit family, id))
    return true
  }

  ask_to_choose_again()
  false
}

pub fn preview(aim: Aim?) { @previewed = aim }

// A suggestion that goes from under the pointer never hears it leave.
task end_preview {
  restart on @moves

  @previewed = none
}

pub fn step(aim: Aim, direction: Direction) {
  claim never uses Storage.set

  from = option(aim) else return
  from.step(direction, edit @steps)
  @previewed = aim
}

task start_suggestions_afresh {
  restart on @open_id, @moves, saved.agreement

  @steps.clear()
}

// A suggestion holds only for the plan that it was worked out from.
pub fn make_up(aim: Aim) {
  (id, all_moves, seen) = (@open_id, suggested(aim) else return, copy saved.family)
  saved.catch_up()
  if saved.family != seen {
    return toasts.show("The calendar changed in another tab. Please choose again.", kind: :warning)
  }

  @open_id = saved.change_proposals(family => family.propose(id, all_moves))
}

pub fn rename(id: Int, title: Str) {
  saved.change_proposals(family => family.rename(id, title.trim()))
}

pub fn discard() {
  id = @open_id else return
  saved.change_proposals(family => family.discard(id))
}

pub fn set_aside() { @open_id = none }

pub fn show(id: Int) {
  @open_id = id
  if impact.extent(@moves) is some(span) { showing.go_to(span.first) }
}

// Another plan's ids mean other things.
pub fn start_over() {
  (@open_id, @choice) = (none, :all)
  if saved.family.proposals.last()?.id is some(id) { show(id) }
}
