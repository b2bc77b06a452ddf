// The state of the interface, and what the user can do to it. Nothing here knows about the screen.
import io
import ./analysis { Analysis }
import ./changes { Changes }
import ./editor { Draft }
import ./image { Step }
import ./layout { Layout }
import ./lines { Line, Tone }
import ./moves { Move, NoMove, Row }
import ./outline { Refusal, keeps_inputs }
import ./plan { Plan }
import ./plan_file { ChangedOnDisk, PlanFile }
import ./reports
import ./suggestions { Suggestion }

// The reports that can be shown beside the outline.
pub table Tab | title: Str {
  details     | "Details"
  history     | "History"
  leftovers   | "Leftovers"
  changes     | "Changes"
}

pub type AfterSaving = stay | quit

pub type Dialog =
  | quit
  | save_flagged(AfterSaving)
  | overwrite(AfterSaving)
  | edit_flagged
  | suggestions
  | help

// The order as it was listed, in the file or by the last edit, which moves are compared with.
// `edition` counts those edits.
pub data Baseline { layout: Layout, analysis: Analysis, edition: Int }

fn Baseline.new(plan: Plan, edition: Int) -> Baseline {
  claim identical(result.layout, plan.outline.layout) and result.is_for(plan)

  layout = plan.outline.layout
  Baseline { layout, analysis: Analysis.new(layout, plan), edition }
}

// The plan has the steps that were listed, in some order, and the same private files and history.
spec fn Baseline.is_for(self, plan: Plan) -> Bool {
  changes.is_reordering(@layout.steps, plan.outline.layout.steps)
    and @analysis.is_of(@layout, plan.private.value, plan.updates.value)
}

// What undo and redo go back to.
type Snapshot { plan: Frozen<Plan>, baseline: Frozen<Baseline>, selected: Size }
  claim @baseline.value.is_for(@plan.value)

pub type App {
  pub readonly file: PlanFile,
  // The plan's text as of the last save, or as opened. It's none if that save failed.
  saved_text: Frozen<Text?>,
  pub readonly is_saved: Bool = true,
  pub readonly plan: Frozen<Plan>,
  pub readonly analysis: Frozen<Analysis>,
  pub readonly baseline: Frozen<Baseline>,
  pub readonly changes: Frozen<Changes>,
  // This is empty until they've been asked for in the present order.
  pub readonly suggestions: List<Frozen<Suggestion>> = [],
  // A position in `rows`.
  pub selected: Size = 0,
  pub tab: Tab = :details,
  pub readonly hides_small_files: Bool = false,
  // What came of the last action.
  pub notice: Line? = none,
  pub dialog: Dialog? = none,
  pub draft: Draft? = none,
  pub readonly is_finished: Bool = false,
  undo_stack: List<Snapshot> = [],
  redo_stack: List<Snapshot> = [],
}
  // Whatever has been moved, edited or undone, the costs and flags are those of the present order.
  claim @baseline.value.is_for(@plan.value)
  claim @analysis.value.is_of(@plan.outline.layout, @plan.private.value, @plan.updates.value)
  claim @changes.value.are_between(@baseline.layout.steps, @plan.outline.layout.steps)
  // Any suggestions are for the present order, and their totals were worked out in the same way.
  claim @analysis.totals == Analysis.new(@plan.outline.layout, @plan.value).totals
  claim every each in @suggestions { each.value.is_for(@plan.value) }

pub fn App.new(take file: PlanFile, take plan: Plan) -> App {
  baseline = Baseline.new(plan, 0)
  App {
    file,
    saved_text: Frozen.of(some(plan.text())),
    plan: Frozen.of(plan),
    analysis: Frozen.of(baseline.analysis),
    baseline: Frozen.of(baseline),
    changes: Frozen.of(Changes { files: [], inputs: [] }),
  }
}

pub fn App.layout(self) -> read Layout { @plan.outline.layout }

spec fn App.builds_as_listed(self) -> Bool {
  changes.build_alike(@baseline.layout.steps, @plan.outline.layout.steps)
}

pub fn App.rows(self) -> List<Row> { moves.rows(@layout()) }

// This is none only if the plan has no steps.
pub fn App.selected_row(self) -> Row? { @rows().get(@selected) }

// For a layer, this is its first step.
pub fn App.selected_step(self) -> Frozen<Step>? {
  at = match try @selected_row() {
    :layer(index) => @analysis.shipments[index].layer.start
    :step(at) => at
  }

  @layout().steps[at]
}

pub fn App.move(edit self, move: Move) {
  // A move can't clear its flags by becoming the order that it's compared with.
  claim identical(@baseline, old @baseline)
  claim keeps_inputs(old @plan.outline.layout.steps, @plan.outline.layout.steps)

  row = @selected_row() else return
  var revised = copy @plan.value
  moved_to = moves.make(edit revised.outline, move, row) catch e {
    @notice = match e {
      NoMove(reason) => Line { text: reason.message, tone: :muted }
      Refusal(refusal) => reports.refusal(refusal)
    }

    return
  }

  @revise(revised, @baseline)
  @selected = @rows().find(moved_to) else panic("a row that has moved is still in the outline")
}

pub fn App.suggest(edit self) {
  if @layout().steps.is_empty() { return @say("There's nothing to order.", :muted) }
  @suggestions = suggestions.suggest(@plan.value).map(each => Frozen.of(each))
  @dialog = :suggestions
}

// Takes the suggestion with this index, as one move.
pub fn App.take_suggestion(edit self, index: Size) {
  require index < @suggestions.size

  spec taken = (old @suggestions)[index]
  claim identical(@plan.value, taken.plan)
  claim identical(@baseline, old @baseline)
  claim keeps_inputs(old @plan.outline.layout.steps, @plan.outline.layout.steps)
  claim @changes.value.are_among(old @changes.value)
    and (old @changes.value).are_among(@changes.value)
  claim @analysis.totals == taken.totals

  @dialog = none
  suggestion = @suggestions[index]
  if suggestion.is_present {
    return @say("Suggestion {index + 1} is the present order.", :muted)
  }

  selected = @selected_step() else panic("a plan with suggestions has steps")
  spec (was, flags) = (@plan.outline.layout.steps, @changes.value)
  @revise(suggestion.plan, @baseline)
  proof changes.flags_stay(
    @baseline.layout.steps, was, @plan.outline.layout.steps, flags, @changes.value,
  )
  @selected = @rows()
      .find_where(row => row is :step(at) and @layout().steps[at].name == selected.name)
    else panic("a step that has moved is still in the outline")
  @say("Took suggestion {index + 1}.", :good)
}

// An edit starts a new comparison, which would clear any flags, so they have to be accepted first.
pub fn App.ask_to_edit(edit self) {
  claim before App.start_editing(app) { app.builds_as_listed() }

  if @changes.count() > 0 { @dialog = :edit_flagged } else { @start_editing() }
}

pub fn App.start_editing(edit self) {
  @dialog = none
  @draft = Draft.new(self)
}

// Replaces the plan with one whose text has been edited.
pub fn App.relist(edit self, take plan: Plan) {
  if plan.text() == @plan.value.text() { return }
  baseline = Frozen.of(Baseline.new(plan, @baseline.edition + 1))
  @revise(plan, baseline)
  @selected = min(@selected, max(@rows().size - 1, 0))
  @say("Edited. Moves are now compared with this listing.", :good)
}

fn App.revise(edit self, take plan: Plan, take baseline: Frozen<Baseline>) {
  proved require baseline.value.is_for(plan)

  @undo_stack.push(@snapshot())
  @redo_stack.clear()
  @restore(Snapshot { plan: Frozen.of(plan), baseline, selected: @selected })
}

pub fn App.undo(edit self) {
  earlier = @undo_stack.pop() else return @say("There's nothing to undo.", :muted)
  @redo_stack.push(@snapshot())
  @restore(earlier)
}

pub fn App.redo(edit self) {
  later = @redo_stack.pop() else return @say("There's nothing to redo.", :muted)
  @undo_stack.push(@snapshot())
  @restore(later)
}

fn App.snapshot(self) -> Snapshot {
  Snapshot { plan: @plan, baseline: @baseline, selected: @selected }
}

fn App.restore(edit self, snapshot: Snapshot) {
  previous = @snapshot()
  layout = snapshot.plan.outline.layout
  @plan = snapshot.plan
  @baseline = snapshot.baseline
  @changes = Frozen.of(changes.between(@baseline.layout.steps, layout.steps))
  @analysis = Frozen.of(Analysis.new(layout, @plan.value))
  @suggestions = []
  @is_saved = @saved_text.value == @plan.value.text()
  @selected = snapshot.selected
  @notice = if previous.baseline.edition == @baseline.edition {
    moved = changes.between(previous.plan.outline.layout.steps, @layout().steps)
    reports.flag(moved, @changes.value)
  } else {
    none
  }
}

pub fn App.ask_to_quit(edit self) {
  if @is_saved { @is_finished = true } else { @dialog = :quit }
}

pub fn App.ask_to_save(edit self, next: AfterSaving) {
  claim before App.save(app, _, _) { app.builds_as_listed() }

  if @changes.count() > 0 { @dialog = :save_flagged(next) } else { @save(next) }
}

// After a failure the program stays open, with the work still in it.
pub fn App.save(edit self, next: AfterSaving, may_overwrite: Bool = false) {
  @dialog = none
  text = @plan.value.text()
  @file.save(text, may_overwrite) catch e {
    // The file may no longer hold the text that was last saved, so undo can't get back to it.
    @saved_text = Frozen.of(none)
    @is_saved = false
    match e {
      ChangedOnDisk(_) => @dialog = :overwrite(next)
      io.Error(problem) => @say("Not saved: {problem}", :alarm)
    }

    return
  }

  @saved_text = Frozen.of(some(text))
  @is_saved = true
  @is_finished = next is :quit
  @say("Saved.", :good)
}

pub fn App.say(edit self, text: Str, tone: Tone) { @notice = Line { text, tone } }

pub fn App.toggle_hiding(edit self) {
  // It isn't a move. The plan, its totals and flags, and what undo goes back to are all left alone.
  claim identical(self, App {
    ..old self,
    hides_small_files: not old @hides_small_files,
    notice: @notice,
  })

  @hides_small_files = not @hides_small_files
  @say(if @hides_small_files { "Hiding small files." } else { "Showing all files." }, :plain)
}

pub fn App.report(self) -> List<Line> {
  match @tab {
    :details => match @selected_row() {
      some(:layer(index)) =>
        reports.layer_details(@layout(), @analysis.shipments[index], index, @hides_small_files)
      some(:step(at)) => reports.step_details(@layout().steps[at].value)
      none => [Line { text: "This plan has no steps yet. Press e to list them." }]
    }
    :history => reports.replay(@plan.updates.value, @baseline.analysis.charges, @analysis.charges)
    :changes => reports.change_list(@changes.value)
    :leftovers => reports.leftovers(@layout(), @analysis.shipments, @hides_small_files)
  }
}
