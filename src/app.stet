// The state of the interface, and what the user can do to it. Nothing here knows about the screen.
import io
import ./analysis { Analysis }
import ./changes { Changes }
import ./layout { Layout }
import ./moves { Move, NoMove, Row }
import ./outline { Refusal }
import ./plan { Plan }
import ./plan_file { ChangedOnDisk, PlanFile }
import ./reports { Line }

// The reports that can be shown beside the outline.
pub table Tab | title: Str {
  details     | "Details"
  history     | "History"
  leftovers   | "Leftovers"
  changes     | "Changes"
}

pub type AfterSaving = stay | quit

pub type Dialog = quit | save_flagged(AfterSaving) | overwrite(AfterSaving)

// What undo and redo go back to.
data Snapshot { plan: Frozen<Plan>, selected: Size }

pub type App {
  pub readonly file: PlanFile,
  // The plan's text as of the last save, or as opened.
  saved_text: Frozen<Text>,
  pub readonly is_saved: Bool = true,
  pub readonly plan: Frozen<Plan>,
  pub readonly analysis: Frozen<Analysis>,
  // The order that was opened, which this one is compared with.
  opened: Layout,
  pub readonly baseline: Frozen<Analysis>,
  pub readonly changes: Frozen<Changes>,
  // A position in `rows`.
  pub selected: Size = 0,
  pub tab: Tab = :details,
  // What came of the last action.
  pub notice: Line? = none,
  pub dialog: Dialog? = none,
  pub readonly is_finished: Bool = false,
  undo_stack: List<Snapshot> = [],
  redo_stack: List<Snapshot> = [],
}

pub fn App.new(take file: PlanFile, take plan: Plan) -> App {
  analysis = Frozen.of(Analysis.new(plan.outline.layout, plan))
  App {
    file,
    saved_text: Frozen.of(plan.text()),
    opened: plan.outline.layout,
    plan: Frozen.of(plan),
    analysis,
    baseline: analysis,
    changes: Frozen.of(Changes { files: [], inputs: [] }),
  }
}

pub fn App.layout(self) -> read Layout { @plan.outline.layout }

pub fn App.rows(self) -> List<Row> { moves.rows(@layout()) }

// This is none only if the plan has no steps.
pub fn App.selected_row(self) -> Row? { @rows().get(@selected) }

pub fn App.move(edit self, move: Move) {
  row = @selected_row() else return
  var revised = copy @plan.value
  moved_to = moves.make(edit revised.outline, move, row) catch e {
    @notice = match e {
      NoMove(reason) => Line { text: reason.message, tone: :muted }
      Refusal(refusal) => reports.refusal(refusal)
    }

    return
  }

  @revise(revised)
  @selected = @rows().find(moved_to) else panic("a row that has moved is still in the outline")
}

fn App.revise(edit self, take plan: Plan) {
  @undo_stack.push(@snapshot())
  @redo_stack.clear()
  @restore(Snapshot { plan: Frozen.of(plan), selected: @selected })
}

pub fn App.undo(edit self) {
  earlier = @undo_stack.pop() else return @say("There's nothing to undo.", :muted)
  @redo_stack.push(@snapshot())
  @restore(earlier)
}

pub fn App.redo(edit self) {
  later = @redo_stack.pop() else return @say("There's nothing to redo.", :muted)
  @undo_stack.push(@snapshot())
  @restore(later)
}

fn App.snapshot(self) -> Snapshot { Snapshot { plan: @plan, selected: @selected } }

fn App.restore(edit self, snapshot: Snapshot) {
  moved = changes.between(@layout().steps, snapshot.plan.outline.layout.steps)
  @plan = snapshot.plan
  @changes = Frozen.of(changes.between(@opened.steps, @layout().steps))
  @analysis = Frozen.of(Analysis.new(@layout(), @plan.value))
  @is_saved = @plan.value.text() == @saved_text.value
  @selected = snapshot.selected
  @notice = reports.flag(moved, @changes.value)
}

pub fn App.ask_to_quit(edit self) {
  if @is_saved { @is_finished = true } else { @dialog = :quit }
}

pub fn App.ask_to_save(edit self, next: AfterSaving) {
  if @changes.count() > 0 { @dialog = :save_flagged(next) } else { @save(next) }
}

// After a failure the program stays open, with the work still in it.
pub fn App.save(edit self, next: AfterSaving, may_overwrite: Bool = false) {
  @dialog = none
  text = @plan.value.text()
  @file.save(text, may_overwrite) catch e {
    match e {
      ChangedOnDisk(_) => @dialog = :overwrite(next)
      io.Error(problem) => @say("Not saved: {problem}", :alarm)
    }

    return
  }

  @saved_text = Frozen.of(text)
  @is_saved = true
  @is_finished = next is :quit
  @say("Saved.", :good)
}

pub fn App.say(edit self, text: Str, tone: reports.Tone) { @notice = Line { text, tone } }

pub fn App.report(self) -> List<Line> {
  match @tab {
    :details => match @selected_row() {
      some(:layer(index)) => reports.layer_details(@layout(), @analysis.shipments[index], index)
      some(:step(at)) => reports.step_details(@layout().steps[at].value)
      none => []
    }
    :history => reports.replay(@plan.updates.value, @baseline.charges, @analysis.charges)
    :changes => reports.change_list(@changes.value)
    :leftovers => reports.leftovers(@layout(), @analysis.shipments)
  }
}
