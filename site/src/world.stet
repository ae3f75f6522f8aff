// Everything on the bench. It's all plain values, so it outlives a GPU that the browser takes away.
import shading { Rgb, Vec2, mix }
import ./bath { Bath }
import ./bonds { BeadId }
import ./camera
import ./changes {
  carries_nothing, has_only_grown, keeps_beads, keeps_carried_apart, only_tips_have_bonded,
}
import ./colors
import ./conditions { Level, Percent }
import ./findings { Findings }
import ./history { History }
import ./motion { step_seconds }
import ./recipes { Recipe }
import ./rod { Rod }
import ./sample { Sample }
import ./settings { Settings }
import ./tools { Input, Stroke, Tool }
import ./trial { Outcome, Trial, left_alone }
import ./waves { Waves }

pub type PauseCause = button | trial_end

// `dyes` has each bead's color, which lags behind its molecule's so that a change washes over it.
// There's one tool. `holder` is who has it, and `stroke` is what it's doing to this bath, if
// anything.
pub type World {
  pub readonly bath: Bath,
  pub tool: Tool = :starters,
  pub pointer: Vec2? = none,
  pub readonly dyes: List<Rgb> = [],
  pub readonly rod: Rod? = none,
  pub readonly camera_rise: F32 = 0,
  pub readonly waves: Waves = Waves(),
  pub readonly history: History = History(),
  pub readonly findings: Findings = Findings(),
  pub readonly trial: Trial? = none,
  pub readonly paused_by: PauseCause? = none,
  pub readonly holder: Input? = none,
  stroke: Stroke? = none,
  seed: Int = 1,
}
  // The beads. Only a step, a tool's press or release, or a new bath changes a bead or a bond.
  claim every method except [step, press, release, refill, start_trial] {
    identical(@bath.bonds, old @bath.bonds)
  }
  // The rod gives everything back before it goes.
  claim if @rod is none { carries_nothing(@bath.bodies) }

  // The tool. It's in use only from a press until the release, a pause or a new bath.
  claim every method except [press, release, refill, start_trial] {
    @stroke?.tool
      == if @paused_by is not none and old @paused_by is none { none } else { old @stroke?.tool }
  }
  // Whoever presses it has it until the release or a pause. A new bath doesn't take it from them.
  claim every method except [press, release] {
    @holder == if @paused_by is not none and old @paused_by is none { none } else { old @holder }
  }
  claim if @stroke is not none { @holder is not none }
  // Only the lens can be in use in a paused bath.
  claim if @paused_by is not none { @stroke?.tool is none | some(:lens) }

  // The pause. Only the button and a trial's end pause the bath, both through `pause`, and only the
  // button, a press or a new bath resume it.
  claim every method except [pause, toggle_pause, step, press, refill, start_trial] {
    @paused_by == old @paused_by
  }
  // While it's paused, no bead or bond changes or moves.
  claim every method {
    if old @paused_by is not none and @paused_by is not none {
      identical(@bath.bonds, old @bath.bonds) and identical(@bath.bodies, old @bath.bodies)
    }
  }

  // The clock. It goes on only at a step, and goes back only for a new bath.
  claim every method except [step, refill, start_trial] { @bath.steps == old @bath.steps }

  // A trial. Only its last step or a new bath ends it, and it never runs past that step.
  claim every method except [step, refill, start_trial] {
    if old @trial is not none { @trial is not none }
  }
  claim if @trial is some(trial) { @bath.steps < 60 * trial.settings.seconds }
  // Only `start_trial` begins one, which then keeps its settings, and stays disturbed once it is.
  claim every method except [start_trial] {
    if @trial is some(trial) {
      old @trial is some(before)
        and trial.settings == before.settings
        and (trial.is_disturbed or not before.is_disturbed)
    }
  }
  // Until it's disturbed, its bath is the one that its settings and the clock decide, whatever else
  // has happened.
  claim if @trial is some(trial) and not trial.is_disturbed {
    @rod is none
      and @stroke?.tool is none | some(:lens)
      and identical(some(@bath), left_alone(trial.settings, @bath.steps))
  }

pub fn World.new(recipe: Recipe) -> World { World { bath: recipe.mix(1) } }

// Each new bath has its own seed. The hot plate stays as it was set.
pub fn World.refill(edit self, recipe: Recipe) {
  claim @stroke is none and @rod is none and @trial is none and @bath.steps == 0
  claim not @is_paused()
  claim every bead in @bath.bonds.beads { bead.partners.size == 0 }

  var mixed = recipe.mix(@seed + 1)
  mixed.conditions.warmth = @bath.conditions.warmth
  self = @with_bath(mixed)
  @seed += 1
}

pub fn World.start_trial(edit self, settings: Settings) {
  claim @stroke is none and @rod is none and identical(@bath, settings.mix())
  claim @trial == Trial { settings, is_disturbed: false } and not @is_paused()

  self = @with_bath(settings.mix())
  @trial = Trial { settings }
}

// What's left on the bench when the bath is replaced. A stroke ends with its bath, but the holder
// keeps the tool, so that nobody else can press it until they let go.
fn World.with_bath(self, take bath: Bath) -> World {
  proved require carries_nothing(bath.bodies)

  World {
    bath,
    tool: @tool,
    pointer: @pointer,
    holder: @holder,
    camera_rise: @camera_rise,
    findings: copy @findings,
    seed: @seed,
  }
}

pub fn World.is_paused(self) -> Bool { @paused_by is not none }

pub fn World.toggle_pause(edit self) {
  claim @paused_by == if old @is_paused() { none } else { some(:button) }

  if @is_paused() { @paused_by = none } else { @pause(:button) }
}

// A pause frees the tool, and drops its stroke where it is. Unlike a release, it doesn't catch up
// with the pointer, since that could change a bath whose result has just been taken.
fn World.pause(edit self, cause: PauseCause) {
  proved require not @is_paused()
  claim @paused_by == cause

  (@paused_by, @holder, @stroke) = (cause, none, none)
}

fn World.disturb(edit self) {
  if edit @trial is some(trial) { trial.is_disturbed = true }
}

pub fn World.set_warmth(edit self, percent: Percent) {
  claim @trial?.is_disturbed != false

  @disturb()
  @bath.conditions.warmth = Level(percent)
}

pub fn World.set_coiling(edit self, percent: Percent) {
  claim @trial?.is_disturbed != false

  @disturb()
  @bath.conditions.coiling = Level(percent)
}

pub fn World.press(edit self, at: Vec2, input: Input) {
  claim @holder == input
  claim (old @tool).may_do_at_press(at, old @bath, @bath)
  claim @stroke?.tool == if old @tool == :rod { old @stroke?.tool } else { some(old @tool) }
  claim if old @tool == :lens { @trial == old @trial } else { @trial?.is_disturbed != false }
  claim @paused_by == if old @tool == :lens { old @paused_by } else { none }

  // A press that changes a bead's kind adds no bead, leaves every bond, and changes no other bead.
  claim every changed, was in old @bath.bonds.beads {
    if @bath.bonds.beads[changed].kind != was.kind {
      @bath.bonds.beads.size == old @bath.bonds.beads.size
        and @bath.bonds.beads[changed].partners == was.partners
        and every id, bead in old @bath.bonds.beads {
          id == changed or identical(@bath.bonds.beads[id], bead)
        }
    }
  }

  (@pointer, @holder) = (at, input)
  if @tool != :lens {
    @disturb()
    @paused_by = none
  }

  if @tool == :rod { @dip(at) } else { @stroke = Stroke.begin(@tool, at, edit @bath) }
}

// There's one rod, so a dip has to end before the next can begin.
pub fn World.dip(edit self, at: Vec2) {
  @disturb()
  if @rod is none { @rod = Rod(at) }
}

// The pointer may have moved since the last step, so the stroke first catches up with it.
pub fn World.release(edit self) {
  claim @holder is none and @stroke is none and @trial == old @trial
  claim if old @stroke?.tool is some(in_use) {
    in_use.may_do(old @bath.bonds.beads, @bath.bonds.beads)
  } else {
    identical(@bath.bonds, old @bath.bonds)
  }

  if edit @stroke is some(stroke) and @pointer is some(at) { stroke.extend(at, edit @bath) }
  (@holder, @stroke) = (none, none)
}

pub fn World.bead_under_pointer(self) -> BeadId? {
  at = try @pointer
  distances = @bath.bodies.map(body => (body.at - at).length())
  nearest = try distances.min()
  if nearest < 3 { distances.find(nearest) } else { none }
}

// What the page says of the sample, while the rod holds it up.
pub fn World.verdict(self) -> Sample? {
  claim (result is not none) == (@rod is some(rod) and rod.is_showing() and rod.stuck is not none)

  // It's true of the molecules on the rod as they are now, however they've grown or been cut.
  claim if result is some(sample) { sample.is_true_of(@bath.census) }
  claim if result is some(sample) and @rod?.stuck is some(stuck) {
    (every id in sample.stuck { stuck.has(id) })
      and every id in stuck { @bath.census.molecule_of(id).size <= sample.largest.size }
  }

  rod = try @rod
  if rod.is_showing() { rod.sample(@bath.census) } else { none }
}

// Returns a trial's result, if this was its last step, and the bath then pauses.
pub fn World.step(edit self) -> ignorable Outcome? {
  spec before = old @bath.bonds.beads
  spec in_use = old @stroke?.tool

  claim if old @is_paused() {
    identical(self, old self)
  } else {
    @bath.steps == old @bath.steps + 1
  }

  claim @paused_by == if result is none { old @paused_by } else { some(:trial_end) }

  // No bead is ever lost, and only a brush adds one.
  claim keeps_beads(before, @bath.bonds.beads)
  claim if in_use is not some(:starters | :stoppers | :branchers | :beads) {
    @bath.bonds.beads.size == before.size
  }

  // Unless the scissors are in use, no bond breaks, nothing wakes and only tips make bonds.
  claim if in_use != :snip {
    has_only_grown(before, @bath.bonds.beads) and only_tips_have_bonded(before, @bath.bonds.beads)
  }

  claim keeps_carried_apart(before, @bath.bonds.beads, @bath.bodies)

  // A trial ends at the very step when the clock reaches its seconds, with a result that's true of
  // the bath. If it wasn't disturbed, its settings alone decide that.
  claim (result is not none)
    == (old @trial is some(trial) and @bath.steps == 60 * trial.settings.seconds)
  claim @trial == if result is none { old @trial } else { none }
  claim if result is some(outcome) and old @trial is some(trial) {
    outcome == Outcome(trial, @bath.census) and outcome.chart.total() == @bath.bonds.beads.size
  }

  claim if result is some(outcome) and not outcome.is_disturbed {
    identical(some(@bath), left_alone(outcome.settings, 60 * outcome.settings.seconds))
  }

  if @is_paused() { return none }
  if edit @stroke is some(stroke) and @pointer is some(at) { stroke.extend(at, edit @bath) }
  @move_rod()
  @follow_rod()
  @bath.step()
  @waves.step(@bath.bodies)
  @history.step(@bath.census)
  finished = if @trial?.seconds_left(@bath) == 0 { @trial.take() } else { none }
  if finished is not none { @pause(:trial_end) }
  @dye_beads()
  Outcome(try finished, @bath.census)
}

fn World.move_rod(edit self) {
  proved require not @is_paused()

  if edit @rod is some(rod) {
    (before, was_showing) = (rod.tip, rod.is_showing())
    rod.step(edit @bath)
    if 0 < rod.tip.y < 8 {
      @waves.splash(rod.tip.x, (rod.tip.y - before.y) / step_seconds)
    }

    if rod.is_showing() and not was_showing and rod.sample(@bath.census) is some(sample) {
      @findings.note(sample, @bath, rod.tip)
    }

    if rod.is_gone() { @rod = none }
  }
}

fn World.follow_rod(edit self) {
  var wanted: F32 = 0
  if @rod is some(rod) and rod.stuck is not none and not rod.has_let_go() {
    wanted = max(camera.resting_top - rod.tip.y + 18, 0)
  }

  @camera_rise = mix(@camera_rise, wanted, if wanted > @camera_rise { 0.06 } else { 0.02 })
}

fn World.dye_beads(edit self) {
  @dyes.grow_by(@bath.bodies.size - @dyes.size, colors.loose)
  for id, edit dye in @dyes {
    shape = @bath.census.molecule_of(id).shape()
    dye = dye.mix(colors.of_molecule(shape, @bath.census.members[id].root), 0.08)
  }
}
