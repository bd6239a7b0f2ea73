// A storage node. It knows only its own disk and what others tell it, and it does no input or
// output, so whoever runs it carries its calls and replies. The terms that its claims use are in
// node_spec.stet.
part node_spec

import ./census { Census }
import ./chores
import ./disk { Disk }
import ./layout { Index, Layout, NodeId }
import ./messages { Call, Reply, Request, Tick, retry_ticks }
import ./rebuilds { Rebuilds }
import ./restores { Restores }
import ./silences { Silences }
import ./stand_ins
import ./survey { Survey, survey_ticks }
import ./versions { Fragment, FragmentId, Version }

pub type Node {
  pub readonly id: NodeId,
  pub readonly layout: Layout,
  pub readonly disk: Disk = Disk(),
  pub readonly restores: Restores = Restores(),  // Like a backup, this outlasts a wipe.

  // A crash loses the rest.
  pub readonly survey: Survey? = none,
  next_survey: Tick = 0,
  rebuilds: Rebuilds = Rebuilds(),
  pub readonly silences: Silences = Silences(),
}
  claim if @survey is some(current) { current.census.layout == @layout and current.scene is none }
  claim every _, rebuild in @rebuilds.under_way {
    @layout.can_stand_in(@id) or rebuild.indexes == [@id]
  }
  claim every method { @id == old @id and @layout == old @layout }

  // Only a store, a restore or a rebuild writes a fragment.
  claim every method except [answer, restore] {
    every id, kept in @disk.by_id {
      (old @disk.by_id).get(id) == kept or (old self).can_rebuild(kept.fragment)
    }
  }

  // Only a survey starts a count of a home's silence.
  claim every method except [tick, continue_survey] {
    every home, asked in @silences.since { (old @silences).since.get(home) == asked }
  }

  // Whatever a node is sent, it drops a fragment only on the evidence of its current survey, and
  // only if that survey began late enough after the fragment's last restore.
  claim every method except [wipe] {
    every id, _ in old @disk.by_id { @disk.by_id.has(id) or (old self).may_drop(id) }
  }

  // Nothing but the next restore changes when a fragment was last restored.
  claim every method except [restore] { identical(@restores, old @restores) }

pub type Repair =
  | discarded(id: FragmentId, newer: Version)
  | released(id: FragmentId)
  | rebuilt(id: FragmentId)
  | stood_in(id: FragmentId)

pub data Output { calls: List<Call> = [], repairs: List<Repair> = [] }

pub fn Node.new(layout: Layout, id: NodeId) -> Node { Node { id, layout } }

pub fn Node.confirmed(self) -> List<FragmentId> {
  claim every id: FragmentId { result.has(id) == @has_confirmed(id) }

  if @survey is some(current) { current.census.at_home() } else { [] }
}

pub fn Node.may_find_fully_stored(self, version: Version) -> Bool {
  @survey is some(current) and not current.has_ruled_out(version)
}

// Says whether it's too late for an answer to the survey that began at `started`.
pub fn Node.has_closed(self, started: Tick, now: Tick) -> Bool {
  started < now and @survey?.started != started
}

pub fn Node.is_idle(self) -> Bool { @survey is none and @rebuilds.under_way.is_empty() }

pub fn Node.crash(edit self) {
  claim @remembers_nothing() and identical(@disk, old @disk)

  @survey = none
  @next_survey = 0
  @rebuilds = Rebuilds()
  @silences = Silences()
}

pub fn Node.wipe(edit self) {
  claim @remembers_nothing() and @disk.by_id.is_empty()

  @crash()
  @disk = Disk()
}

// Puts back what the disk lacks, and returns how many fragments that was. They date from now. With
// its old age, one would pass for having been here all along, and an older version could be
// discarded for a newer one that was never whole.
pub fn Node.restore(edit self, backup: [Fragment], now: Tick) -> Int {
  claim @has_restored(old self, backup, now) and @has_true_ages(old self, now)
  claim result == @disk.by_id.size - (old @disk.by_id).size
  claim @carries_on_from(old self)

  had = @disk.by_id.size
  for fragment in backup {
    if not @disk.has(fragment.id) { @disk.write(fragment, now) }
    @restores.note(fragment.id, now)
  }

  @disk.by_id.size - had
}

// Returns none if the node lacks the fragment that's asked for, or is sent another home's.
pub fn Node.answer(edit self, request: Request, now: Tick) -> Reply? {
  // A node never says that it holds what it doesn't.
  claim if result is some(reply) {
    every id: FragmentId {
      if reply.lists(id) { @disk.by_id.has(id) }
    }
  }

  claim if result is some(:stored(_, id)) { @disk.by_id.has(id) }

  // A store keeps exactly what was sent, and no request changes anything else.
  claim if request is :store(upload, sent)
      and (sent.id.index == @id or @id >= @layout.needed + @layout.parity) {
    result == :stored(upload, sent.id)
      and @disk.by_id.get(sent.id)?.fragment == sent
      and every other: FragmentId {
        other == sent.id or @disk.by_id.get(other) == (old @disk.by_id).get(other)
      }
  } else {
    identical(@disk, old @disk)
  }

  // A fetch gives exactly what's kept.
  claim if request is :fetch(id) {
    if @disk.by_id.get(id) is some(kept) {
      result == :fetched(kept.fragment)
    } else {
      result is none
    }
  }

  // A list has all that's kept of the scenes that were asked about.
  claim if request is :list_holdings(survey, scene) {
    result is some(:holdings(answered, about, held))
      and answered == survey
      and about == scene
      and every id: FragmentId {
        messages.includes(held, id)
          == (@disk.by_id.has(id) and (scene is none or scene == id.version.scene))
      }
  }

  // A fragment is recent until it has been on the disk for longer than a survey lasts.
  claim @has_true_ages(old self, now)
  claim if result is some(:holdings(_, _, held)) {
    request is :list_holdings(_, _) and every holding in held {
      @disk.by_id.get(holding.id) is some(kept)
        and holding.is_recent == (now - kept.since <= survey_ticks)
    }
  }

  match request {
    :list_holdings(survey, scene) => :holdings(survey, scene, @disk.holdings(scene, now))
    :fetch(id) => :fetched((try @disk.by_id.get(id)).fragment)
    :store(upload, fragment) => {
      if @layout.is_home(@id) and fragment.id.index != @id { return none }
      @disk.write(fragment, now)
      :stored(upload, fragment.id)
    }
  }
}

pub fn Node.receive(edit self, sender: NodeId, reply: Reply, now: Tick) {
  claim every id: FragmentId {
    if @has_confirmed(id) {
      (old self).has_confirmed(id)
        or (id.index == sender
          and reply.lists(id)
          and reply is :holdings(started, _, _)
          and started == @survey_start())
    }
  }

  // Any reply ends its sender's silence.
  claim every home, asked in @silences.since {
    home != sender and (old @silences).since.get(home) == asked
  }

  claim @survey_start() == (old self).survey_start()
  claim every id: FragmentId {
    if @has_confirmed_from_start(id) and not (old self).has_confirmed_from_start(id) {
      reply is :holdings(started, _, held)
        and started == @survey_start()
        and now - started <= survey_ticks
        and id.index == sender
        and messages.vouches_for(held, id)
    }
  }

  @silences.hear_from(sender)
  match reply {
    :holdings(started, scene, held) => if edit @survey is some(current) {
      // Any later, and a fragment that isn't recent might still be newer than the survey.
      if now - started <= survey_ticks { current.record(sender, started, scene, held) }
    }
    :fetched(fragment) => @rebuilds.receive(fragment)
    :stored(_, _) => {}  // A parked copy is released by the next survey that finds it at home.
  }
}

pub fn Node.tick(edit self, now: Tick) -> Output {
  claim every id: FragmentId {
    if @has_confirmed(id) {
      ((old self).has_confirmed(id) and @survey_start() == (old self).survey_start())
        or (id.index == @id and @disk.by_id.has(id))
    }
  }

  // A release is delayed until the survey ends, and no answer to that survey counts afterward.
  claim every id: FragmentId {
    if (old self).delays_release(id) and not @delays_release(id) {
      (id.index == @id or not @has_confirmed(id)) and every started: Tick {
        if started < now { @has_closed(started, now) }
      }
    }
  }

  claim if old @survey is some(ended) and ended.is_over(now) {
    @has_tidied(old self, result.calls) and @rebuilds_newest(ended.census)
  }

  claim every started: Tick {
    if (old self).has_closed(started, now) { @has_closed(started, now) }
  }

  claim @has_waited_for_homes(old self, now) and @has_true_silences(old self, now)
  claim @has_true_ages(old self, now)
  claim if (old self).survey_start() <= now {
    @survey_start() <= now and result.is_possible_at(now)
  }

  claim every id: FragmentId {
    if @has_confirmed_from_start(id) {
      ((old self).has_confirmed_from_start(id) and @survey_start() == (old self).survey_start())
        or (id.index == @id and @disk.by_id.get(id) is some(kept) and kept.since < @survey_start())
    }
  }

  var output = Output {}
  @continue_rebuilds(now, edit output)
  @finish_survey(now, edit output)
  @continue_survey(now, edit output)
  output
}

fn Node.continue_rebuilds(edit self, now: Tick, edit output: Output) {
  // A rebuild that has enough fragments is written.
  claim every version, rebuild in old @rebuilds.under_way {
    if rebuild.retrieval.assembly.is_complete() { @has_made(version, rebuild.indexes, now) }
  }

  claim @has_waited_for_homes(old self, now)
  claim @has_true_ages(old self, now)
  claim if (old output).is_possible_at(now) { output.is_possible_at(now) }

  for version, rebuild in @rebuilds.under_way {
    invariant @has_true_ages(old self, now) and @has_waited_for_homes(old self, now)
    invariant every id, _ in old @disk.by_id { @disk.by_id.has(id) }
    invariant every id, kept in @disk.by_id {
      (old @disk.by_id).get(id) == kept or (old self).can_rebuild(kept.fragment)
    }

    invariant every done, earlier in @rebuilds.under_way {
      if not _rest.has(done) and earlier.retrieval.assembly.is_complete() {
        @has_made(done, earlier.indexes, now)
      }
    }

    output.calls += rebuild.retrieval.calls(now)
    spec had = @disk.by_id
    for at, index in rebuild.indexes {
      invariant @has_true_ages(old self, now) and @has_waited_for_homes(old self, now)
      invariant every id, _ in had { @disk.by_id.has(id) }
      invariant every id, kept in @disk.by_id {
        (old @disk.by_id).get(id) == kept or (old self).can_rebuild(kept.fragment)
      }

      invariant if rebuild.retrieval.assembly.is_complete() {
        @has_made(version, rebuild.indexes[..at], now)
      }

      id = FragmentId { version, index }
      if index != @id and not @needs_stand_in(id, now) { continue }
      fragment = rebuild.retrieval.assembly.rebuild(index) else continue
      @disk.write(fragment, now)
      output.repairs.push(if index == @id { :rebuilt(id) } else { :stood_in(id) })
    }
  }

  @rebuilds.forget_complete()
}

// While a stand-in is being fetched, its home may answer, or an upload may park the fragment here.
fn Node.needs_stand_in(self, id: FragmentId, now: Tick) -> Bool {
  @silences.is_missing(@layout, id.index, now) and not @disk.has(id)
}

// Acts as soon as the survey is over, so that its evidence is as fresh as it can be.
fn Node.finish_survey(edit self, now: Tick, edit output: Output) {
  claim if old @survey is some(ended) and ended.is_over(now) {
    @has_tidied(old self, output.calls) and @rebuilds_newest(ended.census)
  }

  claim every id, kept in @disk.by_id { (old @disk.by_id).get(id) == kept }
  claim @survey is none or identical(@survey, old @survey)
  claim if (old output).is_possible_at(now) { output.is_possible_at(now) }

  finished = @survey else return
  if not finished.is_over(now) { return }

  @rebuilds.set_aside(finished.census)
  @do_chores(now, edit output)
  if @layout.can_stand_in(@id) { @begin_stand_ins(now) }
  @survey = none
}

// Does all that the survey calls for, unless a restore blocks it.
fn Node.do_chores(edit self, now: Tick, edit output: Output) {
  proved require @survey is not none and @rebuilds.under_way.is_empty()
  claim @has_tidied(old self, output.calls)
  claim @survey is some(ended) and @rebuilds_newest(ended.census)
  claim identical(self, Node { ..old self, disk: @disk, rebuilds: @rebuilds })
  claim every id, kept in @disk.by_id { (old @disk.by_id).get(id) == kept }
  claim if (old output).is_possible_at(now) { output.is_possible_at(now) }

  finished = @survey else panic("a survey has just ended")
  planned = chores.plan(@id, @disk.ids(), finished.census)
  for at, chore in planned {
    invariant every id, kept in @disk.by_id { (old @disk.by_id).get(id) == kept }
    invariant every id, _ in old @disk.by_id {
      if id.index == @id and finished.census.is_newest_recoverable(id.version) {
        @disk.by_id.has(id)
      }
    }

    invariant every version, _ in @rebuilds.under_way { planned.has(:rebuild(version)) }
    invariant every done in planned[..at] {
      match done {
        :discard(id, _) => not @disk.by_id.has(id) or @restores.blocks_discard(id, finished.started)
        :release(id) => not @disk.by_id.has(id) or (old self).delays_release(id)
        :send_home(id) =>
          (old @disk.by_id).get(id) is some(kept) and sends_home(output.calls, kept.fragment)
        :rebuild(version) => @rebuilds.under_way.has(version)
      }
    }

    if @restores.blocks(chore, finished.started) { continue }
    match chore {
      :discard(id, newer) => {
        @disk.remove(id)
        output.repairs.push(:discarded(id, newer))
      }
      :release(id) => {
        @disk.remove(id)
        output.repairs.push(:released(id))
      }
      :send_home(id) =>
        output.calls.push(Call { to: id.index, request: :store(now, @disk.by_id[id].fragment) })
      :rebuild(version) => @rebuilds.begin(version, [Index(@id)], finished.census, @disk, now)
    }
  }

  prove @rebuilds_newest(finished.census)
  prove every id, _ in old @disk.by_id {
    (old self).has_reason_to_discard(id) == chores.is_replaced(id.version, finished.census)
      and (old self).has_confirmed(id) == finished.census.holds(id.index, id)
  }

  prove every id, _ in @disk.by_id {
    @restores.blocks_discard(id, finished.started) or not (old self).has_reason_to_discard(id)
  }

  prove every id, _ in @disk.by_id {
    @restores.blocks_discard(id, finished.started)
      or (old self).delays_release(id)
      or not (old self).has_reason_to_release(id)
  }

  prove every id, _ in @disk.by_id { not (old self).may_drop(id) }
  prove every id, _ in @disk.by_id {
    id.index == @id or (old self).has_reason_to_drop(id) or planned.has(:send_home(id))
  }
}

fn Node.begin_stand_ins(edit self, now: Tick) {
  proved require @survey is not none and @layout.can_stand_in(@id)
  claim identical(self, Node { ..old self, rebuilds: @rebuilds })
  claim every version, _ in @rebuilds.under_way {
    (old @rebuilds.under_way).has(version)
      or (@survey is some(ended) and ended.census.is_newest_recoverable(version))
  }

  finished = @survey else panic("a survey has just ended")
  missing = @silences.missing(@layout, now)
  if missing.is_empty() { return }
  due = stand_ins.due(@id, @disk.ids(), finished.census, missing, finished.substitutes())
  for version, indexes in due {
    @rebuilds.begin(version, indexes, finished.census, @disk, now)
  }
}

fn Node.continue_survey(edit self, now: Tick, edit output: Output) {
  claim if old @survey is some(earlier) {
    @survey is some(later)
      and later.started == earlier.started
      and identical(later.census, earlier.census)
  } else if @survey is some(begun) {
    begun.started == now and every id: FragmentId {
      if @has_confirmed(id) {
        id.index == @id
          and @disk.by_id.get(id) is some(kept)
          and if @has_confirmed_from_start(id) { kept.since < now }
      }
    }
  }

  claim if (old output).is_possible_at(now) and @survey_start() <= now {
    output.is_possible_at(now)
  }

  if @survey is none and now >= @next_survey {
    var fresh = Survey(@layout, now)

    // This is as of the next tick, when the others can first answer. So none of them can find a
    // version fully stored that this survey won't, and discard the last one before it's asked.
    fresh.record(@id, now, none, @disk.holdings(none, now + 1))
    @survey = fresh
    @next_survey = now + survey_ticks
    if @layout.can_stand_in(@id) { @silences.ask_homes(@layout, now) }
  }

  edit current = @survey else return

  // The last survey's stand-ins were written after this one's first answers. Keepers that were
  // chosen without them would be shuffled, and make the same stand-ins again.
  ends = current.started + survey_ticks
  if now == ends - retry_ticks and not @silences.missing(@layout, ends).is_empty() {
    current.ask_substitutes_again()
  }

  output.calls += current.calls(now)
}
