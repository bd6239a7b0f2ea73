// A ground station's upload of one version. It offers each fragment to its home, and then to each
// substitute in turn, until one of them acknowledges it.
import ./layout { Index, Layout, NodeId }
import ./messages { Call, Subject, Tick, retry_ticks }
import ./versions { Fragment, FragmentId, Version }

const ticks_per_node = 3 * retry_ticks

// How many fragments were acknowledged. More may have been stored, if replies were lost.
pub data Receipt { version: Version, at_home: Int = 0, parked: Int = 0 }

pub type Upload {
  pub readonly receipt: Receipt,
  layout: Layout,
  pending: List<Fragment>,
  started: Tick,
}

pub fn Upload.new(layout: Layout, version: Version, bytes: [u8], now: Tick) -> Upload {
  proved require version.describes(bytes)

  Upload {
    receipt: Receipt { version },
    layout,
    pending: version.split(layout, bytes),
    started: now,
  }
}

// Interrupts the upload, so that only the first `count` of its fragments are ever sent.
pub fn Upload.stop_after(edit self, count: Size) { @pending.truncate(count) }

pub fn Upload.calls(self, now: Tick) -> List<Call> {
  if @is_over(now) or not messages.is_time_to_send(@started, now) { return [] }
  @pending.map(fragment => Call {
    to: @target(fragment.id.index, now),
    request: :store(@started, fragment),
  })
}

pub fn Upload.subject(self) -> Subject { :upload(@started, @receipt.version) }

pub fn Upload.acknowledge(edit self, sender: NodeId, upload: Tick, id: FragmentId) {
  // An answer to another upload neither counts, nor stops a fragment from being sent again.
  claim if upload != old @started { identical(self, old self) }

  if upload != @started { return }
  at = @pending.find_where(fragment => fragment.id == id) else return
  @pending.remove(at)
  if sender == id.index { @receipt.at_home += 1 } else { @receipt.parked += 1 }
}

pub fn Upload.is_over(self, now: Tick) -> Bool {
  @pending.is_empty() or @nodes_tried(now) > @layout.substitutes
}

fn Upload.nodes_tried(self, now: Tick) -> Int { (now - @started) / ticks_per_node }

// Neighboring fragments start at different substitutes, so that one loss takes fewer of them.
fn Upload.target(self, index: Index, now: Tick) -> NodeId {
  tried = @nodes_tried(now)
  if tried == 0 {
    index
  } else {
    @layout.fragment_count() + (index + tried - 1) % @layout.substitutes
  }
}
