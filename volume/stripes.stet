// Where the volume's state lives.
//
// Every directory, file, allocation group, share and feed is a *node*, with a lock of its own. The
// nodes are spread over *stripes*. The runtime guards each stripe with a *latch* for the length of
// one of its methods, so those are all short, and never wait. Each takes the number of its stripe
// first, which is how a call finds it.

part of groupfs

// Every walk outside a lane starts at the root, so it has a stripe to itself.
const root_stripe = 0
const first_directory_stripe = 1
const directory_stripes = 63

// Each lane has a stripe to itself, and a bit in a LaneSet.
const first_lane_stripe = first_directory_stripe + directory_stripes
const lanes = 16
type LaneSet = u16

fn stripe_of_lane(lane: Size) -> Size { first_lane_stripe + lane }

// Each lane makes its files in a run of these stripes, which it shares with one other lane. With
// half as many in a run, a reader of rotated files would more often hold up an append.
const first_file_stripe = first_lane_stripe + lanes
const file_stripes_per_lane = 16
const file_stripes = 128

// Each group is the only node in its stripe.
const first_group_stripe = first_file_stripe + file_stripes

fn Device.stripe_count(self) -> Size { first_group_stripe + @groups }

// Says where a node is. `volume` is a key that no other volume has, and `generation` tells a file
// from the earlier ones in its slot.
data Id { volume: tasks.Notify, stripe: u32, slot: u32, generation: Size = 0 }

// Tells apart the files and feeds that exist at one time, none of which is in a group's stripe.
fn Id.key(self) -> Size { Int(@slot) * keys_per_slot + @stripe }

// It's the first power of two from `first_group_stripe` on.
const keys_per_slot = 256

type Node { lock: Lock<Ticket> = Lock.new(), generation: Size = 0, contents: Contents }

type Contents =
  | vacant
  | directory(Directory<Entry>)
  | file(Inode)
  | group(Box<Group>)
  | share(Share)
  | feed(LiveFile)

// One part of a volume's state, from `format`.
pub port type Stripe {
  // The volume's key, this stripe's place among the others, and the device that they're all for.
  volume: tasks.Notify,
  number: Size,
  device: Device,

  // The stripe's nodes by slot, and the slots that can be used again.
  nodes: List<Node> = [],
  vacant_slots: List<Size> = [],

  // In a lane's stripe, the slot of its share of each directory, by `directory_number`.
  share_slots: List<Size?> = [],

  // By a directory's slot, the name that a move there has noted for its second half.
  noted_names: List<Text> = [],

  // By group, the spare blocks that files here have left behind.
  passed_over: Map<Size, List<Run>> = Map(),

  // In the root's stripe, how many sessions there have been.
  sessions_started: Size = 0,

  // How many handles are open on the files that have their home here.
  open_handles: Size = 0,

  // The key of the file that has this stripe's seat.
  seated: Size? = none,

  // The last number of a trip to here, the trips that are on their way here by slot, and the
  // contents that are on their way out by their file's key.
  trips_booked: Size = 0,
  bookings: Map<Size, Booking> = Map(),
  parcels: Map<Size, Parcel> = Map(),

  // In a group's stripe, the last number of a wait, the waits that haven't ended by number, and
  // what the next report will have from here.
  waits_opened: Size = 0,
  open_waits: Map<Size, report.RowKey> = Map(),
  waits: Tally = Tally.new(),

  // Who has lately been timed at this latch.
  visitors: Visitors = Visitors {},

  // In the root's stripe, the stems that open feeds have.
  stems: Stems = Stems.new(),

  // This keeps neighboring latches on different cache lines, which is up to eight times as fast.
  _padding: [u8; 128] = [0; 128],
}
  // A seat is never both taken and booked.
  claim @seated is none or not @bookings.has(guest_slot)
  // No other step loses the record of a wait.
  claim every pub method except [record_wait, add_sample, take_waits] {
    identical(@waits, old @waits)
  }
  claim every pub method except [open_wait, record_wait] { identical(@open_waits, old @open_waits) }
  // No other step changes what a name stands for.
  claim every pub method except [
    add_node,
    link,
    unlink,
    try_set,
    set_noted,
    set_and_unlock,
    try_move_within,
    mark_route,
  ] { @has_same_names(old self) }
  claim every pub method except [note_name] { identical(@noted_names, old @noted_names) }
  // No other step takes or frees a feed's stem.
  claim every pub method except [admit_feed, free_stem] { identical(@stems, old @stems) }
  // No other step changes what a lane knows.
  claim every pub method except [add_node, add_route, forget_route] { @has_same_routes(old self) }
  // No other step gains or loses a block.
  claim every pub method except [
    add_node,
    take_blocks,
    give_back,
    add_loose,
    pop_loose,
    finish_append,
    take_spares,
    release,
    send_off,
    unpack,
  ] { @has_only_freed(old self, none) }
  // No other step changes a file's bytes.
  claim every pub method except [
    add_node,
    try_append,
    try_feed,
    finish_append,
    release,
    send_off,
    unpack,
  ] {
    every slot: Size { @bytes_in(slot) == (old self).bytes_in(slot) }
  }
  // No other step changes a file's role.
  claim every pub method except [add_node, change_role, release, send_off, unpack] {
    every slot: Size { @role_in(slot) == (old self).role_in(slot) }
  }
  // No other step takes a seat from the file that has it.
  claim every pub method except [release, send_off] {
    old @seated is none or @seated == old @seated
  }
  // No other step touches a file's contents on their way, or lets a trip's number come again.
  claim every pub method except [send_off, forget_parcel] { identical(@parcels, old @parcels) }
  claim every pub method except [book, release, take_in, unpack, cancel_booking] {
    identical(@bookings, old @bookings)
  }
  claim every pub method except [book, release] { @trips_booked == old @trips_booked }
  // No step leaves a thread in line for a lock that it could have.
  claim every pub method {
    if (old self).has_settled_locks() { @has_settled_locks() }
  }

fn Stripe.check_volume(self, id: Id) {
  if id.volume != @volume { panic("a session or a file was used with another volume") }
}

fn Stripe.node(self, id: Id) -> edit Node {
  @check_volume(id)
  @nodes[id.slot]
}

fn Stripe.id_of(self, slot: Size) -> Id {
  Id { volume: @volume, stripe: u32(@number), slot: u32(slot), generation: @nodes[slot].generation }
}

internal fn Stripe.add_node(edit self, _stripe: Int, take contents: Contents) -> Id {
  claim if contents is :directory(_) | :feed(_) {
    @has_only_freed(old self, none)
      and @has_same_routes(old self)
      and every slot: Size { @bytes_in(slot) == (old self).bytes_in(slot) }
      and every slot: Size { @role_in(slot) == (old self).role_in(slot) }
  }

  claim if contents is not :directory(_)
      or (contents is :directory(entries) and entries.names.is_empty()) {
    @has_same_names(old self)
  }

  if @vacant_slots.is_empty() {
    @vacant_slots.push(@nodes.size)
    @nodes.push(Node { contents: :vacant })
  }

  slot = @vacant_slots.remove(@vacant_slots.size - 1)
  if @nodes[slot].contents is not :vacant { panic("a slot was given to two nodes") }
  @nodes[slot].contents = contents
  @id_of(slot)
}

internal fn Stripe.discard_node(edit self, _stripe: Int, id: Id) {
  if @node(id).contents is not :feed(_) and not @entries(id).names.is_empty() {
    panic("a directory was discarded with names in it")
  }

  edit node = @node(id)
  if not node.lock.is_idle() { panic("a node was discarded while it was locked") }
  node.contents = :vacant
  @vacant_slots.push(id.slot)
}

internal fn Stripe.device_shape(self, _stripe: Int) -> Device { @device }

internal fn Stripe.start_session(edit self, _stripe: Int) -> Session {
  number = @sessions_started
  @sessions_started += 1

  // Sessions start in different groups, and at different points of the round of stripes.
  Session {
    name: "session {number}",
    number,
    device: @device,
    root: Id { volume: @volume, stripe: root_stripe, slot: 0 },
    lane: number % lanes,
    group: number % @device.groups,
    stripe_turn: number * 7,
  }
}

internal fn Stripe.add_usage(self, _stripe: Int, edit total: Usage) {
  for node in @nodes {
    match node.contents {
      :vacant | :share(_) | :feed(_) => {}
      :directory(_) => total.directories += 1
      :file(Inode { tail, references, .. }) => {
        total.files += Int(references > 0)
        if tail.capacity - tail.used >= @device.block_size {
          spares = tail.blocks.run.count - tail.used_blocks(@device.block_size)
          total.free_blocks[tail.blocks.group] += spares
        }
      }
      :group(group) => total.free_blocks[@number - first_group_stripe] += group.space.free_blocks
    }
  }

  for group, runs in @passed_over { total.free_blocks[group] += runs.sum(run => run.count) }
}
