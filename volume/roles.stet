// Which files belong to a feed, and which are sealed.
//
// A file's *role* is kept with its contents, so an append sees it in the step that adds its bytes.
// A directory's entry only says that its file may be live, and a call that would move or remove it
// then asks. So closing a feed needs no directory.

part of groupfs

// An ordinary file has the number that it had when it was last live, if it ever was.
type Role = ordinary(Size?) | live(Term) | sealed

// The key of the feed that a live file is in, and the number that the file will be archived under.
data Term { feed: Size, number: Size }

type RoleChange = go_live(Term) | leave_feed(Term) | seal

// A change that's made when this is dropped, even if its thread is stopped.
unique type OwedChange { file: Id, change: RoleChange } cleanup change_role(file, change)

// Whether a feed has archived the file. If so, its bytes will never change.
pub fn File.is_sealed(self) -> Bool uses Volume, Clock { role_of(@id) is :sealed }

// Why an ordinary append or a new feed can't have a file, if it can't.
table Role.refusal(self) -> Problem? {
  :ordinary(_) => none
  :live(_)     => :in_use
  :sealed      => :sealed
}

fn Role.kept_number(self) -> Size? {
  if self is :ordinary(kept) { kept } else { none }
}

// The entry of a file that's about to be live.
fn File.marked_entry(self) -> Entry { Entry { ..@entry(), may_be_live: true } }

// The caller holds the entry's directory, so the file can't go live afterward.
fn Entry.refuse_if_live(self) {
  claim if succeeds and @may_be_live { role_of(@id) returned :ordinary(_) | :sealed }

  if @may_be_live and role_of(@id) is :live(_) { fail Problem.in_use }
}

fn role_of(file: Id) -> Role { ask_contents(file, stripe => Volume.role_of(stripe, file)) }

// It first asks where the contents are, so that as a cleanup it needs only one changing step.
fn change_role(file: Id, change: RoleChange) {
  claim if succeeds { Volume.change_role(_, file, change) returned some(_) }

  _ = visit_contents(file, Volume.stripe_of_contents(file.stripe, file), stripe => {
    Volume.change_role(stripe, file, change)
  })
}

fn Role.after(self, change: RoleChange) -> Role {
  // A sealed file stays so, and only a live one is ever sealed.
  claim (result is :sealed) == (self is :sealed or (self is :live(_) and change is :seal))

  // A file keeps its number when its own feed closes, and no other's close changes it.
  claim if change is :leave_feed(ended) {
    result == if self == :live(ended) { :ordinary(ended.number) } else { self }
  }

  claim if self is :ordinary(_) and change is :go_live(term) { result == :live(term) }

  match (self, change) {
    (:ordinary(_), :go_live(term)) => :live(term)
    (:live(term), :leave_feed(ended)) if term == ended => :ordinary(term.number)
    (:live(_), :seal) => :sealed
    else => self
  }
}

internal fn Stripe.role_of(self, _stripe: Int, file: Id) -> Role? {
  @inode(try @contents_of(file)).role
}

// Returns the new role, or none if the file's contents aren't here.
internal fn Stripe.change_role(edit self, _stripe: Int, file: Id, change: RoleChange) -> Role? {
  spec slot = (old self).slot_for(file).slot
  spec was = (old self).role_in(slot)

  claim result == if (old self).has_contents(file) { some(was.after(change)) } else { none }
  claim @has_only_set_role(old self, slot, result else was)

  edit inode = @inode(try @contents_of(file))
  inode.role = inode.role.after(change)
  inode.role
}
