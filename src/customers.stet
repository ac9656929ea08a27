// Who owns which files, who may purge them, and where a purge may be widened.
must only panic explicitly

import json { Json }
import ./folder_index { FolderIndex }
import ./targets { Folder, covers, is_folder, needs_widening, overlaps, reaches, target_of }

pub type Crowd = Int where it >= 2
pub type Quota = Int where it >= 1

pub data Customer is Json {
  name: Text,
  root: Folder,                    // It owns everything here, apart from other customers' roots.
  users: List<u32>,                // The Linux users who may purge its files.
  widen_at: Crowd? = none,         // This many waiting siblings become one purge of their folder.
  protected: List<Folder> = [],    // Widening never touches these.
  max_waiting: Quota = 1_000_000,  // How many of its requests may be waiting for an answer.
}

pub type Customers { pub readonly all: List<Customer>, roots: FolderIndex, protected: FolderIndex }
  claim every i in 0..@all.size {
    every j in 0..i { @all[i].root != @all[j].root }
  }
  claim @roots.folders == @all.map(customer => customer.root)
  claim @protected.folders == @all.flat_map(customer => customer.protected)

pub type Mistake = shared_root(Text) | stray_protection(customer: Text, folder: Text)

pub Mistake is Shown {
  fn text(self) -> LogLine {
    match self {
      :shared_root(root) => "two customers have the root {root}"
      :stray_protection(customer, folder) =>
        "{customer} protects {folder}, which is outside its root"
    }
  }
}

pub fn Customers.new(take all: List<Customer>) -> Customers {
  claim if succeeds { identical(result.all, old all) }

  var roots = FolderIndex(), protected = FolderIndex()
  for at, customer in all {
    invariant roots.folders == all[..at].map(each => each.root)

    if roots.has(customer.root) { fail Mistake.shared_root(customer.root) }
    roots.add(customer.root)

    // This is probably a typing mistake, which would leave the intended folder unprotected.
    if customer.protected.first_where(folder => not covers(customer.root, folder)) is some(stray) {
      fail Mistake.stray_protection(customer.name, stray)
    }

    spec earlier = protected.folders
    for added, folder in customer.protected {
      invariant protected.folders == earlier + customer.protected[..added]

      protected.add(folder)
    }
  }

  Customers { all, roots, protected }
}

// A path belongs to the customer with the innermost root that it's in.
pub spec fn Customers.owns(self, customer: Int, path: Str) -> Bool {
  0 <= customer < @all.size and covers(@all[customer].root, path) and every other in @all {
    if covers(other.root, path) { other.root.size <= @all[customer].root.size }
  }
}

// Returns the position in `all` of the customer who owns the path.
fn Customers.owner(self, path: Str) -> Size? {
  claim if result is some(owner) { @owns(owner, path) }
  claim (result is none) == every customer in @all { not covers(customer.root, path) }

  @roots.innermost_over(path)
}

pub fn Customers.has_user(self, user: u32) -> Bool {
  @all.any(customer => customer.users.has(user))
}

pub table Denial     | reason: Str {
  not_yours          | "the path doesn't belong to a customer of this user's"
  has_other_customer | "another customer's files are inside the folder"
  names_other_folder | "with a slash added, the path is another customer's root or a folder around one"
  may_not_widen      | "a star after part of a name would widen the purge to a folder where that isn't permitted"
}

pub spec fn Customers.may_purge(self, user: u32, path: Str) -> Bool {
  target = target_of(path)
  @is_within_one_customer(target)
    and (not needs_widening(path) or @permits_widening(target))
    and any owner in 0..@all.size { @owns(owner, target) and @all[owner].users.has(user) }
}

// Returns the customer for whom this user may purge the path.
pub fn Customers.authorize(self, user: u32, path: Str) -> Size fails Denial {
  claim if succeeds {
    @owns(result, target_of(path)) and @all[result].users.has(user)
  }

  claim succeeds == @may_purge(user, path)

  target = target_of(path)
  owner = @owner(target) else fail Denial.not_yours
  if not @all[owner].users.has(user) { fail Denial.not_yours }
  if @reaches_other_root(target) {
    fail if is_folder(target) { Denial.has_other_customer } else { Denial.names_other_folder }
  }

  if needs_widening(path) and (@all[owner].widen_at is none or @overlaps_protected(target)) {
    fail Denial.may_not_widen
  }

  owner
}

fn Customers.reaches_other_root(self, target: Str) -> Bool {
  claim result == not @is_within_one_customer(target)

  if is_folder(target) { return @roots.has_inside(target) }
  folder = "{target}/"
  @roots.has(folder) or @roots.has_inside(folder)
}

pub spec fn Customers.is_within_one_customer(self, target: Str) -> Bool {
  every customer in @all {
    customer.root == target or not reaches(target, customer.root)
  }
}

// Whether the daemon may ever purge this folder when nobody has asked for all of it.
pub spec fn Customers.permits_widening(self, folder: Str) -> Bool {
  @is_within_one_customer(folder)
    and any owner in 0..@all.size { @owns(owner, folder) and @all[owner].widen_at is not none }
    and every customer in @all {
      every protected in customer.protected { not overlaps(protected, folder) }
    }
}

// Says whether this many purges that are waiting directly in a folder should become one.
pub fn Customers.should_widen(self, folder: Str, siblings: Int) -> Bool {
  claim if result { @permits_widening(folder) }
  claim every owner in 0..@all.size {
    if @owns(owner, folder) and @permits_widening(folder) {
      result == (@all[owner].widen_at is some(crowd) and siblings >= crowd)
    }
  }

  owner = @owner(folder) else return false
  crowd = @all[owner].widen_at else return false
  siblings >= crowd and not @reaches_other_root(folder) and not @overlaps_protected(folder)
}

fn Customers.overlaps_protected(self, folder: Str) -> Bool {
  @protected.has_inside(folder) or @protected.innermost_over(folder) is not none
}

// Everything that such a purge could remove belongs to the target's owner, and to nobody else.
pub proof fn other_customers_are_spared(customers: Customers, target: Str, owner: Int, path: Str) {
  require customers.is_within_one_customer(target), customers.owns(owner, target)
  require reaches(target, path)

  claim every customer: Int { customers.owns(customer, path) == (customer == owner) }
}

// Nothing that a widened purge removes is in anybody's protected folder.
pub proof fn protected_files_are_spared(customers: Customers, folder: Str, path: Str) {
  require customers.permits_widening(folder), covers(folder, path)

  claim every customer in customers.all {
    every protected in customer.protected { not covers(protected, path) }
  }
}
