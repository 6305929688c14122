// What collections have done.

// Why a promotion was undone. An object that's larger than all of old space can never be promoted.
pub type Reason = old_space_full | larger_than_old_space

pub data FailedPromotion { reason: Reason, tag: u8, words_needed: Int, words_free: Int }

pub data Stats {
  // The collections of both kinds, and how many of them were full.
  collections: Int = 0,
  full_collections: Int = 0,
  // These count the copies of young objects in both the survivor space and old space, with their
  // headers. They leave out the part of a copy that was undone.
  objects_copied: Int = 0,
  bytes_copied: Int = 0,
  // The part of those that went to old space.
  objects_promoted: Int = 0,
  bytes_promoted: Int = 0,
  // The promotions that were undone for each Reason, and the latest of them.
  undone_old_space_full: Int = 0,
  undone_larger_than_old_space: Int = 0,
  last_failure: FailedPromotion? = none,
  // The old objects that a full collection dropped, and those whose address it changed.
  objects_reclaimed: Int = 0,
  bytes_reclaimed: Int = 0,
  objects_moved: Int = 0,
  bytes_moved: Int = 0,
}

pub fn Stats.promotions_undone(self) -> Int {
  @undone_old_space_full + @undone_larger_than_old_space
}

internal fn Stats.add_failure(edit self, failure: FailedPromotion) {
  match failure.reason {
    :old_space_full => @undone_old_space_full += 1
    :larger_than_old_space => @undone_larger_than_old_space += 1
  }

  @last_failure = failure
}

// Adds what later collections did.
pub fn Stats.add(edit self, later: Stats) {
  claim @is_sum_of(old self, later)

  @collections += later.collections
  @full_collections += later.full_collections
  @objects_copied += later.objects_copied
  @bytes_copied += later.bytes_copied
  @objects_promoted += later.objects_promoted
  @bytes_promoted += later.bytes_promoted
  @undone_old_space_full += later.undone_old_space_full
  @undone_larger_than_old_space += later.undone_larger_than_old_space
  @last_failure = later.last_failure else @last_failure
  @objects_reclaimed += later.objects_reclaimed
  @bytes_reclaimed += later.bytes_reclaimed
  @objects_moved += later.objects_moved
  @bytes_moved += later.bytes_moved
}

// Each count is the sum of the two, and the failure is the latest that either had.
internal spec fn Stats.is_sum_of(self, earlier: Stats, later: Stats) -> Bool {
  @collections == earlier.collections + later.collections
    and @full_collections == earlier.full_collections + later.full_collections
    and @objects_copied == earlier.objects_copied + later.objects_copied
    and @bytes_copied == earlier.bytes_copied + later.bytes_copied
    and @objects_promoted == earlier.objects_promoted + later.objects_promoted
    and @bytes_promoted == earlier.bytes_promoted + later.bytes_promoted
    and @undone_old_space_full == earlier.undone_old_space_full + later.undone_old_space_full
    and @undone_larger_than_old_space
      == earlier.undone_larger_than_old_space + later.undone_larger_than_old_space
    and @last_failure
      == if later.last_failure is none { earlier.last_failure } else { later.last_failure }
    and @objects_reclaimed == earlier.objects_reclaimed + later.objects_reclaimed
    and @bytes_reclaimed == earlier.bytes_reclaimed + later.bytes_reclaimed
    and @objects_moved == earlier.objects_moved + later.objects_moved
    and @bytes_moved == earlier.bytes_moved + later.bytes_moved
}

// There have been this many more minor collections, and at most as many full ones.
internal spec fn Stats.has_run_rounds(self, earlier: Stats, rounds: Int) -> Bool {
  full = @full_collections - earlier.full_collections
  0 <= full <= rounds and @collections - earlier.collections == rounds + full
}

// Nothing was reclaimed or moved, and no collection was full. No count is negative, and each
// promotion, whether or not it's undone, ends in a copy.
internal spec fn Stats.are_minor_and_consistent(self) -> Bool {
  @full_collections == 0
    and @objects_reclaimed == 0
    and @bytes_reclaimed == 0
    and @objects_moved == 0
    and @bytes_moved == 0
    and @objects_promoted >= 0
    and @undone_old_space_full >= 0
    and @undone_larger_than_old_space >= 0
    and @objects_promoted + @undone_old_space_full + @undone_larger_than_old_space
      <= @objects_copied
}
